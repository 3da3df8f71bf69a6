import ./description { Area, Description, Name, Step }
import ./model { Painted }
import ./planner
import ./samples {
  boat, careless_painting, cottage, hill, position, progress_of, random_exercise, shore, sky,
  sunlit_pond, tangled_exercise, with_checks,
}
import ./views/next { Advice }
import ./views/plan { proposal }

test "a step outlasts an open blend if the blend's painted step is dry by its end" {
  exercise = Exercise(shore(blends: [["sky", "hill"]]))
  progress = progress_of(exercise, [model.starting(shore(), sky, 0)])
  expect not outlasts_a_blend(exercise, progress, Stroke.starting(exercise, boat, 14))
  expect outlasts_a_blend(exercise, progress, Stroke.starting(exercise, boat, 15))
  expect not outlasts_a_blend(exercise, progress, Stroke.starting(exercise, hill, 19))
  expect not outlasts_a_blend(exercise, progress, Stroke.starting(exercise, boat, 20))
}

// The pairs that the plan's reply says are in the way, if it has no order.
fn set_aside(described: Description, progress: Progress, minute: Int) -> List<(Int, Int)> {
  :no_order_found(refusal) = proposal(Exercise(described), progress, minute) else return []
  refusal.blends.map(pair => (position(described, pair.0), position(described, pair.1)))
}

// How many safe steps had each mark, and how many of the costly ones only caution ruled out.
data Tally { cleared: Int = 0, costly: Int = 0, needless: Int = 0 }

fn Tally.compare_marks(edit self, described: Description, painted: [Painted], minute: Int) {
  exercise = Exercise(described)
  progress = progress_of(exercise, painted)
  aside = set_aside(described, progress, minute)
  for safe in Advice(exercise, progress, minute).safe {
    next = model.starting(described, position(described, safe.step), minute)
    can_finish = model.can_finish(described, painted + [next], minute, aside: aside)
    if not safe.misses_a_blend {
      expect can_finish
      @cleared += 1
      continue
    }

    @costly += 1
    if can_finish {
      apart = model.kept_apart(described, painted + [next], next.end)
      expect not model.can_finish(described, painted + [next], minute, apart, aside)
      @needless += 1
    }
  }
}

// Here no mark may be needless. Returns how many of the safe steps would cost a blend.
fn expect_marks_match_model(described: Description, painted: [Painted], minute: Int) -> Int {
  var tally = Tally {}
  tally.compare_marks(described, painted, minute)
  expect tally.needless == 0
  tally.costly
}

// The student asks before each of their last five strokes.
fn follow_a_careless_student(seed: u64, step_count: Int) -> Int {
  var described = random_exercise(seed, step_count)
  for edit step in described.steps { step.drying_minutes /= 2 }  // The model tries every minute.
  whole = careless_painting(seed, step_count)
  var costly = 0
  for count in max(step_count - 5, 0)..step_count {
    costly += expect_marks_match_model(described, whole[..count], whole[count].start)
  }

  costly
}

test "a safe step misses a blend exactly when the model can't finish after it" (seed: u64) {
  set_time_limit(120s)
  _ = follow_a_careless_student(seed, each(5, 8))
}

test "the marks match the model on paintings of which many have a step that costs a blend" {
  set_time_limit(120s)
  var costly = 0
  for seed in 0..300 { costly += follow_a_careless_student(u64(seed), 4 + seed % 5) }
  expect costly >= 100
}

test "the marks match the model with six to eight steps left, however tangled the blends" {
  set_time_limit(120s)
  var costly = 0
  for seed in 0..150 {
    for described in [random_exercise(u64(seed), 10), tangled_exercise(u64(seed), 10)] {
      whole = careless_painting(u64(seed), 10)
      for count in 2..=4 {
        costly += expect_marks_match_model(described, whole[..count], whole[count].start)
      }
    }
  }

  expect costly >= 400
}

test "the marks match the model by a student's own dry minutes" {
  set_time_limit(120s)
  var tally = Tally {}
  for seed in 0..300 {
    (whole, count) = (careless_painting(u64(seed), 8), 2 + seed % 4)
    painted = with_checks(whole[..count], whole[count].start, u64(seed))
    for described in [random_exercise(u64(seed), 8), tangled_exercise(u64(seed), 8)] {
      tally.compare_marks(described, painted, whole[count].start)
    }
  }

  expect tally.needless == 0 and tally.cleared >= 300 and tally.costly >= 50
}

// ## Over eight steps left
// The search has a limit on its work here, so it may overlook an order. These tests have fixed
// seeds, on which it overlooks none.

test "the marks match the model with 9 to 12 steps left" {
  set_time_limit(240s)
  var tally = Tally {}
  for seed in 0..60 {
    (whole, count) = (careless_painting(u64(seed), 12), seed % 4)
    tally.compare_marks(random_exercise(u64(seed), 12), whole[..count], whole[count].start)
  }

  expect tally.needless == 0 and tally.cleared >= 100 and tally.costly >= 10
}

test "with nine left and tangled blends, a step is costly only if there's no cautious order" {
  set_time_limit(240s)
  var tally = Tally {}
  for seed in 0..40 {
    (whole, count) = (careless_painting(u64(seed), 11), 2)
    tally.compare_marks(tangled_exercise(u64(seed), 11), whole[..count], whole[count].start)
  }

  expect tally.cleared >= 50 and tally.costly >= 20
}

// Puts `part` beside what's there, touching none of it. Its names all begin with `prefix`.
fn add_beside(edit whole: Description, part: Description, prefix: Str) {
  for area in part.areas {
    touches = area.touches.map(name => Name(prefix + name))
    whole.areas.push(Area { name: prefix + area.name, touches })
  }

  for step in part.steps {
    whole.steps.push(Step { ..step, name: prefix + step.name, area: prefix + step.area })
  }

  for blend in part.blends { whole.blends.push(blend.map(name => Name(prefix + name))) }
}

// An exercise of 100 steps, and the model's marks for its first step. The model can't try so many.
// But parts that don't touch can be painted one after another, so a step has the mark that it would
// have if its part were the whole exercise.
fn separate_parts(first_seed: Int) -> (Description, List<(Text, Bool)>) {
  var whole = shore(), seed = first_seed
  var expected = whole.steps.map(step => (Text(step.name), false))
  while whole.steps.size < 100 {
    seed += 1
    var part = random_exercise(u64(seed), 6)
    for edit step in part.steps { step.layer = 1 }
    if not model.can_finish(part, [], 0) { continue }

    var marks = List<(Text, Bool)>()
    for at, step in part.steps {
      if model.unpainted_under(part, [], at).is_empty() {
        is_costly = not model.can_finish(part, [model.starting(part, at, 0)], 0)
        marks.push(("{seed} {step.name}", is_costly))
      }
    }

    // Few random parts have a costly step, so just those are used.
    if marks.any(((_, is_costly)) => is_costly) {
      add_beside(edit whole, part, "{seed} ")
      expected.append(marks)
    }
  }

  (whole, expected)
}

test "the marks of 100 steps match the model's for each of their separate parts" {
  set_time_limit(240s)
  (whole, expected) = separate_parts(each(0, 1000, 2000, 3000, 4000))
  exercise = Exercise(whole)
  expect planner.propose(exercise, Progress(), 0) is :planned(_)  // Each part has an order.
  next = Advice(exercise, Progress(), 0)
  expect next.safe.map(safe => (safe.step, safe.misses_a_blend)) == expected
}

// ## Orders that the planner's caution rules out

// Paints the first `count` steps, one each minute, and gives the marks in the minute after.
fn marks_after(described: Description, count: Int) -> List<(Text, Bool)> {
  exercise = Exercise(described)
  painted = List.filled_by(count, step => model.starting(described, step, step))
  progress = progress_of(exercise, painted)
  expect planner.propose(exercise, progress, count) is :planned(_)
  _ = expect_marks_match_model(described, painted, count)
  Advice(exercise, progress, count).safe.map(safe => (safe.step, safe.misses_a_blend))
}

test "a blend isn't missed for a bleed elsewhere, between steps that it may mix with" {
  expect marks_after(sunlit_pond(), 4) == [("halo", false), ("sun", false)]
}

test "two steps that a chain of blends could join may be wet together, if part of it is dry" {
  expect marks_after(cottage(), 0).has(("door", false))
}
