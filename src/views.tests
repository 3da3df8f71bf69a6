import random
import ./description { Description }
import ./model { Painted }
import ./samples { cottage, random_exercise, shore }

// Returns how many of the safe steps would cost a blend.
fn expect_marks_match_model(described: Description, progress: Progress, minute: Int) -> Int {
  exercise = Exercise(described)
  if planner.propose(exercise, progress, minute) is :no_order(_) { return 0 }
  painted = progress.strokes.map(it => Painted { step: it.step, start: it.start, end: it.end })
  var costly = 0
  for safe in Advice(exercise, progress, minute).safe {
    step = exercise.find_step(safe.step) else panic("no such step")
    next = Painted { step, start: minute, end: minute + described.steps[step].minutes }
    expect safe.misses_a_blend == not model.can_finish(described, painted + [next], minute)
    if safe.misses_a_blend { costly += 1 }
  }

  costly
}

// The student paints in any order and at any pace, whatever bleeds or dries, and keeps asking.
fn follow_a_careless_student(seed: u64, step_count: Int) -> Int {
  var described = random_exercise(seed, step_count)
  for edit step in described.steps { step.drying_minutes /= 2 }  // The model tries every minute.
  exercise = Exercise(described)
  var rng = random.new(seed), order = exercise.step_ids(), progress = Progress(), minute = 0
  rng.shuffle(edit order)

  var costly = 0
  for at, step in order {
    if step_count - at <= 5 {
      costly += expect_marks_match_model(described, progress, minute)
    }

    end = minute + rng.between(1, 3)
    progress.record(Stroke(exercise, step, minute, end))
    minute = end + rng.below(3)
  }

  costly
}

test "a safe step misses a blend exactly when the model can't finish after it" (seed: u64) {
  set_time_limit(120s)
  _ = follow_a_careless_student(seed, each(5, 8))
}

test "the marks match the model on paintings of which many have a step that costs a blend" {
  set_time_limit(120s)
  var costly = 0
  for seed in 0..300 { costly += follow_a_careless_student(u64(seed), 4 + seed % 5) }
  expect costly >= 100
}

// Paints the first `count` steps, one each minute, and gives the marks in the minute after.
fn marks_after(described: Description, count: Int) -> List<(Text, Bool)> {
  exercise = Exercise(described)
  var progress = Progress()
  for step in 0..count { progress.record(Stroke.starting(exercise, step, step)) }
  expect planner.propose(exercise, progress, count) is :planned(_)
  _ = expect_marks_match_model(described, progress, count)
  Advice(exercise, progress, count).safe.map(safe => (safe.step, safe.misses_a_blend))
}

test "a blend isn't missed for a bleed elsewhere, between steps that it may mix with" {
  expect marks_after(shore(), 4) == [("halo", false), ("sun", false)]
}

test "two steps that a chain of blends could join may be wet together, if part of it is dry" {
  expect marks_after(cottage(), 0).has(("door", false))
}
