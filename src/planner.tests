import ./constraints { Constraints }
import ./description { Area, Description, Name, Step, StepId }
import ./model { Painted }
import ./proposing { merit, plan_for, planned_way }
import ./samples {
  as_painted, boat, careless_painting, coat, cottage, hill, lake, progress_of, random_exercise,
  relisted, shore, sky, sunlit_pond, tangled_exercise, with_checks, working_bands, working_exercise,
}
import ./schedule { Schedule }

fn starts_for(described: Description) -> List<(StepId, Int)> {
  (plan_for(described) else panic("no order")).map(stroke => (stroke.step, stroke.start))
}

test "other areas are painted while the sky dries" {
  expect starts_for(shore()) == [(sky, 0), (lake, 5), (boat, 10), (hill, 20)]
}

test "the teacher's order is kept if none is quicker" {
  described = shore(blends: [["sky", "hill", "lake"]])
  expect starts_for(described) == [(sky, 0), (hill, 5), (lake, 10), (boat, 15)]
}

test "a layer isn't brought forward to fill a wait" {
  var described = shore()
  described.steps[boat].layer = 2
  expect starts_for(described) == [(sky, 0), (lake, 5), (hill, 20), (boat, 25)]
}

test "a blend that no order can make is named" {
  var described = shore(blends: [["sky", "hill"]])
  described.steps[sky].drying_minutes = 0
  described.steps[hill].drying_minutes = 0
  expect propose(Exercise(described), Progress(), 0) is :no_order(blends, _)
    and blends == [(sky, hill)]
}

fn expect_model_allows(described: Description, plan: [Stroke]) {
  var painted = List<Painted>()
  for stroke in plan {
    next = as_painted(stroke)
    expect model.allows(described, painted, next)
    painted.push(next)
  }

  expect plan.map(stroke => stroke.step).sorted() == Exercise(described).step_ids()
}

test "the model allows each step of a plan" (seed: u64) {
  described = random_exercise(seed, 6)
  if plan_for(described) is some(plan) { expect_model_allows(described, plan) }
}

test "a plan ends as soon as the model's best, and there's one whenever the model has one" {
  set_time_limit(120s)
  var described = random_exercise(u64(each(0..150)), 4)
  for edit step in described.steps { step.drying_minutes /= 2 }  // The model tries every minute.
  expect plan_for(described).map(plan => timeline.end_of(plan))
    == model.quickest_way(described, [], 0).map(way => way.0)
}

// How many plans there were, how often there was none, and how many were quicker than any order
// that's cautious.
data Tally { planned: Int = 0, impossible: Int = 0, incautious: Int = 0 }

// Asks for a plan before each stroke of a careless painting, once at most `most_left` steps are
// left.
fn Tally.compare_plans(edit self, described: Description, seed: u64, most_left: Int) {
  whole = careless_painting(seed, described.steps.size)
  for count in max(whole.size - most_left, 0)..whole.size {
    (painted, minute) = (whole[..count], whole[count].start)
    best = model.quickest_way(described, painted, minute)
    expect merit(planned_way(described, painted, minute)) == merit(best)
    if best is none { @impossible += 1 } else { @planned += 1 }

    apart = model.kept_apart(described, painted, minute)
    if model.quickest_way(described, painted, minute, apart)?.0 != best?.0 { @incautious += 1 }
  }
}

test "a student's plan is the model's quickest order, and is found if there's one" (seed: u64) {
  set_time_limit(120s)
  var tally = Tally {}
  tally.compare_plans(random_exercise(seed, 8), seed, 5)
  tally.compare_plans(tangled_exercise(seed, 8), seed, 5)
}

test "a student's plan is the model's quickest order by their own dry minutes" (seed: u64) {
  set_time_limit(120s)
  (described, whole) =
    (each(random_exercise(seed, 8), tangled_exercise(seed, 8)), careless_painting(seed, 8))
  for count in 3..8 {
    minute = whole[count].start
    painted = with_checks(whole[..count], minute, seed)
    expect merit(planned_way(described, painted, minute))
      == merit(model.quickest_way(described, painted, minute))
  }
}

test "plans match the model with as many as eight steps left" {
  set_time_limit(120s)
  var tally = Tally {}
  for seed in 0..12 {
    tally.compare_plans(random_exercise(u64(seed), 10), u64(seed), 8)
    tally.compare_plans(tangled_exercise(u64(seed), 10), u64(seed), 8)
  }

  expect tally.planned >= 100 and tally.impossible >= 20
}

test "plans match the model on tangled exercises, where caution would sometimes have a cost" {
  set_time_limit(120s)
  var tally = Tally {}
  for seed in 0..600 {
    tally.compare_plans(tangled_exercise(u64(seed), 7), u64(seed), 4)
  }

  expect tally.incautious >= 10
}

test "an exercise's only order is found, though it needs a chain of blends to be partly dry" {
  door = [model.starting(cottage(), 2, 0)]
  expect planned_way(cottage(), door, 1).map(way => 1 + way.0) == 7
  expect model.quickest_way(cottage(), door, 1).map(way => 1 + way.0) == 7
}

test "a plan doesn't wait for two steps that have bled, if it can't reach them" {
  painted = [0, 1, 2, 3].map(step => model.starting(sunlit_pond(), step, step))
  expect planned_way(sunlit_pond(), painted, 4).map(way => 4 + way.0) == 6
  expect model.quickest_way(sunlit_pond(), painted, 4).map(way => 4 + way.0) == 6
}

// The planner panics if its answer breaks a rule, so this only has to ask.
test "the planner has an answer whatever a student has done" (seed: u64) {
  exercise = Exercise(random_exercise(seed, 8))
  whole = careless_painting(seed, 8)
  for at, last in whole {
    progress = progress_of(exercise, whole[..=at])
    for pause in 0..3 {
      match propose(exercise, progress, last.end + pause) {
        :planned(plan) => expect plan.size == progress.remaining(exercise).size
        :no_order(blends, _) => expect not blends.is_empty()
      }
    }
  }
}

// A row of petals, each touching the next. Each tip blends into its petal, but the teacher has
// listed all the petals first, so that their order bleeds everywhere and makes no blend.
fn garland(petal_count: Int) -> Description {
  var described = Description { ..shore(), class_minutes: 180 }
  for at in 0..petal_count {
    neighbor: Name = if at == 0 { "boat" } else { "petal {at - 1}" }
    described.areas.push(Area { name: "petal {at}", touches: [neighbor, "tip {at}"] })
    described.areas.push(Area { name: "tip {at}" })
    described.steps.push(coat("petal {at}", "rose", 2, 6))
    described.blends.push(["petal {at}", "tip {at}"])
  }

  for at in 0..petal_count { described.steps.push(coat("tip {at}", "gold", 1, 6)) }
  described
}

test "the largest exercise is planned with no waiting, from an order that makes no blend" {
  set_time_limit(120s)
  described = garland(48)
  plan = plan_for(described) else panic("no order")
  expect plan.size == 100 and timeline.end_of(plan) == described.steps.sum(step => step.minutes)
}

test "the model allows each step of a larger plan, which is no slower than the teacher's order" {
  set_time_limit(120s)
  var planned = 0
  for seed in 0..12 {
    var described = random_exercise(u64(seed), 25)
    for edit step in described.steps { step.drying_minutes += 10 }
    plan = plan_for(described) else continue
    expect_model_allows(described, plan)
    planned += 1

    rules = Constraints(Exercise(described), Progress(), 0)
    expect (0, timeline.end_of(plan)) <= Schedule.of(rules, rules.remaining).cost()
  }

  expect planned >= 8
}

// Random moves alone took four rounds of drying here, since no one move saves a round.
test "a row of slow-drying stripes is painted in two rounds" {
  set_time_limit(120s)
  var areas = List<Area>(), steps = List<Step>()
  for at in 0..100 {
    areas.push(Area { name: "stripe {at}", touches: if at > 0 { ["stripe {at - 1}"] } else { [] } })
    steps.push(coat("stripe {at}", "blue", 1, 1440))
  }

  plan = plan_for(Description { ..shore(), areas, steps }) else panic("no order")
  expect timeline.end_of(plan) <= 1440 + 52  // The best possible is a minute less.
}

test "an exercise that can be painted has a plan, in whatever order its steps are listed" {
  set_time_limit(240s)
  seed = u64(each(0..8))
  described = relisted(working_exercise(seed, each(30, 100)), seed)
  expect_model_allows(described, plan_for(described) else panic("no order"))
}

test "while a student keeps to a teacher's order that works, no plan ends later than it does" {
  set_time_limit(240s)
  seed = u64(each(0..20))
  described = working_bands(seed, 14)
  var written = List<Painted>()
  for at, step in described.steps {
    start = (written.last()?.end else 0) + step.wait_minutes
    written.push(model.starting(described, at, start))
  }

  for count in [0, 3, 6] {
    minute = written[count].start
    (minutes, _) = planned_way(described, written[..count], minute) else panic("no order")
    expect minute + minutes <= written[written.size - 1].end
  }
}
