import random
import ./checks { Check }
import ./description { Description }
import ./model
import ./planner { propose }
import ./proposing { merit, plan_for, planned_way }
import ./samples {
  as_painted, random_exercise, relisted, tangled_exercise, working_bands, working_exercise,
}

test "a student who follows the plan is always given the same end" (seed: u64) {
  described = random_exercise(seed, 7)
  exercise = Exercise(described)
  var plan = plan_for(described) else return
  var progress = Progress()
  while plan.size > 1 {
    progress.record(plan[0])
    :planned(rest) = propose(exercise, progress, plan[0].end) else panic("the plan was lost")
    expect timeline.end_of(rest) == timeline.end_of(plan)
    plan = rest
  }
}

// The student paints by the last plan that they were given, or goes back to the exercise's while
// that still fits. Between two steps they may ask several times, or not at all.
fn keep_to_the_plan(described: Description, seed: u64, asking_chance: F64) {
  exercise = Exercise(described)
  original = plan_for(described) else return
  var rng = random.new(seed), followed = copy original, progress = Progress()
  for count in 0..original.size {
    var minute = timeline.end_of(progress.strokes)
    while rng.chance(asking_chance) {
      minute = rng.between(minute, followed[count].start)
      :planned(rest) = propose(exercise, progress, minute) else panic("the plan was lost")
      expect timeline.end_of(rest) <= timeline.end_of(original)
      followed = progress.strokes + rest
    }

    if progress.strokes == original[..count]
        and minute <= original[count].start
        and rng.chance(0.3) {
      followed = original
    }

    progress.record(followed[count])
  }
}

test "a student who keeps to the plan always has one, and it's never later than the exercise's" {
  set_time_limit(240s)
  seed = u64(each(0..10))
  described = each(
    working_bands(seed, 14),
    relisted(working_bands(seed, 12), seed),
    relisted(working_exercise(seed, 14), seed),
    tangled_exercise(seed, 10),
  )
  keep_to_the_plan(described, seed, 0.6)
}

test "a student who keeps to a plan of 100 steps always has one, and it's never later" {
  set_time_limit(240s)
  seed = u64(each(0..2))
  described = each(working_bands(seed, 100), relisted(working_exercise(seed, 100), seed))
  keep_to_the_plan(described, seed, 0.1)
}

test "the last eight steps still get the quickest order, where the exercise's plan has another" {
  set_time_limit(240s)
  var detours = 0
  for seed in 0..6 {
    for described in [random_exercise(u64(seed), 10), tangled_exercise(u64(seed), 10)] {
      original = plan_for(described) else continue
      painted = original.map(as_painted)
      for (count, minute) in [(2, painted[1].end), (5, painted[5].start)] {
        way = planned_way(described, painted[..count], minute)
        expect merit(way) == merit(model.quickest_way(described, painted[..count], minute))
        if way?.1 != painted[count..].map(it => it.step) { detours += 1 }
      }
    }
  }

  expect detours >= 5
}

test "checks that move no dry minute don't change the plan, and any that does is straying" {
  set_time_limit(240s)
  seed = u64(each(0..3))
  described = relisted(working_exercise(seed, 12), seed)
  exercise = Exercise(described)
  original = plan_for(described) else panic("no order")
  count = each(2, 6)
  var progress = Progress()
  for stroke in original[..count] { progress.record(stroke) }
  minute = original[count].start
  before = propose(exercise, progress, minute)

  for stroke in original[..count] {
    if stroke.dry <= minute {
      _ = progress.record_check(exercise, Check { step: stroke.step, minute, found: :dry })
    }

    if stroke.end + 3 <= stroke.dry {
      _ = progress.record_check(exercise, Check {
        step: stroke.step,
        minute: stroke.end,
        found: :wet,
      })
    }
  }

  expect not progress.checks.is_empty() and propose(exercise, progress, minute) == before

  last = original[count - 1]
  sooner = Check { step: last.step, minute: last.dry - 1, found: :dry }
  _ = progress.record_check(exercise, sooner)
  expect plan_to_keep(exercise, progress, minute) is none
}
