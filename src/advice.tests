import random
import ./description { Description, Step }
import ./model { Painted }
import ./samples { as_painted, boat, coat, hill, lake, random_exercise, shore, sky }

fn after(exercise: Exercise, starts: [(StepId, Int)]) -> Progress {
  var progress = Progress()
  for (step, start) in starts { progress.record(Stroke.starting(exercise, step, start)) }
  progress
}

test "a step beside wet paint isn't safe until the last of it has dried" {
  exercise = Exercise(shore())
  progress = after(exercise, [(sky, 0), (lake, 7)])
  expect judge(exercise, progress, Stroke.starting(exercise, boat, 12)) is :safe
  expect judge(exercise, progress, Stroke.starting(exercise, hill, 21)) is :bleeds(_)
  expect clean_from(exercise, progress, hill, 12) == 22
}

test "a second coat waits for the first to be painted, and then to dry" {
  var described = shore()
  described.steps.push(Step { ..coat("sky", "rose", 2, 5), name: "glaze" })
  (exercise, glaze) = (Exercise(described), 4)
  expect judge(exercise, Progress(), Stroke.starting(exercise, glaze, 0)) == :too_early(sky)
  expect clean_from(exercise, after(exercise, [(sky, 0)]), glaze, 5) == 20
}

test "a blend is open until its painted step is dry" {
  exercise = Exercise(shore(blends: [["sky", "hill"]]))
  progress = after(exercise, [(sky, 0)])
  expect open_blends(exercise, progress, 19).map(blend => blend.step) == [hill]
  expect open_blends(exercise, progress, 20).is_empty()
}

test "the model first bleeds when a step is judged to, and not after the wait" (seed: u64) {
  described = random_exercise(seed, 7)
  exercise = Exercise(described)
  var rng = random.new(seed), progress = Progress(), painted = List<Painted>(), minute = 0
  for step in exercise.step_ids() {
    clean = clean_from(exercise, progress, step, minute)
    for start in minute..=clean {
      trial = painted + [Painted { step, start, end: start + described.steps[step].minutes }]
      is_safe = judge(exercise, progress, Stroke.starting(exercise, step, start)) is :safe
      expect is_safe == model.unwanted_at(described, trial, start).is_empty()
      expect is_safe == (start == clean)
    }

    stroke = Stroke.starting(exercise, step, clean)
    progress.record(stroke)
    painted.push(as_painted(stroke))
    minute = stroke.end + rng.below(2)
  }
}
