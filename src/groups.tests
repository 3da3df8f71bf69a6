import ./model
import ./plan_rules
import ./samples {
  boat, careless_painting, hill, lake, progress_of, random_exercise, shore, sky, tangled_exercise,
}
import ./search

test "steps that blend are one group, which comes after those that it lies over" {
  var described = shore(blends: [["sky", "hill"]])
  described.steps[boat].layer = 2
  exercise = Exercise(described)
  var progress = Progress()
  expect split(exercise, progress, 0) == [[lake], [sky, hill], [boat]]

  progress.record(Stroke.starting(exercise, sky, 0))
  expect split(exercise, progress, 5) == [[hill], [lake], [boat]]
}

// These exercises are small enough for the model, and for every order around the first to be tried.
test "groups give an order exactly when there is one, and the best around it is sound" (seed: u64) {
  set_time_limit(120s)
  described = each(random_exercise(seed, 8), tangled_exercise(seed, 8))
  (exercise, whole) = (Exercise(described), careless_painting(seed, 8))
  for count in 1..whole.size {
    (progress, minute) = (progress_of(exercise, whole[..count]), whole[count].start)
    var work_left = Int.max_value()
    found = one_by_one(exercise, progress, minute, edit work_left)
    expect (found is not none) == model.can_finish(described, whole[..count], minute)
    order = found else continue
    expect plan_rules.passes(exercise, progress.strokes, minute, order)

    best = search.best_order(Constraints.around(exercise, progress, minute, order))
    expect best.cost() <= (0, timeline.end_of(order))
    expect plan_rules.passes(exercise, progress.strokes, minute, best.strokes(exercise))
  }
}
