import ./description { Description }
import ./samples { hill, lake, shore, sky }

test "the teacher's order runs step after step, apart from the teacher's pauses" {
  var described = shore()
  described.steps[2].wait_minutes = 10
  strokes = as_written(Exercise(described))
  expect strokes.map(stroke => stroke.start) == [0, 5, 20, 25]
  expect end_of(strokes) == 30 and all_dry_at(strokes) == 35
}

test "the overrun counts to the end of the last step" {
  (class_minutes, overrun) = each((21, 0), (20, 0), (19, 1), (1, 19))
  exercise = Exercise(Description { ..shore(), class_minutes })
  expect overrun_minutes(exercise, as_written(exercise)) == overrun
}

test "a blend is missed from the minute that its first step is dry" {
  exercise = Exercise(shore(blends: [["sky", "hill", "lake"]]))
  first = Stroke.starting(exercise, sky, 0)
  expect missed_blends(exercise, [first], 19).is_empty()
  expect missed_blends(exercise, [first], 20) == [(sky, hill)]
  expect missed_blends(exercise, [first, Stroke.starting(exercise, hill, 20)], 25) == [(sky, hill)]
  expect missed_blends(exercise, [first, Stroke.starting(exercise, hill, 19)], 99) == [(hill, lake)]
}
