import ./samples { boat, hill, lake, landscape, sky }

test "strokes are kept in order of time, whatever order they're reported in" {
  exercise = Exercise(landscape())
  var progress = Progress()
  for (step, start) in [(lake, 10), (sky, 0), (boat, 5)] {
    progress.record(Stroke.starting(exercise, step, start))
  }

  expect progress.strokes.map(stroke => stroke.step) == [sky, boat, lake]
  expect progress.remaining(exercise) == [hill]
}

test "a step is painted once, and one step at a time" {
  exercise = Exercise(landscape())
  var progress = Progress()
  progress.record(Stroke(exercise, sky, 10, 15))
  expect progress.record(Stroke(exercise, sky, 20, 25)) fails :already_painted

  (start, end) = each((9, 11), (10, 15), (11, 12), (14, 20), (0, 30))
  expect progress.record(Stroke(exercise, hill, start, end)) fails :overlaps_another_step
  expect progress.strokes.size == 1
}
