import ./samples { boat, hill, lake, shore, sky }

// The steps along the path to each stroke that the last of these reaches.
fn paths(starts: [(StepId, Int)]) -> List<List<StepId>> {
  exercise = Exercise(shore())
  strokes = starts.map(((step, start)) => Stroke.starting(exercise, step, start))
  runs = runs_from(exercise, strokes, strokes[strokes.size - 1])
  runs.map(run => run.path.map(stroke => stroke.step))
}

test "color runs into a wet neighbor, and onward from there" {
  expect paths([(sky, 0), (hill, 5), (lake, 10)]) == [[lake], [lake, hill], [lake, hill, sky]]
}

test "color doesn't reach a wet area that it doesn't touch" {
  expect paths([(sky, 0), (lake, 5), (boat, 10)]) == [[boat]]
}

test "color stops at an area that's dry or not yet painted" {
  expect paths([(hill, 0), (sky, 10), (lake, 15)]) == [[lake]]
  expect paths([(sky, 0), (lake, 5)]) == [[lake]]
}

test "paint is wet until the minute that its drying time ends" {
  expect paths([(sky, 0), (hill, 19)]) == [[hill], [hill, sky]]
  expect paths([(sky, 0), (hill, 20)]) == [[hill]]
}
