import ./samples { boat, hill, lake, shore, sky }

// The sky blends into the hill, and the boat is a second layer.
fn lesson() -> Exercise {
  var described = shore(blends: [["sky", "hill"]])
  described.steps[boat].layer = 2
  Exercise(described)
}

fn strokes_at(starts: [(StepId, Int)]) -> List<Stroke> {
  starts.map(((step, start)) => Stroke.starting(lesson(), step, start))
}

fn accepts(starts: [(StepId, Int)]) -> Bool { passes(lesson(), [], 0, strokes_at(starts)) }

expect accepts([(sky, 0), (hill, 5), (lake, 20), (boat, 25)])

test "a plan that loses or repeats a step is refused" {
  expect not accepts([(sky, 0), (hill, 5), (lake, 20)])
  expect not accepts([(sky, 0), (hill, 5), (lake, 20), (boat, 25), (boat, 90)])
}

test "a plan that needs two brushes, starts in the past or hurries the paint is refused" {
  expect not accepts([(sky, 0), (hill, 5), (lake, 20), (boat, 24)])
  var plan = strokes_at([(sky, 0), (hill, 5), (lake, 20), (boat, 25)])
  expect not passes(lesson(), [], 1, plan)
  plan[1].dry -= 1
  expect not passes(lesson(), [], 0, plan)
}

test "a plan that swaps layers, misses a blend or bleeds is refused" {
  expect not accepts([(sky, 0), (hill, 5), (boat, 10), (lake, 20)])
  expect not accepts([(sky, 0), (hill, 20), (lake, 35), (boat, 40)])
  expect not accepts([(sky, 0), (hill, 5), (lake, 19), (boat, 25)])
}

test "a blend with what's already painted is only let off once that has dried" {
  (done, rest) = (strokes_at([(sky, 0)]), strokes_at([(hill, 20), (lake, 35), (boat, 40)]))
  expect not passes(lesson(), done, 19, rest) and passes(lesson(), done, 20, rest)
}
