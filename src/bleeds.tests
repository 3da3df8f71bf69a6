import ./description { Description }
import ./model
import ./samples {
  careless_painting, hill, lake, progress_of, random_exercise, shore, sky, with_checks,
}

// Each bleed's minute, and the steps along its path.
fn bleeds_of(described: Description, starts: [(StepId, Int)]) -> List<(Int, List<StepId>)> {
  exercise = Exercise(described)
  strokes = starts.map(((step, start)) => Stroke.starting(exercise, step, start))
  all_bleeds(exercise, strokes).map(bleed => (bleed.minute, bleed.path.map(stroke => stroke.step)))
}

test "each two colors are reported once, when they first meet" {
  expect bleeds_of(shore(), [(sky, 0), (hill, 5), (lake, 10)])
    == [(5, [hill, sky]), (10, [lake, hill]), (10, [lake, hill, sky])]
}

test "a stroke between two wet areas joins them, though it blends with each" {
  described = shore(blends: [["sky", "hill"], ["hill", "lake"]])
  expect bleeds_of(described, [(sky, 0), (lake, 5), (hill, 10)]) == [(10, [sky, hill, lake])]
}

test "the steps of one blend may all meet" {
  described = shore(blends: [["sky", "hill", "lake"]])
  expect bleeds_of(described, [(sky, 0), (lake, 5), (hill, 10)]).is_empty()
}

expect bleeds_of(shore(), []).is_empty()

test "the bleeds are those that the model finds, at the same minutes" (seed: u64) {
  described = random_exercise(seed, 7)
  exercise = Exercise(described)
  whole = careless_painting(seed, 7)
  painted = each(copy whole, with_checks(whole, 50, seed))
  var expected = Map<(Int, Int), Int>()
  for minute in 0..model.horizon(described, painted) {
    for pair in model.unwanted_at(described, painted, minute) {
      if not expected.has(pair) { expected[pair] = minute }
    }
  }

  var found = Map<(Int, Int), Int>()
  for bleed in all_bleeds(exercise, progress_of(exercise, painted).strokes) {
    steps = bleed.path.map(stroke => Int(stroke.step))
    (a, b) = (steps[0], steps[steps.size - 1])
    expect Set.of(steps).size == steps.size and not found.has((min(a, b), max(a, b)))
    found[(min(a, b), max(a, b))] = bleed.minute
  }

  expect found == expected
}
