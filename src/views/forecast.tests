// Compares each part of a forecast with the model.
import ../description { Description }
import ../model { Painted }
import ../samples { careless_painting, progress_of, random_exercise, tangled_exercise, with_checks }
import ./comparing { expect_true_bleed, pairs_named }

fn expect_forecast_matches_model(described: Description, painted: [Painted], forecast: Forecast) {
  expect forecast.steps.size == painted.size
  var met = Set<(Int, Int)>()
  for at, it in painted {
    (step, shown) = (described.steps[it.step], forecast.steps[at])
    expect shown.step == step.name and shown.start == it.start and shown.end == it.end
    expect shown.dry == model.dry_at(described, it)

    puddle = model.stained_by(described, model.wet_steps(described, painted, it.start), it.step)
    areas = Set.of(puddle.map(other => Text(described.steps[other].area)))
    expect shown.reaches.sorted() == areas.keys().sorted() and shown.reaches[0] == step.area

    // A bleed is listed once, under the step that first lets the two meet.
    meeting = model.unwanted_at(described, painted, it.start)
    listed = shown.bleeds.map(bleed => expect_true_bleed(described, painted, it.start, bleed))
    expect listed.sorted() == meeting.difference(met).keys().sorted()
    met.add_all(meeting)
  }

  end = painted.last()?.end else 0
  expect pairs_named(described, forecast.missed_blends)
    == model.missed_blends(described, painted, end)
  totals = forecast.totals.value
  expect totals.end == end and totals.dry == model.horizon(described, painted)
  expect totals.overrun_minutes == max(end - described.class_minutes, 0)
}

test "the forecast of the teacher's order is the model's" (seed: u64) {
  described = random_exercise(seed, each(1, 4, 12))
  var painted = List<Painted>()
  for at, step in described.steps {
    start = (painted.last()?.end else 0) + step.wait_minutes
    painted.push(Painted { step: at, start, end: start + step.minutes })
  }

  exercise = Exercise(described)
  expect_forecast_matches_model(
    described,
    painted,
    Forecast(exercise, timeline.as_written(exercise)),
  )
}

test "the forecast of a painting is the model's, after each report" (seed: u64) {
  var described = each(random_exercise(seed, 9), tangled_exercise(seed, 9))
  described.class_minutes = 15
  (exercise, whole) = (Exercise(described), careless_painting(seed, 9))
  for count in 0..=whole.size {
    for painted in [copy whole[..count], with_checks(whole[..count], 50, seed)] {
      forecast = Forecast(exercise, progress_of(exercise, painted).strokes)
      expect_forecast_matches_model(described, painted, forecast)
    }
  }
}
