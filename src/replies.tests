// Compares each part of each reply with the model, on paintings that bleed and miss blends.
import ./description { Description }
import ./exercise { Exercise }
import ./model { Painted }
import ./samples { careless_painting, progress_of, random_exercise }
import ./timeline
import ./views { BleedView, Forecast }

fn position(described: Description, name: Str) -> Int {
  described.steps.find_where(step => step.name == name) else panic("no such step")
}

// Also expects that no pair is listed twice.
fn pairs_named(described: Description, pairs: [List<Text>]) -> Set<(Int, Int)> {
  expect pairs.all(pair => pair.size == 2)
  found = Set.of(pairs.map(pair => (position(described, pair[0]), position(described, pair[1]))))
  expect found.size == pairs.size
  found
}

// Returns the two steps that bleed, lower first.
fn expect_true_bleed(
  described: Description,
  painted: [Painted],
  minute: Int,
  bleed: BleedView,
) -> (Int, Int) {
  expect bleed.steps.size == 2
  (a, b) = (position(described, bleed.steps[0]), position(described, bleed.steps[1]))
  expect model.unwanted_at(described, painted, minute).has((min(a, b), max(a, b)))
  expect bleed.colors == [described.steps[a].color, described.steps[b].color]
  expect bleed.path.first() == described.steps[a].area
    and bleed.path.last() == described.steps[b].area
  expect model.is_wet_route(described, painted, minute, bleed.path)
  (min(a, b), max(a, b))
}

// ## Forecasts

fn expect_forecast_matches_model(described: Description, painted: [Painted], forecast: Forecast) {
  expect forecast.steps.size == painted.size
  var met = Set<(Int, Int)>()
  for at, it in painted {
    (step, shown) = (described.steps[it.step], forecast.steps[at])
    expect shown.step == step.name and shown.start == it.start and shown.end == it.end
    expect shown.dry == it.end + step.drying_minutes

    puddle = model.stained_by(described, model.wet_steps(described, painted, it.start), it.step)
    areas = Set.of(puddle.map(other => Text(described.steps[other].area)))
    expect shown.reaches.sorted() == areas.keys().sorted() and shown.reaches[0] == step.area

    // A bleed is listed once, under the step that first lets the two meet.
    meeting = model.unwanted_at(described, painted, it.start)
    listed = shown.bleeds.map(bleed => expect_true_bleed(described, painted, it.start, bleed))
    expect listed.sorted() == meeting.difference(met).keys().sorted()
    met.add_all(meeting)
  }

  end = painted.last()?.end else 0
  expect pairs_named(described, forecast.missed_blends)
    == model.missed_blends(described, painted, end)
  expect forecast.end == end and forecast.dry == model.horizon(described, painted)
  expect forecast.overrun_minutes == max(end - described.class_minutes, 0)
}

test "the forecast of the teacher's order is the model's" (seed: u64) {
  described = random_exercise(seed, each(1, 4, 12))
  var painted = List<Painted>()
  for at, step in described.steps {
    start = (painted.last()?.end else 0) + step.wait_minutes
    painted.push(Painted { step: at, start, end: start + step.minutes })
  }

  exercise = Exercise(described)
  expect_forecast_matches_model(
    described,
    painted,
    Forecast(exercise, timeline.as_written(exercise)),
  )
}

test "the forecast of a painting is the model's, after each report" (seed: u64) {
  described = Description { ..random_exercise(seed, 9), class_minutes: 15 }
  (exercise, whole) = (Exercise(described), careless_painting(seed, 9))
  for count in 0..=whole.size {
    forecast = Forecast(exercise, progress_of(exercise, whole[..count]).strokes)
    expect_forecast_matches_model(described, whole[..count], forecast)
  }
}
