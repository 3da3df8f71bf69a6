// Compares each part of each reply with the model, on paintings that bleed and miss blends.
import ./description { Description }
import ./exercise { Exercise }
import ./model { Painted }
import ./progress { Progress }
import ./samples { careless_painting, progress_of, random_exercise, tangled_exercise, with_checks }
import ./timeline
import ./views/forecast { Forecast }
import ./views/names { BleedView, NamedBlend }
import ./views/next { Advice }
import ./views/now { Finished, FirstStep, Instruction, Unplanned, instruction }
import ./views/plan { Plan, proposal }

fn position(described: Description, name: Str) -> Int {
  described.steps.find_where(step => step.name == name) else panic("no such step")
}

// Also expects that no pair is listed twice.
fn pairs_named(described: Description, pairs: [NamedBlend]) -> Set<(Int, Int)> {
  found = Set.of(pairs.map(pair => (position(described, pair.0), position(described, pair.1))))
  expect found.size == pairs.size
  found
}

// Returns the two steps that bleed, lower first.
fn expect_true_bleed(
  described: Description,
  painted: [Painted],
  minute: Int,
  bleed: BleedView,
) -> (Int, Int) {
  expect bleed.steps.size == 2
  (a, b) = (position(described, bleed.steps[0]), position(described, bleed.steps[1]))
  expect model.unwanted_at(described, painted, minute).has((min(a, b), max(a, b)))
  expect bleed.colors == [described.steps[a].color, described.steps[b].color]
  expect bleed.path.first() == described.steps[a].area
    and bleed.path.last() == described.steps[b].area
  expect model.is_wet_route(described, painted, minute, bleed.path)
  (min(a, b), max(a, b))
}

// ## Forecasts

fn expect_forecast_matches_model(described: Description, painted: [Painted], forecast: Forecast) {
  expect forecast.steps.size == painted.size
  var met = Set<(Int, Int)>()
  for at, it in painted {
    (step, shown) = (described.steps[it.step], forecast.steps[at])
    expect shown.step == step.name and shown.start == it.start and shown.end == it.end
    expect shown.dry == model.dry_at(described, it)

    puddle = model.stained_by(described, model.wet_steps(described, painted, it.start), it.step)
    areas = Set.of(puddle.map(other => Text(described.steps[other].area)))
    expect shown.reaches.sorted() == areas.keys().sorted() and shown.reaches[0] == step.area

    // A bleed is listed once, under the step that first lets the two meet.
    meeting = model.unwanted_at(described, painted, it.start)
    listed = shown.bleeds.map(bleed => expect_true_bleed(described, painted, it.start, bleed))
    expect listed.sorted() == meeting.difference(met).keys().sorted()
    met.add_all(meeting)
  }

  end = painted.last()?.end else 0
  expect pairs_named(described, forecast.missed_blends)
    == model.missed_blends(described, painted, end)
  totals = forecast.totals.value
  expect totals.end == end and totals.dry == model.horizon(described, painted)
  expect totals.overrun_minutes == max(end - described.class_minutes, 0)
}

test "the forecast of the teacher's order is the model's" (seed: u64) {
  described = random_exercise(seed, each(1, 4, 12))
  var painted = List<Painted>()
  for at, step in described.steps {
    start = (painted.last()?.end else 0) + step.wait_minutes
    painted.push(Painted { step: at, start, end: start + step.minutes })
  }

  exercise = Exercise(described)
  expect_forecast_matches_model(
    described,
    painted,
    Forecast(exercise, timeline.as_written(exercise)),
  )
}

test "the forecast of a painting is the model's, after each report" (seed: u64) {
  var described = each(random_exercise(seed, 9), tangled_exercise(seed, 9))
  described.class_minutes = 15
  (exercise, whole) = (Exercise(described), careless_painting(seed, 9))
  for count in 0..=whole.size {
    for painted in [copy whole[..count], with_checks(whole[..count], 50, seed)] {
      forecast = Forecast(exercise, progress_of(exercise, painted).strokes)
      expect_forecast_matches_model(described, painted, forecast)
    }
  }
}

// Asks before each stroke of a careless painting, both at once and after a pause, and at its end.
// Each time, it asks again as a student who has been checking the paper.
fn ask_throughout(seed: u64, step_count: Int, ask: fn(Description, [Painted], Int)) {
  var described = each(random_exercise(seed, step_count), tangled_exercise(seed, step_count))
  described.class_minutes = 3 * step_count
  whole = careless_painting(seed, step_count)
  for count in 0..=step_count {
    for pause in [0, 4] {
      minute = (whole[..count].last()?.end else 0) + pause
      ask(described, whole[..count], minute)
      ask(described, with_checks(whole[..count], minute, seed), minute)
    }
  }
}

// ## What to paint next

fn expect_sorted_as_in_model(described: Description, painted: [Painted], advice: Advice) {
  var safe = List<Int>(), wait = List<Int>(), later = List<Int>()
  for step in model.steps_left(described, painted) {
    if not model.unpainted_under(described, painted, step).is_empty() {
      later.push(step)
    } else if model.is_clean(described, painted, model.starting(described, step, advice.minute)) {
      safe.push(step)
    } else {
      wait.push(step)
    }
  }

  expect advice.safe.map(shown => position(described, shown.step)) == safe
  expect advice.wait.map(shown => position(described, shown.step)) == wait
  expect advice.later.map(shown => position(described, shown.step)) == later
}

fn expect_true_reasons(described: Description, painted: [Painted], advice: Advice) {
  for shown in advice.later {
    under = model.unpainted_under(described, painted, position(described, shown.step))
    expect under.has(position(described, shown.after))
  }

  for shown in advice.wait {
    step = position(described, shown.step)
    now = model.starting(described, step, advice.minute)
    _ = expect_true_bleed(described, painted + [now], advice.minute, shown.bleed)
    expect shown.bleed.path.has(described.steps[step].area)

    var start = advice.minute
    while not model.is_clean(described, painted, model.starting(described, step, start)) {
      start += 1
    }

    expect shown.safe_at == start
  }
}

fn expect_each_belongs_under_true(described: Description, painted: [Painted], advice: Advice) {
  for shown in advice.safe {
    expect shown.belongs_under
      == model.painted_over(described, painted, position(described, shown.step))
  }

  for shown in advice.wait {
    expect shown.belongs_under
      == model.painted_over(described, painted, position(described, shown.step))
  }
}

fn expect_true_check_first(
  described: Description,
  painted: [Painted],
  next: Painted,
  check_first: [Text],
) {
  expect check_first == model.check_first(described, painted, next)

  // The step is clean even if all that isn't named, and hasn't been found dry, is still wet.
  var at_worst = copy painted
  for edit it in at_worst {
    if not check_first.has(described.steps[it.step].name) and it.found_dry.is_empty() {
      it.found_wet.push(next.start)
    }
  }

  expect model.is_clean(described, at_worst, next)
}

fn expect_each_check_first_true(described: Description, painted: [Painted], advice: Advice) {
  for shown in advice.safe {
    next = model.starting(described, position(described, shown.step), advice.minute)
    expect_true_check_first(described, painted, next, shown.check_first)
  }
}

fn expect_blends_match_model(described: Description, painted: [Painted], advice: Advice) {
  missed = model.missed_blends(described, painted, advice.minute)
  expect pairs_named(described, advice.missed_blends) == missed

  // Each open blend is given as the last minute at which it's open, and then its two steps.
  var open = List<(Int, Int, Int)>()
  for into in model.wet_steps(described, painted, advice.minute) {
    var last = advice.minute
    while model.wet_steps(described, painted, last + 1).has(into) { last += 1 }
    for step in model.steps_left(described, painted) {
      if model.must_blend(described, step, into) { open.push((last, step, into)) }
    }
  }

  shown = advice.open_blends.map(blend => {
    (blend.start_by, position(described, blend.step), position(described, blend.into))
  })

  expect shown.sorted() == open.sorted() and shown.map(blend => blend.0).is_sorted()
}

// lookahead.tests compares the marks.
test "each step's place in the advice, and the reason for it, are the model's" (seed: u64) {
  set_time_limit(120s)
  ask_throughout(seed, 7, (described, painted, minute) => {
    exercise = Exercise(described)
    progress = progress_of(exercise, painted)
    advice = Advice(exercise, progress, minute)
    expect advice.minute == minute
    expect_sorted_as_in_model(described, painted, advice)
    expect_true_reasons(described, painted, advice)
    expect_each_belongs_under_true(described, painted, advice)
    expect_each_check_first_true(described, painted, advice)
    expect_blends_match_model(described, painted, advice)
    match proposal(exercise, progress, minute) {
      :planned(_) => expect advice.blends_in_the_way is none
      :no_order_found(refusal) => expect advice.blends_in_the_way == refusal.blends
    }
  })
}

// ## Plans

fn expect_model_follows(described: Description, done: [Painted], minute: Int, plan: Plan) {
  var painted = copy done, free_at = minute
  for shown in plan.steps {
    step = position(described, shown.step)
    next = model.starting(described, step, free_at + shown.wait_minutes)
    expect shown.wait_minutes >= 0 and shown.start == next.start and shown.end == next.end
    expect shown.dry == next.end + described.steps[step].drying_minutes
    expect model.steps_left(described, painted).has(step)
    expect model.allows(described, painted, next, minute)

    wet = model.wet_steps(described, painted, next.start)
    expect shown.blends_into.map(name => position(described, name))
      == wet.filter(other => model.must_blend(described, step, other))
    expect shown.belongs_under == model.painted_over(described, done, step)
    painted.push(next)
    free_at = next.end
  }

  expect model.steps_left(described, painted).is_empty()
  totals = plan.totals.value
  expect totals.end == painted[painted.size - 1].end
    and totals.dry == model.horizon(described, painted)
  expect totals.overrun_minutes == max(totals.end - described.class_minutes, 0)
  expect pairs_named(described, plan.missed_blends else [])
    == model.missed_blends(described, painted, totals.end)
}

// They're the teacher's blends, and none is already made or missed.
fn expect_blends_in_the_way(
  described: Description,
  painted: [Painted],
  minute: Int,
  blends: [NamedBlend],
) {
  (named, left) = (pairs_named(described, blends), model.steps_left(described, painted))
  expect not named.is_empty() and not named.has_any(model.missed_blends(described, painted, minute))
  expect named.all(
    ((first, second)) => model.must_blend(described, first, second) and left.has(second)
  )
}

// The list that `next` gives, or none if that's empty.
fn missed_by_next(exercise: Exercise, progress: Progress, minute: Int) -> List<NamedBlend>? {
  missed = Advice(exercise, progress, minute).missed_blends
  if missed.is_empty() { none } else { missed }
}

test "the model can follow a student's plan, and gets the same blends and totals" (seed: u64) {
  set_time_limit(120s)
  ask_throughout(seed, 7, (described, painted, minute) => {
    exercise = Exercise(described)
    progress = progress_of(exercise, painted)
    missed_blends = match proposal(exercise, progress, minute) {
      :planned(plan) => {
        expect_model_follows(described, painted, minute, plan)
        plan.missed_blends
      }
      :no_order_found(refusal) => {
        expect_blends_in_the_way(described, painted, minute, refusal.blends)
        refusal.missed_blends
      }
    }

    expect missed_blends == missed_by_next(exercise, progress, minute)
  })
}

// ## The one thing to do now

// What a student would work out by reading the plan, and then asking `next` about its first step.
fn by_plan_and_next(described: Description, painted: [Painted], minute: Int) -> Instruction {
  exercise = Exercise(described)
  progress = progress_of(exercise, painted)
  proposed = proposal(exercise, progress, minute)
  missed_blends = missed_by_next(exercise, progress, minute)
  if model.steps_left(described, painted).is_empty() {
    :planned(plan) = proposed else panic("a finished painting has a plan")
    return :done(Finished {
      minute,
      end: plan.totals.value.end,
      overrun_minutes: plan.totals.value.overrun_minutes,
      missed_blends,
    })
  }

  :planned(plan) = proposed else return :no_order_found(Unplanned { minute, missed_blends })
  first = plan.steps[0]
  advice = Advice(exercise, progress, first.start)
  safe = advice.safe.first_where(it => it.step == first.step) else panic("a planned step is safe")
  shown = FirstStep {
    minute,
    step: first.step,
    start: first.start,
    belongs_under: if first.belongs_under.is_empty() { none } else { first.belongs_under },
    check_first: safe.check_first,
    end: plan.totals.value.end,
    overrun_minutes: plan.totals.value.overrun_minutes,
    missed_blends,
  }

  if first.wait_minutes == 0 { :paint(shown) } else { :wait(shown) }
}

test "the instruction is what the plan and `next` come to, and the model can follow it" (
  seed: u64,
) {
  set_time_limit(120s)
  ask_throughout(seed, 7, (described, painted, minute) => {
    exercise = Exercise(described)
    told = instruction(exercise, progress_of(exercise, painted), minute)
    expect told == by_plan_and_next(described, painted, minute)
    if told is :paint(shown) | :wait(shown) {
      next = model.starting(described, position(described, shown.step), shown.start)
      expect model.allows(described, painted, next, minute)
      expect_true_check_first(described, painted, next, shown.check_first)
      expect (shown.belongs_under else []) == model.painted_over(described, painted, next.step)
    }
  })
}
