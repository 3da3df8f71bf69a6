// Compares each part of `next` with the model.
import ../description { Description }
import ../model { Painted }
import ../samples { position, progress_of }
import ./comparing { ask_throughout, expect_true_bleed, expect_true_check_first, pairs_named }
import ./plan { proposal }

fn expect_sorted_as_in_model(described: Description, painted: [Painted], reply: Advice) {
  var safe = List<Int>(), wait = List<Int>(), later = List<Int>()
  for step in model.steps_left(described, painted) {
    if not model.unpainted_under(described, painted, step).is_empty() {
      later.push(step)
    } else if model.is_clean(described, painted, model.starting(described, step, reply.minute)) {
      safe.push(step)
    } else {
      wait.push(step)
    }
  }

  expect reply.safe.map(shown => position(described, shown.step)) == safe
  expect reply.wait.map(shown => position(described, shown.step)) == wait
  expect reply.later.map(shown => position(described, shown.step)) == later
}

fn expect_true_reasons(described: Description, painted: [Painted], reply: Advice) {
  for shown in reply.later {
    under = model.unpainted_under(described, painted, position(described, shown.step))
    expect under.has(position(described, shown.after))
  }

  for shown in reply.wait {
    step = position(described, shown.step)
    now = model.starting(described, step, reply.minute)
    _ = expect_true_bleed(described, painted + [now], reply.minute, shown.bleed)
    expect shown.bleed.path.has(described.steps[step].area)

    var start = reply.minute
    while not model.is_clean(described, painted, model.starting(described, step, start)) {
      start += 1
    }

    expect shown.safe_at == start
  }
}

fn expect_each_belongs_under_true(described: Description, painted: [Painted], reply: Advice) {
  for shown in reply.safe {
    expect shown.belongs_under
      == model.painted_over(described, painted, position(described, shown.step))
  }

  for shown in reply.wait {
    expect shown.belongs_under
      == model.painted_over(described, painted, position(described, shown.step))
  }
}

fn expect_each_check_first_true(described: Description, painted: [Painted], reply: Advice) {
  for shown in reply.safe {
    next = model.starting(described, position(described, shown.step), reply.minute)
    expect_true_check_first(described, painted, next, shown.check_first)
  }
}

fn expect_blends_match_model(described: Description, painted: [Painted], reply: Advice) {
  missed = model.missed_blends(described, painted, reply.minute)
  expect pairs_named(described, reply.missed_blends) == missed

  // Each open blend is given as the last minute at which it's open, and then its two steps.
  var open = List<(Int, Int, Int)>()
  for into in model.wet_steps(described, painted, reply.minute) {
    var last = reply.minute
    while model.wet_steps(described, painted, last + 1).has(into) { last += 1 }
    for step in model.steps_left(described, painted) {
      if model.must_blend(described, step, into) { open.push((last, step, into)) }
    }
  }

  shown = reply.open_blends.map(blend => {
    (blend.start_by, position(described, blend.step), position(described, blend.into))
  })

  expect shown.sorted() == open.sorted() and shown.map(blend => blend.0).is_sorted()
}

// lookahead.tests compares the marks.
test "each step's place in `next`, and the reason for it, are the model's" (seed: u64) {
  set_time_limit(120s)
  ask_throughout(seed, 7, (described, painted, minute) => {
    exercise = Exercise(described)
    progress = progress_of(exercise, painted)
    reply = Advice(exercise, progress, minute)
    expect reply.minute == minute
    expect_sorted_as_in_model(described, painted, reply)
    expect_true_reasons(described, painted, reply)
    expect_each_belongs_under_true(described, painted, reply)
    expect_each_check_first_true(described, painted, reply)
    expect_blends_match_model(described, painted, reply)
    match proposal(exercise, progress, minute) {
      :planned(_) => expect reply.blends_in_the_way is none
      :no_order_found(refusal) => expect reply.blends_in_the_way == refusal.blends
    }
  })
}
