// Has the model follow each plan.
import ../description { Description }
import ../model { Painted }
import ../samples { position, progress_of }
import ./comparing { ask_throughout, missed_by_next, pairs_named }

fn expect_model_follows(described: Description, done: [Painted], minute: Int, plan: Plan) {
  var painted = copy done, free_at = minute
  for shown in plan.steps {
    step = position(described, shown.step)
    next = model.starting(described, step, free_at + shown.wait_minutes)
    expect shown.wait_minutes >= 0 and shown.start == next.start and shown.end == next.end
    expect shown.dry == next.end + described.steps[step].drying_minutes
    expect model.steps_left(described, painted).has(step)
    expect model.allows(described, painted, next, minute)

    wet = model.wet_steps(described, painted, next.start)
    expect shown.blends_into.map(name => position(described, name))
      == wet.filter(other => model.must_blend(described, step, other))
    expect shown.belongs_under == model.painted_over(described, done, step)
    painted.push(next)
    free_at = next.end
  }

  expect model.steps_left(described, painted).is_empty()
  totals = plan.totals.value
  expect totals.end == painted[painted.size - 1].end
    and totals.dry == model.horizon(described, painted)
  expect totals.overrun_minutes == max(totals.end - described.class_minutes, 0)
  expect pairs_named(described, plan.missed_blends else [])
    == model.missed_blends(described, painted, totals.end)
}

// They're the teacher's blends, and none is already made or missed.
fn expect_blends_in_the_way(
  described: Description,
  painted: [Painted],
  minute: Int,
  blends: [NamedBlend],
) {
  (named, left) = (pairs_named(described, blends), model.steps_left(described, painted))
  expect not named.is_empty() and not named.has_any(model.missed_blends(described, painted, minute))
  expect named.all(
    ((first, second)) => model.must_blend(described, first, second) and left.has(second)
  )
}

test "the model can follow a student's plan, and gets the same blends and totals" (seed: u64) {
  set_time_limit(120s)
  ask_throughout(seed, 7, (described, painted, minute) => {
    exercise = Exercise(described)
    progress = progress_of(exercise, painted)
    missed_blends = match proposal(exercise, progress, minute) {
      :planned(plan) => {
        expect_model_follows(described, painted, minute, plan)
        plan.missed_blends
      }
      :no_order_found(refusal) => {
        expect_blends_in_the_way(described, painted, minute, refusal.blends)
        refusal.missed_blends
      }
    }

    expect missed_blends == missed_by_next(exercise, progress, minute)
  })
}
