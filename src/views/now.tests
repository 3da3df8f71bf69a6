// Compares `now` with the plan, `next` and the model.
import ../description { Description }
import ../model { Painted }
import ../samples { position, progress_of }
import ./comparing { ask_throughout, expect_true_check_first, missed_by_next }
import ./next { Advice }

// What a student would work out by reading the plan, and then asking `next` about its first step.
fn by_plan_and_next(described: Description, painted: [Painted], minute: Int) -> Instruction {
  exercise = Exercise(described)
  progress = progress_of(exercise, painted)
  proposed = proposal(exercise, progress, minute)
  missed_blends = missed_by_next(exercise, progress, minute)
  if model.steps_left(described, painted).is_empty() {
    :planned(plan) = proposed else panic("a finished painting has a plan")
    return :done(Finished {
      minute,
      end: plan.totals.value.end,
      overrun_minutes: plan.totals.value.overrun_minutes,
      missed_blends,
    })
  }

  :planned(plan) = proposed else return :no_order_found(Unplanned { minute, missed_blends })
  first = plan.steps[0]
  advice = Advice(exercise, progress, first.start)
  safe = advice.safe.first_where(it => it.step == first.step) else panic("a planned step is safe")
  shown = FirstStep {
    minute,
    step: first.step,
    start: first.start,
    belongs_under: if first.belongs_under.is_empty() { none } else { first.belongs_under },
    check_first: safe.check_first,
    end: plan.totals.value.end,
    overrun_minutes: plan.totals.value.overrun_minutes,
    missed_blends,
  }

  if first.wait_minutes == 0 { :paint(shown) } else { :wait(shown) }
}

test "the instruction is what the plan and `next` come to, and the model can follow it" (
  seed: u64,
) {
  set_time_limit(120s)
  ask_throughout(seed, 7, (described, painted, minute) => {
    exercise = Exercise(described)
    told = instruction(exercise, progress_of(exercise, painted), minute)
    expect told == by_plan_and_next(described, painted, minute)
    if told is :paint(shown) | :wait(shown) {
      next = model.starting(described, position(described, shown.step), shown.start)
      expect model.allows(described, painted, next, minute)
      expect_true_check_first(described, painted, next, shown.check_first)
      expect (shown.belongs_under else []) == model.painted_over(described, painted, next.step)
    }
  })
}
