// The reply to `now`: the one thing to do, by the plan for that minute.
import json { Json }
import ../exercise { Exercise }
import ../plan_rules
import ../planner
import ../progress { Progress }
import ../wet { Stroke }
import ./names { NamedBlend, unless_empty }
import ./plan { Plan, proposal }
import ./totals { Totals }
import ./warnings {
  is_enough_to_check, is_next, is_safe, names_all_it_belongs_under, names_nothing_needless,
}

// The plan's first step, and the whole plan's totals.
pub data FirstStep is Json {
  minute: Int,
  step: Text,
  start: Int,
  belongs_under: List<Text>?,  // It's read at a glance, so an empty list is left out.
  check_first: List<Text>,
  end: Int,
  overrun_minutes: Int,
  missed_blends: List<NamedBlend>?,
}

// Painted at its `start`, the step is safe, and says what to touch and what it would cover.
spec fn FirstStep.can_be_followed(self, exercise: Exercise, progress: Progress) -> Bool {
  any stroke: Stroke {
    is_next(exercise, progress, @step, @start, stroke)
      and is_safe(exercise, progress, stroke)
      and is_enough_to_check(@check_first, exercise, progress, stroke)
      and names_nothing_needless(@check_first, exercise, progress, stroke)
      and names_all_it_belongs_under(@belongs_under else [], exercise, progress, stroke.step)
  }
}

pub data Finished is Json {
  minute: Int,
  end: Int,
  overrun_minutes: Int,
  missed_blends: List<NamedBlend>?,
}

pub data Unplanned is Json { minute: Int, missed_blends: List<NamedBlend>? }

pub type Instruction =
  | paint(FirstStep)
  | wait(FirstStep)
  | done(Finished)
  | no_order_found(Unplanned)

pub Instruction is Json { tag = :member("status") }

// The one thing to do at `minute`, by the plan for that minute.
pub fn instruction(exercise: Exercise, progress: Progress, minute: Int) -> Instruction {
  // Doing as it says never causes a bleed or covers work unawares, and never leaves a step out.
  claim if result is :paint(it) | :wait(it) { it.can_be_followed(exercise, progress) }
  claim if result is :done(_) {
    every step in exercise.step_ids() { progress.has_painted(step) }
  }

  claim unless_empty(names.missed_blends(exercise, progress, minute)) == match result {
    :paint(it) | :wait(it) => it.missed_blends
    :done(it) => it.missed_blends
    :no_order_found(it) => it.missed_blends
  }

  missed_blends = unless_empty(names.missed_blends(exercise, progress, minute))
  :planned(plan) = planner.propose(exercise, progress, minute)
    else return :no_order_found(Unplanned { minute, missed_blends })
  Totals { end, overrun_minutes, .. } = Totals(exercise, progress.strokes + plan)
  first = plan.first() else return :done(Finished { minute, end, overrun_minutes, missed_blends })

  proof plan_rules.first_is_safe(exercise, progress.strokes, minute, plan)
  shown = FirstStep {
    minute,
    step: exercise.steps[first.step].name,
    start: first.start,
    belongs_under: unless_empty(warnings.belongs_under(exercise, progress, first.step)),
    check_first: warnings.check_first(exercise, progress, first),
    end,
    overrun_minutes,
    missed_blends,
  }

  if first.start == minute { :paint(shown) } else { :wait(shown) }
}

spec fn FirstStep.is_first_of(self, plan: Plan) -> Bool {
  plan.steps.size > 0
    and @step == plan.steps[0].step
    and @start == plan.steps[0].start
    and @end == plan.totals.value.end
    and @overrun_minutes == plan.totals.value.overrun_minutes
    and @missed_blends == plan.missed_blends
}

// The instruction says just what the plan's own reply does.
pub proof fn agrees_with_the_plan(exercise: Exercise, progress: Progress, minute: Int) {
  claim if proposal(exercise, progress, minute) returns proposed
      and instruction(exercise, progress, minute) returns told {
    match told {
      :paint(it) => proposed is :planned(plan)
        and it.is_first_of(plan)
        and it.minute == minute
        and it.start == minute
      :wait(it) => proposed is :planned(plan)
        and it.is_first_of(plan)
        and it.minute == minute
        and it.start > minute
      :done(it) => proposed is :planned(plan)
        and plan.steps.is_empty()
        and it.minute == minute
        and it.end == plan.totals.value.end
        and it.overrun_minutes == plan.totals.value.overrun_minutes
        and it.missed_blends == plan.missed_blends
      :no_order_found(it) => proposed is :no_order_found(refusal)
        and it.minute == minute
        and it.missed_blends == refusal.missed_blends
    }
  }
}
