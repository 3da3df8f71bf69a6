// The reply to `plan`, for an exercise or a painting: an order for the steps that are left.
import format { Flat }
import json { Json }
import ../exercise { Exercise }
import ../plan_rules { is_sound }
import ../planner
import ../progress { Progress }
import ../wet { Stroke }
import ./names { NamedBlend, blend_names, names_pair, step_names, unless_empty }
import ./totals { Totals }
import ./warnings { names_all_it_belongs_under }

pub data PlannedStep is Json {
  step: Text,
  wait_minutes: Int,  // How long to do nothing, before this step.
  start: Int,
  end: Int,
  dry: Int,
  blends_into: List<Text>,
  belongs_under: List<Text>,
}

pub data Plan is Json {
  steps: List<PlannedStep>,
  totals: Flat<Totals>,
  missed_blends: List<NamedBlend>?,
}

pub data NoOrder is Json { blends: List<NamedBlend>, missed_blends: List<NamedBlend>? }

pub type ProposalView = planned(Plan) | no_order_found(NoOrder)
pub ProposalView is Json { tag = :member("status") }

// These are the steps of `plan`, each with the pause since the last one, or since `minute`.
spec fn lists(shown: [PlannedStep], exercise: Exercise, minute: Int, plan: [Stroke]) -> Bool {
  shown.size == plan.size and every at, stroke in plan {
    stroke.step < exercise.steps.size
      and shown[at].step == exercise.steps[stroke.step].name
      and shown[at].start == stroke.start
      and shown[at].end == stroke.end
      and shown[at].dry == stroke.dry
      and shown[at].wait_minutes == stroke.start - if at == 0 { minute } else { plan[at - 1].end }
  }
}

// In the whole painting, each two steps that should blend are wet together, or else are `listed`.
spec fn names_blends_given_up(listed: [NamedBlend], exercise: Exercise, whole: [Stroke]) -> Bool {
  every first in whole {
    every second in whole {
      if max(first.step, second.step) < exercise.steps.size
          and exercise.must_blend(first.step, second.step)
          and first.dry <= second.start {
        names_pair(listed, exercise, first.step, second.step)
      }
    }
  }
}

// Plans what's left, from `minute` on. The totals count what's already painted too.
pub fn proposal(exercise: Exercise, progress: Progress, minute: Int) -> ProposalView {
  claim if planner.propose(exercise, progress, minute) is :planned(order) {
    is_sound(exercise, progress.strokes, minute, order)
      and result is :planned(shown)
      and lists(shown.steps, exercise, minute, order)
      and shown.totals.value.are_of(exercise, progress.strokes + order)
      and names_blends_given_up(shown.missed_blends else [], exercise, progress.strokes + order)
  } else {
    result is :no_order_found(_)
  }

  claim if planner.propose(exercise, progress, minute) is :no_order(blends, _) {
    result is :no_order_found(refusal) and refusal.blends == blend_names(exercise, blends)
  }

  // With an order or without, it lists the missed blends that `Advice` does.
  claim unless_empty(names.missed_blends(exercise, progress, minute)) == match result {
    :planned(it) => it.missed_blends
    :no_order_found(it) => it.missed_blends
  }

  // No step is planned without all the work that it would cover.
  claim if result is :planned(reply) {
    every shown in reply.steps {
      any id in exercise.step_ids() {
        shown.step == exercise.steps[id].name
          and names_all_it_belongs_under(shown.belongs_under, exercise, progress, id)
      }
    }
  }

  missed_blends = unless_empty(names.missed_blends(exercise, progress, minute))
  plan = match planner.propose(exercise, progress, minute) {
    :planned(plan) => plan
    :no_order(blends, _) =>
      return :no_order_found(NoOrder { blends: blend_names(exercise, blends), missed_blends })
  }

  proof plan_rules.gives_up_only_missed_blends(exercise, progress.strokes, minute, plan)
  strokes = progress.strokes + plan
  var steps = List<PlannedStep>()
  for at, stroke in plan {
    invariant lists(steps, exercise, minute, plan[..at])

    partners = strokes.filter(other => {
      other.is_wet_at(stroke.start) and exercise.must_blend(other.step, stroke.step)
    })

    steps.push(PlannedStep {
      step: exercise.steps[stroke.step].name,
      wait_minutes: stroke.start - (steps.last()?.end else minute),
      start: stroke.start,
      end: stroke.end,
      dry: stroke.dry,
      blends_into: step_names(exercise, partners.map(partner => partner.step)),
      belongs_under: warnings.belongs_under(exercise, progress, stroke.step),
    })
  }

  :planned(Plan { steps, totals: Flat(Totals(exercise, strokes)), missed_blends })
}
