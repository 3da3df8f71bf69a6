// Proposes an order for the steps that are left. The search isn't trusted: its answer has to pass
// the check in plan_rules.stet.
import ./constraints { Constraints }
import ./exercise { Exercise, StepId }
import ./groups
import ./plan_rules { is_sound }
import ./progress { Progress }
import ./schedule { Schedule }
import ./search
import ./timeline
import ./untangle
import ./wet { Stroke }

// What may be done after the first search, as counted by `Schedule.work`.
const work_limit = 100_000_000

pub type Proposal =
  | planned(List<Stroke>)
  | no_order(List<(StepId, StepId)>)  // The blends that the closest order would have missed.

pub fn propose(exercise: Exercise, progress: Progress, minute: Int) -> Proposal {
  require every stroke in progress.strokes { stroke.end <= minute }
  claim if result is :planned(plan) { is_sound(exercise, progress.strokes, minute, plan) }

  best = best_schedule(exercise, progress, minute)
  plan = best.strokes(exercise)
  if best.lateness > 0 {
    already_missed = timeline.missed_blends(exercise, progress.strokes, minute)
    missed = timeline.missed_blends(exercise, progress.strokes + plan, best.end)
    return :no_order(missed.filter(blend => not already_missed.has(blend)))
  }

  if not plan_rules.passes(exercise, progress.strokes, minute, plan) {
    panic("the search proposed an order that breaks a rule")
  }

  :planned(plan)
}

fn best_schedule(exercise: Exercise, progress: Progress, minute: Int) -> Schedule {
  cautious = Constraints(exercise, progress, minute)
  var best = search.best_order(cautious), work_left = work_limit
  if cautious.remaining.size <= search.max_for_full_search {
    loose = cautious.loosened(exercise, progress)
    if loose != cautious {
      untangle.improve(exercise, progress, loose, edit best, edit work_left)
    }
  } else if best.lateness > 0
      and groups.one_by_one(exercise, progress, minute, edit work_left) is some(order) {
    best = search.best_order(Constraints.around(exercise, progress, minute, order))
  }

  best
}
