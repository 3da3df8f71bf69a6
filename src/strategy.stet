// Chooses among the searches for an order.
import ./constraints { Constraints }
import ./exercise { Exercise, StepId }
import ./groups
import ./plan_rules
import ./progress { Progress }
import ./schedule { Schedule }
import ./search
import ./timeline
import ./untangle
import ./wet { Stroke, takes_its_time }

// What may be done after the first search, as counted by `Schedule.work`.
const work_limit = 100_000_000

pub type Proposal =
  | planned(List<Stroke>)
  | no_order(blends: List<(StepId, StepId)>, closest: List<Stroke>)  // `closest` misses `blends`.

// Searches from the student's progress alone, whatever plan they may have been given.
pub fn afresh(exercise: Exercise, progress: Progress, minute: Int) -> Proposal {
  claim if result is :planned(plan) {
    every stroke in plan { takes_its_time(exercise, stroke) }
  }

  best = best_schedule(exercise, progress, minute)
  plan = best.strokes(exercise)
  if best.lateness == 0 { return :planned(plan) }

  already_missed = timeline.missed_blends(exercise, progress.strokes, minute)
  missed = timeline.missed_blends(exercise, progress.strokes + plan, best.end)
  :no_order(blends: missed.filter(blend => not already_missed.has(blend)), closest: plan)
}

// The cautious search is quick, and is usually all that's needed. The others make up for what it
// can overlook.
fn best_schedule(exercise: Exercise, progress: Progress, minute: Int) -> Schedule {
  cautious = Constraints(exercise, progress, minute)
  var best = search.best_order(cautious), work_left = work_limit

  if rest_as_written(exercise, progress, minute) is some(order)
      and (0, timeline.end_of(order)) < best.cost()
      and plan_rules.passes(exercise, progress.strokes, minute, order) {
    best = search.best_order(Constraints.around(exercise, progress, minute, order))
  }

  if cautious.remaining.size <= search.max_for_full_search {
    loose = cautious.loosened(exercise, progress)
    if loose != cautious {
      untangle.improve(exercise, progress, loose, edit best, edit work_left)
    }
  } else if best.lateness > 0
      and groups.one_by_one(exercise, progress, minute, edit work_left) is some(order) {
    best = search.best_order(Constraints.around(exercise, progress, minute, order))
  }

  best
}

// The steps that are left, at the teacher's own times, or as much later as the student is behind.
fn rest_as_written(exercise: Exercise, progress: Progress, minute: Int) -> List<Stroke>? {
  rest = timeline.as_written(exercise).filter(stroke => not progress.has_painted(stroke.step))
  delay = max(minute - (try rest.first()).start, 0)
  rest.map(stroke => Stroke.starting(exercise, stroke.step, stroke.start + delay))
}
