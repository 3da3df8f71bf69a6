// Which search runs when. "Few" steps means up to `search.max_for_full_search`, which is eight.
//
// A plan needs the quickest order of all that's left. `afresh` looks for it in up to three stages:
// 1. `search.best_order` searches under the cautious rules of constraints.stet. It tries every
//    order of a few steps, and anneals if there are more. That's usually all that's needed.
// 2. If the teacher's own order works and does better, it searches again, around that order.
// 3. With few steps left and tangled blends, `untangle.improve` tries the orders that caution ruled
//    out. With more left and still no order, `groups.one_by_one` looks for any order at all, and
//    `search.best_order` then shortens it.
// One reply may need several such plans, since keeping.stet works out again those that the student
// could have been given.
//
// A mark needs just any order, and only of the steps that an open blend waits for. For each safe
// step that the plan doesn't start at once, lookahead.stet asks `schedule_for_mark`:
// 1. `search.usable_order` searches under the cautious rules. With few steps left it tries every
//    order, and with more it stops when the mark's share of the work runs out.
// 2. With few steps left and still no order, `untangle.usable_order` tries those that caution ruled
//    out, within that share.
import ./constraints { Constraints }
import ./description { StepId }
import ./exercise { Exercise }
import ./groups
import ./plan_rules
import ./progress { Progress }
import ./schedule { Schedule }
import ./search
import ./timeline
import ./untangle
import ./wet { Stroke, takes_its_time }

// These are counted by `Schedule.work`. Annealing has a limit of its own, in search.stet.
const work_for_last_stage = 100_000_000  // Of one plan.
const work_for_all_marks = 120_000_000   // Of one reply, which they share equally.

// ## For a plan

pub type Proposal =
  | planned(List<Stroke>)
  | no_order(blends: List<(StepId, StepId)>, closest: List<Stroke>)  // `closest` misses `blends`.

// Searches from the student's progress alone, whatever plan they may have been given.
pub fn afresh(exercise: Exercise, progress: Progress, minute: Int) -> Proposal {
  claim if result is :planned(plan) {
    every stroke in plan { takes_its_time(exercise, stroke) }
  }

  best = best_schedule(exercise, progress, minute)
  plan = best.strokes(exercise)
  if best.lateness == 0 { return :planned(plan) }

  already_missed = timeline.missed_blends(exercise, progress.strokes, minute)
  missed = timeline.missed_blends(exercise, progress.strokes + plan, best.end)
  :no_order(blends: missed.filter(blend => not already_missed.has(blend)), closest: plan)
}

fn best_schedule(exercise: Exercise, progress: Progress, minute: Int) -> Schedule {
  cautious = Constraints(exercise, progress, minute)
  var best = search.best_order(cautious), work_left = work_for_last_stage

  if rest_as_written(exercise, progress, minute) is some(order)
      and (0, timeline.end_of(order)) < best.cost()
      and plan_rules.passes(exercise, progress.strokes, minute, order) {
    best = search.best_order(Constraints.around(exercise, progress, minute, order))
  }

  if cautious.remaining.size <= search.max_for_full_search {
    loose = cautious.loosened(exercise, progress)
    if loose != cautious {
      untangle.improve(exercise, progress, loose, edit best, edit work_left)
    }
  } else if best.lateness > 0
      and groups.one_by_one(exercise, progress, minute, edit work_left) is some(order) {
    best = search.best_order(Constraints.around(exercise, progress, minute, order))
  }

  best
}

// The steps that are left, at the teacher's own times, or as much later as the student is behind.
fn rest_as_written(exercise: Exercise, progress: Progress, minute: Int) -> List<Stroke>? {
  rest = timeline.as_written(exercise).filter(stroke => not progress.has_painted(stroke.step))
  delay = max(minute - (try rest.first()).start, 0)
  rest.map(stroke => Stroke.starting(exercise, stroke.step, stroke.start + delay))
}

// ## For a mark

// Any order of the steps in `rules` that makes their blends. The mark is one of `mark_count` in its
// reply, and `steps_left` counts the marked step too, though `progress` has it as painted.
pub fn schedule_for_mark(
  exercise: Exercise,
  progress: Progress,
  rules: Constraints,
  steps_left: Int,
  mark_count: Int,
) -> Schedule? {
  var work_left = work_for_all_marks / mark_count, unlimited = Int.max_value()
  if steps_left > search.max_for_full_search { return search.usable_order(rules, edit work_left) }

  search.usable_order(rules, edit unlimited) else untangle.usable_order(
    exercise,
    progress,
    rules.loosened(exercise, progress),
    edit work_left,
  )
}
