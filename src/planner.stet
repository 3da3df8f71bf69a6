// Proposes an order for the steps that are left. The search isn't trusted: its answer has to pass
// the check in plan_rules.stet.
import ./constraints { Constraints }
import ./exercise { Exercise, StepId }
import ./groups
import ./plan_rules { is_sound }
import ./progress { Progress }
import ./schedule { Schedule }
import ./search
import ./timeline
import ./untangle
import ./wet { Stroke, takes_its_time }

// What may be done after the first search, as counted by `Schedule.work`.
const work_limit = 100_000_000

pub type Proposal =
  | planned(List<Stroke>)
  | no_order(blends: List<(StepId, StepId)>, closest: List<Stroke>)  // `closest` misses `blends`.

pub fn propose(exercise: Exercise, progress: Progress, minute: Int) -> Proposal {
  require every stroke in progress.strokes { stroke.end <= minute }
  claim if result is :planned(plan) { is_sound(exercise, progress.strokes, minute, plan) }
  claim if result is :no_order(blends, closest) {
    is_sound(exercise.setting_aside(blends), progress.strokes, minute, closest)
  }

  // The exercise's own plan is the `original`, and counts as promised. Whoever follows a promised
  // plan is given another, so however often they ask, they never get a later end than it has.
  claim if progress == Progress() and minute == 0 { result == afresh(exercise, Progress(), 0) }
  claim if afresh(exercise, Progress(), 0) returns :planned(original) {
    every followed: List<Stroke> {
      if is_promised(exercise, original, followed)
          and is_following(followed, progress.strokes, minute) {
        result is :planned(rest)
          and is_promised(exercise, original, progress.strokes + rest)
          and every stroke in progress.strokes + rest { stroke.end <= timeline.end_of(original) }
      }
    }
  }

  // With no strokes there are no checks either, so the search is the one for the original.
  prove if progress.strokes.is_empty() {
    progress.checks.first() is none and progress == Progress()
  }

  proposal = if plan_to_keep(exercise, progress, minute) is some(whole) {
    Proposal.planned(copy whole[progress.strokes.size..])
  } else {
    afresh(exercise, progress, minute)
  }

  passes = match proposal {
    :planned(plan) => plan_rules.passes(exercise, progress.strokes, minute, plan)
    :no_order(blends, closest) =>
      plan_rules.passes(exercise.setting_aside(blends), progress.strokes, minute, closest)
  }

  if not passes { panic("the search proposed an order that breaks a rule") }
  proposal
}

// ## Keeping to the plan
// A search needn't find an order twice, and no plan is saved. So a student who keeps to the plan is
// only given one that can be worked out again from their strokes: the exercise's own, which is
// called the original here, or a detour from it in the last few steps.

spec fn begins_with(whole: [Stroke], done: [Stroke]) -> Bool {
  done.size <= whole.size and every at in 0..done.size { whole[at] == done[at] }
}

// The student has painted just as `whole` says, and it isn't too late for its next stroke.
spec fn is_following(whole: [Stroke], done: [Stroke], minute: Int) -> Bool {
  begins_with(whole, done) and (done.size == whole.size or minute <= whole[done.size].start)
}

// `whole` is the original, or the detour from its own fork.
spec fn is_promised(exercise: Exercise, original: [Stroke], whole: [Stroke]) -> Bool {
  whole == original
    or (fork_from(original, whole) is some(fork) and detour(exercise, original, fork) == whole)
}

// The whole plan, with what's already painted, or none for a student who has strayed.
fn plan_to_keep(exercise: Exercise, progress: Progress, minute: Int) -> List<Stroke>? {
  claim if result is some(whole) { begins_with(whole, progress.strokes) }
  claim if progress.strokes.is_empty() and minute == 0 {
    result is none
  } else if afresh(exercise, Progress(), 0) returns :planned(original) {
    every followed: List<Stroke> {
      if is_promised(exercise, original, followed)
          and is_following(followed, progress.strokes, minute) {
        result is some(whole) and is_promised(exercise, original, whole)
      }
    }
  }

  done = progress.strokes
  if done.is_empty() and minute == 0 { return none }  // This asks for the original itself.

  // This spares many who have strayed the search for the original.
  if done.any(it => it != Stroke.starting(exercise, it.step, it.start)) { return none }

  :planned(original) = afresh(exercise, Progress(), 0) else return none
  if not keeps_to(original, done, minute) {
    taken = try detour(exercise, original, try fork_from(original, done))
    return if keeps_to(taken, done, minute) { taken } else { none }
  }

  // With few steps left, a new search may do better. What's offered is the detour from its fork.
  if original.size - done.size <= search.max_for_full_search
      and searched_after(exercise, done, minute) is some(found)
      and fork_from(original, found) is some(fork)
      and detour(exercise, original, fork) is some(offered)
      and fork_from(original, offered) == fork {
    return offered
  }

  original
}

fn keeps_to(whole: [Stroke], done: [Stroke], minute: Int) -> Bool {
  claim result == is_following(whole, done, minute)

  done.size <= whole.size
    and whole[..done.size] == done
    and (done.size == whole.size or minute <= whole[done.size].start)
}

// Where a painting parts from the original: after how many strokes, and at which minute it either
// began another or let the original's go by.
data Fork { shared: Int, minute: Int }

spec fn parts_at(original: [Stroke], strokes: [Stroke], fork: Fork) -> Bool {
  max(original.size - search.max_for_full_search, 0) <= fork.shared < original.size
    and begins_with(strokes, original[..fork.shared])
    and if strokes.get(fork.shared) is some(other) {
      other != original[fork.shared]
        and fork.minute == min(original[fork.shared].start, other.start)
    } else {
      fork.minute == original[fork.shared].start
    }
}

// Returns none if the strokes don't part from it in its last few steps.
fn fork_from(original: [Stroke], strokes: [Stroke]) -> Fork? {
  claim if result is some(fork) { parts_at(original, strokes, fork) }
  claim every fork: Fork {
    if parts_at(original, strokes, fork) { result == fork }
  }

  for shared, due in original {
    if strokes.get(shared) == due { continue }
    if original.size - shared > search.max_for_full_search { return none }
    return Fork { shared, minute: min(due.start, strokes.get(shared)?.start else due.start) }
  }

  none
}

// What a search from the fork finds, unless that ends later than the original.
fn detour(exercise: Exercise, original: [Stroke], fork: Fork) -> List<Stroke>? {
  claim if result is some(whole) {
    every stroke in whole {
      stroke.end <= timeline.end_of(original)
        and (original.has(stroke) or takes_its_time(exercise, stroke))
    }
  }

  whole = try searched_after(exercise, original[..fork.shared], fork.minute)
  if timeline.end_of(whole) <= timeline.end_of(original) { whole } else { none }
}

// The strokes that are `done`, and then those that a search finds for the rest.
fn searched_after(exercise: Exercise, done: [Stroke], minute: Int) -> List<Stroke>? {
  claim if result is some(whole) {
    begins_with(whole, done)
      and every stroke in whole { done.has(stroke) or takes_its_time(exercise, stroke) }
  }

  var progress = Progress()
  for stroke in done {
    progress.record(stroke) catch _ { panic("a plan has each step once, one at a time") }
  }

  :planned(rest) = afresh(exercise, progress, minute) else return none
  (copy done) + rest
}

// ## Searching

fn afresh(exercise: Exercise, progress: Progress, minute: Int) -> Proposal {
  claim if result is :planned(plan) {
    every stroke in plan { takes_its_time(exercise, stroke) }
  }

  best = best_schedule(exercise, progress, minute)
  plan = best.strokes(exercise)
  if best.lateness == 0 { return :planned(plan) }

  already_missed = timeline.missed_blends(exercise, progress.strokes, minute)
  missed = timeline.missed_blends(exercise, progress.strokes + plan, best.end)
  :no_order(blends: missed.filter(blend => not already_missed.has(blend)), closest: plan)
}

// The cautious search is quick, and is usually all that's needed. The others make up for what it
// can overlook.
fn best_schedule(exercise: Exercise, progress: Progress, minute: Int) -> Schedule {
  cautious = Constraints(exercise, progress, minute)
  var best = search.best_order(cautious), work_left = work_limit

  if rest_as_written(exercise, progress, minute) is some(order)
      and (0, timeline.end_of(order)) < best.cost()
      and plan_rules.passes(exercise, progress.strokes, minute, order) {
    best = search.best_order(Constraints.around(exercise, progress, minute, order))
  }

  if cautious.remaining.size <= search.max_for_full_search {
    loose = cautious.loosened(exercise, progress)
    if loose != cautious {
      untangle.improve(exercise, progress, loose, edit best, edit work_left)
    }
  } else if best.lateness > 0
      and groups.one_by_one(exercise, progress, minute, edit work_left) is some(order) {
    best = search.best_order(Constraints.around(exercise, progress, minute, order))
  }

  best
}

// The steps that are left, at the teacher's own times, or as much later as the student is behind.
fn rest_as_written(exercise: Exercise, progress: Progress, minute: Int) -> List<Stroke>? {
  rest = timeline.as_written(exercise).filter(stroke => not progress.has_painted(stroke.step))
  delay = max(minute - (try rest.first()).start, 0)
  rest.map(stroke => Stroke.starting(exercise, stroke.step, stroke.start + delay))
}
