// Which plan a student is keeping to, if any.
//
// A search needn't find an order twice, and no plan is saved. So a student who keeps to the plan is
// only given one that can be worked out again from their strokes: the exercise's own, which is
// called the original here, or a detour from it in the last few steps.
import ./exercise { Exercise }
import ./progress { Progress }
import ./search
import ./strategy { afresh }
import ./timeline
import ./wet { Stroke, takes_its_time }

spec fn begins_with(whole: [Stroke], done: [Stroke]) -> Bool {
  done.size <= whole.size and every at in 0..done.size { whole[at] == done[at] }
}

// The student has painted just as `whole` says, and it isn't too late for its next stroke.
pub spec fn is_following(whole: [Stroke], done: [Stroke], minute: Int) -> Bool {
  begins_with(whole, done) and (done.size == whole.size or minute <= whole[done.size].start)
}

// `whole` is the original, or the detour from its own fork.
pub spec fn is_promised(exercise: Exercise, original: [Stroke], whole: [Stroke]) -> Bool {
  whole == original
    or (fork_from(original, whole) is some(fork) and detour(exercise, original, fork) == whole)
}

// The whole plan, with what's already painted, or none for a student who has strayed.
pub fn plan_to_keep(exercise: Exercise, progress: Progress, minute: Int) -> List<Stroke>? {
  claim if result is some(whole) { begins_with(whole, progress.strokes) }
  claim if progress.strokes.is_empty() and minute == 0 {
    result is none
  } else if afresh(exercise, Progress(), 0) returns :planned(original) {
    every followed: List<Stroke> {
      if is_promised(exercise, original, followed)
          and is_following(followed, progress.strokes, minute) {
        result is some(whole) and is_promised(exercise, original, whole)
      }
    }
  }

  done = progress.strokes
  if done.is_empty() and minute == 0 { return none }  // This asks for the original itself.

  // This spares many who have strayed the search for the original.
  if done.any(it => it != Stroke.starting(exercise, it.step, it.start)) { return none }

  :planned(original) = afresh(exercise, Progress(), 0) else return none
  if not keeps_to(original, done, minute) {
    taken = try detour(exercise, original, try fork_from(original, done))
    return if keeps_to(taken, done, minute) { taken } else { none }
  }

  // With few steps left, a new search may do better. What's offered is the detour from its fork.
  if original.size - done.size <= search.max_for_full_search
      and searched_after(exercise, done, minute) is some(found)
      and fork_from(original, found) is some(fork)
      and detour(exercise, original, fork) is some(offered)
      and fork_from(original, offered) == fork {
    return offered
  }

  original
}

fn keeps_to(whole: [Stroke], done: [Stroke], minute: Int) -> Bool {
  claim result == is_following(whole, done, minute)

  done.size <= whole.size
    and whole[..done.size] == done
    and (done.size == whole.size or minute <= whole[done.size].start)
}

// Where a painting parts from the original: after how many strokes, and at which minute it either
// began another or let the original's go by.
data Fork { shared: Int, minute: Int }

spec fn parts_at(original: [Stroke], strokes: [Stroke], fork: Fork) -> Bool {
  max(original.size - search.max_for_full_search, 0) <= fork.shared < original.size
    and begins_with(strokes, original[..fork.shared])
    and if strokes.get(fork.shared) is some(other) {
      other != original[fork.shared]
        and fork.minute == min(original[fork.shared].start, other.start)
    } else {
      fork.minute == original[fork.shared].start
    }
}

// Returns none if the strokes don't part from it in its last few steps.
fn fork_from(original: [Stroke], strokes: [Stroke]) -> Fork? {
  claim if result is some(fork) { parts_at(original, strokes, fork) }
  claim every fork: Fork {
    if parts_at(original, strokes, fork) { result == fork }
  }

  for shared, due in original {
    if strokes.get(shared) == due { continue }
    if original.size - shared > search.max_for_full_search { return none }
    return Fork { shared, minute: min(due.start, strokes.get(shared)?.start else due.start) }
  }

  none
}

// What a search from the fork finds, unless that ends later than the original.
fn detour(exercise: Exercise, original: [Stroke], fork: Fork) -> List<Stroke>? {
  claim if result is some(whole) {
    every stroke in whole {
      stroke.end <= timeline.end_of(original)
        and (original.has(stroke) or takes_its_time(exercise, stroke))
    }
  }

  whole = try searched_after(exercise, original[..fork.shared], fork.minute)
  if timeline.end_of(whole) <= timeline.end_of(original) { whole } else { none }
}

// The strokes that are `done`, and then those that a search finds for the rest.
fn searched_after(exercise: Exercise, done: [Stroke], minute: Int) -> List<Stroke>? {
  claim if result is some(whole) {
    begins_with(whole, done)
      and every stroke in whole { done.has(stroke) or takes_its_time(exercise, stroke) }
  }

  var progress = Progress()
  for stroke in done {
    progress.record(stroke) catch _ { panic("a plan has each step once, one at a time") }
  }

  :planned(rest) = afresh(exercise, progress, minute) else return none
  (copy done) + rest
}
