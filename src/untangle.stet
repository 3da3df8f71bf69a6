// Finds the orders that the caution in constraints.stet rules out. It searches under `loose` rules,
// which may let an order bleed, and tightens them wherever one does.
import ./bleeds { first_bleed }
import ./constraints { Constraints }
import ./description { StepId }
import ./exercise { Exercise }
import ./progress { Progress }
import ./schedule { Schedule }
import ./search
import ./wet { Stroke }

const work_per_check = 2000  // About what it takes to copy the rules and look for a bleed.

// Any order that makes every blend and doesn't bleed. If there's one, it's found unless the work
// runs out first.
pub fn usable_order(
  exercise: Exercise,
  progress: Progress,
  loose: Constraints,
  edit work_left: Int,
) -> Schedule? {
  if work_left < 0 { return none }
  schedule = try search.usable_order(loose, edit work_left)
  pairs = pairs_on_a_bleed(exercise, progress, schedule, edit work_left) else return schedule
  for (earlier, later) in pairs {
    tighter = loose.keeping_apart(earlier, later)

    // allow(may-not-terminate): each call uses up some of the work that's left.
    if usable_order(exercise, progress, tighter, edit work_left) is some(found) { return found }
  }

  none
}

// Replaces `best` with the best order of a few steps that makes every blend and doesn't bleed, or
// with the best that it has found when the work runs out.
pub fn improve(
  exercise: Exercise,
  progress: Progress,
  loose: Constraints,
  edit best: Schedule,
  edit work_left: Int,
) {
  if work_left < 0 { return }
  schedule = search.better_order(loose, best, edit work_left) else return
  if schedule.lateness > 0 { return }
  pairs = pairs_on_a_bleed(exercise, progress, schedule, edit work_left) else {
    best = schedule
    return
  }

  for (earlier, later) in pairs {
    // allow(may-not-terminate): each call uses up some of the work that's left.
    improve(exercise, progress, loose.keeping_apart(earlier, later), edit best, edit work_left)
  }
}

// Returns none if `schedule` doesn't bleed. Otherwise it returns the pairs along one bleed that
// could be kept apart. That path only closes if one of them is never wet together.
fn pairs_on_a_bleed(
  exercise: Exercise,
  progress: Progress,
  schedule: Schedule,
  edit work_left: Int,
) -> List<(Stroke, StepId)>? {
  order = schedule.strokes(exercise)
  strokes = (copy progress.strokes) + order
  work_left -= work_per_check + order.size * strokes.size * strokes.size
  bleed = try order
    .filter_map(stroke => first_bleed(exercise, strokes, stroke))
    .min_by(bleed => bleed.path.size)

  var pairs = List<(Stroke, StepId)>()
  for later in order.filter(stroke => bleed.path.has(stroke)) {
    for earlier in bleed.path.filter(stroke => stroke.start < later.start) {
      if not exercise.must_blend(earlier.step, later.step) { pairs.push((earlier, later.step)) }
    }
  }

  pairs
}
