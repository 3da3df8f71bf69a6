// Splits the steps that are left into groups that can be painted one after another, with everything
// drying in between. The steps have an order exactly when each group has one, and a small group's
// is much easier to find.
import ./advice
import ./constraints { Constraints }
import ./description { StepId }
import ./exercise { Exercise }
import ./progress { Progress }
import ./timeline
import ./untangle
import ./wet { Stroke }

// An order that makes every blend, though it's slow. If there's one, it's found unless the work
// runs out first.
pub fn one_by_one(
  exercise: Exercise,
  progress: Progress,
  minute: Int,
  edit work_left: Int,
) -> List<Stroke>? {
  var order = List<Stroke>(), start = minute
  for group in split(exercise, progress, minute) {
    loose = Constraints.for_steps(exercise, progress, start, group).loosened(exercise, progress)
    schedule = try untangle.usable_order(exercise, progress, loose, edit work_left)
    order.append(schedule.strokes(exercise))
    start = max(timeline.all_dry_at(progress.strokes), timeline.all_dry_at(order))
  }

  order
}

// The open blends come first, since they can't wait. After that, a step that needs fewer others
// comes before one that needs more, which makes each group as small as it can be.
fn split(exercise: Exercise, progress: Progress, minute: Int) -> List<List<StepId>> {
  remaining = progress.remaining(exercise)
  urgent = needed_for_open_blends(exercise, progress, minute, remaining)
  others = remaining.map(step => needed_for(exercise, [step], remaining))

  var groups = List<List<StepId>>(), taken = Set<StepId>()
  for needed in [urgent] + others.sorted_by(steps => steps.size) {
    group = needed.filter(step => not taken.has(step))
    taken.extend(group)
    if not group.is_empty() { groups.push(group) }
  }

  groups
}

// Those of `steps` that an open blend waits for, with all that they need.
pub fn needed_for_open_blends(
  exercise: Exercise,
  progress: Progress,
  minute: Int,
  steps: [StepId],
) -> List<StepId> {
  awaited = advice.open_blends(exercise, progress, minute).map(blend => blend.step)
  needed_for(exercise, awaited, steps)
}

// Those of `steps` that are `wanted`, with all that they blend with or lie over in turn.
fn needed_for(exercise: Exercise, wanted: [StepId], steps: [StepId]) -> List<StepId> {
  var needed = Set.of(wanted)
  var frontier = needed.keys()
  while frontier.pop() is some(step) {
    for other in steps {
      if (exercise.must_blend(other, step) or exercise.must_precede(other, step))
          and not needed.has(other) {
        needed.add(other)
        frontier.push(other)
      }
    }
  }

  steps.filter(step => needed.has(step))
}
