// Boils the rules of wet paint down to limits on each step and on pairs of steps, so that a search
// can time an order without following any color.
import ./advice
import ./exercise { Exercise, Pairs, StepId }
import ./progress { Progress }
import ./wet { Stroke }

pub data Job {
  minutes: Int,
  wet_minutes: Int,        // From its start until it's dry.
  earliest: Int,           // What's already painted rules out an earlier start.
  latest: Int?,            // A later start would miss a blend with what's already painted.
  apart: List<StepId>,     // It's never wet at the same time as these.
  partners: List<StepId>,  // It has to be wet at the same time as each of these.
}

pub data Constraints {
  minute: Int,
  remaining: List<StepId>,  // In an order that keeps the layers. A search begins from it.
  jobs: List<Job>,          // By StepId.
  layered: Pairs,           // The pairs that have to stay in the teacher's order.
}

// For painting what's left, from `minute` on.
pub fn Constraints.new(exercise: Exercise, progress: Progress, minute: Int) -> Constraints {
  Constraints.for_steps(exercise, progress, minute, progress.remaining(exercise))
}

// For painting just these of the steps that are left.
pub fn Constraints.for_steps(
  exercise: Exercise,
  progress: Progress,
  minute: Int,
  remaining: [StepId],
) -> Constraints {
  wet = progress.strokes.filter(stroke => stroke.is_wet_at(minute))
  in_play = wet.map(stroke => stroke.step) + remaining
  var apart = Pairs(), layered = Pairs()
  for at, a in in_play {
    for b in in_play[..at] {
      if must_stay_apart(exercise, in_play, a, b) { apart.add(a, b) }
      if exercise.must_precede(b, a) { layered.add(a, b) }
    }
  }

  jobs = exercise.step_ids().map(id => {
    step = exercise.steps[id]
    Job {
      minutes: step.minutes,
      wet_minutes: step.minutes + step.drying_minutes,
      earliest: if remaining.has(id) {
        earliest_start(exercise, progress, apart, id, minute)
      } else {
        minute
      },
      latest: wet
        .filter(stroke => exercise.must_blend(stroke.step, id))
        .map(stroke => stroke.dry - 1)
        .min(),
      apart: remaining.filter(other => apart.has(id, other)),
      partners: remaining.filter(other => exercise.must_blend(id, other)),
    }
  })

  Constraints { minute, remaining, jobs, layered }
}

// These rules without their caution: they forbid only what's sure to bleed. An order that keeps
// them may still bleed by way of a blend.
pub fn Constraints.loosened(self, exercise: Exercise, progress: Progress) -> Constraints {
  var loose = copy self
  for step in @remaining {
    edit job = loose.jobs[step]
    job.earliest = advice.clean_from(exercise, progress, step, @minute)
    job.apart.retain(other => exercise.touch(step, other))
  }

  loose
}

// These rules, and that the step `later` is never wet together with the step of `earlier`.
pub fn Constraints.keeping_apart(self, earlier: Stroke, later: StepId) -> Constraints {
  var tighter = copy self
  if @remaining.has(earlier.step) {
    tighter.jobs[later].apart.push(earlier.step)
    tighter.jobs[earlier.step].apart.push(later)
  } else {
    tighter.jobs[later].earliest = earlier.dry
  }

  tighter
}

// Two steps that may not mix are kept apart if they touch, or if a chain of steps that may mix with
// both could join them. That's enough: on any path that bleeds, the nearest two strokes that may
// not mix are such a pair. It asks for more than is needed only if two blends share several steps.
fn must_stay_apart(exercise: Exercise, in_play: [StepId], a: StepId, b: StepId) -> Bool {
  if exercise.may_mix(a, b) { return false }

  var bridges = in_play.filter(step => exercise.may_mix(step, a) and exercise.may_mix(step, b))
  var frontier: List<StepId> = [a]
  while frontier.pop() is some(step) {
    if exercise.touch(step, b) { return true }
    frontier.append(bridges.filter(bridge => exercise.touch(step, bridge)))
    bridges.retain(bridge => not exercise.touch(step, bridge))
  }

  false
}

fn earliest_start(
  exercise: Exercise,
  progress: Progress,
  apart: Pairs,
  step: StepId,
  minute: Int,
) -> Int {
  var start = advice.clean_from(exercise, progress, step, minute)
  for one in progress.strokes {
    if apart.has(one.step, step) { start = max(start, one.dry) }
    if not exercise.may_mix(one.step, step) { continue }

    // A student may have left two steps wet that should have been apart. Nothing that could join
    // them is painted until one has dried.
    for other in progress.strokes {
      if apart.has(one.step, other.step) and exercise.may_mix(other.step, step) {
        start = max(start, min(one.dry, other.dry))
      }
    }
  }

  start
}
