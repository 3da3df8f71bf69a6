// Boils the rules of wet paint down to limits on each step and on pairs of steps, so that a search
// can time an order without following any color.
import ./advice
import ./description { StepId }
import ./exercise { Exercise }
import ./pairs { Pairs }
import ./progress { Progress }
import ./wet { Stroke }

pub data Job {
  minutes: Int,
  wet_minutes: Int,        // From its start until it's dry.
  earliest: Int,           // What's already painted rules out an earlier start.
  latest: Int?,            // A later start would miss a blend with what's already painted.
  apart: List<StepId>,     // It's never wet at the same time as these.
  partners: List<StepId>,  // It has to be wet at the same time as each of these.
}

pub data Constraints {
  minute: Int,
  remaining: List<StepId>,  // In an order that keeps the layers. A search begins from it.
  jobs: List<Job>,          // By StepId.
  layered: Pairs,           // The pairs that have to stay in the teacher's order.
}

// For painting what's left, from `minute` on.
pub fn Constraints.new(exercise: Exercise, progress: Progress, minute: Int) -> Constraints {
  Constraints.for_steps(exercise, progress, minute, progress.remaining(exercise))
}

// For painting just these of the steps that are left. The rules are cautious: no order that keeps
// them bleeds, but they may rule out some that wouldn't.
pub fn Constraints.for_steps(
  exercise: Exercise,
  progress: Progress,
  minute: Int,
  remaining: [StepId],
) -> Constraints {
  in_play = steps_in_play(progress, minute, remaining)
  apart = pairs_where(in_play, (a, b) => could_bleed(exercise, in_play, a, b))
  var rules = Constraints.with_apart(exercise, progress, minute, remaining, apart)

  // A student may have left two steps wet that should have been apart. Nothing that could join them
  // is painted until one has dried.
  for step in remaining {
    edit job = rules.jobs[step]
    mixing = progress.strokes.filter(stroke => exercise.may_mix(stroke.step, step))
    for one in mixing {
      for other in mixing {
        if apart.has(one.step, other.step) {
          job.earliest = max(job.earliest, min(one.dry, other.dry))
        }
      }
    }
  }

  rules
}

// These rules without their caution: they forbid only what's sure to bleed. An order that keeps
// them may still bleed by way of a blend. They're the same unless the blends are tangled.
pub fn Constraints.loosened(self, exercise: Exercise, progress: Progress) -> Constraints {
  in_play = steps_in_play(progress, @minute, @remaining)
  apart = pairs_where(in_play, (a, b) => is_sure_to_bleed(exercise, in_play, a, b))
  Constraints.with_apart(exercise, progress, @minute, @remaining, apart)
}

// Rules that begin from `order`, which paints all that's left without a bleed. They allow it, and
// like the cautious rules they allow nothing that bleeds. Where it has two steps wet together that
// could bleed, they keep apart whichever steps it does, of those two and the ones between them.
pub fn Constraints.around(
  exercise: Exercise,
  progress: Progress,
  minute: Int,
  order: [Stroke],
) -> Constraints {
  var together = Pairs()
  strokes = progress.strokes + order
  for one in strokes {
    for other in strokes.filter(other => other.is_wet_at(one.start)) {
      together.add(one.step, other.step)
    }
  }

  remaining = order.map(stroke => stroke.step)
  in_play = steps_in_play(progress, minute, remaining)
  var apart = Pairs()
  for at, b in in_play {
    for a in in_play[..at].filter(a => could_bleed(exercise, in_play, a, b)) {
      steps = if together.has(a, b) { [a, b] + bridges(exercise, in_play, a, b) } else { [a, b] }
      for one in steps {
        for other in steps {
          if not together.has(one, other) { apart.add(one, other) }
        }
      }
    }
  }

  Constraints.with_apart(exercise, progress, minute, remaining, apart)
}

// These rules, and that the step `later` is never wet together with the step of `earlier`.
pub fn Constraints.keeping_apart(self, earlier: Stroke, later: StepId) -> Constraints {
  var tighter = copy self
  if @remaining.has(earlier.step) {
    tighter.jobs[later].apart.push(earlier.step)
    tighter.jobs[earlier.step].apart.push(later)
  } else {
    tighter.jobs[later].earliest = earlier.dry
  }

  tighter
}

// The rules under which no pair in `apart` is wet together, unless both are already painted.
fn Constraints.with_apart(
  exercise: Exercise,
  progress: Progress,
  minute: Int,
  remaining: [StepId],
  apart: Pairs,
) -> Constraints {
  wet = progress.strokes.filter(stroke => stroke.is_wet_at(minute))
  jobs = exercise.step_ids().map(id => {
    step = exercise.steps[id]
    Job {
      minutes: step.minutes,
      wet_minutes: step.minutes + exercise.drying_time(id),
      earliest: if remaining.has(id) {
        earliest_start(exercise, progress, apart, id, minute)
      } else {
        minute
      },
      latest: wet
        .filter(stroke => exercise.must_blend(stroke.step, id))
        .map(stroke => stroke.dry - 1)
        .min(),
      apart: remaining.filter(other => apart.has(id, other)),
      partners: remaining.filter(other => exercise.must_blend(id, other)),
    }
  })

  layered = pairs_where(remaining, (a, b) => exercise.must_precede(a, b))
  Constraints { minute, remaining, jobs, layered }
}

fn earliest_start(
  exercise: Exercise,
  progress: Progress,
  apart: Pairs,
  step: StepId,
  minute: Int,
) -> Int {
  var start = advice.clean_from(exercise, progress, step, minute)
  for stroke in progress.strokes {
    if apart.has(stroke.step, step) { start = max(start, stroke.dry) }
  }

  start
}

// The steps that are wet at this minute, and then those that are still to be painted.
fn steps_in_play(progress: Progress, minute: Int, remaining: [StepId]) -> List<StepId> {
  progress.strokes.filter(stroke => stroke.is_wet_at(minute)).map(stroke => stroke.step) + remaining
}

// Asks about each two of `steps`, in the order in which they're listed.
fn pairs_where(steps: [StepId], is_pair: fn(StepId, StepId) -> Bool) -> Pairs {
  var pairs = Pairs()
  for at, second in steps {
    for first in steps[..at] {
      if is_pair(first, second) { pairs.add(first, second) }
    }
  }

  pairs
}

// The two may not mix, but they touch, or a chain of steps that may mix with both could join them.
// It's enough to keep these apart: on any path that bleeds, the nearest two strokes that may not
// mix are such a pair.
fn could_bleed(exercise: Exercise, in_play: [StepId], a: StepId, b: StepId) -> Bool {
  if exercise.may_mix(a, b) { return false }

  var unreached = bridges(exercise, in_play, a, b)
  var frontier: List<StepId> = [a]
  while frontier.pop() is some(step) {
    if exercise.touch(step, b) { return true }
    frontier.append(unreached.filter(bridge => exercise.touch(step, bridge)))
    unreached.retain(bridge => not exercise.touch(step, bridge))
  }

  false
}

fn bridges(exercise: Exercise, in_play: [StepId], a: StepId, b: StepId) -> List<StepId> {
  in_play.filter(step => exercise.may_mix(step, a) and exercise.may_mix(step, b))
}

// The two may not mix, but they touch, or one step has to be wet with each. If they were wet
// together too, there'd be a minute in which all three are.
fn is_sure_to_bleed(exercise: Exercise, in_play: [StepId], a: StepId, b: StepId) -> Bool {
  not exercise.may_mix(a, b)
    and (exercise.touch(a, b)
      or in_play.any(step => exercise.must_blend(step, a) and exercise.must_blend(step, b)))
}
