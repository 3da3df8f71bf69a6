// What a proposed order has to satisfy, and the check that each one passes before anyone sees it.
// In each rule, `plan` is the strokes that are proposed, and `done` those already painted.
import ./bleeds { first_bleed, has_wanted_ends, is_clean, wet_since_newest }
import ./description { StepId }
import ./exercise { Exercise }
import ./timeline { is_too_late }
import ./wet { Stroke, is_wet_path }

pub spec fn is_sound(exercise: Exercise, done: [Stroke], minute: Int, plan: [Stroke]) -> Bool {
  has_each_step_once(exercise, done + plan)
    and keeps_time(exercise, minute, plan)
    and keeps_layers(exercise, plan)
    and makes_blends(exercise, done, minute, plan)
    and never_bleeds(exercise, done, plan)
}

pub spec fn has_each_step_once(exercise: Exercise, strokes: [Stroke]) -> Bool {
  every step in 0..exercise.steps.size { strokes.count(stroke => stroke.step == step) == 1 }
}

// From `minute` on, one stroke follows another, and each takes the exercise's times.
pub spec fn keeps_time(exercise: Exercise, minute: Int, plan: [Stroke]) -> Bool {
  (every at in 1..plan.size { plan[at - 1].end <= plan[at].start }) and every stroke in plan {
    stroke.step < exercise.steps.size
      and stroke.start >= minute
      and stroke.end == stroke.start + exercise.steps[stroke.step].minutes
      and stroke.dry == stroke.end + exercise.drying_time(stroke.step)
  }
}

pub spec fn keeps_layers(exercise: Exercise, plan: [Stroke]) -> Bool {
  every under in plan {
    every over in plan {
      if exercise.must_precede(under.step, over.step) { under.end <= over.start }
    }
  }
}

// The only blends that are let off are those with a stroke that had already dried by `minute`.
pub spec fn makes_blends(exercise: Exercise, done: [Stroke], minute: Int, plan: [Stroke]) -> Bool {
  every one in plan {
    every other in done + plan {
      if exercise.must_blend(one.step, other.step) and other.dry > minute {
        max(one.start, other.start) < min(one.dry, other.dry)
      }
    }
  }
}

// In no minute does a wet path through a planned stroke join two colors that shouldn't meet.
pub spec fn never_bleeds(exercise: Exercise, done: [Stroke], plan: [Stroke]) -> Bool {
  every minute: Int {
    every path: List<Stroke> {
      if is_wet_path(exercise, done + plan, minute, path)
          and any stroke in path { plan.has(stroke) } {
        has_wanted_ends(exercise, path)
      }
    }
  }
}

pub fn passes(exercise: Exercise, done: [Stroke], minute: Int, plan: [Stroke]) -> Bool {
  require every stroke in done { stroke.start < minute }
  claim if result { is_sound(exercise, done, minute, plan) }

  strokes = done + plan
  counts_each_step_once(exercise, strokes)
    and is_timed(exercise, minute, plan)
    and is_layered(exercise, plan)
    and is_blended(exercise, done, minute, plan)
    and is_free_of_bleeds(exercise, done, minute, plan)
}

fn counts_each_step_once(exercise: Exercise, strokes: [Stroke]) -> Bool {
  claim result == has_each_step_once(exercise, strokes)

  for step in 0..exercise.steps.size {
    if strokes.count(stroke => stroke.step == step) != 1 { return false }
  }

  true
}

fn is_timed(exercise: Exercise, minute: Int, plan: [Stroke]) -> Bool {
  claim if result { keeps_time(exercise, minute, plan) }

  for at, stroke in plan {
    if stroke.step >= exercise.steps.size or stroke.start < minute { return false }
    if stroke != Stroke.starting(exercise, stroke.step, stroke.start) { return false }
    if at > 0 and stroke.start < plan[at - 1].end { return false }
  }

  true
}

fn is_layered(exercise: Exercise, plan: [Stroke]) -> Bool {
  claim result == keeps_layers(exercise, plan)

  plan.all(under => plan.all(over => {
    under.end <= over.start or not exercise.must_precede(under.step, over.step)
  }))
}

fn is_blended(exercise: Exercise, done: [Stroke], minute: Int, plan: [Stroke]) -> Bool {
  claim if result { makes_blends(exercise, done, minute, plan) }

  strokes = done + plan
  plan.all(one => strokes.all(other => {
    other.dry <= minute
      or not exercise.must_blend(one.step, other.step)
      or max(one.start, other.start) < min(one.dry, other.dry)
  }))
}

// A new path can only open as a stroke is laid down, so those are the only minutes to look at.
fn is_free_of_bleeds(exercise: Exercise, done: [Stroke], minute: Int, plan: [Stroke]) -> Bool {
  proved require every stroke in done { stroke.start < minute }
  proved require every stroke in plan { minute <= stroke.start < stroke.dry }
  claim if result { never_bleeds(exercise, done, plan) }

  strokes = done + plan
  for at, stroke in plan {
    invariant every earlier in 0..at { is_clean(exercise, strokes, plan[earlier]) }

    if first_bleed(exercise, strokes, stroke) is not none { return false }
  }

  prove every now: Int {
    every path: List<Stroke> {
      if is_wet_path(exercise, done + plan, now, path) and any stroke in path { plan.has(stroke) } {
        has_wanted_ends(exercise, path)
      }
    }
  } by {
    wet_since_newest(exercise, done + plan, now, path)
  }

  true
}

// The first stroke of a sound plan is safe by itself, whatever becomes of the rest.
pub proof fn first_is_safe(exercise: Exercise, done: [Stroke], minute: Int, plan: [Stroke]) {
  require is_sound(exercise, done, minute, plan) and plan.size > 0
  claim every stroke in done { stroke.step != plan[0].step }
  claim never_bleeds(exercise, done, [plan[0]])
  claim every under: StepId {
    if exercise.must_precede(under, plan[0].step) {
      any stroke in done { stroke.step == under }
    }
  }

  is_only_planned(exercise, done, plan, plan[0].step)
}

// A blend that isn't made in the whole painting was already missed when the plan was given.
pub proof fn gives_up_only_missed_blends(
  exercise: Exercise,
  done: [Stroke],
  minute: Int,
  plan: [Stroke],
) {
  require is_sound(exercise, done, minute, plan)
  require every stroke in done { stroke.start < minute }
  require every one in done {
    every other in done {
      if one.step == other.step { one == other }
    }
  }

  claim every first in done + plan {
    every second in done + plan {
      if exercise.must_blend(first.step, second.step) and first.dry <= second.start {
        done.has(first) and is_too_late(done, minute, first, second.step)
      }
    }
  }

  prove every planned in plan {
    every stroke in done { stroke.step != planned.step }
  } by {
    is_only_planned(exercise, done, plan, planned.step)
  }
}

proof fn is_only_planned(exercise: Exercise, done: [Stroke], plan: [Stroke], step: Int) {
  require has_each_step_once(exercise, done + plan) and 0 <= step < exercise.steps.size
  require any stroke in plan { stroke.step == step }
  claim every stroke in done { stroke.step != step }

  // The plan accounts for that one, which leaves none for `done`.
  prove (done + plan).count(stroke => stroke.step == step) == 1
}
