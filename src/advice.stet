// What is safe for a student to paint next.
import ./bleeds { Bleed, first_bleed, has_wanted_ends, is_bleed_of, is_clean, wet_since_newest }
import ./description { StepId }
import ./exercise { Exercise }
import ./plan_rules { never_bleeds }
import ./progress { Progress }
import ./wet { Run, Stroke, is_run_from, is_wet_path, is_whole_puddle, reaches, runs_from }

pub type Verdict =
  | safe
  | bleeds(Bleed)
  | too_early(StepId)  // It lies over this step, which hasn't been painted.

// Judges `stroke` as the student's next.
pub fn judge(exercise: Exercise, progress: Progress, stroke: Stroke) -> Verdict {
  require stroke.start < stroke.dry
  claim match result {
    :safe => is_clean(exercise, progress.strokes + [stroke], stroke) and every under: StepId {
      if exercise.must_precede(under, stroke.step) { progress.has_painted(under) }
    }
    :bleeds(bleed) => is_bleed_of(exercise, progress.strokes + [stroke], stroke, bleed)
    :too_early(under) =>
      exercise.must_precede(under, stroke.step) and not progress.has_painted(under)
  }

  for under in 0..stroke.step {
    if exercise.must_precede(under, stroke.step) and not progress.has_painted(under) {
      return :too_early(under)
    }
  }

  bleed = first_bleed(exercise, progress.strokes + [stroke], stroke) else return :safe
  :bleeds(bleed)
}

// A stroke that's clean as it's laid down, after all the others, is clean for as long as it's wet.
pub proof fn stays_clean(exercise: Exercise, done: [Stroke], stroke: Stroke) {
  require is_clean(exercise, done + [stroke], stroke)
  require every other in done { other.start <= stroke.start }
  claim never_bleeds(exercise, done, [stroke])

  // It's the newest stroke on any path through it, so that path was already wet at its start.
  prove every minute: Int {
    every path: List<Stroke> {
      if is_wet_path(exercise, done + [stroke], minute, path) and path.has(stroke) {
        has_wanted_ends(exercise, path)
      }
    }
  } by {
    // This finds the path's newest stroke, which is the one that was judged.
    wet_since_newest(exercise, done + [stroke], minute, path)
  }
}

// The first minute from `minute` on at which `step` wouldn't bleed, if nothing else is painted.
pub fn clean_from(exercise: Exercise, progress: Progress, step: StepId, minute: Int) -> Int {
  claim result >= minute
  claim is_clean(
    exercise,
    progress.strokes + [Stroke.starting(exercise, step, result)],
    Stroke.starting(exercise, step, result),
  )

  var start = minute
  loop {
    stroke = Stroke.starting(exercise, step, start)
    bleed = first_bleed(exercise, (copy progress.strokes) + [stroke], stroke) else return start

    // This path stays open until one of the strokes along it dries.
    start = bleed.path.filter(other => other != stroke).map(other => other.dry).min()
      else panic("a bleed joins two strokes")
  }
}

// `other` is taken to be dry as `stroke` is laid down, though it hasn't been found so. It touches
// `stroke`, or wet paint that `stroke`'s color reaches.
pub spec fn is_worth_checking(
  exercise: Exercise,
  progress: Progress,
  stroke: Stroke,
  other: Stroke,
) -> Bool {
  other.dry <= stroke.start and not progress.has_found_dry(other.step) and any run: Run {
    is_run_from(exercise, progress.strokes + [stroke], stroke, run)
      and exercise.touch(run.to.step, other.step)
  }
}

// `path` runs through `stroke`, and all of it could really be wet, whatever the dry minutes say:
// none of it has been found dry, or is `known_dry`.
pub spec fn could_be_wet_path(
  exercise: Exercise,
  progress: Progress,
  stroke: Stroke,
  known_dry: [StepId],
  path: [Stroke],
) -> Bool {
  path.has(stroke)
    and (every at in 1..path.size { exercise.touch(path[at - 1].step, path[at].step) })
    and every other in path {
      other == stroke
        or (progress.strokes.has(other)
          and not progress.has_found_dry(other.step)
          and not known_dry.has(other.step))
    }
}

// The steps that are only supposed to be dry, and that `stroke`'s color would run into if they
// weren't. They're in the teacher's order.
pub fn check_first(exercise: Exercise, progress: Progress, stroke: Stroke) -> List<StepId> {
  require stroke.start < stroke.dry
    and every other in progress.strokes { other.start <= stroke.start }
  claim result.is_sorted()
  claim every step in result {
    any other in progress.strokes {
      other.step == step and is_worth_checking(exercise, progress, stroke, other)
    }
  }

  // If those are dry, its color has no path but the ones that are already taken to be wet.
  claim every path: List<Stroke> {
    if could_be_wet_path(exercise, progress, stroke, result, path) {
      is_wet_path(exercise, progress.strokes + [stroke], stroke.start, path)
    }
  }

  puddle = runs_from(exercise, progress.strokes + [stroke], stroke)
  unsure = progress.strokes.filter(other => {
    other.dry <= stroke.start
      and not progress.has_found_dry(other.step)
      and puddle.any(run => exercise.touch(run.to.step, other.step))
  })

  steps = unsure.map(other => other.step).sorted()
  prove every path: List<Stroke> {
    if could_be_wet_path(exercise, progress, stroke, steps, path) {
      is_wet_path(exercise, progress.strokes + [stroke], stroke.start, path)
    }
  } by {
    if path.find(stroke) is some(from) {
      prove every to in 0..path.size { reaches(puddle, path[to]) } by {
        stays_in_puddle(exercise, progress, stroke, puddle, steps, path, from, to)
      }
    }
  }

  steps
}

// A path can only leave the puddle by a step that's been found dry, or that's to be checked.
proof fn stays_in_puddle(
  exercise: Exercise,
  progress: Progress,
  stroke: Stroke,
  puddle: [Run],
  listed: [StepId],
  path: [Stroke],
  from: Int,
  to: Int,
) {
  require is_whole_puddle(exercise, progress.strokes + [stroke], stroke.start, puddle)
  require reaches(puddle, stroke)
  require every other in progress.strokes {
    other.start <= stroke.start and every run in puddle {
      if other.dry <= stroke.start
          and not progress.has_found_dry(other.step)
          and exercise.touch(run.to.step, other.step) {
        listed.has(other.step)
      }
    }
  }

  require could_be_wet_path(exercise, progress, stroke, listed, path)
  require 0 <= from < path.size and 0 <= to < path.size and reaches(puddle, path[from])
  claim reaches(puddle, path[to])
  decreases (to - from).abs()

  if from != to {
    next = if from < to { from + 1 } else { from - 1 }
    stays_in_puddle(exercise, progress, stroke, puddle, listed, path, next, to)
  }
}

// A blend that's half made: `wet` is still wet, and `step` has to begin before it dries.
pub data OpenBlend { wet: Stroke, step: StepId }

// The most urgent come first.
pub fn open_blends(exercise: Exercise, progress: Progress, minute: Int) -> List<OpenBlend> {
  var open = List<OpenBlend>()
  for step in progress.remaining(exercise) {
    for wet in progress.strokes {
      if wet.is_wet_at(minute) and exercise.must_blend(wet.step, step) {
        open.push(OpenBlend { wet, step })
      }
    }
  }

  open.sorted_by(blend => blend.wet.dry)
}
