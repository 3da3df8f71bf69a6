// What is safe for a student to paint next.
import ./bleeds { Bleed, first_bleed, has_wanted_ends, is_bleed_of, is_clean, wet_since_newest }
import ./exercise { Exercise, StepId }
import ./plan_rules { never_bleeds }
import ./progress { Progress }
import ./timeline
import ./wet { Stroke, is_wet_path, runs_from }

pub type Verdict =
  | safe
  | bleeds(Bleed)
  | too_early(StepId)  // It lies over this step, which hasn't been painted.

// Judges `stroke` as the student's next.
pub fn judge(exercise: Exercise, progress: Progress, stroke: Stroke) -> Verdict {
  require stroke.start < stroke.dry
  claim match result {
    :safe => is_clean(exercise, progress.strokes + [stroke], stroke) and every under: StepId {
      if exercise.must_precede(under, stroke.step) { progress.has_painted(under) }
    }
    :bleeds(bleed) => is_bleed_of(exercise, progress.strokes + [stroke], stroke, bleed)
    :too_early(under) =>
      exercise.must_precede(under, stroke.step) and not progress.has_painted(under)
  }

  for under in 0..stroke.step {
    if exercise.must_precede(under, stroke.step) and not progress.has_painted(under) {
      return :too_early(under)
    }
  }

  bleed = first_bleed(exercise, progress.strokes + [stroke], stroke) else return :safe
  :bleeds(bleed)
}

// A stroke that's clean as it's laid down, after all the others, is clean for as long as it's wet.
pub proof fn stays_clean(exercise: Exercise, done: [Stroke], stroke: Stroke) {
  require is_clean(exercise, done + [stroke], stroke)
  require every other in done { other.start <= stroke.start }
  claim never_bleeds(exercise, done, [stroke])

  // It's the newest stroke on any path through it, so that path was already wet at its start.
  prove every minute: Int {
    every path: List<Stroke> {
      if is_wet_path(exercise, done + [stroke], minute, path) and path.has(stroke) {
        has_wanted_ends(exercise, path)
      }
    }
  } by {
    wet_since_newest(exercise, done + [stroke], minute, path)
  }
}

// The first minute from `minute` on at which `step` wouldn't bleed, if nothing else is painted.
pub fn clean_from(exercise: Exercise, progress: Progress, step: StepId, minute: Int) -> Int {
  claim result >= minute
  claim is_clean(
    exercise,
    progress.strokes + [Stroke.starting(exercise, step, result)],
    Stroke.starting(exercise, step, result),
  )

  var start = minute
  loop {
    stroke = Stroke.starting(exercise, step, start)
    bleed = first_bleed(exercise, (copy progress.strokes) + [stroke], stroke) else return start

    // This path stays open until one of the strokes along it dries.
    start = bleed.path.filter(other => other != stroke).map(other => other.dry).min()
      else panic("a bleed joins two strokes")
  }
}

// The steps that are only supposed to be dry, and that `stroke`'s color would run into if they
// weren't. They're in the teacher's order.
pub fn steps_to_check(exercise: Exercise, progress: Progress, stroke: Stroke) -> List<StepId> {
  require stroke.start < stroke.dry

  puddle = runs_from(exercise, progress.strokes + [stroke], stroke)
  unsure = progress.strokes.filter(other => {
    other.dry <= stroke.start
      and not progress.has_found_dry(other.step)
      and puddle.any(run => exercise.touch(run.to.step, other.step))
  })

  unsure.map(other => other.step).sorted()
}

// A blend that's half made: `wet` is still wet, and `step` has to begin before it dries.
pub data OpenBlend { wet: Stroke, step: StepId }

// The most urgent come first.
pub fn open_blends(exercise: Exercise, progress: Progress, minute: Int) -> List<OpenBlend> {
  var open = List<OpenBlend>()
  for step in progress.remaining(exercise) {
    for wet in progress.strokes {
      if wet.is_wet_at(minute) and exercise.must_blend(wet.step, step) {
        open.push(OpenBlend { wet, step })
      }
    }
  }

  open.sorted_by(blend => blend.wet.dry)
}

// Whether a blend that could still be made will have dried by the time that `stroke` is finished.
pub fn outlasts_a_blend(exercise: Exercise, progress: Progress, stroke: Stroke) -> Bool {
  missed_before = timeline.missed_blends(exercise, progress.strokes, stroke.start)
  missed_after = timeline.missed_blends(exercise, progress.strokes + [stroke], stroke.end)
  missed_after.size > missed_before.size
}
