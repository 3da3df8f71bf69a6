// What a student is told along with a step to paint: the work that it would cover, and what to
// touch first.
import ../advice { could_be_wet_path, is_worth_checking }
import ../bleeds { has_wanted_ends }
import ../description { StepId }
import ../exercise { Exercise }
import ../plan_rules { never_bleeds }
import ../progress { Progress }
import ../wet { Stroke, takes_its_time }
import ./names { step_names }

// `stroke` paints the step of this name, which is still to do, at `minute` and in the teacher's
// time.
internal spec fn is_next(
  exercise: Exercise,
  progress: Progress,
  name: Str,
  minute: Int,
  stroke: Stroke,
) -> Bool {
  takes_its_time(exercise, stroke)
    and exercise.steps[stroke.step].name == name
    and stroke.start == minute
    and not progress.has_painted(stroke.step)
}

internal spec fn is_safe(exercise: Exercise, progress: Progress, stroke: Stroke) -> Bool {
  never_bleeds(exercise, progress.strokes, [stroke]) and every under: StepId {
    if exercise.must_precede(under, stroke.step) { progress.has_painted(under) }
  }
}

// `listed` names all of the student's work that the layers put after `step`, and nothing else.
internal spec fn names_all_it_belongs_under(
  listed: [Text],
  exercise: Exercise,
  progress: Progress,
  step: StepId,
) -> Bool {
  (every over in progress.strokes {
    if exercise.must_precede(step, over.step) { listed.has(exercise.steps[over.step].name) }
  })
    and every name in listed {
      any over in progress.strokes {
        exercise.must_precede(step, over.step) and exercise.steps[over.step].name == name
      }
    }
}

// The painted steps that `step` would cover, in the teacher's order.
internal fn belongs_under(exercise: Exercise, progress: Progress, step: StepId) -> List<Text> {
  claim names_all_it_belongs_under(result, exercise, progress, step)

  step_names(
    exercise,
    exercise.step_ids()
      .filter(over => exercise.must_precede(step, over) and progress.has_painted(over)),
  )
}

// If the `listed` steps are really dry, `stroke` doesn't bleed, however slowly anything else that
// hasn't been found dry is drying.
internal spec fn is_enough_to_check(
  listed: [Text],
  exercise: Exercise,
  progress: Progress,
  stroke: Stroke,
) -> Bool {
  any steps: List<StepId> {
    (every step in steps {
      step < exercise.steps.size and listed.has(exercise.steps[step].name)
    })
      and every path: List<Stroke> {
        if could_be_wet_path(exercise, progress, stroke, steps, path) {
          has_wanted_ends(exercise, path)
        }
      }
  }
}

internal spec fn names_nothing_needless(
  listed: [Text],
  exercise: Exercise,
  progress: Progress,
  stroke: Stroke,
) -> Bool {
  every name in listed {
    any other in progress.strokes {
      other.step < exercise.steps.size
        and exercise.steps[other.step].name == name
        and is_worth_checking(exercise, progress, stroke, other)
    }
  }
}

// What the student should touch before painting `stroke`.
internal fn check_first(exercise: Exercise, progress: Progress, stroke: Stroke) -> List<Text> {
  claim if is_safe(exercise, progress, stroke) {
    is_enough_to_check(result, exercise, progress, stroke)
  }

  claim names_nothing_needless(result, exercise, progress, stroke)

  step_names(exercise, advice.check_first(exercise, progress, stroke))
}
