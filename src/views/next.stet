// The reply to `next`: which of the steps that are left are safe, and why the others aren't.
import json { Json }
import ../advice
import ../bleeds { Bleed, is_bleed_of }
import ../exercise { Exercise, StepId }
import ../lookahead { costly_steps, keeps_every_blend }
import ../planner
import ../progress { Progress }
import ../wet { Stroke }
import ./names { NamedBlend, BleedView, blend_names }
import ./warnings {
  is_enough_to_check, is_next, is_safe, names_nothing_needless, names_all_it_belongs_under,
}

pub data SafeStep is Json {
  step: Text,
  misses_a_blend: Bool,
  belongs_under: List<Text>,
  check_first: List<Text>,
}

pub data WaitingStep is Json {
  step: Text,
  safe_at: Int,
  bleed: BleedView,
  belongs_under: List<Text>,
}

pub data LaterStep is Json { step: Text, after: Text }
pub data OpenBlendView is Json { step: Text, into: Text, start_by: Int }

// Each step that's left is in one of `safe`, `wait` and `later`.
pub data Advice is Json {
  minute: Int,
  safe: List<SafeStep>,
  wait: List<WaitingStep>,
  later: List<LaterStep>,
  open_blends: List<OpenBlendView>,
  missed_blends: List<NamedBlend>,
  blends_in_the_way: List<NamedBlend>?,  // Only if there's no plan. The marks set these aside.
}

// Painted at `minute`, the step would show this bleed.
spec fn WaitingStep.is_true(self, exercise: Exercise, progress: Progress, minute: Int) -> Bool {
  any stroke: Stroke {
    is_next(exercise, progress, @step, minute, stroke) and any bleed: Bleed {
      is_bleed_of(exercise, progress.strokes + [stroke], stroke, bleed)
        and @bleed.shows(exercise, bleed.path)
    }
  }
}

spec fn LaterStep.is_true(self, exercise: Exercise, progress: Progress) -> Bool {
  any over in 0..exercise.steps.size {
    exercise.steps[over].name == @step and any under in 0..over {
      exercise.steps[under].name == @after
        and exercise.must_precede(under, over)
        and not progress.has_painted(under)
    }
  }
}

spec fn is_held_back(wait: [WaitingStep], later: [LaterStep], name: Str) -> Bool {
  (any shown in wait { shown.step == name }) or any shown in later { shown.step == name }
}

pub fn Advice.new(exercise: Exercise, progress: Progress, minute: Int) -> Advice {
  require every stroke in progress.strokes { stroke.end <= minute }
  require every check in progress.checks { check.minute <= minute }  // What was found dry is dry.
  claim result.minute == minute
  claim result.missed_blends == names.missed_blends(exercise, progress, minute)
  claim result.safe.size + result.wait.size + result.later.size == progress.remaining(exercise).size
  claim every id in progress.remaining(exercise) {
    (any shown in result.safe { shown.step == exercise.steps[id].name })
      or is_held_back(result.wait, result.later, exercise.steps[id].name)
  }

  claim every shown in result.wait { shown.is_true(exercise, progress, minute) }
  claim every shown in result.later { shown.is_true(exercise, progress) }

  // A safe step never bleeds, and skips no layer. Its mark can be trusted, plan or no plan.
  claim every shown in result.safe {
    any stroke: Stroke {
      is_next(exercise, progress, shown.step, minute, stroke)
        and is_safe(exercise, progress, stroke)
        and if not shown.misses_a_blend {
          match planner.propose(exercise, progress, minute) {
            :planned(_) => keeps_every_blend(exercise, progress.strokes, minute, stroke.step)
            :no_order(blends, _) => keeps_every_blend(
              exercise.setting_aside(blends),
              progress.strokes,
              minute,
              stroke.step,
            )
          }
        }
    }
  }

  claim match planner.propose(exercise, progress, minute) {
    :planned(_) => result.blends_in_the_way is none
    :no_order(blends, _) => result.blends_in_the_way == blend_names(exercise, blends)
  }

  // Nor does it bleed on paper that's drying more slowly, if all that `check_first` names is dry.
  claim every shown in result.safe {
    any stroke: Stroke {
      is_next(exercise, progress, shown.step, minute, stroke)
        and is_enough_to_check(shown.check_first, exercise, progress, stroke)
        and names_nothing_needless(shown.check_first, exercise, progress, stroke)
    }
  }

  // No step is offered, now or after a wait, without all the work that it would cover.
  claim every shown in result.safe {
    any id in progress.remaining(exercise) {
      shown.step == exercise.steps[id].name
        and names_all_it_belongs_under(shown.belongs_under, exercise, progress, id)
    }
  }

  claim every shown in result.wait {
    any id in progress.remaining(exercise) {
      shown.step == exercise.steps[id].name
        and names_all_it_belongs_under(shown.belongs_under, exercise, progress, id)
    }
  }

  // The step that the plan starts at this minute is never warned against.
  claim if planner.propose(exercise, progress, minute) is :planned(plan) {
    every shown in result.safe {
      any stroke: Stroke {
        is_next(exercise, progress, shown.step, minute, stroke)
          and not (shown.misses_a_blend and plan.has(stroke))
      }
    }
  }

  var safe = List<StepId>(), wait = List<WaitingStep>(), later = List<LaterStep>()
  remaining = progress.remaining(exercise)
  for at, id in remaining {
    invariant every done in 0..at {
      safe.has(remaining[done]) or is_held_back(wait, later, exercise.steps[remaining[done]].name)
    }

    invariant safe.size + wait.size + later.size == at
    invariant every each in safe {
      each < exercise.steps.size
        and not progress.has_painted(each)
        and is_safe(exercise, progress, Stroke.starting(exercise, each, minute))
    }

    step = exercise.steps[id].name
    stroke = Stroke.starting(exercise, id, minute)
    match advice.judge(exercise, progress, stroke) {
      :safe => {
        proof advice.stays_clean(exercise, progress.strokes, stroke)
        safe.push(id)
      }
      :bleeds(bleed) => wait.push(WaitingStep {
        step,
        safe_at: advice.clean_from(exercise, progress, id, minute),
        bleed: BleedView(exercise, bleed),
        belongs_under: warnings.belongs_under(exercise, progress, id),
      })
      :too_early(under) => later.push(LaterStep { step, after: exercise.steps[under].name })
    }
  }

  proposed = planner.propose(exercise, progress, minute)
  costly = match proposed {
    :planned(plan) => costly_steps(exercise, progress, minute, plan, safe)
    :no_order(blends, closest) =>
      costly_steps(exercise.setting_aside(blends), progress, minute, closest, safe)
  }

  Advice {
    minute,
    safe: safe.map(id => SafeStep {
      step: exercise.steps[id].name,
      misses_a_blend: costly.has(id),
      belongs_under: warnings.belongs_under(exercise, progress, id),
      check_first: warnings.check_first(exercise, progress, Stroke.starting(exercise, id, minute)),
    }),
    wait,
    later,
    open_blends: advice.open_blends(exercise, progress, minute).map(blend => OpenBlendView {
      step: exercise.steps[blend.step].name,
      into: exercise.steps[blend.wet.step].name,
      start_by: blend.wet.dry - 1,
    }),
    missed_blends: names.missed_blends(exercise, progress, minute),
    blends_in_the_way: match proposed {
      :planned(_) => none
      :no_order(blends, _) => blend_names(exercise, blends)
    },
  }
}
