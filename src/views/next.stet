// The reply to `next`: which of the steps that are left are safe, and why the others aren't.
import json { Json }
import ../advice { OpenBlend }
import ../bleeds { Bleed, is_bleed_of }
import ../description { StepId }
import ../exercise { Exercise }
import ../lookahead { Marks, keeps_every_blend }
import ../planner
import ../progress { Progress }
import ../wet { Stroke }
import ./names { BleedView, NamedBlend, blend_names }
import ./warnings {
  is_enough_to_check, is_next, is_safe, names_all_it_belongs_under, names_nothing_needless,
}

// Each step that's left is in one of `safe`, `wait` and `later`.
pub data Advice is Json {
  minute: Int,
  safe: List<SafeStep>,
  wait: List<WaitingStep>,
  later: List<LaterStep>,
  open_blends: List<OpenBlendView>,
  missed_blends: List<NamedBlend>,
  blends_in_the_way: List<NamedBlend>?,  // Only if there's no plan. The marks set these aside.
}

pub fn Advice.new(exercise: Exercise, progress: Progress, minute: Int) -> Advice {
  require every stroke in progress.strokes { stroke.end <= minute }
  require every check in progress.checks { check.minute <= minute }  // What was found dry is dry.
  claim result.minute == minute
  claim result.missed_blends == names.missed_blends(exercise, progress, minute)
  claim result.safe.size + result.wait.size + result.later.size == progress.remaining(exercise).size
  claim every id in progress.remaining(exercise) {
    (any shown in result.safe { shown.step == exercise.steps[id].name })
      or is_held_back(result.wait, result.later, exercise.steps[id].name)
  }

  claim every shown in result.wait { shown.is_true(exercise, progress, minute) }
  claim every shown in result.later { shown.is_true(exercise, progress) }

  // A safe step and its mark can be trusted, plan or no plan.
  claim match planner.propose(exercise, progress, minute) {
    :planned(plan) => result.blends_in_the_way is none and every shown in result.safe {
      shown.is_true(exercise, progress, minute, exercise)
        and shown.is_cleared_if_planned(exercise, progress, minute, plan)
    }
    :no_order(blends, _) => result.blends_in_the_way == blend_names(exercise, blends)
      and every shown in result.safe {
        shown.is_true(exercise, progress, minute, exercise.setting_aside(blends))
      }
  }

  StepsLeft { safe, wait, later } = StepsLeft(exercise, progress, minute)
  marks = Marks(exercise, progress, minute, safe)
  Advice {
    minute,
    safe: safe.map(id => SafeStep(exercise, progress, minute, id, marks.costly.has(id))),
    wait,
    later,
    open_blends: advice.open_blends(exercise, progress, minute)
      .map(blend => OpenBlendView(exercise, blend)),
    missed_blends: names.missed_blends(exercise, progress, minute),
    blends_in_the_way: marks.blends_in_the_way.map(blends => blend_names(exercise, blends)),
  }
}

// ## Sorting the steps

// The safe steps aren't named yet, since their marks are worked out for all of them together.
data StepsLeft { safe: List<StepId>, wait: List<WaitingStep>, later: List<LaterStep> }

spec fn is_held_back(wait: [WaitingStep], later: [LaterStep], name: Str) -> Bool {
  (any shown in wait { shown.step == name }) or any shown in later { shown.step == name }
}

fn StepsLeft.new(exercise: Exercise, progress: Progress, minute: Int) -> StepsLeft {
  proved require every stroke in progress.strokes { stroke.end <= minute }
  claim result.safe.size + result.wait.size + result.later.size == progress.remaining(exercise).size
  claim every id in progress.remaining(exercise) {
    result.safe.has(id) or is_held_back(result.wait, result.later, exercise.steps[id].name)
  }

  claim every id in result.safe {
    id < exercise.steps.size
      and not progress.has_painted(id)
      and is_safe(exercise, progress, Stroke.starting(exercise, id, minute))
  }

  claim every shown in result.wait { shown.is_true(exercise, progress, minute) }
  claim every shown in result.later { shown.is_true(exercise, progress) }

  var safe = List<StepId>(), wait = List<WaitingStep>(), later = List<LaterStep>()
  for id in progress.remaining(exercise) {
    step = exercise.steps[id].name
    stroke = Stroke.starting(exercise, id, minute)
    match advice.judge(exercise, progress, stroke) {
      :safe => {
        proof advice.stays_clean(exercise, progress.strokes, stroke)
        safe.push(id)
      }
      :bleeds(bleed) => wait.push(WaitingStep {
        step,
        safe_at: advice.clean_from(exercise, progress, id, minute),
        bleed: BleedView(exercise, bleed),
        belongs_under: warnings.belongs_under(exercise, progress, id),
      })
      :too_early(under) => later.push(LaterStep { step, after: exercise.steps[under].name })
    }
  }

  StepsLeft { safe, wait, later }
}

// ## The entries of each list

pub data SafeStep is Json {
  step: Text,
  misses_a_blend: Bool,
  belongs_under: List<Text>,
  check_first: List<Text>,
}

fn SafeStep.new(
  exercise: Exercise,
  progress: Progress,
  minute: Int,
  id: StepId,
  misses_a_blend: Bool,
) -> SafeStep {
  SafeStep {
    step: exercise.steps[id].name,
    misses_a_blend,
    belongs_under: warnings.belongs_under(exercise, progress, id),
    check_first: warnings.check_first(exercise, progress, Stroke.starting(exercise, id, minute)),
  }
}

// Painted at `minute`, the step skips no layer and doesn't bleed, even on paper that's drying more
// slowly if all that `check_first` names is dry. It says what it would cover. Unless it's marked,
// every blend of `attainable` can then still be made.
spec fn SafeStep.is_true(
  self,
  exercise: Exercise,
  progress: Progress,
  minute: Int,
  attainable: Exercise,
) -> Bool {
  any stroke: Stroke {
    is_next(exercise, progress, @step, minute, stroke)
      and is_safe(exercise, progress, stroke)
      and is_enough_to_check(@check_first, exercise, progress, stroke)
      and names_nothing_needless(@check_first, exercise, progress, stroke)
      and names_all_it_belongs_under(@belongs_under, exercise, progress, stroke.step)
      and (@misses_a_blend or keeps_every_blend(attainable, progress.strokes, minute, stroke.step))
  }
}

// The step that the plan starts at this minute is never warned against.
spec fn SafeStep.is_cleared_if_planned(
  self,
  exercise: Exercise,
  progress: Progress,
  minute: Int,
  plan: [Stroke],
) -> Bool {
  any stroke: Stroke {
    is_next(exercise, progress, @step, minute, stroke)
      and not (@misses_a_blend and plan.has(stroke))
  }
}

pub data WaitingStep is Json {
  step: Text,
  safe_at: Int,
  bleed: BleedView,
  belongs_under: List<Text>,
}

// Painted at `minute`, the step would show this bleed. It says what it would cover.
spec fn WaitingStep.is_true(self, exercise: Exercise, progress: Progress, minute: Int) -> Bool {
  any stroke: Stroke {
    is_next(exercise, progress, @step, minute, stroke)
      and names_all_it_belongs_under(@belongs_under, exercise, progress, stroke.step)
      and any bleed: Bleed {
        is_bleed_of(exercise, progress.strokes + [stroke], stroke, bleed)
          and @bleed.shows(exercise, bleed.path)
      }
  }
}

pub data LaterStep is Json { step: Text, after: Text }

// The step lies over the one that it comes `after`, which is unpainted.
spec fn LaterStep.is_true(self, exercise: Exercise, progress: Progress) -> Bool {
  any over in 0..exercise.steps.size {
    exercise.steps[over].name == @step and any under in 0..over {
      exercise.steps[under].name == @after
        and exercise.must_precede(under, over)
        and not progress.has_painted(under)
    }
  }
}

pub data OpenBlendView is Json { step: Text, into: Text, start_by: Int }

fn OpenBlendView.new(exercise: Exercise, blend: OpenBlend) -> OpenBlendView {
  OpenBlendView {
    step: exercise.steps[blend.step].name,
    into: exercise.steps[blend.wet.step].name,
    start_by: blend.wet.dry - 1,
  }
}
