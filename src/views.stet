// What the replies say about a painting, with the teacher's names in place of positions.
import json { Json }
import ./advice { could_be_wet_path, is_worth_checking }
import ./bleeds { Bleed, has_wanted_ends, is_bleed_of, is_real }
import ./exercise { Exercise, StepId }
import ./lookahead { costly_steps, keeps_every_blend }
import ./plan_rules { is_sound, never_bleeds }
import ./planner
import ./progress { Progress }
import ./timeline
import ./wet { Run, Stroke, is_run_from, is_wet_path, takes_its_time }

// The two steps' colors run into each other along `path`, which lists areas.
pub data BleedView is Json { steps: List<Text>, colors: List<Text>, path: List<Text> }

// It names the steps and colors at the path's two ends, and the areas along it in order.
spec fn BleedView.shows(self, exercise: Exercise, path: [Stroke]) -> Bool {
  path.size > 0
    and (every stroke in path { stroke.step < exercise.steps.size })
    and @steps.size == 2
    and @colors.size == 2
    and @steps[0] == exercise.steps[path[0].step].name
    and @steps[1] == exercise.steps[path[path.size - 1].step].name
    and @colors[0] == exercise.steps[path[0].step].color
    and @colors[1] == exercise.steps[path[path.size - 1].step].color
    and identical(@path, path.map(stroke => Text(exercise.steps[stroke.step].area)).deduped())
}

pub fn BleedView.new(exercise: Exercise, bleed: Bleed) -> BleedView {
  claim result.shows(exercise, bleed.path)

  ends = [bleed.path[0].step, bleed.path[bleed.path.size - 1].step]
  var path = bleed.path.map(stroke => Text(exercise.steps[stroke.step].area))
  path.dedup()  // Two coats on one area are one place.
  BleedView {
    steps: names(exercise, ends),
    colors: ends.map(step => Text(exercise.steps[step].color)),
    path,
  }
}

fn names(exercise: Exercise, steps: [StepId]) -> List<Text> {
  steps.map(step => Text(exercise.steps[step].name))
}

spec fn names_pair(
  listed: [List<Text>],
  exercise: Exercise,
  first: StepId,
  second: StepId,
) -> Bool {
  first < exercise.steps.size and second < exercise.steps.size and any pair in listed {
    pair.size == 2
      and pair[0] == exercise.steps[first].name
      and pair[1] == exercise.steps[second].name
  }
}

pub fn blend_names(exercise: Exercise, blends: [(StepId, StepId)]) -> List<List<Text>> {
  claim every blend in blends { names_pair(result, exercise, blend.0, blend.1) }

  blends.map(((first, second)) => names(exercise, [first, second]))
}

// A reply leaves out a field that's none.
fn unless_empty<T>(take items: List<T>) -> List<T>? {
  if items.is_empty() { none } else { items }
}

// The blends that the student can no longer make at this minute.
fn blends_missed(exercise: Exercise, progress: Progress, minute: Int) -> List<List<Text>> {
  claim every first in progress.strokes {
    every second: StepId {
      if second < exercise.steps.size
          and exercise.must_blend(first.step, second)
          and timeline.is_too_late(progress.strokes, minute, first, second) {
        names_pair(result, exercise, first.step, second)
      }
    }
  }

  blend_names(exercise, timeline.missed_blends(exercise, progress.strokes, minute))
}

// What happens as one step is painted.
pub data StrokeView is Json {
  step: Text,
  start: Int,
  end: Int,
  dry: Int,
  reaches: List<Text>,  // The wet areas that the step's color reaches, starting with its own.
  bleeds: List<BleedView>,
}

spec fn StrokeView.shows(self, exercise: Exercise, stroke: Stroke) -> Bool {
  stroke.step < exercise.steps.size
    and @step == exercise.steps[stroke.step].name
    and @start == stroke.start
    and @end == stroke.end
    and @dry == stroke.dry
}

// `found` has the bleeds of all the strokes.
fn StrokeView.new(
  exercise: Exercise,
  strokes: [Stroke],
  found: [Bleed],
  stroke: Stroke,
) -> StrokeView {
  claim result.shows(exercise, stroke)
  claim every area in result.reaches { runs_into(exercise, strokes, stroke, area) }
  claim every view in result.bleeds {
    any bleed in found {
      bleed.minute == stroke.start and view.shows(exercise, bleed.path)
    }
  }

  claim every bleed in found {
    if bleed.minute == stroke.start {
      any view in result.bleeds { view.shows(exercise, bleed.path) }
    }
  }

  StrokeView {
    step: exercise.steps[stroke.step].name,
    start: stroke.start,
    end: stroke.end,
    dry: stroke.dry,
    reaches: areas_reached(exercise, strokes, stroke),
    bleeds: found
      .filter(bleed => bleed.minute == stroke.start)
      .map(bleed => BleedView(exercise, bleed)),
  }
}

pub data Forecast is Json {
  steps: List<StrokeView>,
  missed_blends: List<List<Text>>,
  end: Int,
  dry: Int,
  overrun_minutes: Int,
}

// Some step lists a bleed between the steps with these two names.
spec fn Forecast.warns_of(self, one: Str, other: Str) -> Bool {
  any shown in @steps {
    any bleed in shown.bleeds {
      bleed.steps.size == 2
        and ((bleed.steps[0] == one and bleed.steps[1] == other)
          or (bleed.steps[0] == other and bleed.steps[1] == one))
    }
  }
}

// Follows the wet connections at each of these strokes, which are in order of time.
pub fn Forecast.new(exercise: Exercise, strokes: [Stroke]) -> Forecast {
  claim result.steps.size == strokes.size
  claim every at, stroke in strokes { result.steps[at].shows(exercise, stroke) }
  claim result.end == timeline.end_of(strokes) and result.dry == timeline.all_dry_at(strokes)
  claim result.overrun_minutes == max(result.end - exercise.class_minutes, 0)

  // A color is never said to have passed through a dry area.
  claim every at, stroke in strokes {
    every area in result.steps[at].reaches { runs_into(exercise, strokes, stroke, area) }
  }

  // A bleed that's listed under a step is wet all the way as that step begins.
  claim every shown in result.steps {
    every view in shown.bleeds {
      any bleed: Bleed {
        is_real(exercise, strokes, bleed)
          and bleed.minute == shown.start
          and view.shows(exercise, bleed.path)
      }
    }
  }

  // No two colors meet unintended, in any minute or by any path, without a warning.
  claim every minute: Int {
    every path: List<Stroke> {
      if is_wet_path(exercise, strokes, minute, path) and not has_wanted_ends(exercise, path) {
        result.warns_of(
          exercise.steps[path[0].step].name,
          exercise.steps[path[path.size - 1].step].name,
        )
      }
    }
  }

  found = bleeds.all_bleeds(exercise, strokes)
  end = timeline.end_of(strokes)
  Forecast {
    steps: strokes.map(stroke => StrokeView(exercise, strokes, found, stroke)),
    missed_blends: blend_names(exercise, timeline.missed_blends(exercise, strokes, end)),
    end,
    dry: timeline.all_dry_at(strokes),
    overrun_minutes: timeline.overrun_minutes(exercise, strokes),
  }
}

// As `stroke` is laid down, a wet path leads from it to this area.
spec fn runs_into(exercise: Exercise, strokes: [Stroke], stroke: Stroke, area: Str) -> Bool {
  any run: Run {
    is_run_from(exercise, strokes, stroke, run)
      and run.to.step < exercise.steps.size
      and exercise.steps[run.to.step].area == area
  }
}

fn areas_reached(exercise: Exercise, strokes: [Stroke], stroke: Stroke) -> List<Text> {
  claim every area in result { runs_into(exercise, strokes, stroke, area) }

  var areas = List<Text>()
  for run in wet.runs_from(exercise, strokes, stroke) {
    areas.push_unique(exercise.steps[run.to.step].area)
  }

  areas
}

// `listed` names all of the student's work that the layers put after `step`, and nothing else.
spec fn names_work_over(
  listed: [Text],
  exercise: Exercise,
  progress: Progress,
  step: StepId,
) -> Bool {
  (every over in progress.strokes {
    if exercise.must_precede(step, over.step) { listed.has(exercise.steps[over.step].name) }
  })
    and every name in listed {
      any over in progress.strokes {
        exercise.must_precede(step, over.step) and exercise.steps[over.step].name == name
      }
    }
}

// The painted steps that `step` would cover, in the teacher's order.
fn work_over(exercise: Exercise, progress: Progress, step: StepId) -> List<Text> {
  claim names_work_over(result, exercise, progress, step)

  names(
    exercise,
    exercise.step_ids()
      .filter(over => exercise.must_precede(step, over) and progress.has_painted(over)),
  )
}

// If the `listed` steps are really dry, `stroke` doesn't bleed, however slowly anything else that
// hasn't been found dry is drying.
spec fn is_enough_to_check(
  listed: [Text],
  exercise: Exercise,
  progress: Progress,
  stroke: Stroke,
) -> Bool {
  any steps: List<StepId> {
    (every step in steps {
      step < exercise.steps.size and listed.has(exercise.steps[step].name)
    })
      and every path: List<Stroke> {
        if could_be_wet_path(exercise, progress, stroke, steps, path) {
          has_wanted_ends(exercise, path)
        }
      }
  }
}

spec fn names_nothing_needless(
  listed: [Text],
  exercise: Exercise,
  progress: Progress,
  stroke: Stroke,
) -> Bool {
  every name in listed {
    any other in progress.strokes {
      other.step < exercise.steps.size
        and exercise.steps[other.step].name == name
        and is_worth_checking(exercise, progress, stroke, other)
    }
  }
}

// What the student should touch before painting `stroke`.
fn to_check(exercise: Exercise, progress: Progress, stroke: Stroke) -> List<Text> {
  claim if is_safe(exercise, progress, stroke) {
    is_enough_to_check(result, exercise, progress, stroke)
  }

  claim names_nothing_needless(result, exercise, progress, stroke)

  names(exercise, advice.steps_to_check(exercise, progress, stroke))
}

pub data SafeStep is Json {
  step: Text,
  misses_a_blend: Bool,
  belongs_under: List<Text>,
  check_first: List<Text>,
}

pub data WaitingStep is Json {
  step: Text,
  safe_at: Int,
  bleed: BleedView,
  belongs_under: List<Text>,
}

pub data LaterStep is Json { step: Text, after: Text }
pub data OpenBlendView is Json { step: Text, into: Text, start_by: Int }

// Each step that's left is in one of `safe`, `wait` and `later`.
pub data Advice is Json {
  minute: Int,
  safe: List<SafeStep>,
  wait: List<WaitingStep>,
  later: List<LaterStep>,
  open_blends: List<OpenBlendView>,
  missed_blends: List<List<Text>>,
  blends_in_the_way: List<List<Text>>?,  // Only if there's no plan. The marks set these aside.
}

// `stroke` paints the step of this name, which is still to do, at `minute` and in the teacher's
// time.
spec fn is_next(
  exercise: Exercise,
  progress: Progress,
  name: Str,
  minute: Int,
  stroke: Stroke,
) -> Bool {
  takes_its_time(exercise, stroke)
    and exercise.steps[stroke.step].name == name
    and stroke.start == minute
    and not progress.has_painted(stroke.step)
}

spec fn is_safe(exercise: Exercise, progress: Progress, stroke: Stroke) -> Bool {
  never_bleeds(exercise, progress.strokes, [stroke]) and every under: StepId {
    if exercise.must_precede(under, stroke.step) { progress.has_painted(under) }
  }
}

// Painted at `minute`, the step would show this bleed.
spec fn WaitingStep.is_true(self, exercise: Exercise, progress: Progress, minute: Int) -> Bool {
  any stroke: Stroke {
    is_next(exercise, progress, @step, minute, stroke) and any bleed: Bleed {
      is_bleed_of(exercise, progress.strokes + [stroke], stroke, bleed)
        and @bleed.shows(exercise, bleed.path)
    }
  }
}

spec fn LaterStep.is_true(self, exercise: Exercise, progress: Progress) -> Bool {
  any over in 0..exercise.steps.size {
    exercise.steps[over].name == @step and any under in 0..over {
      exercise.steps[under].name == @after
        and exercise.must_precede(under, over)
        and not progress.has_painted(under)
    }
  }
}

spec fn is_held_back(wait: [WaitingStep], later: [LaterStep], name: Str) -> Bool {
  (any shown in wait { shown.step == name }) or any shown in later { shown.step == name }
}

pub fn Advice.new(exercise: Exercise, progress: Progress, minute: Int) -> Advice {
  require every stroke in progress.strokes { stroke.end <= minute }
  require every check in progress.checks { check.minute <= minute }  // What was found dry is dry.
  claim result.minute == minute
  claim result.missed_blends == blends_missed(exercise, progress, minute)
  claim result.safe.size + result.wait.size + result.later.size == progress.remaining(exercise).size
  claim every id in progress.remaining(exercise) {
    (any shown in result.safe { shown.step == exercise.steps[id].name })
      or is_held_back(result.wait, result.later, exercise.steps[id].name)
  }

  claim every shown in result.wait { shown.is_true(exercise, progress, minute) }
  claim every shown in result.later { shown.is_true(exercise, progress) }

  // A safe step never bleeds, and skips no layer. Its mark can be trusted, plan or no plan.
  claim every shown in result.safe {
    any stroke: Stroke {
      is_next(exercise, progress, shown.step, minute, stroke)
        and is_safe(exercise, progress, stroke)
        and if not shown.misses_a_blend {
          match planner.propose(exercise, progress, minute) {
            :planned(_) => keeps_every_blend(exercise, progress.strokes, minute, stroke.step)
            :no_order(blends, _) => keeps_every_blend(
              exercise.setting_aside(blends),
              progress.strokes,
              minute,
              stroke.step,
            )
          }
        }
    }
  }

  claim match planner.propose(exercise, progress, minute) {
    :planned(_) => result.blends_in_the_way is none
    :no_order(blends, _) => result.blends_in_the_way == blend_names(exercise, blends)
  }

  // Nor does it bleed on paper that's drying more slowly, if all that `check_first` names is dry.
  claim every shown in result.safe {
    any stroke: Stroke {
      is_next(exercise, progress, shown.step, minute, stroke)
        and is_enough_to_check(shown.check_first, exercise, progress, stroke)
        and names_nothing_needless(shown.check_first, exercise, progress, stroke)
    }
  }

  // No step is offered, now or after a wait, without all the work that it would cover.
  claim every shown in result.safe {
    any id in progress.remaining(exercise) {
      shown.step == exercise.steps[id].name
        and names_work_over(shown.belongs_under, exercise, progress, id)
    }
  }

  claim every shown in result.wait {
    any id in progress.remaining(exercise) {
      shown.step == exercise.steps[id].name
        and names_work_over(shown.belongs_under, exercise, progress, id)
    }
  }

  // The step that the plan starts at this minute is never warned against.
  claim if planner.propose(exercise, progress, minute) is :planned(plan) {
    every shown in result.safe {
      any stroke: Stroke {
        is_next(exercise, progress, shown.step, minute, stroke)
          and not (shown.misses_a_blend and plan.has(stroke))
      }
    }
  }

  var safe = List<StepId>(), wait = List<WaitingStep>(), later = List<LaterStep>()
  remaining = progress.remaining(exercise)
  for at, id in remaining {
    invariant every done in 0..at {
      safe.has(remaining[done]) or is_held_back(wait, later, exercise.steps[remaining[done]].name)
    }

    invariant safe.size + wait.size + later.size == at
    invariant every each in safe {
      each < exercise.steps.size
        and not progress.has_painted(each)
        and is_safe(exercise, progress, Stroke.starting(exercise, each, minute))
    }

    step = exercise.steps[id].name
    stroke = Stroke.starting(exercise, id, minute)
    match advice.judge(exercise, progress, stroke) {
      :safe => {
        proof advice.stays_clean(exercise, progress.strokes, stroke)
        safe.push(id)
      }
      :bleeds(bleed) => wait.push(WaitingStep {
        step,
        safe_at: advice.clean_from(exercise, progress, id, minute),
        bleed: BleedView(exercise, bleed),
        belongs_under: work_over(exercise, progress, id),
      })
      :too_early(under) => later.push(LaterStep { step, after: exercise.steps[under].name })
    }
  }

  proposed = planner.propose(exercise, progress, minute)
  costly = match proposed {
    :planned(plan) => costly_steps(exercise, progress, minute, plan, safe)
    :no_order(blends, closest) =>
      costly_steps(exercise.setting_aside(blends), progress, minute, closest, safe)
  }

  Advice {
    minute,
    safe: safe.map(id => SafeStep {
      step: exercise.steps[id].name,
      misses_a_blend: costly.has(id),
      belongs_under: work_over(exercise, progress, id),
      check_first: to_check(exercise, progress, Stroke.starting(exercise, id, minute)),
    }),
    wait,
    later,
    open_blends: advice.open_blends(exercise, progress, minute).map(blend => OpenBlendView {
      step: exercise.steps[blend.step].name,
      into: exercise.steps[blend.wet.step].name,
      start_by: blend.wet.dry - 1,
    }),
    missed_blends: blends_missed(exercise, progress, minute),
    blends_in_the_way: match proposed {
      :planned(_) => none
      :no_order(blends, _) => blend_names(exercise, blends)
    },
  }
}

pub data PlannedStep is Json {
  step: Text,
  wait_minutes: Int,  // How long to do nothing, before this step.
  start: Int,
  end: Int,
  dry: Int,
  blends_into: List<Text>,
  belongs_under: List<Text>,
}

pub data Plan is Json {
  steps: List<PlannedStep>,
  end: Int,
  dry: Int,
  overrun_minutes: Int,
  missed_blends: List<List<Text>>?,
}

pub data NoOrder is Json { blends: List<List<Text>>, missed_blends: List<List<Text>>? }

pub type ProposalView = planned(Plan) | no_order_found(NoOrder)
pub ProposalView is Json { tag = :member("status") }

// These are the steps of `plan`, each with the pause since the last one, or since `minute`.
spec fn lists(shown: [PlannedStep], exercise: Exercise, minute: Int, plan: [Stroke]) -> Bool {
  shown.size == plan.size and every at, stroke in plan {
    stroke.step < exercise.steps.size
      and shown[at].step == exercise.steps[stroke.step].name
      and shown[at].start == stroke.start
      and shown[at].end == stroke.end
      and shown[at].dry == stroke.dry
      and shown[at].wait_minutes == stroke.start - if at == 0 { minute } else { plan[at - 1].end }
  }
}

spec fn Plan.has_totals_of(self, exercise: Exercise, strokes: [Stroke]) -> Bool {
  (every stroke in strokes { stroke.end <= @end and stroke.dry <= @dry })
    and (any stroke in strokes { stroke.end == @end })
    and (any stroke in strokes { stroke.dry == @dry })
    and @overrun_minutes == max(@end - exercise.class_minutes, 0)
}

// In the whole painting, each two steps that should blend are wet together, or else are `listed`.
spec fn names_blends_given_up(listed: [List<Text>], exercise: Exercise, whole: [Stroke]) -> Bool {
  every first in whole {
    every second in whole {
      if max(first.step, second.step) < exercise.steps.size
          and exercise.must_blend(first.step, second.step)
          and first.dry <= second.start {
        names_pair(listed, exercise, first.step, second.step)
      }
    }
  }
}

// Plans what's left, from `minute` on. The totals count what's already painted too.
pub fn proposal(exercise: Exercise, progress: Progress, minute: Int) -> ProposalView {
  claim if planner.propose(exercise, progress, minute) is :planned(order) {
    is_sound(exercise, progress.strokes, minute, order)
      and result is :planned(shown)
      and lists(shown.steps, exercise, minute, order)
      and shown.has_totals_of(exercise, progress.strokes + order)
      and names_blends_given_up(shown.missed_blends else [], exercise, progress.strokes + order)
  } else {
    result is :no_order_found(_)
  }

  claim if planner.propose(exercise, progress, minute) is :no_order(blends, _) {
    result is :no_order_found(refusal) and refusal.blends == blend_names(exercise, blends)
  }

  // With an order or without, it lists the missed blends that `Advice` does.
  claim unless_empty(blends_missed(exercise, progress, minute)) == match result {
    :planned(it) => it.missed_blends
    :no_order_found(it) => it.missed_blends
  }

  // No step is planned without all the work that it would cover.
  claim if result is :planned(reply) {
    every shown in reply.steps {
      any id in exercise.step_ids() {
        shown.step == exercise.steps[id].name
          and names_work_over(shown.belongs_under, exercise, progress, id)
      }
    }
  }

  missed_blends = unless_empty(blends_missed(exercise, progress, minute))
  plan = match planner.propose(exercise, progress, minute) {
    :planned(plan) => plan
    :no_order(blends, _) =>
      return :no_order_found(NoOrder { blends: blend_names(exercise, blends), missed_blends })
  }

  proof plan_rules.gives_up_only_missed_blends(exercise, progress.strokes, minute, plan)
  strokes = progress.strokes + plan
  var steps = List<PlannedStep>()
  for at, stroke in plan {
    invariant lists(steps, exercise, minute, plan[..at])

    partners = strokes.filter(other => {
      other.is_wet_at(stroke.start) and exercise.must_blend(other.step, stroke.step)
    })

    steps.push(PlannedStep {
      step: exercise.steps[stroke.step].name,
      wait_minutes: stroke.start - (steps.last()?.end else minute),
      start: stroke.start,
      end: stroke.end,
      dry: stroke.dry,
      blends_into: names(exercise, partners.map(partner => partner.step)),
      belongs_under: work_over(exercise, progress, stroke.step),
    })
  }

  :planned(Plan {
    steps,
    end: timeline.end_of(strokes),
    dry: timeline.all_dry_at(strokes),
    overrun_minutes: timeline.overrun_minutes(exercise, strokes),
    missed_blends,
  })
}

// The plan's first step, and the whole plan's totals.
pub data FirstStep is Json {
  minute: Int,
  step: Text,
  start: Int,
  belongs_under: List<Text>?,  // It's read at a glance, so an empty list is left out.
  check_first: List<Text>,
  end: Int,
  overrun_minutes: Int,
  missed_blends: List<List<Text>>?,
}

// Painted at its `start`, the step is safe, and says what to touch and what it would cover.
spec fn FirstStep.can_be_followed(self, exercise: Exercise, progress: Progress) -> Bool {
  any stroke: Stroke {
    is_next(exercise, progress, @step, @start, stroke)
      and is_safe(exercise, progress, stroke)
      and is_enough_to_check(@check_first, exercise, progress, stroke)
      and names_nothing_needless(@check_first, exercise, progress, stroke)
      and names_work_over(@belongs_under else [], exercise, progress, stroke.step)
  }
}

pub data Finished is Json {
  minute: Int,
  end: Int,
  overrun_minutes: Int,
  missed_blends: List<List<Text>>?,
}

pub data Unplanned is Json { minute: Int, missed_blends: List<List<Text>>? }

pub type Instruction =
  | paint(FirstStep)
  | wait(FirstStep)
  | done(Finished)
  | no_order_found(Unplanned)

pub Instruction is Json { tag = :member("status") }

// The one thing to do at `minute`, by the plan for that minute.
pub fn instruction(exercise: Exercise, progress: Progress, minute: Int) -> Instruction {
  // Doing as it says never causes a bleed or covers work unawares, and never leaves a step out.
  claim if result is :paint(it) | :wait(it) { it.can_be_followed(exercise, progress) }
  claim if result is :done(_) {
    every step in exercise.step_ids() { progress.has_painted(step) }
  }

  claim unless_empty(blends_missed(exercise, progress, minute)) == match result {
    :paint(it) | :wait(it) => it.missed_blends
    :done(it) => it.missed_blends
    :no_order_found(it) => it.missed_blends
  }

  missed_blends = unless_empty(blends_missed(exercise, progress, minute))
  :planned(plan) = planner.propose(exercise, progress, minute)
    else return :no_order_found(Unplanned { minute, missed_blends })
  strokes = progress.strokes + plan
  end = timeline.end_of(strokes)
  overrun_minutes = timeline.overrun_minutes(exercise, strokes)
  first = plan.first() else return :done(Finished { minute, end, overrun_minutes, missed_blends })

  proof plan_rules.first_is_safe(exercise, progress.strokes, minute, plan)
  shown = FirstStep {
    minute,
    step: exercise.steps[first.step].name,
    start: first.start,
    belongs_under: unless_empty(work_over(exercise, progress, first.step)),
    check_first: to_check(exercise, progress, first),
    end,
    overrun_minutes,
    missed_blends,
  }

  if first.start == minute { :paint(shown) } else { :wait(shown) }
}

spec fn FirstStep.is_first_of(self, plan: Plan) -> Bool {
  plan.steps.size > 0
    and @step == plan.steps[0].step
    and @start == plan.steps[0].start
    and @end == plan.end
    and @overrun_minutes == plan.overrun_minutes
    and @missed_blends == plan.missed_blends
}

// The instruction says just what the plan's own reply does.
pub proof fn agrees_with_the_plan(exercise: Exercise, progress: Progress, minute: Int) {
  claim if proposal(exercise, progress, minute) returns proposed
      and instruction(exercise, progress, minute) returns told {
    match told {
      :paint(it) => proposed is :planned(plan)
        and it.is_first_of(plan)
        and it.minute == minute
        and it.start == minute
      :wait(it) => proposed is :planned(plan)
        and it.is_first_of(plan)
        and it.minute == minute
        and it.start > minute
      :done(it) => proposed is :planned(plan)
        and plan.steps.is_empty()
        and it.minute == minute
        and it.end == plan.end
        and it.overrun_minutes == plan.overrun_minutes
        and it.missed_blends == plan.missed_blends
      :no_order_found(it) => proposed is :no_order_found(refusal)
        and it.minute == minute
        and it.missed_blends == refusal.missed_blends
    }
  }
}
