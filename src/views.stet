// What the replies say about a painting, with the teacher's names in place of positions.
import json { Json }
import ./advice
import ./bleeds { Bleed, has_wanted_ends, is_real }
import ./exercise { Exercise, StepId }
import ./lookahead
import ./planner
import ./progress { Progress }
import ./timeline
import ./wet { Run, Stroke, is_run_from, is_wet_path }

// The two steps' colors run into each other along `path`, which lists areas.
pub data BleedView is Json { steps: List<Text>, colors: List<Text>, path: List<Text> }

// It names the steps and colors at the path's two ends, and the areas along it in order.
spec fn BleedView.shows(self, exercise: Exercise, path: [Stroke]) -> Bool {
  path.size > 0
    and (every stroke in path { stroke.step < exercise.steps.size })
    and @steps.size == 2
    and @colors.size == 2
    and @steps[0] == exercise.steps[path[0].step].name
    and @steps[1] == exercise.steps[path[path.size - 1].step].name
    and @colors[0] == exercise.steps[path[0].step].color
    and @colors[1] == exercise.steps[path[path.size - 1].step].color
    and identical(@path, path.map(stroke => Text(exercise.steps[stroke.step].area)).deduped())
}

pub fn BleedView.new(exercise: Exercise, bleed: Bleed) -> BleedView {
  claim result.shows(exercise, bleed.path)

  ends = [bleed.path[0].step, bleed.path[bleed.path.size - 1].step]
  var path = bleed.path.map(stroke => Text(exercise.steps[stroke.step].area))
  path.dedup()  // Two coats on one area are one place.
  BleedView {
    steps: names(exercise, ends),
    colors: ends.map(step => Text(exercise.steps[step].color)),
    path,
  }
}

fn names(exercise: Exercise, steps: [StepId]) -> List<Text> {
  steps.map(step => Text(exercise.steps[step].name))
}

pub fn blend_names(exercise: Exercise, blends: [(StepId, StepId)]) -> List<List<Text>> {
  blends.map(((first, second)) => names(exercise, [first, second]))
}

// What happens as one step is painted.
pub data StrokeView is Json {
  step: Text,
  start: Int,
  end: Int,
  dry: Int,
  reaches: List<Text>,  // The wet areas that the step's color reaches, starting with its own.
  bleeds: List<BleedView>,
}

spec fn StrokeView.shows(self, exercise: Exercise, stroke: Stroke) -> Bool {
  stroke.step < exercise.steps.size
    and @step == exercise.steps[stroke.step].name
    and @start == stroke.start
    and @end == stroke.end
    and @dry == stroke.dry
}

// `found` has the bleeds of all the strokes.
fn StrokeView.new(
  exercise: Exercise,
  strokes: [Stroke],
  found: [Bleed],
  stroke: Stroke,
) -> StrokeView {
  claim result.shows(exercise, stroke)
  claim every area in result.reaches { runs_into(exercise, strokes, stroke, area) }
  claim every view in result.bleeds {
    any bleed in found {
      bleed.minute == stroke.start and view.shows(exercise, bleed.path)
    }
  }

  claim every bleed in found {
    if bleed.minute == stroke.start {
      any view in result.bleeds { view.shows(exercise, bleed.path) }
    }
  }

  StrokeView {
    step: exercise.steps[stroke.step].name,
    start: stroke.start,
    end: stroke.end,
    dry: stroke.dry,
    reaches: areas_reached(exercise, strokes, stroke),
    bleeds: found
      .filter(bleed => bleed.minute == stroke.start)
      .map(bleed => BleedView(exercise, bleed)),
  }
}

pub data Forecast is Json {
  steps: List<StrokeView>,
  missed_blends: List<List<Text>>,
  end: Int,
  dry: Int,
  overrun_minutes: Int,
}

// Some step lists a bleed between the steps with these two names.
spec fn Forecast.warns_of(self, one: Str, other: Str) -> Bool {
  any shown in @steps {
    any bleed in shown.bleeds {
      bleed.steps.size == 2
        and ((bleed.steps[0] == one and bleed.steps[1] == other)
          or (bleed.steps[0] == other and bleed.steps[1] == one))
    }
  }
}

// Follows the wet connections at each of these strokes, which are in order of time.
pub fn Forecast.new(exercise: Exercise, strokes: [Stroke]) -> Forecast {
  claim result.steps.size == strokes.size
  claim every at, stroke in strokes { result.steps[at].shows(exercise, stroke) }
  claim result.end == timeline.end_of(strokes) and result.dry == timeline.all_dry_at(strokes)
  claim result.overrun_minutes == max(result.end - exercise.class_minutes, 0)

  // A color is never said to have passed through a dry area.
  claim every at, stroke in strokes {
    every area in result.steps[at].reaches { runs_into(exercise, strokes, stroke, area) }
  }

  // A bleed that's listed under a step is wet all the way as that step begins.
  claim every shown in result.steps {
    every view in shown.bleeds {
      any bleed: Bleed {
        is_real(exercise, strokes, bleed)
          and bleed.minute == shown.start
          and view.shows(exercise, bleed.path)
      }
    }
  }

  // No two colors meet unintended, in any minute or by any path, without a warning.
  claim every minute: Int {
    every path: List<Stroke> {
      if is_wet_path(exercise, strokes, minute, path) and not has_wanted_ends(exercise, path) {
        result.warns_of(
          exercise.steps[path[0].step].name,
          exercise.steps[path[path.size - 1].step].name,
        )
      }
    }
  }

  found = bleeds.all_bleeds(exercise, strokes)
  end = timeline.end_of(strokes)
  Forecast {
    steps: strokes.map(stroke => StrokeView(exercise, strokes, found, stroke)),
    missed_blends: blend_names(exercise, timeline.missed_blends(exercise, strokes, end)),
    end,
    dry: timeline.all_dry_at(strokes),
    overrun_minutes: timeline.overrun_minutes(exercise, strokes),
  }
}

// As `stroke` is laid down, a wet path leads from it to this area.
spec fn runs_into(exercise: Exercise, strokes: [Stroke], stroke: Stroke, area: Str) -> Bool {
  any run: Run {
    is_run_from(exercise, strokes, stroke, run)
      and run.to.step < exercise.steps.size
      and exercise.steps[run.to.step].area == area
  }
}

fn areas_reached(exercise: Exercise, strokes: [Stroke], stroke: Stroke) -> List<Text> {
  claim every area in result { runs_into(exercise, strokes, stroke, area) }

  var areas = List<Text>()
  for run in wet.runs_from(exercise, strokes, stroke) {
    invariant every area in areas { runs_into(exercise, strokes, stroke, area) }

    areas.push_unique(exercise.steps[run.to.step].area)
  }

  areas
}

pub data SafeStep is Json { step: Text, misses_a_blend: Bool }
pub data WaitingStep is Json { step: Text, safe_at: Int, bleed: BleedView }
pub data LaterStep is Json { step: Text, after: Text }
pub data OpenBlendView is Json { step: Text, into: Text, start_by: Int }

// Each step that's left is in one of `safe`, `wait` and `later`.
pub data Advice is Json {
  minute: Int,
  safe: List<SafeStep>,
  wait: List<WaitingStep>,
  later: List<LaterStep>,
  open_blends: List<OpenBlendView>,
  missed_blends: List<List<Text>>,
}

pub fn Advice.new(exercise: Exercise, progress: Progress, minute: Int) -> Advice {
  var safe = List<StepId>(), wait = List<WaitingStep>(), later = List<LaterStep>()
  for id in progress.remaining(exercise) {
    step = exercise.steps[id].name
    stroke = Stroke.starting(exercise, id, minute)
    match advice.judge(exercise, progress, stroke) {
      :safe => safe.push(id)
      :bleeds(bleed) => wait.push(WaitingStep {
        step,
        safe_at: advice.clean_from(exercise, progress, id, minute),
        bleed: BleedView(exercise, bleed),
      })
      :too_early(under) => later.push(LaterStep { step, after: exercise.steps[under].name })
    }
  }

  costly = lookahead.costly_steps(exercise, progress, minute, safe)
  Advice {
    minute,
    safe: safe.map(id => SafeStep {
      step: exercise.steps[id].name,
      misses_a_blend: costly.has(id),
    }),
    wait,
    later,
    open_blends: advice.open_blends(exercise, progress, minute).map(blend => OpenBlendView {
      step: exercise.steps[blend.step].name,
      into: exercise.steps[blend.wet.step].name,
      start_by: blend.wet.dry - 1,
    }),
    missed_blends: blend_names(
      exercise,
      timeline.missed_blends(exercise, progress.strokes, minute),
    ),
  }
}

pub data PlannedStep is Json {
  step: Text,
  wait_minutes: Int,  // How long to do nothing, before this step.
  start: Int,
  end: Int,
  dry: Int,
  blends_into: List<Text>,
}

pub data Plan is Json { steps: List<PlannedStep>, end: Int, dry: Int, overrun_minutes: Int }
pub data NoOrder is Json { blends: List<List<Text>> }

pub type ProposalView = planned(Plan) | no_order_found(NoOrder)
pub ProposalView is Json { tag = :member("status") }

// Plans what's left, from `minute` on. The totals count what's already painted too.
pub fn proposal(exercise: Exercise, progress: Progress, minute: Int) -> ProposalView {
  plan = match planner.propose(exercise, progress, minute) {
    :planned(plan) => plan
    :no_order(blends) => return :no_order_found(NoOrder { blends: blend_names(exercise, blends) })
  }

  strokes = progress.strokes + plan
  var steps = List<PlannedStep>()
  for stroke in plan {
    partners = strokes.filter(other => {
      other.is_wet_at(stroke.start) and exercise.must_blend(other.step, stroke.step)
    })

    steps.push(PlannedStep {
      step: exercise.steps[stroke.step].name,
      wait_minutes: stroke.start - (steps.last()?.end else minute),
      start: stroke.start,
      end: stroke.end,
      dry: stroke.dry,
      blends_into: names(exercise, partners.map(partner => partner.step)),
    })
  }

  :planned(Plan {
    steps,
    end: timeline.end_of(strokes),
    dry: timeline.all_dry_at(strokes),
    overrun_minutes: timeline.overrun_minutes(exercise, strokes),
  })
}
