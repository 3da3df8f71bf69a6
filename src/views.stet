// What the replies say about a painting, with the teacher's names in place of positions.
import json { Json }
import ./advice
import ./bleeds { Bleed }
import ./exercise { Exercise, StepId }
import ./lookahead
import ./planner
import ./progress { Progress }
import ./timeline
import ./wet { Stroke }

// The two steps' colors run into each other along `path`, which lists areas.
pub data BleedView is Json { steps: List<Text>, colors: List<Text>, path: List<Text> }

pub fn BleedView.new(exercise: Exercise, bleed: Bleed) -> BleedView {
  ends = [bleed.path[0].step, bleed.path[bleed.path.size - 1].step]
  var path = bleed.path.map(stroke => Text(exercise.steps[stroke.step].area))
  path.dedup()  // Two coats on one area are one place.
  BleedView {
    steps: names(exercise, ends),
    colors: ends.map(step => Text(exercise.steps[step].color)),
    path,
  }
}

fn names(exercise: Exercise, steps: [StepId]) -> List<Text> {
  steps.map(step => Text(exercise.steps[step].name))
}

pub fn blend_names(exercise: Exercise, blends: [(StepId, StepId)]) -> List<List<Text>> {
  blends.map(((first, second)) => names(exercise, [first, second]))
}

// What happens as one step is painted.
pub data StrokeView is Json {
  step: Text,
  start: Int,
  end: Int,
  dry: Int,
  reaches: List<Text>,  // The wet areas that the step's color reaches, starting with its own.
  bleeds: List<BleedView>,
}

pub data Forecast is Json {
  steps: List<StrokeView>,
  missed_blends: List<List<Text>>,
  end: Int,
  dry: Int,
  overrun_minutes: Int,
}

// Follows the wet connections at each of these strokes, which are in order of time.
pub fn Forecast.new(exercise: Exercise, strokes: [Stroke]) -> Forecast {
  found = bleeds.all_bleeds(exercise, strokes)
  end = timeline.end_of(strokes)
  Forecast {
    steps: strokes.map(stroke => StrokeView {
      step: exercise.steps[stroke.step].name,
      start: stroke.start,
      end: stroke.end,
      dry: stroke.dry,
      reaches: areas_reached(exercise, strokes, stroke),
      bleeds: found
        .filter(bleed => bleed.minute == stroke.start)
        .map(bleed => BleedView(exercise, bleed)),
    }),
    missed_blends: blend_names(exercise, timeline.missed_blends(exercise, strokes, end)),
    end,
    dry: timeline.all_dry_at(strokes),
    overrun_minutes: timeline.overrun_minutes(exercise, strokes),
  }
}

fn areas_reached(exercise: Exercise, strokes: [Stroke], stroke: Stroke) -> List<Text> {
  var areas = List<Text>()
  for run in wet.runs_from(exercise, strokes, stroke) {
    areas.push_unique(exercise.steps[run.to.step].area)
  }

  areas
}

pub data SafeStep is Json { step: Text, misses_a_blend: Bool }
pub data WaitingStep is Json { step: Text, safe_at: Int, bleed: BleedView }
pub data LaterStep is Json { step: Text, after: Text }
pub data OpenBlendView is Json { step: Text, into: Text, start_by: Int }

// Each step that's left is in one of `safe`, `wait` and `later`.
pub data Advice is Json {
  minute: Int,
  safe: List<SafeStep>,
  wait: List<WaitingStep>,
  later: List<LaterStep>,
  open_blends: List<OpenBlendView>,
  missed_blends: List<List<Text>>,
}

pub fn Advice.new(exercise: Exercise, progress: Progress, minute: Int) -> Advice {
  var safe = List<StepId>(), wait = List<WaitingStep>(), later = List<LaterStep>()
  for id in progress.remaining(exercise) {
    step = exercise.steps[id].name
    stroke = Stroke.starting(exercise, id, minute)
    match advice.judge(exercise, progress, stroke) {
      :safe => safe.push(id)
      :bleeds(bleed) => wait.push(WaitingStep {
        step,
        safe_at: advice.clean_from(exercise, progress, id, minute),
        bleed: BleedView(exercise, bleed),
      })
      :too_early(under) => later.push(LaterStep { step, after: exercise.steps[under].name })
    }
  }

  costly = lookahead.costly_steps(exercise, progress, minute, safe)
  Advice {
    minute,
    safe: safe.map(id => SafeStep {
      step: exercise.steps[id].name,
      misses_a_blend: costly.has(id),
    }),
    wait,
    later,
    open_blends: advice.open_blends(exercise, progress, minute).map(blend => OpenBlendView {
      step: exercise.steps[blend.step].name,
      into: exercise.steps[blend.wet.step].name,
      start_by: blend.wet.dry - 1,
    }),
    missed_blends: blend_names(
      exercise,
      timeline.missed_blends(exercise, progress.strokes, minute),
    ),
  }
}

pub data PlannedStep is Json {
  step: Text,
  wait_minutes: Int,  // How long to do nothing, before this step.
  start: Int,
  end: Int,
  dry: Int,
  blends_into: List<Text>,
}

pub data Plan is Json { steps: List<PlannedStep>, end: Int, dry: Int, overrun_minutes: Int }
pub data NoOrder is Json { blends: List<List<Text>> }

pub type ProposalView = planned(Plan) | no_order_found(NoOrder)
pub ProposalView is Json { tag = :member("status") }

// Plans what's left, from `minute` on. The totals count what's already painted too.
pub fn proposal(exercise: Exercise, progress: Progress, minute: Int) -> ProposalView {
  plan = match planner.propose(exercise, progress, minute) {
    :planned(plan) => plan
    :no_order(blends) => return :no_order_found(NoOrder { blends: blend_names(exercise, blends) })
  }

  strokes = progress.strokes + plan
  var steps = List<PlannedStep>()
  for stroke in plan {
    partners = strokes.filter(other => {
      other.is_wet_at(stroke.start) and exercise.must_blend(other.step, stroke.step)
    })

    steps.push(PlannedStep {
      step: exercise.steps[stroke.step].name,
      wait_minutes: stroke.start - (steps.last()?.end else minute),
      start: stroke.start,
      end: stroke.end,
      dry: stroke.dry,
      blends_into: names(exercise, partners.map(partner => partner.step)),
    })
  }

  :planned(Plan {
    steps,
    end: timeline.end_of(strokes),
    dry: timeline.all_dry_at(strokes),
    overrun_minutes: timeline.overrun_minutes(exercise, strokes),
  })
}
