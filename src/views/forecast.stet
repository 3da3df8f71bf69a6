// The forecast, of the teacher's order or of a painting: where each step's color runs.
import format { Flat }
import json { Json }
import ../bleeds { Bleed, has_wanted_ends, is_real }
import ../exercise { Exercise }
import ../timeline
import ../wet { Run, Stroke, is_run_from, is_wet_path }
import ./names { NamedBlend, BleedView, blend_names }
import ./totals { Totals }

// What happens as one step is painted.
pub data StrokeView is Json {
  step: Text,
  start: Int,
  end: Int,
  dry: Int,
  reaches: List<Text>,  // The wet areas that the step's color reaches, starting with its own.
  bleeds: List<BleedView>,
}

spec fn StrokeView.shows(self, exercise: Exercise, stroke: Stroke) -> Bool {
  stroke.step < exercise.steps.size
    and @step == exercise.steps[stroke.step].name
    and @start == stroke.start
    and @end == stroke.end
    and @dry == stroke.dry
}

// `found` has the bleeds of all the strokes.
fn StrokeView.new(
  exercise: Exercise,
  strokes: [Stroke],
  found: [Bleed],
  stroke: Stroke,
) -> StrokeView {
  claim result.shows(exercise, stroke)
  claim every area in result.reaches { runs_into(exercise, strokes, stroke, area) }
  claim every view in result.bleeds {
    any bleed in found {
      bleed.minute == stroke.start and view.shows(exercise, bleed.path)
    }
  }

  claim every bleed in found {
    if bleed.minute == stroke.start {
      any view in result.bleeds { view.shows(exercise, bleed.path) }
    }
  }

  StrokeView {
    step: exercise.steps[stroke.step].name,
    start: stroke.start,
    end: stroke.end,
    dry: stroke.dry,
    reaches: areas_reached(exercise, strokes, stroke),
    bleeds: found
      .filter(bleed => bleed.minute == stroke.start)
      .map(bleed => BleedView(exercise, bleed)),
  }
}

pub data Forecast is Json {
  steps: List<StrokeView>,
  missed_blends: List<NamedBlend>,
  totals: Flat<Totals>,
}

// Some step lists a bleed between the steps with these two names.
spec fn Forecast.warns_of(self, one: Str, other: Str) -> Bool {
  any shown in @steps {
    any bleed in shown.bleeds {
      bleed.steps.size == 2
        and ((bleed.steps[0] == one and bleed.steps[1] == other)
          or (bleed.steps[0] == other and bleed.steps[1] == one))
    }
  }
}

// Follows the wet connections at each of these strokes, which are in order of time.
pub fn Forecast.new(exercise: Exercise, strokes: [Stroke]) -> Forecast {
  claim result.steps.size == strokes.size
  claim every at, stroke in strokes { result.steps[at].shows(exercise, stroke) }
  claim if strokes.is_empty() {
    result.totals.value == Totals { end: 0, dry: 0, overrun_minutes: 0 }
  } else {
    result.totals.value.are_of(exercise, strokes)
  }

  // A color is never said to have passed through a dry area.
  claim every at, stroke in strokes {
    every area in result.steps[at].reaches { runs_into(exercise, strokes, stroke, area) }
  }

  // A bleed that's listed under a step is wet all the way as that step begins.
  claim every shown in result.steps {
    every view in shown.bleeds {
      any bleed: Bleed {
        is_real(exercise, strokes, bleed)
          and bleed.minute == shown.start
          and view.shows(exercise, bleed.path)
      }
    }
  }

  // No two colors meet unintended, in any minute or by any path, without a warning.
  claim every minute: Int {
    every path: List<Stroke> {
      if is_wet_path(exercise, strokes, minute, path) and not has_wanted_ends(exercise, path) {
        result.warns_of(
          exercise.steps[path[0].step].name,
          exercise.steps[path[path.size - 1].step].name,
        )
      }
    }
  }

  found = bleeds.all_bleeds(exercise, strokes)
  totals = Totals(exercise, strokes)
  Forecast {
    steps: strokes.map(stroke => StrokeView(exercise, strokes, found, stroke)),
    missed_blends: blend_names(exercise, timeline.missed_blends(exercise, strokes, totals.end)),
    totals: Flat(totals),
  }
}

// As `stroke` is laid down, a wet path leads from it to this area.
spec fn runs_into(exercise: Exercise, strokes: [Stroke], stroke: Stroke, area: Str) -> Bool {
  any run: Run {
    is_run_from(exercise, strokes, stroke, run)
      and run.to.step < exercise.steps.size
      and exercise.steps[run.to.step].area == area
  }
}

fn areas_reached(exercise: Exercise, strokes: [Stroke], stroke: Stroke) -> List<Text> {
  claim every area in result { runs_into(exercise, strokes, stroke, area) }

  var areas = List<Text>()
  for run in wet.runs_from(exercise, strokes, stroke) {
    areas.push_unique(exercise.steps[run.to.step].area)
  }

  areas
}
