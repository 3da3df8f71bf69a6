// What the replies say about a painting, with the teacher's names in place of positions.
import json { Json }
import ./bleeds { Bleed }
import ./exercise { Exercise, StepId }
import ./timeline
import ./wet { Stroke }

// The two steps' colors run into each other along `path`, which lists areas.
pub data BleedView is Json { steps: List<Text>, colors: List<Text>, path: List<Text> }

pub fn BleedView.new(exercise: Exercise, bleed: Bleed) -> BleedView {
  ends = [bleed.path[0].step, bleed.path[bleed.path.size - 1].step]
  var path = bleed.path.map(stroke => Text(exercise.steps[stroke.step].area))
  path.dedup()  // Two coats on one area are one place.
  BleedView {
    steps: names(exercise, ends),
    colors: ends.map(step => Text(exercise.steps[step].color)),
    path,
  }
}

fn names(exercise: Exercise, steps: [StepId]) -> List<Text> {
  steps.map(step => Text(exercise.steps[step].name))
}

pub fn blend_names(exercise: Exercise, blends: [(StepId, StepId)]) -> List<List<Text>> {
  blends.map(((first, second)) => names(exercise, [first, second]))
}

// What happens as one step is painted.
pub data StrokeView is Json {
  step: Text,
  start: Int,
  end: Int,
  dry: Int,
  reaches: List<Text>,  // The wet areas that the step's color reaches, starting with its own.
  bleeds: List<BleedView>,
}

pub data Forecast is Json {
  steps: List<StrokeView>,
  missed_blends: List<List<Text>>,
  end: Int,
  dry: Int,
  overrun_minutes: Int,
}

// Follows the wet connections at each of these strokes, which are in order of time.
pub fn Forecast.new(exercise: Exercise, strokes: [Stroke]) -> Forecast {
  found = bleeds.all_bleeds(exercise, strokes)
  end = timeline.end_of(strokes)
  Forecast {
    steps: strokes.map(stroke => StrokeView {
      step: exercise.steps[stroke.step].name,
      start: stroke.start,
      end: stroke.end,
      dry: stroke.dry,
      reaches: areas_reached(exercise, strokes, stroke),
      bleeds: found
        .filter(bleed => bleed.minute == stroke.start)
        .map(bleed => BleedView(exercise, bleed)),
    }),
    missed_blends: blend_names(exercise, timeline.missed_blends(exercise, strokes, end)),
    end,
    dry: timeline.all_dry_at(strokes),
    overrun_minutes: timeline.overrun_minutes(exercise, strokes),
  }
}

fn areas_reached(exercise: Exercise, strokes: [Stroke], stroke: Stroke) -> List<Text> {
  var areas = List<Text>()
  for run in wet.runs_from(exercise, strokes, stroke) {
    areas.push_unique(exercise.steps[run.to.step].area)
  }

  areas
}
