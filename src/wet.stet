// Where wet paint runs. Every time here is a whole number of minutes since the class began.
import ./description { StepId }
import ./exercise { Exercise }

// A step as it's painted. The brush is at work from `start` to `end`, and the paint is wet from
// `start` to `dry`. Neither range includes its last minute.
pub data Stroke { step: StepId, start: Int, end: Int, dry: Int }

pub fn Stroke.new(exercise: Exercise, step: StepId, start: Int, end: Int) -> Stroke {
  claim result.step == step and result.start == start and result.end == end
  claim result.dry == end + exercise.drying_time(step)

  Stroke { step, start, end, dry: end + exercise.drying_time(step) }
}

// A stroke that takes as long as the teacher says.
pub fn Stroke.starting(exercise: Exercise, step: StepId, start: Int) -> Stroke {
  claim result.step == step and result.start == start and takes_its_time(exercise, result)

  Stroke(exercise, step, start, start + exercise.steps[step].minutes)
}

// The stroke takes as long to paint as the teacher says, and as long to dry as the room does.
pub spec fn takes_its_time(exercise: Exercise, stroke: Stroke) -> Bool {
  stroke.step < exercise.steps.size
    and stroke.end == stroke.start + exercise.steps[stroke.step].minutes
    and stroke.dry == stroke.end + exercise.drying_time(stroke.step)
}

pub fn Stroke.is_wet_at(self, minute: Int) -> Bool { @start <= minute < @dry }

// Color can run along `path` at this minute: all of it is wet, and each stroke touches the next.
pub spec fn is_wet_path(
  exercise: Exercise,
  strokes: [Stroke],
  minute: Int,
  path: [Stroke],
) -> Bool {
  path.size > 0
    and (every stroke in path { strokes.has(stroke) and stroke.start <= minute < stroke.dry })
    and every at in 1..path.size { exercise.touch(path[at - 1].step, path[at].step) }
}

// A stroke that a color reaches, and the way there, including both ends.
pub data Run { to: Stroke, path: List<Stroke> }

pub spec fn is_run_from(exercise: Exercise, strokes: [Stroke], source: Stroke, run: Run) -> Bool {
  is_wet_path(exercise, strokes, source.start, run.path)
    and run.path[0] == source
    and run.path[run.path.size - 1] == run.to
}

pub spec fn reaches(runs: [Run], stroke: Stroke) -> Bool {
  any run in runs { run.to == stroke }
}

// Follows `source`'s color as it's laid down, to each stroke that it reaches, by a shortest path.
// The first run is to `source` itself. Together they're its puddle, in which all the colors meet.
pub fn runs_from(exercise: Exercise, strokes: [Stroke], source: Stroke) -> List<Run> {
  require strokes.has(source) and source.start < source.dry

  // Color never passes through a dry area.
  claim every run in result { is_run_from(exercise, strokes, source, run) }

  // It stops nowhere else.
  claim reaches(result, source)
  claim is_whole_puddle(exercise, strokes, source.start, result)

  var runs: List<Run> = [Run { to: source, path: [source] }]
  var unreached = strokes.filter(stroke => stroke.is_wet_at(source.start) and stroke != source)
  var followed = 0
  while followed < runs.size {
    invariant every stroke in unreached { strokes.has(stroke) and stroke.is_wet_at(source.start) }
    invariant every stroke in strokes {
      if stroke.is_wet_at(source.start) { unreached.has(stroke) or reaches(runs, stroke) }
    }

    // Whatever touches a run that has been followed is reached, so in the end the puddle is whole.
    invariant every at in 0..followed {
      every stroke in unreached { not exercise.touch(runs[at].to.step, stroke.step) }
    }

    run = copy runs[followed]
    extend_run(exercise, run, unreached, edit runs)
    unreached.retain(stroke => not exercise.touch(run.to.step, stroke.step))
    followed += 1
  }

  runs
}

// Adds a run to each of `candidates` that touches the end of `run`.
fn extend_run(exercise: Exercise, run: Run, candidates: [Stroke], edit runs: List<Run>) {
  claim runs.size >= (old runs).size
    and every at in 0..(old runs).size { runs[at] == (old runs)[at] }
  claim every at in (old runs).size..runs.size {
    candidates.has(runs[at].to)
      and exercise.touch(run.to.step, runs[at].to.step)
      and runs[at].path == run.path + [runs[at].to]
  }

  claim every stroke in candidates {
    if exercise.touch(run.to.step, stroke.step) { reaches(runs, stroke) }
  }

  for stroke in candidates {
    if exercise.touch(run.to.step, stroke.step) {
      runs.push(Run { to: stroke, path: run.path + [stroke] })
    }
  }
}

pub spec fn is_whole_puddle(
  exercise: Exercise,
  strokes: [Stroke],
  minute: Int,
  runs: [Run],
) -> Bool {
  every run in runs {
    every stroke in strokes {
      if stroke.start <= minute < stroke.dry and exercise.touch(run.to.step, stroke.step) {
        reaches(runs, stroke)
      }
    }
  }
}
