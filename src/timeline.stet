// Questions about a whole painting, whose strokes are given in order of time.
import ./exercise { Exercise, StepId }
import ./wet { Stroke }

// The exercise painted just as the teacher wrote it, with only the teacher's own pauses.
pub fn as_written(exercise: Exercise) -> List<Stroke> {
  var strokes = List<Stroke>()
  for step in exercise.step_ids() {
    start = end_of(strokes) + exercise.steps[step].wait_minutes
    strokes.push(Stroke.starting(exercise, step, start))
  }

  strokes
}

// When the last stroke is finished.
pub fn end_of(strokes: [Stroke]) -> Int { strokes.map(stroke => stroke.end).max() else 0 }

pub fn all_dry_at(strokes: [Stroke]) -> Int { strokes.map(stroke => stroke.dry).max() else 0 }

// How much longer the class would have to be for every stroke to be finished in it.
pub fn overrun_minutes(exercise: Exercise, strokes: [Stroke]) -> Int {
  claim result >= 0 and every stroke in strokes { stroke.end <= exercise.class_minutes + result }
  claim result == 0 or any stroke in strokes { stroke.end == exercise.class_minutes + result }

  max(end_of(strokes) - exercise.class_minutes, 0)
}

// The blends that can no longer be made at this minute, because one step dried before the other
// began. The step that dried comes first.
pub fn missed_blends(exercise: Exercise, strokes: [Stroke], minute: Int) -> List<(StepId, StepId)> {
  var missed = List<(StepId, StepId)>()
  for first in strokes {
    for second in exercise.step_ids() {
      if not exercise.must_blend(first.step, second) { continue }
      start = strokes.first_where(stroke => stroke.step == second)?.start else minute
      if first.dry <= start { missed.push((first.step, second)) }
    }
  }

  missed
}
