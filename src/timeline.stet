// Questions about a whole painting, whose strokes are given in order of time.
import ./description { StepId }
import ./exercise { Exercise }
import ./wet { Stroke, takes_its_time }

// The strokes are the teacher's first steps, each begun after the last one and its own pause.
pub spec fn follows_teacher(exercise: Exercise, strokes: [Stroke]) -> Bool {
  every at, stroke in strokes {
    stroke.step == at
      and takes_its_time(exercise, stroke)
      and stroke.start
        == (if at == 0 { 0 } else { strokes[at - 1].end }) + exercise.steps[at].wait_minutes
  }
}

// The exercise painted just as the teacher wrote it, with only the teacher's own pauses.
pub fn as_written(exercise: Exercise) -> List<Stroke> {
  claim result.size == exercise.steps.size and follows_teacher(exercise, result)

  var strokes = List<Stroke>()
  for step in exercise.step_ids() {
    start = end_of(strokes) + exercise.steps[step].wait_minutes
    strokes.push(Stroke.starting(exercise, step, start))
  }

  strokes
}

// When the last stroke is finished.
pub fn end_of(strokes: [Stroke]) -> Int {
  claim every stroke in strokes { stroke.end <= result }
  claim if strokes.is_empty() {
    result == 0
  } else {
    any stroke in strokes { stroke.end == result }
  }

  strokes.map(stroke => stroke.end).max() else 0
}

pub fn all_dry_at(strokes: [Stroke]) -> Int {
  claim every stroke in strokes { stroke.dry <= result }
  claim if strokes.is_empty() {
    result == 0
  } else {
    any stroke in strokes { stroke.dry == result }
  }

  strokes.map(stroke => stroke.dry).max() else 0
}

// How much longer the class would have to be for every stroke to be finished in it.
pub fn overrun_minutes(exercise: Exercise, strokes: [Stroke]) -> Int {
  claim result >= 0 and every stroke in strokes { stroke.end <= exercise.class_minutes + result }
  claim result == 0 or any stroke in strokes { stroke.end == exercise.class_minutes + result }

  max(end_of(strokes) - exercise.class_minutes, 0)
}

// `first` dried before `second` began. If that's still unpainted, it can't begin before `minute`.
pub spec fn is_too_late(strokes: [Stroke], minute: Int, first: Stroke, second: StepId) -> Bool {
  if any stroke in strokes { stroke.step == second } {
    every stroke in strokes {
      if stroke.step == second { first.dry <= stroke.start }
    }
  } else {
    first.dry <= minute
  }
}

// The blends that can no longer be made at this minute, because one step dried before the other
// began. The step that dried comes first.
pub fn missed_blends(exercise: Exercise, strokes: [Stroke], minute: Int) -> List<(StepId, StepId)> {
  claim every first in strokes {
    every second: StepId {
      if second < exercise.steps.size
          and exercise.must_blend(first.step, second)
          and is_too_late(strokes, minute, first, second) {
        result.has((first.step, second))
      }
    }
  }

  var missed = List<(StepId, StepId)>()
  for first in strokes {
    for second in exercise.step_ids() {
      if not exercise.must_blend(first.step, second) { continue }
      start = strokes.first_where(stroke => stroke.step == second)?.start else minute
      if first.dry <= start { missed.push((first.step, second)) }
    }
  }

  missed
}
