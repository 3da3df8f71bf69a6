// What one student has painted so far. It's a record of what happened, so it takes a stroke that
// bled or skipped a layer, and refuses only what can't have happened.
import ./exercise { Exercise, StepId }
import ./wet { Stroke }

pub type Progress { pub readonly strokes: List<Stroke> = [] }
  claim every stroke in @strokes { stroke.start < stroke.end <= stroke.dry }
  // No step is painted twice, and the strokes are in order, one at a time.
  claim every later in 0..@strokes.size {
    every earlier in 0..later {
      @strokes[earlier].step != @strokes[later].step
        and @strokes[earlier].end <= @strokes[later].start
    }
  }

pub fn Progress.new() -> Progress { Progress {} }

pub fn Progress.has_painted(self, step: StepId) -> Bool {
  claim result == any stroke in @strokes { stroke.step == step }

  @strokes.any(stroke => stroke.step == step)
}

// The steps that are left, in the teacher's order.
pub fn Progress.remaining(self, exercise: Exercise) -> List<StepId> {
  claim every step: StepId {
    result.has(step) == (step < exercise.steps.size and not @has_painted(step))
  }

  exercise.step_ids().filter(step => not @has_painted(step))
}

pub type Conflict = already_painted | overlaps_another_step

// Strokes may be reported in any order, since a student may forget one.
pub fn Progress.record(edit self, stroke: Stroke) {
  require stroke.start < stroke.end <= stroke.dry

  // Only what can't have happened is refused, and a refusal changes nothing.
  claim succeeds == every other in old @strokes {
    other.step != stroke.step and (other.end <= stroke.start or stroke.end <= other.start)
  }

  claim if fails { @strokes == old @strokes }
  claim if succeeds {
    @strokes.has(stroke) and @strokes.size == (old @strokes).size + 1
  }

  claim every earlier in old @strokes { @strokes.has(earlier) }

  if @has_painted(stroke.step) { fail Conflict.already_painted }
  if @strokes.any(other => other.start < stroke.end and stroke.start < other.end) {
    fail Conflict.overlaps_another_step
  }

  at = @strokes.find_where(other => other.start > stroke.start) else @strokes.size
  @strokes.insert(at, stroke)
}
