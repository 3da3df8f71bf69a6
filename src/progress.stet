// What one student has painted so far, and how they've found it drying. It's a record of what
// happened, so it takes a stroke that bled or skipped a layer, and refuses only what can't have
// happened.
import ./checks { Check, dry_minute, is_taken_as_wet }
import ./description { StepId }
import ./exercise { Exercise }
import ./wet { Stroke }

pub type Progress {
  pub readonly strokes: List<Stroke> = [],  // Each is dry when its checks say, if it has any.
  pub readonly checks: List<Check> = [],
}
  claim every stroke in @strokes { stroke.start < stroke.end <= stroke.dry }
  // No step is painted twice, and the strokes are in order, one at a time.
  claim every later in 0..@strokes.size {
    every earlier in 0..later {
      @strokes[earlier].step != @strokes[later].step
        and @strokes[earlier].end <= @strokes[later].start
    }
  }
  claim every check in @checks {
    any stroke in @strokes { stroke.step == check.step }
  }
  // Paint is never taken as dry in a minute when it was found wet, or as wet once it's found dry.
  claim every check in @checks {
    every stroke in @strokes {
      if stroke.step == check.step {
        stroke.end <= check.minute and (check.minute < stroke.dry) == (check.found == :wet)
      }
    }
  }

pub fn Progress.new() -> Progress { Progress {} }

pub fn Progress.has_painted(self, step: StepId) -> Bool {
  claim result == any stroke in @strokes { stroke.step == step }

  @strokes.any(stroke => stroke.step == step)
}

// The steps that are left, in the teacher's order.
pub fn Progress.remaining(self, exercise: Exercise) -> List<StepId> {
  claim every step: StepId {
    result.has(step) == (step < exercise.steps.size and not @has_painted(step))
  }

  exercise.step_ids().filter(step => not @has_painted(step))
}

pub fn Progress.has_found_dry(self, step: StepId) -> Bool {
  claim result == any check in @checks { check.step == step and check.found == :dry }

  @checks.any(check => check.step == step and check.found == :dry)
}

// The minute of the latest check, if there are any.
pub fn Progress.last_checked(self) -> Int? {
  claim if result is some(last) {
    (every check in @checks { check.minute <= last })
      and any check in @checks { check.minute == last }
  } else {
    @checks.is_empty()
  }

  @checks.map(check => check.minute).max()
}

pub type Conflict = already_painted | overlaps_another_step

// Strokes may be reported in any order, since a student may forget one.
pub fn Progress.record(edit self, stroke: Stroke) {
  require stroke.start < stroke.end <= stroke.dry

  // Only what can't have happened is refused, and a refusal changes nothing.
  claim succeeds == every other in old @strokes {
    other.step != stroke.step and (other.end <= stroke.start or stroke.end <= other.start)
  }

  claim if fails { @strokes == old @strokes }
  claim if succeeds {
    @strokes.has(stroke) and @strokes.size == (old @strokes).size + 1
  }

  claim every earlier in old @strokes { @strokes.has(earlier) }
  claim @checks == old @checks

  if @has_painted(stroke.step) { fail Conflict.already_painted }
  if @strokes.any(other => other.start < stroke.end and stroke.start < other.end) {
    fail Conflict.overlaps_another_step
  }

  at = @strokes.find_where(other => other.start > stroke.start) else @strokes.size
  @strokes.insert(at, stroke)
}

pub type Refusal = not_painted | before_its_end | contradicts_a_check

// Some minute would have the step wet, though it was dry then or before.
spec fn wets_again(checks: [Check], step: StepId) -> Bool {
  any wet in checks {
    wet.step == step and wet.found == :wet and any dry in checks {
      dry.step == step and dry.found == :dry and dry.minute <= wet.minute
    }
  }
}

// Checks too may come in any order, and may be repeated. Returns the step's dry minute.
pub fn Progress.record_check(edit self, exercise: Exercise, check: Check) -> Int {
  claim if not (old self).has_painted(check.step) {
    fails Refusal.not_painted
  } else if any stroke in old @strokes { stroke.step == check.step and check.minute < stroke.end } {
    fails Refusal.before_its_end
  } else if wets_again(old @checks + [check], check.step) {
    fails Refusal.contradicts_a_check
  } else {
    succeeds
  }

  claim if fails { self == old self }
  claim if succeeds { @checks == old @checks + [check] }

  // Only that step's dry minute moves, to where all of its checks put it.
  claim if succeeds {
    @strokes.size == (old @strokes).size and every at, before in old @strokes {
      if before.step == check.step {
        @strokes[at] == Stroke { ..before, dry: result } and every minute: Int {
          (minute < result) == is_taken_as_wet(
            @checks,
            check.step,
            before.end + exercise.drying_time(check.step),
            minute,
          )
        }
      } else {
        @strokes[at] == before
      }
    }
  }

  at = @strokes.find_where(stroke => stroke.step == check.step) else fail Refusal.not_painted
  end = @strokes[at].end
  if check.minute < end { fail Refusal.before_its_end }
  if @checks.any(other => check.contradicts(other)) { fail Refusal.contradicts_a_check }

  @checks.push(check)
  @strokes[at].dry = dry_minute(@checks, check.step, end + exercise.drying_time(check.step))
  @strokes[at].dry
}
