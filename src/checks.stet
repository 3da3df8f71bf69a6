// What a student finds by touching the paper, and when a step is then taken to be dry.
import json { Json }
import ./description { StepId }

// How long paint that's found wet is taken to stay so, at least. It's a guess.
const minutes_after_wet = 3

pub type Found = wet | dry
pub Found is Json

pub data Check { step: StepId, minute: Int, found: Found }

// Paint never gets wet again, so it can't be wet at or after a minute at which it was dry.
pub fn Check.contradicts(self, other: Check) -> Bool {
  @step == other.step and match (@found, other.found) {
    (:wet, :dry) => @minute >= other.minute
    (:dry, :wet) => other.minute >= @minute
    else => false
  }
}

// The step hasn't been found dry by this minute. And either the `usual` dry minute hasn't come, or
// the step was found wet less than three minutes before, or at any time since.
pub spec fn is_taken_as_wet(checks: [Check], step: StepId, usual: Int, minute: Int) -> Bool {
  (every check in checks {
    if check.step == step and check.found == :dry { minute < check.minute }
  })
    and (minute < usual or any check in checks {
      check.step == step and check.found == :wet and minute < check.minute + 3
    })
}

// The minute from which `step` is taken to be dry. Without checks, it's the `usual` one.
pub fn dry_minute(checks: [Check], step: StepId, usual: Int) -> Int {
  claim every minute: Int {
    (minute < result) == is_taken_as_wet(checks, step, usual, minute)
  }

  var dry = usual
  if minutes_found(checks, step, :wet).max() is some(last_wet) {
    dry = max(dry, last_wet + minutes_after_wet)
  }

  if minutes_found(checks, step, :dry).min() is some(first_dry) { dry = min(dry, first_dry) }
  dry
}

fn minutes_found(checks: [Check], step: StepId, found: Found) -> List<Int> {
  checks.filter(check => check.step == step and check.found == found).map(check => check.minute)
}
