// A table of pairs of steps, such as those that touch or those that are kept apart.
import ./description { StepId, max_steps }

// A set of pairs of steps, in which (a, b) is the same pair as (b, a).
pub type Pairs { cells: [[Bool; max_steps]; max_steps] }

pub fn Pairs.new() -> Pairs { Pairs { cells: [[false; max_steps]; max_steps] } }

pub fn Pairs.has(self, a: StepId, b: StepId) -> Bool { @cells[min(a, b)][max(a, b)] }

pub fn Pairs.add(edit self, a: StepId, b: StepId) {
  claim every x: StepId {
    every y: StepId {
      @has(x, y) == ((old self).has(x, y) or (x == a and y == b) or (x == b and y == a))
    }
  }

  @cells[a][b] = true
  @cells[b][a] = true  // So a row has all that its step is paired with.
}

pub fn Pairs.add_each_two(edit self, steps: [StepId]) {
  claim every a: StepId {
    every b: StepId {
      if a != b {
        @has(a, b) == ((old self).has(a, b) or (steps.has(a) and steps.has(b)))
      }
    }
  }

  for at, step in steps {
    for place, other in steps[..at] {
      invariant every a: StepId {
        every b: StepId {
          if a != b {
            @has(a, b)
              == ((old self).has(a, b)
                or (steps[..at].has(a) and steps[..at].has(b))
                or (a == step and steps[..place].has(b))
                or (b == step and steps[..place].has(a)))
          }
        }
      }

      @add(step, other)
    }
  }
}

// By StepId, whether a step is in a pair with any of these.
pub fn Pairs.paired_with(self, steps: [StepId]) -> [Bool; max_steps] {
  var paired = [false; max_steps]
  for step in steps {
    for other in 0..max_steps { paired[other] |= @cells[step][other] }
  }

  paired
}
