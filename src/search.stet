// Looks for the order that makes every blend and ends soonest.
import ./constraints { Constraints }
import ./exercise { StepId }
import ./schedule { Schedule }

// Of the best orders, this is the one that follows the teacher's for longest.
pub fn best_of_all(rules: Constraints) -> Schedule {
  var best = Schedule.of(rules, rules.remaining)
  try_completions(rules, Schedule(rules), edit best)
  best
}

fn try_completions(rules: Constraints, begun: Schedule, edit best: Schedule) {
  left = rules.remaining.filter(step => not begun.has(step))
  if (begun.lateness, begun.end + brush_minutes(rules, left)) >= best.cost() { return }
  if left.is_empty() { best = begun }

  for at, step in left {
    if left[..at].any(under => rules.layered.has(under, step)) { continue }
    var longer = copy begun
    longer.append(rules, step)
    try_completions(rules, longer, edit best)
  }
}

fn brush_minutes(rules: Constraints, steps: [StepId]) -> Int {
  steps.sum(step => rules.jobs[step].minutes)
}
