// Looks for an order that makes every blend: the one that ends soonest, or just any.
// strategy.stet says when each search runs.
import random
import ./constraints { Constraints }
import ./description { StepId }
import ./schedule { Schedule }

// With more steps than this, there are too many orders to try them all.
pub const max_for_full_search = 8

// How long annealing goes on, as counted by `Schedule.work`. It isn't a time, so that the
// same question always gets the same answer.
const work_for_annealing = 60_000_000
const max_moves_per_step = 10_000
const work_per_copy = 50  // About what it takes to copy a Schedule.

const no_deadline = Int.max_value()

pub fn best_order(rules: Constraints) -> Schedule {
  if rules.remaining.size <= max_for_full_search { return best_of_all(rules) }
  best_by_annealing(rules)
}

fn best_of_all(rules: Constraints) -> Schedule {
  as_listed = Schedule.of(rules, rules.remaining)
  var unlimited = Int.max_value()
  better_order(rules, as_listed, edit unlimited) else as_listed
}

// Tries every order of a few steps, and returns the best if it's better than `rival`. It counts its
// work, but doesn't stop for it.
pub fn better_order(rules: Constraints, rival: Schedule, edit work_left: Int) -> Schedule? {
  var best = copy rival
  try_completions(rules, Schedule(rules), edit best, edit work_left)
  if best.is_better_than(rival) { best } else { none }
}

fn try_completions(rules: Constraints, begun: Schedule, edit best: Schedule, edit work_left: Int) {
  left = rules.remaining.filter(step => not begun.has(step))
  least_cost = (begun.lateness, begun.end + brush_minutes(rules, left))
  if least_cost > best.cost() or (least_cost == best.cost() and begun.order >= best.order) {
    return
  }

  if left.is_empty() { best = begun }

  for step in ready_steps(rules, begun) {
    longer = extended(rules, begun, step, edit work_left)

    // allow(may-not-terminate): each call places one more of at most `max_for_full_search` steps.
    try_completions(rules, longer, edit best, edit work_left)
  }
}

// Keeps adding whichever step can start soonest, but finishes a blend that has been begun first.
fn soonest_first(rules: Constraints) -> Schedule {
  var schedule = Schedule(rules)
  while ready_steps(rules, schedule).min_by(step => rank(rules, schedule, step)) is some(next) {
    schedule.append(rules, next)
  }

  schedule
}

fn rank(rules: Constraints, begun: Schedule, step: StepId) -> (Int, Bool, Int) {
  job = rules.jobs[step]
  is_awaited = job.latest is not none or job.partners.any(partner => begun.has(partner))
  var longer = copy begun
  longer.append(rules, step)
  (longer.lateness, not is_awaited, longer.starts[step])
}

// Starts from the better of the teacher's order and `soonest_first`, and keeps moving a few steps
// at random. A move that makes things slightly worse is kept too, at first, so that the search can
// leave a dead end.
fn best_by_annealing(rules: Constraints) -> Schedule {
  count = rules.remaining.size
  brush = brush_minutes(rules, rules.remaining)
  most_tolerance = rules.remaining.sum(step => rules.jobs[step].wet_minutes).ceil_div(2 * count)
  least_work_per_move = work_for_annealing / (max_moves_per_step * count)

  var rng = random.new(0), work_left = work_for_annealing
  var current = Schedule.of(rules, rules.remaining)
  greedy = soonest_first(rules)
  if greedy.cost() < current.cost() { current = greedy }
  var best = current
  while work_left > 0 and best.cost() > (0, rules.minute + brush) {
    moved = Schedule.of(rules, with_random_move(rules, current.order, edit rng))
    tolerance = rng.below(most_tolerance * work_left / work_for_annealing + 2)
    work_left -= max(moved.work, least_work_per_move)
    if moved.cost() < best.cost() { best = moved }
    if is_acceptable(moved, current, tolerance) { current = moved }
  }

  best
}

// Until every blend is made, nothing else counts. After that, none is given up.
fn is_acceptable(moved: Schedule, current: Schedule, tolerance: Int) -> Bool {
  if current.lateness > 0 { return moved.lateness <= current.lateness + tolerance }
  moved.lateness == 0 and moved.end <= current.end + tolerance
}

// Moves a run of steps earlier or later, but never past one that it lies over or under. A run of
// several lets the steps of a blend move together.
fn with_random_move(rules: Constraints, order: [StepId], edit rng: random.Rng) -> List<StepId> {
  from = rng.below(order.size)
  size = if rng.chance(0.5) { 1 } else { rng.between(1, min(order.size - from, 8)) }
  blocks = rules.layered.paired_with(order[from..from + size])

  var lowest = from, highest = from
  while lowest > 0 and not blocks[order[lowest - 1]] { lowest -= 1 }
  while highest + size < order.size and not blocks[order[highest + size]] { highest += 1 }
  to = rng.between(lowest, highest)

  var moved = copy order
  if to < from {
    moved[to..from + size].rotate_right(size)
  } else {
    moved[from..to + size].rotate_left(size)
  }

  moved
}

// Any order that makes every blend, however late it ends. If there's one, it's found unless the
// work runs out first.
pub fn usable_order(rules: Constraints, edit work_left: Int) -> Schedule? {
  as_listed = Schedule.of(rules, rules.remaining)
  work_left -= as_listed.work
  if as_listed.lateness == 0 { return as_listed }
  usable_completion(rules, Schedule(rules), edit work_left)
}

fn usable_completion(rules: Constraints, begun: Schedule, edit work_left: Int) -> Schedule? {
  left = rules.remaining.filter(step => not begun.has(step))
  if left.is_empty() { return begun }
  work_left -= left.size * left.size  // Finding the ready steps compares each two.

  // A step that would be late if it came next would be late after any others too.
  for step in left.filter(step => deadline(rules, begun, step) != no_deadline) {
    if work_left < 0 or extended(rules, begun, step, edit work_left).lateness > 0 { return none }
  }

  for step in ready_steps(rules, begun).sorted_by(step => deadline(rules, begun, step)) {
    if work_left < 0 { return none }
    longer = extended(rules, begun, step, edit work_left)

    // allow(may-not-terminate): each call places one more of the steps that are left.
    if usable_completion(rules, longer, edit work_left) is some(found) { return found }
  }

  none
}

fn extended(rules: Constraints, begun: Schedule, step: StepId, edit work_left: Int) -> Schedule {
  var longer = copy begun
  longer.append(rules, step)
  work_left -= work_per_copy + longer.work - begun.work
  longer
}

// The last start at which `step` makes its blends, if no earlier step is held back for it.
fn deadline(rules: Constraints, begun: Schedule, step: StepId) -> Int {
  job = rules.jobs[step]
  var last = job.latest else no_deadline
  for partner in job.partners {
    if begun.has(partner) {
      last = min(last, begun.starts[partner] + rules.jobs[partner].wet_minutes - 1)
    }
  }

  last
}

// The steps that could come next without skipping a layer, in the order of `rules.remaining`.
fn ready_steps(rules: Constraints, begun: Schedule) -> List<StepId> {
  left = rules.remaining.filter(step => not begun.has(step))
  left.filter(step => not left.any(under => under < step and rules.layered.has(under, step)))
}

fn brush_minutes(rules: Constraints, steps: [StepId]) -> Int {
  steps.sum(step => rules.jobs[step].minutes)
}
