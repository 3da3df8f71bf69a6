// Gives each step of an order its earliest start. That isn't always the first free minute: a step
// is held back if it would otherwise dry before its partner in a blend can be painted.
import ./constraints { Constraints }
import ./description { StepId, max_steps }
import ./exercise { Exercise }
import ./wet { Stroke }

const unplaced = max_steps  // A position after every real one.

pub type Schedule {
  pub readonly order: List<StepId> = [],
  pub readonly starts: [Int; max_steps] = [0; max_steps],  // By StepId, as the next two are.
  positions: [Int; max_steps] = [unplaced; max_steps],
  is_late: [Bool; max_steps] = [false; max_steps],

  pub readonly end: Int,
  pub readonly lateness: Int = 0,  // The minutes by which blends are missed. A usable order has 0.
  pub readonly work: Int = 0,      // How many steps were looked at, as a measure of the time taken.
}

pub fn Schedule.new(rules: Constraints) -> Schedule { Schedule { end: rules.minute } }

pub fn Schedule.of(rules: Constraints, order: [StepId]) -> Schedule {
  var schedule = Schedule(rules)
  schedule.order.reserve(order.size)
  for step in order { schedule.append(rules, step) }
  schedule
}

// Lower is better. Making the blends comes before finishing early.
pub fn Schedule.cost(self) -> (Int, Int) { (@lateness, @end) }

// Of two orders that cost the same, the better one follows the teacher's for longer.
pub fn Schedule.is_better_than(self, other: Schedule) -> Bool {
  @cost() < other.cost() or (@cost() == other.cost() and @order < other.order)
}

pub fn Schedule.has(self, step: StepId) -> Bool { @positions[step] != unplaced }

pub fn Schedule.strokes(self, exercise: Exercise) -> List<Stroke> {
  @order.map(step => Stroke.starting(exercise, step, @starts[step]))
}

// Paints `step` next. If its blends can't be made, it's still added, and the lateness grows.
pub inline fn Schedule.append(edit self, rules: Constraints, step: StepId) {
  job = rules.jobs[step]
  @positions[step] = @order.size
  @order.push(step)
  start = @earliest_start(rules, step, @end)
  @starts[step] = start
  @end = start + job.minutes

  if job.latest is some(latest) and start > latest { @lateness += start - latest }
  if not job.partners.is_empty() { @meet_partners(rules, step) }
}

// Makes the newest step's blends with those before it, or else counts it as late.
fn Schedule.meet_partners(edit self, rules: Constraints, step: StepId) {
  var late_by = 0
  for partner in rules.jobs[step].partners {
    if @has(partner) {
      late_by = max(late_by, @start_to_meet(rules, partner, step) - @starts[partner])
    }
  }

  if late_by == 0 { return }
  starts_before = @starts
  if not @hold_back_partners(rules) {
    @starts = starts_before
    @is_late[step] = true
    @lateness += late_by
  }
}

// The first minute from `free_at` on at which all that `step` has to stay apart from is dry.
fn Schedule.earliest_start(edit self, rules: Constraints, step: StepId, free_at: Int) -> Int {
  job = rules.jobs[step]
  position = @positions[step]
  var start = max(job.earliest, free_at)
  for other in job.apart {
    if @positions[other] < position {
      start = max(start, @starts[other] + rules.jobs[other].wet_minutes)
    }
  }

  @work += 1 + job.apart.size + job.partners.size
  start
}

// The earliest start that leaves `partner` still wet when `step` begins.
fn Schedule.start_to_meet(self, rules: Constraints, partner: StepId, step: StepId) -> Int {
  @starts[step] - rules.jobs[partner].wet_minutes + 1
}

// Delays earlier steps until every blend is made. Returns false if that would delay the newest step
// too, since its partners would then chase it forever, or would miss a blend with what's painted.
fn Schedule.hold_back_partners(edit self, rules: Constraints) -> Bool {
  newest = @order.size - 1
  while @delay_dry_partners(rules) is some(first_moved) {
    var free_at = rules.minute  // The first that moved is already clear of the step before it.
    for position in first_moved..=newest {
      step = @order[position]
      start = max(@starts[step], @earliest_start(rules, step, free_at))
      if position == newest and start > @starts[step] { return false }
      if rules.jobs[step].latest is some(latest) and start > latest { return false }
      @starts[step] = start
      free_at = start + rules.jobs[step].minutes
    }
  }

  true
}

// Delays each step that would dry before a later partner begins, and returns the first's position.
fn Schedule.delay_dry_partners(edit self, rules: Constraints) -> Int? {
  var first_moved = unplaced
  for position in reverse 0..@order.size {
    step = @order[position]
    if @is_late[step] { continue }
    for partner in rules.jobs[step].partners {
      needed = @start_to_meet(rules, partner, step)
      if @positions[partner] < position and @starts[partner] < needed {
        @starts[partner] = needed
        first_moved = min(first_moved, @positions[partner])
      }
    }

    @work += 1 + rules.jobs[step].partners.size
  }

  if first_moved == unplaced { none } else { first_moved }
}
