// Which of the safe steps would cost a student a blend, however they went on afterward.
import ./advice
import ./bleeds { first_bleed }
import ./constraints { Constraints }
import ./exercise { Exercise, StepId }
import ./plan_rules { is_sound }
import ./planner
import ./progress { Progress }
import ./search
import ./timeline
import ./wet { Stroke }

// What the searches for one answer may do between them, as counted by `Schedule.work`.
const work_limit = 120_000_000
const work_per_check = 2000  // About what it takes to copy the rules and look for a bleed.

// Some sound order for all that's left paints `step` at this very minute.
pub spec fn keeps_every_blend(
  exercise: Exercise,
  done: [Stroke],
  minute: Int,
  step: StepId,
) -> Bool {
  any order: List<Stroke> {
    is_sound(exercise, done, minute, order) and order.has(Stroke.starting(exercise, step, minute))
  }
}

// Those of the `safe` steps that miss a blend if they're painted at this minute. If there's a plan,
// a step is cleared only by a whole order that begins with it and passes the plan's own check.
pub fn costly_steps(
  exercise: Exercise,
  progress: Progress,
  minute: Int,
  safe: [StepId],
) -> List<StepId> {
  require every stroke in progress.strokes { stroke.end <= minute }
  claim if planner.propose(exercise, progress, minute) is :planned(_) {
    every step in safe {
      result.has(step) or keeps_every_blend(exercise, progress.strokes, minute, step)
    }
  }

  // Following the plan is never warned against.
  claim if planner.propose(exercise, progress, minute) is :planned(proposed) {
    every stroke in proposed {
      if stroke.start == minute { not result.has(stroke.step) }
    }
  }

  :planned(plan) = planner.propose(exercise, progress, minute) else {
    // Some blend may be lost whatever is painted, so a step is only blamed for those it outlasts.
    return safe.filter(step => {
      advice.outlasts_a_blend(exercise, progress, Stroke.starting(exercise, step, minute))
    })
  }

  var costly = List<StepId>()
  for step in safe {
    first = Stroke.starting(exercise, step, minute)
    if plan.has(first) { continue }
    order = order_beginning_with(exercise, progress, plan, first, work_limit / safe.size) else {
      costly.push(step)
      continue
    }

    if not plan_rules.passes(exercise, progress.strokes, minute, order) {
      panic("the search proposed an order that breaks a rule")
    }
  }

  costly
}

// Only the blends that are open after `first` need a search. Once those are made and everything
// has dried, the other steps can be painted just as in the plan, only later.
fn order_beginning_with(
  exercise: Exercise,
  progress: Progress,
  plan: [Stroke],
  first: Stroke,
  work: Int,
) -> List<Stroke>? {
  if advice.outlasts_a_blend(exercise, progress, first) { return none }

  var after = copy progress
  after.record(first) catch _ { panic("a safe step is unpainted, and begins after the last") }
  rest = plan.filter(stroke => stroke.step != first.step)
  needed = needed_for_open_blends(exercise, after, first.end, rest.map(stroke => stroke.step))
  rules = Constraints.for_steps(exercise, after, first.end, needed)

  // With few steps left, every order is tried, and the share of work only limits the second search.
  var work_left = work, unlimited = Int.max_value()
  urgent = try if plan.size > search.max_for_full_search {
    usable_strokes(exercise, rules, edit work_left)
  } else {
    usable_strokes(exercise, rules, edit unlimited)
      else clean_strokes(exercise, after, rules.loosened(exercise, after), edit work_left)
  }

  delay = timeline.all_dry_at(after.strokes + urgent) - first.start
  others = rest
    .filter(stroke => not needed.has(stroke.step))
    .map(stroke => Stroke.starting(exercise, stroke.step, stroke.start + delay))
  [first] + urgent + others
}

fn usable_strokes(exercise: Exercise, rules: Constraints, edit work_left: Int) -> List<Stroke>? {
  schedule = try search.usable_order(rules, edit work_left)
  schedule.order.map(step => Stroke.starting(exercise, step, schedule.starts[step]))
}

// Finds the orders that the planner's caution rules out, from `loose` rules that may let one bleed.
// A bleed's path only closes if some pair on it is never wet together, so it tries each pair.
fn clean_strokes(
  exercise: Exercise,
  progress: Progress,
  loose: Constraints,
  edit work_left: Int,
) -> List<Stroke>? {
  if work_left < 0 { return none }
  order = try usable_strokes(exercise, loose, edit work_left)
  strokes = (copy progress.strokes) + order
  work_left -= work_per_check + order.size * strokes.size * strokes.size
  bleed = order
      .filter_map(stroke => first_bleed(exercise, strokes, stroke))
      .min_by(bleed => bleed.path.size)
    else return order

  for later in order.filter(stroke => bleed.path.has(stroke)) {
    for earlier in bleed.path.filter(stroke => stroke.start < later.start) {
      if exercise.must_blend(earlier.step, later.step) { continue }
      tighter = loose.keeping_apart(earlier, later.step)

      // allow(may-not-terminate): each call uses up some of the work that's left.
      if clean_strokes(exercise, progress, tighter, edit work_left) is some(found) { return found }
    }
  }

  none
}

// Those of `steps` that an open blend waits for, with all that they blend with or lie over in turn.
fn needed_for_open_blends(
  exercise: Exercise,
  progress: Progress,
  minute: Int,
  steps: [StepId],
) -> List<StepId> {
  var needed = Set.of(advice.open_blends(exercise, progress, minute).map(blend => blend.step))
  var frontier = needed.keys()
  while frontier.pop() is some(step) {
    for other in steps {
      if (exercise.must_blend(other, step) or exercise.must_precede(other, step))
          and not needed.has(other) {
        needed.add(other)
        frontier.push(other)
      }
    }
  }

  steps.filter(step => needed.has(step))
}
