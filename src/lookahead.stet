// Which of the safe steps would cost a student a blend, however they went on afterward.
import ./constraints { Constraints }
import ./description { StepId }
import ./exercise { Exercise }
import ./groups
import ./plan_rules { is_sound }
import ./planner
import ./progress { Progress }
import ./strategy
import ./timeline
import ./wet { Stroke }

// Some sound order for all that's left paints `step` at this very minute.
pub spec fn keeps_every_blend(
  exercise: Exercise,
  done: [Stroke],
  minute: Int,
  step: StepId,
) -> Bool {
  any order: List<Stroke> {
    is_sound(exercise, done, minute, order) and order.has(Stroke.starting(exercise, step, minute))
  }
}

// The steps to mark `misses_a_blend`, and the blends that were set aside if there's no plan.
pub data Marks { costly: List<StepId>, blends_in_the_way: List<(StepId, StepId)>? }

// With no plan, every step would be costly. So the marks then guard just the other blends.
pub fn Marks.new(exercise: Exercise, progress: Progress, minute: Int, safe: [StepId]) -> Marks {
  match planner.propose(exercise, progress, minute) {
    :planned(plan) => Marks {
      costly: costly_steps(exercise, progress, minute, plan, safe),
      blends_in_the_way: none,
    }
    :no_order(blends, closest) => Marks {
      costly: costly_steps(exercise.setting_aside(blends), progress, minute, closest, safe),
      blends_in_the_way: blends,
    }
  }
}

// Those of the `safe` steps that miss a blend if they're painted at this minute. A step is cleared
// only by a whole order that begins with it and passes the plan's own check. `known_order` is a
// sound order to go by: the plan, or with no plan, the closest that was found.
fn costly_steps(
  exercise: Exercise,
  progress: Progress,
  minute: Int,
  known_order: [Stroke],
  safe: [StepId],
) -> List<StepId> {
  require every stroke in progress.strokes { stroke.end <= minute }
  proved require is_sound(exercise, progress.strokes, minute, known_order)
  claim every step in safe {
    result.has(step) or keeps_every_blend(exercise, progress.strokes, minute, step)
  }

  // Following that order is never warned against.
  claim every stroke in known_order {
    if stroke.start == minute { not result.has(stroke.step) }
  }

  var costly = List<StepId>()
  for step in safe {
    first = Stroke.starting(exercise, step, minute)
    if known_order.has(first) { continue }
    order = order_beginning_with(exercise, progress, known_order, first, safe.size) else {
      costly.push(step)
      continue
    }

    if not plan_rules.passes(exercise, progress.strokes, minute, order) {
      panic("the search proposed an order that breaks a rule")
    }
  }

  costly
}

// Only the blends that are open after `first` need a search. Once those are made and everything
// has dried, the other steps can be painted just as in `known_order`, only later.
fn order_beginning_with(
  exercise: Exercise,
  progress: Progress,
  known_order: [Stroke],
  first: Stroke,
  mark_count: Int,
) -> List<Stroke>? {
  // The search begins when `first` ends, and lets off any blend that has dried by then. So it
  // wouldn't notice one that dries while `first` is being painted.
  if outlasts_a_blend(exercise, progress, first) { return none }

  var after = copy progress
  after.record(first) catch _ { panic("a safe step is unpainted, and begins after the last") }
  rest = known_order.filter(stroke => stroke.step != first.step)
  needed =
    groups.needed_for_open_blends(exercise, after, first.end, rest.map(stroke => stroke.step))
  rules = Constraints.for_steps(exercise, after, first.end, needed)
  schedule = try strategy.schedule_for_mark(exercise, after, rules, known_order.size, mark_count)

  urgent = schedule.strokes(exercise)
  delay = timeline.all_dry_at(after.strokes + urgent) - first.start
  others = rest
    .filter(stroke => not needed.has(stroke.step))
    .map(stroke => Stroke.starting(exercise, stroke.step, stroke.start + delay))
  [first] + urgent + others
}

// Whether a blend that could still be made will have dried by the time that `stroke` is finished.
fn outlasts_a_blend(exercise: Exercise, progress: Progress, stroke: Stroke) -> Bool {
  missed_before = timeline.missed_blends(exercise, progress.strokes, stroke.start)
  missed_after = timeline.missed_blends(exercise, progress.strokes + [stroke], stroke.end)
  missed_after.size > missed_before.size
}
