// Proposes an order for the steps that are left: the plan that the student is keeping to, or else a
// new one. The search isn't trusted: its answer has to pass the check in plan_rules.stet.
import ./exercise { Exercise }
import ./keeping { is_following, is_promised, plan_to_keep }
import ./plan_rules { is_sound }
import ./progress { Progress }
import ./strategy { Proposal, afresh }
import ./timeline
import ./wet { Stroke }

pub fn propose(exercise: Exercise, progress: Progress, minute: Int) -> Proposal {
  require every stroke in progress.strokes { stroke.end <= minute }
  claim if result is :planned(plan) { is_sound(exercise, progress.strokes, minute, plan) }
  claim if result is :no_order(blends, closest) {
    is_sound(exercise.setting_aside(blends), progress.strokes, minute, closest)
  }

  // The exercise's own plan is the `original`, and counts as promised. Whoever follows a promised
  // plan is given another, so however often they ask, they never get a later end than it has.
  claim if progress == Progress() and minute == 0 { result == afresh(exercise, Progress(), 0) }
  claim if afresh(exercise, Progress(), 0) returns :planned(original) {
    every followed: List<Stroke> {
      if is_promised(exercise, original, followed)
          and is_following(followed, progress.strokes, minute) {
        result is :planned(rest)
          and is_promised(exercise, original, progress.strokes + rest)
          and every stroke in progress.strokes + rest { stroke.end <= timeline.end_of(original) }
      }
    }
  }

  // With no strokes there are no checks either, so the search is the one for the original.
  prove if progress.strokes.is_empty() {
    progress.checks.first() is none and progress == Progress()
  }

  proposal = if plan_to_keep(exercise, progress, minute) is some(whole) {
    Proposal.planned(copy whole[progress.strokes.size..])
  } else {
    afresh(exercise, progress, minute)
  }

  passes = match proposal {
    :planned(plan) => plan_rules.passes(exercise, progress.strokes, minute, plan)
    :no_order(blends, closest) =>
      plan_rules.passes(exercise.setting_aside(blends), progress.strokes, minute, closest)
  }

  if not passes { panic("the search proposed an order that breaks a rule") }
  proposal
}
