import ./description { Area, Description }
import ./samples { boat, hill, lake, seascape, shore, sky }

fn jobs_after(described: Description, starts: [(StepId, Int)], minute: Int) -> List<Job> {
  exercise = Exercise(described)
  var progress = Progress()
  for (step, start) in starts { progress.record(Stroke.starting(exercise, step, start)) }
  Constraints(exercise, progress, minute).jobs
}

test "steps that touch are partners if they blend, and are otherwise kept apart" {
  jobs = jobs_after(shore(blends: [["sky", "hill"]]), [], 0)
  expect jobs[hill].partners == [sky] and jobs[hill].apart == [lake]
  expect jobs[sky].apart.is_empty() and jobs[boat].apart.is_empty()
}

test "steps are kept apart if a blend with each would join them" {
  chained = shore(blends: [["sky", "hill"], ["hill", "lake"]])
  expect jobs_after(chained, [], 0)[sky].apart == [lake]

  // Once the hill has dried, it joins nothing.
  expect jobs_after(chained, [(hill, 0)], 15)[sky].apart.is_empty()
}

test "wet paint holds its neighbors back, and hurries its partners" {
  described = shore(blends: [["sky", "hill"]])
  jobs = jobs_after(described, [(hill, 0)], 5)
  expect jobs[lake].earliest == 15 and jobs[boat].earliest == 5
  expect jobs[sky].earliest == 5 and jobs[sky].latest == 14
  expect jobs_after(described, [(hill, 0)], 15)[sky].latest is none
}

test "two steps don't bridge wet areas that the student should have kept apart" {
  var described = shore()
  described.areas[boat] = Area { name: "boat", touches: ["lake"] }
  described.blends = [["sky", "hill", "lake"], ["hill", "lake", "boat"]]
  jobs = jobs_after(described, [(sky, 0), (boat, 5)], 10)
  expect jobs[hill].earliest == 15 and jobs[lake].earliest == 15
}

test "loose rules keep two steps apart only if they'd be sure to bleed" {
  chained = Exercise(shore(blends: [["sky", "hill"], ["hill", "lake"]]))
  cautious = Constraints(chained, Progress(), 0)
  expect cautious.loosened(chained, Progress()) == cautious

  tangled = Exercise(seascape())
  rules = Constraints(tangled, Progress(), 0)
  expect rules.jobs[sky].apart.size == 1
  expect rules.loosened(tangled, Progress()).jobs[sky].apart.is_empty()
}
