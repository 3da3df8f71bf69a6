// What `next` says about each step that's left. marks.tests has `misses_a_blend`.
import keys { KeyChecks }
import server/scenarios
import ../description { Description }
import ../samples { dusk, lake, shore, sky }
import ./school {
  all_but_the_hill, check_first, marks, report, report_all, server_keys, starts, steps_with,
  student_painting, touch, with_server,
}

with scenarios
with Keys, KeyChecks = server_keys()

test "a student learns what's safe, what has to wait and why, and which blend is drying" {
  with_server(() => {
    var described = shore(blends: [["sky", "hill"]])
    described.steps[3].layer = 2
    (ann, painting) = student_painting(described)
    expect ann.get("{painting}/next").int_at("safe.size") == 3

    _ = report(ann, painting, "sky", 0)
    expect ann.get("{painting}/next?minute=16").json_at("safe")
      == `[{"step":"hill","misses_a_blend":false,"belongs_under":[],"check_first":[]},{"step":"lake","misses_a_blend":true,"belongs_under":[],"check_first":[]}]`

    _ = report(ann, painting, "lake", 5)
    next = ann.get("{painting}/next")
    expect next.int_at("minute") == 10 and next.int_at("safe.size") == 0
    expect next.text_at("wait.0.step") == "hill" and next.int_at("wait.0.safe_at") == 20
    expect next.json_at("wait.0.bleed.path") == `["hill","lake"]`
    expect next.json_at("later") == `[{"step":"boat","after":"hill"}]`
    expect next.json_at("open_blends") == `[{"step":"hill","into":"sky","start_by":19}]`

    late = ann.get("{painting}/next?minute=20")
    expect late.text_at("safe.0.step") == "hill"
    expect late.json_at("missed_blends") == `[["sky","hill"]]`
    expect ann.get("{painting}/next?minute=9").text_at("field") == "minute"
  })
}

test "open blends are listed most urgent first, and one that's missed no longer costs a mark" {
  with_server(() => {
    var described = shore(blends: [["sky", "hill", "lake"]])
    described.steps[lake].drying_minutes = 4
    (ann, painting) = student_painting(described)
    report_all(ann, painting, [("sky", 0), ("lake", 5)])
    expect ann.get("{painting}/next?minute=10").json_at("open_blends")
      == `[{"step":"hill","into":"lake","start_by":13},{"step":"hill","into":"sky","start_by":19}]`
    expect marks(ann, painting, 10) == "hill false, boat true"

    expect ann.get("{painting}/next?minute=14").json_at("open_blends")
      == `[{"step":"hill","into":"sky","start_by":19}]`
    expect marks(ann, painting, 14) == "hill false, boat false"
    expect ann.get("{painting}/now?minute=14").body
      == `{"status":"paint","minute":14,"step":"hill","start":14,"check_first":["lake"],"end":24,"overrun_minutes":0,"missed_blends":[["lake","hill"]]}`
  })
}

// ## Steps that belong under what's painted

test "a skipped step keeps its place, and names the later coat that it would cover, wet or dry" {
  with_server(() => {
    (ann, painting) = student_painting(dusk())
    _ = report(ann, painting, "clouds", 0)
    next = ann.get("{painting}/next?minute=3")
    expect steps_with(next, "safe", "belongs_under") == "boat []"
      and steps_with(next, "wait", "belongs_under") == `wash ["clouds"], hill []`
    expect next.int_at("wait.0.safe_at") == 8 and next.int_at("wait.1.safe_at") == 8
    expect next.json_at("later") == `[{"step":"birds","after":"wash"}]`

    expect steps_with(ann.get("{painting}/next?minute=8"), "safe", "belongs_under")
      == `wash ["clouds"], hill [], boat []`
    plan = ann.get("{painting}/plan?minute=8")
    expect starts(plan) == "wash 8, hill 23, boat 28, birds 38"
    expect steps_with(plan, "steps", "belongs_under")
      == `wash ["clouds"], hill [], boat [], birds []`
  })
}

test "`belongs_under` names higher layers, in the teacher's order, until they're taken back" {
  with_server(() => {
    (ann, painting) = student_painting(dusk())
    report_all(ann, painting, [("birds", 0), ("clouds", 5)])
    (next, plan) = ("{painting}/next?minute=13", "{painting}/plan?minute=13")
    expect steps_with(ann.get(next), "safe", "belongs_under")
      == `wash ["clouds","birds"], hill ["birds"], boat ["birds"]`
    expect starts(ann.get(plan)) == "wash 13, boat 18, hill 28"
    expect steps_with(ann.get(plan), "steps", "belongs_under")
      == `wash ["clouds","birds"], boat ["birds"], hill ["birds"]`

    _ = ann.delete("{painting}/strokes?step=birds")
    expect steps_with(ann.get(next), "safe", "belongs_under") == `wash ["clouds"], hill [], boat []`

    _ = ann.delete("{painting}/strokes?step=clouds")
    expect steps_with(ann.get(next), "safe", "belongs_under") == "wash [], hill [], boat []"
    for path in [plan, "/exercises/1/plan"] {
      reply = ann.get(path)
      expect [0, 1, 2, 3, 4].all(at => reply.json_at("steps.{at}.belongs_under") == "[]")
    }
  })
}

test "a step may both blend into a later coat and belong under it" {
  with_server(() => {
    (ann, painting) = student_painting(Description { ..dusk(), blends: [["wash", "clouds"]] })
    _ = report(ann, painting, "clouds", 0)
    expect ann.get("{painting}/next?minute=3").json_at("safe.0")
      == `{"step":"wash","misses_a_blend":false,"belongs_under":["clouds"],"check_first":[]}`

    plan = ann.get("{painting}/plan?minute=3")
    expect starts(plan).starts_with("wash 3, ")
    expect plan.json_at("steps.0.blends_into") == `["clouds"]`
    expect plan.json_at("steps.0.belongs_under") == `["clouds"]`
  })
}

// ## What to touch

test "`check_first` names a safe step's neighbors, until each has been found dry" {
  with_server(() => {
    (ann, painting) = all_but_the_hill()
    expect check_first(ann, painting, 20) == `hill ["sky","lake"]`
    _ = touch(ann, painting, "lake", "dry", 20)
    _ = touch(ann, painting, "sky", "wet", 20)
    expect check_first(ann, painting, 23) == `hill ["sky"]`
    _ = touch(ann, painting, "sky", "dry", 22)
    expect check_first(ann, painting, 22) == "hill []"
  })
}

test "paint that's found dry early needn't be touched again" {
  with_server(() => {
    (ann, painting) = student_painting(shore())
    _ = report(ann, painting, "sky", 0)
    for (found, minute) in [("wet", 6), ("dry", 8)] {
      _ = touch(ann, painting, "sky", found, minute)
    }

    expect check_first(ann, painting, 8) == "hill [], lake [], boat []"
  })
}

test "`check_first` names what touches the wet paint that a safe step blends into" {
  with_server(() => {
    (ann, painting) = student_painting(shore(blends: [["hill", "lake"]]))
    report_all(ann, painting, [("sky", 0), ("hill", 20)])
    expect check_first(ann, painting, 25) == `lake ["sky"], boat []`

    _ = touch(ann, painting, "sky", "wet", 25)
    next = ann.get("{painting}/next")
    expect next.text_at("wait.0.step") == "lake" and next.int_at("wait.0.safe_at") == 28
  })
}

test "`check_first` names a coat on the step's own area, and goes by the teacher's order" {
  with_server(() => {
    (ann, painting) = student_painting(dusk())
    report_all(ann, painting, [("hill", 0), ("wash", 15)])
    expect check_first(ann, painting, 30) == `clouds ["wash","hill"], boat []`
  })
}

test "a step is to be touched first even if it dries at once and may mix with the next" {
  with_server(() => {
    var described = shore(blends: [["sky", "hill"]])
    described.steps[sky].drying_minutes = 0
    (ann, painting) = student_painting(described)
    _ = report(ann, painting, "sky", 0)
    expect ann.get("{painting}/now").body
      == `{"status":"paint","minute":5,"step":"hill","start":5,"check_first":["sky"],"end":25,"overrun_minutes":0,"missed_blends":[["sky","hill"]]}`
  })
}
