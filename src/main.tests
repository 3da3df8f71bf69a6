import json
import keys { KeyChecks }
import random
import server/access_test { Customer }
import server/scenarios { Reply, TestClient, anonymous, kill, served_routes, start }
import server/test_db
import server/two_worlds
import ./description { Area, Description, Name, Step }
import ./exercise { Exercise }
import ./model { Painted }
import ./progress { Progress }
import ./samples {
  add_stars, boat, coat, dusk, hill, lake, progress_of, random_exercise, row_of_bands, seascape,
  shore, sky, tangled_exercise, working_bands,
}
import ./timeline
import ./views/forecast { Forecast }
import ./views/next { Advice }
import ./views/now { instruction }
import ./views/plan { proposal }
import ./scenes/school {
  add_account, add_exercise, admin, all_but_the_hill, check_first, expect_bad_field,
  expect_conflict, expect_dry, marks, post_painting, report, report_all, server_keys,
  start_painting, starts, steps_with, student_painting, touch, with_server,
}

with scenarios
with Keys, KeyChecks = server_keys()

test "a student learns what's safe, what has to wait and why, and which blend is drying" {
  with_server(() => {
    var described = shore(blends: [["sky", "hill"]])
    described.steps[3].layer = 2
    (ann, painting) = student_painting(described)
    expect ann.get("{painting}/next").int_at("safe.size") == 3

    _ = report(ann, painting, "sky", 0)
    expect ann.get("{painting}/next?minute=16").json_at("safe")
      == `[{"step":"hill","misses_a_blend":false,"belongs_under":[],"check_first":[]},{"step":"lake","misses_a_blend":true,"belongs_under":[],"check_first":[]}]`

    _ = report(ann, painting, "lake", 5)
    next = ann.get("{painting}/next")
    expect next.int_at("minute") == 10 and next.int_at("safe.size") == 0
    expect next.text_at("wait.0.step") == "hill" and next.int_at("wait.0.safe_at") == 20
    expect next.json_at("wait.0.bleed.path") == `["hill","lake"]`
    expect next.json_at("later") == `[{"step":"boat","after":"hill"}]`
    expect next.json_at("open_blends") == `[{"step":"hill","into":"sky","start_by":19}]`

    late = ann.get("{painting}/next?minute=20")
    expect late.text_at("safe.0.step") == "hill"
    expect late.json_at("missed_blends") == `[["sky","hill"]]`
    expect ann.get("{painting}/next?minute=9").text_at("field") == "minute"
  })
}

test "open blends are listed most urgent first, and one that's missed no longer costs a mark" {
  with_server(() => {
    var described = shore(blends: [["sky", "hill", "lake"]])
    described.steps[lake].drying_minutes = 4
    (ann, painting) = student_painting(described)
    report_all(ann, painting, [("sky", 0), ("lake", 5)])
    expect ann.get("{painting}/next?minute=10").json_at("open_blends")
      == `[{"step":"hill","into":"lake","start_by":13},{"step":"hill","into":"sky","start_by":19}]`
    expect marks(ann, painting, 10) == "hill false, boat true"

    expect ann.get("{painting}/next?minute=14").json_at("open_blends")
      == `[{"step":"hill","into":"sky","start_by":19}]`
    expect marks(ann, painting, 14) == "hill false, boat false"
    expect ann.get("{painting}/now?minute=14").body
      == `{"status":"paint","minute":14,"step":"hill","start":14,"check_first":["lake"],"end":24,"overrun_minutes":0,"missed_blends":[["lake","hill"]]}`
  })
}

test "a step misses a blend if it keeps the second half waiting until the first is dry" {
  with_server(() => {
    (ann, painting) = student_painting(shore(blends: [["sky", "hill"]]))
    _ = report(ann, painting, "sky", 0)
    expect marks(ann, painting, 5) == "hill false, lake true, boat false"
  })
}

test "a step misses no blend if it dries with a minute to spare" {
  with_server(() => {
    var described = shore(blends: [["sky", "hill"]])
    described.steps[lake].drying_minutes = 9
    (ann, painting) = student_painting(described)
    _ = report(ann, painting, "sky", 0)
    expect marks(ann, painting, 5) == "hill false, lake false, boat false"
    expect marks(ann, painting, 6) == "hill false, lake true, boat false"
  })
}

test "a step misses a blend that it begins while a neighbor has too long to dry" {
  with_server(() => {
    var described = shore(blends: [["sky", "hill"]])
    described.steps[lake].drying_minutes = 30
    (ann, painting) = student_painting(described)
    _ = report(ann, painting, "lake", 0)
    for minute in [5, 15] {
      expect marks(ann, painting, minute) == "sky true, boat false"
    }

    expect marks(ann, painting, 16) == "sky false, boat false"
  })
}

test "a step misses a blend that it begins before the coat under the second half" {
  with_server(() => {
    var described = shore(blends: [["sky", "hill"]])
    described.steps.insert(hill, Step { ..coat("hill", "ochre", 5, 10), name: "hill base" })
    (ann, painting) = student_painting(described)
    expect marks(ann, painting, 0) == "sky true, hill base false, lake false, boat false"
  })
}

test "without a plan, no step is blamed for the blend that's in the way" {
  with_server(() => {
    (ann, painting) = student_painting(shore(blends: [["sky", "hill"]]))
    report_all(ann, painting, [("sky", 0), ("lake", 5)])
    for minute in [10, 15] {
      expect ann.get("{painting}/plan?minute={minute}").text_at("status") == "no_order_found"
      next = ann.get("{painting}/next?minute={minute}")
      expect next.json_at("blends_in_the_way") == `[["sky","hill"]]`
      expect next.json_at("open_blends") == `[{"step":"hill","into":"sky","start_by":19}]`
      expect marks(ann, painting, minute) == "boat false"
    }

    expect marks(ann, painting, 20) == "hill false, boat false"
  })
}

test "of 99 safe steps, just the one that misses a blend is marked" {
  set_time_limit(120s)
  with_server(() => {
    var described = shore(blends: [["sky", "hill"]]), expected = "hill false, lake true, boat false"
    add_stars(edit described, 96)
    for at in 0..96 { expected.add(", star {at} false") }
    (ann, painting) = student_painting(described)
    _ = report(ann, painting, "sky", 0)
    expect marks(ann, painting, 5) == expected
  })
}

test "a plan fills the drying time, and says by how much it overruns the class" {
  with_server(() => {
    tess = add_account("tess", "teacher")
    plan =
      tess.get("/exercises/{add_exercise(tess, Description { ..shore(), class_minutes: 22 })}/plan")
    expect plan.text_at("status") == "planned"
    expect [0, 1, 2].map(at => plan.text_at("steps.{at}.step")) == ["sky", "lake", "boat"]
    expect plan.json_at("steps.3")
      == `{"step":"hill","wait_minutes":5,"start":20,"end":25,"dry":35,"blends_into":[],"belongs_under":[]}`
    expect plan.int_at("end") == 25 and plan.int_at("dry") == 35
    expect plan.int_at("overrun_minutes") == 3
  })
}

test "an exercise that fits the class as it's written isn't planned to overrun" {
  stars = each(0, 5)  // With five, there are too many steps to try every order.
  with_server(() => {
    tess = add_account("tess", "teacher")
    var described = seascape()
    add_stars(edit described, stars)
    path = "/exercises/{add_exercise(tess, described)}"
    forecast = tess.get("{path}/forecast")
    expect [0, 1, 2, 3].all(at => forecast.int_at("steps.{at}.bleeds.size") == 0)
    expect forecast.int_at("missed_blends.size") == 0 and forecast.int_at("end") == 20 + stars

    plan = tess.get("{path}/plan")
    expect plan.int_at("end") == 20 + stars and plan.int_at("overrun_minutes") == 0
  })
}

test "a blend that can't be made gets no plan, but its name" {
  with_server(() => {
    tess = add_account("tess", "teacher")
    var described = shore(blends: [["sky", "hill"]])
    for edit step in described.steps { step.drying_minutes = 0 }
    expect tess.get("/exercises/{add_exercise(tess, described)}/plan").body
      == `{"status":"no_order_found","blends":[["sky","hill"]]}`
  })
}

test "a student's plan starts from their progress, and gives up a blend only once it has dried" {
  with_server(() => {
    (ann, painting) =
      student_painting(Description { ..shore(blends: [["sky", "hill"]]), class_minutes: 30 })
    _ = report(ann, painting, "sky", 0)
    in_time = ann.get("{painting}/plan?minute=19")
    expect in_time.json_at("steps.0")
      == `{"step":"hill","wait_minutes":0,"start":19,"end":24,"dry":34,"blends_into":["sky"],"belongs_under":[]}`
    expect in_time.int_at("steps.size") == 3 and in_time.int_at("overrun_minutes") == 9
    expect ann.get("{painting}/plan?minute=20").json_at("steps.0.blends_into") == "[]"

    // The lake keeps the hill waiting until the sky is dry.
    _ = report(ann, painting, "lake", 5)
    expect ann.get("{painting}/plan").text_at("status") == "no_order_found"
    expect ann.get("{painting}/plan?minute=20").text_at("status") == "planned"

    report_all(ann, painting, [("hill", 20), ("boat", 27)])
    expect ann.get("{painting}/plan?minute=60").body
      == `{"status":"planned","steps":[],"end":32,"dry":37,"overrun_minutes":2,"missed_blends":[["sky","hill"]]}`
  })
}

fn timed_bands(minutes: [Int], drying_minutes: [Int], wait_minutes: [Int]) -> Description {
  var described = row_of_bands(minutes.size)
  for at, edit step in described.steps {
    step.minutes = minutes[at]
    step.drying_minutes = drying_minutes[at]
    step.wait_minutes = wait_minutes[at]
  }

  described
}

test "a student who keeps painting their plan's first step is always given the exercise's end" {
  with_server(() => {
    (ann, painting) = student_painting(
      timed_bands(
        [3, 4, 3, 3, 2, 3, 1, 3, 3, 3],
        [3, 3, 35, 1, 2, 5, 3, 40, 11, 2],
        [2, 1, 2, 0, 0, 0, 0, 0, 0, 2],
      )
    )

    var plan = ann.get("/exercises/1/plan")
    expect starts(plan) == "b1 0, b2 3, b3 7, b4 10, b5 13, b6 15, b7 18, b8 19, b9 22, b10 25"
    expect plan.int_at("end") == 28
    for _ in 0..10 {
      first = report(ann, painting, plan.text_at("steps.0.step"), plan.int_at("steps.0.start"))
      expect first.status() == 201
      plan = ann.get("{painting}/plan")
      expect plan.int_at("end") == 28 and plan.int_at("overrun_minutes") == 0
    }
  })
}

test "the exercise's end is kept after a restart, for a student who hasn't asked before" {
  with_server(() => {
    (ann, painting) = student_painting(
      timed_bands(
        [3, 3, 4, 1, 3, 3, 3, 4, 3, 1],
        [27, 5, 24, 1, 3, 35, 3, 39, 4, 6],
        [0, 1, 1, 0, 0, 0, 0, 1, 0, 0],
      )
    )

    plan = ann.get("/exercises/1/plan")
    expect starts(plan).starts_with("b2 0, b3 3, b1 7, ") and plan.int_at("end") == 28
    _ = report(ann, painting, "b2", 0)
    kill()
    start([])
    expect ann.get("{painting}/plan").int_at("end") == 28
  })
}

test "keeping to the plan means the exercise's plan at the student's own percent" {
  set_time_limit(120s)
  percent = each(60, 150)
  with_server(() => {
    (ann, _) = student_painting(working_bands(1, 12))
    painting = start_painting(ann, 1, percent: percent)
    original = ann.get("/exercises/1/plan?drying_percent={percent}")
    for count in 1..=3 {
      step = original.text_at("steps.{count - 1}.step")
      _ = report(ann, painting, step, original.int_at("steps.{count - 1}.start"))
      rest = ann.get("{painting}/plan")
      for at in count..12 {
        expect rest.json_at("steps.{at - count}") == original.json_at("steps.{at}")
      }
    }
  })
}

test "a skipped step keeps its place, and names the later coat that it would cover, wet or dry" {
  with_server(() => {
    (ann, painting) = student_painting(dusk())
    _ = report(ann, painting, "clouds", 0)
    next = ann.get("{painting}/next?minute=3")
    expect steps_with(next, "safe", "belongs_under") == "boat []"
      and steps_with(next, "wait", "belongs_under") == `wash ["clouds"], hill []`
    expect next.int_at("wait.0.safe_at") == 8 and next.int_at("wait.1.safe_at") == 8
    expect next.json_at("later") == `[{"step":"birds","after":"wash"}]`

    expect steps_with(ann.get("{painting}/next?minute=8"), "safe", "belongs_under")
      == `wash ["clouds"], hill [], boat []`
    plan = ann.get("{painting}/plan?minute=8")
    expect starts(plan) == "wash 8, hill 23, boat 28, birds 38"
    expect steps_with(plan, "steps", "belongs_under")
      == `wash ["clouds"], hill [], boat [], birds []`
  })
}

test "`belongs_under` names higher layers, in the teacher's order, until they're taken back" {
  with_server(() => {
    (ann, painting) = student_painting(dusk())
    report_all(ann, painting, [("birds", 0), ("clouds", 5)])
    (next, plan) = ("{painting}/next?minute=13", "{painting}/plan?minute=13")
    expect steps_with(ann.get(next), "safe", "belongs_under")
      == `wash ["clouds","birds"], hill ["birds"], boat ["birds"]`
    expect starts(ann.get(plan)) == "wash 13, boat 18, hill 28"
    expect steps_with(ann.get(plan), "steps", "belongs_under")
      == `wash ["clouds","birds"], boat ["birds"], hill ["birds"]`

    _ = ann.delete("{painting}/strokes?step=birds")
    expect steps_with(ann.get(next), "safe", "belongs_under") == `wash ["clouds"], hill [], boat []`

    _ = ann.delete("{painting}/strokes?step=clouds")
    expect steps_with(ann.get(next), "safe", "belongs_under") == "wash [], hill [], boat []"
    for path in [plan, "/exercises/1/plan"] {
      reply = ann.get(path)
      expect [0, 1, 2, 3, 4].all(at => reply.json_at("steps.{at}.belongs_under") == "[]")
    }
  })
}

test "a step may both blend into a later coat and belong under it" {
  with_server(() => {
    (ann, painting) = student_painting(Description { ..dusk(), blends: [["wash", "clouds"]] })
    _ = report(ann, painting, "clouds", 0)
    expect ann.get("{painting}/next?minute=3").json_at("safe.0")
      == `{"step":"wash","misses_a_blend":false,"belongs_under":["clouds"],"check_first":[]}`

    plan = ann.get("{painting}/plan?minute=3")
    expect starts(plan).starts_with("wash 3, ")
    expect plan.json_at("steps.0.blends_into") == `["clouds"]`
    expect plan.json_at("steps.0.belongs_under") == `["clouds"]`
  })
}

test "`check_first` names a safe step's neighbors, until each has been found dry" {
  with_server(() => {
    (ann, painting) = all_but_the_hill()
    expect check_first(ann, painting, 20) == `hill ["sky","lake"]`
    _ = touch(ann, painting, "lake", "dry", 20)
    _ = touch(ann, painting, "sky", "wet", 20)
    expect check_first(ann, painting, 23) == `hill ["sky"]`
    _ = touch(ann, painting, "sky", "dry", 22)
    expect check_first(ann, painting, 22) == "hill []"
  })
}

test "paint that's found dry early needn't be touched again" {
  with_server(() => {
    (ann, painting) = student_painting(shore())
    _ = report(ann, painting, "sky", 0)
    for (found, minute) in [("wet", 6), ("dry", 8)] {
      _ = touch(ann, painting, "sky", found, minute)
    }

    expect check_first(ann, painting, 8) == "hill [], lake [], boat []"
  })
}

test "`check_first` names what touches the wet paint that a safe step blends into" {
  with_server(() => {
    (ann, painting) = student_painting(shore(blends: [["hill", "lake"]]))
    report_all(ann, painting, [("sky", 0), ("hill", 20)])
    expect check_first(ann, painting, 25) == `lake ["sky"], boat []`

    _ = touch(ann, painting, "sky", "wet", 25)
    next = ann.get("{painting}/next")
    expect next.text_at("wait.0.step") == "lake" and next.int_at("wait.0.safe_at") == 28
  })
}

test "`check_first` names a coat on the step's own area, and goes by the teacher's order" {
  with_server(() => {
    (ann, painting) = student_painting(dusk())
    report_all(ann, painting, [("hill", 0), ("wash", 15)])
    expect check_first(ann, painting, 30) == `clouds ["wash","hill"], boat []`
  })
}

test "a step is to be touched first even if it dries at once and may mix with the next" {
  with_server(() => {
    var described = shore(blends: [["sky", "hill"]])
    described.steps[sky].drying_minutes = 0
    (ann, painting) = student_painting(described)
    _ = report(ann, painting, "sky", 0)
    expect ann.get("{painting}/now").body
      == `{"status":"paint","minute":5,"step":"hill","start":5,"check_first":["sky"],"end":25,"overrun_minutes":0,"missed_blends":[["sky","hill"]]}`
  })
}

test "`now` begins with the first step of the plan at the student's own percent" {
  with_server(() => {
    (ann, painting) = student_painting(shore())
    expect ann.get("{painting}/now").body
      == `{"status":"paint","minute":0,"step":"sky","start":0,"check_first":[],"end":25,"overrun_minutes":0}`
    expect ann.get("{start_painting(ann, 1, percent: 150)}/now").body
      == `{"status":"paint","minute":0,"step":"hill","start":0,"check_first":[],"end":30,"overrun_minutes":5}`
  })
}

test "`now` says to wait until the step starts, and what to touch then" {
  with_server(() => {
    (ann, painting) = all_but_the_hill()
    waiting = `{"status":"wait","minute":15,"step":"hill","start":20,"check_first":["sky","lake"],"end":25,"overrun_minutes":0}`
    expect ann.get("{painting}/now").body == waiting
    expect ann.get("{painting}/now?minute=20").body
      == `{"status":"paint","minute":20,"step":"hill","start":20,"check_first":["sky","lake"],"end":25,"overrun_minutes":0}`
    expect ann.get("{painting}/now?minute=22").body
      == `{"status":"paint","minute":22,"step":"hill","start":22,"check_first":["sky","lake"],"end":27,"overrun_minutes":2}`
    expect ann.get("{painting}/now").body == waiting  // Asking has changed nothing.
  })
}

test "`now` goes by the student's checks" {
  with_server(() => {
    (ann, painting) = all_but_the_hill()
    _ = touch(ann, painting, "lake", "dry", 20)
    _ = touch(ann, painting, "sky", "wet", 20)
    expect ann.get("{painting}/now").body
      == `{"status":"wait","minute":20,"step":"hill","start":23,"check_first":["sky"],"end":28,"overrun_minutes":3}`
    expect_bad_field(ann.get("{painting}/now?minute=19"), "minute")

    _ = touch(ann, painting, "sky", "dry", 22)
    expect ann.get("{painting}/now").body
      == `{"status":"paint","minute":22,"step":"hill","start":22,"check_first":[],"end":27,"overrun_minutes":2}`
  })
}

test "`now` is done once every step is reported" {
  with_server(() => {
    (ann, painting) = all_but_the_hill()
    _ = report(ann, painting, "hill", 22)
    expect ann.get("{painting}/now?minute=40").body
      == `{"status":"done","minute":40,"end":27,"overrun_minutes":2}`
    expect ann.get("{painting}/now").body
      == `{"status":"done","minute":27,"end":27,"overrun_minutes":2}`
  })
}

test "`now` finds no order until the blend that's in the way is given up, and then names it" {
  with_server(() => {
    (ann, painting) = student_painting(shore(blends: [["hill", "lake"]]))
    report_all(ann, painting, [("sky", 0), ("lake", 5)])
    stuck = ann.get("{painting}/now")
    expect stuck.status() == 200 and stuck.body == `{"status":"no_order_found","minute":10}`
    expect ann.get("{painting}/now?minute=20").body
      == `{"status":"paint","minute":20,"step":"hill","start":20,"check_first":["sky","lake"],"end":30,"overrun_minutes":5,"missed_blends":[["lake","hill"]]}`
    expect ann.get("{painting}/plan?minute=20").json_at("missed_blends") == `[["lake","hill"]]`

    report_all(ann, painting, [("hill", 20), ("boat", 25)])
    expect ann.get("{painting}/now").body
      == `{"status":"done","minute":30,"end":30,"overrun_minutes":5,"missed_blends":[["lake","hill"]]}`
  })
}

test "`now` and the plan name a blend that a check has lost, until it's taken back" {
  with_server(() => {
    (ann, painting) = student_painting(shore(blends: [["hill", "lake"]]))
    (now, plan) = ("{painting}/now?minute=8", "{painting}/plan?minute=8")
    _ = report(ann, painting, "lake", 0)
    in_time = `{"status":"paint","minute":8,"step":"hill","start":8,"check_first":[],"end":28,"overrun_minutes":3}`
    expect ann.get(now).body == in_time and not ann.get(plan).contains("missed_blends")

    _ = touch(ann, painting, "lake", "dry", 8)
    expect ann.get(now).body
      == `{"status":"paint","minute":8,"step":"hill","start":8,"check_first":[],"end":28,"overrun_minutes":3,"missed_blends":[["lake","hill"]]}`
    expect ann.get(plan).json_at("missed_blends") == `[["lake","hill"]]`

    _ = ann.delete("{painting}/checks?step=lake")
    expect ann.get(now).body == in_time and not ann.get(plan).contains("missed_blends")
  })
}

test "`now` refuses a minute just as the plan does, and a painting that doesn't exist" {
  with_server(() => {
    (ann, painting) = all_but_the_hill()
    for minute in ["-1", "1.5", "14", "1000001"] {
      refusal = ann.get("{painting}/now?minute={minute}")
      expect_bad_field(refusal, "minute")
      expect refusal.body == ann.get("{painting}/plan?minute={minute}").body
    }

    expect ann.get("/paintings/99/now").status() == 404
  })
}

test "`now` never gives a skipped step without the work that it would cover" {
  with_server(() => {
    (ann, painting) = student_painting(dusk())
    report_all(ann, painting, [("birds", 0), ("clouds", 5), ("boat", 8)])
    expect ann.get("{painting}/now").body
      == `{"status":"paint","minute":13,"step":"wash","start":13,"belongs_under":["clouds","birds"],"check_first":["clouds","birds"],"end":33,"overrun_minutes":0}`

    _ = report(ann, painting, "wash", 13)
    expect ann.get("{painting}/now").body
      == `{"status":"wait","minute":18,"step":"hill","start":28,"belongs_under":["birds"],"check_first":["wash","clouds","birds"],"end":33,"overrun_minutes":0}`
  })
}

// The boat and the sail should blend, but each is dry before the other can begin.
fn sail() -> Description {
  var described = shore(blends: [["hill", "lake"]])
  described.areas.push(Area { name: "sail", touches: ["boat"] })
  described.steps.push(coat("sail", "white", 5, 0))
  described.steps[boat].drying_minutes = 0
  described.blends.push(["boat", "sail"])
  described
}

test "an impossible blend is set aside, and the marks still guard the others" {
  with_server(() => {
    (ann, painting) = student_painting(sail())
    _ = report(ann, painting, "sky", 0)
    expect marks(ann, painting, 5) == "lake true, boat false, sail false"
    expect marks(ann, painting, 6) == "lake false, boat false, sail false"
    expect ann.get("{painting}/next?minute=5").json_at("blends_in_the_way") == `[["boat","sail"]]`

    _ = report(ann, painting, "boat", 5)
    expect not ann.get("{painting}/next?minute=10").contains("blends_in_the_way")
    expect marks(ann, painting, 10) == "lake false, sail false"
    for view in ["next", "plan", "now"] {
      expect ann.get("{painting}/{view}?minute=10").json_at("missed_blends") == `[["boat","sail"]]`
    }
  })
}

test "without a plan, the marks guard an open blend until it's missed" {
  with_server(() => {
    (ann, painting) = student_painting(sail())
    _ = report(ann, painting, "lake", 0)
    expect marks(ann, painting, 5) == "sky true, hill false, boat false, sail false"
    expect marks(ann, painting, 10) == "sky true, hill false, boat true, sail true"
    expect marks(ann, painting, 15) == "sky false, hill false, boat false, sail false"
    expect ann.get("{painting}/plan?minute=15").body
      == `{"status":"no_order_found","blends":[["boat","sail"]],"missed_blends":[["lake","hill"]]}`
    expect ann.get("{painting}/now?minute=15").body
      == `{"status":"no_order_found","minute":15,"missed_blends":[["lake","hill"]]}`
  })
}

test "in a dry room, one pair of a blend is set aside, and may still mix" {
  with_server(() => {
    var described = shore(blends: [["sky", "hill", "lake"]])
    described.areas[0].touches.push("lake")
    for step in [sky, hill, lake] { described.steps[step].drying_minutes = 8 }
    (ann, _) = student_painting(described)
    painting = start_painting(ann, 1, percent: 60)
    expect marks(ann, painting, 0) == "sky false, hill true, lake false, boat false"
    expect ann.get("{painting}/next").json_at("blends_in_the_way") == `[["sky","lake"]]`

    _ = report(ann, painting, "sky", 0)
    expect marks(ann, painting, 5) == "hill false, lake true, boat true"
  })
}

fn expect_unknown_name(reply: Reply, name: Str) {
  expect_bad_field(reply, name)
  expect reply.text_at("code") == "unknown_name"
}

test "a slip in the query is refused, and changes nothing" {
  with_server(() => {
    (ann, painting) = student_painting(shore())
    _ = report(ann, painting, "sky", 0)
    _ = touch(ann, painting, "sky", "wet", 20)
    expect_unknown_name(ann.delete("{painting}?step=sky"), "step")
    expect_unknown_name(ann.delete("{painting}/checks?step=sky&minute=3"), "minute")
    expect_unknown_name(ann.post("{painting}/strokes?end=9", `{"step":"lake","start":5}`), "end")
    forecast = ann.get(painting)
    expect forecast.int_at("steps.size") == 1 and forecast.int_at("steps.0.dry") == 23

    bo = add_account("bo", "student")
    for query in ["minutes=25", "minutes"] {
      for student in [ann, bo] {
        expect_unknown_name(student.get("{painting}/now?{query}"), "minutes")
      }

      expect anonymous().get("{painting}/now?{query}").status() == 401
    }

    expect_unknown_name(ann.get("/exercises/1/plan?drying_precent=400"), "drying_precent")
    for path in ["{painting}/now?", "/exercises?limit=1", "/healthz?x=1"] {
      expect ann.get(path).status() == 200
    }
  })
}

test "a query's names are read decoded, after the caller's role, and for HEAD as for GET" {
  with_server(() => {
    (ann, painting) = student_painting(shore())
    expect ann.get("{painting}/now?&%6Dinute=4&").int_at("minute") == 4
    expect_unknown_name(ann.get("{painting}/now?Minute=4"), "Minute")
    expect ann.delete("{painting}?=sky").text_at("code") == "unknown_name"
    expect ann.delete("/exercises/1?step=sky").status() == 403
    expect ann.call("HEAD", "{painting}/now?minute=4", "").status() == 200
    expect ann.call("HEAD", "{painting}/now?minutes=4", "").status() == 400
  })
}

// Each query name that README.md gives, and the routes that take it.
const documented_names: List<(Text, List<Text>)> = [
  ("after", ["GET /exercises", "GET /paintings"]),
  ("limit", ["GET /exercises", "GET /paintings"]),
  ("drying_percent", ["GET /exercises/:id/forecast", "GET /exercises/:id/plan"]),
  ("step", ["DELETE /paintings/:id/strokes", "DELETE /paintings/:id/checks"]),
  ("minute", ["GET /paintings/:id/next", "GET /paintings/:id/plan", "GET /paintings/:id/now"]),
  ("id", []),
]

// A body that the route would otherwise act on.
fn body_for(route: Str) -> Text {
  match route {
    "POST /accounts" => `{"name":"cy","role":"student"}`
    "POST /exercises" => json.encode(shore())
    "POST /paintings" => `{"exercise_id":1}`
    "POST /paintings/:id/strokes" => `{"step":"lake","start":5}`
    "POST /paintings/:id/checks" => `{"step":"sky","minute":30,"found":"dry"}`
    else => ""
  }
}

// This finds each route by itself, so it covers one that's added later.
test "each route refuses just the query names that it doesn't take, whatever its id refers to" {
  set_time_limit(120s)
  with_server(() => {
    // Painting 1 is the caller's own, 2 is a student's, and 3 doesn't exist.
    for _ in 0..2 { _ = add_exercise(admin(), shore()) }
    for painter in [admin(), add_account("ann", "student")] {
      painting = start_painting(painter, 1)
      _ = report(painter, painting, "sky", 0)
      _ = touch(painter, painting, "sky", "wet", 20)
    }

    before = test_db.read_rows()
    routes = served_routes().filter(((_, pattern)) => pattern != "/healthz")
    expect routes.size >= 19
    for (method, pattern) in routes {
      route = "{method} {pattern}"
      for (name, taken_by) in documented_names {
        path = pattern.replace(":id", "1")
        if taken_by.has(route) {
          expect not admin().call(method, "{path}?{name}=1", "").contains("unknown_name")
          expect_unknown_name(admin().call(method, "{path}?{name}=1&z=1&a=1", ""), "z")
          continue
        }

        for (id, value) in [("1", "=sky"), ("1", ""), ("2", "="), ("3", "=1")] {
          address = "{pattern.replace(":id", id)}?{name}{value}"
          expect_unknown_name(admin().call(method, address, body_for(route)), name)
        }

        expect anonymous().call(method, "{path}?{name}", body_for(route)).status() == 401
      }
    }

    expect test_db.read_rows() == before
  })
}

// Sends a report, or takes one back, and does the same to `painted` unless that has to be refused.
fn act_at_random(
  student: TestClient,
  painting: Str,
  described: Description,
  edit painted: List<Painted>,
  edit rng: random.Rng,
) {
  step = rng.below(described.steps.size)
  name = described.steps[step].name
  is_painted = painted.any(it => it.step == step)
  if rng.chance(0.2) {
    reply = student.delete("{painting}/strokes?step={name.percent_encode()}")
    expect reply.status() == if is_painted { 204 } else { 404 }
    painted.retain(it => it.step != step)
    return
  }

  var next = model.starting(described, step, rng.below(25))
  var body = json.object().text("step", name).int("start", next.start)
  if rng.chance(0.5) {
    next.end = next.start + rng.between(1, 6)
    body = body.int("end", next.end)
  }

  is_refused = is_painted or painted.any(it => max(it.start, next.start) < min(it.end, next.end))
  expect student.post("{painting}/strokes", body.finish()).status()
    == if is_refused { 409 } else { 201 }
  if not is_refused { painted = (painted + [next]).sorted_by(it => it.start) }
}

// The same for a check, or for taking a step's checks back. `painted` keeps every one.
fn check_at_random(
  student: TestClient,
  painting: Str,
  described: Description,
  edit painted: List<Painted>,
  edit rng: random.Rng,
) {
  step = rng.below(described.steps.size)
  (name, place) = (described.steps[step].name, painted.find_where(it => it.step == step))
  if rng.chance(0.15) {
    has_checks = painted.any(it => it.step == step and it.found_wet.size + it.found_dry.size > 0)
    reply = student.delete("{painting}/checks?step={name.percent_encode()}")
    expect reply.status() == if has_checks { 204 } else { 404 }
    if place is some(at) {
      painted[at] = Painted { ..painted[at], found_wet: [], found_dry: [] }
    }

    return
  }

  (minute, is_wet) = (rng.below(45), rng.chance(0.5))
  reply = touch(student, painting, name, if is_wet { "wet" } else { "dry" }, minute)
  at = place else return expect_conflict(reply, "not_painted")
  var checked = copy painted[at]
  if is_wet { checked.found_wet.push(minute) } else { checked.found_dry.push(minute) }
  if minute < checked.end { return expect_bad_field(reply, "minute") }
  if model.is_contradictory(checked) { return expect_conflict(reply, "contradicts_a_check") }
  expect_dry(reply, model.dry_at(described, checked))
  painted[at] = checked
}

// replies.tests compares these views with the model. This shows that the routes send them.
fn expect_views_of(
  student: TestClient,
  painting: Str,
  described: Description,
  painted: [Painted],
  pause: Int,
) {
  exercise = Exercise(described)
  progress = progress_of(exercise, painted)
  end = painted.flat_map(it => it.found_wet + it.found_dry + [it.end]).max() else 0
  expect student.get(painting).body == json.encode(Forecast(exercise, progress.strokes))

  query = if pause == 0 { "" } else { "?minute={end + pause}" }
  expect student.get("{painting}/next{query}").body
    == json.encode(Advice(exercise, progress, end + pause))
  expect student.get("{painting}/plan{query}").body
    == json.encode(proposal(exercise, progress, end + pause))
  expect student.get("{painting}/now{query}").body
    == json.encode(instruction(exercise, progress, end + pause))
}

test "each painting's replies are about just the reports that its student has kept" {
  set_time_limit(120s)
  seed = u64(each(0..6))
  with_server(() => {
    tess = add_account("tess", "teacher")
    exercises = [random_exercise(seed, 6), tangled_exercise(seed, 6)]
    for at, described in exercises {
      expect add_exercise(tess, described) == at + 1
      exercise = Exercise(described)
      expect tess.get("/exercises/{at + 1}/forecast").body
        == json.encode(Forecast(exercise, timeline.as_written(exercise)))
      expect tess.get("/exercises/{at + 1}/plan").body
        == json.encode(proposal(exercise, Progress(), 0))
    }

    // Each student paints both exercises.
    students = [add_account("ann", "student"), add_account("bo", "student")]
    paintings = [0, 1, 2, 3].map(at => start_painting(students[at / 2], at % 2 + 1))
    var rng = random.new(seed), kept = List.filled(4, List<Painted>())
    for turn in 0..48 {
      at = rng.below(4)
      (student, described) = (students[at / 2], exercises[at % 2])
      act_at_random(student, paintings[at], described, edit kept[at], edit rng)
      if turn == 24 {
        kill()
        start([])
      }

      expect_views_of(student, paintings[at], described, kept[at], rng.below(3))
    }
  })
}

test "each painting's replies go by its own percent, and by just the checks that are kept" {
  set_time_limit(120s)
  seed = u64(each(0..6))
  with_server(() => {
    described = if seed % 2 == 0 { random_exercise(seed, 5) } else { tangled_exercise(seed, 5) }
    _ = add_exercise(add_account("tess", "teacher"), described)
    students = [add_account("ann", "student"), add_account("bo", "student")]
    percents = [100, 45, 170]
    paintings = [0, 1, 2].map(at => start_painting(students[at / 2], 1, percent: percents[at]))
    var rng = random.new(seed), kept = List.filled(3, List<Painted>())
    for turn in 0..36 {
      at = rng.below(3)
      (student, in_room) = (students[at / 2], model.in_room(described, percents[at]))
      act_at_random(student, paintings[at], in_room, edit kept[at], edit rng)
      for _ in 0..4 {
        check_at_random(student, paintings[at], in_room, edit kept[at], edit rng)
      }

      if turn == 18 {
        kill()
        start([])
      }

      expect_views_of(student, paintings[at], in_room, kept[at], rng.below(3))
    }
  })
}

// A teacher who also paints, so that one person can use every route.
fn set_up_painter(name: Str) -> Customer {
  painter = add_account(name, "teacher")
  var described = Description { ..shore(), title: "Lake of {name}" }
  described.blends = [["sky", "hill"], ["hill", "lake"]]

  // The test knows a leak by this name, which each view of a painting then shows.
  for edit step in described.steps { step.name = "{step.name} of {name}" }
  described.blends = described.blends.map(blend => blend.map(step => Name("{step} of {name}")))
  _ = add_exercise(painter, described)  // Nobody paints this one, so it can be deleted.
  exercise_id = add_exercise(painter, described)
  for _ in 0..2 {
    painting = start_painting(painter, exercise_id)
    for (step, minute) in [("sky", 0), ("boat", 5)] {
      _ = report(painter, painting, "{step} of {name}", minute)
    }

    for (step, found) in [("sky", "wet"), ("boat", "dry")] {
      _ = touch(painter, painting, "{step} of {name}", found, 10)
    }

    _ = painter.delete("{painting}/checks?step=boat%20of%20{name}")
    _ = painter.delete("{painting}/strokes?step=boat%20of%20{name}")
  }

  _ = painter.get("/paintings?after={painter.get("/paintings?limit=1").text_at("next")}")
  Customer { people: [painter] }
}

// This finds each route by itself, and fails if one person can see or change another's data.
test "each route keeps people apart" {
  set_time_limit(5m)
  access_test.run(with_server, set_up_painter, [
    :shared("GET /exercises/*"),
    :shared_input("POST /paintings", "exercise_id"),
    :untested("/accounts/*"),  // Only the admin can call these, as the first tests show.
  ])
}

// The test above doesn't try a teacher on a painting of their own exercise, or the admin.
test "nobody else reads or changes a student's progress, not even the exercise's teacher" {
  with_server(() => {
    (tess, ann) = (add_account("tess", "teacher"), add_account("ann", "student"))
    painting = start_painting(ann, add_exercise(tess, shore()))
    _ = report(ann, painting, "sky", 0)
    before = ann.get(painting).body

    classmate = add_account("bo", "student")
    _ = start_painting(classmate, 1)
    for (other, status) in [(classmate, 404), (tess, 404), (admin(), 404), (anonymous(), 401)] {
      for view in [
        "", "/next", "/plan", "/now", "/next?minute=1", "/plan?minute=1", "/now?minute=1",
      ] {
        expect other.get("{painting}{view}").status() == status
      }

      for step in ["boat", "sky", "sea"] {
        expect report(other, painting, step, 5).status() == status
        expect other.delete("{painting}/strokes?step={step}").status() == status
      }

      expect other.delete(painting).status() == status
    }

    expect ann.get(painting).body == before and ann.get(painting).int_at("steps.size") == 1
  })
}

test "nobody else adds or takes back a student's checks, or is told anything new after them" {
  with_server(() => {
    (tess, ann) = (add_account("tess", "teacher"), add_account("ann", "student"))
    painting = start_painting(ann, add_exercise(tess, shore()))
    bo = add_account("bo", "student")
    beside = start_painting(bo, 1)
    _ = report(ann, painting, "sky", 0)
    _ = report(bo, beside, "sky", 0)
    shown = ["/exercises/1/plan", "/exercises/1/forecast", "{beside}/next", "{beside}/plan"]
    before = shown.map(path => bo.get(path).body)

    expect_dry(touch(ann, painting, "sky", "wet", 20), 23)
    for (other, status) in [(bo, 404), (tess, 404), (admin(), 404), (anonymous(), 401)] {
      for step in ["sky", "boat", "sea"] {
        for minute in [1, 20, 21] {
          expect touch(other, painting, step, "dry", minute).status() == status
        }

        expect other.delete("{painting}/checks?step={step}").status() == status
      }
    }

    expect ann.get(painting).int_at("steps.0.dry") == 23
    expect shown.map(path => bo.get(path).body) == before
  })
}

test "someone who repeats a student's request and its idempotency key isn't sent their reply" {
  with_server(() => {
    (ann, painting) = student_painting(shore())
    expect report(ann.with_header("idempotency-key", "k"), painting, "sky", 0).status() == 201
    bo = add_account("bo", "student").with_header("idempotency-key", "k")
    expect report(bo, painting, "sky", 0).status() == 404
  })
}

// Returns Ann, and everyone else: the exercise's teacher, a classmate who is painting it too, the
// admin and a stranger.
fn set_up_class() -> (TestClient, List<TestClient>) {
  (tess, bo) = (add_account("tess", "teacher"), add_account("bo", "student"))
  exercise_id = add_exercise(tess, shore(blends: [["sky", "hill"]]))
  for painter in [tess, bo] {
    _ = report(painter, start_painting(painter, exercise_id), "lake", 0)
  }

  (add_account("ann", "student"), [tess, bo, admin(), anonymous()])
}

// A minute that's before the last stroke ends is refused, and that mustn't give a stroke away.
const early_questions: List<Text> = [
  "/paintings/3/next?minute=1", "/paintings/3/plan?minute=1", "/paintings/3/now?minute=1",
]

test "no reply to anyone else depends on whether a student has painted a step" {
  set_time_limit(5m)
  two_worlds.run(with_server, worlds => {
    (ann, outsiders) = set_up_class()
    painting = start_painting(ann, 1)
    _ = worlds.secretly(owner: ann, outsiders: outsiders, () => report(ann, painting, "sky", 0))
    worlds.also_get(early_questions)
  })
}

test "no reply to anyone else depends on which step a student has painted, or when" {
  set_time_limit(5m)
  two_worlds.run(with_server, worlds => {
    (ann, outsiders) = set_up_class()
    painting = start_painting(ann, 1)
    _ = worlds.secretly_either(
      owner: ann,
      outsiders: outsiders,
      () => report(ann, painting, "sky", 0),
      () => report(ann, painting, "boat", 30),
    )
    worlds.also_get(early_questions)
  })
}

test "no reply to anyone else depends on whether a student has checked the paper" {
  set_time_limit(5m)
  two_worlds.run(with_server, worlds => {
    (ann, outsiders) = set_up_class()
    painting = start_painting(ann, 1)
    _ = report(ann, painting, "lake", 0)
    _ = worlds.secretly(
      owner: ann,
      outsiders: outsiders,
      () => touch(ann, painting, "lake", "wet", 30),
    )
    worlds.also_get([
      "/paintings/3/next?minute=9", "/paintings/3/plan?minute=9", "/paintings/3/now?minute=9",
    ])
  })
}

test "no reply to anyone else depends on a student's percent" {
  set_time_limit(5m)
  two_worlds.run(with_server, worlds => {
    (ann, outsiders) = set_up_class()
    _ = worlds.secretly_either(
      owner: ann,
      outsiders: outsiders,
      () => post_painting(ann, 1, percent: 100),
      () => post_painting(ann, 1, percent: 250),
    )
  })
}

// Paintings are numbered in turn, so the id of a new one shows how many others have been started.
test "someone else's painting can't be told from one that doesn't exist" {
  set_time_limit(5m)
  two_worlds.run(
    with_server,
    worlds => {
      (ann, outsiders) = set_up_class()
      _ = worlds.secretly(owner: ann, outsiders: outsiders, () => post_painting(ann, 1))
      worlds.also_get(early_questions)
    },
    except: ["POST /paintings"],
  )
}
