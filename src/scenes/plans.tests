// The plan of an exercise, and of a painting.
import keys { KeyChecks }
import server/scenarios { kill, start }
import ../description { Description }
import ../samples { add_stars, row_of_bands, seascape, shore, working_bands }
import ./school {
  add_account, add_exercise, report, report_all, server_keys, start_painting, starts,
  student_painting, with_server,
}

with scenarios
with Keys, KeyChecks = server_keys()

test "a plan fills the drying time, and says by how much it overruns the class" {
  with_server(() => {
    tess = add_account("tess", "teacher")
    plan =
      tess.get("/exercises/{add_exercise(tess, Description { ..shore(), class_minutes: 22 })}/plan")
    expect plan.text_at("status") == "planned"
    expect [0, 1, 2].map(at => plan.text_at("steps.{at}.step")) == ["sky", "lake", "boat"]
    expect plan.json_at("steps.3")
      == `{"step":"hill","wait_minutes":5,"start":20,"end":25,"dry":35,"blends_into":[],"belongs_under":[]}`
    expect plan.int_at("end") == 25 and plan.int_at("dry") == 35
    expect plan.int_at("overrun_minutes") == 3
  })
}

test "an exercise that fits the class as it's written isn't planned to overrun" {
  stars = each(0, 5)  // With five, there are too many steps to try every order.
  with_server(() => {
    tess = add_account("tess", "teacher")
    var described = seascape()
    add_stars(edit described, stars)
    path = "/exercises/{add_exercise(tess, described)}"
    forecast = tess.get("{path}/forecast")
    expect [0, 1, 2, 3].all(at => forecast.int_at("steps.{at}.bleeds.size") == 0)
    expect forecast.int_at("missed_blends.size") == 0 and forecast.int_at("end") == 20 + stars

    plan = tess.get("{path}/plan")
    expect plan.int_at("end") == 20 + stars and plan.int_at("overrun_minutes") == 0
  })
}

test "a blend that can't be made gets no plan, but its name" {
  with_server(() => {
    tess = add_account("tess", "teacher")
    var described = shore(blends: [["sky", "hill"]])
    for edit step in described.steps { step.drying_minutes = 0 }
    expect tess.get("/exercises/{add_exercise(tess, described)}/plan").body
      == `{"status":"no_order_found","blends":[["sky","hill"]]}`
  })
}

test "a student's plan starts from their progress, and gives up a blend only once it has dried" {
  with_server(() => {
    (ann, painting) =
      student_painting(Description { ..shore(blends: [["sky", "hill"]]), class_minutes: 30 })
    _ = report(ann, painting, "sky", 0)
    in_time = ann.get("{painting}/plan?minute=19")
    expect in_time.json_at("steps.0")
      == `{"step":"hill","wait_minutes":0,"start":19,"end":24,"dry":34,"blends_into":["sky"],"belongs_under":[]}`
    expect in_time.int_at("steps.size") == 3 and in_time.int_at("overrun_minutes") == 9
    expect ann.get("{painting}/plan?minute=20").json_at("steps.0.blends_into") == "[]"

    // The lake keeps the hill waiting until the sky is dry.
    _ = report(ann, painting, "lake", 5)
    expect ann.get("{painting}/plan").text_at("status") == "no_order_found"
    expect ann.get("{painting}/plan?minute=20").text_at("status") == "planned"

    report_all(ann, painting, [("hill", 20), ("boat", 27)])
    expect ann.get("{painting}/plan?minute=60").body
      == `{"status":"planned","steps":[],"end":32,"dry":37,"overrun_minutes":2,"missed_blends":[["sky","hill"]]}`
  })
}

// ## Keeping to the plan

fn timed_bands(minutes: [Int], drying_minutes: [Int], wait_minutes: [Int]) -> Description {
  var described = row_of_bands(minutes.size)
  for at, edit step in described.steps {
    step.minutes = minutes[at]
    step.drying_minutes = drying_minutes[at]
    step.wait_minutes = wait_minutes[at]
  }

  described
}

test "a student who keeps painting their plan's first step is always given the exercise's end" {
  with_server(() => {
    (ann, painting) = student_painting(
      timed_bands(
        [3, 4, 3, 3, 2, 3, 1, 3, 3, 3],
        [3, 3, 35, 1, 2, 5, 3, 40, 11, 2],
        [2, 1, 2, 0, 0, 0, 0, 0, 0, 2],
      )
    )

    var plan = ann.get("/exercises/1/plan")
    expect starts(plan) == "b1 0, b2 3, b3 7, b4 10, b5 13, b6 15, b7 18, b8 19, b9 22, b10 25"
    expect plan.int_at("end") == 28
    for _ in 0..10 {
      first = report(ann, painting, plan.text_at("steps.0.step"), plan.int_at("steps.0.start"))
      expect first.status() == 201
      plan = ann.get("{painting}/plan")
      expect plan.int_at("end") == 28 and plan.int_at("overrun_minutes") == 0
    }
  })
}

test "the exercise's end is kept after a restart, for a student who hasn't asked before" {
  with_server(() => {
    (ann, painting) = student_painting(
      timed_bands(
        [3, 3, 4, 1, 3, 3, 3, 4, 3, 1],
        [27, 5, 24, 1, 3, 35, 3, 39, 4, 6],
        [0, 1, 1, 0, 0, 0, 0, 1, 0, 0],
      )
    )

    plan = ann.get("/exercises/1/plan")
    expect starts(plan).starts_with("b2 0, b3 3, b1 7, ") and plan.int_at("end") == 28
    _ = report(ann, painting, "b2", 0)
    kill()
    start([])
    expect ann.get("{painting}/plan").int_at("end") == 28
  })
}

test "keeping to the plan means the exercise's plan at the student's own percent" {
  set_time_limit(120s)
  percent = each(60, 150)
  with_server(() => {
    (ann, _) = student_painting(working_bands(1, 12))
    painting = start_painting(ann, 1, percent: percent)
    original = ann.get("/exercises/1/plan?drying_percent={percent}")
    for count in 1..=3 {
      step = original.text_at("steps.{count - 1}.step")
      _ = report(ann, painting, step, original.int_at("steps.{count - 1}.start"))
      rest = ann.get("{painting}/plan")
      for at in count..12 {
        expect rest.json_at("steps.{at - count}") == original.json_at("steps.{at}")
      }
    }
  })
}
