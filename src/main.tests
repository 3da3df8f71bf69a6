import json
import keys { KeyChecks }
import random
import sql
import tasks
import server/access_test { Customer }
import server/db { Schema }
import server/scenarios { Reply, TestClient, anonymous, kill, served_routes, start }
import server/test_db
import server/two_worlds
import ./database
import ./description { Area, Description, Name, Step }
import ./exercise { Exercise }
import ./model { Painted }
import ./progress { Progress }
import ./samples {
  add_stars, boat, coat, dusk, hill, lake, progress_of, random_exercise, row_of_bands, seascape,
  shore, sky, tangled_exercise, working_bands,
}
import ./timeline
import ./views/forecast { Forecast }
import ./views/next { Advice }
import ./views/now { instruction }
import ./views/plan { proposal }
import ./scenes/school {
  add_account, add_exercise, admin, all_but_the_hill, check_first, expect_bad_field,
  expect_conflict, expect_dry, marks, post_painting, report, report_all, server_keys,
  start_painting, starts, steps_with, student_painting, touch, with_old_painting, with_server,
}

with scenarios
with Keys, KeyChecks = server_keys()

test "a teacher adds an exercise, everyone reads it, and only its teacher deletes it" {
  with_server(() => {
    (tess, tom) = (add_account("tess", "teacher"), add_account("tom", "teacher"))
    ann = add_account("ann", "student")
    expect ann.post("/exercises", json.encode(shore())).status() == 403

    path = "/exercises/{add_exercise(tess, shore())}"
    expect json.decode<Description>(ann.get(path).body) == shore()
    expect ann.get("/exercises").text_at("items.0.title") == "Shore"
    expect anonymous().get(path).status() == 401

    expect ann.delete(path).status() == 403 and tom.delete(path).status() == 404
    expect tess.delete(path).status() == 204 and ann.get(path).status() == 404
  })
}

test "a mistake in an exercise is refused, with where it is" {
  with_server(() => {
    tess = add_account("tess", "teacher")
    reply = tess.post("/exercises", json.encode(shore(blends: [["sky", "sea"]])))
    expect reply.status() == 400 and reply.text_at("code") == "unknown_step"
    expect reply.text_at("field") == "blends[0][1]"

    backward = json.encode(shore()).replace(`"drying_minutes":15`, `"drying_minutes":-1`)
    expect tess.post("/exercises", backward).text_at("field") == "steps[0].drying_minutes"

    // Postgres can't store this character.
    unstorable = json.encode(shore()).replace("violet", `\u0000`)
    expect tess.post("/exercises", unstorable).status() == 400
    expect tess.get("/exercises").int_at("items.size") == 0
  })
}

test "a name's length is counted in bytes, and a title's in characters" {
  with_server(() => {
    tess = add_account("tess", "teacher")
    body = json.encode(shore())
    (boat_step, title) = (`"name":"boat","area"`, shore().title)
    longest_name = body.replace(boat_step, boat_step.replace("boat", "é".repeat(32)))
    expect tess.post("/exercises", longest_name).status() == 201
    long_name = body.replace(boat_step, boat_step.replace("boat", "é".repeat(33)))
    expect_bad_field(tess.post("/exercises", long_name), "steps[3].name")

    expect tess.post("/exercises", body.replace(title, "é".repeat(200))).status() == 201
    expect_bad_field(tess.post("/exercises", body.replace(title, "é".repeat(201))), "title")
  })
}

test "a repeated blend, an area that touches itself and one with no step change no answer" {
  with_server(() => {
    tess = add_account("tess", "teacher")
    var described = shore(blends: [["sky", "hill"]])
    plain = "/exercises/{add_exercise(tess, described)}"
    expect starts(tess.get("{plain}/plan")) == "hill 0, sky 5, boat 10, lake 15"

    described.blends.push(["hill", "sky"])
    described.areas[boat].touches.push("boat")
    described.areas.push(Area { name: "moon", touches: ["sky", "boat"] })
    added = tess.post("/exercises", json.encode(described))
    expect added.status() == 201
    for view in ["forecast", "plan"] {
      reply = tess.get("/exercises/{added.int_at("id")}/{view}")
      expect reply.status() == 200 and reply.body == tess.get("{plain}/{view}").body
    }
  })
}

test "the forecast follows the teacher's order, and reports each unwanted path" {
  with_server(() => {
    tess = add_account("tess", "teacher")
    var described = Description { ..shore(blends: [["sky", "hill"]]), class_minutes: 18 }
    forecast = tess.get("/exercises/{add_exercise(tess, described)}/forecast")
    expect forecast.json_at("steps.1")
      == `{"step":"hill","start":5,"end":10,"dry":20,"reaches":["hill","sky"],"bleeds":[]}`
    expect forecast.int_at("steps.2.bleeds.size") == 2
    expect forecast.json_at("steps.2.bleeds.1")
      == `{"steps":["lake","sky"],"colors":["violet","blue"],"path":["lake","hill","sky"]}`
    expect forecast.int_at("missed_blends.size") == 0 and forecast.int_at("overrun_minutes") == 2

    // A long pause before the hill lets the sky dry.
    described.steps[1].wait_minutes = 15
    paused = tess.get("/exercises/{add_exercise(tess, described)}/forecast")
    expect paused.json_at("missed_blends") == `[["sky","hill"]]`
    expect paused.json_at("steps.2.reaches") == `["lake","hill"]`
    expect tess.get("/exercises/99/forecast").status() == 404
  })
}

test "a painting is its student's alone, and keeps its exercise from being deleted" {
  with_server(() => {
    tess = add_account("tess", "teacher")
    (ann, bo) = (add_account("ann", "student"), add_account("bo", "student"))
    exercise_id = add_exercise(tess, shore())
    painting = start_painting(ann, exercise_id)
    expect ann.get("/paintings").int_at("items.0.exercise_id") == exercise_id
    expect post_painting(ann, 99).status() == 404

    for other in [bo, tess, admin()] {
      expect other.get("/paintings").int_at("items.size") == 0
      expect other.delete(painting).status() == 404
    }

    expect tess.delete("/exercises/{exercise_id}").status() == 409
    expect ann.delete(painting).status() == 204
    expect tess.delete("/exercises/{exercise_id}").status() == 204
  })
}

test "paintings are listed a page at a time, and a page has 1 to 100" {
  with_server(() => {
    (ann, _) = student_painting(shore())
    for _ in 0..2 { _ = start_painting(ann, 1) }
    first = ann.get("/paintings?limit=2")
    expect first.int_at("items.size") == 2
    expect first.int_at("items.0.id") == 1 and first.int_at("items.1.id") == 2

    last = ann.get("/paintings?limit=2&after={first.text_at("next")}")
    expect last.body == `{"items":[{"id":3,"exercise_id":1,"drying_percent":100}]}`
    for limit in [0, 101] {
      expect_bad_field(ann.get("/paintings?limit={limit}"), "limit")
    }
  })
}

test "two coats on one area bleed, even in one color and reported out of order" {
  with_server(() => {
    var described = shore()
    described.steps.push(Step { ..coat("sky", "blue", 2, 5), name: "glaze" })
    (ann, painting) = student_painting(described)
    report_all(ann, painting, [("glaze", 5), ("sky", 0)])
    forecast = ann.get(painting)
    expect forecast.text_at("steps.0.step") == "sky" and forecast.json_at("steps.0.bleeds") == "[]"
    expect forecast.json_at("steps.1.reaches") == `["sky"]`
    expect forecast.json_at("steps.1.bleeds")
      == `[{"steps":["glaze","sky"],"colors":["blue","blue"],"path":["sky"]}]`
    expect forecast.int_at("end") == 7 and forecast.int_at("dry") == 20
  })
}

test "a null end and an empty minute count as left out" {
  with_server(() => {
    (ann, painting) = student_painting(shore())
    recorded = ann.post("{painting}/strokes", `{"step":"sky","start":0,"end":null}`)
    expect recorded.status() == 201 and recorded.int_at("end") == 5
    now = ann.get("{painting}/now?minute=")
    expect now.status() == 200 and now.body == ann.get("{painting}/now").body
  })
}

test "a student's reports show what bled, outlast a restart, and can be taken back" {
  with_server(() => {
    (ann, painting) = student_painting(shore())
    expect report(ann, painting, "sky", 0).body == `{"start":0,"end":5,"dry":20}`
    expect ann.post("{painting}/strokes", `{"step":"hill","start":6,"end":14}`).int_at("dry") == 24

    kill()
    start([])
    expect ann.get(painting).json_at("steps.1.bleeds.0.path") == `["hill","sky"]`

    expect ann.delete("{painting}/strokes?step=hill").status() == 204
    expect ann.delete("{painting}/strokes?step=hill").status() == 404
    expect report(ann, painting, "hill", 20).status() == 201
    expect ann.get(painting).int_at("steps.1.bleeds.size") == 0
    expect ann.delete(painting).status() == 204
  })
}

test "a report that can't be true is refused" {
  with_server(() => {
    (ann, painting) = student_painting(shore())
    expect report(ann, painting, "sky", 0).status() == 201
    expect report(ann, painting, "sky", 30).text_at("code") == "already_painted"
    expect report(ann, painting, "boat", 4).text_at("code") == "overlaps_another_step"
    expect report(ann, painting, "sea", 30).text_at("field") == "step"
    expect report(ann, painting, "boat", -1).text_at("field") == "start"
    instant = `{"step":"boat","start":9,"end":9}`
    expect ann.post("{painting}/strokes", instant).text_at("field") == "end"
    expect ann.get(painting).int_at("steps.size") == 1
  })
}

test "a step can't end after the last minute, even if its report has no end" {
  with_server(() => {
    (ann, painting) = student_painting(shore())
    expect_bad_field(report(ann, painting, "sky", 999_996), "end")
    expect ann.get(painting).int_at("steps.size") == 0

    expect report(ann, painting, "sky", 999_995).status() == 201
    now = ann.get("{painting}/now")
    expect now.int_at("minute") == 1_000_000
    expect now.body == ann.get("{painting}/now?minute=1000000").body
  })
}

test "a plan goes on past the last minute, though its steps can't be reported" {
  with_server(() => {
    (ann, painting) = student_painting(shore())
    _ = report(ann, painting, "sky", 999_995)
    expect ann.get("{painting}/now").body
      == `{"status":"paint","minute":1000000,"step":"lake","start":1000000,"check_first":[],"end":1000020,"overrun_minutes":999995}`
    expect_bad_field(report(ann, painting, "lake", 1_000_000), "end")
    expect_bad_field(report(ann, painting, "lake", 1_000_001), "start")
  })
}

test "whatever is reported near the last minute, the minute that's answered for can be asked for" {
  set_time_limit(120s)
  seed = u64(each(0..4))
  with_server(() => {
    described = random_exercise(seed, 4)
    (ann, painting) = student_painting(described)
    var rng = random.new(seed)
    for _ in 0..25 {
      (step, minute) = (described.steps[rng.below(4)], 1_000_000 - rng.below(8))
      var body = json.object().text("step", step.name).int("start", minute)
      var end = minute + step.minutes
      if rng.chance(0.3) {
        end = minute + rng.between(1, 4)
        body = body.int("end", end)
      }

      reply = ann.post("{painting}/strokes", body.finish())
      if rng.chance(0.3) {
        _ = touch(ann, painting, step.name, "wet", end + rng.below(3))
      }

      for view in ["next", "now"] {
        answer = ann.get("{painting}/{view}")
        expect ann.get("{painting}/{view}?minute={answer.int_at("minute")}").body == answer.body
      }

      if end > 1_000_000 {
        expect_bad_field(reply, "end")
      } else {
        expect ann.delete("{painting}/strokes?step={step.name.percent_encode()}").status() == 204
      }
    }
  })
}

test "a painting that already has a stroke past the last minute still opens, and can be mended" {
  with_old_painting(
    database.Migrations.steps,
    "insert into stroke values (1, 0, 1000000, 1000005)",
    () => {
      for view in ["", "/plan", "/now"] {
        expect admin().get("/paintings/1{view}").int_at("end") == 1_000_005
      }

      expect admin().get("/paintings/1/next").int_at("minute") == 1_000_005
      expect admin().delete("/paintings/1/strokes?step=sky").status() == 204
    },
  )
}

test "two paintings of one exercise keep their strokes apart" {
  with_server(() => {
    (ann, first) = student_painting(shore())
    second = start_painting(ann, 1)
    for painting in [first, second] { expect report(ann, painting, "sky", 0).status() == 201 }
    expect ann.delete("{first}/strokes?step=sky").status() == 204
    expect ann.get(first).int_at("steps.size") == 0 and ann.get(second).int_at("steps.size") == 1
  })
}

test "of the reports that are sent at once for the same minutes, only one is kept" {
  with_server(() => {
    (ann, painting) = student_painting(shore())
    steps = ["sky", "sky", "boat", "lake"]
    statuses = tasks.map_index(steps.size, at => report(ann, painting, steps[at], at).status())
    expect statuses.sorted() == [201, 409, 409, 409]
    expect ann.get(painting).int_at("steps.size") == 1
  })
}

test "a retry doesn't record a step twice, even if a reply is lost" {
  with_server(() => {
    (ann, painting) = student_painting(shore())
    retrying = ann.with_header("idempotency-key", "k")
    _ = simulate(only: [:lost_reply], () => report(retrying, painting, "sky", 0))
    expect report(retrying, painting, "sky", 0).status() == 201
    expect ann.get(painting).int_at("steps.size") == 1
  })
}

test "a student learns what's safe, what has to wait and why, and which blend is drying" {
  with_server(() => {
    var described = shore(blends: [["sky", "hill"]])
    described.steps[3].layer = 2
    (ann, painting) = student_painting(described)
    expect ann.get("{painting}/next").int_at("safe.size") == 3

    _ = report(ann, painting, "sky", 0)
    expect ann.get("{painting}/next?minute=16").json_at("safe")
      == `[{"step":"hill","misses_a_blend":false,"belongs_under":[],"check_first":[]},{"step":"lake","misses_a_blend":true,"belongs_under":[],"check_first":[]}]`

    _ = report(ann, painting, "lake", 5)
    next = ann.get("{painting}/next")
    expect next.int_at("minute") == 10 and next.int_at("safe.size") == 0
    expect next.text_at("wait.0.step") == "hill" and next.int_at("wait.0.safe_at") == 20
    expect next.json_at("wait.0.bleed.path") == `["hill","lake"]`
    expect next.json_at("later") == `[{"step":"boat","after":"hill"}]`
    expect next.json_at("open_blends") == `[{"step":"hill","into":"sky","start_by":19}]`

    late = ann.get("{painting}/next?minute=20")
    expect late.text_at("safe.0.step") == "hill"
    expect late.json_at("missed_blends") == `[["sky","hill"]]`
    expect ann.get("{painting}/next?minute=9").text_at("field") == "minute"
  })
}

test "open blends are listed most urgent first, and one that's missed no longer costs a mark" {
  with_server(() => {
    var described = shore(blends: [["sky", "hill", "lake"]])
    described.steps[lake].drying_minutes = 4
    (ann, painting) = student_painting(described)
    report_all(ann, painting, [("sky", 0), ("lake", 5)])
    expect ann.get("{painting}/next?minute=10").json_at("open_blends")
      == `[{"step":"hill","into":"lake","start_by":13},{"step":"hill","into":"sky","start_by":19}]`
    expect marks(ann, painting, 10) == "hill false, boat true"

    expect ann.get("{painting}/next?minute=14").json_at("open_blends")
      == `[{"step":"hill","into":"sky","start_by":19}]`
    expect marks(ann, painting, 14) == "hill false, boat false"
    expect ann.get("{painting}/now?minute=14").body
      == `{"status":"paint","minute":14,"step":"hill","start":14,"check_first":["lake"],"end":24,"overrun_minutes":0,"missed_blends":[["lake","hill"]]}`
  })
}

test "a step misses a blend if it keeps the second half waiting until the first is dry" {
  with_server(() => {
    (ann, painting) = student_painting(shore(blends: [["sky", "hill"]]))
    _ = report(ann, painting, "sky", 0)
    expect marks(ann, painting, 5) == "hill false, lake true, boat false"
  })
}

test "a step misses no blend if it dries with a minute to spare" {
  with_server(() => {
    var described = shore(blends: [["sky", "hill"]])
    described.steps[lake].drying_minutes = 9
    (ann, painting) = student_painting(described)
    _ = report(ann, painting, "sky", 0)
    expect marks(ann, painting, 5) == "hill false, lake false, boat false"
    expect marks(ann, painting, 6) == "hill false, lake true, boat false"
  })
}

test "a step misses a blend that it begins while a neighbor has too long to dry" {
  with_server(() => {
    var described = shore(blends: [["sky", "hill"]])
    described.steps[lake].drying_minutes = 30
    (ann, painting) = student_painting(described)
    _ = report(ann, painting, "lake", 0)
    for minute in [5, 15] {
      expect marks(ann, painting, minute) == "sky true, boat false"
    }

    expect marks(ann, painting, 16) == "sky false, boat false"
  })
}

test "a step misses a blend that it begins before the coat under the second half" {
  with_server(() => {
    var described = shore(blends: [["sky", "hill"]])
    described.steps.insert(hill, Step { ..coat("hill", "ochre", 5, 10), name: "hill base" })
    (ann, painting) = student_painting(described)
    expect marks(ann, painting, 0) == "sky true, hill base false, lake false, boat false"
  })
}

test "without a plan, no step is blamed for the blend that's in the way" {
  with_server(() => {
    (ann, painting) = student_painting(shore(blends: [["sky", "hill"]]))
    report_all(ann, painting, [("sky", 0), ("lake", 5)])
    for minute in [10, 15] {
      expect ann.get("{painting}/plan?minute={minute}").text_at("status") == "no_order_found"
      next = ann.get("{painting}/next?minute={minute}")
      expect next.json_at("blends_in_the_way") == `[["sky","hill"]]`
      expect next.json_at("open_blends") == `[{"step":"hill","into":"sky","start_by":19}]`
      expect marks(ann, painting, minute) == "boat false"
    }

    expect marks(ann, painting, 20) == "hill false, boat false"
  })
}

test "of 99 safe steps, just the one that misses a blend is marked" {
  set_time_limit(120s)
  with_server(() => {
    var described = shore(blends: [["sky", "hill"]]), expected = "hill false, lake true, boat false"
    add_stars(edit described, 96)
    for at in 0..96 { expected.add(", star {at} false") }
    (ann, painting) = student_painting(described)
    _ = report(ann, painting, "sky", 0)
    expect marks(ann, painting, 5) == expected
  })
}

test "a plan fills the drying time, and says by how much it overruns the class" {
  with_server(() => {
    tess = add_account("tess", "teacher")
    plan =
      tess.get("/exercises/{add_exercise(tess, Description { ..shore(), class_minutes: 22 })}/plan")
    expect plan.text_at("status") == "planned"
    expect [0, 1, 2].map(at => plan.text_at("steps.{at}.step")) == ["sky", "lake", "boat"]
    expect plan.json_at("steps.3")
      == `{"step":"hill","wait_minutes":5,"start":20,"end":25,"dry":35,"blends_into":[],"belongs_under":[]}`
    expect plan.int_at("end") == 25 and plan.int_at("dry") == 35
    expect plan.int_at("overrun_minutes") == 3
  })
}

test "an exercise that fits the class as it's written isn't planned to overrun" {
  stars = each(0, 5)  // With five, there are too many steps to try every order.
  with_server(() => {
    tess = add_account("tess", "teacher")
    var described = seascape()
    add_stars(edit described, stars)
    path = "/exercises/{add_exercise(tess, described)}"
    forecast = tess.get("{path}/forecast")
    expect [0, 1, 2, 3].all(at => forecast.int_at("steps.{at}.bleeds.size") == 0)
    expect forecast.int_at("missed_blends.size") == 0 and forecast.int_at("end") == 20 + stars

    plan = tess.get("{path}/plan")
    expect plan.int_at("end") == 20 + stars and plan.int_at("overrun_minutes") == 0
  })
}

test "a blend that can't be made gets no plan, but its name" {
  with_server(() => {
    tess = add_account("tess", "teacher")
    var described = shore(blends: [["sky", "hill"]])
    for edit step in described.steps { step.drying_minutes = 0 }
    expect tess.get("/exercises/{add_exercise(tess, described)}/plan").body
      == `{"status":"no_order_found","blends":[["sky","hill"]]}`
  })
}

test "a student's plan starts from their progress, and gives up a blend only once it has dried" {
  with_server(() => {
    (ann, painting) =
      student_painting(Description { ..shore(blends: [["sky", "hill"]]), class_minutes: 30 })
    _ = report(ann, painting, "sky", 0)
    in_time = ann.get("{painting}/plan?minute=19")
    expect in_time.json_at("steps.0")
      == `{"step":"hill","wait_minutes":0,"start":19,"end":24,"dry":34,"blends_into":["sky"],"belongs_under":[]}`
    expect in_time.int_at("steps.size") == 3 and in_time.int_at("overrun_minutes") == 9
    expect ann.get("{painting}/plan?minute=20").json_at("steps.0.blends_into") == "[]"

    // The lake keeps the hill waiting until the sky is dry.
    _ = report(ann, painting, "lake", 5)
    expect ann.get("{painting}/plan").text_at("status") == "no_order_found"
    expect ann.get("{painting}/plan?minute=20").text_at("status") == "planned"

    report_all(ann, painting, [("hill", 20), ("boat", 27)])
    expect ann.get("{painting}/plan?minute=60").body
      == `{"status":"planned","steps":[],"end":32,"dry":37,"overrun_minutes":2,"missed_blends":[["sky","hill"]]}`
  })
}

fn timed_bands(minutes: [Int], drying_minutes: [Int], wait_minutes: [Int]) -> Description {
  var described = row_of_bands(minutes.size)
  for at, edit step in described.steps {
    step.minutes = minutes[at]
    step.drying_minutes = drying_minutes[at]
    step.wait_minutes = wait_minutes[at]
  }

  described
}

test "a student who keeps painting their plan's first step is always given the exercise's end" {
  with_server(() => {
    (ann, painting) = student_painting(
      timed_bands(
        [3, 4, 3, 3, 2, 3, 1, 3, 3, 3],
        [3, 3, 35, 1, 2, 5, 3, 40, 11, 2],
        [2, 1, 2, 0, 0, 0, 0, 0, 0, 2],
      )
    )

    var plan = ann.get("/exercises/1/plan")
    expect starts(plan) == "b1 0, b2 3, b3 7, b4 10, b5 13, b6 15, b7 18, b8 19, b9 22, b10 25"
    expect plan.int_at("end") == 28
    for _ in 0..10 {
      first = report(ann, painting, plan.text_at("steps.0.step"), plan.int_at("steps.0.start"))
      expect first.status() == 201
      plan = ann.get("{painting}/plan")
      expect plan.int_at("end") == 28 and plan.int_at("overrun_minutes") == 0
    }
  })
}

test "the exercise's end is kept after a restart, for a student who hasn't asked before" {
  with_server(() => {
    (ann, painting) = student_painting(
      timed_bands(
        [3, 3, 4, 1, 3, 3, 3, 4, 3, 1],
        [27, 5, 24, 1, 3, 35, 3, 39, 4, 6],
        [0, 1, 1, 0, 0, 0, 0, 1, 0, 0],
      )
    )

    plan = ann.get("/exercises/1/plan")
    expect starts(plan).starts_with("b2 0, b3 3, b1 7, ") and plan.int_at("end") == 28
    _ = report(ann, painting, "b2", 0)
    kill()
    start([])
    expect ann.get("{painting}/plan").int_at("end") == 28
  })
}

test "keeping to the plan means the exercise's plan at the student's own percent" {
  set_time_limit(120s)
  percent = each(60, 150)
  with_server(() => {
    (ann, _) = student_painting(working_bands(1, 12))
    painting = start_painting(ann, 1, percent: percent)
    original = ann.get("/exercises/1/plan?drying_percent={percent}")
    for count in 1..=3 {
      step = original.text_at("steps.{count - 1}.step")
      _ = report(ann, painting, step, original.int_at("steps.{count - 1}.start"))
      rest = ann.get("{painting}/plan")
      for at in count..12 {
        expect rest.json_at("steps.{at - count}") == original.json_at("steps.{at}")
      }
    }
  })
}

test "a skipped step keeps its place, and names the later coat that it would cover, wet or dry" {
  with_server(() => {
    (ann, painting) = student_painting(dusk())
    _ = report(ann, painting, "clouds", 0)
    next = ann.get("{painting}/next?minute=3")
    expect steps_with(next, "safe", "belongs_under") == "boat []"
      and steps_with(next, "wait", "belongs_under") == `wash ["clouds"], hill []`
    expect next.int_at("wait.0.safe_at") == 8 and next.int_at("wait.1.safe_at") == 8
    expect next.json_at("later") == `[{"step":"birds","after":"wash"}]`

    expect steps_with(ann.get("{painting}/next?minute=8"), "safe", "belongs_under")
      == `wash ["clouds"], hill [], boat []`
    plan = ann.get("{painting}/plan?minute=8")
    expect starts(plan) == "wash 8, hill 23, boat 28, birds 38"
    expect steps_with(plan, "steps", "belongs_under")
      == `wash ["clouds"], hill [], boat [], birds []`
  })
}

test "`belongs_under` names higher layers, in the teacher's order, until they're taken back" {
  with_server(() => {
    (ann, painting) = student_painting(dusk())
    report_all(ann, painting, [("birds", 0), ("clouds", 5)])
    (next, plan) = ("{painting}/next?minute=13", "{painting}/plan?minute=13")
    expect steps_with(ann.get(next), "safe", "belongs_under")
      == `wash ["clouds","birds"], hill ["birds"], boat ["birds"]`
    expect starts(ann.get(plan)) == "wash 13, boat 18, hill 28"
    expect steps_with(ann.get(plan), "steps", "belongs_under")
      == `wash ["clouds","birds"], boat ["birds"], hill ["birds"]`

    _ = ann.delete("{painting}/strokes?step=birds")
    expect steps_with(ann.get(next), "safe", "belongs_under") == `wash ["clouds"], hill [], boat []`

    _ = ann.delete("{painting}/strokes?step=clouds")
    expect steps_with(ann.get(next), "safe", "belongs_under") == "wash [], hill [], boat []"
    for path in [plan, "/exercises/1/plan"] {
      reply = ann.get(path)
      expect [0, 1, 2, 3, 4].all(at => reply.json_at("steps.{at}.belongs_under") == "[]")
    }
  })
}

test "a step may both blend into a later coat and belong under it" {
  with_server(() => {
    (ann, painting) = student_painting(Description { ..dusk(), blends: [["wash", "clouds"]] })
    _ = report(ann, painting, "clouds", 0)
    expect ann.get("{painting}/next?minute=3").json_at("safe.0")
      == `{"step":"wash","misses_a_blend":false,"belongs_under":["clouds"],"check_first":[]}`

    plan = ann.get("{painting}/plan?minute=3")
    expect starts(plan).starts_with("wash 3, ")
    expect plan.json_at("steps.0.blends_into") == `["clouds"]`
    expect plan.json_at("steps.0.belongs_under") == `["clouds"]`
  })
}

test "an exercise's forecast and plan allow for the room" {
  with_server(() => {
    tess = add_account("tess", "teacher")
    path = "/exercises/{add_exercise(tess, shore())}"
    usual = tess.get("{path}/plan")
    expect starts(usual) == "sky 0, lake 5, boat 10, hill 20" and usual.int_at("end") == 25

    damp = tess.get("{path}/plan?drying_percent=150")
    expect starts(damp) == "hill 0, boat 5, sky 20, lake 25"
    expect damp.int_at("end") == 30 and damp.int_at("overrun_minutes") == 5

    forecast = tess.get("{path}/forecast?drying_percent=150")
    expect [0, 1, 2, 3].map(at => forecast.int_at("steps.{at}.dry")) == [28, 25, 30, 28]
    expect json.decode<Description>(tess.get(path).body) == shore()
  })
}

test "a forecast and a plan at a percent are as if the teacher had written the room's times" {
  set_time_limit(120s)
  with_server(() => {
    tess = add_account("tess", "teacher")
    for percent in [25, 33, 99, 101, 150, 400] {
      for described in [random_exercise(u64(percent), 10), tangled_exercise(u64(percent), 7)] {
        id = add_exercise(tess, described)
        rewritten = add_exercise(tess, model.in_room(described, percent))
        for view in ["forecast", "plan"] {
          reply = tess.get("/exercises/{id}/{view}?drying_percent={percent}")
          expect reply.status() == 200
          expect reply.body == tess.get("/exercises/{rewritten}/{view}").body
        }
      }
    }
  })
}

test "a painting shows its percent, and dries and is planned by it" {
  with_server(() => {
    (ann, usual) = student_painting(shore())
    damp = `{"id":2,"exercise_id":1,"drying_percent":150}`
    expect post_painting(ann, 1, percent: 150).body == damp
    kill()
    start([])
    expect ann.get("/paintings").json_at("items.1") == damp
    expect ann.get("/paintings").int_at("items.0.drying_percent") == 100

    expect ann.get("/paintings/2/plan").body == ann.get("/exercises/1/plan?drying_percent=150").body
    expect report(ann, "/paintings/2", "hill", 0).int_at("dry") == 20
    expect ann.get("/paintings/2/plan").int_at("end") == 30
    expect report(ann, usual, "hill", 0).int_at("dry") == 15
  })
}

test "a painting from before there were percents is at 100" {
  with_old_painting(
    database.Migrations.steps[..6],
    "insert into stroke values (1, 0, 0, 5)",
    () => {
      expect admin().get("/paintings").int_at("items.0.drying_percent") == 100
      expect admin().get("/paintings/1").int_at("steps.0.dry") == 20
      expect_dry(touch(admin(), "/paintings/1", "sky", "wet", 20), 23)
    },
  )
}

test "a percent has to be a whole number from 25 to 400" {
  with_server(() => {
    (ann, _) = student_painting(shore())
    for percent in ["24", "401", "1.5", "100.5", "-100"] {
      body = `{"exercise_id":1,"drying_percent":N}`.replace("N", percent)
      expect_bad_field(ann.post("/paintings", body), "drying_percent")
      for view in ["forecast", "plan"] {
        expect_bad_field(ann.get("/exercises/1/{view}?drying_percent={percent}"), "drying_percent")
      }
    }

    expect ann.get("/paintings").int_at("items.size") == 1
    for percent in [25, 400] {
      expect post_painting(ann, 1, percent: percent).status() == 201
    }
  })
}

test "a percent can't be null or empty" {
  with_server(() => {
    (ann, _) = student_painting(shore())
    body = `{"exercise_id":1,"drying_percent":null}`
    expect_bad_field(ann.post("/paintings", body), "drying_percent")
    expect_bad_field(ann.get("/exercises/1/plan?drying_percent="), "drying_percent")
  })
}

test "paint that's found wet holds its neighbor back, until it's found dry" {
  with_server(() => {
    (ann, painting) = all_but_the_hill()
    expect marks(ann, painting, 20) == "hill false"
    expect_dry(touch(ann, painting, "lake", "dry", 20), 20)
    expect_dry(touch(ann, painting, "sky", "wet", 20), 23)
    next = ann.get("{painting}/next")
    expect next.int_at("minute") == 20 and next.int_at("safe.size") == 0
    expect next.text_at("wait.0.step") == "hill" and next.int_at("wait.0.safe_at") == 23
    plan = ann.get("{painting}/plan")
    expect plan.int_at("end") == 28 and plan.int_at("overrun_minutes") == 3
    for view in ["next", "plan"] {
      expect_bad_field(ann.get("{painting}/{view}?minute=19"), "minute")
    }

    expect marks(ann, painting, 23) == "hill false"
    expect_dry(touch(ann, painting, "sky", "dry", 22), 22)
    expect marks(ann, painting, 22) == "hill false"
    expect ann.get("{painting}/plan").int_at("end") == 27
  })
}

test "paint that's found dry frees its neighbor, and can't then have been wet" {
  with_server(() => {
    (ann, painting) = student_painting(shore())
    _ = report(ann, painting, "sky", 0)
    expect_dry(touch(ann, painting, "sky", "wet", 6), 20)
    expect_dry(touch(ann, painting, "sky", "dry", 8), 8)
    expect marks(ann, painting, 8) == "hill false, lake false, boat false"
    expect starts(ann.get("{painting}/plan")) == "hill 8, boat 13, lake 23"

    expect_dry(touch(ann, painting, "sky", "dry", 8), 8)
    expect_dry(touch(ann, painting, "sky", "wet", 7), 8)
    expect_conflict(touch(ann, painting, "sky", "wet", 8), "contradicts_a_check")
    expect_conflict(touch(ann, painting, "sky", "dry", 6), "contradicts_a_check")
    expect ann.get(painting).int_at("steps.0.dry") == 8
  })
}

test "a check can reveal a bleed, which outlasts a restart and goes when it's taken back" {
  with_server(() => {
    (ann, painting) = student_painting(shore())
    report_all(ann, painting, [("sky", 0), ("hill", 20)])
    before = ann.get(painting)
    expect before.json_at("steps.0.bleeds") == "[]" and before.json_at("steps.1.bleeds") == "[]"
    expect before.int_at("steps.0.dry") == 20

    expect_dry(touch(ann, painting, "sky", "wet", 21), 24)
    bleeds = `[{"steps":["hill","sky"],"colors":["green","blue"],"path":["hill","sky"]}]`
    expect ann.get(painting).json_at("steps.1.bleeds") == bleeds
    kill()
    start([])
    expect ann.get(painting).json_at("steps.1.bleeds") == bleeds

    expect ann.delete("{painting}/checks?step=sky").status() == 204
    expect ann.get(painting).body == before.body
    for step in ["sky", "hill", "boat"] {
      expect ann.delete("{painting}/checks?step={step}").status() == 404
    }
  })
}

test "a check can reopen a blend or lose one, and is taken back with its stroke" {
  with_server(() => {
    (ann, painting) = student_painting(shore(blends: [["hill", "lake"]]))
    _ = report(ann, painting, "hill", 0)
    expect ann.get("{painting}/next?minute=16").json_at("missed_blends") == `[["hill","lake"]]`

    expect_dry(touch(ann, painting, "hill", "wet", 16), 19)
    next = ann.get("{painting}/next")
    expect next.json_at("missed_blends") == "[]"
    expect next.json_at("open_blends") == `[{"step":"lake","into":"hill","start_by":18}]`
    expect marks(ann, painting, 16) == "lake false, boat true"
    expect starts(ann.get("{painting}/plan")) == "lake 16, sky 21, boat 26"

    expect ann.delete("{painting}/strokes?step=hill").status() == 204
    expect report(ann, painting, "hill", 0).int_at("dry") == 15
    expect ann.get("{painting}/next").int_at("minute") == 5

    expect_dry(touch(ann, painting, "hill", "dry", 8), 8)
    expect ann.get("{painting}/next").json_at("missed_blends") == `[["hill","lake"]]`
    expect starts(ann.get("{painting}/plan")) == "sky 8, lake 13, boat 18"
  })
}

test "a forecast's missed blends are as of the last stroke's end, even after a later check" {
  with_server(() => {
    (ann, painting) = student_painting(shore(blends: [["hill", "lake"]]))
    _ = report(ann, painting, "hill", 0)
    expect_dry(touch(ann, painting, "hill", "dry", 8), 8)
    expect ann.get(painting).json_at("missed_blends") == "[]"

    _ = report(ann, painting, "boat", 8)
    expect ann.get(painting).json_at("missed_blends") == `[["hill","lake"]]`
  })
}

test "a check that can't be true is refused for its first fault, and changes nothing" {
  with_server(() => {
    (ann, painting) = student_painting(shore())
    _ = report(ann, painting, "sky", 0)
    before = ann.get("{painting}/next").body
    expect_bad_field(touch(ann, painting, "sea", "dry", 9), "step")
    for step in ["sky", "hill"] {
      expect_bad_field(touch(ann, painting, step, "damp", 9), "found")
      for minute in [-1, 1_000_001] {
        expect_bad_field(touch(ann, painting, step, "wet", minute), "minute")
      }
    }

    expect_bad_field(touch(ann, painting, "sky", "dry", 4), "minute")
    expect_conflict(touch(ann, painting, "hill", "dry", 4), "not_painted")
    expect_bad_field(ann.delete("{painting}/checks?step=sea"), "step")
    expect ann.get("{painting}/next").body == before

    expect_dry(touch(ann, painting, "sky", "dry", 5), 5)
    _ = report(ann, painting, "boat", 5)
    expect_dry(touch(ann, painting, "boat", "wet", 1_000_000), 1_000_003)
    expect_bad_field(touch(ann, painting, "boat", "dry", 9), "minute")
  })
}

test "the latest check is the minute that's asked about, even if it moved nothing" {
  with_server(() => {
    (ann, painting) = student_painting(shore())
    _ = report(ann, painting, "sky", 0)
    for minute in [30, 40, 25] { expect_dry(touch(ann, painting, "sky", "dry", minute), 20) }
    expect ann.get("{painting}/next").int_at("minute") == 40
    expect_bad_field(ann.get("{painting}/plan?minute=39"), "minute")

    _ = report(ann, painting, "boat", 38)
    expect ann.get("{painting}/next").int_at("minute") == 43
    expect_bad_field(ann.get("{painting}/plan?minute=42"), "minute")
  })
}

test "of two checks that are sent at once and contradict each other, only one is kept" {
  with_server(() => {
    (ann, painting) = student_painting(shore())
    _ = report(ann, painting, "sky", 0)
    found = ["wet", "dry"]
    statuses = tasks.map_index(2, at => touch(ann, painting, "sky", found[at], 18).status())
    expect statuses.sorted() == [201, 409]
    expect ann.get(painting).int_at("steps.0.dry") == if statuses[0] == 201 { 21 } else { 18 }
  })
}

test "of the checks that are sent at once and agree, none is lost" {
  with_server(() => {
    (ann, painting) = student_painting(shore())
    _ = report(ann, painting, "sky", 0)
    sent = [("wet", 30), ("dry", 50), ("wet", 25), ("dry", 32)]
    statuses =
      tasks.map_index(4, at => touch(ann, painting, "sky", sent[at].0, sent[at].1).status())
    expect statuses == [201, 201, 201, 201] and ann.get(painting).int_at("steps.0.dry") == 32
    expect ann.get("{painting}/next").int_at("minute") == 50
  })
}

test "`check_first` names a safe step's neighbors, until each has been found dry" {
  with_server(() => {
    (ann, painting) = all_but_the_hill()
    expect check_first(ann, painting, 20) == `hill ["sky","lake"]`
    _ = touch(ann, painting, "lake", "dry", 20)
    _ = touch(ann, painting, "sky", "wet", 20)
    expect check_first(ann, painting, 23) == `hill ["sky"]`
    _ = touch(ann, painting, "sky", "dry", 22)
    expect check_first(ann, painting, 22) == "hill []"
  })
}

test "paint that's found dry early needn't be touched again" {
  with_server(() => {
    (ann, painting) = student_painting(shore())
    _ = report(ann, painting, "sky", 0)
    for (found, minute) in [("wet", 6), ("dry", 8)] {
      _ = touch(ann, painting, "sky", found, minute)
    }

    expect check_first(ann, painting, 8) == "hill [], lake [], boat []"
  })
}

test "`check_first` names what touches the wet paint that a safe step blends into" {
  with_server(() => {
    (ann, painting) = student_painting(shore(blends: [["hill", "lake"]]))
    report_all(ann, painting, [("sky", 0), ("hill", 20)])
    expect check_first(ann, painting, 25) == `lake ["sky"], boat []`

    _ = touch(ann, painting, "sky", "wet", 25)
    next = ann.get("{painting}/next")
    expect next.text_at("wait.0.step") == "lake" and next.int_at("wait.0.safe_at") == 28
  })
}

test "`check_first` names a coat on the step's own area, and goes by the teacher's order" {
  with_server(() => {
    (ann, painting) = student_painting(dusk())
    report_all(ann, painting, [("hill", 0), ("wash", 15)])
    expect check_first(ann, painting, 30) == `clouds ["wash","hill"], boat []`
  })
}

test "a step is to be touched first even if it dries at once and may mix with the next" {
  with_server(() => {
    var described = shore(blends: [["sky", "hill"]])
    described.steps[sky].drying_minutes = 0
    (ann, painting) = student_painting(described)
    _ = report(ann, painting, "sky", 0)
    expect ann.get("{painting}/now").body
      == `{"status":"paint","minute":5,"step":"hill","start":5,"check_first":["sky"],"end":25,"overrun_minutes":0,"missed_blends":[["sky","hill"]]}`
  })
}

test "`now` begins with the first step of the plan at the student's own percent" {
  with_server(() => {
    (ann, painting) = student_painting(shore())
    expect ann.get("{painting}/now").body
      == `{"status":"paint","minute":0,"step":"sky","start":0,"check_first":[],"end":25,"overrun_minutes":0}`
    expect ann.get("{start_painting(ann, 1, percent: 150)}/now").body
      == `{"status":"paint","minute":0,"step":"hill","start":0,"check_first":[],"end":30,"overrun_minutes":5}`
  })
}

test "`now` says to wait until the step starts, and what to touch then" {
  with_server(() => {
    (ann, painting) = all_but_the_hill()
    waiting = `{"status":"wait","minute":15,"step":"hill","start":20,"check_first":["sky","lake"],"end":25,"overrun_minutes":0}`
    expect ann.get("{painting}/now").body == waiting
    expect ann.get("{painting}/now?minute=20").body
      == `{"status":"paint","minute":20,"step":"hill","start":20,"check_first":["sky","lake"],"end":25,"overrun_minutes":0}`
    expect ann.get("{painting}/now?minute=22").body
      == `{"status":"paint","minute":22,"step":"hill","start":22,"check_first":["sky","lake"],"end":27,"overrun_minutes":2}`
    expect ann.get("{painting}/now").body == waiting  // Asking has changed nothing.
  })
}

test "`now` goes by the student's checks" {
  with_server(() => {
    (ann, painting) = all_but_the_hill()
    _ = touch(ann, painting, "lake", "dry", 20)
    _ = touch(ann, painting, "sky", "wet", 20)
    expect ann.get("{painting}/now").body
      == `{"status":"wait","minute":20,"step":"hill","start":23,"check_first":["sky"],"end":28,"overrun_minutes":3}`
    expect_bad_field(ann.get("{painting}/now?minute=19"), "minute")

    _ = touch(ann, painting, "sky", "dry", 22)
    expect ann.get("{painting}/now").body
      == `{"status":"paint","minute":22,"step":"hill","start":22,"check_first":[],"end":27,"overrun_minutes":2}`
  })
}

test "`now` is done once every step is reported" {
  with_server(() => {
    (ann, painting) = all_but_the_hill()
    _ = report(ann, painting, "hill", 22)
    expect ann.get("{painting}/now?minute=40").body
      == `{"status":"done","minute":40,"end":27,"overrun_minutes":2}`
    expect ann.get("{painting}/now").body
      == `{"status":"done","minute":27,"end":27,"overrun_minutes":2}`
  })
}

test "`now` finds no order until the blend that's in the way is given up, and then names it" {
  with_server(() => {
    (ann, painting) = student_painting(shore(blends: [["hill", "lake"]]))
    report_all(ann, painting, [("sky", 0), ("lake", 5)])
    stuck = ann.get("{painting}/now")
    expect stuck.status() == 200 and stuck.body == `{"status":"no_order_found","minute":10}`
    expect ann.get("{painting}/now?minute=20").body
      == `{"status":"paint","minute":20,"step":"hill","start":20,"check_first":["sky","lake"],"end":30,"overrun_minutes":5,"missed_blends":[["lake","hill"]]}`
    expect ann.get("{painting}/plan?minute=20").json_at("missed_blends") == `[["lake","hill"]]`

    report_all(ann, painting, [("hill", 20), ("boat", 25)])
    expect ann.get("{painting}/now").body
      == `{"status":"done","minute":30,"end":30,"overrun_minutes":5,"missed_blends":[["lake","hill"]]}`
  })
}

test "`now` and the plan name a blend that a check has lost, until it's taken back" {
  with_server(() => {
    (ann, painting) = student_painting(shore(blends: [["hill", "lake"]]))
    (now, plan) = ("{painting}/now?minute=8", "{painting}/plan?minute=8")
    _ = report(ann, painting, "lake", 0)
    in_time = `{"status":"paint","minute":8,"step":"hill","start":8,"check_first":[],"end":28,"overrun_minutes":3}`
    expect ann.get(now).body == in_time and not ann.get(plan).contains("missed_blends")

    _ = touch(ann, painting, "lake", "dry", 8)
    expect ann.get(now).body
      == `{"status":"paint","minute":8,"step":"hill","start":8,"check_first":[],"end":28,"overrun_minutes":3,"missed_blends":[["lake","hill"]]}`
    expect ann.get(plan).json_at("missed_blends") == `[["lake","hill"]]`

    _ = ann.delete("{painting}/checks?step=lake")
    expect ann.get(now).body == in_time and not ann.get(plan).contains("missed_blends")
  })
}

test "`now` refuses a minute just as the plan does, and a painting that doesn't exist" {
  with_server(() => {
    (ann, painting) = all_but_the_hill()
    for minute in ["-1", "1.5", "14", "1000001"] {
      refusal = ann.get("{painting}/now?minute={minute}")
      expect_bad_field(refusal, "minute")
      expect refusal.body == ann.get("{painting}/plan?minute={minute}").body
    }

    expect ann.get("/paintings/99/now").status() == 404
  })
}

test "`now` never gives a skipped step without the work that it would cover" {
  with_server(() => {
    (ann, painting) = student_painting(dusk())
    report_all(ann, painting, [("birds", 0), ("clouds", 5), ("boat", 8)])
    expect ann.get("{painting}/now").body
      == `{"status":"paint","minute":13,"step":"wash","start":13,"belongs_under":["clouds","birds"],"check_first":["clouds","birds"],"end":33,"overrun_minutes":0}`

    _ = report(ann, painting, "wash", 13)
    expect ann.get("{painting}/now").body
      == `{"status":"wait","minute":18,"step":"hill","start":28,"belongs_under":["birds"],"check_first":["wash","clouds","birds"],"end":33,"overrun_minutes":0}`
  })
}

// The boat and the sail should blend, but each is dry before the other can begin.
fn sail() -> Description {
  var described = shore(blends: [["hill", "lake"]])
  described.areas.push(Area { name: "sail", touches: ["boat"] })
  described.steps.push(coat("sail", "white", 5, 0))
  described.steps[boat].drying_minutes = 0
  described.blends.push(["boat", "sail"])
  described
}

test "an impossible blend is set aside, and the marks still guard the others" {
  with_server(() => {
    (ann, painting) = student_painting(sail())
    _ = report(ann, painting, "sky", 0)
    expect marks(ann, painting, 5) == "lake true, boat false, sail false"
    expect marks(ann, painting, 6) == "lake false, boat false, sail false"
    expect ann.get("{painting}/next?minute=5").json_at("blends_in_the_way") == `[["boat","sail"]]`

    _ = report(ann, painting, "boat", 5)
    expect not ann.get("{painting}/next?minute=10").contains("blends_in_the_way")
    expect marks(ann, painting, 10) == "lake false, sail false"
    for view in ["next", "plan", "now"] {
      expect ann.get("{painting}/{view}?minute=10").json_at("missed_blends") == `[["boat","sail"]]`
    }
  })
}

test "without a plan, the marks guard an open blend until it's missed" {
  with_server(() => {
    (ann, painting) = student_painting(sail())
    _ = report(ann, painting, "lake", 0)
    expect marks(ann, painting, 5) == "sky true, hill false, boat false, sail false"
    expect marks(ann, painting, 10) == "sky true, hill false, boat true, sail true"
    expect marks(ann, painting, 15) == "sky false, hill false, boat false, sail false"
    expect ann.get("{painting}/plan?minute=15").body
      == `{"status":"no_order_found","blends":[["boat","sail"]],"missed_blends":[["lake","hill"]]}`
    expect ann.get("{painting}/now?minute=15").body
      == `{"status":"no_order_found","minute":15,"missed_blends":[["lake","hill"]]}`
  })
}

test "in a dry room, one pair of a blend is set aside, and may still mix" {
  with_server(() => {
    var described = shore(blends: [["sky", "hill", "lake"]])
    described.areas[0].touches.push("lake")
    for step in [sky, hill, lake] { described.steps[step].drying_minutes = 8 }
    (ann, _) = student_painting(described)
    painting = start_painting(ann, 1, percent: 60)
    expect marks(ann, painting, 0) == "sky false, hill true, lake false, boat false"
    expect ann.get("{painting}/next").json_at("blends_in_the_way") == `[["sky","lake"]]`

    _ = report(ann, painting, "sky", 0)
    expect marks(ann, painting, 5) == "hill false, lake true, boat true"
  })
}

fn expect_unknown_name(reply: Reply, name: Str) {
  expect_bad_field(reply, name)
  expect reply.text_at("code") == "unknown_name"
}

test "a slip in the query is refused, and changes nothing" {
  with_server(() => {
    (ann, painting) = student_painting(shore())
    _ = report(ann, painting, "sky", 0)
    _ = touch(ann, painting, "sky", "wet", 20)
    expect_unknown_name(ann.delete("{painting}?step=sky"), "step")
    expect_unknown_name(ann.delete("{painting}/checks?step=sky&minute=3"), "minute")
    expect_unknown_name(ann.post("{painting}/strokes?end=9", `{"step":"lake","start":5}`), "end")
    forecast = ann.get(painting)
    expect forecast.int_at("steps.size") == 1 and forecast.int_at("steps.0.dry") == 23

    bo = add_account("bo", "student")
    for query in ["minutes=25", "minutes"] {
      for student in [ann, bo] {
        expect_unknown_name(student.get("{painting}/now?{query}"), "minutes")
      }

      expect anonymous().get("{painting}/now?{query}").status() == 401
    }

    expect_unknown_name(ann.get("/exercises/1/plan?drying_precent=400"), "drying_precent")
    for path in ["{painting}/now?", "/exercises?limit=1", "/healthz?x=1"] {
      expect ann.get(path).status() == 200
    }
  })
}

test "a query's names are read decoded, after the caller's role, and for HEAD as for GET" {
  with_server(() => {
    (ann, painting) = student_painting(shore())
    expect ann.get("{painting}/now?&%6Dinute=4&").int_at("minute") == 4
    expect_unknown_name(ann.get("{painting}/now?Minute=4"), "Minute")
    expect ann.delete("{painting}?=sky").text_at("code") == "unknown_name"
    expect ann.delete("/exercises/1?step=sky").status() == 403
    expect ann.call("HEAD", "{painting}/now?minute=4", "").status() == 200
    expect ann.call("HEAD", "{painting}/now?minutes=4", "").status() == 400
  })
}

// Each query name that README.md gives, and the routes that take it.
const documented_names: List<(Text, List<Text>)> = [
  ("after", ["GET /exercises", "GET /paintings"]),
  ("limit", ["GET /exercises", "GET /paintings"]),
  ("drying_percent", ["GET /exercises/:id/forecast", "GET /exercises/:id/plan"]),
  ("step", ["DELETE /paintings/:id/strokes", "DELETE /paintings/:id/checks"]),
  ("minute", ["GET /paintings/:id/next", "GET /paintings/:id/plan", "GET /paintings/:id/now"]),
  ("id", []),
]

// A body that the route would otherwise act on.
fn body_for(route: Str) -> Text {
  match route {
    "POST /accounts" => `{"name":"cy","role":"student"}`
    "POST /exercises" => json.encode(shore())
    "POST /paintings" => `{"exercise_id":1}`
    "POST /paintings/:id/strokes" => `{"step":"lake","start":5}`
    "POST /paintings/:id/checks" => `{"step":"sky","minute":30,"found":"dry"}`
    else => ""
  }
}

// This finds each route by itself, so it covers one that's added later.
test "each route refuses just the query names that it doesn't take, whatever its id refers to" {
  set_time_limit(120s)
  with_server(() => {
    // Painting 1 is the caller's own, 2 is a student's, and 3 doesn't exist.
    for _ in 0..2 { _ = add_exercise(admin(), shore()) }
    for painter in [admin(), add_account("ann", "student")] {
      painting = start_painting(painter, 1)
      _ = report(painter, painting, "sky", 0)
      _ = touch(painter, painting, "sky", "wet", 20)
    }

    before = test_db.read_rows()
    routes = served_routes().filter(((_, pattern)) => pattern != "/healthz")
    expect routes.size >= 19
    for (method, pattern) in routes {
      route = "{method} {pattern}"
      for (name, taken_by) in documented_names {
        path = pattern.replace(":id", "1")
        if taken_by.has(route) {
          expect not admin().call(method, "{path}?{name}=1", "").contains("unknown_name")
          expect_unknown_name(admin().call(method, "{path}?{name}=1&z=1&a=1", ""), "z")
          continue
        }

        for (id, value) in [("1", "=sky"), ("1", ""), ("2", "="), ("3", "=1")] {
          address = "{pattern.replace(":id", id)}?{name}{value}"
          expect_unknown_name(admin().call(method, address, body_for(route)), name)
        }

        expect anonymous().call(method, "{path}?{name}", body_for(route)).status() == 401
      }
    }

    expect test_db.read_rows() == before
  })
}

// Sends a report, or takes one back, and does the same to `painted` unless that has to be refused.
fn act_at_random(
  student: TestClient,
  painting: Str,
  described: Description,
  edit painted: List<Painted>,
  edit rng: random.Rng,
) {
  step = rng.below(described.steps.size)
  name = described.steps[step].name
  is_painted = painted.any(it => it.step == step)
  if rng.chance(0.2) {
    reply = student.delete("{painting}/strokes?step={name.percent_encode()}")
    expect reply.status() == if is_painted { 204 } else { 404 }
    painted.retain(it => it.step != step)
    return
  }

  var next = model.starting(described, step, rng.below(25))
  var body = json.object().text("step", name).int("start", next.start)
  if rng.chance(0.5) {
    next.end = next.start + rng.between(1, 6)
    body = body.int("end", next.end)
  }

  is_refused = is_painted or painted.any(it => max(it.start, next.start) < min(it.end, next.end))
  expect student.post("{painting}/strokes", body.finish()).status()
    == if is_refused { 409 } else { 201 }
  if not is_refused { painted = (painted + [next]).sorted_by(it => it.start) }
}

// The same for a check, or for taking a step's checks back. `painted` keeps every one.
fn check_at_random(
  student: TestClient,
  painting: Str,
  described: Description,
  edit painted: List<Painted>,
  edit rng: random.Rng,
) {
  step = rng.below(described.steps.size)
  (name, place) = (described.steps[step].name, painted.find_where(it => it.step == step))
  if rng.chance(0.15) {
    has_checks = painted.any(it => it.step == step and it.found_wet.size + it.found_dry.size > 0)
    reply = student.delete("{painting}/checks?step={name.percent_encode()}")
    expect reply.status() == if has_checks { 204 } else { 404 }
    if place is some(at) {
      painted[at] = Painted { ..painted[at], found_wet: [], found_dry: [] }
    }

    return
  }

  (minute, is_wet) = (rng.below(45), rng.chance(0.5))
  reply = touch(student, painting, name, if is_wet { "wet" } else { "dry" }, minute)
  at = place else return expect_conflict(reply, "not_painted")
  var checked = copy painted[at]
  if is_wet { checked.found_wet.push(minute) } else { checked.found_dry.push(minute) }
  if minute < checked.end { return expect_bad_field(reply, "minute") }
  if model.is_contradictory(checked) { return expect_conflict(reply, "contradicts_a_check") }
  expect_dry(reply, model.dry_at(described, checked))
  painted[at] = checked
}

// replies.tests compares these views with the model. This shows that the routes send them.
fn expect_views_of(
  student: TestClient,
  painting: Str,
  described: Description,
  painted: [Painted],
  pause: Int,
) {
  exercise = Exercise(described)
  progress = progress_of(exercise, painted)
  end = painted.flat_map(it => it.found_wet + it.found_dry + [it.end]).max() else 0
  expect student.get(painting).body == json.encode(Forecast(exercise, progress.strokes))

  query = if pause == 0 { "" } else { "?minute={end + pause}" }
  expect student.get("{painting}/next{query}").body
    == json.encode(Advice(exercise, progress, end + pause))
  expect student.get("{painting}/plan{query}").body
    == json.encode(proposal(exercise, progress, end + pause))
  expect student.get("{painting}/now{query}").body
    == json.encode(instruction(exercise, progress, end + pause))
}

test "each painting's replies are about just the reports that its student has kept" {
  set_time_limit(120s)
  seed = u64(each(0..6))
  with_server(() => {
    tess = add_account("tess", "teacher")
    exercises = [random_exercise(seed, 6), tangled_exercise(seed, 6)]
    for at, described in exercises {
      expect add_exercise(tess, described) == at + 1
      exercise = Exercise(described)
      expect tess.get("/exercises/{at + 1}/forecast").body
        == json.encode(Forecast(exercise, timeline.as_written(exercise)))
      expect tess.get("/exercises/{at + 1}/plan").body
        == json.encode(proposal(exercise, Progress(), 0))
    }

    // Each student paints both exercises.
    students = [add_account("ann", "student"), add_account("bo", "student")]
    paintings = [0, 1, 2, 3].map(at => start_painting(students[at / 2], at % 2 + 1))
    var rng = random.new(seed), kept = List.filled(4, List<Painted>())
    for turn in 0..48 {
      at = rng.below(4)
      (student, described) = (students[at / 2], exercises[at % 2])
      act_at_random(student, paintings[at], described, edit kept[at], edit rng)
      if turn == 24 {
        kill()
        start([])
      }

      expect_views_of(student, paintings[at], described, kept[at], rng.below(3))
    }
  })
}

test "each painting's replies go by its own percent, and by just the checks that are kept" {
  set_time_limit(120s)
  seed = u64(each(0..6))
  with_server(() => {
    described = if seed % 2 == 0 { random_exercise(seed, 5) } else { tangled_exercise(seed, 5) }
    _ = add_exercise(add_account("tess", "teacher"), described)
    students = [add_account("ann", "student"), add_account("bo", "student")]
    percents = [100, 45, 170]
    paintings = [0, 1, 2].map(at => start_painting(students[at / 2], 1, percent: percents[at]))
    var rng = random.new(seed), kept = List.filled(3, List<Painted>())
    for turn in 0..36 {
      at = rng.below(3)
      (student, in_room) = (students[at / 2], model.in_room(described, percents[at]))
      act_at_random(student, paintings[at], in_room, edit kept[at], edit rng)
      for _ in 0..4 {
        check_at_random(student, paintings[at], in_room, edit kept[at], edit rng)
      }

      if turn == 18 {
        kill()
        start([])
      }

      expect_views_of(student, paintings[at], in_room, kept[at], rng.below(3))
    }
  })
}

// No route can reach this constraint, so nothing else would notice a migration that dropped it.
test "the database itself allows one row for each step of a painting" {
  with_server(() => {
    constraints: Sql =
      "select pg_get_constraintdef(oid) from pg_constraint where conrelid = 'stroke'::regclass"
    expect test_db.rows(constraints).any(row => row[0] == "PRIMARY KEY (painting_id, step)")
  })
}

// A teacher who also paints, so that one person can use every route.
fn set_up_painter(name: Str) -> Customer {
  painter = add_account(name, "teacher")
  var described = Description { ..shore(), title: "Lake of {name}" }
  described.blends = [["sky", "hill"], ["hill", "lake"]]

  // The test knows a leak by this name, which each view of a painting then shows.
  for edit step in described.steps { step.name = "{step.name} of {name}" }
  described.blends = described.blends.map(blend => blend.map(step => Name("{step} of {name}")))
  _ = add_exercise(painter, described)  // Nobody paints this one, so it can be deleted.
  exercise_id = add_exercise(painter, described)
  for _ in 0..2 {
    painting = start_painting(painter, exercise_id)
    for (step, minute) in [("sky", 0), ("boat", 5)] {
      _ = report(painter, painting, "{step} of {name}", minute)
    }

    for (step, found) in [("sky", "wet"), ("boat", "dry")] {
      _ = touch(painter, painting, "{step} of {name}", found, 10)
    }

    _ = painter.delete("{painting}/checks?step=boat%20of%20{name}")
    _ = painter.delete("{painting}/strokes?step=boat%20of%20{name}")
  }

  _ = painter.get("/paintings?after={painter.get("/paintings?limit=1").text_at("next")}")
  Customer { people: [painter] }
}

// This finds each route by itself, and fails if one person can see or change another's data.
test "each route keeps people apart" {
  set_time_limit(5m)
  access_test.run(with_server, set_up_painter, [
    :shared("GET /exercises/*"),
    :shared_input("POST /paintings", "exercise_id"),
    :untested("/accounts/*"),  // Only the admin can call these, as the first tests show.
  ])
}

// The test above doesn't try a teacher on a painting of their own exercise, or the admin.
test "nobody else reads or changes a student's progress, not even the exercise's teacher" {
  with_server(() => {
    (tess, ann) = (add_account("tess", "teacher"), add_account("ann", "student"))
    painting = start_painting(ann, add_exercise(tess, shore()))
    _ = report(ann, painting, "sky", 0)
    before = ann.get(painting).body

    classmate = add_account("bo", "student")
    _ = start_painting(classmate, 1)
    for (other, status) in [(classmate, 404), (tess, 404), (admin(), 404), (anonymous(), 401)] {
      for view in [
        "", "/next", "/plan", "/now", "/next?minute=1", "/plan?minute=1", "/now?minute=1",
      ] {
        expect other.get("{painting}{view}").status() == status
      }

      for step in ["boat", "sky", "sea"] {
        expect report(other, painting, step, 5).status() == status
        expect other.delete("{painting}/strokes?step={step}").status() == status
      }

      expect other.delete(painting).status() == status
    }

    expect ann.get(painting).body == before and ann.get(painting).int_at("steps.size") == 1
  })
}

test "nobody else adds or takes back a student's checks, or is told anything new after them" {
  with_server(() => {
    (tess, ann) = (add_account("tess", "teacher"), add_account("ann", "student"))
    painting = start_painting(ann, add_exercise(tess, shore()))
    bo = add_account("bo", "student")
    beside = start_painting(bo, 1)
    _ = report(ann, painting, "sky", 0)
    _ = report(bo, beside, "sky", 0)
    shown = ["/exercises/1/plan", "/exercises/1/forecast", "{beside}/next", "{beside}/plan"]
    before = shown.map(path => bo.get(path).body)

    expect_dry(touch(ann, painting, "sky", "wet", 20), 23)
    for (other, status) in [(bo, 404), (tess, 404), (admin(), 404), (anonymous(), 401)] {
      for step in ["sky", "boat", "sea"] {
        for minute in [1, 20, 21] {
          expect touch(other, painting, step, "dry", minute).status() == status
        }

        expect other.delete("{painting}/checks?step={step}").status() == status
      }
    }

    expect ann.get(painting).int_at("steps.0.dry") == 23
    expect shown.map(path => bo.get(path).body) == before
  })
}

test "someone who repeats a student's request and its idempotency key isn't sent their reply" {
  with_server(() => {
    (ann, painting) = student_painting(shore())
    expect report(ann.with_header("idempotency-key", "k"), painting, "sky", 0).status() == 201
    bo = add_account("bo", "student").with_header("idempotency-key", "k")
    expect report(bo, painting, "sky", 0).status() == 404
  })
}

// Returns Ann, and everyone else: the exercise's teacher, a classmate who is painting it too, the
// admin and a stranger.
fn set_up_class() -> (TestClient, List<TestClient>) {
  (tess, bo) = (add_account("tess", "teacher"), add_account("bo", "student"))
  exercise_id = add_exercise(tess, shore(blends: [["sky", "hill"]]))
  for painter in [tess, bo] {
    _ = report(painter, start_painting(painter, exercise_id), "lake", 0)
  }

  (add_account("ann", "student"), [tess, bo, admin(), anonymous()])
}

// A minute that's before the last stroke ends is refused, and that mustn't give a stroke away.
const early_questions: List<Text> = [
  "/paintings/3/next?minute=1", "/paintings/3/plan?minute=1", "/paintings/3/now?minute=1",
]

test "no reply to anyone else depends on whether a student has painted a step" {
  set_time_limit(5m)
  two_worlds.run(with_server, worlds => {
    (ann, outsiders) = set_up_class()
    painting = start_painting(ann, 1)
    _ = worlds.secretly(owner: ann, outsiders: outsiders, () => report(ann, painting, "sky", 0))
    worlds.also_get(early_questions)
  })
}

test "no reply to anyone else depends on which step a student has painted, or when" {
  set_time_limit(5m)
  two_worlds.run(with_server, worlds => {
    (ann, outsiders) = set_up_class()
    painting = start_painting(ann, 1)
    _ = worlds.secretly_either(
      owner: ann,
      outsiders: outsiders,
      () => report(ann, painting, "sky", 0),
      () => report(ann, painting, "boat", 30),
    )
    worlds.also_get(early_questions)
  })
}

test "no reply to anyone else depends on whether a student has checked the paper" {
  set_time_limit(5m)
  two_worlds.run(with_server, worlds => {
    (ann, outsiders) = set_up_class()
    painting = start_painting(ann, 1)
    _ = report(ann, painting, "lake", 0)
    _ = worlds.secretly(
      owner: ann,
      outsiders: outsiders,
      () => touch(ann, painting, "lake", "wet", 30),
    )
    worlds.also_get([
      "/paintings/3/next?minute=9", "/paintings/3/plan?minute=9", "/paintings/3/now?minute=9",
    ])
  })
}

test "no reply to anyone else depends on a student's percent" {
  set_time_limit(5m)
  two_worlds.run(with_server, worlds => {
    (ann, outsiders) = set_up_class()
    _ = worlds.secretly_either(
      owner: ann,
      outsiders: outsiders,
      () => post_painting(ann, 1, percent: 100),
      () => post_painting(ann, 1, percent: 250),
    )
  })
}

// Paintings are numbered in turn, so the id of a new one shows how many others have been started.
test "someone else's painting can't be told from one that doesn't exist" {
  set_time_limit(5m)
  two_worlds.run(
    with_server,
    worlds => {
      (ann, outsiders) = set_up_class()
      _ = worlds.secretly(owner: ann, outsiders: outsiders, () => post_painting(ann, 1))
      worlds.also_get(early_questions)
    },
    except: ["POST /paintings"],
  )
}

test "a person's exercises and paintings stop at their quota" {
  inserts: [Sql] = [
    "insert into exercise (teacher_id, title, description) select 1, 'Old', 'null' from generate_series(1, 999)",
    "insert into painting (student_id, exercise_id) select 1, 1 from generate_series(1, 999)",
  ]
  test_db.run(main, database.Migrations.steps, inserts: inserts, () => {
    exercise_id = add_exercise(admin(), shore())
    expect admin().post("/exercises", json.encode(shore())).text_at("code") == "over_quota"
    _ = start_painting(admin(), exercise_id)
    expect post_painting(admin(), exercise_id).text_at("code") == "over_quota"
    expect post_painting(add_account("ann", "student"), exercise_id).status() == 201
  })
}
