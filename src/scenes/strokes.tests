// Reporting strokes, and taking them back.
import json
import keys { KeyChecks }
import random
import sql
import tasks
import server/db { Schema }
import server/scenarios { kill, start }
import server/test_db
import ../database
import ../samples { random_exercise, shore }
import ./school {
  admin, expect_bad_field, report, server_keys, student_painting, touch, with_old_painting,
  with_server,
}

with scenarios
with Keys, KeyChecks = server_keys()

test "a student's reports show what bled, outlast a restart, and can be taken back" {
  with_server(() => {
    (ann, painting) = student_painting(shore())
    expect report(ann, painting, "sky", 0).body == `{"start":0,"end":5,"dry":20}`
    expect ann.post("{painting}/strokes", `{"step":"hill","start":6,"end":14}`).int_at("dry") == 24

    kill()
    start([])
    expect ann.get(painting).json_at("steps.1.bleeds.0.path") == `["hill","sky"]`

    expect ann.delete("{painting}/strokes?step=hill").status() == 204
    expect ann.delete("{painting}/strokes?step=hill").status() == 404
    expect report(ann, painting, "hill", 20).status() == 201
    expect ann.get(painting).int_at("steps.1.bleeds.size") == 0
    expect ann.delete(painting).status() == 204
  })
}

test "a null end and an empty minute count as left out" {
  with_server(() => {
    (ann, painting) = student_painting(shore())
    recorded = ann.post("{painting}/strokes", `{"step":"sky","start":0,"end":null}`)
    expect recorded.status() == 201 and recorded.int_at("end") == 5
    now = ann.get("{painting}/now?minute=")
    expect now.status() == 200 and now.body == ann.get("{painting}/now").body
  })
}

test "a report that can't be true is refused" {
  with_server(() => {
    (ann, painting) = student_painting(shore())
    expect report(ann, painting, "sky", 0).status() == 201
    expect report(ann, painting, "sky", 30).text_at("code") == "already_painted"
    expect report(ann, painting, "boat", 4).text_at("code") == "overlaps_another_step"
    expect report(ann, painting, "sea", 30).text_at("field") == "step"
    expect report(ann, painting, "boat", -1).text_at("field") == "start"
    instant = `{"step":"boat","start":9,"end":9}`
    expect ann.post("{painting}/strokes", instant).text_at("field") == "end"
    expect ann.get(painting).int_at("steps.size") == 1
  })
}

test "of the reports that are sent at once for the same minutes, only one is kept" {
  with_server(() => {
    (ann, painting) = student_painting(shore())
    steps = ["sky", "sky", "boat", "lake"]
    statuses = tasks.map_index(steps.size, at => report(ann, painting, steps[at], at).status())
    expect statuses.sorted() == [201, 409, 409, 409]
    expect ann.get(painting).int_at("steps.size") == 1
  })
}

test "a retry doesn't record a step twice, even if a reply is lost" {
  with_server(() => {
    (ann, painting) = student_painting(shore())
    retrying = ann.with_header("idempotency-key", "k")
    _ = simulate(only: [:lost_reply], () => report(retrying, painting, "sky", 0))
    expect report(retrying, painting, "sky", 0).status() == 201
    expect ann.get(painting).int_at("steps.size") == 1
  })
}

// No route can reach this constraint, so nothing else would notice a migration that dropped it.
test "the database itself allows one row for each step of a painting" {
  with_server(() => {
    constraints: Sql =
      "select pg_get_constraintdef(oid) from pg_constraint where conrelid = 'stroke'::regclass"
    expect test_db.rows(constraints).any(row => row[0] == "PRIMARY KEY (painting_id, step)")
  })
}

// ## The last minute

test "a step can't end after the last minute, even if its report has no end" {
  with_server(() => {
    (ann, painting) = student_painting(shore())
    expect_bad_field(report(ann, painting, "sky", 999_996), "end")
    expect ann.get(painting).int_at("steps.size") == 0

    expect report(ann, painting, "sky", 999_995).status() == 201
    now = ann.get("{painting}/now")
    expect now.int_at("minute") == 1_000_000
    expect now.body == ann.get("{painting}/now?minute=1000000").body
  })
}

test "a plan goes on past the last minute, though its steps can't be reported" {
  with_server(() => {
    (ann, painting) = student_painting(shore())
    _ = report(ann, painting, "sky", 999_995)
    expect ann.get("{painting}/now").body
      == `{"status":"paint","minute":1000000,"step":"lake","start":1000000,"check_first":[],"end":1000020,"overrun_minutes":999995}`
    expect_bad_field(report(ann, painting, "lake", 1_000_000), "end")
    expect_bad_field(report(ann, painting, "lake", 1_000_001), "start")
  })
}

test "whatever is reported near the last minute, the minute that's answered for can be asked for" {
  set_time_limit(120s)
  seed = u64(each(0..4))
  with_server(() => {
    described = random_exercise(seed, 4)
    (ann, painting) = student_painting(described)
    var rng = random.new(seed)
    for _ in 0..25 {
      (step, minute) = (described.steps[rng.below(4)], 1_000_000 - rng.below(8))
      var body = json.object().text("step", step.name).int("start", minute)
      var end = minute + step.minutes
      if rng.chance(0.3) {
        end = minute + rng.between(1, 4)
        body = body.int("end", end)
      }

      reply = ann.post("{painting}/strokes", body.finish())
      if rng.chance(0.3) {
        _ = touch(ann, painting, step.name, "wet", end + rng.below(3))
      }

      for view in ["next", "now"] {
        answer = ann.get("{painting}/{view}")
        expect ann.get("{painting}/{view}?minute={answer.int_at("minute")}").body == answer.body
      }

      if end > 1_000_000 {
        expect_bad_field(reply, "end")
      } else {
        expect ann.delete("{painting}/strokes?step={step.name.percent_encode()}").status() == 204
      }
    }
  })
}

test "a painting that already has a stroke past the last minute still opens, and can be mended" {
  with_old_painting(
    database.Migrations.steps,
    "insert into stroke values (1, 0, 1000000, 1000005)",
    () => {
      for view in ["", "/plan", "/now"] {
        expect admin().get("/paintings/1{view}").int_at("end") == 1_000_005
      }

      expect admin().get("/paintings/1/next").int_at("minute") == 1_000_005
      expect admin().delete("/paintings/1/strokes?step=sky").status() == 204
    },
  )
}
