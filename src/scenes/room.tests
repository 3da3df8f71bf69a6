// `drying_percent`, which allows for a room in which paint dries faster or more slowly.
import json
import keys { KeyChecks }
import server/db { Schema }
import server/scenarios { kill, start }
import ../database
import ../description { Description }
import ../model
import ../samples { random_exercise, shore, tangled_exercise }
import ./school {
  add_account, add_exercise, admin, expect_bad_field, expect_dry, post_painting, report,
  server_keys, starts, student_painting, touch, with_old_painting, with_server,
}

with scenarios
with Keys, KeyChecks = server_keys()

test "an exercise's forecast and plan allow for the room" {
  with_server(() => {
    tess = add_account("tess", "teacher")
    path = "/exercises/{add_exercise(tess, shore())}"
    usual = tess.get("{path}/plan")
    expect starts(usual) == "sky 0, lake 5, boat 10, hill 20" and usual.int_at("end") == 25

    damp = tess.get("{path}/plan?drying_percent=150")
    expect starts(damp) == "hill 0, boat 5, sky 20, lake 25"
    expect damp.int_at("end") == 30 and damp.int_at("overrun_minutes") == 5

    forecast = tess.get("{path}/forecast?drying_percent=150")
    expect [0, 1, 2, 3].map(at => forecast.int_at("steps.{at}.dry")) == [28, 25, 30, 28]
    expect json.decode<Description>(tess.get(path).body) == shore()
  })
}

test "a forecast and a plan at a percent are as if the teacher had written the room's times" {
  set_time_limit(120s)
  with_server(() => {
    tess = add_account("tess", "teacher")
    for percent in [25, 33, 99, 101, 150, 400] {
      for described in [random_exercise(u64(percent), 10), tangled_exercise(u64(percent), 7)] {
        id = add_exercise(tess, described)
        rewritten = add_exercise(tess, model.in_room(described, percent))
        for view in ["forecast", "plan"] {
          reply = tess.get("/exercises/{id}/{view}?drying_percent={percent}")
          expect reply.status() == 200
          expect reply.body == tess.get("/exercises/{rewritten}/{view}").body
        }
      }
    }
  })
}

test "a painting shows its percent, and dries and is planned by it" {
  with_server(() => {
    (ann, usual) = student_painting(shore())
    damp = `{"id":2,"exercise_id":1,"drying_percent":150}`
    expect post_painting(ann, 1, percent: 150).body == damp
    kill()
    start([])
    expect ann.get("/paintings").json_at("items.1") == damp
    expect ann.get("/paintings").int_at("items.0.drying_percent") == 100

    expect ann.get("/paintings/2/plan").body == ann.get("/exercises/1/plan?drying_percent=150").body
    expect report(ann, "/paintings/2", "hill", 0).int_at("dry") == 20
    expect ann.get("/paintings/2/plan").int_at("end") == 30
    expect report(ann, usual, "hill", 0).int_at("dry") == 15
  })
}

test "a painting from before there were percents is at 100" {
  with_old_painting(
    database.Migrations.steps[..6],
    "insert into stroke values (1, 0, 0, 5)",
    () => {
      expect admin().get("/paintings").int_at("items.0.drying_percent") == 100
      expect admin().get("/paintings/1").int_at("steps.0.dry") == 20
      expect_dry(touch(admin(), "/paintings/1", "sky", "wet", 20), 23)
    },
  )
}

test "a percent has to be a whole number from 25 to 400" {
  with_server(() => {
    (ann, _) = student_painting(shore())
    for percent in ["24", "401", "1.5", "100.5", "-100"] {
      body = `{"exercise_id":1,"drying_percent":N}`.replace("N", percent)
      expect_bad_field(ann.post("/paintings", body), "drying_percent")
      for view in ["forecast", "plan"] {
        expect_bad_field(ann.get("/exercises/1/{view}?drying_percent={percent}"), "drying_percent")
      }
    }

    expect ann.get("/paintings").int_at("items.size") == 1
    for percent in [25, 400] {
      expect post_painting(ann, 1, percent: percent).status() == 201
    }
  })
}

test "a percent can't be null or empty" {
  with_server(() => {
    (ann, _) = student_painting(shore())
    body = `{"exercise_id":1,"drying_percent":null}`
    expect_bad_field(ann.post("/paintings", body), "drying_percent")
    expect_bad_field(ann.get("/exercises/1/plan?drying_percent="), "drying_percent")
  })
}
