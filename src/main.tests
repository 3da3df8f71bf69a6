// These tests run the real server beside an empty database, on a simulated network and clock.
import json
import keys { FakeKeys }
import server/db { Schema }
import server/scenarios { TestClient, anonymous, as_user }
import server/test_db
import ./description { Description }
import ./samples { landscape }

with scenarios

const admin_token: Str = "the admin's token for tests"

// The test database accepts any client, so its password is empty.
with Keys, KeyChecks =
  FakeKeys.with_keys([("DATABASE_URL", "".bytes), ("ADMIN_TOKEN", admin_token.bytes)])

fn with_server(scene: fn()) { test_db.run(main, database.Migrations.steps, scene) }

fn with_token(name: Str, token: Str) -> TestClient {
  as_user(name).with_header("authorization", "Bearer {token}")
}

fn admin() -> TestClient { with_token("admin", admin_token) }

fn add_account(name: Str, role: Str) -> TestClient {
  body = json.object().text("name", name).text("role", role).finish()
  id = admin().post("/accounts", body).int_at("id")
  with_token(name, admin().post("/accounts/{id}/token", "").text_at("token"))
}

test "only the admin adds accounts" {
  with_server(() => {
    body = `{"name":"ann","role":"student"}`
    expect anonymous().post("/accounts", body).status() == 401
    expect admin().post("/accounts", body).int_at("id") == 2
    expect admin().post("/accounts", `{"name":"bo","role":"model"}`).status() == 400
  })
}

test "only the admin hands out tokens, and a new token ends the last one" {
  with_server(() => {
    tess = add_account("tess", "teacher")
    expect tess.post("/accounts/2/token", "").status() == 403
    expect admin().post("/accounts/2/token", "").status() == 201
    expect tess.post("/accounts/2/token", "").status() == 401
    expect admin().post("/accounts/3/token", "").status() == 404
  })
}

// ## Exercises

fn add_exercise(teacher: TestClient, described: Description) -> Int {
  teacher.post("/exercises", json.encode(described)).int_at("id")
}

test "a teacher adds an exercise, everyone reads it, and only its teacher deletes it" {
  with_server(() => {
    (tess, tom) = (add_account("tess", "teacher"), add_account("tom", "teacher"))
    ann = add_account("ann", "student")
    expect ann.post("/exercises", json.encode(landscape())).status() == 403

    path = "/exercises/{add_exercise(tess, landscape())}"
    expect json.decode<Description>(ann.get(path).body) == landscape()
    expect ann.get("/exercises").text_at("items.0.title") == "Lake at dusk"
    expect anonymous().get(path).status() == 401

    expect ann.delete(path).status() == 403 and tom.delete(path).status() == 404
    expect tess.delete(path).status() == 204 and ann.get(path).status() == 404
  })
}

test "a mistake in an exercise is refused, with where it is" {
  with_server(() => {
    tess = add_account("tess", "teacher")
    reply =
      tess.post("/exercises", json.encode(Description { ..landscape(), blends: [["sky", "sea"]] }))
    expect reply.status() == 400 and reply.text_at("code") == "unknown_step"
    expect reply.text_at("field") == "blends[0][1]"

    backward = json.encode(landscape()).replace(`"drying_minutes":15`, `"drying_minutes":-1`)
    expect tess.post("/exercises", backward).text_at("field") == "steps[0].drying_minutes"
    expect tess.get("/exercises").int_at("items.size") == 0
  })
}

test "the forecast follows the teacher's order, and reports each unwanted path" {
  with_server(() => {
    tess = add_account("tess", "teacher")
    var described = Description { ..landscape(), class_minutes: 18, blends: [["sky", "hill"]] }
    forecast = tess.get("/exercises/{add_exercise(tess, described)}/forecast")
    expect forecast.json_at("steps.1")
      == `{"step":"hill","start":5,"end":10,"dry":20,"reaches":["hill","sky"],"bleeds":[]}`
    expect forecast.int_at("steps.2.bleeds.size") == 2
    expect forecast.json_at("steps.2.bleeds.1")
      == `{"steps":["lake","sky"],"colors":["violet","blue"],"path":["lake","hill","sky"]}`
    expect forecast.int_at("missed_blends.size") == 0 and forecast.int_at("overrun_minutes") == 2

    // A long pause before the hill lets the sky dry.
    described.steps[1].wait_minutes = 15
    paused = tess.get("/exercises/{add_exercise(tess, described)}/forecast")
    expect paused.json_at("missed_blends") == `[["sky","hill"]]`
    expect paused.json_at("steps.2.reaches") == `["lake","hill"]`
    expect tess.get("/exercises/99/forecast").status() == 404
  })
}

// ## Paintings

// Returns the new painting's path.
fn start_painting(student: TestClient, exercise_id: Int) -> Text {
  body = json.object().int("exercise_id", exercise_id).finish()
  "/paintings/{student.post("/paintings", body).int_at("id")}"
}

test "a painting is its student's alone, and keeps its exercise from being deleted" {
  with_server(() => {
    tess = add_account("tess", "teacher")
    (ann, bo) = (add_account("ann", "student"), add_account("bo", "student"))
    exercise_id = add_exercise(tess, landscape())
    painting = start_painting(ann, exercise_id)
    expect ann.get("/paintings").int_at("items.0.exercise_id") == exercise_id
    expect ann.post("/paintings", `{"exercise_id":99}`).status() == 404

    for other in [bo, tess, admin()] {
      expect other.get("/paintings").int_at("items.size") == 0
      expect other.delete(painting).status() == 404
    }

    expect tess.delete("/exercises/{exercise_id}").status() == 409
    expect ann.delete(painting).status() == 204
    expect tess.delete("/exercises/{exercise_id}").status() == 204
  })
}
