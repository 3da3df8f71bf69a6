// What the tests in this folder share. They run the real server beside an empty database, on a
// simulated network and clock.
import json
import keys { FakeKeys }
import sql
import server/db { Schema }
import server/scenarios { Reply, TestClient, as_user }
import server/test_db
import ../database
import ../description { Description }
import ../main
import ../samples { shore }

// ## The server and its accounts

const admin_token: Str = "the admin's token for tests"

// The test database accepts any client, so its password is empty.
pub fn server_keys() -> FakeKeys {
  FakeKeys.with_keys([("DATABASE_URL", "".bytes), ("ADMIN_TOKEN", admin_token.bytes)])
}

pub fn with_server(scene: fn()) { test_db.run(main.main, database.Migrations.steps, scene) }

// The server starts on a database that has had these `migrations`. In it, the admin has painting 1,
// of an exercise with just a sky, and that painting has this `stroke`.
pub fn with_old_painting(migrations: [db.Step], stroke: Sql, scene: fn()) {
  inserts: [Sql] = [
    `insert into exercise (teacher_id, title, description) values (1, 'Old', '{"title":"Old","class_minutes":9,"areas":[{"name":"sky"}],"steps":[{"name":"sky","area":"sky","color":"blue","minutes":5,"drying_minutes":15}]}')`,
    "insert into painting (student_id, exercise_id) values (1, 1)",
    stroke,
  ]
  test_db.run(main.main, migrations, inserts: inserts, scene)
}

pub fn with_token(name: Str, token: Str) -> TestClient {
  as_user(name).with_header("authorization", "Bearer {token}")
}

pub fn admin() -> TestClient { with_token("admin", admin_token) }

pub fn add_account(name: Str, role: Str) -> TestClient {
  body = json.object().text("name", name).text("role", role).finish()
  id = admin().post("/accounts", body).int_at("id")
  with_token(name, admin().post("/accounts/{id}/token", "").text_at("token"))
}

// ## Requests

pub fn add_exercise(teacher: TestClient, described: Description) -> Int {
  teacher.post("/exercises", json.encode(described)).int_at("id")
}

// With no `percent`, the request leaves it out.
pub fn post_painting(student: TestClient, exercise_id: Int, percent: Int? = none) -> Reply {
  var body = json.object().int("exercise_id", exercise_id)
  if percent is some(given) { body = body.int("drying_percent", given) }
  student.post("/paintings", body.finish())
}

// Returns the new painting's path.
pub fn start_painting(student: TestClient, exercise_id: Int, percent: Int? = none) -> Text {
  "/paintings/{post_painting(student, exercise_id, percent).int_at("id")}"
}

// Returns a student, and the path of their new painting of this exercise.
pub fn student_painting(described: Description) -> (TestClient, Text) {
  exercise_id = add_exercise(add_account("tess", "teacher"), described)
  ann = add_account("ann", "student")
  (ann, start_painting(ann, exercise_id))
}

pub fn report(student: TestClient, painting: Str, step: Str, minute: Int) -> Reply {
  student.post("{painting}/strokes", json.object().text("step", step).int("start", minute).finish())
}

// Reports each step at its minute.
pub fn report_all(student: TestClient, painting: Str, starts: [(Str, Int)]) {
  for (step, minute) in starts {
    expect report(student, painting, step, minute).status() == 201
  }
}

pub fn touch(student: TestClient, painting: Str, step: Str, found: Str, minute: Int) -> Reply {
  body = json.object().text("step", step).int("minute", minute).text("found", found).finish()
  student.post("{painting}/checks", body)
}

// Returns a student who has painted all of Shore but its hill, and the painting's path.
pub fn all_but_the_hill() -> (TestClient, Text) {
  (ann, painting) = student_painting(shore())
  report_all(ann, painting, [("sky", 0), ("lake", 5), ("boat", 10)])
  (ann, painting)
}

// ## Replies

// Each step in one of a reply's lists with one of its fields, as in `wash ["clouds"], hill []`.
pub fn steps_with(reply: Reply, list: Str, field: Str) -> Text {
  entries = List.filled_by(reply.int_at("{list}.size"), at => {
    "{reply.text_at("{list}.{at}.step")} {reply.json_at("{list}.{at}.{field}")}"
  })

  entries.join(", ")
}

// Each step of a plan with its start, as in "sky 0, hill 5".
pub fn starts(plan: Reply) -> Text { steps_with(plan, "steps", "start") }

// Each step that's safe at this minute with its mark, as in "hill false, lake true".
pub fn marks(student: TestClient, painting: Str, minute: Int) -> Text {
  steps_with(student.get("{painting}/next?minute={minute}"), "safe", "misses_a_blend")
}

// The same, with each one's `check_first`.
pub fn check_first(student: TestClient, painting: Str, minute: Int) -> Text {
  steps_with(student.get("{painting}/next?minute={minute}"), "safe", "check_first")
}

pub fn expect_bad_field(reply: Reply, field: Str) {
  expect reply.status() == 400 and reply.text_at("field") == field
}

pub fn expect_conflict(reply: Reply, code: Str) {
  expect reply.status() == 409 and reply.text_at("code") == code
}

pub fn expect_dry(reply: Reply, minute: Int) {
  expect reply.status() == 201 and reply.body == json.object().int("dry", minute).finish()
}
