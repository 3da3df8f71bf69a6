// The query names that each route takes, and refuses.
import json
import keys { KeyChecks }
import server/scenarios { Reply, anonymous, served_routes }
import server/test_db
import ../samples { shore }
import ./school {
  add_account, add_exercise, admin, expect_bad_field, report, server_keys, start_painting,
  student_painting, touch, with_server,
}

with scenarios
with Keys, KeyChecks = server_keys()

fn expect_unknown_name(reply: Reply, name: Str) {
  expect_bad_field(reply, name)
  expect reply.text_at("code") == "unknown_name"
}

test "a slip in the query is refused, and changes nothing" {
  with_server(() => {
    (ann, painting) = student_painting(shore())
    _ = report(ann, painting, "sky", 0)
    _ = touch(ann, painting, "sky", "wet", 20)
    expect_unknown_name(ann.delete("{painting}?step=sky"), "step")
    expect_unknown_name(ann.delete("{painting}/checks?step=sky&minute=3"), "minute")
    expect_unknown_name(ann.post("{painting}/strokes?end=9", `{"step":"lake","start":5}`), "end")
    forecast = ann.get(painting)
    expect forecast.int_at("steps.size") == 1 and forecast.int_at("steps.0.dry") == 23

    bo = add_account("bo", "student")
    for query in ["minutes=25", "minutes"] {
      for student in [ann, bo] {
        expect_unknown_name(student.get("{painting}/now?{query}"), "minutes")
      }

      expect anonymous().get("{painting}/now?{query}").status() == 401
    }

    expect_unknown_name(ann.get("/exercises/1/plan?drying_precent=400"), "drying_precent")
    for path in ["{painting}/now?", "/exercises?limit=1", "/healthz?x=1"] {
      expect ann.get(path).status() == 200
    }
  })
}

test "a query's names are read decoded, after the caller's role, and for HEAD as for GET" {
  with_server(() => {
    (ann, painting) = student_painting(shore())
    expect ann.get("{painting}/now?&%6Dinute=4&").int_at("minute") == 4
    expect_unknown_name(ann.get("{painting}/now?Minute=4"), "Minute")
    expect ann.delete("{painting}?=sky").text_at("code") == "unknown_name"
    expect ann.delete("/exercises/1?step=sky").status() == 403
    expect ann.call("HEAD", "{painting}/now?minute=4", "").status() == 200
    expect ann.call("HEAD", "{painting}/now?minutes=4", "").status() == 400
  })
}

// Each query name that README.md gives, and the routes that take it.
const documented_names: List<(Text, List<Text>)> = [
  ("after", ["GET /exercises", "GET /paintings"]),
  ("limit", ["GET /exercises", "GET /paintings"]),
  ("drying_percent", ["GET /exercises/:id/forecast", "GET /exercises/:id/plan"]),
  ("step", ["DELETE /paintings/:id/strokes", "DELETE /paintings/:id/checks"]),
  ("minute", ["GET /paintings/:id/next", "GET /paintings/:id/plan", "GET /paintings/:id/now"]),
  ("id", []),
]

// A body that the route would otherwise act on.
fn body_for(route: Str) -> Text {
  match route {
    "POST /accounts" => `{"name":"cy","role":"student"}`
    "POST /exercises" => json.encode(shore())
    "POST /paintings" => `{"exercise_id":1}`
    "POST /paintings/:id/strokes" => `{"step":"lake","start":5}`
    "POST /paintings/:id/checks" => `{"step":"sky","minute":30,"found":"dry"}`
    else => ""
  }
}

// This finds each route by itself, so it covers one that's added later.
test "each route refuses just the query names that it doesn't take, whatever its id refers to" {
  set_time_limit(120s)
  with_server(() => {
    // Painting 1 is the caller's own, 2 is a student's, and 3 doesn't exist.
    for _ in 0..2 { _ = add_exercise(admin(), shore()) }
    for painter in [admin(), add_account("ann", "student")] {
      painting = start_painting(painter, 1)
      _ = report(painter, painting, "sky", 0)
      _ = touch(painter, painting, "sky", "wet", 20)
    }

    before = test_db.read_rows()
    routes = served_routes().filter(((_, pattern)) => pattern != "/healthz")
    expect routes.size >= 19
    for (method, pattern) in routes {
      route = "{method} {pattern}"
      for (name, taken_by) in documented_names {
        path = pattern.replace(":id", "1")
        if taken_by.has(route) {
          expect not admin().call(method, "{path}?{name}=1", "").contains("unknown_name")
          expect_unknown_name(admin().call(method, "{path}?{name}=1&z=1&a=1", ""), "z")
          continue
        }

        for (id, value) in [("1", "=sky"), ("1", ""), ("2", "="), ("3", "=1")] {
          address = "{pattern.replace(":id", id)}?{name}{value}"
          expect_unknown_name(admin().call(method, address, body_for(route)), name)
        }

        expect anonymous().call(method, "{path}?{name}", body_for(route)).status() == 401
      }
    }

    expect test_db.read_rows() == before
  })
}
