import json
import keys { KeyChecks }
import random
import server/access_test { Customer }
import server/scenarios { Reply, TestClient, anonymous, kill, served_routes, start }
import server/test_db
import server/two_worlds
import ./description { Description, Name }
import ./exercise { Exercise }
import ./model { Painted }
import ./progress { Progress }
import ./samples { progress_of, random_exercise, shore, tangled_exercise }
import ./timeline
import ./views/forecast { Forecast }
import ./views/next { Advice }
import ./views/now { instruction }
import ./views/plan { proposal }
import ./scenes/school {
  add_account, add_exercise, admin, expect_bad_field, expect_conflict, expect_dry, post_painting,
  report, server_keys, start_painting, student_painting, touch, with_server,
}

with scenarios
with Keys, KeyChecks = server_keys()

fn expect_unknown_name(reply: Reply, name: Str) {
  expect_bad_field(reply, name)
  expect reply.text_at("code") == "unknown_name"
}

test "a slip in the query is refused, and changes nothing" {
  with_server(() => {
    (ann, painting) = student_painting(shore())
    _ = report(ann, painting, "sky", 0)
    _ = touch(ann, painting, "sky", "wet", 20)
    expect_unknown_name(ann.delete("{painting}?step=sky"), "step")
    expect_unknown_name(ann.delete("{painting}/checks?step=sky&minute=3"), "minute")
    expect_unknown_name(ann.post("{painting}/strokes?end=9", `{"step":"lake","start":5}`), "end")
    forecast = ann.get(painting)
    expect forecast.int_at("steps.size") == 1 and forecast.int_at("steps.0.dry") == 23

    bo = add_account("bo", "student")
    for query in ["minutes=25", "minutes"] {
      for student in [ann, bo] {
        expect_unknown_name(student.get("{painting}/now?{query}"), "minutes")
      }

      expect anonymous().get("{painting}/now?{query}").status() == 401
    }

    expect_unknown_name(ann.get("/exercises/1/plan?drying_precent=400"), "drying_precent")
    for path in ["{painting}/now?", "/exercises?limit=1", "/healthz?x=1"] {
      expect ann.get(path).status() == 200
    }
  })
}

test "a query's names are read decoded, after the caller's role, and for HEAD as for GET" {
  with_server(() => {
    (ann, painting) = student_painting(shore())
    expect ann.get("{painting}/now?&%6Dinute=4&").int_at("minute") == 4
    expect_unknown_name(ann.get("{painting}/now?Minute=4"), "Minute")
    expect ann.delete("{painting}?=sky").text_at("code") == "unknown_name"
    expect ann.delete("/exercises/1?step=sky").status() == 403
    expect ann.call("HEAD", "{painting}/now?minute=4", "").status() == 200
    expect ann.call("HEAD", "{painting}/now?minutes=4", "").status() == 400
  })
}

// Each query name that README.md gives, and the routes that take it.
const documented_names: List<(Text, List<Text>)> = [
  ("after", ["GET /exercises", "GET /paintings"]),
  ("limit", ["GET /exercises", "GET /paintings"]),
  ("drying_percent", ["GET /exercises/:id/forecast", "GET /exercises/:id/plan"]),
  ("step", ["DELETE /paintings/:id/strokes", "DELETE /paintings/:id/checks"]),
  ("minute", ["GET /paintings/:id/next", "GET /paintings/:id/plan", "GET /paintings/:id/now"]),
  ("id", []),
]

// A body that the route would otherwise act on.
fn body_for(route: Str) -> Text {
  match route {
    "POST /accounts" => `{"name":"cy","role":"student"}`
    "POST /exercises" => json.encode(shore())
    "POST /paintings" => `{"exercise_id":1}`
    "POST /paintings/:id/strokes" => `{"step":"lake","start":5}`
    "POST /paintings/:id/checks" => `{"step":"sky","minute":30,"found":"dry"}`
    else => ""
  }
}

// This finds each route by itself, so it covers one that's added later.
test "each route refuses just the query names that it doesn't take, whatever its id refers to" {
  set_time_limit(120s)
  with_server(() => {
    // Painting 1 is the caller's own, 2 is a student's, and 3 doesn't exist.
    for _ in 0..2 { _ = add_exercise(admin(), shore()) }
    for painter in [admin(), add_account("ann", "student")] {
      painting = start_painting(painter, 1)
      _ = report(painter, painting, "sky", 0)
      _ = touch(painter, painting, "sky", "wet", 20)
    }

    before = test_db.read_rows()
    routes = served_routes().filter(((_, pattern)) => pattern != "/healthz")
    expect routes.size >= 19
    for (method, pattern) in routes {
      route = "{method} {pattern}"
      for (name, taken_by) in documented_names {
        path = pattern.replace(":id", "1")
        if taken_by.has(route) {
          expect not admin().call(method, "{path}?{name}=1", "").contains("unknown_name")
          expect_unknown_name(admin().call(method, "{path}?{name}=1&z=1&a=1", ""), "z")
          continue
        }

        for (id, value) in [("1", "=sky"), ("1", ""), ("2", "="), ("3", "=1")] {
          address = "{pattern.replace(":id", id)}?{name}{value}"
          expect_unknown_name(admin().call(method, address, body_for(route)), name)
        }

        expect anonymous().call(method, "{path}?{name}", body_for(route)).status() == 401
      }
    }

    expect test_db.read_rows() == before
  })
}

// Sends a report, or takes one back, and does the same to `painted` unless that has to be refused.
fn act_at_random(
  student: TestClient,
  painting: Str,
  described: Description,
  edit painted: List<Painted>,
  edit rng: random.Rng,
) {
  step = rng.below(described.steps.size)
  name = described.steps[step].name
  is_painted = painted.any(it => it.step == step)
  if rng.chance(0.2) {
    reply = student.delete("{painting}/strokes?step={name.percent_encode()}")
    expect reply.status() == if is_painted { 204 } else { 404 }
    painted.retain(it => it.step != step)
    return
  }

  var next = model.starting(described, step, rng.below(25))
  var body = json.object().text("step", name).int("start", next.start)
  if rng.chance(0.5) {
    next.end = next.start + rng.between(1, 6)
    body = body.int("end", next.end)
  }

  is_refused = is_painted or painted.any(it => max(it.start, next.start) < min(it.end, next.end))
  expect student.post("{painting}/strokes", body.finish()).status()
    == if is_refused { 409 } else { 201 }
  if not is_refused { painted = (painted + [next]).sorted_by(it => it.start) }
}

// The same for a check, or for taking a step's checks back. `painted` keeps every one.
fn check_at_random(
  student: TestClient,
  painting: Str,
  described: Description,
  edit painted: List<Painted>,
  edit rng: random.Rng,
) {
  step = rng.below(described.steps.size)
  (name, place) = (described.steps[step].name, painted.find_where(it => it.step == step))
  if rng.chance(0.15) {
    has_checks = painted.any(it => it.step == step and it.found_wet.size + it.found_dry.size > 0)
    reply = student.delete("{painting}/checks?step={name.percent_encode()}")
    expect reply.status() == if has_checks { 204 } else { 404 }
    if place is some(at) {
      painted[at] = Painted { ..painted[at], found_wet: [], found_dry: [] }
    }

    return
  }

  (minute, is_wet) = (rng.below(45), rng.chance(0.5))
  reply = touch(student, painting, name, if is_wet { "wet" } else { "dry" }, minute)
  at = place else return expect_conflict(reply, "not_painted")
  var checked = copy painted[at]
  if is_wet { checked.found_wet.push(minute) } else { checked.found_dry.push(minute) }
  if minute < checked.end { return expect_bad_field(reply, "minute") }
  if model.is_contradictory(checked) { return expect_conflict(reply, "contradicts_a_check") }
  expect_dry(reply, model.dry_at(described, checked))
  painted[at] = checked
}

// replies.tests compares these views with the model. This shows that the routes send them.
fn expect_views_of(
  student: TestClient,
  painting: Str,
  described: Description,
  painted: [Painted],
  pause: Int,
) {
  exercise = Exercise(described)
  progress = progress_of(exercise, painted)
  end = painted.flat_map(it => it.found_wet + it.found_dry + [it.end]).max() else 0
  expect student.get(painting).body == json.encode(Forecast(exercise, progress.strokes))

  query = if pause == 0 { "" } else { "?minute={end + pause}" }
  expect student.get("{painting}/next{query}").body
    == json.encode(Advice(exercise, progress, end + pause))
  expect student.get("{painting}/plan{query}").body
    == json.encode(proposal(exercise, progress, end + pause))
  expect student.get("{painting}/now{query}").body
    == json.encode(instruction(exercise, progress, end + pause))
}

test "each painting's replies are about just the reports that its student has kept" {
  set_time_limit(120s)
  seed = u64(each(0..6))
  with_server(() => {
    tess = add_account("tess", "teacher")
    exercises = [random_exercise(seed, 6), tangled_exercise(seed, 6)]
    for at, described in exercises {
      expect add_exercise(tess, described) == at + 1
      exercise = Exercise(described)
      expect tess.get("/exercises/{at + 1}/forecast").body
        == json.encode(Forecast(exercise, timeline.as_written(exercise)))
      expect tess.get("/exercises/{at + 1}/plan").body
        == json.encode(proposal(exercise, Progress(), 0))
    }

    // Each student paints both exercises.
    students = [add_account("ann", "student"), add_account("bo", "student")]
    paintings = [0, 1, 2, 3].map(at => start_painting(students[at / 2], at % 2 + 1))
    var rng = random.new(seed), kept = List.filled(4, List<Painted>())
    for turn in 0..48 {
      at = rng.below(4)
      (student, described) = (students[at / 2], exercises[at % 2])
      act_at_random(student, paintings[at], described, edit kept[at], edit rng)
      if turn == 24 {
        kill()
        start([])
      }

      expect_views_of(student, paintings[at], described, kept[at], rng.below(3))
    }
  })
}

test "each painting's replies go by its own percent, and by just the checks that are kept" {
  set_time_limit(120s)
  seed = u64(each(0..6))
  with_server(() => {
    described = if seed % 2 == 0 { random_exercise(seed, 5) } else { tangled_exercise(seed, 5) }
    _ = add_exercise(add_account("tess", "teacher"), described)
    students = [add_account("ann", "student"), add_account("bo", "student")]
    percents = [100, 45, 170]
    paintings = [0, 1, 2].map(at => start_painting(students[at / 2], 1, percent: percents[at]))
    var rng = random.new(seed), kept = List.filled(3, List<Painted>())
    for turn in 0..36 {
      at = rng.below(3)
      (student, in_room) = (students[at / 2], model.in_room(described, percents[at]))
      act_at_random(student, paintings[at], in_room, edit kept[at], edit rng)
      for _ in 0..4 {
        check_at_random(student, paintings[at], in_room, edit kept[at], edit rng)
      }

      if turn == 18 {
        kill()
        start([])
      }

      expect_views_of(student, paintings[at], in_room, kept[at], rng.below(3))
    }
  })
}

// A teacher who also paints, so that one person can use every route.
fn set_up_painter(name: Str) -> Customer {
  painter = add_account(name, "teacher")
  var described = Description { ..shore(), title: "Lake of {name}" }
  described.blends = [["sky", "hill"], ["hill", "lake"]]

  // The test knows a leak by this name, which each view of a painting then shows.
  for edit step in described.steps { step.name = "{step.name} of {name}" }
  described.blends = described.blends.map(blend => blend.map(step => Name("{step} of {name}")))
  _ = add_exercise(painter, described)  // Nobody paints this one, so it can be deleted.
  exercise_id = add_exercise(painter, described)
  for _ in 0..2 {
    painting = start_painting(painter, exercise_id)
    for (step, minute) in [("sky", 0), ("boat", 5)] {
      _ = report(painter, painting, "{step} of {name}", minute)
    }

    for (step, found) in [("sky", "wet"), ("boat", "dry")] {
      _ = touch(painter, painting, "{step} of {name}", found, 10)
    }

    _ = painter.delete("{painting}/checks?step=boat%20of%20{name}")
    _ = painter.delete("{painting}/strokes?step=boat%20of%20{name}")
  }

  _ = painter.get("/paintings?after={painter.get("/paintings?limit=1").text_at("next")}")
  Customer { people: [painter] }
}

// This finds each route by itself, and fails if one person can see or change another's data.
test "each route keeps people apart" {
  set_time_limit(5m)
  access_test.run(with_server, set_up_painter, [
    :shared("GET /exercises/*"),
    :shared_input("POST /paintings", "exercise_id"),
    :untested("/accounts/*"),  // Only the admin can call these, as the first tests show.
  ])
}

// The test above doesn't try a teacher on a painting of their own exercise, or the admin.
test "nobody else reads or changes a student's progress, not even the exercise's teacher" {
  with_server(() => {
    (tess, ann) = (add_account("tess", "teacher"), add_account("ann", "student"))
    painting = start_painting(ann, add_exercise(tess, shore()))
    _ = report(ann, painting, "sky", 0)
    before = ann.get(painting).body

    classmate = add_account("bo", "student")
    _ = start_painting(classmate, 1)
    for (other, status) in [(classmate, 404), (tess, 404), (admin(), 404), (anonymous(), 401)] {
      for view in [
        "", "/next", "/plan", "/now", "/next?minute=1", "/plan?minute=1", "/now?minute=1",
      ] {
        expect other.get("{painting}{view}").status() == status
      }

      for step in ["boat", "sky", "sea"] {
        expect report(other, painting, step, 5).status() == status
        expect other.delete("{painting}/strokes?step={step}").status() == status
      }

      expect other.delete(painting).status() == status
    }

    expect ann.get(painting).body == before and ann.get(painting).int_at("steps.size") == 1
  })
}

test "nobody else adds or takes back a student's checks, or is told anything new after them" {
  with_server(() => {
    (tess, ann) = (add_account("tess", "teacher"), add_account("ann", "student"))
    painting = start_painting(ann, add_exercise(tess, shore()))
    bo = add_account("bo", "student")
    beside = start_painting(bo, 1)
    _ = report(ann, painting, "sky", 0)
    _ = report(bo, beside, "sky", 0)
    shown = ["/exercises/1/plan", "/exercises/1/forecast", "{beside}/next", "{beside}/plan"]
    before = shown.map(path => bo.get(path).body)

    expect_dry(touch(ann, painting, "sky", "wet", 20), 23)
    for (other, status) in [(bo, 404), (tess, 404), (admin(), 404), (anonymous(), 401)] {
      for step in ["sky", "boat", "sea"] {
        for minute in [1, 20, 21] {
          expect touch(other, painting, step, "dry", minute).status() == status
        }

        expect other.delete("{painting}/checks?step={step}").status() == status
      }
    }

    expect ann.get(painting).int_at("steps.0.dry") == 23
    expect shown.map(path => bo.get(path).body) == before
  })
}

test "someone who repeats a student's request and its idempotency key isn't sent their reply" {
  with_server(() => {
    (ann, painting) = student_painting(shore())
    expect report(ann.with_header("idempotency-key", "k"), painting, "sky", 0).status() == 201
    bo = add_account("bo", "student").with_header("idempotency-key", "k")
    expect report(bo, painting, "sky", 0).status() == 404
  })
}

// Returns Ann, and everyone else: the exercise's teacher, a classmate who is painting it too, the
// admin and a stranger.
fn set_up_class() -> (TestClient, List<TestClient>) {
  (tess, bo) = (add_account("tess", "teacher"), add_account("bo", "student"))
  exercise_id = add_exercise(tess, shore(blends: [["sky", "hill"]]))
  for painter in [tess, bo] {
    _ = report(painter, start_painting(painter, exercise_id), "lake", 0)
  }

  (add_account("ann", "student"), [tess, bo, admin(), anonymous()])
}

// A minute that's before the last stroke ends is refused, and that mustn't give a stroke away.
const early_questions: List<Text> = [
  "/paintings/3/next?minute=1", "/paintings/3/plan?minute=1", "/paintings/3/now?minute=1",
]

test "no reply to anyone else depends on whether a student has painted a step" {
  set_time_limit(5m)
  two_worlds.run(with_server, worlds => {
    (ann, outsiders) = set_up_class()
    painting = start_painting(ann, 1)
    _ = worlds.secretly(owner: ann, outsiders: outsiders, () => report(ann, painting, "sky", 0))
    worlds.also_get(early_questions)
  })
}

test "no reply to anyone else depends on which step a student has painted, or when" {
  set_time_limit(5m)
  two_worlds.run(with_server, worlds => {
    (ann, outsiders) = set_up_class()
    painting = start_painting(ann, 1)
    _ = worlds.secretly_either(
      owner: ann,
      outsiders: outsiders,
      () => report(ann, painting, "sky", 0),
      () => report(ann, painting, "boat", 30),
    )
    worlds.also_get(early_questions)
  })
}

test "no reply to anyone else depends on whether a student has checked the paper" {
  set_time_limit(5m)
  two_worlds.run(with_server, worlds => {
    (ann, outsiders) = set_up_class()
    painting = start_painting(ann, 1)
    _ = report(ann, painting, "lake", 0)
    _ = worlds.secretly(
      owner: ann,
      outsiders: outsiders,
      () => touch(ann, painting, "lake", "wet", 30),
    )
    worlds.also_get([
      "/paintings/3/next?minute=9", "/paintings/3/plan?minute=9", "/paintings/3/now?minute=9",
    ])
  })
}

test "no reply to anyone else depends on a student's percent" {
  set_time_limit(5m)
  two_worlds.run(with_server, worlds => {
    (ann, outsiders) = set_up_class()
    _ = worlds.secretly_either(
      owner: ann,
      outsiders: outsiders,
      () => post_painting(ann, 1, percent: 100),
      () => post_painting(ann, 1, percent: 250),
    )
  })
}

// Paintings are numbered in turn, so the id of a new one shows how many others have been started.
test "someone else's painting can't be told from one that doesn't exist" {
  set_time_limit(5m)
  two_worlds.run(
    with_server,
    worlds => {
      (ann, outsiders) = set_up_class()
      _ = worlds.secretly(owner: ann, outsiders: outsiders, () => post_painting(ann, 1))
      worlds.also_get(early_questions)
    },
    except: ["POST /paintings"],
  )
}
