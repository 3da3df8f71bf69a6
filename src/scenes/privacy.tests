// A student's progress, percent and checks are theirs alone.
import keys { KeyChecks }
import server/access_test { Customer }
import server/scenarios { TestClient, anonymous }
import server/two_worlds
import ../description { Description, Name }
import ../samples { shore }
import ./school {
  add_account, add_exercise, admin, expect_dry, post_painting, report, server_keys, start_painting,
  student_painting, touch, with_server,
}

with scenarios
with Keys, KeyChecks = server_keys()

// A teacher who also paints, so that one person can use every route.
fn set_up_painter(name: Str) -> Customer {
  painter = add_account(name, "teacher")
  var described = Description { ..shore(), title: "Lake of {name}" }
  described.blends = [["sky", "hill"], ["hill", "lake"]]

  // The test knows a leak by this name, which each view of a painting then shows.
  for edit step in described.steps { step.name = "{step.name} of {name}" }
  described.blends = described.blends.map(blend => blend.map(step => Name("{step} of {name}")))
  _ = add_exercise(painter, described)  // Nobody paints this one, so it can be deleted.
  exercise_id = add_exercise(painter, described)
  for _ in 0..2 {
    painting = start_painting(painter, exercise_id)
    for (step, minute) in [("sky", 0), ("boat", 5)] {
      _ = report(painter, painting, "{step} of {name}", minute)
    }

    for (step, found) in [("sky", "wet"), ("boat", "dry")] {
      _ = touch(painter, painting, "{step} of {name}", found, 10)
    }

    _ = painter.delete("{painting}/checks?step=boat%20of%20{name}")
    _ = painter.delete("{painting}/strokes?step=boat%20of%20{name}")
  }

  _ = painter.get("/paintings?after={painter.get("/paintings?limit=1").text_at("next")}")
  Customer { people: [painter] }
}

// This finds each route by itself, and fails if one person can see or change another's data.
test "each route keeps people apart" {
  set_time_limit(5m)
  access_test.run(with_server, set_up_painter, [
    :shared("GET /exercises/*"),
    :shared_input("POST /paintings", "exercise_id"),
    :untested("/accounts/*"),  // Only the admin can call these, as accounts.tests shows.
  ])
}

// The test above doesn't try a teacher on a painting of their own exercise, or the admin.
test "nobody else reads or changes a student's progress, not even the exercise's teacher" {
  with_server(() => {
    (tess, ann) = (add_account("tess", "teacher"), add_account("ann", "student"))
    painting = start_painting(ann, add_exercise(tess, shore()))
    _ = report(ann, painting, "sky", 0)
    before = ann.get(painting).body

    classmate = add_account("bo", "student")
    _ = start_painting(classmate, 1)
    for (other, status) in [(classmate, 404), (tess, 404), (admin(), 404), (anonymous(), 401)] {
      for view in [
        "", "/next", "/plan", "/now", "/next?minute=1", "/plan?minute=1", "/now?minute=1",
      ] {
        expect other.get("{painting}{view}").status() == status
      }

      for step in ["boat", "sky", "sea"] {
        expect report(other, painting, step, 5).status() == status
        expect other.delete("{painting}/strokes?step={step}").status() == status
      }

      expect other.delete(painting).status() == status
    }

    expect ann.get(painting).body == before and ann.get(painting).int_at("steps.size") == 1
  })
}

test "nobody else adds or takes back a student's checks, or is told anything new after them" {
  with_server(() => {
    (tess, ann) = (add_account("tess", "teacher"), add_account("ann", "student"))
    painting = start_painting(ann, add_exercise(tess, shore()))
    bo = add_account("bo", "student")
    beside = start_painting(bo, 1)
    _ = report(ann, painting, "sky", 0)
    _ = report(bo, beside, "sky", 0)
    shown = ["/exercises/1/plan", "/exercises/1/forecast", "{beside}/next", "{beside}/plan"]
    before = shown.map(path => bo.get(path).body)

    expect_dry(touch(ann, painting, "sky", "wet", 20), 23)
    for (other, status) in [(bo, 404), (tess, 404), (admin(), 404), (anonymous(), 401)] {
      for step in ["sky", "boat", "sea"] {
        for minute in [1, 20, 21] {
          expect touch(other, painting, step, "dry", minute).status() == status
        }

        expect other.delete("{painting}/checks?step={step}").status() == status
      }
    }

    expect ann.get(painting).int_at("steps.0.dry") == 23
    expect shown.map(path => bo.get(path).body) == before
  })
}

test "someone who repeats a student's request and its idempotency key isn't sent their reply" {
  with_server(() => {
    (ann, painting) = student_painting(shore())
    expect report(ann.with_header("idempotency-key", "k"), painting, "sky", 0).status() == 201
    bo = add_account("bo", "student").with_header("idempotency-key", "k")
    expect report(bo, painting, "sky", 0).status() == 404
  })
}

// ## Playing a scene twice
// The two plays differ in one thing that a student does, and nobody else may be able to tell.

// Returns Ann, and everyone else: the exercise's teacher, a classmate who is painting it too, the
// admin and a stranger.
fn set_up_class() -> (TestClient, List<TestClient>) {
  (tess, bo) = (add_account("tess", "teacher"), add_account("bo", "student"))
  exercise_id = add_exercise(tess, shore(blends: [["sky", "hill"]]))
  for painter in [tess, bo] {
    _ = report(painter, start_painting(painter, exercise_id), "lake", 0)
  }

  (add_account("ann", "student"), [tess, bo, admin(), anonymous()])
}

// A minute that's before the last stroke ends is refused, and that mustn't give a stroke away.
const early_questions: List<Text> = [
  "/paintings/3/next?minute=1", "/paintings/3/plan?minute=1", "/paintings/3/now?minute=1",
]

test "no reply to anyone else depends on whether a student has painted a step" {
  set_time_limit(5m)
  two_worlds.run(with_server, worlds => {
    (ann, outsiders) = set_up_class()
    painting = start_painting(ann, 1)
    _ = worlds.secretly(owner: ann, outsiders: outsiders, () => report(ann, painting, "sky", 0))
    worlds.also_get(early_questions)
  })
}

test "no reply to anyone else depends on which step a student has painted, or when" {
  set_time_limit(5m)
  two_worlds.run(with_server, worlds => {
    (ann, outsiders) = set_up_class()
    painting = start_painting(ann, 1)
    _ = worlds.secretly_either(
      owner: ann,
      outsiders: outsiders,
      () => report(ann, painting, "sky", 0),
      () => report(ann, painting, "boat", 30),
    )
    worlds.also_get(early_questions)
  })
}

test "no reply to anyone else depends on whether a student has checked the paper" {
  set_time_limit(5m)
  two_worlds.run(with_server, worlds => {
    (ann, outsiders) = set_up_class()
    painting = start_painting(ann, 1)
    _ = report(ann, painting, "lake", 0)
    _ = worlds.secretly(
      owner: ann,
      outsiders: outsiders,
      () => touch(ann, painting, "lake", "wet", 30),
    )
    worlds.also_get([
      "/paintings/3/next?minute=9", "/paintings/3/plan?minute=9", "/paintings/3/now?minute=9",
    ])
  })
}

test "no reply to anyone else depends on a student's percent" {
  set_time_limit(5m)
  two_worlds.run(with_server, worlds => {
    (ann, outsiders) = set_up_class()
    _ = worlds.secretly_either(
      owner: ann,
      outsiders: outsiders,
      () => post_painting(ann, 1, percent: 100),
      () => post_painting(ann, 1, percent: 250),
    )
  })
}

// Paintings are numbered in turn, so the id of a new one shows how many others have been started.
test "someone else's painting can't be told from one that doesn't exist" {
  set_time_limit(5m)
  two_worlds.run(
    with_server,
    worlds => {
      (ann, outsiders) = set_up_class()
      _ = worlds.secretly(owner: ann, outsiders: outsiders, () => post_painting(ann, 1))
      worlds.also_get(early_questions)
    },
    except: ["POST /paintings"],
  )
}
