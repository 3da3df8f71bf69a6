// Starting, listing and deleting paintings.
import json
import keys { KeyChecks }
import sql
import server/db { Schema }
import server/scenarios
import server/test_db
import ../database
import ../main
import ../samples { shore }
import ./school {
  add_account, add_exercise, admin, expect_bad_field, post_painting, report, server_keys,
  start_painting, student_painting, with_server,
}

with scenarios
with Keys, KeyChecks = server_keys()

test "a painting is its student's alone, and keeps its exercise from being deleted" {
  with_server(() => {
    tess = add_account("tess", "teacher")
    (ann, bo) = (add_account("ann", "student"), add_account("bo", "student"))
    exercise_id = add_exercise(tess, shore())
    painting = start_painting(ann, exercise_id)
    expect ann.get("/paintings").int_at("items.0.exercise_id") == exercise_id
    expect post_painting(ann, 99).status() == 404

    for other in [bo, tess, admin()] {
      expect other.get("/paintings").int_at("items.size") == 0
      expect other.delete(painting).status() == 404
    }

    expect tess.delete("/exercises/{exercise_id}").status() == 409
    expect ann.delete(painting).status() == 204
    expect tess.delete("/exercises/{exercise_id}").status() == 204
  })
}

test "paintings are listed a page at a time, and a page has 1 to 100" {
  with_server(() => {
    (ann, _) = student_painting(shore())
    for _ in 0..2 { _ = start_painting(ann, 1) }
    first = ann.get("/paintings?limit=2")
    expect first.int_at("items.size") == 2
    expect first.int_at("items.0.id") == 1 and first.int_at("items.1.id") == 2

    last = ann.get("/paintings?limit=2&after={first.text_at("next")}")
    expect last.body == `{"items":[{"id":3,"exercise_id":1,"drying_percent":100}]}`
    for limit in [0, 101] {
      expect_bad_field(ann.get("/paintings?limit={limit}"), "limit")
    }
  })
}

test "two paintings of one exercise keep their strokes apart" {
  with_server(() => {
    (ann, first) = student_painting(shore())
    second = start_painting(ann, 1)
    for painting in [first, second] { expect report(ann, painting, "sky", 0).status() == 201 }
    expect ann.delete("{first}/strokes?step=sky").status() == 204
    expect ann.get(first).int_at("steps.size") == 0 and ann.get(second).int_at("steps.size") == 1
  })
}

test "a person's exercises and paintings stop at their quota" {
  inserts: [Sql] = [
    "insert into exercise (teacher_id, title, description) select 1, 'Old', 'null' from generate_series(1, 999)",
    "insert into painting (student_id, exercise_id) select 1, 1 from generate_series(1, 999)",
  ]
  test_db.run(main.main, database.Migrations.steps, inserts: inserts, () => {
    exercise_id = add_exercise(admin(), shore())
    expect admin().post("/exercises", json.encode(shore())).text_at("code") == "over_quota"
    _ = start_painting(admin(), exercise_id)
    expect post_painting(admin(), exercise_id).text_at("code") == "over_quota"
    expect post_painting(add_account("ann", "student"), exercise_id).status() == 201
  })
}
