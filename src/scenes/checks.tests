// Checks of the paper, and the dry minutes that they move.
import keys { KeyChecks }
import tasks
import server/scenarios { kill, start }
import ../samples { shore }
import ./school {
  all_but_the_hill, expect_bad_field, expect_conflict, expect_dry, marks, report, report_all,
  server_keys, starts, student_painting, touch, with_server,
}

with scenarios
with Keys, KeyChecks = server_keys()

test "paint that's found wet holds its neighbor back, until it's found dry" {
  with_server(() => {
    (ann, painting) = all_but_the_hill()
    expect marks(ann, painting, 20) == "hill false"
    expect_dry(touch(ann, painting, "lake", "dry", 20), 20)
    expect_dry(touch(ann, painting, "sky", "wet", 20), 23)
    next = ann.get("{painting}/next")
    expect next.int_at("minute") == 20 and next.int_at("safe.size") == 0
    expect next.text_at("wait.0.step") == "hill" and next.int_at("wait.0.safe_at") == 23
    plan = ann.get("{painting}/plan")
    expect plan.int_at("end") == 28 and plan.int_at("overrun_minutes") == 3
    for view in ["next", "plan"] {
      expect_bad_field(ann.get("{painting}/{view}?minute=19"), "minute")
    }

    expect marks(ann, painting, 23) == "hill false"
    expect_dry(touch(ann, painting, "sky", "dry", 22), 22)
    expect marks(ann, painting, 22) == "hill false"
    expect ann.get("{painting}/plan").int_at("end") == 27
  })
}

test "paint that's found dry frees its neighbor, and can't then have been wet" {
  with_server(() => {
    (ann, painting) = student_painting(shore())
    _ = report(ann, painting, "sky", 0)
    expect_dry(touch(ann, painting, "sky", "wet", 6), 20)
    expect_dry(touch(ann, painting, "sky", "dry", 8), 8)
    expect marks(ann, painting, 8) == "hill false, lake false, boat false"
    expect starts(ann.get("{painting}/plan")) == "hill 8, boat 13, lake 23"

    expect_dry(touch(ann, painting, "sky", "dry", 8), 8)
    expect_dry(touch(ann, painting, "sky", "wet", 7), 8)
    expect_conflict(touch(ann, painting, "sky", "wet", 8), "contradicts_a_check")
    expect_conflict(touch(ann, painting, "sky", "dry", 6), "contradicts_a_check")
    expect ann.get(painting).int_at("steps.0.dry") == 8
  })
}

test "a check can reveal a bleed, which outlasts a restart and goes when it's taken back" {
  with_server(() => {
    (ann, painting) = student_painting(shore())
    report_all(ann, painting, [("sky", 0), ("hill", 20)])
    before = ann.get(painting)
    expect before.json_at("steps.0.bleeds") == "[]" and before.json_at("steps.1.bleeds") == "[]"
    expect before.int_at("steps.0.dry") == 20

    expect_dry(touch(ann, painting, "sky", "wet", 21), 24)
    bleeds = `[{"steps":["hill","sky"],"colors":["green","blue"],"path":["hill","sky"]}]`
    expect ann.get(painting).json_at("steps.1.bleeds") == bleeds
    kill()
    start([])
    expect ann.get(painting).json_at("steps.1.bleeds") == bleeds

    expect ann.delete("{painting}/checks?step=sky").status() == 204
    expect ann.get(painting).body == before.body
    for step in ["sky", "hill", "boat"] {
      expect ann.delete("{painting}/checks?step={step}").status() == 404
    }
  })
}

test "a check can reopen a blend or lose one, and is taken back with its stroke" {
  with_server(() => {
    (ann, painting) = student_painting(shore(blends: [["hill", "lake"]]))
    _ = report(ann, painting, "hill", 0)
    expect ann.get("{painting}/next?minute=16").json_at("missed_blends") == `[["hill","lake"]]`

    expect_dry(touch(ann, painting, "hill", "wet", 16), 19)
    next = ann.get("{painting}/next")
    expect next.json_at("missed_blends") == "[]"
    expect next.json_at("open_blends") == `[{"step":"lake","into":"hill","start_by":18}]`
    expect marks(ann, painting, 16) == "lake false, boat true"
    expect starts(ann.get("{painting}/plan")) == "lake 16, sky 21, boat 26"

    expect ann.delete("{painting}/strokes?step=hill").status() == 204
    expect report(ann, painting, "hill", 0).int_at("dry") == 15
    expect ann.get("{painting}/next").int_at("minute") == 5

    expect_dry(touch(ann, painting, "hill", "dry", 8), 8)
    expect ann.get("{painting}/next").json_at("missed_blends") == `[["hill","lake"]]`
    expect starts(ann.get("{painting}/plan")) == "sky 8, lake 13, boat 18"
  })
}

test "a check that can't be true is refused for its first fault, and changes nothing" {
  with_server(() => {
    (ann, painting) = student_painting(shore())
    _ = report(ann, painting, "sky", 0)
    before = ann.get("{painting}/next").body
    expect_bad_field(touch(ann, painting, "sea", "dry", 9), "step")
    for step in ["sky", "hill"] {
      expect_bad_field(touch(ann, painting, step, "damp", 9), "found")
      for minute in [-1, 1_000_001] {
        expect_bad_field(touch(ann, painting, step, "wet", minute), "minute")
      }
    }

    expect_bad_field(touch(ann, painting, "sky", "dry", 4), "minute")
    expect_conflict(touch(ann, painting, "hill", "dry", 4), "not_painted")
    expect_bad_field(ann.delete("{painting}/checks?step=sea"), "step")
    expect ann.get("{painting}/next").body == before

    expect_dry(touch(ann, painting, "sky", "dry", 5), 5)
    _ = report(ann, painting, "boat", 5)
    expect_dry(touch(ann, painting, "boat", "wet", 1_000_000), 1_000_003)
    expect_bad_field(touch(ann, painting, "boat", "dry", 9), "minute")
  })
}

test "the latest check is the minute that's asked about, even if it moved nothing" {
  with_server(() => {
    (ann, painting) = student_painting(shore())
    _ = report(ann, painting, "sky", 0)
    for minute in [30, 40, 25] { expect_dry(touch(ann, painting, "sky", "dry", minute), 20) }
    expect ann.get("{painting}/next").int_at("minute") == 40
    expect_bad_field(ann.get("{painting}/plan?minute=39"), "minute")

    _ = report(ann, painting, "boat", 38)
    expect ann.get("{painting}/next").int_at("minute") == 43
    expect_bad_field(ann.get("{painting}/plan?minute=42"), "minute")
  })
}

test "of two checks that are sent at once and contradict each other, only one is kept" {
  with_server(() => {
    (ann, painting) = student_painting(shore())
    _ = report(ann, painting, "sky", 0)
    found = ["wet", "dry"]
    statuses = tasks.map_index(2, at => touch(ann, painting, "sky", found[at], 18).status())
    expect statuses.sorted() == [201, 409]
    expect ann.get(painting).int_at("steps.0.dry") == if statuses[0] == 201 { 21 } else { 18 }
  })
}

test "of the checks that are sent at once and agree, none is lost" {
  with_server(() => {
    (ann, painting) = student_painting(shore())
    _ = report(ann, painting, "sky", 0)
    sent = [("wet", 30), ("dry", 50), ("wet", 25), ("dry", 32)]
    statuses =
      tasks.map_index(4, at => touch(ann, painting, "sky", sent[at].0, sent[at].1).status())
    expect statuses == [201, 201, 201, 201] and ann.get(painting).int_at("steps.0.dry") == 32
    expect ann.get("{painting}/next").int_at("minute") == 50
  })
}
