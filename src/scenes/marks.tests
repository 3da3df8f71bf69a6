// `misses_a_blend`, which `next` gives for each safe step.
import keys { KeyChecks }
import server/scenarios
import ../description { Area, Description, Step }
import ../samples { add_stars, boat, coat, hill, lake, shore, sky }
import ./school {
  marks, report, report_all, server_keys, start_painting, student_painting, with_server,
}

with scenarios
with Keys, KeyChecks = server_keys()

// ## With a plan

test "a step misses a blend if it keeps the second half waiting until the first is dry" {
  with_server(() => {
    (ann, painting) = student_painting(shore(blends: [["sky", "hill"]]))
    _ = report(ann, painting, "sky", 0)
    expect marks(ann, painting, 5) == "hill false, lake true, boat false"
  })
}

test "a step misses no blend if it dries with a minute to spare" {
  with_server(() => {
    var described = shore(blends: [["sky", "hill"]])
    described.steps[lake].drying_minutes = 9
    (ann, painting) = student_painting(described)
    _ = report(ann, painting, "sky", 0)
    expect marks(ann, painting, 5) == "hill false, lake false, boat false"
    expect marks(ann, painting, 6) == "hill false, lake true, boat false"
  })
}

test "a step misses a blend that it begins while a neighbor has too long to dry" {
  with_server(() => {
    var described = shore(blends: [["sky", "hill"]])
    described.steps[lake].drying_minutes = 30
    (ann, painting) = student_painting(described)
    _ = report(ann, painting, "lake", 0)
    for minute in [5, 15] {
      expect marks(ann, painting, minute) == "sky true, boat false"
    }

    expect marks(ann, painting, 16) == "sky false, boat false"
  })
}

test "a step misses a blend that it begins before the coat under the second half" {
  with_server(() => {
    var described = shore(blends: [["sky", "hill"]])
    described.steps.insert(hill, Step { ..coat("hill", "ochre", 5, 10), name: "hill base" })
    (ann, painting) = student_painting(described)
    expect marks(ann, painting, 0) == "sky true, hill base false, lake false, boat false"
  })
}

test "of 99 safe steps, just the one that misses a blend is marked" {
  set_time_limit(120s)
  with_server(() => {
    var described = shore(blends: [["sky", "hill"]]), expected = "hill false, lake true, boat false"
    add_stars(edit described, 96)
    for at in 0..96 { expected.add(", star {at} false") }
    (ann, painting) = student_painting(described)
    _ = report(ann, painting, "sky", 0)
    expect marks(ann, painting, 5) == expected
  })
}

// ## Without a plan

test "without a plan, no step is blamed for the blend that's in the way" {
  with_server(() => {
    (ann, painting) = student_painting(shore(blends: [["sky", "hill"]]))
    report_all(ann, painting, [("sky", 0), ("lake", 5)])
    for minute in [10, 15] {
      expect ann.get("{painting}/plan?minute={minute}").text_at("status") == "no_order_found"
      next = ann.get("{painting}/next?minute={minute}")
      expect next.json_at("blends_in_the_way") == `[["sky","hill"]]`
      expect next.json_at("open_blends") == `[{"step":"hill","into":"sky","start_by":19}]`
      expect marks(ann, painting, minute) == "boat false"
    }

    expect marks(ann, painting, 20) == "hill false, boat false"
  })
}

// The boat and the sail should blend, but each is dry before the other can begin.
fn sail() -> Description {
  var described = shore(blends: [["hill", "lake"]])
  described.areas.push(Area { name: "sail", touches: ["boat"] })
  described.steps.push(coat("sail", "white", 5, 0))
  described.steps[boat].drying_minutes = 0
  described.blends.push(["boat", "sail"])
  described
}

test "an impossible blend is set aside, and the marks still guard the others" {
  with_server(() => {
    (ann, painting) = student_painting(sail())
    _ = report(ann, painting, "sky", 0)
    expect marks(ann, painting, 5) == "lake true, boat false, sail false"
    expect marks(ann, painting, 6) == "lake false, boat false, sail false"
    expect ann.get("{painting}/next?minute=5").json_at("blends_in_the_way") == `[["boat","sail"]]`

    _ = report(ann, painting, "boat", 5)
    expect not ann.get("{painting}/next?minute=10").contains("blends_in_the_way")
    expect marks(ann, painting, 10) == "lake false, sail false"
    for view in ["next", "plan", "now"] {
      expect ann.get("{painting}/{view}?minute=10").json_at("missed_blends") == `[["boat","sail"]]`
    }
  })
}

test "without a plan, the marks guard an open blend until it's missed" {
  with_server(() => {
    (ann, painting) = student_painting(sail())
    _ = report(ann, painting, "lake", 0)
    expect marks(ann, painting, 5) == "sky true, hill false, boat false, sail false"
    expect marks(ann, painting, 10) == "sky true, hill false, boat true, sail true"
    expect marks(ann, painting, 15) == "sky false, hill false, boat false, sail false"
    expect ann.get("{painting}/plan?minute=15").body
      == `{"status":"no_order_found","blends":[["boat","sail"]],"missed_blends":[["lake","hill"]]}`
    expect ann.get("{painting}/now?minute=15").body
      == `{"status":"no_order_found","minute":15,"missed_blends":[["lake","hill"]]}`
  })
}

test "in a dry room, one pair of a blend is set aside, and may still mix" {
  with_server(() => {
    var described = shore(blends: [["sky", "hill", "lake"]])
    described.areas[0].touches.push("lake")
    for step in [sky, hill, lake] { described.steps[step].drying_minutes = 8 }
    (ann, _) = student_painting(described)
    painting = start_painting(ann, 1, percent: 60)
    expect marks(ann, painting, 0) == "sky false, hill true, lake false, boat false"
    expect ann.get("{painting}/next").json_at("blends_in_the_way") == `[["sky","lake"]]`

    _ = report(ann, painting, "sky", 0)
    expect marks(ann, painting, 5) == "hill false, lake true, boat true"
  })
}
