// The forecast of the teacher's order, and of a painting.
import keys { KeyChecks }
import server/scenarios
import ../description { Description, Step }
import ../samples { coat, shore }
import ./school {
  add_account, add_exercise, expect_dry, report, report_all, server_keys, student_painting, touch,
  with_server,
}

with scenarios
with Keys, KeyChecks = server_keys()

test "the forecast follows the teacher's order, and reports each unwanted path" {
  with_server(() => {
    tess = add_account("tess", "teacher")
    var described = Description { ..shore(blends: [["sky", "hill"]]), class_minutes: 18 }
    forecast = tess.get("/exercises/{add_exercise(tess, described)}/forecast")
    expect forecast.json_at("steps.1")
      == `{"step":"hill","start":5,"end":10,"dry":20,"reaches":["hill","sky"],"bleeds":[]}`
    expect forecast.int_at("steps.2.bleeds.size") == 2
    expect forecast.json_at("steps.2.bleeds.1")
      == `{"steps":["lake","sky"],"colors":["violet","blue"],"path":["lake","hill","sky"]}`
    expect forecast.int_at("missed_blends.size") == 0 and forecast.int_at("overrun_minutes") == 2

    // A long pause before the hill lets the sky dry.
    described.steps[1].wait_minutes = 15
    paused = tess.get("/exercises/{add_exercise(tess, described)}/forecast")
    expect paused.json_at("missed_blends") == `[["sky","hill"]]`
    expect paused.json_at("steps.2.reaches") == `["lake","hill"]`
    expect tess.get("/exercises/99/forecast").status() == 404
  })
}

test "two coats on one area bleed, even in one color and reported out of order" {
  with_server(() => {
    var described = shore()
    described.steps.push(Step { ..coat("sky", "blue", 2, 5), name: "glaze" })
    (ann, painting) = student_painting(described)
    report_all(ann, painting, [("glaze", 5), ("sky", 0)])
    forecast = ann.get(painting)
    expect forecast.text_at("steps.0.step") == "sky" and forecast.json_at("steps.0.bleeds") == "[]"
    expect forecast.json_at("steps.1.reaches") == `["sky"]`
    expect forecast.json_at("steps.1.bleeds")
      == `[{"steps":["glaze","sky"],"colors":["blue","blue"],"path":["sky"]}]`
    expect forecast.int_at("end") == 7 and forecast.int_at("dry") == 20
  })
}

test "a forecast's missed blends are as of the last stroke's end, even after a later check" {
  with_server(() => {
    (ann, painting) = student_painting(shore(blends: [["hill", "lake"]]))
    _ = report(ann, painting, "hill", 0)
    expect_dry(touch(ann, painting, "hill", "dry", 8), 8)
    expect ann.get(painting).json_at("missed_blends") == "[]"

    _ = report(ann, painting, "boat", 8)
    expect ann.get(painting).json_at("missed_blends") == `[["hill","lake"]]`
  })
}
