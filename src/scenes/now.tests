// `now`, which gives the one thing to do.
import keys { KeyChecks }
import server/scenarios
import ../samples { dusk, shore }
import ./school {
  all_but_the_hill, expect_bad_field, report, report_all, server_keys, start_painting,
  student_painting, touch, with_server,
}

with scenarios
with Keys, KeyChecks = server_keys()

test "`now` begins with the first step of the plan at the student's own percent" {
  with_server(() => {
    (ann, painting) = student_painting(shore())
    expect ann.get("{painting}/now").body
      == `{"status":"paint","minute":0,"step":"sky","start":0,"check_first":[],"end":25,"overrun_minutes":0}`
    expect ann.get("{start_painting(ann, 1, percent: 150)}/now").body
      == `{"status":"paint","minute":0,"step":"hill","start":0,"check_first":[],"end":30,"overrun_minutes":5}`
  })
}

test "`now` says to wait until the step starts, and what to touch then" {
  with_server(() => {
    (ann, painting) = all_but_the_hill()
    waiting = `{"status":"wait","minute":15,"step":"hill","start":20,"check_first":["sky","lake"],"end":25,"overrun_minutes":0}`
    expect ann.get("{painting}/now").body == waiting
    expect ann.get("{painting}/now?minute=20").body
      == `{"status":"paint","minute":20,"step":"hill","start":20,"check_first":["sky","lake"],"end":25,"overrun_minutes":0}`
    expect ann.get("{painting}/now?minute=22").body
      == `{"status":"paint","minute":22,"step":"hill","start":22,"check_first":["sky","lake"],"end":27,"overrun_minutes":2}`
    expect ann.get("{painting}/now").body == waiting  // Asking has changed nothing.
  })
}

test "`now` goes by the student's checks" {
  with_server(() => {
    (ann, painting) = all_but_the_hill()
    _ = touch(ann, painting, "lake", "dry", 20)
    _ = touch(ann, painting, "sky", "wet", 20)
    expect ann.get("{painting}/now").body
      == `{"status":"wait","minute":20,"step":"hill","start":23,"check_first":["sky"],"end":28,"overrun_minutes":3}`
    expect_bad_field(ann.get("{painting}/now?minute=19"), "minute")

    _ = touch(ann, painting, "sky", "dry", 22)
    expect ann.get("{painting}/now").body
      == `{"status":"paint","minute":22,"step":"hill","start":22,"check_first":[],"end":27,"overrun_minutes":2}`
  })
}

test "`now` is done once every step is reported" {
  with_server(() => {
    (ann, painting) = all_but_the_hill()
    _ = report(ann, painting, "hill", 22)
    expect ann.get("{painting}/now?minute=40").body
      == `{"status":"done","minute":40,"end":27,"overrun_minutes":2}`
    expect ann.get("{painting}/now").body
      == `{"status":"done","minute":27,"end":27,"overrun_minutes":2}`
  })
}

test "`now` finds no order until the blend that's in the way is given up, and then names it" {
  with_server(() => {
    (ann, painting) = student_painting(shore(blends: [["hill", "lake"]]))
    report_all(ann, painting, [("sky", 0), ("lake", 5)])
    stuck = ann.get("{painting}/now")
    expect stuck.status() == 200 and stuck.body == `{"status":"no_order_found","minute":10}`
    expect ann.get("{painting}/now?minute=20").body
      == `{"status":"paint","minute":20,"step":"hill","start":20,"check_first":["sky","lake"],"end":30,"overrun_minutes":5,"missed_blends":[["lake","hill"]]}`
    expect ann.get("{painting}/plan?minute=20").json_at("missed_blends") == `[["lake","hill"]]`

    report_all(ann, painting, [("hill", 20), ("boat", 25)])
    expect ann.get("{painting}/now").body
      == `{"status":"done","minute":30,"end":30,"overrun_minutes":5,"missed_blends":[["lake","hill"]]}`
  })
}

test "`now` and the plan name a blend that a check has lost, until it's taken back" {
  with_server(() => {
    (ann, painting) = student_painting(shore(blends: [["hill", "lake"]]))
    (now, plan) = ("{painting}/now?minute=8", "{painting}/plan?minute=8")
    _ = report(ann, painting, "lake", 0)
    in_time = `{"status":"paint","minute":8,"step":"hill","start":8,"check_first":[],"end":28,"overrun_minutes":3}`
    expect ann.get(now).body == in_time and not ann.get(plan).contains("missed_blends")

    _ = touch(ann, painting, "lake", "dry", 8)
    expect ann.get(now).body
      == `{"status":"paint","minute":8,"step":"hill","start":8,"check_first":[],"end":28,"overrun_minutes":3,"missed_blends":[["lake","hill"]]}`
    expect ann.get(plan).json_at("missed_blends") == `[["lake","hill"]]`

    _ = ann.delete("{painting}/checks?step=lake")
    expect ann.get(now).body == in_time and not ann.get(plan).contains("missed_blends")
  })
}

test "`now` refuses a minute just as the plan does, and a painting that doesn't exist" {
  with_server(() => {
    (ann, painting) = all_but_the_hill()
    for minute in ["-1", "1.5", "14", "1000001"] {
      refusal = ann.get("{painting}/now?minute={minute}")
      expect_bad_field(refusal, "minute")
      expect refusal.body == ann.get("{painting}/plan?minute={minute}").body
    }

    expect ann.get("/paintings/99/now").status() == 404
  })
}

test "`now` never gives a skipped step without the work that it would cover" {
  with_server(() => {
    (ann, painting) = student_painting(dusk())
    report_all(ann, painting, [("birds", 0), ("clouds", 5), ("boat", 8)])
    expect ann.get("{painting}/now").body
      == `{"status":"paint","minute":13,"step":"wash","start":13,"belongs_under":["clouds","birds"],"check_first":["clouds","birds"],"end":33,"overrun_minutes":0}`

    _ = report(ann, painting, "wash", 13)
    expect ann.get("{painting}/now").body
      == `{"status":"wait","minute":18,"step":"hill","start":28,"belongs_under":["birds"],"check_first":["wash","clouds","birds"],"end":33,"overrun_minutes":0}`
  })
}
