// Students act at random, and the server is compared with a plain list of what they've reported.
import json
import keys { KeyChecks }
import random
import server/scenarios { TestClient, kill, start }
import ../description { Description }
import ../exercise { Exercise }
import ../model { Painted }
import ../progress { Progress }
import ../samples { progress_of, random_exercise, tangled_exercise }
import ../timeline
import ../views/forecast { Forecast }
import ../views/next { Advice }
import ../views/now { instruction }
import ../views/plan { proposal }
import ./school {
  add_account, add_exercise, expect_bad_field, expect_conflict, expect_dry, server_keys,
  start_painting, touch, with_server,
}

with scenarios
with Keys, KeyChecks = server_keys()

// Sends a report, or takes one back, and does the same to `painted` unless that has to be refused.
fn act_at_random(
  student: TestClient,
  painting: Str,
  described: Description,
  edit painted: List<Painted>,
  edit rng: random.Rng,
) {
  step = rng.below(described.steps.size)
  name = described.steps[step].name
  is_painted = painted.any(it => it.step == step)
  if rng.chance(0.2) {
    reply = student.delete("{painting}/strokes?step={name.percent_encode()}")
    expect reply.status() == if is_painted { 204 } else { 404 }
    painted.retain(it => it.step != step)
    return
  }

  var next = model.starting(described, step, rng.below(25))
  var body = json.object().text("step", name).int("start", next.start)
  if rng.chance(0.5) {
    next.end = next.start + rng.between(1, 6)
    body = body.int("end", next.end)
  }

  is_refused = is_painted or painted.any(it => max(it.start, next.start) < min(it.end, next.end))
  expect student.post("{painting}/strokes", body.finish()).status()
    == if is_refused { 409 } else { 201 }
  if not is_refused { painted = (painted + [next]).sorted_by(it => it.start) }
}

// The same for a check, or for taking a step's checks back. `painted` keeps every one.
fn check_at_random(
  student: TestClient,
  painting: Str,
  described: Description,
  edit painted: List<Painted>,
  edit rng: random.Rng,
) {
  step = rng.below(described.steps.size)
  (name, place) = (described.steps[step].name, painted.find_where(it => it.step == step))
  if rng.chance(0.15) {
    has_checks = painted.any(it => it.step == step and it.found_wet.size + it.found_dry.size > 0)
    reply = student.delete("{painting}/checks?step={name.percent_encode()}")
    expect reply.status() == if has_checks { 204 } else { 404 }
    if place is some(at) {
      painted[at] = Painted { ..painted[at], found_wet: [], found_dry: [] }
    }

    return
  }

  (minute, is_wet) = (rng.below(45), rng.chance(0.5))
  reply = touch(student, painting, name, if is_wet { "wet" } else { "dry" }, minute)
  at = place else return expect_conflict(reply, "not_painted")
  var checked = copy painted[at]
  if is_wet { checked.found_wet.push(minute) } else { checked.found_dry.push(minute) }
  if minute < checked.end { return expect_bad_field(reply, "minute") }
  if model.is_contradictory(checked) { return expect_conflict(reply, "contradicts_a_check") }
  expect_dry(reply, model.dry_at(described, checked))
  painted[at] = checked
}

// The tests in src/views compare these views with the model. This shows that the routes send them.
fn expect_views_of(
  student: TestClient,
  painting: Str,
  described: Description,
  painted: [Painted],
  pause: Int,
) {
  exercise = Exercise(described)
  progress = progress_of(exercise, painted)
  end = painted.flat_map(it => it.found_wet + it.found_dry + [it.end]).max() else 0
  expect student.get(painting).body == json.encode(Forecast(exercise, progress.strokes))

  query = if pause == 0 { "" } else { "?minute={end + pause}" }
  expect student.get("{painting}/next{query}").body
    == json.encode(Advice(exercise, progress, end + pause))
  expect student.get("{painting}/plan{query}").body
    == json.encode(proposal(exercise, progress, end + pause))
  expect student.get("{painting}/now{query}").body
    == json.encode(instruction(exercise, progress, end + pause))
}

test "each painting's replies are about just the reports that its student has kept" {
  set_time_limit(120s)
  seed = u64(each(0..6))
  with_server(() => {
    tess = add_account("tess", "teacher")
    exercises = [random_exercise(seed, 6), tangled_exercise(seed, 6)]
    for at, described in exercises {
      expect add_exercise(tess, described) == at + 1
      exercise = Exercise(described)
      expect tess.get("/exercises/{at + 1}/forecast").body
        == json.encode(Forecast(exercise, timeline.as_written(exercise)))
      expect tess.get("/exercises/{at + 1}/plan").body
        == json.encode(proposal(exercise, Progress(), 0))
    }

    // Each student paints both exercises.
    students = [add_account("ann", "student"), add_account("bo", "student")]
    paintings = [0, 1, 2, 3].map(at => start_painting(students[at / 2], at % 2 + 1))
    var rng = random.new(seed), kept = List.filled(4, List<Painted>())
    for turn in 0..48 {
      at = rng.below(4)
      (student, described) = (students[at / 2], exercises[at % 2])
      act_at_random(student, paintings[at], described, edit kept[at], edit rng)
      if turn == 24 {
        kill()
        start([])
      }

      expect_views_of(student, paintings[at], described, kept[at], rng.below(3))
    }
  })
}

test "each painting's replies go by its own percent, and by just the checks that are kept" {
  set_time_limit(120s)
  seed = u64(each(0..6))
  with_server(() => {
    described = if seed % 2 == 0 { random_exercise(seed, 5) } else { tangled_exercise(seed, 5) }
    _ = add_exercise(add_account("tess", "teacher"), described)
    students = [add_account("ann", "student"), add_account("bo", "student")]
    percents = [100, 45, 170]
    paintings = [0, 1, 2].map(at => start_painting(students[at / 2], 1, percent: percents[at]))
    var rng = random.new(seed), kept = List.filled(3, List<Painted>())
    for turn in 0..36 {
      at = rng.below(3)
      (student, in_room) = (students[at / 2], model.in_room(described, percents[at]))
      act_at_random(student, paintings[at], in_room, edit kept[at], edit rng)
      for _ in 0..4 {
        check_at_random(student, paintings[at], in_room, edit kept[at], edit rng)
      }

      if turn == 18 {
        kill()
        start([])
      }

      expect_views_of(student, paintings[at], in_room, kept[at], rng.below(3))
    }
  })
}
