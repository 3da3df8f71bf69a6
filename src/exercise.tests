import ./description { Step }
import ./samples { boat, coat, hill, lake, shore, sky }

test "areas touch both ways, and only where the teacher says" {
  exercise = Exercise(shore())
  expect exercise.touch(sky, hill) and exercise.touch(hill, sky)
  expect not exercise.touch(sky, lake) and not exercise.touch(boat, lake)
}

test "a blend lets all its steps mix, and needs those that touch to be wet together" {
  exercise = Exercise(shore(blends: [["sky", "hill", "lake"]]))
  expect exercise.must_blend(sky, hill) and exercise.must_blend(lake, hill)
  expect exercise.may_mix(sky, lake) and not exercise.must_blend(sky, lake)
  expect not exercise.may_mix(boat, lake)
}

test "two blends that share a step don't let their other steps mix" {
  exercise = Exercise(shore(blends: [["sky", "hill"], ["hill", "lake"]]))
  expect not exercise.may_mix(sky, lake)
}

test "a step lies over earlier coats on its area, and over earlier layers" {
  var described = shore()
  described.steps.push(Step { ..coat("sky", "rose", 2, 5), name: "glaze" })
  described.steps.push(Step { ..coat("boat", "black", 2, 5), name: "mast", layer: 2 })
  exercise = Exercise(described)
  (glaze, mast) = (4, 5)
  expect exercise.must_precede(sky, glaze) and not exercise.must_precede(glaze, sky)
  expect exercise.touch(sky, glaze) and not exercise.must_precede(hill, glaze)
  expect exercise.must_precede(hill, mast) and exercise.must_precede(glaze, mast)
}

test "a drying time is the room's percent of the teacher's, rounded up, even past a day" {
  (written, percent, expected) =
    each((15, 100, 15), (15, 150, 23), (10, 150, 15), (1, 25, 1), (0, 400, 0), (1440, 400, 5760))
  var described = shore()
  described.steps[sky].drying_minutes = written
  expect Exercise(described, percent).drying_time(sky) == expected
}
