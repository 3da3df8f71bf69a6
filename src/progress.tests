import ./checks { Found }
import ./samples { boat, hill, lake, shore, sky }

test "strokes are kept in order of time, whatever order they're reported in" {
  exercise = Exercise(shore())
  var progress = Progress()
  for (step, start) in [(lake, 10), (sky, 0), (boat, 5)] {
    progress.record(Stroke.starting(exercise, step, start))
  }

  expect progress.strokes.map(stroke => stroke.step) == [sky, boat, lake]
  expect progress.remaining(exercise) == [hill]
}

test "a step is painted once, and one step at a time" {
  exercise = Exercise(shore())
  var progress = Progress()
  progress.record(Stroke(exercise, sky, 10, 15))
  expect progress.record(Stroke(exercise, sky, 20, 25)) fails :already_painted

  (start, end) = each((9, 11), (10, 15), (11, 12), (14, 20), (0, 30))
  expect progress.record(Stroke(exercise, hill, start, end)) fails :overlaps_another_step
  expect progress.strokes.size == 1
}

// Gives the sky's dry minute after these checks. It ends at 5, and would be dry at 20.
fn dry_after(found: [(Found, Int)]) -> Int {
  exercise = Exercise(shore())
  var progress = Progress()
  progress.record(Stroke.starting(exercise, sky, 0))
  for (how, minute) in found {
    _ = progress.record_check(exercise, Check { step: sky, minute, found: how })
  }

  progress.strokes[0].dry
}

test "paint that's found wet is dry three minutes after the latest such check, or as usual" {
  expect dry_after([(:wet, 17)]) == 20 and dry_after([(:wet, 18)]) == 21
  expect dry_after([(:wet, 30), (:wet, 22), (:wet, 30)]) == 33
}

test "paint that's found dry is dry by the earliest such check" {
  expect dry_after([(:dry, 5)]) == 5 and dry_after([(:dry, 21)]) == 20
  expect dry_after([(:dry, 8), (:dry, 12)]) == 8
  expect dry_after([(:wet, 20), (:dry, 21)]) == 21 and dry_after([(:dry, 40), (:wet, 30)]) == 33
}

test "a check is refused before the step is finished, or if paint would get wet again" {
  expect dry_after([(:wet, 4)]) fails :before_its_end
  expect dry_after([(:wet, 9), (:dry, 4)]) fails :before_its_end
  expect dry_after([(:dry, 8), (:wet, each(8, 9))]) fails :contradicts_a_check
  expect dry_after([(:wet, 8), (:dry, each(7, 8))]) fails :contradicts_a_check

  var progress = Progress()
  check = Check { step: hill, minute: 0, found: :dry }
  expect progress.record_check(Exercise(shore()), check) fails :not_painted
}
