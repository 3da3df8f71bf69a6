// What the tests in this folder share. They compare each part of each reply with the model, on
// paintings that bleed and miss blends.
import ../description { Description }
import ../exercise { Exercise }
import ../model { Painted }
import ../progress { Progress }
import ../samples { careless_painting, position, random_exercise, tangled_exercise, with_checks }
import ./names { BleedView, NamedBlend }
import ./next { Advice }

// Asks before each stroke of a careless painting, both at once and after a pause, and at its end.
// Each time, it asks again as a student who has been checking the paper.
pub fn ask_throughout(seed: u64, step_count: Int, ask: fn(Description, [Painted], Int)) {
  var described = each(random_exercise(seed, step_count), tangled_exercise(seed, step_count))
  described.class_minutes = 3 * step_count
  whole = careless_painting(seed, step_count)
  for count in 0..=step_count {
    for pause in [0, 4] {
      minute = (whole[..count].last()?.end else 0) + pause
      ask(described, whole[..count], minute)
      ask(described, with_checks(whole[..count], minute, seed), minute)
    }
  }
}

// Also expects that no pair is listed twice.
pub fn pairs_named(described: Description, pairs: [NamedBlend]) -> Set<(Int, Int)> {
  found = Set.of(pairs.map(pair => (position(described, pair.0), position(described, pair.1))))
  expect found.size == pairs.size
  found
}

// Returns the two steps that bleed, lower first.
pub fn expect_true_bleed(
  described: Description,
  painted: [Painted],
  minute: Int,
  bleed: BleedView,
) -> (Int, Int) {
  expect bleed.steps.size == 2
  (a, b) = (position(described, bleed.steps[0]), position(described, bleed.steps[1]))
  expect model.unwanted_at(described, painted, minute).has((min(a, b), max(a, b)))
  expect bleed.colors == [described.steps[a].color, described.steps[b].color]
  expect bleed.path.first() == described.steps[a].area
    and bleed.path.last() == described.steps[b].area
  expect model.is_wet_route(described, painted, minute, bleed.path)
  (min(a, b), max(a, b))
}

pub fn expect_true_check_first(
  described: Description,
  painted: [Painted],
  next: Painted,
  check_first: [Text],
) {
  expect check_first == model.check_first(described, painted, next)

  // The step is clean even if all that isn't named, and hasn't been found dry, is still wet.
  var at_worst = copy painted
  for edit it in at_worst {
    if not check_first.has(described.steps[it.step].name) and it.found_dry.is_empty() {
      it.found_wet.push(next.start)
    }
  }

  expect model.is_clean(described, at_worst, next)
}

// The list that `next` gives, or none if that's empty.
pub fn missed_by_next(exercise: Exercise, progress: Progress, minute: Int) -> List<NamedBlend>? {
  missed = Advice(exercise, progress, minute).missed_blends
  if missed.is_empty() { none } else { missed }
}
