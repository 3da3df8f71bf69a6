import ./exercise { Exercise }
import ./progress { Progress }
import ./samples { random_exercise }

test "annealing does as well as trying every order, on exercises just too large for that" {
  set_time_limit(120s)
  for seed in 0..20 {
    exercise = Exercise(random_exercise(u64(seed), max_for_full_search + 1))
    rules = Constraints(exercise, Progress(), 0)
    (annealed, best) = (best_by_annealing(rules), best_of_all(rules))
    if best.lateness == 0 { expect annealed.cost() == best.cost() }
  }
}

// The same move, made by taking the run out and asking about each pair that it would pass.
fn plain_move(rules: Constraints, order: [StepId], edit rng: random.Rng) -> List<StepId> {
  from = rng.below(order.size)
  size = if rng.chance(0.5) { 1 } else { rng.between(1, min(order.size - from, 8)) }
  (run, rest) = (order[from..from + size], order[..from] + order[from + size..])
  places = List.filled_by(rest.size + 1, at => at).filter(to => {
    passed = rest[min(from, to)..max(from, to)]
    not passed.any(other => run.any(step => rules.layered.has(step, other)))
  })

  to = rng.between(places[0], places[places.size - 1])
  rest[..to] + run + rest[to..]
}

test "a random move is the one that's made by asking about each pair that it would pass" (
  seed: u64,
) {
  rules = Constraints(Exercise(random_exercise(seed, each(9, 100))), Progress(), 0)
  var order = copy rules.remaining, rng = random.new(seed), same_rng = random.new(seed)
  for _ in 0..50 {
    moved = with_random_move(rules, order, edit rng)
    expect moved == plain_move(rules, order, edit same_rng)
    order = moved
  }
}
