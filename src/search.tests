import ./exercise { Exercise }
import ./progress { Progress }
import ./samples { random_exercise }

test "annealing does as well as trying every order, on exercises just too large for that" {
  set_time_limit(120s)
  for seed in 0..20 {
    exercise = Exercise(random_exercise(u64(seed), max_for_full_search + 1))
    rules = Constraints(exercise, Progress(), 0)
    (annealed, best) = (best_by_annealing(rules), best_of_all(rules))
    if best.lateness == 0 { expect annealed.cost() == best.cost() }
  }
}
