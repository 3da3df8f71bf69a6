import ./description { Description }
import ./exercise { Exercise }
import ./progress { Progress }
import ./samples { boat, hill, lake, shore, sky }

fn timed(described: Description, order: [StepId]) -> Schedule {
  Schedule.of(Constraints(Exercise(described), Progress(), 0), order)
}

fn Schedule.starts_in_order(self) -> List<Int> { @order.map(step => @starts[step]) }

test "a step waits for the brush, and for its neighbors to dry" {
  expect timed(shore(), [sky, hill, lake, boat]).starts_in_order() == [0, 20, 35, 40]
  expect timed(shore(), [sky, lake, boat, hill]).starts_in_order() == [0, 5, 10, 20]
}

test "a step is held back so that it's still wet for its blend" {
  // The lake has to wait for the sky to dry, and the hill has to stay wet until then.
  described = shore(blends: [["sky", "hill"], ["hill", "lake"]])
  schedule = timed(described, [sky, hill, boat, lake])
  expect schedule.starts_in_order() == [0, 6, 11, 20] and schedule.cost() == (0, 25)
}

test "an order that leaves a blend too long is late" {
  described = shore(blends: [["sky", "hill"]])
  schedule = timed(described, [sky, lake, hill, boat])
  expect schedule.starts_in_order() == [0, 5, 20, 25] and schedule.lateness == 1
}
