// Asks the planner for an order, for planner.tests and keeping.tests.
import ./description { Description }
import ./exercise { Exercise }
import ./model { Painted, Way }
import ./planner { propose }
import ./progress { Progress }
import ./samples { progress_of }
import ./wet { Stroke }

pub fn plan_for(described: Description) -> List<Stroke>? {
  :planned(plan) = propose(Exercise(described), Progress(), 0) else return none
  plan
}

// How long the planner's order takes from `minute`, and its steps.
pub fn planned_way(described: Description, painted: [Painted], minute: Int) -> Way? {
  exercise = Exercise(described)
  :planned(plan) = propose(exercise, progress_of(exercise, painted), minute) else return none
  ((plan.last()?.end else minute) - minute, plan.map(stroke => Int(stroke.step)))
}

// How long it takes, and for how many steps it follows the teacher's order.
pub fn merit(way: Way?) -> (Int, Int)? {
  (minutes, order) = try way
  as_listed = order.sorted()
  (
    minutes,
    List.filled_by(order.size, at => at).find_where(at => order[at] != as_listed[at])
      else order.size,
  )
}
