import ./description { Area }
import ./exercise { Exercise }
import ./samples { shore }

fn mistake_after(change: fn(edit Description)) -> Text {
  var described = shore()
  change(edit described)
  _ = Exercise(described) catch e { return "{e.field} {e.fault}" }
  "none"
}

expect mistake_after(it => it.areas.push(Area { name: "sky" })) == "areas[4].name repeated_name"
expect mistake_after(it => it.areas[2].touches = ["sea"]) == "areas[2].touches[0] unknown_area"
expect mistake_after(it => it.steps[1].name = "sky") == "steps[1].name repeated_name"
expect mistake_after(it => it.steps[3].area = "sea") == "steps[3].area unknown_area"
expect mistake_after(it => it.steps[1].layer = 2) == "steps[2].layer layer_out_of_order"
expect mistake_after(it => it.blends = [["sky", "sea"]]) == "blends[0][1] unknown_step"
expect mistake_after(it => it.blends = [["sky", "sky"]]) == "blends[0][1] repeated_name"
expect mistake_after(it => it.blends = [["sky", "hill", "boat"]]) == "blends[0][2] isolated_step"
