// An exercise whose description has been checked, and what it says about each pair of steps.
import ./description { Description, PositiveMinutes, Steps, max_steps }

// A step's position in the teacher's list.
pub type StepId = Int where 0 <= it < max_steps

// A set of pairs of steps, in which (a, b) is the same pair as (b, a).
pub type Pairs { cells: [[Bool; max_steps]; max_steps] }

pub fn Pairs.new() -> Pairs { Pairs { cells: [[false; max_steps]; max_steps] } }

pub fn Pairs.has(self, a: StepId, b: StepId) -> Bool { @cells[min(a, b)][max(a, b)] }

pub fn Pairs.add(edit self, a: StepId, b: StepId) { @cells[min(a, b)][max(a, b)] = true }

pub type Exercise {
  pub readonly class_minutes: PositiveMinutes,
  pub readonly steps: Steps,
  touching: Pairs,
  blended: Pairs,
}

// Whether the two steps are on one area, or on areas that touch.
pub fn Exercise.touch(self, a: StepId, b: StepId) -> Bool { @touching.has(a, b) }

// Whether the teacher wants, or at least allows, the two steps' colors to meet.
pub fn Exercise.may_mix(self, a: StepId, b: StepId) -> Bool { a == b or @blended.has(a, b) }

// Whether the two steps have to be wet at the same time.
pub fn Exercise.must_blend(self, a: StepId, b: StepId) -> Bool {
  a != b and @blended.has(a, b) and @touch(a, b)
}

// Whether `a` lies under `b`, as an earlier coat on the same area or as part of an earlier layer.
pub fn Exercise.must_precede(self, a: StepId, b: StepId) -> Bool {
  a < b < @steps.size and (@steps[a].area == @steps[b].area or @steps[a].layer < @steps[b].layer)
}

pub fn Exercise.step_ids(self) -> List<StepId> { List.filled_by(@steps.size, at => StepId(at)) }

pub fn Exercise.find_step(self, name: Str) -> StepId? {
  StepId(try @steps.find_where(step => step.name == name))
}

pub type Fault = repeated_name | unknown_area | unknown_step | layer_out_of_order | isolated_step

// `field` is a path into the description, such as "steps[2].area".
pub data Mistake { field: Text, fault: Fault }

// Fails with the first Mistake in the description.
pub fn Exercise.new(described: Description) -> Exercise {
  steps_by_name = positions("steps", described.steps.map(step => step.name[..]))
  check_layers(described.steps)
  touching = touching_steps(described)
  blended = blended_steps(described, steps_by_name, touching)
  Exercise { class_minutes: described.class_minutes, steps: described.steps, touching, blended }
}

fn positions(list_name: Str, names: [Str]) -> Map<Text, Int> {
  var found = Map<Text, Int>()
  for at, name in names {
    if found.has(name) {
      fail Mistake { field: "{list_name}[{at}].name", fault: :repeated_name }
    }

    found[name] = at
  }

  found
}

// With the layers listed in order, the teacher's own order always keeps them in sequence.
fn check_layers(steps: Steps) {
  for at in 1..steps.size {
    if steps[at].layer < steps[at - 1].layer {
      fail Mistake { field: "steps[{at}].layer", fault: :layer_out_of_order }
    }
  }
}

fn touching_steps(described: Description) -> Pairs {
  areas_by_name = positions("areas", described.areas.map(area => area.name[..]))
  var borders = Set<(Int, Int)>()
  for at, area in described.areas {
    for place, name in area.touches {
      neighbor = areas_by_name.get(name)
        else fail Mistake { field: "areas[{at}].touches[{place}]", fault: :unknown_area }
      borders.add((at, neighbor))
      borders.add((neighbor, at))
    }
  }

  var touching = Pairs(), areas_of_steps = List<Int>()
  for at, step in described.steps {
    area = areas_by_name.get(step.area)
      else fail Mistake { field: "steps[{at}].area", fault: :unknown_area }
    areas_of_steps.push(area)
    for other, other_area in areas_of_steps {
      if area == other_area or borders.has((area, other_area)) { touching.add(at, other) }
    }
  }

  touching
}

fn blended_steps(described: Description, steps_by_name: Map<Text, Int>, touching: Pairs) -> Pairs {
  var blended = Pairs()
  for at, blend in described.blends {
    var members = List<StepId>()
    for place, name in blend {
      field = "blends[{at}][{place}]"
      member = StepId(steps_by_name.get(name) else fail Mistake { field, fault: :unknown_step })
      if members.has(member) { fail Mistake { field, fault: :repeated_name } }
      members.push(member)
    }

    for place, member in members {
      if not members.any(other => other != member and touching.has(member, other)) {
        fail Mistake { field: "blends[{at}][{place}]", fault: :isolated_step }
      }

      for other in members[..place] { blended.add(member, other) }
    }
  }

  blended
}
