// Checks that the names in a description fit together, and finds the pairs of steps that they
// relate.
import ./description { Areas, Blend, Description, StepId, Steps, are_distinct, has_area }
import ./pairs { Pairs }

pub type Fault = repeated_name | unknown_area | unknown_step | layer_out_of_order | isolated_step

// `field` is a path into the description, such as "steps[2].area".
pub data Mistake { field: Text, fault: Fault }

// The pairs of steps that touch, and those that share a blend.
pub data Related { touching: Pairs, blended: Pairs }

// Fails with the first Mistake in the description.
pub fn check(described: Description) -> Related {
  claim succeeds == described.is_valid()

  steps_by_name = positions("steps", described.steps.map(step => step.name[..]))
  check_layers(described.steps)
  touching = touching_steps(described)
  blended = blended_steps(described, steps_by_name, touching)
  Related { touching, blended }
}

// `index` has the position of each name, and nothing else.
spec fn indexes(index: Map<Text, Int>, names: [Str]) -> Bool {
  (every at, name in names { index.get(name) == at })
    and every name, at in index { 0 <= at < names.size and names[at] == name }
}

fn positions(list_name: Str, names: [Str]) -> Map<Text, Int> {
  claim succeeds == are_distinct(names)
  claim if succeeds { indexes(result, names) }

  var found = Map<Text, Int>()
  for at, name in names {
    invariant every key, done in found { 0 <= done < at and names[done] == key }

    if found.has(name) {
      fail Mistake { field: "{list_name}[{at}].name", fault: :repeated_name }
    }

    found[name] = at
  }

  found
}

// With the layers listed in order, the teacher's own order always keeps them in sequence.
fn check_layers(steps: Steps) {
  claim succeeds == every later in 0..steps.size {
    every earlier in 0..later { steps[earlier].layer <= steps[later].layer }
  }

  for at in 1..steps.size {
    if steps[at].layer < steps[at - 1].layer {
      fail Mistake { field: "steps[{at}].layer", fault: :layer_out_of_order }
    }
  }
}

fn touching_steps(described: Description) -> Pairs {
  claim succeeds == described.has_valid_areas()
  claim if succeeds {
    every a in 0..described.steps.size {
      every b in 0..described.steps.size { result.has(a, b) == described.touch(a, b) }
    }
  }

  areas_by_name = positions("areas", described.areas.map(area => area.name[..]))
  borders = named_borders(described.areas, areas_by_name)
  var touching = Pairs(), areas_of_steps = List<Int>()
  for at, step in described.steps {
    invariant areas_of_steps.size == at
    invariant every done in 0..at {
      0 <= areas_of_steps[done] < described.areas.size
        and described.areas[areas_of_steps[done]].name == described.steps[done].area
    }

    invariant every a in 0..described.steps.size {
      every b in 0..described.steps.size {
        touching.has(a, b) == (max(a, b) < at and described.touch(a, b))
      }
    }

    area = areas_by_name.get(step.area)
      else fail Mistake { field: "steps[{at}].area", fault: :unknown_area }
    areas_of_steps.push(area)
    for other, other_area in areas_of_steps {
      invariant every a in 0..described.steps.size {
        every b in 0..described.steps.size {
          touching.has(a, b)
            == ((max(a, b) < at or (max(a, b) == at and min(a, b) < other))
              and described.touch(a, b))
        }
      }

      prove borders.has((area, other_area))
        == described.names_neighbor(step.area, described.steps[other].area)
      prove borders.has((other_area, area))
        == described.names_neighbor(described.steps[other].area, step.area)
      if area == other_area or borders.has((area, other_area)) or borders.has((other_area, area)) {
        touching.add(at, other)
      }
    }
  }

  touching
}

// Each area's position, paired with that of each neighbor that it names.
fn named_borders(areas: Areas, areas_by_name: Map<Text, Int>) -> Set<(Int, Int)> {
  proved require indexes(areas_by_name, areas.map(area => area.name[..]))
  claim succeeds == every area in areas {
    every name in area.touches { has_area(areas, name) }
  }

  claim if succeeds {
    every a in 0..areas.size {
      every b in 0..areas.size { result.has((a, b)) == areas[a].touches.has(areas[b].name) }
    }
  }

  var borders = Set<(Int, Int)>()
  for at, area in areas {
    for place, name in area.touches {
      invariant every a in 0..areas.size {
        every b in 0..areas.size {
          borders.has((a, b))
            == ((a < at and areas[a].touches.has(areas[b].name))
              or (a == at and area.touches[..place].has(areas[b].name)))
        }
      }

      neighbor = areas_by_name.get(name)
        else fail Mistake { field: "areas[{at}].touches[{place}]", fault: :unknown_area }
      borders.add((at, neighbor))
    }
  }

  borders
}

fn blended_steps(described: Description, steps_by_name: Map<Text, Int>, touching: Pairs) -> Pairs {
  proved require indexes(steps_by_name, described.steps.map(step => step.name[..]))
  proved require every a in 0..described.steps.size {
    every b in 0..described.steps.size { touching.has(a, b) == described.touch(a, b) }
  }

  claim succeeds == every blend in described.blends { described.is_valid_blend(blend) }
  claim if succeeds {
    every a in 0..described.steps.size {
      every b in 0..described.steps.size {
        if a != b { result.has(a, b) == described.share_a_blend(a, b) }
      }
    }
  }

  var blended = Pairs()
  for at, blend in described.blends {
    invariant every a in 0..described.steps.size {
      every b in 0..described.steps.size {
        if a != b {
          blended.has(a, b) == any done in 0..at {
            described.blends[done].has(described.steps[a].name)
              and described.blends[done].has(described.steps[b].name)
          }
        }
      }
    }

    members = members_of(blend, at, steps_by_name)
    prove every a in 0..described.steps.size {
      members.has(a) == blend.has(described.steps[a].name)
    }

    if isolated_member(members, touching) is some(place) {
      prove blend.has(described.steps[members[place]].name)
      fail Mistake { field: "blends[{at}][{place}]", fault: :isolated_step }
    }

    prove described.is_valid_blend(blend)
    blended.add_each_two(members)
  }

  blended
}

// The steps of the blend that's listed at `at`.
fn members_of(blend: Blend, at: Int, steps_by_name: Map<Text, Int>) -> List<StepId> {
  proved require every one, a in steps_by_name {
    every other, b in steps_by_name {
      if a == b { one == other }
    }
  }

  claim succeeds == (are_distinct(blend) and every name in blend { steps_by_name.has(name) })
  claim if succeeds {
    result.size == blend.size
      and every place, name in blend { steps_by_name.get(name) == Int(result[place]) }
  }

  var members = List<StepId>()
  for place, name in blend {
    field = "blends[{at}][{place}]"
    member = StepId(steps_by_name.get(name) else fail Mistake { field, fault: :unknown_step })
    if members.has(member) { fail Mistake { field, fault: :repeated_name } }
    members.push(member)
  }

  members
}

// The position of the first member that touches no other.
fn isolated_member(members: [StepId], touching: Pairs) -> Int? {
  claim if result is some(place) {
    0 <= place < members.size and every other in members {
      other == members[place] or not touching.has(members[place], other)
    }
  } else {
    every member in members {
      any other in members { other != member and touching.has(member, other) }
    }
  }

  members.find_where(
    member => not members.any(other => other != member and touching.has(member, other))
  )
}
