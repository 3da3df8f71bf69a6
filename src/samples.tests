// Exercises for the other tests to share.
import random
import ./checks { Check }
import ./description { Area, Blends, Description, Name, Step }
import ./exercise { Exercise }
import ./model { Painted }
import ./progress { Progress }
import ./wet { Stroke }

// A step that is named after its area.
pub fn coat(area: Str, color: Str, minutes: Int, drying_minutes: Int) -> Step {
  Step { name: area, area, color, minutes, drying_minutes }
}

// The sky touches the hill, which touches the lake. The boat touches nothing.
pub fn shore(blends: Blends = []) -> Description {
  Description {
    title: "Shore",
    class_minutes: 25,
    areas: [
      Area { name: "sky", touches: ["hill"] },
      Area { name: "hill", touches: ["lake"] },
      Area { name: "lake" },
      Area { name: "boat" },
    ],
    steps: [
      coat("sky", "blue", 5, 15),
      coat("hill", "green", 5, 10),
      coat("lake", "violet", 5, 10),
      coat("boat", "red", 5, 5),
    ],
    blends,
  }
}

// The positions of Shore's steps.
pub const sky = 0
pub const hill = 1
pub const lake = 2
pub const boat = 3

// The position of any sample's step.
pub fn position(described: Description, name: Str) -> Int {
  described.steps.find_where(step => step.name == name) else panic("no such step")
}

// The sky has two coats, and the birds are a second layer over everything.
pub fn dusk() -> Description {
  Description {
    title: "Dusk",
    class_minutes: 40,
    areas: [Area { name: "sky", touches: ["hill"] }, Area { name: "hill" }, Area { name: "boat" }],
    steps: [
      Step { ..coat("sky", "blue", 5, 10), name: "wash" },
      Step { ..coat("sky", "gray", 3, 5), name: "clouds" },
      coat("hill", "green", 5, 10),
      coat("boat", "red", 5, 5),
      Step { ..coat("sky", "black", 2, 3), name: "birds", layer: 2 },
    ],
  }
}

// Each star takes a minute, and touches nothing.
pub fn add_stars(edit described: Description, count: Int) {
  for at in 0..count {
    described.areas.push(Area { name: "star {at}" })
    described.steps.push(coat("star {at}", "gold", 1, 5))
  }
}

// Each step takes a minute, on an area of its own, and is given as its name, its drying time and
// the areas that it touches.
pub fn patchwork(patches: [(Str, Int, List<Name>)], blends: Blends) -> Description {
  Description {
    title: "Patchwork",
    class_minutes: 30,
    areas: patches.map(((name, _, touches)) => Area { name, touches }),
    steps: patches.map(((name, drying_minutes, _)) => coat(name, name, 1, drying_minutes)),
    blends,
  }
}

// The sand and the pond touch and may not mix, though each may mix with the sun.
pub fn sunlit_pond() -> Description {
  patchwork(
    [
      ("dune", 0, ["sun"]),
      ("reed", 0, ["sun"]),
      ("sand", 9, ["dune"]),
      ("pond", 9, ["reed", "sand"]),
      ("halo", 2, ["sun"]),
      ("sun", 2, []),
    ],
    [["sand", "dune", "sun"], ["pond", "reed", "sun"], ["halo", "sun"]],
  )
}

// Its three blends make a ring, by way of the wall, the door and the path.
pub fn cottage() -> Description {
  patchwork(
    [
      ("roof", 2, ["wall"]),
      ("wall", 7, ["door", "bush"]),
      ("door", 2, ["path"]),
      ("path", 9, ["bush"]),
      ("bush", 2, []),
    ],
    [["roof", "wall", "door"], ["door", "path"], ["path", "bush", "wall"]],
  )
}

// Four bands in a row. The sky and the sea dry slowly and may not mix, but they needn't wait for
// each other, since the haze between them is dry before the sea begins.
pub fn seascape() -> Description {
  Description {
    title: "Seascape",
    class_minutes: 30,
    areas: [
      Area { name: "sky", touches: ["haze"] },
      Area { name: "haze", touches: ["shore"] },
      Area { name: "shore", touches: ["sea"] },
      Area { name: "sea" },
    ],
    steps: [
      coat("sky", "blue", 5, 60),
      coat("haze", "gray", 5, 5),
      coat("shore", "ochre", 5, 5),
      coat("sea", "green", 5, 60),
    ],
    blends: [["sky", "haze", "shore"], ["haze", "shore", "sea"]],
  }
}

// A valid exercise with few areas, so that its steps often touch. Some blends have three steps.
pub fn random_exercise(seed: u64, step_count: Int) -> Description {
  var rng = random.new(seed)
  area_count = rng.between(step_count.ceil_div(2), step_count)
  var areas = List<Area>()
  for at in 0..area_count {
    var touches = List<Name>()
    if at > 0 {
      for _ in 0..rng.below(3) { touches.push("area {rng.below(at)}") }
    }

    areas.push(Area { name: "area {at}", touches })
  }

  var steps = List<Step>(), layer = 1
  for at in 0..step_count {
    if rng.below(step_count) == 0 and at > 0 { layer += 1 }
    steps.push(Step {
      name: "step {at}",
      area: "area {rng.below(area_count)}",
      color: "color {at}",
      minutes: rng.between(1, 4),
      drying_minutes: rng.between(0, 14),
      wait_minutes: if rng.chance(0.2) { rng.below(8) } else { 0 },
      layer,
    })
  }

  var described = Description { title: "Random", class_minutes: 4 * step_count, areas, steps }
  for _ in 0..rng.below(step_count) {
    var blend: List<Int> = [rng.below(step_count)]
    for _ in 0..if rng.chance(0.3) { 2 } else { 1 } {
      last = blend[blend.size - 1]
      near = List.filled_by(step_count, at => at).filter(at => {
        (at - last).abs() <= 3 and not blend.has(at) and model.touch(described, last, at)
      })

      if rng.choice(near) is some(next) { blend.push(next) }
    }

    if blend.size > 1 { described.blends.push(blend.map(at => Name("step {at}"))) }
  }

  described
}

// A valid exercise in one layer, whose blends have up to four steps and often share some.
pub fn tangled_exercise(seed: u64, step_count: Int) -> Description {
  var rng = random.new(seed), patches = List<(Text, Int, List<Name>)>()
  for at in 0..step_count {
    touches = List.filled_by(min(at, rng.between(1, 2)), _ => Name("step {rng.below(at)}"))
    patches.push(("step {at}", rng.between(0, 9), touches))
  }

  var described =
    patchwork(patches.map(((name, drying, touches)) => (name[..], drying, touches)), [])
  for _ in 0..step_count / 2 {
    var blend: List<Int> = [rng.below(step_count)]
    for _ in 0..rng.between(1, 3) {
      near = List.filled_by(step_count, at => at).filter(at => {
        not blend.has(at) and blend.any(member => model.touch(described, member, at))
      })

      if rng.choice(near) is some(next) { blend.push(next) }
    }

    described.blends.push(blend.map(at => Name("step {at}")))
  }

  described
}

// An exercise that works as it's written, and just fits its class. Each step either pauses until
// it's clear of wet paint, or is given a blend with the few steps that it runs into.
pub fn working_exercise(seed: u64, step_count: Int) -> Description {
  var rng = random.new(seed), described = random_exercise(seed, step_count)
  described.blends = []
  var painted = List<Painted>(), free_at = 0
  for step in 0..step_count {
    described.steps[step].drying_minutes = rng.between(2, 20)
    if step > 0 and rng.chance(0.7) { move_beside_last(edit described, step, edit rng) }
    largest_puddle = if rng.chance(0.8) { rng.between(2, 4) } else { 1 }
    var next = model.starting(described, step, free_at)
    while puddle_of(described, painted, next).size > largest_puddle {
      next = model.starting(described, step, next.start + 1)
    }

    puddle = puddle_of(described, painted, next)
    if puddle.size > 1 {
      described.blends.push(puddle.map(at => described.steps[at].name))
    }

    described.steps[step].wait_minutes = next.start - free_at
    painted.push(next)
    free_at = next.end
  }

  Description { ..described, class_minutes: free_at }
}

fn move_beside_last(edit described: Description, step: Int, edit rng: random.Rng) {
  near = List
    .filled_by(described.steps.size, at => at)
    .filter(at => { model.touch(described, step - 1, at) })

  described.steps[step].area = described.steps[near[rng.below(near.size)]].area
}

fn puddle_of(described: Description, painted: [Painted], next: Painted) -> List<Int> {
  model.stained_by(described, model.wet_steps(described, painted + [next], next.start), next.step)
}

// A row of bands, b1 and onward, in which each three in turn are a blend.
pub fn row_of_bands(step_count: Int) -> Description {
  bands = List.filled_by(step_count, at => Name("b{at + 1}"))
  areas = List.filled_by(step_count, at => {
    Area { name: bands[at], touches: bands[max(at - 1, 0)..at] }
  })

  steps = bands.map(band => coat(band, "blue", 1, 0))
  var described = Description { title: "Bands", class_minutes: 30, areas, steps }
  for at in 2..step_count { described.blends.push(bands[at - 2..=at]) }
  described
}

// A row of bands that works as it's written. If a band can't be painted, it and the two before it
// are drawn again.
pub fn working_bands(seed: u64, step_count: Int) -> Description {
  var rng = random.new(seed), described = row_of_bands(step_count), painted = List<Painted>()
  while painted.size < step_count {
    at = painted.size
    described.steps[at].minutes = rng.between(1, 4)
    described.steps[at].drying_minutes = rng.between(1, if rng.chance(0.4) { 40 } else { 6 })
    described.steps[at].wait_minutes = rng.below(3)
    start = (painted.last()?.end else 0) + described.steps[at].wait_minutes
    next = model.starting(described, at, start)
    if model.allows(described, painted, next) {
      painted.push(next)
    } else {
      painted.truncate(max(at - 2, 0))
    }
  }

  described
}

// The same exercise, with its steps listed in any order that means the same layers.
pub fn relisted(described: Description, seed: u64) -> Description {
  var rng = random.new(seed), listed = List<Painted>()
  while rng.choice(model.steps_left(described, listed)
        .filter(step => { model.unpainted_under(described, listed, step).is_empty() }))
      is some(step) {
    listed.push(model.starting(described, step, 0))
  }

  Description { ..described, steps: listed.map(it => described.steps[it.step]) }
}

// A student paints every step, in any order and at any pace, whatever bleeds or dries.
pub fn careless_painting(seed: u64, step_count: Int) -> List<Painted> {
  var rng = random.new(seed), order = List.filled_by(step_count, at => at)
  rng.shuffle(edit order)

  var painted = List<Painted>(), minute = 0
  for step in order {
    end = minute + rng.between(1, 3)
    painted.push(Painted { step, start: minute, end })
    minute = end + rng.below(3)
  }

  painted
}

// The same painting, on which the student has touched the paper now and then, up to `minute`.
pub fn with_checks(painted: [Painted], minute: Int, seed: u64) -> List<Painted> {
  var rng = random.new(seed), checked = copy painted
  for edit it in checked {
    really_dry = it.end + rng.below(18)
    for _ in 0..rng.below(4) {
      touched = rng.between(it.end, minute)
      if touched < really_dry { it.found_wet.push(touched) } else { it.found_dry.push(touched) }
    }
  }

  checked
}

// The model's record of a stroke that has no checks.
pub fn as_painted(stroke: Stroke) -> Painted {
  Painted { step: stroke.step, start: stroke.start, end: stroke.end }
}

pub fn progress_of(exercise: Exercise, painted: [Painted]) -> Progress {
  var progress = Progress()
  for it in painted {
    progress.record(Stroke(exercise, it.step, it.start, it.end))
    for minute in it.found_dry {
      _ = progress.record_check(exercise, Check { step: it.step, minute, found: :dry })
    }

    for minute in it.found_wet {
      _ = progress.record_check(exercise, Check { step: it.step, minute, found: :wet })
    }
  }

  progress
}
