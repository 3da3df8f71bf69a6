// A slow, plain reading of the spec, for tests to compare the program with. It works on the
// teacher's own words, a minute at a time, and calls none of the program's code.
import ./description { Description }

// A step's position, and when the brush went down and came up.
pub data Painted { step: Int, start: Int, end: Int }

pub fn touch(described: Description, a: Int, b: Int) -> Bool {
  (one, other) = (described.steps[a].area, described.steps[b].area)
  one == other or described.areas.any(area => {
    (area.name == one and area.touches.has(other)) or (area.name == other and area.touches.has(one))
  })
}

pub fn share_a_blend(described: Description, a: Int, b: Int) -> Bool {
  described.blends.any(blend => {
    blend.has(described.steps[a].name) and blend.has(described.steps[b].name)
  })
}

pub fn wet_steps(described: Description, painted: [Painted], minute: Int) -> List<Int> {
  painted
    .filter(it => it.start <= minute and minute < it.end + described.steps[it.step].drying_minutes)
    .map(it => it.step)
}

// The pairs of steps whose colors meet in this minute without being in one blend, lower step first.
pub fn unwanted_at(described: Description, painted: [Painted], minute: Int) -> Set<(Int, Int)> {
  wet = wet_steps(described, painted, minute)
  var pairs = Set<(Int, Int)>()
  for source in wet {
    var stained: List<Int> = [source]
    for _ in wet {
      stained = wet.filter(step => stained.any(from => touch(described, from, step)))
    }

    for step in stained {
      if source < step and not share_a_blend(described, source, step) { pairs.add((source, step)) }
    }
  }

  pairs
}

// A minute by which everything has dried.
pub fn horizon(described: Description, painted: [Painted]) -> Int {
  painted.map(it => it.end + described.steps[it.step].drying_minutes).max() else 0
}
