// A slow, plain reading of the spec, for tests to compare the program with. It works on the
// teacher's own words, a minute at a time, and calls none of the program's code.
import ./description { Description }

// A step's position, when it was begun and finished, and the minutes of its checks.
pub data Painted {
  step: Int,
  start: Int,
  end: Int,
  found_wet: List<Int> = [],
  found_dry: List<Int> = [],
}

pub fn dry_at(described: Description, it: Painted) -> Int {
  var dry = it.end + described.steps[it.step].drying_minutes
  for minute in it.found_wet {
    if minute + 3 > dry { dry = minute + 3 }
  }

  for minute in it.found_dry {
    if minute < dry { dry = minute }
  }

  dry
}

pub fn is_contradictory(it: Painted) -> Bool {
  it.found_wet.any(wet => it.found_dry.any(dry => wet >= dry))
}

// The exercise as if the teacher had written this percent of each drying time, rounded up.
pub fn in_room(described: Description, percent: Int) -> Description {
  var rewritten = copy described
  for edit step in rewritten.steps {
    var minutes = 0
    while 100 * minutes < percent * step.drying_minutes { minutes += 1 }
    step.drying_minutes = minutes
  }

  rewritten
}

pub fn touch(described: Description, a: Int, b: Int) -> Bool {
  (one, other) = (described.steps[a].area, described.steps[b].area)
  one == other or described.areas.any(area => {
    (area.name == one and area.touches.has(other)) or (area.name == other and area.touches.has(one))
  })
}

pub fn share_a_blend(described: Description, a: Int, b: Int) -> Bool {
  described.blends.any(blend => {
    blend.has(described.steps[a].name) and blend.has(described.steps[b].name)
  })
}

pub fn must_blend(described: Description, a: Int, b: Int) -> Bool {
  a != b and share_a_blend(described, a, b) and touch(described, a, b)
}

// The pairs that are set `aside`, either way around, may still mix but needn't blend.
fn is_wanted(described: Description, aside: [(Int, Int)], a: Int, b: Int) -> Bool {
  must_blend(described, a, b) and not aside.has((a, b)) and not aside.has((b, a))
}

pub fn wet_steps(described: Description, painted: [Painted], minute: Int) -> List<Int> {
  painted.filter(it => it.start <= minute and minute < dry_at(described, it)).map(it => it.step)
}

// Those of the `wet` steps that `source`'s color runs into, including itself.
pub fn stained_by(described: Description, wet: [Int], source: Int) -> List<Int> {
  var stained: List<Int> = [source]
  for _ in wet {
    stained = wet.filter(step => stained.any(from => touch(described, from, step)))
  }

  stained
}

// The pairs of steps whose colors meet in this minute without being in one blend, lower step first.
pub fn unwanted_at(described: Description, painted: [Painted], minute: Int) -> Set<(Int, Int)> {
  wet = wet_steps(described, painted, minute)
  var pairs = Set<(Int, Int)>()
  for source in wet {
    for step in stained_by(described, wet, source) {
      if source < step and not share_a_blend(described, source, step) { pairs.add((source, step)) }
    }
  }

  pairs
}

// Whether color can run through these areas, from first to last, in this minute.
pub fn is_wet_route(
  described: Description,
  painted: [Painted],
  minute: Int,
  areas: [Text],
) -> Bool {
  wet = wet_steps(described, painted, minute)
  var last: Int? = none
  for area in areas {
    step = wet.first_where(step => described.steps[step].area == area) else return false
    if last is some(from) and (from == step or not touch(described, from, step)) { return false }
    last = step
  }

  true
}

// The blends whose steps were never wet together, and can't be from `minute` on. The step that was
// painted first comes first.
pub fn missed_blends(described: Description, painted: [Painted], minute: Int) -> Set<(Int, Int)> {
  var missed = Set<(Int, Int)>()
  for at, first in painted {
    for second in 0..described.steps.size {
      if not must_blend(described, first.step, second) { continue }
      if painted[..at].any(it => it.step == second) { continue }
      chance = painted.first_where(it => it.step == second)?.start else minute
      if not wet_steps(described, painted, chance).has(first.step) {
        missed.add((first.step, second))
      }
    }
  }

  missed
}

// A minute by which everything has dried.
pub fn horizon(described: Description, painted: [Painted]) -> Int {
  painted.map(it => dry_at(described, it)).max() else 0
}

// The step at this position, begun at `start` and painted in the teacher's time.
pub fn starting(described: Description, step: Int, start: Int) -> Painted {
  Painted { step, start, end: start + described.steps[step].minutes }
}

pub fn steps_left(described: Description, painted: [Painted]) -> List<Int> {
  List.filled_by(described.steps.size, at => at).filter(at => not painted.any(it => it.step == at))
}

pub fn unpainted_under(described: Description, painted: [Painted], over: Int) -> List<Int> {
  step = described.steps[over]
  steps_left(described, painted).filter(at => {
    under = described.steps[at]
    under.layer < step.layer or (under.area == step.area and at < over)
  })
}

// The names of the painted steps that are later on the same area, or in a higher layer.
pub fn painted_over(described: Description, painted: [Painted], under: Int) -> List<Text> {
  step = described.steps[under]
  var names = List<Text>()
  for at, over in described.steps {
    is_after = (over.area == step.area and at > under) or over.layer > step.layer
    if is_after and painted.any(it => it.step == at) { names.push(over.name) }
  }

  names
}

// Whether all the colors that `next` runs into, or lets through, may mix.
pub fn is_clean(described: Description, painted: [Painted], next: Painted) -> Bool {
  puddle = stained_by(described, wet_steps(described, painted + [next], next.start), next.step)
  puddle.all(a => puddle.all(b => a == b or share_a_blend(described, a, b)))
}

// The names of the steps that are taken to be dry but haven't been found so, and that touch `next`
// or a wet step that its color reaches.
pub fn check_first(described: Description, painted: [Painted], next: Painted) -> List<Text> {
  wet = wet_steps(described, painted + [next], next.start)
  reached = stained_by(described, wet, next.step)
  var names = List<Text>()
  for at, step in described.steps {
    is_unsure = not wet.has(at) and painted.any(it => it.step == at and it.found_dry.is_empty())
    if is_unsure and reached.any(other => touch(described, at, other)) { names.push(step.name) }
  }

  names
}

// Whether painting `next` now, after `painted`, keeps the layers, is in time for its blends, and
// doesn't bleed. A blend with a step that was dry by `asked_at` is already missed, and is let off.
pub fn allows(
  described: Description,
  painted: [Painted],
  next: Painted,
  asked_at: Int = 0,
  aside: [(Int, Int)] = [],
) -> Bool {
  if not unpainted_under(described, painted, next.step).is_empty() { return false }

  wet = wet_steps(described, painted + [next], next.start)
  for it in painted {
    if dry_at(described, it) <= asked_at { continue }
    if is_wanted(described, aside, it.step, next.step) and not wet.has(it.step) { return false }
  }

  is_clean(described, painted, next)
}

// The pairs that a cautious order never has wet together, both ways around: they may not mix, but
// they touch, or could be joined through steps that may mix with both and are wet or still to be
// painted.
pub fn kept_apart(described: Description, painted: [Painted], minute: Int) -> Set<(Int, Int)> {
  in_play = wet_steps(described, painted, minute) + steps_left(described, painted)
  var pairs = Set<(Int, Int)>()
  for a in in_play {
    for b in in_play {
      if a == b or share_a_blend(described, a, b) { continue }
      between = in_play.filter(
        step => share_a_blend(described, step, a) and share_a_blend(described, step, b)
      )
      if stained_by(described, between + [a, b], a).has(b) { pairs.add((a, b)) }
    }
  }

  pairs
}

// Nor does it paint a step while such a pair is wet, if the step may mix with both.
fn is_cautious(
  described: Description,
  apart: Set<(Int, Int)>,
  painted: [Painted],
  next: Painted,
) -> Bool {
  wet = wet_steps(described, painted, next.start)
  mixing = wet.filter(step => share_a_blend(described, step, next.step))
  not wet.any(step => apart.has((step, next.step)))
    and not mixing.any(a => mixing.any(b => apart.has((a, b))))
}

// For how many more minutes each step is wet, or none if it isn't painted. Nothing else about the
// past matters to the rest, unless a blend has been lost.
type Situation = List<Int?>

fn situation(described: Description, painted: [Painted], minute: Int) -> Situation {
  var wet_for: Situation = described.steps.map(_ => none)
  for it in painted { wet_for[it.step] = max(dry_at(described, it) - minute, 0) }

  wet_for
}

// Whether a step has dried since `asked_at`, while one that it has to blend with is unpainted.
fn has_lost_a_blend(
  described: Description,
  painted: [Painted],
  asked_at: Int,
  minute: Int,
  aside: [(Int, Int)] = [],
) -> Bool {
  left = steps_left(described, painted)
  painted.any(it => {
    asked_at < dry_at(described, it) <= minute
      and left.any(step => is_wanted(described, aside, it.step, step))
  })
}

// A way to paint what's left: how many minutes it takes, and the order of its steps.
pub type Way = (Int, List<Int>)

// The quickest way from `asked_at` on, and of those the first in the teacher's order. It tries
// every step at every minute, and is cautious about the pairs in `apart`.
pub fn quickest_way(
  described: Description,
  painted: [Painted],
  asked_at: Int,
  apart: Set<(Int, Int)> = Set(),
) -> Way? {
  var known = Map<Situation, Way?>()
  quickest_from(described, painted, asked_at, apart, asked_at, edit known)
}

fn quickest_from(
  described: Description,
  painted: [Painted],
  asked_at: Int,
  apart: Set<(Int, Int)>,
  minute: Int,
  edit known: Map<Situation, Way?>,
) -> Way? {
  if painted.size == described.steps.size { return (0, []) }
  if has_lost_a_blend(described, painted, asked_at, minute) { return none }
  now = situation(described, painted, minute)
  if known.get(now) is some(way) { return way }

  var ways = List<Way>()
  for step in steps_left(described, painted) {
    next = starting(described, step, minute)
    if allows(described, painted, next, asked_at)
        and is_cautious(described, apart, painted, next)
        and quickest_from(described, painted + [next], asked_at, apart, next.end, edit known)
          is some((minutes, order)) {
      ways.push((next.end - minute + minutes, [step] + order))
    }
  }

  // There's nothing to gain by waiting once everything has dried.
  if minute < horizon(described, painted)
      and quickest_from(described, painted, asked_at, apart, minute + 1, edit known)
        is some((minutes, order)) {
    ways.push((1 + minutes, order))
  }

  known[now] = ways.min()
  ways.min()
}

// Whether the rest can be painted with no bleed, with the layers kept, and making every blend that
// wasn't already missed at `asked_at` or set `aside`. This too tries every step at every minute.
pub fn can_finish(
  described: Description,
  painted: [Painted],
  asked_at: Int,
  apart: Set<(Int, Int)> = Set(),
  aside: [(Int, Int)] = [],
) -> Bool {
  var tried = Set<Situation>()
  free_at = max(painted.last()?.end else 0, asked_at)
  can_finish_from(described, painted, asked_at, apart, aside, free_at, edit tried)
}

fn can_finish_from(
  described: Description,
  painted: [Painted],
  asked_at: Int,
  apart: Set<(Int, Int)>,
  aside: [(Int, Int)],
  minute: Int,
  edit tried: Set<Situation>,
) -> Bool {
  if painted.size == described.steps.size { return true }
  now = situation(described, painted, minute)
  if has_lost_a_blend(described, painted, asked_at, minute, aside) or tried.has(now) {
    return false
  }

  tried.add(now)

  for step in steps_left(described, painted) {
    next = starting(described, step, minute)
    if allows(described, painted, next, asked_at, aside)
        and is_cautious(described, apart, painted, next)
        and can_finish_from(
          described,
          painted + [next],
          asked_at,
          apart,
          aside,
          next.end,
          edit tried,
        ) {
      return true
    }
  }

  can_finish_from(described, painted, asked_at, apart, aside, minute + 1, edit tried)
}
