// Colors that meet against the teacher's intent.
import ./description { StepId }
import ./exercise { Exercise }
import ./wet { Run, Stroke, is_run_from, is_wet_path, is_whole_puddle, reaches, runs_from }

// The colors at the two ends of `path` run into each other along it, from this minute.
pub data Bleed { minute: Int, path: List<Stroke> }

pub spec fn has_wanted_ends(exercise: Exercise, path: [Stroke]) -> Bool {
  path.size == 0 or exercise.may_mix(path[0].step, path[path.size - 1].step)
}

pub spec fn is_real(exercise: Exercise, strokes: [Stroke], bleed: Bleed) -> Bool {
  is_wet_path(exercise, strokes, bleed.minute, bleed.path)
    and not has_wanted_ends(exercise, bleed.path)
    and any stroke in strokes { stroke.start == bleed.minute }
}

// As `stroke` is laid down, no wet path through it joins two colors that shouldn't meet.
pub spec fn is_clean(exercise: Exercise, strokes: [Stroke], stroke: Stroke) -> Bool {
  every path: List<Stroke> {
    if is_wet_path(exercise, strokes, stroke.start, path) and path.has(stroke) {
      has_wanted_ends(exercise, path)
    }
  }
}

// The bleed runs through `stroke` as that's laid down, so it isn't just some older one.
pub spec fn is_bleed_of(
  exercise: Exercise,
  strokes: [Stroke],
  stroke: Stroke,
  bleed: Bleed,
) -> Bool {
  is_real(exercise, strokes, bleed) and bleed.minute == stroke.start and bleed.path.has(stroke)
}

// Returns one reason why `stroke` isn't clean, or none if it is. A bleed of its own color comes
// before one that it only lets through.
pub fn first_bleed(exercise: Exercise, strokes: [Stroke], stroke: Stroke) -> Bleed? {
  require strokes.has(stroke) and stroke.start < stroke.dry
  claim if result is some(bleed) { is_bleed_of(exercise, strokes, stroke, bleed) }
  claim if result is none { is_clean(exercise, strokes, stroke) }

  runs = runs_from(exercise, strokes, stroke)
  for one in runs {
    if runs.first_where(run => not exercise.may_mix(one.to.step, run.to.step)) is some(other) {
      return joined(exercise, strokes, stroke, one, other)
    }
  }

  prove every path: List<Stroke> {
    if is_wet_path(exercise, strokes, stroke.start, path) and path.has(stroke) {
      has_wanted_ends(exercise, path)
    }
  } by {
    puddle_holds_path(exercise, strokes, stroke, runs, path)
  }

  none
}

// The path from where one run ends, back through their source, and on to where the other ends.
fn joined(exercise: Exercise, strokes: [Stroke], source: Stroke, one: Run, other: Run) -> Bleed {
  proved require is_run_from(exercise, strokes, source, one)
  proved require is_run_from(exercise, strokes, source, other)
  claim result.minute == source.start and is_wet_path(exercise, strokes, source.start, result.path)
  claim result.path[0] == one.to and result.path[result.path.size - 1] == other.to
  claim result.path.has(source)

  Bleed { minute: source.start, path: one.path.reversed() + other.path[1..] }
}

// A wet path that crosses a puddle lies wholly inside it.
proof fn puddle_holds_path(
  exercise: Exercise,
  strokes: [Stroke],
  source: Stroke,
  runs: [Run],
  path: [Stroke],
) {
  require is_whole_puddle(exercise, strokes, source.start, runs) and reaches(runs, source)
  require is_wet_path(exercise, strokes, source.start, path) and path.has(source)
  claim reaches(runs, path[0]) and reaches(runs, path[path.size - 1])

  if path.find(source) is some(at) {
    // The puddle spreads from its source to one end of the path, and to the other.
    spreads_along(exercise, strokes, source.start, runs, path, at, 0)
    spreads_along(exercise, strokes, source.start, runs, path, at, path.size - 1)
  }
}

proof fn spreads_along(
  exercise: Exercise,
  strokes: [Stroke],
  minute: Int,
  runs: [Run],
  path: [Stroke],
  from: Int,
  to: Int,
) {
  require is_whole_puddle(exercise, strokes, minute, runs)
  require is_wet_path(exercise, strokes, minute, path)
  require 0 <= from < path.size and 0 <= to < path.size and reaches(runs, path[from])
  claim reaches(runs, path[to])
  decreases (to - from).abs()

  if from < to {
    spreads_along(exercise, strokes, minute, runs, path, from + 1, to)
  }

  if from > to {
    spreads_along(exercise, strokes, minute, runs, path, from - 1, to)
  }
}

pub spec fn joins(bleed: Bleed, a: StepId, b: StepId) -> Bool {
  bleed.path.size > 0
    and ((bleed.path[0].step == a and bleed.path[bleed.path.size - 1].step == b)
      or (bleed.path[0].step == b and bleed.path[bleed.path.size - 1].step == a))
}

pub spec fn reports(bleeds: [Bleed], a: StepId, b: StepId) -> Bool {
  any bleed in bleeds { joins(bleed, a, b) }
}

// Returns a Bleed for each two steps whose colors meet when they shouldn't. If the strokes are in
// order of time, each is given when it first happens.
pub fn all_bleeds(exercise: Exercise, strokes: [Stroke]) -> List<Bleed> {
  require every stroke in strokes { stroke.start < stroke.dry }
  claim every bleed in result { is_real(exercise, strokes, bleed) }
  claim every minute: Int {
    every path: List<Stroke> {
      if is_wet_path(exercise, strokes, minute, path) and not has_wanted_ends(exercise, path) {
        reports(result, path[0].step, path[path.size - 1].step)
      }
    }
  }

  var findings = Findings {}
  for at, stroke in strokes {
    invariant every bleed in findings.bleeds { is_real(exercise, strokes, bleed) }
    invariant every done in 0..at { covers(exercise, strokes, strokes[done], findings.pairs) }

    findings.add_puddle(exercise, strokes, stroke)
  }

  prove every minute: Int {
    every path: List<Stroke> {
      if is_wet_path(exercise, strokes, minute, path) and not has_wanted_ends(exercise, path) {
        reports(findings.bleeds, path[0].step, path[path.size - 1].step)
      }
    }
  } by {
    wet_since_newest(exercise, strokes, minute, path)
  }

  findings.bleeds
}

// A wet path has been wet ever since its newest stroke was laid down.
pub proof fn wet_since_newest(exercise: Exercise, strokes: [Stroke], minute: Int, path: [Stroke]) {
  require is_wet_path(exercise, strokes, minute, path)
  claim any newest in path {
    is_wet_path(exercise, strokes, newest.start, path)
      and every stroke in path { stroke.start <= newest.start }
  }

  if path.max_by(stroke => stroke.start) is some(newest) {
    prove is_wet_path(exercise, strokes, newest.start, path)
  }
}

// The bleeds so far, and the pairs of steps that they join.
type Findings { bleeds: List<Bleed> = [], pairs: Set<(StepId, StepId)> = Set() }
  claim every pair in @pairs { reports(@bleeds, pair.0, pair.1) }

spec fn covers(
  exercise: Exercise,
  strokes: [Stroke],
  stroke: Stroke,
  pairs: Set<(StepId, StepId)>,
) -> Bool {
  every path: List<Stroke> {
    if is_wet_path(exercise, strokes, stroke.start, path) and path.has(stroke) {
      has_wanted_ends(exercise, path) or pairs.has((path[0].step, path[path.size - 1].step))
    }
  }
}

fn Findings.add_puddle(edit self, exercise: Exercise, strokes: [Stroke], stroke: Stroke) {
  require strokes.has(stroke) and stroke.start < stroke.dry
  proved require every bleed in @bleeds { is_real(exercise, strokes, bleed) }
  claim every bleed in @bleeds { is_real(exercise, strokes, bleed) }
  claim every pair in old @pairs { @pairs.has(pair) }
  claim covers(exercise, strokes, stroke, @pairs)

  runs = runs_from(exercise, strokes, stroke)
  for at, one in runs {
    invariant every bleed in @bleeds { is_real(exercise, strokes, bleed) }
    invariant every pair in old @pairs { @pairs.has(pair) }
    invariant every done in 0..at {
      every other in runs { @is_settled(exercise, runs[done], other) }
    }

    for place, other in runs {
      invariant every bleed in @bleeds { is_real(exercise, strokes, bleed) }
      invariant every pair in old @pairs { @pairs.has(pair) }
      invariant every done in 0..at {
        every run in runs { @is_settled(exercise, runs[done], run) }
      }

      invariant every done in 0..place { @is_settled(exercise, one, runs[done]) }

      if not @is_settled(exercise, one, other) {
        @add(joined(exercise, strokes, stroke, one, other))
      }
    }
  }

  prove every path: List<Stroke> {
    if is_wet_path(exercise, strokes, stroke.start, path) and path.has(stroke) {
      has_wanted_ends(exercise, path) or @pairs.has((path[0].step, path[path.size - 1].step))
    }
  } by {
    puddle_holds_path(exercise, strokes, stroke, runs, path)
  }
}

fn Findings.is_settled(self, exercise: Exercise, one: Run, other: Run) -> Bool {
  exercise.may_mix(one.to.step, other.to.step) or @pairs.has((one.to.step, other.to.step))
}

fn Findings.add(edit self, take bleed: Bleed) {
  (a, b) = (bleed.path[0].step, bleed.path[bleed.path.size - 1].step)
  @bleeds.push(bleed)
  @pairs.add((a, b))
  @pairs.add((b, a))
}
