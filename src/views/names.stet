// What several replies share: steps, blends and bleeds, with the teacher's names in place of
// positions.
import json { Json }
import ../bleeds { Bleed }
import ../description { StepId }
import ../exercise { Exercise }
import ../progress { Progress }
import ../timeline
import ../wet { Stroke }

internal fn step_names(exercise: Exercise, steps: [StepId]) -> List<Text> {
  steps.map(step => Text(exercise.steps[step].name))
}

// Two steps that should be wet together. The one that's painted first comes first.
pub type NamedBlend = (Text, Text)

internal spec fn names_pair(
  listed: [NamedBlend],
  exercise: Exercise,
  first: StepId,
  second: StepId,
) -> Bool {
  first < exercise.steps.size and second < exercise.steps.size and any pair in listed {
    pair.0 == exercise.steps[first].name and pair.1 == exercise.steps[second].name
  }
}

internal fn blend_names(exercise: Exercise, blends: [(StepId, StepId)]) -> List<NamedBlend> {
  claim every blend in blends { names_pair(result, exercise, blend.0, blend.1) }

  blends.map(((first, second)) => {
    (Text(exercise.steps[first].name), Text(exercise.steps[second].name))
  })
}

// A reply leaves out a field that's none.
internal fn unless_empty<T>(take items: List<T>) -> List<T>? {
  if items.is_empty() { none } else { items }
}

// The blends that the student can no longer make at this minute.
internal fn missed_blends(exercise: Exercise, progress: Progress, minute: Int) -> List<NamedBlend> {
  claim every first in progress.strokes {
    every second: StepId {
      if second < exercise.steps.size
          and exercise.must_blend(first.step, second)
          and timeline.is_too_late(progress.strokes, minute, first, second) {
        names_pair(result, exercise, first.step, second)
      }
    }
  }

  blend_names(exercise, timeline.missed_blends(exercise, progress.strokes, minute))
}

// The two steps' colors run into each other along `path`, which lists areas.
pub data BleedView is Json { steps: List<Text>, colors: List<Text>, path: List<Text> }

// It names the steps and colors at the path's two ends, and the areas along it in order.
internal spec fn BleedView.shows(self, exercise: Exercise, path: [Stroke]) -> Bool {
  path.size > 0
    and (every stroke in path { stroke.step < exercise.steps.size })
    and @steps.size == 2
    and @colors.size == 2
    and @steps[0] == exercise.steps[path[0].step].name
    and @steps[1] == exercise.steps[path[path.size - 1].step].name
    and @colors[0] == exercise.steps[path[0].step].color
    and @colors[1] == exercise.steps[path[path.size - 1].step].color
    and identical(@path, path.map(stroke => Text(exercise.steps[stroke.step].area)).deduped())
}

pub fn BleedView.new(exercise: Exercise, bleed: Bleed) -> BleedView {
  claim result.shows(exercise, bleed.path)

  ends = [bleed.path[0].step, bleed.path[bleed.path.size - 1].step]
  var path = bleed.path.map(stroke => Text(exercise.steps[stroke.step].area))
  path.dedup()  // Two coats on one area are one place.
  BleedView {
    steps: step_names(exercise, ends),
    colors: ends.map(step => Text(exercise.steps[step].color)),
    path,
  }
}
