// How a whole painting fits the class. The forecast, the plan and `now` all report it.
import json { Json }
import ../exercise { Exercise }
import ../timeline
import ../wet { Stroke }

pub data Totals is Json { end: Int, dry: Int, overrun_minutes: Int }

internal fn Totals.new(exercise: Exercise, strokes: [Stroke]) -> Totals {
  Totals {
    end: timeline.end_of(strokes),
    dry: timeline.all_dry_at(strokes),
    overrun_minutes: timeline.overrun_minutes(exercise, strokes),
  }
}

// They count every one of the strokes, and are no later than they have to be.
internal spec fn Totals.are_of(self, exercise: Exercise, strokes: [Stroke]) -> Bool {
  (every stroke in strokes { stroke.end <= @end and stroke.dry <= @dry })
    and (any stroke in strokes { stroke.end == @end })
    and (any stroke in strokes { stroke.dry == @dry })
    and @overrun_minutes == max(@end - exercise.class_minutes, 0)
}
