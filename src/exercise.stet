// An exercise whose description has been checked, and what it says about each pair of steps.
import ./description { Description, PositiveMinutes, StepId, Steps }
import ./pairs { Pairs }
import ./validation { Related }

// How long paint takes to dry in some room, as a percent of the teacher's times.
pub type DryingPercent = Int where 25 <= it <= 400

pub type Exercise {
  pub readonly class_minutes: PositiveMinutes,
  pub readonly steps: Steps,  // With the teacher's drying times. `drying_time` has the room's.
  pub readonly drying_percent: DryingPercent,
  touching: Pairs,
  blended: Pairs,
  set_aside: Pairs,
}

// How many minutes the step stays wet in this room, once it's finished.
pub fn Exercise.drying_time(self, step: StepId) -> Int {
  claim 100 * (result - 1) < @steps[step].drying_minutes * @drying_percent <= 100 * result

  (@steps[step].drying_minutes * @drying_percent).ceil_div(100)
}

// Whether the two steps are on one area, or on areas that touch.
pub fn Exercise.touch(self, a: StepId, b: StepId) -> Bool { @touching.has(a, b) }

// Whether the teacher wants, or at least allows, the two steps' colors to meet.
pub fn Exercise.may_mix(self, a: StepId, b: StepId) -> Bool { a == b or @blended.has(a, b) }

// Whether the two steps have to be wet at the same time.
pub fn Exercise.must_blend(self, a: StepId, b: StepId) -> Bool {
  a != b and @blended.has(a, b) and @touch(a, b) and not @set_aside.has(a, b)
}

// The same exercise, except that these pairs needn't blend. They may still mix.
pub fn Exercise.setting_aside(self, pairs: [(StepId, StepId)]) -> Exercise {
  claim identical(result, Exercise { ..self, set_aside: result.set_aside })
  claim every a: StepId {
    every b: StepId {
      result.must_blend(a, b)
        == (@must_blend(a, b) and not pairs.has((a, b)) and not pairs.has((b, a)))
    }
  }

  var set_aside = copy @set_aside
  for (a, b) in pairs { set_aside.add(a, b) }
  Exercise { ..self, set_aside }
}

// Whether `a` lies under `b`, as an earlier coat on the same area or as part of an earlier layer.
pub fn Exercise.must_precede(self, a: StepId, b: StepId) -> Bool {
  a < b < @steps.size and (@steps[a].area == @steps[b].area or @steps[a].layer < @steps[b].layer)
}

pub fn Exercise.step_ids(self) -> List<StepId> { List.filled_by(@steps.size, at => StepId(at)) }

pub fn Exercise.find_step(self, name: Str) -> StepId? {
  StepId(try @steps.find_where(step => step.name == name))
}

// The other modules' claims speak of these four relations. This ties them to the teacher's words.
pub spec fn Exercise.is_as_described(self, described: Description) -> Bool {
  @class_minutes == described.class_minutes
    and @steps == described.steps
    and every a in 0..@steps.size {
      every b in 0..@steps.size {
        @touch(a, b) == described.touch(a, b)
          and @may_mix(a, b) == (a == b or described.share_a_blend(a, b))
          and @must_blend(a, b)
            == (a != b and described.share_a_blend(a, b) and described.touch(a, b))
          and @must_precede(a, b) == described.lies_under(a, b)
      }
    }
}

// Fails with the first Mistake in the description.
pub fn Exercise.new(described: Description, drying_percent: DryingPercent = 100) -> Exercise {
  claim succeeds == described.is_valid()
  claim if succeeds { result.is_as_described(described) }
  claim if succeeds { result.drying_percent == drying_percent }

  Related { touching, blended } = validation.check(described)
  Exercise {
    class_minutes: described.class_minutes,
    steps: described.steps,
    drying_percent,
    touching,
    blended,
    set_aside: Pairs(),
  }
}
