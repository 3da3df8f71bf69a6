// An exercise in the teacher's own words, as it's sent and saved. Its parts refer to each other by
// name, and validation.stet checks that those names fit together.
import json { Json }

pub const max_steps = 100
const max_areas = 100
const max_blends = 200
const minutes_in_a_day = 1440

pub type Name = Text where 1 <= it.size <= 64
pub type Title = Text where 1 <= it.char_count() <= 200
pub type Minutes = Int where 0 <= it <= minutes_in_a_day
pub type PositiveMinutes = Int where 1 <= it <= minutes_in_a_day
pub type Layer = Int where 1 <= it <= max_steps

// A step's position in the teacher's list.
pub type StepId = Int where 0 <= it < max_steps

pub type Neighbors = List<Name> where it.size <= max_areas

// Touching goes both ways, so only one of two areas has to name the other.
pub data Area { name: Name, touches: Neighbors = [] }

// One coat of one color on one area.
pub data Step {
  name: Name,
  area: Name,
  color: Name,
  minutes: PositiveMinutes,
  drying_minutes: Minutes,    // How long the coat stays wet once it's finished.
  wait_minutes: Minutes = 0,  // A pause before this step, in the teacher's own order.
  layer: Layer = 1,
}

// The names of steps whose colors are meant to run together.
pub type Blend = List<Name> where 2 <= it.size <= max_steps

pub type Areas = List<Area> where 1 <= it.size <= max_areas
pub type Steps = List<Step> where 1 <= it.size <= max_steps
pub type Blends = List<Blend> where it.size <= max_blends

pub data Description {
  title: Title,
  class_minutes: PositiveMinutes,
  areas: Areas,
  steps: Steps,
  blends: Blends = [],
}

pub Description is Json { is_saved = true }

// ## What a description means
// Only claims use these. A step is given by its position in `steps`.

// The two steps are on one area, or either one's area names the other's.
pub spec fn Description.touch(self, a: Int, b: Int) -> Bool {
  @steps[a].area == @steps[b].area
    or @names_neighbor(@steps[a].area, @steps[b].area)
    or @names_neighbor(@steps[b].area, @steps[a].area)
}

pub spec fn Description.names_neighbor(self, name: Str, neighbor: Str) -> Bool {
  any area in @areas {
    area.name == name and any listed in area.touches { listed == neighbor }
  }
}

pub spec fn Description.share_a_blend(self, a: Int, b: Int) -> Bool {
  any blend in @blends { blend.has(@steps[a].name) and blend.has(@steps[b].name) }
}

// `under` is part of a lower layer than `over`, or is an earlier coat on the same area.
pub spec fn Description.lies_under(self, under: Int, over: Int) -> Bool {
  @steps[under].layer < @steps[over].layer
    or (@steps[under].area == @steps[over].area and under < over)
}

// A description has to be accepted if this holds, and refused if it doesn't.
pub spec fn Description.is_valid(self) -> Bool {
  @has_valid_steps() and @has_valid_areas() and every blend in @blends { @is_valid_blend(blend) }
}

pub spec fn Description.has_valid_steps(self) -> Bool {
  every later in 0..@steps.size {
    every earlier in 0..later {
      @steps[earlier].name != @steps[later].name and @steps[earlier].layer <= @steps[later].layer
    }
  }
}

pub spec fn Description.has_valid_areas(self) -> Bool {
  (every later in 0..@areas.size {
    every earlier in 0..later { @areas[earlier].name != @areas[later].name }
  })
    and (every area in @areas {
      every neighbor in area.touches { has_area(@areas, neighbor) }
    })
    and every step in @steps { has_area(@areas, step.area) }
}

pub spec fn has_area(areas: [Area], name: Str) -> Bool {
  any area in areas { area.name == name }
}

// It names steps, once each, and each of them touches another.
pub spec fn Description.is_valid_blend(self, blend: Blend) -> Bool {
  are_distinct(blend)
    and (every name in blend {
      any step in @steps { step.name == name }
    })
    and every a in 0..@steps.size {
      if blend.has(@steps[a].name) {
        any b in 0..@steps.size { b != a and blend.has(@steps[b].name) and @touch(a, b) }
      }
    }
}

pub spec fn are_distinct(names: [Str]) -> Bool {
  every later in 0..names.size {
    every earlier in 0..later { names[earlier] != names[later] }
  }
}
