// Exercises for the other tests to share.
import ./description { Area, Description, Step }

// A step that is named after its area.
pub fn coat(area: Str, color: Str, minutes: Int, drying_minutes: Int) -> Step {
  Step { name: area, area, color, minutes, drying_minutes }
}

// The sky touches the hill, which touches the lake. The boat touches nothing.
pub fn landscape() -> Description {
  Description {
    title: "Lake at dusk",
    class_minutes: 30,
    areas: [
      Area { name: "sky", touches: ["hill"] },
      Area { name: "hill", touches: ["lake"] },
      Area { name: "lake" },
      Area { name: "boat" },
    ],
    steps: [
      coat("sky", "blue", 5, 15),
      coat("hill", "green", 5, 10),
      coat("lake", "violet", 5, 10),
      coat("boat", "red", 5, 5),
    ],
  }
}

// The positions of the landscape's steps.
pub const sky = 0
pub const hill = 1
pub const lake = 2
pub const boat = 3
