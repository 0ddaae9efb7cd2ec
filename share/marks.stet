// Where the crew paints the road. A measuring wheel only reads to 10 cm, and a crew that rounds
// inward can miss the leak, so this rounds outward for them.
import ./pipe { Length, Meters, Stretch }

// `is_rounded` is false if the limit left no room to round, so that the stretch is the approved
// one.
pub data Marks { stretch: Stretch, is_rounded: Bool }

// In centimeters.
const wheel_step = 10

// The marks for an approved stretch, on a pipe of this length.
pub fn around(approved: Stretch, length: Length, limit: Length) -> Marks {
  from = Meters.units(approved.from.units.floor_div(wheel_step) * wheel_step)
  to = min(Meters.units(approved.to.units.ceil_div(wheel_step) * wheel_step), length)

  // Nobody is cleared to dig more than the limit, and the marks are what they dig by.
  if to - from > limit { return Marks { stretch: approved, is_rounded: false } }
  Marks { stretch: Stretch { from, to }, is_rounded: true }
}

pub fn Marks.label(self) -> Text { "{@stretch.label()} ({@stretch.length()} m)" }
