// Where the crew paints the road. A measuring wheel only reads to 10 cm, and a crew that rounds
// inward can miss the leak, so this rounds outward for them.
import ./pipe { Length, Meters, Stretch }

// `is_rounded` is false if the limit left no room to round, so that the stretch is the approved
// one.
pub data Marks { stretch: Stretch, is_rounded: Bool }

// In centimeters.
const wheel_step = 10

// The marks for an approved stretch, on a pipe of this length.
pub fn around(approved: Stretch, length: Length, limit: Length) -> Marks {
  // The marks are the ones that the owner asked for, unless those would pass the limit.
  claim if approved.to <= length {
    if result.is_rounded {
      is_moved_outward(result.stretch, approved, length) and result.stretch.length() <= limit
    } else {
      result.stretch == approved and every outward: Stretch {
        if is_moved_outward(outward, approved, length) { outward.length() > limit }
      }
    }
  }

  from = Meters.units(approved.from.units.floor_div(wheel_step) * wheel_step)
  to = min(Meters.units(approved.to.units.ceil_div(wheel_step) * wheel_step), length)

  // Nobody is cleared to dig more than the limit, and the marks are what they dig by.
  if to - from > limit { return Marks { stretch: approved, is_rounded: false } }
  Marks { stretch: Stretch { from, to }, is_rounded: true }
}

pub fn Marks.label(self) -> Text { "{@stretch.label()} ({@stretch.length()} m)" }

// ## The owner's words, for the claims

// The start has moved down to a whole 10 cm, and the end up to one, unless the pipe ends first.
// Neither has moved by a whole 10 cm.
spec fn is_moved_outward(moved: Stretch, approved: Stretch, length: Length) -> Bool {
  moved.from.units % 10 == 0
    and 0 <= approved.from - moved.from < 0.1
    and (moved.to.units % 10 == 0 or moved.to == length)
    and 0 <= moved.to - approved.to < 0.1
    and moved.to <= length
}
