// The sums behind the diagram. A *window* is the stretch of pipe that a drawing shows.
import ../../share/pipe { Length, Meters, Stretch }

// How far across the window a position is, from 0 to 100.
pub fn percent(window: Stretch, position: Meters) -> F64 {
  F64((position.clamp(window.from, window.to) - window.from).units) * 100.0
    / F64(window.length().units)
}

// Round positions to label the window with. There are few enough to fit on a phone.
pub fn ticks(window: Stretch) -> List<Meters> {
  step = tick_step(window.length().units)
  var positions = List<Meters>()
  for multiple in window.from.units.ceil_div(step)..=window.to.units / step {
    positions.push(Meters.units(multiple * step))
  }

  positions
}

const most_steps = 7

// The smallest of 1, 2, 5, 10, 20, 50 and so on that crosses `span` in few enough steps.
fn tick_step(span: Int) -> Int {
  var power = 1
  loop {
    for digit in [1, 2, 5] {
      if digit * power * most_steps >= span { return digit * power }
    }

    power *= 10
  }
}

// A window on `focus` with some room to each side, or none if that's most of the pipe anyway.
pub fn close_up(focus: Stretch, room: Meters, length: Length) -> Stretch? {
  window = Stretch { from: max(focus.from - room, 0), to: min(focus.to + room, length) }
  if window.length() * 2 <= length { window } else { none }
}

// The shortest stretch that covers all of these.
pub fn span_of(stretches: [Stretch]) -> Stretch? {
  Stretch { from: try stretches.map(it => it.from).min(), to: try stretches.map(it => it.to).max() }
}
