// Turns what two listeners heard into a range along the pipe. The page uses this too, to show a
// reading while it's being typed.
part travel_times
part travel_lemmas

import ./mixed_number { MixedNumber }
import ./pipe { Length, Meters, Position, Section, Settings, Speed, Stretch }

pub type Milliseconds = Decimal(2)

// The limit is how long the slowest sound takes to cross the longest pipe.
pub type Delay = Milliseconds where 0 <= it <= 200_000, "Enter a delay from 0 to 200,000 ms."

pub type Listener = a | b

// Where the two listeners were, and how much later the hiss reached one of them than the other.
pub data Measurement { a: Position, b: Position, later: Listener, delay: Delay }

// The part of the pipe between the listeners. It's the same whichever of them is called A.
pub fn Measurement.placement(self) -> Stretch { Stretch { from: min(@a, @b), to: max(@a, @b) } }

// Where the listener is that the sound reached first.
pub fn Measurement.first_to_hear(self) -> Position {
  if @later is :a { @b } else { @a }
}

// Whether the listeners are in two places on a pipe of this length.
pub fn Measurement.is_on_pipe(self, length: Length) -> Bool { @a != @b and max(@a, @b) <= length }

// A speed times a delay's units is a distance in hundredths of a millimeter.
pub const per_centimeter = 1_000

// Where the leak is if the delay is exact, to the nearest centimeter, with halves going up. Beyond
// a listener, the speed is taken to be the one just inside it.
pub fn Measurement.center(self, settings: Settings) -> Meters {
  claim if @a != @b { @is_centered_at(result.units, settings) }

  // With no sections, that's halfway between the listeners, moved by speed × delay ÷ 2.
  claim if settings.sections.is_empty() {
    result.units == center_at_one_speed(self, settings.speed)
  }

  // This is the last change of speed before the center, so one speed serves for the rest of the
  // way.
  between = @placement()
  var start = between.from
  for done, section in settings.sections {
    invariant is_last_edge(self, settings, settings.sections[..done], start.units)

    Section { from, to, .. } = section
    if start < from < between.to and @path_left(from, settings) >= 0 { start = from }
    if start < to < between.to and @path_left(to, settings) >= 0 { start = to }
  }

  // Moving a leak changes both of its paths, so it only has to move by half of what's left.
  left = @path_left(start, settings)
  steps = (left + per_centimeter).floor_div(2 * per_centimeter)
  proof finds_center(self, settings, start.units, left, steps)
  start + Meters.units(steps)
}

// How much of the delay a leak at this position would leave unexplained, as a distance at the speed
// just after it, rounded down. It's negative if the center is before the position.
fn Measurement.path_left(self, position: Position, settings: Settings) -> Int {
  proved require min(@a, @b) <= position <= max(@a, @b)
  claim is_rounded_down(
    result,
    @lag(settings) - @lag_from(position.units, settings),
    pace_at(position.units, settings),
  )
  claim (result >= 0) == (@lag_from(position.units, settings) <= @lag(settings))

  proof knows_speed(position, settings)
  (between, speed) = (@placement(), settings.speed_after(position))
  path = speed * @delay.units
  shift = if @first_to_hear() == between.from { -path } else { path }
  shift + extra_path(between, position, settings)
}

// How much longer sound takes from this position to the end of `between` than to its start. That's
// given as a distance at the speed just after the position, rounded down.
fn extra_path(between: Stretch, position: Position, settings: Settings) -> Int {
  spec extra_time = travel(between.to.units, settings)
    + travel(between.from.units, settings)
    - 2 * travel(position.units, settings)
  claim is_rounded_down(result, 1_000 * extra_time, pace_at(position.units, settings))
  claim if settings.sections.is_empty() {
    result == 1_000 * (between.to.units + between.from.units - 2 * position.units)
  }

  speed = settings.speed_after(position)
  scale = speed * per_centimeter
  var unmarked = (between.to - position) - (position - between.from), path = MixedNumber {}
  spec var ticks = 0
  for done, section in settings.sections {
    // `path` is exactly the time in the sections so far, and with the rest it makes up the whole.
    invariant path.is_fraction(scale * ticks, ticks_per_unit(settings))
    invariant ticks + unmarked.units * pace(settings.speed, settings)
      == by_parts(between.to.units, settings.sections[..done], settings)
        + by_parts(between.from.units, settings.sections[..done], settings)
        - 2 * by_parts(position.units, settings.sections[..done], settings)

    here = section.length_before(position)
    extra =
      (section.length_before(between.to) - here) - (here - section.length_before(between.from))
    sum = path.plus(extra.units * scale, section.speed)
    proof adds_time(path, sum, scale, ticks, extra.units, section.speed, settings)
    spec ticks += extra.units * pace(section.speed, settings)
    (path, unmarked) = (sum, unmarked - extra)
  }

  // An eleventh fraction fits, since the one for the position's own speed is whole.
  total = path.plus(unmarked.units * scale, settings.speed)

  // Each of the three times is the same by sections as by centimeters.
  proof {
    adds_time(path, total, scale, ticks, unmarked.units, settings.speed, settings)
    travels_by_parts(between.from.units, settings)
    travels_by_parts(between.to.units, settings)
    travels_by_parts(position.units, settings)
    knows_speed(position, settings)
    prove ticks + unmarked.units * pace(settings.speed, settings) == extra_time
    mixed_number.rounds_down(total, 1_000 * extra_time, pace_at(position.units, settings), speed)
  }

  total.whole
}

// Returns every place where the leak could be, or none if no leak could have given this delay.
pub fn Measurement.range(self, length: Length, settings: Settings) -> Stretch? {
  // If the measurement is good to within the margin, then its range has the leak, wherever that is.
  claim every leak: Position {
    if @is_good_for(leak, length, settings) {
      result is some(found) and found.from <= leak <= found.to
    }
  }

  // The same goes for a leak that's within the margin of the center, once that's rounded.
  claim every leak: Position {
    if result is some(found)
        and leak <= length
        and apart(leak.units, @center(settings).units) <= settings.margin.units {
      found.from <= leak <= found.to
    }
  }

  // Nor is the range any wider than that, except where a leak would sound like one at a listener.
  claim every leak: Position {
    if result is some(found) and found.from <= leak <= found.to {
      apart(@heard_at(leak.units), @center(settings).units) <= settings.margin.units
        and leak <= length
    }
  }

  // With no sections, both can be said by distances alone, but for half a centimeter of rounding.
  claim every leak: Position {
    if settings.sections.is_empty() and @is_on_pipe(length) and leak <= length {
      if result is some(found) and found.from <= leak <= found.to {
        mismatch(self, settings.speed, leak) <= 2_000 * settings.margin.units + 1_000
      } else {
        mismatch(self, settings.speed, leak) > 2_000 * settings.margin.units
      }
    }
  }

  if not @is_on_pipe(length) { return none }
  (between, center) = (@placement(), @center(settings))
  prove every leak: Position {
    if @is_good_for(leak, length, settings) {
      apart(@heard_at(leak.units), center.units) <= settings.margin.units
    }
  } by {
    is_near_center(self, settings, center.units, @heard_at(leak.units))
  }

  (from, to) = (center - settings.margin, center + settings.margin)
  if to < between.from or from > between.to { return none }

  // A leak anywhere beyond a listener sounds just like one at that listener.
  Stretch {
    from: if from <= between.from { 0 } else { from },
    to: if to >= between.to { length } else { to },
  }
}

// Whether this measurement's range reaches a listener, and so runs on to an end of the pipe.
pub fn Measurement.is_open_ended(self, range: Stretch) -> Bool { range.has(@a) or range.has(@b) }

// Returns why this measurement has no range, for whoever typed it, or none if it has one.
pub fn Measurement.problem(self, length: Length, settings: Settings) -> Text? {
  claim (result is none) == (@range(length, settings) is not none)

  if @range(length, settings) is not none { return none }
  if @listener_problem(length) is some(problem) { return problem }
  between = @placement()
  path = extra_path(between, between.from, settings)
  crossing = Milliseconds.units(path / settings.speed_after(between.from))
  speeds = if settings.sections.any(it => it.stretch().overlaps(between)) {
    "this pipe's speeds"
  } else {
    "{settings.speed.with_commas()} m/s"
  }

  "That delay is too long. At {speeds}, sound takes only {crossing} ms "
    + "to get from one listener to the other. Check the figures, or ask about the sound speed."
}

pub fn Measurement.listener_problem(self, length: Length) -> Text? {
  if @a == @b { return "The listeners have to be in two different places." }
  if @is_on_pipe(length) { return none }
  "Both listeners have to be on the pipe, which ends at {length} m."
}

// Whether a leak at this position gives this measurement, to within the margin.
pub spec fn Measurement.is_good_for(
  self,
  leak: Position,
  length: Length,
  settings: Settings,
) -> Bool {
  @a != @b
    and max(@a, @b) <= length
    and leak <= length
    and @is_within_margin_of(@heard_at(leak.units), settings)
}

// How far the measured difference between the sound's two paths is from the one that a leak at this
// position would give, in hundredths of a millimeter. Moving a leak changes both of its paths, so
// a centimeter of margin allows for 2,000 of these.
spec fn mismatch(heard: Measurement, speed: Speed, leak: Position) -> Int {
  (to_a, to_b) = (apart(leak.units, heard.a.units), apart(leak.units, heard.b.units))
  farther_by = if heard.later is :a { to_a - to_b } else { to_b - to_a }
  apart(speed * heard.delay.units, farther_by * 1_000)
}

spec fn apart(x: Int, y: Int) -> Int { max(x - y, y - x) }
