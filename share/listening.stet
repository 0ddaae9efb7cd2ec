// Turns what two listeners heard into a range along the pipe. The page uses this too, to show a
// reading while it's being typed.
import ./mixed_number { MixedNumber }
import ./pipe { Length, Meters, Position, Settings, Speed, Stretch }

pub type Milliseconds = Decimal(2)

// The limit is how long the slowest sound takes to cross the longest pipe.
pub type Delay = Milliseconds where 0 <= it <= 200_000, "Enter a delay from 0 to 200,000 ms."

pub type Listener = a | b

// Where the two listeners were, and how much later the hiss reached one of them than the other.
pub data Measurement { a: Position, b: Position, later: Listener, delay: Delay }

// The part of the pipe between the listeners. It's the same whichever of them is called A.
pub fn Measurement.placement(self) -> Stretch { Stretch { from: min(@a, @b), to: max(@a, @b) } }

// Where the listener is that the sound reached first.
pub fn Measurement.first_to_hear(self) -> Position {
  if @later is :a { @b } else { @a }
}

// Whether the listeners are in two places on a pipe of this length.
pub fn Measurement.fits(self, length: Length) -> Bool { @a != @b and max(@a, @b) <= length }

// A speed times a delay's units is a distance in hundredths of a millimeter.
pub const per_centimeter = 1_000

// Where the leak is if the delay is exact, to the nearest centimeter, with halves going up. Beyond
// a listener, the speed is taken to be the one just inside it.
pub fn Measurement.center(self, settings: Settings) -> Meters {
  // This is the last change of speed before the center, so one speed serves for the rest of the
  // way.
  between = @placement()
  var start = between.from
  for section in settings.sections {
    for edge in [section.from, section.to] {
      if start < edge < between.to and @path_left(edge, settings) >= 0 { start = edge }
    }
  }

  // Moving a leak changes both of its paths, so it only has to move by half of what's left.
  left = @path_left(start, settings)
  start + Meters.units((left + per_centimeter).floor_div(2 * per_centimeter))
}

// How much of the delay a leak at this position would leave unexplained, as a distance at the speed
// just after it, rounded down. It's negative if the center is before the position.
fn Measurement.path_left(self, position: Position, settings: Settings) -> Int {
  (between, speed) = (@placement(), settings.speed_after(position))
  path = speed * @delay.units
  shift = if @first_to_hear() == between.from { -path } else { path }
  shift + extra_path(between, position, settings)
}

// How much longer sound takes from this position to the end of `between` than to its start. That's
// given as a distance at the speed just after the position, rounded down.
fn extra_path(between: Stretch, position: Position, settings: Settings) -> Int {
  scale = settings.speed_after(position) * per_centimeter
  var unmarked = (between.to - position) - (position - between.from), path = MixedNumber {}
  for section in settings.sections {
    here = section.length_before(position)
    extra =
      (section.length_before(between.to) - here) - (here - section.length_before(between.from))
    path = path.plus(extra.units * scale, section.speed)
    unmarked -= extra
  }

  // An eleventh fraction fits, since the one for the position's own speed is whole.
  path.plus(unmarked.units * scale, settings.speed).whole
}

// Returns every place where the leak could be, or none if no leak could have given this delay.
pub fn Measurement.range(self, length: Length, settings: Settings) -> Stretch? {
  // If the measurement is good to within the margin, then its range has the leak, wherever that is.
  claim every leak: Position {
    if @is_good_for(leak, length, settings) {
      result is some(found) and found.from <= leak <= found.to
    }
  }

  // Nor is the range any wider than that, but for the half centimeter that it's rounded by.
  claim every leak: Position {
    if result is some(found) and found.from <= leak <= found.to {
      mismatch(self, settings.speed, leak) <= 2_000 * settings.margin.units + 1_000
        and leak <= length
    }
  }

  if not @fits(length) { return none }
  (between, center) = (@placement(), @center(settings))
  (from, to) = (center - settings.margin, center + settings.margin)
  if to < between.from or from > between.to { return none }

  // A leak anywhere beyond a listener sounds just like one at that listener.
  Stretch {
    from: if from <= between.from { 0 } else { from },
    to: if to >= between.to { length } else { to },
  }
}

// Whether this measurement's range reaches a listener, and so runs on to an end of the pipe.
pub fn Measurement.is_open_ended(self, range: Stretch) -> Bool { range.has(@a) or range.has(@b) }

// Returns why this measurement has no range, for whoever typed it, or none if it has one.
pub fn Measurement.problem(self, length: Length, settings: Settings) -> Text? {
  claim (result is none) == (@range(length, settings) is not none)

  if @range(length, settings) is not none { return none }
  if @listener_problem(length) is some(problem) { return problem }
  between = @placement()
  path = extra_path(between, between.from, settings)
  crossing = Milliseconds.units(path / settings.speed_after(between.from))
  speeds = if settings.sections.any(it => it.stretch().overlaps(between)) {
    "this pipe's speeds"
  } else {
    "{settings.speed.with_commas()} m/s"
  }

  "That delay is too long. At {speeds}, sound takes only {crossing} ms "
    + "to get from one listener to the other. Check the figures, or ask about the sound speed."
}

pub fn Measurement.listener_problem(self, length: Length) -> Text? {
  if @a == @b { return "The listeners have to be in two different places." }
  if @fits(length) { return none }
  "Both listeners have to be on the pipe, which ends at {length} m."
}

// Whether a leak at this position gives this measurement, to within the margin.
pub spec fn Measurement.is_good_for(
  self,
  leak: Position,
  length: Length,
  settings: Settings,
) -> Bool {
  @a != @b
    and max(@a, @b) <= length
    and leak <= length
    and mismatch(self, settings.speed, leak) <= 2_000 * settings.margin.units
}

// How far the measured difference between the sound's two paths is from the one that a leak at this
// position would give, in hundredths of a millimeter. Moving a leak changes both of its paths, so
// a centimeter of margin allows for 2,000 of these.
spec fn mismatch(heard: Measurement, speed: Speed, leak: Position) -> Int {
  (to_a, to_b) = (apart(leak.units, heard.a.units), apart(leak.units, heard.b.units))
  farther_by = if heard.later is :a { to_a - to_b } else { to_b - to_a }
  apart(speed * heard.delay.units, farther_by * 1_000)
}

spec fn apart(x: Int, y: Int) -> Int { max(x - y, y - x) }
