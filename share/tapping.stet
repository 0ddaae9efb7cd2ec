// Tap tests. The crew taps the pipe at or beyond one listener, so the delay is how long sound
// really takes to get from that listener to the other.
import ./listening { Measurement, per_centimeter }
import ./mixed_number { MixedNumber }
import ./pipe { Length, Meters, Section, Settings, Speed }

// Returns why this test can't be recorded, or none if it can. Being far off is no reason.
pub fn problem(tap: Measurement, length: Length) -> Text? {
  if tap.listener_problem(length) is some(misplaced) { return misplaced }
  if tap.delay > 0 { return none }
  "A tap test's delay can't be zero. Tap at or beyond one of the listeners."
}

// With the right speeds, a tap's center is at the listener that heard it first.
pub fn off_by(tap: Measurement, settings: Settings) -> Meters {
  miss = tap.center(settings) - tap.first_to_hear()
  max(miss, -miss)
}

pub fn fits(tap: Measurement, settings: Settings) -> Bool {
  spec first = if tap.later is :b { tap.a } else { tap.b }
  claim result == (first - settings.margin <= tap.center(settings) <= first + settings.margin)

  // If the speeds are right, a tap that's timed to within the margin never stops a dig.
  claim if tap.is_good_for(first, 10_000, settings) { result }

  prove if tap.is_good_for(first, 10_000, settings) {
    tap.range(10_000, settings)?.has(first) == true
  }

  fits_if_off_by(off_by(tap, settings), settings)
}

// The same, for a caller that has already worked out how far off a test is.
pub fn fits_if_off_by(miss: Meters, settings: Settings) -> Bool { miss <= settings.margin }

// The speed that a test gives. It's the unmarked pipe's if `section` is none.
pub data TestedSpeed { speed: Speed, section: Section? }

pub fn TestedSpeed.applied_to(self, settings: Settings) -> Settings {
  tested = @section else return Settings { ..settings, speed: @speed }
  sections = settings.sections.map(it => if it.id == tested.id {
    Section { ..it, speed: @speed }
  } else {
    it
  })

  Settings { ..settings, sections }
}

// Returns none if the sections leave no length or no time, or if no pipe could have that speed.
pub fn speed_given(tap: Measurement, settings: Settings) -> TestedSpeed? {
  section = settings.sections.first_where(it => it.stretch().has(tap.a) and it.stretch().has(tap.b))
  speed = if section is none {
    speed_outside(tap, settings.sections)
  } else {
    speed_outside(tap, [])
  }

  TestedSpeed { speed: try speed, section }
}

// The speed in what these sections leave of the test, to the nearest m/s, with halves going up. The
// time that's left is a sum of fractions, so this searches, which is exact where dividing isn't.
fn speed_outside(tap: Measurement, sections: [Section]) -> Speed? {
  // With no length or no time left, this ends up at one of these, and neither is a Speed.
  var reached = 0, missed = 8_000
  while missed - reached > 1 {
    speed = (reached + missed) / 2
    if rounds_to_at_least(speed, tap, sections) { reached = speed } else { missed = speed }
  }

  Speed.of(reached)
}

// Whether (speed - ½) × (delay - time in sections) is at most the length that's left.
fn rounds_to_at_least(speed: Int, tap: Measurement, sections: [Section]) -> Bool {
  (between, doubled) = (tap.placement(), 2 * speed - 1)
  var length_left = between.length(), in_sections = MixedNumber {}
  for section in sections {
    inside = section.length_before(between.to) - section.length_before(between.from)
    in_sections = in_sections.plus(doubled * inside.units * per_centimeter, section.speed)
    length_left -= inside
  }

  doubled * tap.delay.units - in_sections.whole <= 2 * length_left.units * per_centimeter
}
