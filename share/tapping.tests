import big
import ./examples { heard, laid_out, most_awkward, plastic, repair, repaired, usual }
import ./listening { Milliseconds, divided }

fn unmarked(speed: Speed) -> TestedSpeed { TestedSpeed { speed, section: none } }

test "a test is off by the distance from its center to the listener that heard it first" {
  tap = each(heard(10, 90, :b, 64), heard(10, 90, :a, 64), heard(90, 10, :b, 64))
  expect off_by(tap, usual) == 8 and speed_given(tap, usual) == unmarked(1_250)
  expect off_by(tap, Settings { ..usual, speed: 1_250 }) == 0
}

test "a test fits if it's off by at most the margin, on either side of the listener" {
  expect fits(heard(10, 90, :b, each(76, 84)), usual)
  expect not fits(heard(10, 90, :b, each(75.98, 84.02)), usual)
  expect speed_given(heard(10, 90, :b, 76), usual) == unmarked(1_053)
  expect speed_given(heard(10, 90, :b, 84.02), usual) == unmarked(952)
}

test "a test across a section, or part of one, gives the unmarked pipe's speed" {
  tap = each(heard(10, 90, :b, 89), heard(10, 63, :a, 57.5), heard(66, 90, :a, 24))
  expect off_by(tap, repaired) == 0 and speed_given(tap, repaired) == unmarked(1_000)
}

test "a test within a section gives that section's speed" {
  expect off_by(heard(60, 66, :a, 20), repaired) == 1
  expect speed_given(each(heard(60, 66, :a, 20), heard(64, 61, :a, 10)), repaired)
    == TestedSpeed { speed: 300, section: repair }
}

test "a test gives no speed if the sections leave no time or no length" {
  expect off_by(heard(10, 90, :b, 15), repaired) == 37
  expect speed_given(heard(10, 90, :b, each(15, 1)), repaired) is none
  touching = Settings { ..usual, sections: [repair, plastic(66, 70)] }
  expect speed_given(heard(60, 70, :b, each(20, 25, 30)), touching) is none
}

test "a speed is rounded with halves up, and then has to be from 50 to 6,000 m/s" {
  cases: [(Length, Speed?)] = [
    (49.49, none),
    (49.5, 50),
    (1_000.49, 1_000),
    (1_000.5, 1_001),
    (6_000.49, 6_000),
    (6_000.5, none),
  ]
  for (length, speed) in cases {
    expect speed_given(heard(0, length, :b, 1_000), usual)?.speed == speed
  }
}

// Takes off the sections a centimeter at a time, and divides in big integers.
fn slow_speed(low: Int, high: Int, delay: Int, settings: Settings) -> TestedSpeed? {
  around = settings.sections.first_where(it => it.from.units <= low and high <= it.to.units)
  var per_unit = big.Integer.from_int(1)
  for section in settings.sections { per_unit = per_unit.mul_int(section.speed) }
  var length = high - low, time = per_unit.mul_int(delay)
  for section in settings.sections {
    for at in low..high {
      if around is none and section.from.units <= at < section.to.units {
        length -= 1
        time = time.sub(divided(per_unit.mul_int(1_000), big.Integer.from_int(section.speed)))
      }
    }
  }

  if length == 0 or time.sign() <= 0 { return none }
  speed = try divided(per_unit.mul_int(2_000 * length).add(time), time.mul_int(2)).to_int()
  TestedSpeed { speed: try Speed.of(speed), section: around }
}

test "the speed is the one that plain division gives" (pieces: [(u8, Speed)], low: u8, gap: u8) {
  from = Int(low) % 40
  to = from + Int(gap) + 1
  for settings in [laid_out(1_000, pieces), most_awkward()] {
    for delay in [1, 2, 5, 13, 34, 89, 233, 610, 1_597, 20_000_000] {
      tap = heard(Meters.units(from), Meters.units(to), :b, Milliseconds.units(delay))
      expect speed_given(tap, settings) == slow_speed(from, to, delay, settings)
    }
  }
}
