import big
import ./examples { heard, laid_out, most_awkward, plastic, repaired, usual }

fn range_on_120_meters(measurement: Measurement) -> Stretch? { measurement.range(120, usual) }

test "with no delay, the leak is halfway between the listeners" {
  expect range_on_120_meters(heard(10, 90, each(:a, :b), 0)) == Stretch { from: 48, to: 52 }
}

test "the leak is nearer to the listener that heard it first" {
  expect range_on_120_meters(heard(10, 90, :b, 16)) == Stretch { from: 40, to: 44 }
  expect range_on_120_meters(heard(10, 90, :a, 16)) == Stretch { from: 56, to: 60 }
}

test "it makes no difference which listener is called A" (
  a: Position,
  b: Position,
  delay: Delay,
  settings: Settings,
) {
  expect heard(a, b, :a, delay).range(10_000, settings)
    == heard(b, a, :b, delay).range(10_000, settings)
}

test "the center is rounded to the nearest centimeter" {
  faster = Settings { ..usual, speed: 1_250 }
  expect heard(0, 100, :b, 12.34).center(faster) == 42.29  // 50 - 7.7125
  expect heard(0, 100, :a, 12.34).center(faster) == 57.71
}

test "a range that reaches a listener runs on to that end of the pipe" {
  expect range_on_120_meters(heard(10, 90, :b, 75.98)) == Stretch { from: 10.01, to: 14.01 }
  expect range_on_120_meters(heard(10, 90, :b, 76)) == Stretch { from: 0, to: 14 }
  expect range_on_120_meters(heard(10, 90, :a, 80)) == Stretch { from: 88, to: 120 }
  expect range_on_120_meters(heard(50, 53, :a, 0)) == Stretch { from: 0, to: 120 }
}

test "a delay that's too long for the gap between the listeners has no range" {
  expect range_on_120_meters(heard(10, 90, :b, 84)) == Stretch { from: 0, to: 10 }
  expect range_on_120_meters(heard(10, 90, each(:a, :b), each(84.02, 200_000))) is none
}

test "listeners that are together, or off the pipe, give no range" {
  expect range_on_120_meters(heard(10, each(10, 120.01), :a, 0)) is none
}

// ## Sections

fn range_with_repair(measurement: Measurement) -> Text? {
  measurement.range(120, repaired)?.label()
}

test "a slow section moves the center, whichever side of it that's on" {
  expect range_with_repair(heard(10, 90, :b, 25)) == "40.00–44.00 m"
  expect range_with_repair(each(heard(10, 90, :a, 16), heard(90, 10, :b, 16))) == "59.00–63.00 m"
  expect range_with_repair(heard(10, 90, :a, 49)) == "68.00–72.00 m"
  expect range_with_repair(heard(20, 60, :a, 6)) == "41.00–45.00 m"
}

test "half a centimeter is rounded up, even beyond the lower listener" {
  expect range_with_repair(heard(10, 90, :b, 24.99)) == "40.01–44.01 m"
  expect heard(0, 90, :b, 99.01).center(repaired) == 0
  expect heard(0, 90, :b, 99.03).center(repaired) == -0.01

  // These take 3⅓ ms and 6⅔ ms, which only make a tie if neither is rounded.
  thirds = Settings { ..usual, sections: [plastic(20, 21, 300), plastic(30, 34, 600)] }
  expect heard(10, 90, :a, 0.01).center(thirds) == 47.51
}

test "beyond a listener, the speed is the one just inside it" {
  expect heard(10, 63, :a, 67.5).center(repaired) == 65
  expect range_with_repair(heard(10, 63, :a, 67.5)) == "63.00–120.00 m"
  expect heard(10, 63, :a, 67.6).problem(120, repaired)?.contains("only 57.50 ms") == true

  expect heard(10, 60, :a, 52).center(repaired) == 61
  expect heard(10, 66, :a, 70).center(repaired) == 67
  expect heard(60, 90, :b, 44).center(repaired) == 59
  expect heard(66, 90, :b, 26).center(repaired) == 65
}

// Walks out from the lower listener a centimeter at a time. Time is in ticks so short that each
// centimeter takes a whole number of them.
fn slow_center(measurement: Measurement, settings: Settings) -> Meters {
  Measurement { a, b, later, delay } = measurement
  (low, high) = (min(a, b).units, max(a, b).units)
  var per_unit = big.Integer.from_int(settings.speed)
  for section in settings.sections { per_unit = per_unit.mul_int(section.speed) }
  times = List.filled_by(high - low, step => {
    var speed = settings.speed
    for section in settings.sections {
      if section.from.units <= low + step < section.to.units { speed = section.speed }
    }

    divided(per_unit.mul_int(1_000), big.Integer.from_int(speed))
  })

  // This starts as twice the time from the center to the lower listener.
  is_later_at_low = (later is :a) == (a < b)
  var left = per_unit.mul_int(if is_later_at_low { delay.units } else { -delay.units })
  for time in times { left = left.add(time) }
  var step = 0
  while step < times.size - 1 and left.compare(times[step].mul_int(2)) >= 0 {
    left = left.sub(times[step].mul_int(2))
    step += 1
  }

  rest = divided(left.add(times[step]), times[step].mul_int(2)).to_int() else panic("it's small")
  Meters.units(low + step + rest)
}

pub fn divided(top: big.Integer, bottom: big.Integer) -> big.Integer {
  top.div_rem_floor(bottom)?.quotient else panic("it isn't zero")
}

test "the center is where a walk along the pipe finds it" (
  speed: Speed,
  pieces: [(u8, Speed)],
  low: u8,
  gap: u8,
  later: Listener,
) {
  settings = laid_out(speed, pieces)
  a = Meters.units(Int(low) % 40)
  for delay in [0, 1, 2, 5, 13, 34, 89, 233, 610, 1_597, 20_000_000] {
    measurement = heard(a, a + Meters.units(Int(gap) + 1), later, Milliseconds.units(delay))
    expect measurement.center(settings) == slow_center(measurement, settings)
  }
}

test "the sums are exact, and don't overflow, with the most sections and the most awkward speeds" {
  for delay in 0..35 {
    measurement = heard(0, 1.9, if delay % 2 == 0 { :a } else { :b }, Milliseconds.units(delay))
    expect measurement.center(most_awkward()) == slow_center(measurement, most_awkward())
  }

  expect heard(0, 10_000, each(:a, :b), 200_000).range(10_000, most_awkward()) is none
}
