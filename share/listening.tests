// At 1,000 m/s, each millisecond of delay moves the center by half a meter.
pub const usual = Settings { speed: 1_000, margin: 2, limit: 3 }

pub fn heard(a: Position, b: Position, later: Listener, delay: Delay) -> Measurement {
  Measurement { a, b, later, delay }
}

fn range_on_120_meters(measurement: Measurement) -> Stretch? { measurement.range(120, usual) }

test "with no delay, the leak is halfway between the listeners" {
  expect range_on_120_meters(heard(10, 90, each(:a, :b), 0)) == Stretch { from: 48, to: 52 }
}

test "the leak is nearer to the listener that heard it first" {
  expect range_on_120_meters(heard(10, 90, :b, 16)) == Stretch { from: 40, to: 44 }
  expect range_on_120_meters(heard(10, 90, :a, 16)) == Stretch { from: 56, to: 60 }
}

test "it makes no difference which listener is called A" (
  a: Position,
  b: Position,
  delay: Delay,
  settings: Settings,
) {
  expect heard(a, b, :a, delay).range(10_000, settings)
    == heard(b, a, :b, delay).range(10_000, settings)
}

test "the center is rounded to the nearest centimeter" {
  expect heard(0, 100, :b, 12.34).center(1_250) == 42.29  // 50 - 7.7125
  expect heard(0, 100, :a, 12.34).center(1_250) == 57.71
}

test "a range that reaches a listener runs on to that end of the pipe" {
  expect range_on_120_meters(heard(10, 90, :b, 75.98)) == Stretch { from: 10.01, to: 14.01 }
  expect range_on_120_meters(heard(10, 90, :b, 76)) == Stretch { from: 0, to: 14 }
  expect range_on_120_meters(heard(10, 90, :a, 80)) == Stretch { from: 88, to: 120 }
  expect range_on_120_meters(heard(50, 53, :a, 0)) == Stretch { from: 0, to: 120 }
}

test "a delay that's too long for the gap between the listeners has no range" {
  expect range_on_120_meters(heard(10, 90, :b, 84)) == Stretch { from: 0, to: 10 }
  expect range_on_120_meters(heard(10, 90, each(:a, :b), each(84.02, 200_000))) is none
}

test "listeners that are together, or off the pipe, give no range" {
  expect range_on_120_meters(heard(10, each(10, 120.01), :a, 0)) is none
}
