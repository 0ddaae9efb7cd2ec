import ./examples { from_40_to_44, from_41_to_45, heard, usual }

fn survey_of(measurements: [Measurement]) -> Survey {
  Survey { length: 120, settings: usual, measurements, taps: [] }
}

fn verdict_on(measurements: [Measurement]) -> Verdict { survey_of(measurements).verdict() }

test "two placements allow a dig on the stretch that they share, in either order" {
  expect verdict_on([from_40_to_44, from_41_to_45]) == :ready(Stretch { from: 41, to: 44 })
  expect verdict_on([from_41_to_45, from_40_to_44]) == :ready(Stretch { from: 41, to: 44 })
}

test "a stretch that's a centimeter over the limit is too long" {
  expect verdict_on([from_40_to_44, heard(20, 60, :a, 5.98)])
    == :too_long(Stretch { from: 40.99, to: 44 })
}

test "listening again from the same places isn't a second placement, even if they're swapped" {
  again = each(heard(10, 90, :b, 12), heard(90, 10, :a, 12))
  expect verdict_on([from_40_to_44, again]) == :one_placement(Stretch { from: 42, to: 44 })
  expect survey_of([from_40_to_44, again]).placements() is :one
}

test "moving just one listener makes a second placement" {
  expect verdict_on([from_40_to_44, heard(10, 70, :a, 6)]) is :ready(_)
}

test "the lower listeners, or the higher ones, have to be at least 5 m apart" {
  shared = Stretch { from: 40, to: 43 }
  for near in [heard(10.01, 90, :b, 18.01), heard(14.99, 90, :b, 22.99), heard(14, 94, :b, 26)] {
    expect verdict_on([from_40_to_44, near]) == :one_placement(shared)
  }

  expect verdict_on([from_40_to_44, heard(10, 85.01, :b, 13.01)]) == :one_placement(shared)
  for far in [heard(90, 15, :a, 23), heard(5, 90, :b, 13), heard(10, 85, :b, 13)] {
    expect verdict_on([from_40_to_44, far]) == :ready(shared)
  }
}

test "any two readings can be the two placements, even if both are near the first" {
  (at_13, at_7) = (heard(13, 90, :b, 21), heard(7, 90, :b, 13))
  expect verdict_on([from_40_to_44, at_13]) is :one_placement(_)
  expect verdict_on([from_40_to_44, at_13, at_7]) == :ready(Stretch { from: 40, to: 43 })
}

test "one reading that disagrees, only touches, or is impossible stops the dig" {
  odd = each(heard(60, 100, :a, 0), heard(26, 66, :a, 0), heard(40, 45, :a, 500))
  expect verdict_on([from_40_to_44, from_41_to_45, odd]) == :no_shared_stretch
}

test "two readings of a leak beyond a listener don't send anyone to dig at that listener" {
  expect verdict_on([heard(30, 90, :b, 61), heard(30, 70, :b, 39)])
    == :too_long(Stretch { from: 0, to: 31.5 })
}

test "they do if that listener is at the end of the pipe" {
  expect verdict_on([heard(0, 90, :b, 90), heard(0, 60, :b, 60)])
    == :ready(Stretch { from: 0, to: 2 })
}

test "a reading whose range is the whole pipe doesn't count as a placement" {
  expect verdict_on([from_40_to_44, heard(10, 90, :b, 18), heard(50, 51, :a, 0)])
    == :one_placement(Stretch { from: 40, to: 43 })
}

test "nor does it stop a dig that two other readings allow" {
  expect verdict_on([heard(50, 51, :a, 0), from_40_to_44, from_41_to_45])
    == :ready(Stretch { from: 41, to: 44 })
}

expect verdict_on([]) == :no_readings

test "a reading is only called the odd one out if no other could be" {
  (far_off, narrow_miss) = (heard(60, 100, :a, 0), heard(26, 66, :a, 0))
  expect survey_of([from_40_to_44, far_off, from_41_to_45]).odd_one_out() == far_off
  expect survey_of([from_40_to_44, far_off]).odd_one_out() is none
  expect survey_of([from_40_to_44, from_41_to_45, narrow_miss]).odd_one_out() is none
  expect survey_of([from_40_to_44, from_41_to_45]).odd_one_out() is none
}

test "the odd one out is the one that leaving out each reading in turn would find" (
  picks: [u8; 8],
) {
  choices = [
    from_40_to_44,
    from_41_to_45,
    heard(26, 66, :a, 0),
    heard(10, 66, :a, 0),
    heard(60, 100, :a, 0),
    heard(50, 51, :a, 0),
    heard(40, 45, :a, 500),
  ]
  for size in 0..=picks.size {
    all = picks[..size].map(pick => choices[Int(pick) % choices.size])
    var suspects = List<Measurement>()
    for i in 0..size {
      if verdict_on(all[..i] + all[i + 1..]).stretch() is not none { suspects.push(all[i]) }
    }

    has_one = verdict_on(all) is :no_shared_stretch and suspects.size == 1
    expect survey_of(all).odd_one_out() == if has_one { suspects[0] } else { none }
  }
}
