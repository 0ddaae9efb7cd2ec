// The proofs hold for whatever these types allow, so only these would notice if a limit moved.
import ./examples { plastic, repair }

test "a pipe is from a centimeter to 10,000 m long" {
  expect Length.of(each(0.01, 10_000)) is not none
  expect Length.of(each(0, 10_000.01)) is none
}

test "a position is from 0 to 10,000 m" {
  expect Position.of(each(0, 10_000)) is not none
  expect Position.of(each(-0.01, 10_000.01)) is none
}

test "a sound speed is from 50 to 6,000 m/s" {
  expect Speed.of(each(50, 6_000)) is not none
  expect Speed.of(each(49, 6_001)) is none
}

test "sections may touch, but not overlap, in whatever order they come" {
  expect Sections.of([repair, plastic(66, 70), plastic(50, 60)]) is not none
  other = each(plastic(65.99, 70), plastic(50, 60.01), plastic(61, 62), plastic(50, 70), repair)
  expect Sections.of([repair, plastic(100, 110), other]) is none
  expect Sections.of([repair, Section { ..plastic(100, 110), id: repair.id }]) is none
}

test "a pipe has up to 10 sections" {
  eleven = List.filled_by(11, i => plastic(Meters.units(i), Meters.units(i + 1)))
  expect Sections.of(eleven[..10]) is not none and Sections.of(eleven) is none
}
