// The proofs hold for whatever these types allow, so only these would notice if a limit moved.

test "a pipe is from a centimeter to 10,000 m long" {
  expect Length.of(each(0.01, 10_000)) is not none
  expect Length.of(each(0, 10_000.01)) is none
}

test "a position is from 0 to 10,000 m" {
  expect Position.of(each(0, 10_000)) is not none
  expect Position.of(each(-0.01, 10_000.01)) is none
}

test "a sound speed is from 50 to 6,000 m/s" {
  expect Speed.of(each(50, 6_000)) is not none
  expect Speed.of(each(49, 6_001)) is none
}
