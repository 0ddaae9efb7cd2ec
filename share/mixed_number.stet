// Exact sums of fractions. A time is a length over a speed, and rounding each section's could move
// a center by a centimeter, which can decide a dig.
import ./pipe { Speed }

// `whole + top / bottom`, so `whole` is the number rounded down. There's room for ten fractions
// that aren't whole, one for each section, since twice 6,000 to the tenth fits in an i128.
pub data MixedNumber { whole: Int = 0, top: i128 = 0, bottom: i128 = 1 } where 0 <= top < bottom

// Adds `amount / speed`.
pub fn MixedNumber.plus(self, amount: Int, speed: Speed) -> MixedNumber {
  claim result.is_sum_of(self, amount, speed)

  (whole, rest) = (@whole + amount.floor_div(speed), amount.floor_mod(speed))
  if rest == 0 { return MixedNumber { ..self, whole } }
  (top, bottom) = (@top * i128(speed) + i128(rest) * @bottom, @bottom * i128(speed))
  if top < bottom { return MixedNumber { whole, top, bottom } }
  MixedNumber { whole: whole + 1, top: top - bottom, bottom }
}

// ## For proofs

spec fn MixedNumber.improper(self) -> Int { @whole * @bottom + @top }

pub spec fn MixedNumber.is_fraction(self, top: Int, bottom: Int) -> Bool {
  opaque
  @improper() * bottom == top * @bottom
}

pub spec fn MixedNumber.is_sum_of(self, was: MixedNumber, amount: Int, speed: Speed) -> Bool {
  opaque
  @is_fraction(was.improper() * speed + amount * was.bottom, was.bottom * speed)
}

// Adding a fraction, when both are written over a `common` bottom.
pub proof fn adds_up(
  was: MixedNumber,
  now: MixedNumber,
  top: Int,
  common: Int,
  amount: Int,
  speed: Speed,
  times: Int,
) {
  require was.is_fraction(top, common) and common == speed * times
  require now.is_sum_of(was, amount, speed)
  claim now.is_fraction(top + amount * times, common)

  cross_multiply(was.improper(), was.bottom, now.improper(), now.bottom, top, amount, speed, times)
}

proof fn cross_multiply(
  a: Int,
  b: Int,
  c: Int,
  d: Int,
  top: Int,
  amount: Int,
  speed: Int,
  times: Int,
) {
  require b > 0
    and a * (speed * times) == top * b
    and c * (b * speed) == (a * speed + amount * b) * d
  claim c * (speed * times) == (top + amount * times) * d
}

pub proof fn rounds_down(number: MixedNumber, top: Int, bottom: Int, factor: Int) {
  require factor > 0 and bottom > 0 and number.is_fraction(factor * top, factor * bottom)
  claim number.whole * bottom <= top < (number.whole + 1) * bottom
}
