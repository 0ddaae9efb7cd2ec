// Exact sums of fractions. A time is a length over a speed, and rounding each section's could move
// a center by a centimeter, which can decide a dig.
import ./pipe { Speed }

// `whole + top / bottom`, so `whole` is the number rounded down. There's room for ten fractions
// that aren't whole, one for each section, since twice 6,000 to the tenth fits in an i128.
pub data MixedNumber { whole: Int = 0, top: i128 = 0, bottom: i128 = 1 } where 0 <= top < bottom

// Adds `amount / speed`.
pub fn MixedNumber.plus(self, amount: Int, speed: Speed) -> MixedNumber {
  (whole, rest) = (@whole + amount.floor_div(speed), amount.floor_mod(speed))
  if rest == 0 { return MixedNumber { ..self, whole } }
  (top, bottom) = (@top * i128(speed) + i128(rest) * @bottom, @bottom * i128(speed))
  if top < bottom { return MixedNumber { whole, top, bottom } }
  MixedNumber { whole: whole + 1, top: top - bottom, bottom }
}
