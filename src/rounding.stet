// Rounds exact fractions for people to read. Nothing is decided on what this returns.
import big { Nat }
import ./builds { Rate, Seconds }
import ./fraction { Fraction }

// Returns the nearest whole number to `value` times `scale`. A tie goes to the even one, which is
// what keeps two chances that total one doing so after they're rounded.
fn scaled(value: Fraction, scale: Nat) -> Nat {
  claim big.is_rounded_quotient(
    result.value(),
    value.top() * scale.value(),
    value.bottom(),
    :half_even,
  )

  nearest = value.numerator.mul(scale)
      .to_integer()
      .div_rounded(value.denominator.to_integer(), :half_even)
    else panic("a denominator isn't zero")
  nearest.magnitude
}

// Rounded to the same places, a chance and its complement still total one.
pub proof fn rounding_keeps_the_total(a: Fraction, b: Fraction, scale: Nat) {
  require fraction.total_one(a, b), a.bottom() == b.bottom(), scale.value() % 2 == 0
  claim scaled(a, scale).value() + scaled(b, scale).value() == scale.value()

  prove b.top() == a.bottom() - a.top()

  errors_cancel(
    scaled(a, scale).value(),
    scaled(b, scale).value(),
    a.top(),
    a.bottom(),
    scale.value(),
  )
}

proof fn errors_cancel(a: Int, b: Int, top: Int, bottom: Int, scale: Int) {
  require 0 <= top <= bottom, bottom > 0, scale >= 0, scale % 2 == 0
  require big.is_rounded_quotient(a, top * scale, bottom, :half_even)
  require big.is_rounded_quotient(b, (bottom - top) * scale, bottom, :half_even)
  claim a + b == scale
}

pub fn decimal(value: Fraction, places: Size) -> Text {
  require places >= 1

  digits = scaled(value, Nat.from_u64(10).pow(places)).decimal().pad_start(places + 1, '0')
  "{digits[..digits.size - places]}.{digits[digits.size - places..]}"
}

// Only an impossible event is shown as 0%, and only a certain one as 100%.
pub fn percent(chance: Fraction) -> Text {
  if chance.is_zero() { return "0%" }
  if chance.is_one() { return "100%" }
  match decimal(chance.mul(Fraction(100, 1)), 4)[..] {
    "0.0000" => "<0.0001%"
    "100.0000" => ">99.9999%"
    digits => "{digits}%"
  }
}

pub fn seconds(time: Fraction) -> Text { "{decimal(time, 3)} s" }

// A limit is written like the figures above, but with any further places that it has. A figure can
// be over a limit without being over what that rounds to.
pub fn unrounded_percent(limit: Rate) -> Text {
  "{in_full(builds.exact_rate(limit).mul(Fraction(100, 1)), least_places: 4)}%"
}

pub fn unrounded_seconds(limit: Seconds) -> Text {
  "{in_full(builds.exact_seconds(limit), least_places: 3)} s"
}

// No Decimal has more than 18 places.
fn in_full(value: Fraction, least_places: Size) -> Text {
  digits = decimal(value, 18).without_trailing_zeros()
  (whole, places) = digits.cut('.')
  "{whole}.{(places else "").pad_end(least_places, '0')}"
}
