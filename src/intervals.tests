type Top = Int where 0 <= it <= 1000
type Bottom = Int where 1 <= it <= 1000
type Exponent = Int where 0 <= it <= 300

// It holds the number, and is within one part in 10^17 of it.
fn expect_near(interval: Interval, exact: Fraction) {
  whole = Nat.from_u64(1).shl(interval.shift)
  low = interval.low.mul(exact.denominator)
  high = interval.high.mul(exact.denominator)
  expect low.compare(exact.numerator.mul(whole)) <= 0 <= high.compare(exact.numerator.mul(whole))
  width = high.checked_sub(low) else panic("the bounds are in order")
  expect width.mul(Nat.from_u64(10).pow(17)).compare(low) <= 0
}

test "sums and products are close, whatever their size" (
  a: Top,
  b: Bottom,
  m: Exponent,
  n: Exponent,
) {
  x = Fraction(a, b).pow(m)
  y = Fraction(2, 7).pow(n)
  expect_near(Interval(x, 64).add(Interval(y, 64)), x.add(y))
  expect_near(Interval(x, 64).mul(Interval(y, 64)), x.mul(y))
  expect_near(Interval(y.mul(Fraction(1, 3)), 64).complement(), y.mul(Fraction(1, 3)).complement())
}

test "zero is exact, and is below any other number" {
  zero = Interval(fraction.zero(), 64)
  tiny = Interval(Fraction(1, 3).pow(5_000), 64)
  expect zero.mul(tiny).is_surely_at_most(zero) and not zero.is_surely_below(zero)
  expect zero.is_surely_below(tiny) and not tiny.is_surely_at_most(zero)
}

test "it takes more bits to tell closer numbers apart" {
  third = Fraction(1, 3)
  more = third.add(third.pow(60))
  expect not Interval(third, 64).is_surely_at_most(Interval(more, 64))
  expect Interval(third, 128).is_surely_below(Interval(more, 128))
}
