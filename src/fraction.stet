// Exact fractions that are never negative.
import big { Nat }
import ./ratios { Ratio }

// Arithmetic doesn't reduce a fraction, since that costs far more than the arithmetic does. So
// compare two of them with `compare`, and not with `==`.
pub type Fraction { pub readonly numerator: Nat, pub readonly denominator: Nat }
  claim @denominator.value() > 0

// The numerator and the denominator as numbers that claims can use.
pub spec fn Fraction.top(self) -> Int { @numerator.value() }
pub spec fn Fraction.bottom(self) -> Int { @denominator.value() }

// The number that the fraction stands for, however it's written.
pub spec fn Fraction.value(self) -> Ratio {
  claim ratios.zero().at_most(result) by { ratios.compare_fractions(0, 1, @top(), @bottom()) }

  ratios.of(@top(), @bottom())
}

pub spec fn at_most(a: Fraction, b: Fraction) -> Bool {
  a.top() * b.bottom() <= b.top() * a.bottom()
}

pub spec fn total_one(a: Fraction, b: Fraction) -> Bool {
  a.top() * b.bottom() + b.top() * a.bottom() == a.bottom() * b.bottom()
}

pub fn Fraction.new(numerator: Int, denominator: Int) -> Fraction {
  require numerator >= 0, denominator > 0
  claim result.top() * denominator == numerator * result.bottom()
  claim result.value() == ratios.of(numerator, denominator) by {
    ratios.equal_fractions(result.top(), result.bottom(), numerator, denominator)
  }

  common = numerator.gcd(denominator)
  Fraction {
    numerator: Nat.from_u64(u64(numerator / common)),
    denominator: Nat.from_u64(u64(denominator / common)),
  }
}

pub fn Fraction.of_wide(numerator: i128, denominator: Int) -> Fraction {
  require numerator >= 0, denominator > 0
  claim result.value() == ratios.of(numerator, denominator)

  Fraction {
    numerator: big.Integer.from_i128(numerator).magnitude,
    denominator: Nat.from_u64(u64(denominator)),
  }
}

pub fn zero() -> Fraction { Fraction(0, 1) }
pub fn one() -> Fraction { Fraction(1, 1) }

pub fn Fraction.is_zero(self) -> Bool {
  claim result == (@value() == ratios.zero())

  @numerator.is_zero()
}

pub fn Fraction.is_one(self) -> Bool { @numerator == @denominator }

// Returns -1, 0 or 1, as this is less than, equal to or greater than `other`.
pub fn Fraction.compare(self, other: Fraction) -> Int {
  claim (result <= 0) == at_most(self, other)
  claim (result >= 0) == at_most(other, self)
  claim (result <= 0) == @value().at_most(other.value())
  claim (result >= 0) == other.value().at_most(@value())

  proof ratios.compare_fractions(@top(), @bottom(), other.top(), other.bottom())
  proof ratios.compare_fractions(other.top(), other.bottom(), @top(), @bottom())
  @numerator.mul(other.denominator).compare(other.numerator.mul(@denominator))
}

// It makes no difference to a comparison how its two fractions are written.
pub proof fn compares_as(x: Fraction, a: Int, b: Int, y: Fraction, c: Int, d: Int) {
  require b > 0, d > 0, x.top() * b == a * x.bottom(), y.top() * d == c * y.bottom()
  claim at_most(x, y) == (a * d <= c * b)
}

pub fn Fraction.add(self, other: Fraction) -> Fraction {
  claim result.value() == @value().plus(other.value())

  proof ratios.add_fractions(@top(), @bottom(), other.top(), other.bottom())
  Fraction {
    numerator: @numerator.mul(other.denominator).add(other.numerator.mul(@denominator)),
    denominator: @denominator.mul(other.denominator),
  }
}

// Returns none if the other is larger.
pub fn Fraction.checked_sub(self, other: Fraction) -> Fraction? {
  claim (result is not none) == other.value().at_most(@value())
  claim if result is some(rest) { other.value().plus(rest.value()) == @value() }

  proof ratios.compare_fractions(other.top(), other.bottom(), @top(), @bottom())
  rest = Fraction {
    numerator: try @numerator.mul(other.denominator).checked_sub(other.numerator.mul(@denominator)),
    denominator: @denominator.mul(other.denominator),
  }

  proof ratios.add_fractions(other.top(), other.bottom(), rest.top(), rest.bottom())
  proof ratios.equal_fractions(
    other.top() * rest.bottom() + rest.top() * other.bottom(),
    other.bottom() * rest.bottom(),
    @top(),
    @bottom(),
  )
  rest
}

pub fn Fraction.mul(self, other: Fraction) -> Fraction {
  claim result.value() == @value().times(other.value())

  proof ratios.multiply_fractions(@top(), @bottom(), other.top(), other.bottom())
  Fraction {
    numerator: @numerator.mul(other.numerator),
    denominator: @denominator.mul(other.denominator),
  }
}

pub fn Fraction.div(self, divisor: Fraction) -> Fraction {
  claim result.value().times(divisor.value()) == @value() by {
    ratios.multiply_fractions(result.top(), result.bottom(), divisor.top(), divisor.bottom())
    ratios.equal_fractions(
      result.top() * divisor.top(),
      result.bottom() * divisor.bottom(),
      @top(),
      @bottom(),
    )
  }

  if divisor.is_zero() { panic("a divisor isn't zero") }
  Fraction {
    numerator: @numerator.mul(divisor.denominator),
    denominator: @denominator.mul(divisor.numerator),
  }
}

pub fn Fraction.pow(self, exponent: Size) -> Fraction {
  claim result.top() == @top().power(exponent) and result.bottom() == @bottom().power(exponent)
  claim result.value() == @value().power(exponent)

  proof ratios.power_of_fraction(@top(), @bottom(), exponent)

  // `big` has its own definition of a power, which these tie to the one that claims here use.
  proof powers_agree(@top(), exponent)
  proof powers_agree(@bottom(), exponent)
  Fraction { numerator: @numerator.pow(exponent), denominator: @denominator.pow(exponent) }
}

proof fn powers_agree(base: Int, exponent: Int) {
  require exponent >= 0
  claim big.power(base, exponent) == base.power(exponent)

  if exponent > 0 { powers_agree(base, exponent - 1) }
}

// Returns one minus this fraction, which has to be a chance.
pub fn Fraction.complement(self) -> Fraction {
  claim result.top() == @bottom() - @top() and result.bottom() == @bottom()
  claim total_one(self, result)
  claim result.value() == @value().complement()

  proof ratios.complement_fraction(@top(), @bottom())
  rest = @denominator.checked_sub(@numerator) else panic("a chance is at most one")
  Fraction { numerator: rest, denominator: @denominator }
}

// Returns 1 + x + x^2 + … + x^last, where x is this fraction.
pub fn Fraction.sum_of_powers(self, last: Size) -> Fraction {
  claim result.value() == @value().sum_of_powers(last)

  var sum = one()
  for done in 0..last {
    invariant sum.value() == @value().sum_of_powers(done)

    sum = one().add(@mul(sum))
  }

  sum
}

// Returns a small fraction that rounds as this one does, to any number of places below 18. It
// keeps 18 places, and adds half of the last one to stand for any that follow.
pub fn Fraction.shortened(self) -> Fraction {
  claim result.value().is_near(@value()) by {
    ratios.near_fractions(result.top(), result.bottom(), @top(), @bottom())
  }

  scale = Nat.from_u64(1_000_000_000_000_000_000)
  division = @numerator.mul(scale).div_rem(@denominator) else panic("a denominator isn't zero")
  half = Nat.from_u64(if division.remainder.is_zero() { 0 } else { 1 })
  Fraction { numerator: division.quotient.shl(1).add(half), denominator: scale.shl(1) }
}

// Writes the fraction in lowest terms, as in 3/4, or 2 if it's whole.
pub fn Fraction.exact_text(self) -> Text {
  common = @numerator.gcd(@denominator)
  numerator = divide_exactly(@numerator, common)
  denominator = divide_exactly(@denominator, common)
  if denominator == Nat.from_u64(1) { "{numerator}" } else { "{numerator}/{denominator}" }
}

fn divide_exactly(number: Nat, factor: Nat) -> Nat {
  division = number.div_rem(factor) else panic("a denominator's factor isn't zero")
  if not division.remainder.is_zero() { panic("a common factor leaves no remainder") }
  division.quotient
}
