// Short bounds on a number that's never negative. They keep a count of significant bits, so a sum
// or a product is known just as closely whether it's huge or tiny.
import big { Nat }
import ./fraction { Fraction }
import ./ratios { Ratio }

part proofs/intervals

// The number is from low / 2^shift to high / 2^shift. What's worked out from it keeps `bits` bits.
pub type Interval { low: Nat, high: Nat, shift: Size, bits: Size, exact: ProofOnly<Ratio> }
  claim scaled(@low, @shift).up_to(@exact) and @exact.up_to(scaled(@high, @shift))

spec fn scaled(units: Nat, shift: Int) -> Ratio { ratios.of(units.value(), big.power(2, shift)) }

// The number itself, which only claims can see.
pub spec fn Interval.value(self) -> Ratio {
  claim ratios.zero().at_most(result)

  @exact
}

pub fn Interval.new(number: Fraction, bits: Size) -> Interval {
  claim result.value() == number.value()

  shift = max(bits + number.denominator.bit_length() - number.numerator.bit_length(), 0)
  division =
    number.numerator.shl(shift).div_rem(number.denominator) else panic("a denominator isn't zero")
  low = division.quotient
  high = if division.remainder.is_zero() { low } else { low.add(Nat.from_u64(1)) }

  // Without this, the proof needs a long search.
  proof scaled_quotient(number, shift, low, high)
  Interval { low, high, shift, bits, exact: proof_only(number.value()) }
}

pub fn Interval.add(self, other: Interval) -> Interval {
  claim result.value() == @value().plus(other.value())

  shift = max(@shift, other.shift)
  own = @with_shift(shift)
  others = other.with_shift(shift)
  low = own.low.add(others.low)
  high = own.high.add(others.high)
  proof {
    scaled_sum(own.low, others.low, low, shift)
    scaled_sum(own.high, others.high, high, shift)
    ratios.bounds_add(scaled(own.low, shift), @exact, scaled(others.low, shift), other.exact)
    ratios.bounds_add(@exact, scaled(own.high, shift), other.exact, scaled(others.high, shift))
  }

  Interval {
    low,
    high,
    shift,
    bits: @bits,
    exact: proof_only(@exact.plus(other.exact)),
  }.shortened()
}

pub fn Interval.mul(self, other: Interval) -> Interval {
  claim result.value() == @value().times(other.value())

  shift = @shift + other.shift
  low = @low.mul(other.low)
  high = @high.mul(other.high)
  proof {
    scaled_product(@low, @shift, other.low, other.shift, low)
    scaled_product(@high, @shift, other.high, other.shift, high)
    ratios.bounds_multiply(
      scaled(@low, @shift),
      @exact,
      scaled(other.low, other.shift),
      other.exact,
    )

    // The upper bound follows in the same way.
    ratios.bounds_multiply(
      @exact,
      scaled(@high, @shift),
      other.exact,
      scaled(other.high, other.shift),
    )
  }

  Interval {
    low,
    high,
    shift,
    bits: @bits,
    exact: proof_only(@exact.times(other.exact)),
  }.shortened()
}

// One minus a chance. The nearer that is to one, the fewer of the result's bits are known.
pub fn Interval.complement(self) -> Interval {
  proved require @value().is_chance()
  claim result.value() == @value().complement()

  whole = Nat.from_u64(1).shl(@shift)
  low = whole.checked_sub(@high) else Nat.zero()
  high = whole.checked_sub(@low) else panic("a chance is at most one")
  proof {
    ratios.complement_of_chance(@exact)
    ratios.complement_fraction(@low.value(), whole.value())
    ratios.complement_reverses_order(scaled(@low, @shift), @exact)

    // The old upper bound gives the new lower one.
    ratios.complement_fraction(@high.value(), whole.value())

    // That reverses its order too.
    ratios.complement_reverses_order(@exact, scaled(@high, @shift))
    ratios.compare_fractions(0, 1, low.value(), whole.value())
    ratios.equal_fractions(0, 1, 0, whole.value())
  }

  Interval {
    low,
    high,
    shift: @shift,
    bits: @bits,
    exact: proof_only(@exact.complement()),
  }.shortened()
}

// These two return false if the bounds can't tell.

pub fn Interval.is_surely_below(self, other: Interval) -> Bool {
  claim if result { @value().below(other.value()) }

  @high_against_low(other) < 0
}

pub fn Interval.is_surely_at_most(self, other: Interval) -> Bool {
  claim if result { @value().at_most(other.value()) }

  @high_against_low(other) <= 0
}

fn Interval.high_against_low(self, other: Interval) -> Int {
  claim if result <= 0 { @value().at_most(other.value()) }
  claim if result < 0 { @value().below(other.value()) }

  shift = max(@shift, other.shift)
  high = @with_shift(shift).high
  low = other.with_shift(shift).low
  proof {
    ratios.compare_fractions(high.value(), big.power(2, shift), low.value(), big.power(2, shift))
    ratios.compare_fractions(low.value(), big.power(2, shift), high.value(), big.power(2, shift))
    ratios.chain(@exact, scaled(high, shift), scaled(low, shift))
    ratios.chain(@exact, scaled(low, shift), other.exact)
    ratios.chain(scaled(low, shift), other.exact, @exact)
    ratios.chain(scaled(low, shift), @exact, scaled(high, shift))
  }

  high.compare(low)
}

// The same bounds, in smaller units.
fn Interval.with_shift(self, shift: Size) -> Interval {
  proved require shift >= @shift
  claim result.shift == shift and result.value() == @value()

  low = @low.shl(shift - @shift)
  high = @high.shl(shift - @shift)
  proof {
    shifts_add(@shift, shift - @shift)
    ratios.equal_fractions(@low.value(), big.power(2, @shift), low.value(), big.power(2, shift))
    ratios.equal_fractions(@high.value(), big.power(2, @shift), high.value(), big.power(2, shift))
  }

  Interval { low, high, shift, bits: @bits, exact: @exact }
}

// Drops the bits that aren't kept, which moves both bounds outward.
fn Interval.shortened(take self) -> Interval {
  claim result.value() == (old self).value()

  dropped = min(@high.bit_length() - @bits, @shift)
  if dropped <= 0 { return self }
  shift = @shift - dropped
  low = @low.shr(dropped)
  high = @high.shr(dropped).add(Nat.from_u64(1))
  proof {
    scaled_down(@low, low, shift, dropped)
    scaled_up(@high, high, shift, dropped)
    ratios.chain(scaled(low, shift), scaled(@low, @shift), @exact)
  }

  Interval { low, high, shift, bits: @bits, exact: @exact }
}
