// Rational numbers for claims to use. None of this is ever run.
part proofs/ratios

// A Ratio is always in lowest terms, so two that have the same value are `==`.
pub spec type Ratio { pub readonly top: Int, pub readonly bottom: Int }
  claim @bottom > 0 and lowest_terms(@top, @bottom) == Terms { top: @top, bottom: @bottom }

spec data Terms { top: Int, bottom: Int }

// This is Euclid's algorithm.
spec fn lowest_terms(top: Int, bottom: Int) -> Terms {
  opaque

  decreases max(bottom, 0)
  claim if bottom > 0 {
    result.bottom > 0 and result.top * bottom == top * result.bottom
  }

  if bottom <= 0 { return Terms { top: 0, bottom: 1 } }
  whole = top.floor_div(bottom)
  rest = top - whole * bottom
  if rest == 0 { return Terms { top: whole, bottom: 1 } }
  inverse = lowest_terms(bottom, rest)
  Terms { top: whole * inverse.top + inverse.bottom, bottom: inverse.top }
}

proof fn lowest_terms_are_unique(a: Int, b: Int, c: Int, d: Int) {
  require b > 0, d > 0, a * d == c * b
  decreases b
  claim lowest_terms(a, b) == lowest_terms(c, d)

  whole = a.floor_div(b)
  prove 0 <= c - whole * d < d
  prove c.floor_div(d) == whole
  if a != whole * b { lowest_terms_are_unique(b, a - whole * b, d, c - whole * d) }
}

pub spec fn of(top: Int, bottom: Int) -> Ratio {
  opaque

  require bottom > 0

  terms = lowest_terms(top, bottom)
  proof lowest_terms_are_unique(terms.top, terms.bottom, top, bottom)
  Ratio { top: terms.top, bottom: terms.bottom }
}

pub spec fn zero() -> Ratio { of(0, 1) }
pub spec fn one() -> Ratio { of(1, 1) }

pub spec fn Ratio.plus(self, other: Ratio) -> Ratio {
  opaque
  of(@top * other.bottom + other.top * @bottom, @bottom * other.bottom)
}

pub spec fn Ratio.times(self, other: Ratio) -> Ratio {
  opaque
  of(@top * other.top, @bottom * other.bottom)
}

// One minus this number.
pub spec fn Ratio.complement(self) -> Ratio {
  opaque
  of(@bottom - @top, @bottom)
}

pub spec fn Ratio.power(self, exponent: Int) -> Ratio {
  if exponent <= 0 { one() } else { @times(@power(exponent - 1)) }
}

// 1 + x + x^2 + … + x^last, where x is this number.
pub spec fn Ratio.sum_of_powers(self, last: Int) -> Ratio {
  if last <= 0 { one() } else { one().plus(@times(@sum_of_powers(last - 1))) }
}

pub spec fn Ratio.at_most(self, other: Ratio) -> Bool {
  opaque
  @top * other.bottom <= other.top * @bottom
}

pub spec fn Ratio.below(self, other: Ratio) -> Bool { not other.at_most(self) }

// It's from zero up to `most`.
pub spec fn Ratio.up_to(self, most: Ratio) -> Bool { zero().at_most(self) and @at_most(most) }

pub spec fn Ratio.is_chance(self) -> Bool { zero().at_most(self) and @at_most(one()) }

// The two differ by at most 10^-18.
pub spec fn Ratio.is_near(self, other: Ratio) -> Bool {
  opaque
  error = of(1, 1_000_000_000_000_000_000)
  @at_most(other.plus(error)) and other.at_most(@plus(error))
}
