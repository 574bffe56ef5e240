// The laws that rational numbers obey.
part of ratios

// The school rules for fractions, which needn't be in lowest terms.

proof fn terms_of(a: Int, b: Int) {
  require b > 0
  claim of(a, b).top * b == a * of(a, b).bottom
}

proof fn own_terms(x: Ratio) { claim x == of(x.top, x.bottom) }

pub proof fn equal_fractions(a: Int, b: Int, c: Int, d: Int) {
  require b > 0, d > 0
  claim (of(a, b) == of(c, d)) == (a * d == c * b)

  if a * d == c * b { lowest_terms_are_unique(a, b, c, d) }
}

pub proof fn add_fractions(a: Int, b: Int, c: Int, d: Int) {
  require b > 0, d > 0
  claim of(a, b).plus(of(c, d)) == of(a * d + c * b, b * d)

  x = of(a, b)
  y = of(c, d)
  equal_fractions(x.top * y.bottom + y.top * x.bottom, x.bottom * y.bottom, a * d + c * b, b * d)
}

pub proof fn multiply_fractions(a: Int, b: Int, c: Int, d: Int) {
  require b > 0, d > 0
  claim of(a, b).times(of(c, d)) == of(a * c, b * d)

  x = of(a, b)
  y = of(c, d)
  equal_fractions(x.top * y.top, x.bottom * y.bottom, a * c, b * d)
}

pub proof fn complement_fraction(a: Int, b: Int) {
  require b > 0
  claim of(a, b).complement() == of(b - a, b)

  x = of(a, b)
  equal_fractions(x.bottom - x.top, x.bottom, b - a, b)
}

pub proof fn power_of_fraction(a: Int, b: Int, exponent: Int) {
  require b > 0, exponent >= 0
  claim of(a, b).power(exponent) == of(a.power(exponent), b.power(exponent))

  if exponent > 0 {
    power_of_fraction(a, b, exponent - 1)
    multiply_fractions(a, b, a.power(exponent - 1), b.power(exponent - 1))
  }
}

pub proof fn compare_fractions(a: Int, b: Int, c: Int, d: Int) {
  require b > 0, d > 0
  claim of(a, b).at_most(of(c, d)) == (a * d <= c * b)

  terms_of(a, b)
}

pub proof fn near_fractions(a: Int, b: Int, c: Int, d: Int) {
  spec scale = 1_000_000_000_000_000_000

  require b > 0, d > 0, -(b * d) <= (a * d - c * b) * scale <= b * d

  claim of(a, b).is_near(of(c, d))

  add_fractions(a, b, 1, scale)
  compare_fractions(a, b, c * scale + d, d * scale)
  compare_fractions(c, d, a * scale + b, b * scale)
}

// The laws of algebra. Each is proved by writing its numbers as fractions.

pub proof fn sums_commute(x: Ratio, y: Ratio) { claim x.plus(y) == y.plus(x) }

pub proof fn products_commute(x: Ratio, y: Ratio) { claim x.times(y) == y.times(x) }

pub proof fn sums_regroup(x: Ratio, y: Ratio, z: Ratio) {
  claim x.plus(y).plus(z) == x.plus(y.plus(z))

  own_terms(x)
  add_fractions(x.top * y.bottom + y.top * x.bottom, x.bottom * y.bottom, z.top, z.bottom)
  add_fractions(x.top, x.bottom, y.top * z.bottom + z.top * y.bottom, y.bottom * z.bottom)
}

pub proof fn terms_swap(x: Ratio, y: Ratio, z: Ratio) {
  claim x.plus(y).plus(z) == x.plus(z).plus(y)

  sums_regroup(x, y, z)
  sums_regroup(x, z, y)
}

pub proof fn products_regroup(x: Ratio, y: Ratio, z: Ratio) {
  claim x.times(y).times(z) == x.times(y.times(z))

  own_terms(x)
  multiply_fractions(x.top * y.top, x.bottom * y.bottom, z.top, z.bottom)
  multiply_fractions(x.top, x.bottom, y.top * z.top, y.bottom * z.bottom)
}

pub proof fn factors_swap(x: Ratio, y: Ratio, z: Ratio) {
  claim x.times(y.times(z)) == y.times(x.times(z))

  products_regroup(x, y, z)
  products_regroup(y, x, z)
}

pub proof fn distributes(x: Ratio, y: Ratio, z: Ratio) {
  claim x.times(y.plus(z)) == x.times(y).plus(x.times(z))

  own_terms(x)
  top = y.top * z.bottom + z.top * y.bottom
  bottom = y.bottom * z.bottom
  multiply_fractions(x.top, x.bottom, top, bottom)
  add_fractions(x.top * y.top, x.bottom * y.bottom, x.top * z.top, x.bottom * z.bottom)
  equal_fractions(
    x.top * top,
    x.bottom * bottom,
    x.top * y.top * (x.bottom * z.bottom) + x.top * z.top * (x.bottom * y.bottom),
    x.bottom * y.bottom * (x.bottom * z.bottom),
  )
}

pub proof fn zero_and_one(x: Ratio) {
  claim x.plus(zero()) == x and zero().plus(x) == x
  claim x.times(one()) == x and one().times(x) == x
  claim x.times(zero()) == zero() and zero().times(x) == zero()

  own_terms(x)
  add_fractions(x.top, x.bottom, 0, 1)
  multiply_fractions(x.top, x.bottom, 1, 1)
  multiply_fractions(x.top, x.bottom, 0, 1)
  equal_fractions(0, x.bottom, 0, 1)
}

pub proof fn complements(x: Ratio) {
  claim x.plus(x.complement()) == one() and x.complement().complement() == x
  claim zero().complement() == one() and one().complement() == zero()

  own_terms(x)
  complement_fraction(x.top, x.bottom)
  add_fractions(x.top, x.bottom, x.bottom - x.top, x.bottom)
  equal_fractions(x.top * x.bottom + (x.bottom - x.top) * x.bottom, x.bottom * x.bottom, 1, 1)
}

// 1 - xy is (1 - x) + x(1 - y).
pub proof fn complement_of_product(x: Ratio, y: Ratio) {
  claim x.times(y).complement() == x.complement().plus(x.times(y.complement()))

  own_terms(x)
  complement_fraction(x.top * y.top, x.bottom * y.bottom)
  multiply_fractions(x.top, x.bottom, y.bottom - y.top, y.bottom)
  add_fractions(x.bottom - x.top, x.bottom, x.top * (y.bottom - y.top), x.bottom * y.bottom)
  equal_fractions(
    x.bottom * y.bottom - x.top * y.top,
    x.bottom * y.bottom,
    (x.bottom - x.top) * (x.bottom * y.bottom) + x.top * (y.bottom - y.top) * x.bottom,
    x.bottom * (x.bottom * y.bottom),
  )
}

// 1 - x is 1 - (x + y), plus y.
pub proof fn complement_of_sum(x: Ratio, y: Ratio) {
  claim x.plus(y).complement().plus(y) == x.complement()

  rest = x.plus(y).complement()
  complements(x)
  complements(x.plus(y))
  sums_regroup(x, y, rest)
  adding_keeps_order(rest.plus(y), x.complement(), x)
  adding_keeps_order(x.complement(), rest.plus(y), x)
  ordered(rest.plus(y), x.complement())
}

// (a + b)(c + d) is ac + (ad + b(c + d)).
pub proof fn product_of_sums(a: Ratio, b: Ratio, c: Ratio, d: Ratio) {
  claim a.plus(b).times(c.plus(d)) == a.times(c).plus(a.times(d).plus(b.times(c.plus(d))))

  distributes(c.plus(d), a, b)
  distributes(a, c, d)
  sums_regroup(a.times(c), a.times(d), b.times(c.plus(d)))
}

// One factor goes up from x to x + up, and the other down from y + down to y.
pub proof fn one_grows_and_one_shrinks(x: Ratio, up: Ratio, y: Ratio, down: Ratio) {
  claim x.times(y.plus(down)).plus(up.times(y)) == x.plus(up).times(y).plus(x.times(down))

  distributes(x, y, down)
  distributes(y, x, up)
  terms_swap(x.times(y), x.times(down), up.times(y))
}

pub proof fn sum_of_powers_grows(x: Ratio, last: Int) {
  require last >= 0
  claim x.sum_of_powers(last + 1) == x.sum_of_powers(last).plus(x.power(last + 1))

  if last > 0 {
    sum_of_powers_grows(x, last - 1)
    distributes(x, x.sum_of_powers(last - 1), x.power(last))
    sums_regroup(one(), x.times(x.sum_of_powers(last - 1)), x.power(last + 1))
  }
}

// The laws of order.

pub proof fn ordered(x: Ratio, y: Ratio) {
  claim x.at_most(y) or y.at_most(x)
  claim (x.at_most(y) and y.at_most(x)) == (x == y)
  claim zero().below(one())

  equal_fractions(x.top, x.bottom, y.top, y.bottom)
}

pub proof fn chain(x: Ratio, y: Ratio, z: Ratio) {
  claim if x.at_most(y) and y.at_most(z) { x.at_most(z) }
}

pub proof fn complement_reverses_order(x: Ratio, y: Ratio) {
  claim x.at_most(y) == y.complement().at_most(x.complement())

  compare_fractions(y.bottom - y.top, y.bottom, x.bottom - x.top, x.bottom)
}

pub proof fn adding_keeps_order(x: Ratio, y: Ratio, term: Ratio) {
  claim term.plus(x).at_most(term.plus(y)) == x.at_most(y)

  compare_fractions(
    term.top * x.bottom + x.top * term.bottom,
    term.bottom * x.bottom,
    term.top * y.bottom + y.top * term.bottom,
    term.bottom * y.bottom,
  )
}

// A number doesn't fall if it goes up by as much as it goes down.
pub proof fn balance(before: Ratio, up: Ratio, after: Ratio, down: Ratio) {
  require before.plus(up) == after.plus(down)
  claim down.at_most(up) == before.at_most(after)

  adding_keeps_order(down, up, before)
  adding_keeps_order(before, after, down)
}

// And if it goes up by over `room` more than that, it ends over `room` higher.
pub proof fn balance_with(before: Ratio, up: Ratio, after: Ratio, down: Ratio, room: Ratio) {
  require before.plus(up) == after.plus(down), zero().at_most(room)
  claim if down.plus(room).below(up) { before.plus(room).below(after) and before.below(after) }

  adding_keeps_order(up, down.plus(room), before)
  sums_regroup(before, down, room)
  terms_swap(before, down, room)
  adding_keeps_order(after, before.plus(room), down)
  sums_commute(down, before.plus(room))
  sums_commute(down, after)
  zero_and_one(before)
}

pub proof fn multiplying_keeps_order(x: Ratio, y: Ratio, factor: Ratio) {
  require zero().at_most(factor)
  claim factor.times(x).at_most(factor.times(y)) == (factor == zero() or x.at_most(y))

  own_terms(factor)
  compare_fractions(0, 1, factor.top, factor.bottom)
  equal_fractions(0, 1, factor.top, factor.bottom)
  compare_fractions(
    factor.top * x.top,
    factor.bottom * x.bottom,
    factor.top * y.top,
    factor.bottom * y.bottom,
  )
}

pub proof fn bounds_add(x: Ratio, most_x: Ratio, y: Ratio, most_y: Ratio) {
  require x.up_to(most_x), y.up_to(most_y)
  claim x.plus(y).up_to(most_x.plus(most_y))

  zero_and_one(x)
  chain(zero(), x, x.plus(y))
  adding_keeps_order(y, most_y, x)
  adding_keeps_order(x, most_x, most_y)
}

pub proof fn bounds_multiply(x: Ratio, most_x: Ratio, y: Ratio, most_y: Ratio) {
  require x.up_to(most_x), y.up_to(most_y)
  claim x.times(y).up_to(most_x.times(most_y))

  multiplying_keeps_order(zero(), y, x)
  zero_and_one(x)
  multiplying_keeps_order(y, most_y, x)
  chain(zero(), y, most_y)
  multiplying_keeps_order(x, most_x, most_y)
}

pub proof fn sum_of_powers_keeps_order(x: Ratio, most: Ratio, last: Int) {
  require x.up_to(most)
  claim x.sum_of_powers(last).up_to(most.sum_of_powers(last))

  if last > 0 {
    sum_of_powers_keeps_order(x, most, last - 1)
    bounds_multiply(x, most, x.sum_of_powers(last - 1), most.sum_of_powers(last - 1))
    bounds_add(
      one(),
      one(),
      x.times(x.sum_of_powers(last - 1)),
      most.times(most.sum_of_powers(last - 1)),
    )
  }
}

pub proof fn complement_of_chance(x: Ratio) {
  require x.is_chance()
  claim x.complement().is_chance()
  claim (x.complement() == zero()) == (x == one()) and (x.complement() == one()) == (x == zero())

  complements(x)
}

pub proof fn product_of_chances(x: Ratio, y: Ratio) {
  require x.is_chance(), y.is_chance()
  claim x.times(y).is_chance()
  claim (x.times(y) == zero()) == (x == zero() or y == zero())
  claim (x.times(y) == one()) == (x == one() and y == one())

  zero_and_one(x)
  zero_and_one(y)
  multiplying_keeps_order(y, zero(), x)
  multiplying_keeps_order(y, one(), x)
  ordered(x, one())
}

pub proof fn power_of_chance(x: Ratio, exponent: Int) {
  require x.is_chance(), exponent >= 1
  claim x.power(exponent).is_chance()
  claim (x.power(exponent) == zero()) == (x == zero())
    and (x.power(exponent) == one()) == (x == one())

  if exponent == 1 {
    zero_and_one(x)
  } else {
    power_of_chance(x, exponent - 1)
    product_of_chances(x, x.power(exponent - 1))
  }
}

pub proof fn powers_keep_order(x: Ratio, y: Ratio, exponent: Int) {
  require x.is_chance(), y.is_chance(), x.below(y), exponent >= 1
  claim x.power(exponent).below(y.power(exponent))

  if exponent == 1 {
    zero_and_one(x)
    zero_and_one(y)
  } else {
    low = x.power(exponent - 1)
    high = y.power(exponent - 1)
    powers_keep_order(x, y, exponent - 1)
    power_of_chance(x, exponent - 1)
    bounds_multiply(x, y, low, low)
    multiplying_keeps_order(high, low, y)
    chain(y.times(high), x.times(low), y.times(low))
  }
}
