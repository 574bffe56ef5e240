// What arithmetic on an interval's units does to the numbers that they stand for.
part of intervals

proof fn shifts_add(a: Int, b: Int) {
  require a >= 0, b >= 0
  claim big.power(2, a + b) == big.power(2, a) * big.power(2, b)

  if a > 0 { shifts_add(a - 1, b) }
}

proof fn scaled_sum(a: Nat, b: Nat, sum: Nat, shift: Int) {
  require sum.value() == a.value() + b.value()
  claim scaled(sum, shift) == scaled(a, shift).plus(scaled(b, shift))

  whole = big.power(2, shift)
  ratios.add_fractions(a.value(), whole, b.value(), whole)
  ratios.equal_fractions(a.value() * whole + b.value() * whole, whole * whole, sum.value(), whole)
}

proof fn scaled_product(a: Nat, a_shift: Size, b: Nat, b_shift: Size, product: Nat) {
  require product.value() == a.value() * b.value()
  claim scaled(product, a_shift + b_shift) == scaled(a, a_shift).times(scaled(b, b_shift))

  shifts_add(a_shift, b_shift)
  ratios.multiply_fractions(a.value(), big.power(2, a_shift), b.value(), big.power(2, b_shift))
}

proof fn scaled_down(units: Nat, fewer: Nat, shift: Size, dropped: Size) {
  require fewer.value() == units.value() / big.power(2, dropped)
  claim scaled(fewer, shift).up_to(scaled(units, shift + dropped))

  shifts_add(shift, dropped)
  ratios.compare_fractions(0, 1, fewer.value(), big.power(2, shift))
  ratios.compare_fractions(
    fewer.value(),
    big.power(2, shift),
    units.value(),
    big.power(2, shift + dropped),
  )
}

proof fn scaled_up(units: Nat, fewer: Nat, shift: Size, dropped: Size) {
  require fewer.value() == units.value() / big.power(2, dropped) + 1
  claim scaled(units, shift + dropped).at_most(scaled(fewer, shift))

  shifts_add(shift, dropped)
  prove units.value() <= fewer.value() * big.power(2, dropped)
  ratios.compare_fractions(
    units.value(),
    big.power(2, shift + dropped),
    fewer.value(),
    big.power(2, shift),
  )
}

proof fn scaled_quotient(number: Fraction, shift: Size, low: Nat, high: Nat) {
  spec whole = big.power(2, shift)
  spec units = number.top() * whole

  require low.value() == units / number.bottom()
  require high.value() == low.value() + if units % number.bottom() == 0 { 0 } else { 1 }

  claim scaled(low, shift).up_to(number.value()) and number.value().up_to(scaled(high, shift))

  ratios.compare_fractions(0, 1, low.value(), whole)
  ratios.compare_fractions(low.value(), whole, number.top(), number.bottom())
  ratios.compare_fractions(number.top(), number.bottom(), high.value(), whole)
}
