type Top = Int where 0 <= it <= 1000
type Bottom = Int where 1 <= it <= 1000

test "arithmetic agrees with whole numbers" (a: Top, b: Bottom, c: Top, d: Bottom) {
  expect Fraction(a, b).add(Fraction(c, d)).exact_text()
    == Fraction(a * d + c * b, b * d).exact_text()
  expect Fraction(a, b).checked_sub(Fraction(c, d))?.exact_text()
    == Size.of(a * d - c * b).map(top => Fraction(top, b * d).exact_text())
  expect Fraction(a, b).mul(Fraction(c, d)).exact_text() == Fraction(a * c, b * d).exact_text()
  expect Fraction(a, b).div(Fraction(d, b)).exact_text() == Fraction(a, d).exact_text()
  expect Fraction(a, b).compare(Fraction(c, d)) == (a * d - c * b).sign()
  expect Fraction(a, b).is_one() == (a == b)
  expect Fraction(a, b).is_zero() == (a == 0)
}

test "a fraction is written in lowest terms" {
  expect Fraction(2, 3).mul(Fraction(9, 8)).exact_text() == "3/4"
  expect Fraction(2, 3).mul(Fraction(3, 1)).exact_text() == "2"
  expect Fraction(2, 3).mul(zero()).exact_text() == "0"
}

test "powers outgrow a machine word" {
  expect Fraction(1, 1000).pow(8).complement().exact_text()
    == "999999999999999999999999/1000000000000000000000000"
}

test "sums of powers" {
  expect Fraction(1, 2).sum_of_powers(0).exact_text() == "1"
  expect Fraction(1, 2).sum_of_powers(3).exact_text() == "15/8"
  expect zero().sum_of_powers(3).exact_text() == "1"
  expect one().sum_of_powers(3).exact_text() == "4"
}
