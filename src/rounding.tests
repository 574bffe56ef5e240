test "a tie goes to the even digit" {
  expect decimal(Fraction(1, 8), 2) == "0.12"
  expect decimal(Fraction(3, 8), 2) == "0.38"
  expect decimal(Fraction(2, 3), 3) == "0.667"
  expect seconds(Fraction(19_999_999, 20_000)) == "1000.000 s"
}

test "a rare event isn't shown as impossible" {
  expect percent(fraction.zero()) == "0%"
  expect percent(Fraction(1, 2_000_000)) == "<0.0001%"
  expect percent(Fraction(1, 1_999_999)) == "0.0001%"
  expect percent(Fraction(1_999_999, 2_000_000)) == ">99.9999%"
  expect percent(fraction.one()) == "100%"
}

test "a limit keeps every place that it has" {
  expect unrounded_percent(0) == "0.0000%" and unrounded_percent(1) == "100.0000%"
  expect unrounded_percent(0.9999999999999999) == "99.99999999999999%"
  expect unrounded_seconds(600) == "600.000 s"
  expect unrounded_seconds(0.000000001) == "0.000000001 s"
}

// Every other count of two-millionths is a tie.
type TwoMillionths = Int where 2 <= it <= 1_999_998

test "the percentages that are printed total 100" (count: TwoMillionths) {
  chance = Fraction(count, 2_000_000)
  shown = [percent(chance), percent(chance.complement())]
  expect shown.sum(text => text.replace(".", "").trim_suffix("%").to_int() else -1) == 1_000_000
}

test "a shortened fraction rounds as the exact one does" {
  tiny = Fraction(1, 10).pow(40)
  value = each(fraction.zero(), Fraction(1, 2_000_000), Fraction(3, 2_000_000), Fraction(1, 3))
    .add(each(fraction.zero(), tiny))
  chance = each(value, value.complement())
  expect percent(chance.shortened()) == percent(chance)
  expect decimal(chance.shortened(), 17) == decimal(chance, 17)
}
