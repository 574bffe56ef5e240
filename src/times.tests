import big { Nat }
import random

test "a time goes to the nearest nanosecond, and a tie to the even one" {
  expect read("0.30000000000000004") == 0.3 and read("0.29999999999999998") == 0.3
  expect read("0.7000000005") == 0.7 and read("0.7000000015000") == 0.700000002
  expect read("0.0000000005") == 0 and read("0.9999999995") == 1
  expect read("0.7000000005{"0".repeat(10_000)}1") == 0.700000001
  expect read("0.7000000014{"9".repeat(10_000)}") == 0.700000001
  expect read(`"0.30000000000000004"`) == 0.3
}

test "an exponent may be of any size" {
  expect read("1e-12") == 0 and read("6e-10") == 0.000000001 and read("6e-11") == 0
  expect read("25E-10") == 0.000000002 and read("1.5e+2") == 150
  expect read("0.{"0".repeat(2_000)}15e2001") == 1.5
  huge = "9".repeat(30)
  expect read("1e-{huge}") == 0 and read("0e{huge}") == 0
  expect read("1e{huge}") fails Mistake.too_long
}

test "a negative time is refused, however small, but -0 isn't negative" {
  expect read(each("-1", "-1e-12", "-0.0000000001", "-1e-{"9".repeat(30)}")) fails Mistake.negative
  expect read(each("-0", "-0.000000000000", "-0e5")) == 0
}

test "a time has to fit once it's rounded" {
  expect read("9223372036.8547758074").units == Int.max_value()
  expect read(each("9223372036.8547758075", "9223372036.854775808", "1e10")) fails Mistake.too_long
}

test "any digits and exponent give what dividing big numbers does" (seed: u64) {
  var rng = random.new(seed)

  // These digits make ties, near ties and long carries common.
  digits = List.filled_by(rng.below(14), _ => "{[0, 0, 0, 1, 4, 5, 5, 9][rng.below(8)]}").join("")
  whole = rng.below(3)
  exponent = rng.below(14) - 5
  number = Nat.parse_decimal("{whole}{digits}") else panic("they're digits")
  ten = Nat.from_u64(10)
  nearest = number.mul(ten.pow(exponent + 9))
    .to_integer()
    .div_rounded(ten.pow(digits.size).to_integer(), :half_even)
  expect nearest?.to_int() == read("{whole}.{digits}0e{exponent}").units
}
