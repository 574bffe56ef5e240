// Measured times, which are rounded to a whole nanosecond as they're read.
import decimal
import format
import json { Json }
import ./builds { Seconds }

// Seconds that have a reader of their own. A budget is a limit, so it's plain Seconds, whose reader
// refuses to round.
pub type Measured = Seconds where it >= 0

pub Measured is Json {
  fn put_to(self, edit out: json.Out, _: format.Levels) { out.put_units(@units, places) }

  fn get_from<I: format.Reader of json.In>(edit input: I, _: format.Levels) -> Measured? {
    read(try input.json(source => some(Text(source)))) catch mistake {
      input.is_unlike(mistake.words)
      return none
    }
  }
}

const places = 9

table Mistake  | words: Str {
  null         | "is null"
  not_a_number | "must be a number"
  negative     | "can't be negative"
  too_long     | "is out of range"
}

// Reads one JSON value. Like a budget or a rate, the number may be in quotes.
fn read(source: Str) -> Measured {
  if source == "null" { fail Mistake.null }
  number = json.Number.of(json.unquote(source) else source) else fail Mistake.not_a_number
  written = decimal.split(number.source) else panic("a JSON number is a decimal")
  (digits, exponent) = written.significant()
  if digits.is_empty() { return 0 }
  if written.is_negative { fail Mistake.negative }
  Seconds.units(nearest_whole(digits, exponent + places) else fail Mistake.too_long)
}

// Rounds `digits` times 10^`exponent`, with ties to even, or returns none if that doesn't fit. The
// digits have no zero at either end. There may be any number of them, so they stay as text.
fn nearest_whole(digits: Str, exponent: Int) -> Int? {
  if exponent >= 0 {
    return (try digits.to_int()).checked_mul(try Int(10).checked_pow(exponent))
  }

  point = digits.size + exponent
  if point < 0 { return 0 }
  whole = if point == 0 { 0 } else { try digits[..point].to_int() }

  // Digits after a point are in the same order as their text.
  rest = digits[point..]
  rounds_up = rest > "5" or (rest == "5" and whole % 2 == 1)
  if rounds_up { whole.checked_add(1) } else { whole }
}
