// Adds up two sides' changes to a number, exactly.

import big { Integer }
import decimal
import ./values { Number, Value }

// Without a limit, adding 1 to 1e999999999 would take a gigabyte.
const max_digits = big.max_decimal_digits

// Returns none if a version isn't a number, or if lining them up takes too many digits.
pub fn merge_tally(original: read Value?, ours: Value, theirs: Value) -> Value? {
  start = match original {
    none | some(:null) => Number.of_int(0)
    some(:number(number)) => number
    else => return none
  }

  :number(our_count) = ours else return none
  :number(their_count) = theirs else return none
  Value.number(try add_changes(start, our_count, their_count))
}

fn add_changes(original: Number, ours: Number, theirs: Number) -> Number? {
  whole_digits = max(original.size().0, max(ours.size().0, theirs.size().0))
  places = max(original.size().1, max(ours.size().1, theirs.size().1))
  if whole_digits + places > max_digits { return none }

  total = with_both_changes(scaled(original, places), scaled(ours, places), scaled(theirs, places))
  Number.read("{total}e-{places}") else panic("digits and an exponent are a number")
}

fn with_both_changes(original: Integer, ours: Integer, theirs: Integer) -> Integer {
  spec our_change = ours.value() - original.value()
  spec their_change = theirs.value() - original.value()
  claim result.value() == original.value() + our_change + their_change

  ours.add(theirs).sub(original)
}

// Returns the number times 10^places, which has to be whole.
fn scaled(number: Number, places: Int) -> Integer {
  text = number.text()
  written = decimal.split(text) else panic("a number's own text is a number")
  sign = if written.is_negative { "-" } else { "" }
  zeros = "0".repeat(places + written.exponent - written.fraction.size)
  digits = "{sign}{written.whole}{written.fraction}{zeros}"
  Integer.parse_decimal(digits, digits.size) else panic("these are all digits")
}
