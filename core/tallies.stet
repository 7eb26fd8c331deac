// Adds up two sides' changes to a number, exactly.

import big { Integer }
import decimal
import ./values { Number, Value, is_gone }

// Without a limit, adding 1 to 1e999999999 would take a gigabyte.
const max_digits = big.max_decimal_digits

// A tally that's missing or null counts as zero.
spec fn count_in(version: Value?) -> Number? {
  if is_gone(version) {
    Number.of_int(0)
  } else if version is some(:number(count)) {
    count
  } else {
    none
  }
}

// The fewest decimal places that all three can be written with.
spec fn places_for(a: Number, b: Number, c: Number) -> Int {
  max(a.size().1, max(b.size().1, c.size().1))
}

pub spec fn can_add_up(original: Value?, ours: Value?, theirs: Value?) -> Bool {
  count_in(original) is some(start)
    and ours is some(:number(our_count))
    and theirs is some(:number(their_count))
    and every count in [start, our_count, their_count] {
      count.size().0 + places_for(start, our_count, their_count) <= 5_000
    }
}

// The total is the original plus each side's change, counted in units of the last decimal place.
pub spec fn has_both_changes(
  merged: Value?,
  original: Value?,
  ours: Value?,
  theirs: Value?,
) -> Bool {
  opaque
  start = count_in(original) else return false
  some(:number(our_count)) = ours else return false
  some(:number(their_count)) = theirs else return false
  places = places_for(start, our_count, their_count)
  if not (scaled(start, places) returns _
      and scaled(our_count, places) returns _
      and scaled(their_count, places) returns _) {
    return false
  }

  before = scaled(start, places).value()
  our_change = scaled(our_count, places).value() - before
  their_change = scaled(their_count, places).value() - before
  merged is some(:number(count)) and any total: Integer {
    total.value() == before + our_change + their_change
      and unscaled(total, places) returns _
      and count == unscaled(total, places)
  }
}

// Returns none if a version isn't a number, or if lining them up takes too many digits.
pub fn merge_tally(original: read Value?, ours: Value, theirs: Value) -> Value? {
  claim (result is not none) == can_add_up(original, ours, theirs)
  claim result is none or has_both_changes(result, original, ours, theirs)

  start = match original {
    none | some(:null) => Number.of_int(0)
    some(:number(number)) => number
    else => return none
  }

  :number(our_count) = ours else return none
  :number(their_count) = theirs else return none
  Value.number(try add_changes(start, our_count, their_count))
}

fn add_changes(original: Number, ours: Number, theirs: Number) -> Number? {
  whole_digits = max(original.size().0, max(ours.size().0, theirs.size().0))
  places = max(original.size().1, max(ours.size().1, theirs.size().1))
  if whole_digits + places > max_digits { return none }

  total = with_both_changes(scaled(original, places), scaled(ours, places), scaled(theirs, places))
  unscaled(total, places)
}

fn with_both_changes(original: Integer, ours: Integer, theirs: Integer) -> Integer {
  spec our_change = ours.value() - original.value()
  spec their_change = theirs.value() - original.value()
  claim result.value() == original.value() + our_change + their_change

  ours.add(theirs).sub(original)
}

// Returns the number times 10^places, which has to be whole.
fn scaled(number: Number, places: Int) -> Integer {
  text = number.text()
  written = decimal.split(text) else panic("a number's own text is a number")
  sign = if written.is_negative { "-" } else { "" }
  zeros = "0".repeat(places + written.exponent - written.fraction.size)
  digits = "{sign}{written.whole}{written.fraction}{zeros}"
  Integer.parse_decimal(digits, digits.size) else panic("these are all digits")
}

fn unscaled(whole: Integer, places: Int) -> Number {
  Number.read("{whole}e-{places}") else panic("digits and an exponent are a number")
}
