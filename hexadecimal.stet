// Writes a number of units in hexadecimal, as in "-0x1f.8", and reads it back.
//
// There's no exponent, so a short text from outside can't stand for a number that fills the memory.

part proofs/hexadecimal

import big { Integer, Nat, power }
import codec
import ./floats { binary_point }
import ./meaning { are_digits, number_of, over_power_of_two, units_of_numeral, units_of_text }

// A unit is the last of this many digits after the point.
const unit_digits = binary_point / 4

// Writes numerator / 2^places units.
pub fn format(numerator: Integer, places: Size) -> Text {
  require places % 4 == 0

  claim units_of_text(result) is some(written)
    and written.is_same_as(over_power_of_two(numerator.value(), places))

  numeral = format_numeral(numerator.magnitude, places / 4)
  if numerator.negative { "-0x{numeral}" } else { "0x{numeral}" }
}

// Writes the part after "0x", with no zeros that it doesn't need.
fn format_numeral(numerator: Nat, extra_digits: Size) -> Text {
  require extra_digits <= 1 << 54

  claim units_of_numeral(result) is some(written)
    and written.is_same_as(over_power_of_two(numerator.value(), 4 * extra_digits))

  fraction_digits = unit_digits + extra_digits
  digits = all_digits(numerator, fraction_digits)
  point = digits.size - fraction_digits
  before_point = digits[..point]
  fraction = digits[point..].trim_end_chars("0")
  proof point_is_placed(digits, before_point, fraction)
  if fraction.is_empty() { before_point } else { "{before_point}.{fraction}" }
}

// Returns all the digits after the point, and at least one before it.
fn all_digits(number: Nat, fraction_digits: Size) -> Text {
  require fraction_digits < 1 << 56

  claim result.size > fraction_digits and are_digits(result) and number_of(result) == number.value()

  bytes = number.bytes()
  pairs = codec.hex(bytes)
  significant = pairs.trim_start_chars("0")
  digits = with_zeros(significant, max(fraction_digits + 1 - significant.size, 0))
  proof codec.hex_digits_match_bytes(bytes)
  proof pairs_are_bytes(pairs, bytes)
  proof leading_zeros_add_nothing(pairs, pairs.size - significant.size)
  digits
}

// Returns a numerator and places, as `format` takes them. Returns none if the text is malformed.
pub fn parse(text: Str) -> (Integer, Size)? {
  claim if result is some((numerator, places)) {
    units_of_text(text) == over_power_of_two(numerator.value(), places)
  } else {
    units_of_text(text) is none
  }

  is_negative = text.starts_with("-")
  numeral = try text.strip_prefix(if is_negative { "-0x" } else { "0x" })
  (size, places) = try parse_numeral(numeral)
  (Integer.from_sign_and_magnitude(is_negative, size), places)
}

fn parse_numeral(numeral: Str) -> (Nat, Size)? {
  claim if result is some((numerator, places)) {
    units_of_numeral(numeral) == over_power_of_two(numerator.value(), places)
  } else {
    units_of_numeral(numeral) is none
  }

  (before_point, after_point) = numeral.cut('.')
  fraction = after_point else "0"
  point = 4 * max(fraction.size, unit_digits)
  proof four_bits_to_a_digit(point / 4)
  above = (try parse_digits(before_point)).shl(point)
  below = (try parse_digits(fraction)).shl(point - 4 * fraction.size)
  (above.add(below), point - binary_point)
}

// `Nat.parse_radix` and `Nat.to_radix` have no claims, so digits go by way of bytes.
fn parse_digits(digits: Str) -> Nat? {
  claim (result is not none) == (digits.size > 0 and are_digits(digits))
  claim if result is some(number) { number.value() == number_of(digits) }

  if digits.is_empty() { return none }
  pairs = with_zeros(digits, digits.size % 2)
  var bytes = List.filled(pairs.size / 2, u8(0))
  for at in 0..bytes.size {
    bytes[at] = u8(16 * (try pairs[2 * at].to_digit(16)) + (try pairs[2 * at + 1].to_digit(16)))
  }

  proof pairs_are_bytes(pairs, bytes)
  Nat.from_bytes(bytes)
}

// Puts zeros in front.
fn with_zeros(digits: Str, count: Size) -> Text {
  claim result.size == count + digits.size and are_digits(result) == are_digits(digits)
  claim number_of(result) == number_of(digits)

  padded = "0".repeat(count) + digits
  proof leading_zeros_add_nothing(padded, count)
  padded
}
