// Writes a number of units in hexadecimal, as in "-0x1f.8", and reads it back.
//
// There's no exponent, so a short text from outside can't stand for a number that fills the memory.

part proofs/hexadecimal

import big { Integer, Nat, power }
import codec
import ./floats { binary_point }
import ./meaning { are_digits, number_of, units_of_numeral, units_of_text }

const fraction_digits = binary_point / 4

pub fn format(units: Integer) -> Text {
  claim units_of_text(result) == units.value()

  numeral = format_numeral(units.magnitude)
  if units.negative { "-0x{numeral}" } else { "0x{numeral}" }
}

// Writes the part after "0x", with no zeros that it doesn't need.
fn format_numeral(units: Nat) -> Text {
  claim units_of_numeral(result) == units.value()

  digits = all_digits(units)
  point = digits.size - fraction_digits
  whole = digits[..point]
  fraction = digits[point..].trim_end_chars("0")
  proof point_is_placed(digits, whole, fraction)
  if fraction.is_empty() { whole } else { "{whole}.{fraction}" }
}

// Returns all the digits after the point, and at least one before it.
fn all_digits(units: Nat) -> Text {
  claim result.size > fraction_digits and are_digits(result) and number_of(result) == units.value()

  bytes = units.bytes()
  pairs = codec.hex(bytes)
  significant = pairs.trim_start_chars("0")
  digits = with_zeros(significant, max(fraction_digits + 1 - significant.size, 0))
  proof codec.hex_digits_match_bytes(bytes)
  proof pairs_are_bytes(pairs, bytes)
  proof leading_zeros_add_nothing(pairs, pairs.size - significant.size)
  digits
}

// Returns none if the text is malformed, or has more digits after the point than a total holds.
pub fn parse(text: Str) -> Integer? {
  claim if result is some(units) {
    units_of_text(text) == units.value()
  } else {
    units_of_text(text) is none
  }

  is_negative = text.starts_with("-")
  numeral = try text.strip_prefix(if is_negative { "-0x" } else { "0x" })
  Integer.from_sign_and_magnitude(is_negative, try parse_numeral(numeral))
}

fn parse_numeral(numeral: Str) -> Nat? {
  claim if result is some(units) {
    units_of_numeral(numeral) == units.value()
  } else {
    units_of_numeral(numeral) is none
  }

  (whole, after_point) = numeral.cut('.')
  fraction = after_point else "0"
  if fraction.size > fraction_digits { return none }
  proof four_bits_to_a_digit(fraction_digits)
  whole_units = (try parse_digits(whole)).shl(binary_point)
  whole_units.add((try parse_digits(fraction)).shl(binary_point - 4 * fraction.size))
}

// `Nat.parse_radix` and `Nat.to_radix` have no claims, so digits go by way of bytes.
fn parse_digits(digits: Str) -> Nat? {
  claim (result is not none) == (digits.size > 0 and are_digits(digits))
  claim if result is some(number) { number.value() == number_of(digits) }

  if digits.is_empty() { return none }
  pairs = with_zeros(digits, digits.size % 2)
  var bytes = List.filled(pairs.size / 2, u8(0))
  for at in 0..bytes.size {
    bytes[at] = u8(16 * (try pairs[2 * at].to_digit(16)) + (try pairs[2 * at + 1].to_digit(16)))
  }

  proof pairs_are_bytes(pairs, bytes)
  Nat.from_bytes(bytes)
}

// Puts zeros in front.
fn with_zeros(digits: Str, count: Size) -> Text {
  claim result.size == count + digits.size and are_digits(result) == are_digits(digits)
  claim number_of(result) == number_of(digits)

  padded = "0".repeat(count) + digits
  proof leading_zeros_add_nothing(padded, count)
  padded
}
