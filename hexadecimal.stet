// Writes a number of units in hexadecimal, as in "-0x1f.8", and reads it back.
//
// There's no exponent, so a short text from outside can't stand for a number that fills the memory.

import big { Integer, Nat }
import ./floats { binary_point }

const fraction_digits = binary_point / 4

pub fn format(units: Integer) -> Text {
  sign = if units.negative { "-" } else { "" }
  whole = units.magnitude.shr(binary_point).to_radix(16)
  fraction = units.magnitude.low_bits(binary_point)
  zeros = fraction.trailing_zeros() else return "{sign}0x{whole}"
  digits = fraction.shr(zeros / 4 * 4).to_radix(16).pad_start(fraction_digits - zeros / 4, '0')
  "{sign}0x{whole}.{digits}"
}

// Returns none if the text is malformed, or has more digits after the point than a total holds.
pub fn parse(text: Str) -> Integer? {
  (whole, after_point) = (try text.trim_prefix("-").strip_prefix("0x")).cut('.')
  fraction = after_point else "0"
  whole_units = (try Nat.parse_radix(whole, 16, whole.size)).shl(binary_point)
  fraction_units =
    (try Nat.parse_radix(fraction, 16, fraction_digits)).shl(binary_point - 4 * fraction.size)
  Integer.from_sign_and_magnitude(text.starts_with("-"), whole_units.add(fraction_units))
}
