// Rounds a whole number of units to a float. Every rounded result comes from here, and only this
// and `Total.shorten` lose digits.

part proofs/rounding

import big { Integer, Nat, power }
import ./failures { Overflow }
import ./floats { fraction_bits, largest_bits, sign_position, smallest_float_position }
import ./meaning { ratio, units_of_bits }

// The digits that didn't fit, as a fraction of the last digit that did.
type Remainder = zero | under_half | half | over_half

table rounds_away_from_zero(
  direction: Round,
  rest: Remainder,
  is_negative: Bool,
  is_odd: Bool,
) -> Bool {
  _          | :zero       | _ | _ => false
  :up        | _           | _ | _ => true
  :down      | _           | _ | _ => false
  :ceiling   | _           | _ | _ => not is_negative
  :floor     | _           | _ | _ => is_negative
  _          | :under_half | _ | _ => false
  _          | :over_half  | _ | _ => true
  :half_up   | :half       | _ | _ => true
  :half_down | :half       | _ | _ => false
  :half_even | :half       | _ | _ => is_odd
}

// Rounds a number of units. If a negative number rounds to zero, that's -0.0.
pub fn to_float(units: Integer, direction: Round) -> F64 fails Overflow {
  spec exact = ratio(units.value(), 1)
  claim fails == exact.overflows(direction)
  claim if succeeds { exact.rounds_to(direction, result) }
  claim if fails Overflow { substitute } { exact.overflows_to(direction, substitute) }

  is_negative = units.negative
  length = units.magnitude.bit_length()
  scale = max(length - (fraction_bits + 1) - smallest_float_position, 0)
  proof significand_fits(units.magnitude.value(), length, scale)
  (significand, rest) = cut(units.magnitude, scale + smallest_float_position)
  is_away = rounds_away_from_zero(direction, rest, is_negative, significand % 2 == 1)

  // The significand's leading one adds to the exponent field, as does a carry out of it.
  bits = (i128(scale) << fraction_bits) + significand + Int(is_away)
  proof bits_are_rounded(units.value(), direction, scale, significand, rest, bits)
  proof reaches_only_up_to(units.value(), direction, bits, meaning.infinity_bits)
  if bits > largest_bits { fail overflow(direction, is_negative) }
  with_sign(u64(bits), is_negative)
}

// Separates the digits from `position` up from those below it.
fn cut(number: Nat, position: Size) -> (u64, Remainder) {
  require position > 0
  proved require number.value() / power(2, position) < 1 << 64

  claim result.0 == number.value() / power(2, position)
  claim result.1 == remainder_of(number.value(), power(2, position))

  proof half_splits(number.value(), power(2, position - 1))
  kept = number.shr(position).to_u64() else panic("a significand fits in 64 bits")
  has_half = number.has_bit(position - 1)
  if number.low_bits(position - 1).is_zero() {
    (kept, if has_half { :half } else { :zero })
  } else {
    (kept, if has_half { :over_half } else { :under_half })
  }
}

fn overflow(direction: Round, is_negative: Bool) -> Overflow {
  is_away = rounds_away_from_zero(direction, :over_half, is_negative, true)
  Overflow { substitute: with_sign(largest_bits + u64(is_away), is_negative) }
}

fn with_sign(bits: u64, is_negative: Bool) -> F64 {
  claim if bits <= largest_bits {
    meaning.size_bits(result) == bits and meaning.has_minus(result) == is_negative
  }

  F64.from_bits(bits | (u64(is_negative) << sign_position))
}
