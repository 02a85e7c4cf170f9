// Rounds a total to a float. This is the only place where digits are lost.

import big { Integer, Nat }
import ./floats { fraction_bits, max_scale, smallest_float_position }

// The rounded total is too large for a float. `substitute` is what IEEE 754 gives in its place: an
// infinity, or the largest float if the rounding was toward zero, with the total's sign.
pub data Overflow { substitute: F64 }

Overflow is Shown {
  fn text(self) -> Text { "the rounded total is too large for a float" }
}

// The digits that didn't fit, as a fraction of the last digit that did.
type Remainder = zero | under_half | half | over_half

table rounds_away_from_zero(
  direction: Round,
  rest: Remainder,
  is_negative: Bool,
  is_odd: Bool,
) -> Bool {
  _          | :zero       | _ | _ => false
  :up        | _           | _ | _ => true
  :down      | _           | _ | _ => false
  :ceiling   | _           | _ | _ => not is_negative
  :floor     | _           | _ | _ => is_negative
  _          | :under_half | _ | _ => false
  _          | :over_half  | _ | _ => true
  :half_up   | :half       | _ | _ => true
  :half_down | :half       | _ | _ => false
  :half_even | :half       | _ | _ => is_odd
}

// Rounds a number of units. If a negative number rounds to zero, that's -0.0.
pub fn to_float(units: Integer, direction: Round) -> F64 fails Overflow {
  is_negative = units.negative
  scale = max(units.magnitude.bit_length() - (fraction_bits + 1) - smallest_float_position, 0)
  if scale > max_scale { fail overflow(direction, is_negative) }

  (significand, rest) = cut(units.magnitude, scale + smallest_float_position)
  is_away = rounds_away_from_zero(direction, rest, is_negative, significand % 2 == 1)

  // The significand's leading one adds to the exponent field, as does a carry out of it.
  bits = (u64(scale) << fraction_bits) + significand + u64(is_away)
  if bits > F64.max_value().bits() { fail overflow(direction, is_negative) }
  with_sign(bits, is_negative)
}

// Separates the digits from `position` up, which have to fit in a u64, from those below it.
fn cut(number: Nat, position: Size) -> (u64, Remainder) {
  kept = number.shr(position).to_u64() else panic("a significand fits in 64 bits")
  has_half = number.has_bit(position - 1)
  if number.low_bits(position - 1).is_zero() {
    (kept, if has_half { :half } else { :zero })
  } else {
    (kept, if has_half { :over_half } else { :under_half })
  }
}

fn overflow(direction: Round, is_negative: Bool) -> Overflow {
  is_away = rounds_away_from_zero(direction, :over_half, is_negative, true)
  Overflow { substitute: with_sign(F64.max_value().bits() + u64(is_away), is_negative) }
}

fn with_sign(bits: u64, is_negative: Bool) -> F64 { F64.from_bits(bits | (u64(is_negative) << 63)) }
