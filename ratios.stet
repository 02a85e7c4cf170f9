// Rounds a quotient or its square root, whose digits may never end.
//
// Rounding only depends on a number's leading digits, and on whether any others follow them. So
// only those are worked out, which takes linear time however large the operands are.

part proofs/ratios

import big { Integer, Nat, power }
import ./failures { Overflow }
import ./meaning { Real, ratio, root }
import ./rounding

// A float has 53 digits, and one more says whether the rest is under half of its last place.
const min_digits = 54

// Rounds numerator / denominator units.
pub fn round_quotient(numerator: Integer, denominator: Nat, direction: Round) -> F64
    fails Overflow {
  proved require denominator.value() > 0

  spec exact = ratio(numerator.value(), denominator.value())
  claim never panics
  claim if succeeds { exact.rounds_to(direction, result) }
  claim if fails Overflow { substitute } { exact.overflows_to(direction, substitute) }

  place = max(numerator.magnitude.bit_length() - denominator.bit_length() - min_digits, 1)
  proof quotient_size(numerator.magnitude.value(), denominator.value(), place, min_digits)
  (digits, is_exact) = divide(numerator.magnitude, denominator, place)
  size = with_sticky_digit(digits, is_exact, place)
  proof sticky_digit_rounds_alike(exact, digits, is_exact, place, size.value(), direction)
  rounding.to_float(Integer.from_sign_and_magnitude(numerator.negative, size), direction)
}

// Rounds the square root of numerator / denominator, which is in squared units.
pub fn round_root(numerator: Nat, denominator: Nat, direction: Round) -> F64 fails Overflow {
  proved require denominator.value() > 0

  spec exact = root(numerator.value(), denominator.value())
  claim never panics
  claim if succeeds { exact.rounds_to(direction, result) }
  claim if fails Overflow { substitute } { exact.overflows_to(direction, substitute) }

  place = max((numerator.bit_length() - denominator.bit_length()) / 2 - min_digits, 1)
  proof quotient_size(numerator.value(), denominator.value(), 2 * place, 2 * min_digits)
  (square, divides_evenly) = divide(numerator, denominator, 2 * place)
  digits = whole_root(square)
  is_exact = divides_evenly and digits * digits == square
  size = with_sticky_digit(digits, is_exact, place)
  proof big.exponents_add(2, place, place)
  proof digits_of_root(exact, square, divides_evenly, digits, power(2, place))
  proof sticky_digit_rounds_alike(exact, digits, is_exact, place, size.value(), direction)
  rounding.to_float(size.to_integer(), direction)
}

// Returns the square root, rounded down. `Nat.sqrt` isn't proved, and `isqrt` stops at 64 bits.
fn whole_root(square: i128) -> i128 {
  proved require 0 <= square < 1 << (2 * min_digits + 2)

  claim 0 <= result < 1 << (min_digits + 1)
  claim result * result <= square < (result + 1) * (result + 1)

  var low: i128 = 0, high: i128 = 1 << (min_digits + 1)
  while high - low > 1 {
    // The root is at least `low`, and below `high`.
    invariant 0 <= low < high <= 1 << (min_digits + 1) and low * low <= square < high * high
    decreases high - low

    middle = (low + high) / 2
    if middle * middle <= square { low = middle } else { high = middle }
  }

  low
}

// Returns the quotient's digits from `place` up, and whether they're all that it has.
fn divide(numerator: Nat, denominator: Nat, place: Size) -> (i128, Bool) {
  spec step = denominator.value() * power(2, place)
  proved require denominator.value() > 0, numerator.value() / step < 1 << 127

  claim result.0 == numerator.value() / step and result.1 == (numerator.value() % step == 0)

  division = numerator.long_div_rem(denominator.shl(place)) else panic("the denominator isn't zero")
  digits = division.quotient.to_integer().to_i128() else panic("only a few digits are asked for")
  (digits, division.remainder.is_zero())
}

// Returns a whole number of units that rounds as the exact number does. It has the same digits from
// `place` up, and below them a "sticky" digit, which is 1 if any were dropped.
fn with_sticky_digit(digits: i128, is_exact: Bool, place: Size) -> Nat {
  proved require 0 <= digits < 1 << 63, place > 0

  claim result.value() == (2 * digits + Int(not is_exact)) * power(2, place - 1)

  Nat.from_u64(u64(2 * digits + Int(not is_exact))).shl(place - 1)
}
