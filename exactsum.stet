// Adds floats and their products with no rounding until the end, so that the same terms give the
// same bits however they're ordered or grouped.

pub module

import ./accumulator { Accumulator, piece_bits }
import ./floats { Kind, parts_of, smallest_float_position }
import ./rounding

pub type Overflow = rounding.Overflow

// An exact running total, which takes about a kilobyte. It has no largest value.
//
// Infinities and NaNs act as they do in float addition. Once a total has taken one it's never
// finite again, and `finite_part` no longer counts.
pub type Total { finite_part: Accumulator, kind: Kind }

// Returns a total of zero.
pub fn Total.new() -> Total { Total { finite_part: Accumulator.new(), kind: :finite } }

pub fn Total.add(edit self, x: F64) {
  if parts_of(x) is some(parts) {
    @finite_part.add(parts.significand, parts.scale + smallest_float_position)
  } else {
    @kind = @kind.plus(Kind.of(x))
  }
}

pub fn Total.subtract(edit self, x: F64) { @add(-x) }

// Adds a * b with all of its digits, even if it's too large or too small to be a float.
pub fn Total.add_product(edit self, a: F64, b: F64) {
  if parts_of(a) is some(left) and parts_of(b) is some(right) {
    product = i128(left.significand) * right.significand
    position = left.scale + right.scale
    @finite_part.add(Int(product & ((1 << piece_bits) - 1)), position)
    @finite_part.add(Int(product >> piece_bits), position + piece_bits)
  } else {
    @kind = @kind.plus(Kind.of(a * b))
  }
}

pub fn Total.subtract_product(edit self, a: F64, b: F64) { @add_product(-a, b) }

// Returns false if any term was an infinity or a NaN. A finite total may still be too large to
// round.
pub fn Total.is_finite(self) -> Bool { @kind == :finite }

// Returns the total as a float, rounded once. By default that's the nearest float. `:floor` and
// `:ceiling` give a lower and an upper bound, while `:down` and `:up` go toward and away from zero.
//
// It fails only if the total is finite and the rounded result is too large for a float.
pub fn Total.round(self, direction: Round = :half_even) -> F64 fails Overflow {
  match @kind {
    :finite => rounding.to_float(@finite_part.to_integer(), direction)
    :infinity => F64.infinity()
    :negative_infinity => -F64.infinity()
    :nan => F64.nan()
  }
}
