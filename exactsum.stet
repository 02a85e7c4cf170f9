// Adds floats and their products with no rounding until the end, so that the same terms give the
// same bits however they're ordered or grouped.

pub module

import ./accumulator { Accumulator, piece_bits }
import ./floats { Kind, parts_of, smallest_float_position }
import ./rounding

pub type Overflow = rounding.Overflow

// An exact running total, which takes about a kilobyte. It has no largest value.
//
// Infinities and NaNs act as they do in float addition. Once a total has taken one it's never
// finite again, and `finite_part` no longer counts.
pub type Total { finite_part: Accumulator, kind: Kind }

// Returns a total of zero.
pub fn Total.new() -> Total { Total { finite_part: Accumulator.new(), kind: :finite } }

pub fn Total.add(edit self, x: F64) {
  if parts_of(x) is some(parts) {
    @finite_part.add(parts.significand, parts.scale + smallest_float_position)
  } else {
    @kind = @kind.plus(Kind.of(x))
  }
}

pub fn Total.subtract(edit self, x: F64) { @add(-x) }

// Adds a * b with all of its digits, even if it's too large or too small to be a float.
pub fn Total.add_product(edit self, a: F64, b: F64) {
  if parts_of(a) is some(left) and parts_of(b) is some(right) {
    product = i128(left.significand) * right.significand
    position = left.scale + right.scale
    @finite_part.add(Int(product & ((1 << piece_bits) - 1)), position)
    @finite_part.add(Int(product >> piece_bits), position + piece_bits)
  } else {
    @kind = @kind.plus(Kind.of(a * b))
  }
}

pub fn Total.subtract_product(edit self, a: F64, b: F64) { @add_product(-a, b) }

// Adds all of another total's terms.
pub fn Total.merge(edit self, other: Total) {
  @finite_part.merge(other.finite_part, negate: false)
  @kind = @kind.plus(other.kind)
}

// Subtracts all of another total's terms.
pub fn Total.subtract_total(edit self, other: Total) {
  @finite_part.merge(other.finite_part, negate: true)
  @kind = @kind.plus(other.kind.negated())
}

// Returns false if any term was an infinity or a NaN. A finite total may still be too large to
// round.
pub fn Total.is_finite(self) -> Bool { @kind == :finite }

// Returns the total as a float, rounded once. By default that's the nearest float. `:floor` and
// `:ceiling` give a lower and an upper bound, while `:down` and `:up` go toward and away from zero.
//
// It fails only if the total is finite and the rounded result is too large for a float.
pub fn Total.round(self, direction: Round = :half_even) -> F64 fails Overflow {
  match @kind {
    :finite => rounding.to_float(@finite_part.to_integer(), direction)
    :infinity => F64.infinity()
    :negative_infinity => -F64.infinity()
    :nan => F64.nan()
  }
}

// Returns -1, 0 or 1 as this total is less than, equal to or greater than the other, with no
// rounding. Returns none if either is NaN.
pub fn Total.compare(self, other: Total) -> Int? {
  match (@kind, other.kind) {
    (:nan, _) | (_, :nan) => none
    (:finite, :finite) => @finite_part.to_integer().compare(other.finite_part.to_integer())
    (:infinity, :infinity) | (:negative_infinity, :negative_infinity) => 0
    (:infinity, _) | (_, :negative_infinity) => 1
    (:negative_infinity, _) | (_, :infinity) => -1
  }
}

// Totals are equal if nothing can tell them apart. So unlike floats, two NaN totals are equal.
Total is Equal {
  fn equals(self, other: Total) -> Bool {
    @kind == other.kind and (@kind == :nan or @compare(other) == 0)
  }
}
