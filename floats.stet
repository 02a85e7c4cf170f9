// How an F64 is laid out, and where its digits belong in a total.
//
// A total is counted in units. The unit is 2^-2148, the square of the smallest float, so every
// float and every product of two floats is a whole number of them.

import big { power }
import ./accumulator { Piece }
import ./meaning { kind_of, kind_of_sum, steps_of }

// A total's bit at this position is worth 1.
pub const binary_point = 2148

// A total's bit at this position is worth 2^-1074, the smallest float.
pub const smallest_float_position = 1074

// From the top, a float's bits are its sign, its exponent and its fraction. The significand is the
// fraction with a leading one, which is left off if the exponent is zero.
pub const exponent_bits = 11
pub const fraction_bits = 52
pub const sign_position = exponent_bits + fraction_bits

// The exponent of 1.0.
pub const exponent_bias = 1023

// The exponent of every infinity and NaN, which is all ones.
pub const not_finite_exponent = (1 << exponent_bits) - 1

pub const exponent_mask: u64 = not_finite_exponent << fraction_bits
const fraction_mask: u64 = (1 << fraction_bits) - 1

// The bits of the largest finite float.
pub const largest_bits: u64 = exponent_mask - 1

// Returns 1 for a minus sign, and otherwise 0.
pub inline fn sign_of(bits: u64) -> u64 { bits >> sign_position }

pub inline fn exponent_of(bits: u64) -> u64 { (bits >> fraction_bits) & not_finite_exponent }

pub inline fn fraction_of(bits: u64) -> u64 { bits & fraction_mask }

// A scale is how many places a finite float's significand is above that of the smallest float. It's
// one less than the exponent, unless that's zero.
pub const max_scale = not_finite_exponent - 2

pub type Scale = Int where 0 <= it <= max_scale

// A finite float is significand * 2^(scale - 1074).
pub data Parts { significand: Piece, scale: Scale }

// Returns none for an infinity or a NaN.
pub inline fn parts_of(x: F64) -> Parts? {
  claim (result is not none) == x.is_finite()
  claim if result is some(parts) { parts.significand * power(2, parts.scale) == steps_of(x) }

  bits = x.bits()
  exponent = Int(exponent_of(bits))
  if exponent == not_finite_exponent { return none }

  // Signs and zeros are hard to predict, so neither takes a branch.
  leading_one = Int(exponent != 0)
  size = Int(fraction_of(bits)) + (leading_one << fraction_bits)
  Parts { significand: size * (1 - 2 * Int(sign_of(bits))), scale: exponent - leading_one }
}

// Whether a term or a total is a number, and if it isn't, what it is.
pub type Kind = finite | infinity | negative_infinity | nan

pub fn Kind.of(x: F64) -> Kind {
  claim result == kind_of(x)

  if x.is_finite() { return :finite }
  if x.is_nan() { :nan } else if x > 0.0 { :infinity } else { :negative_infinity }
}

// The kind of a sum, as in IEEE 754.
pub fn Kind.plus(self, other: Kind) -> Kind {
  claim result == kind_of_sum([self, other])

  if self == :finite { other } else if other == :finite or other == self { self } else { :nan }
}

pub fn Kind.negated(self) -> Kind {
  match self {
    :infinity => :negative_infinity
    :negative_infinity => :infinity
    :finite | :nan => self
  }
}
