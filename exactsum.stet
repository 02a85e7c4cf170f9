// Adds floats and their products with no rounding until the end, so that the same terms give the
// same bits however they're ordered or grouped.
//
// This file says what a total is. The calls on one are in total/, with a part for each job.

pub module

must not panic

part total/add
part total/merge
part total/multiply
part total/shorten
part total/round
part total/to_floats
part total/compare
part total/text
part proofs/exactsum, proofs/stand_in, proofs/to_floats

import big { Integer, Nat, power }
import ./accumulator { Accumulator, piece_bits }
import ./bins
import ./failures
import ./floats { Kind, binary_point, parts_of, smallest_float_position }
import ./hexadecimal
import ./meaning {
  answer_of, are_leading_floats, as_real, exactly, is_negligible, kind_of, kind_of_dot,
  kind_of_product, kind_of_terms, ratio, rest_of, steps_of, underflows, units_of_dot, units_of_sum,
}
import ./narrow
import ./proofs/lists
import ./ratios
import ./rounding
import ./summary
import ./tails { Tail }

pub type Fraction = meaning.Fraction  // This is only for claims.

pub type Overflow = failures.Overflow
pub type Underflow = failures.Underflow
pub type Undefined = failures.Undefined
pub type Summary = summary.Summary

// Returns the sum of the terms, rounded once.
pub fn sum(terms: [F64], direction: Round = :half_even) -> F64 fails Overflow {
  spec answer = answer_of(kind_of_terms(terms), exactly(units_of_sum(terms)))
  claim never panics
  claim fails == answer.overflows(direction)
  claim if succeeds { answer.rounds_to(direction, result) }
  claim if fails Overflow { substitute } { answer.overflows_to(direction, substitute) }

  Total.of(terms).round(direction)
}

// Returns the dot product of two lists of the same size, rounded once.
pub fn dot(left: [F64], right: [F64], direction: Round = :half_even) -> F64 fails Overflow {
  require left.size == right.size

  spec answer = answer_of(kind_of_dot(left, right), exactly(units_of_dot(left, right)))
  claim never panics
  claim fails == answer.overflows(direction)
  claim if succeeds { answer.rounds_to(direction, result) }
  claim if fails Overflow { substitute } { answer.overflows_to(direction, substitute) }

  var total = Total.new()
  total.add_dot(left, right)
  total.round(direction)
}

// An exact running total, which takes about a kilobyte. It has no largest value and no smallest
// digit, and grows if it needs to.
//
// Infinities and NaNs act as they do in float addition. Once a total has taken one it's never
// finite again.
pub type Total {
  whole_units: Accumulator,  // The value in units of 2^-2148, rounded down.
  tail: Tail,                // The rest of the value, which is less than one unit.
  kind: Kind,                // Unless this is `:finite`, the other two fields don't count.
}

// The exact value of a finite total, in units of 2^-2148.
pub spec fn Total.value(self) -> Fraction { exactly(@units()).plus(@tail.value()) }

// That value rounded down, which only changes it if it has digits below one unit.
pub spec fn Total.units(self) -> Int { @whole_units.value() }

// Whether a total is finite, and if it isn't, which infinity or NaN it is.
internal spec fn Total.which_kind(self) -> Kind { @kind }

// Returns a total of zero.
pub fn Total.new() -> Total {
  claim never panics
  claim result.is_finite() and not result.has_tail() and result.units() == 0

  Total { whole_units: Accumulator.new(), tail: Tail.zero(), kind: :finite }
}

pub fn Total.of(terms: [F64]) -> Total {
  claim never panics
  claim result.kind == kind_of_terms(terms) and not result.has_tail()
  claim result.is_finite() == terms.all(x => x.is_finite())
  claim if result.is_finite() { result.units() == units_of_sum(terms) }

  var total = Total.new()
  total.add_all(terms)
  total
}

// Returns false if any term or factor was an infinity or a NaN. A finite total may still be too
// large to round.
pub fn Total.is_finite(self) -> Bool { @kind == :finite }

// Whether it has any digits below one unit.
internal fn Total.has_tail(self) -> Bool { not @tail.is_zero() }

// Returns a total of numerator / 2^places units.
fn Total.from_fraction(take numerator: Integer, places: Size) -> Total {
  claim result.is_finite()
  claim result.value().is_same_as(meaning.over_power_of_two(numerator.value(), places))

  (units, tail) = tails.split(numerator, places)
  Total { whole_units: Accumulator.from_integer(units), tail, kind: :finite }
}

// Returns a finite total's exact value in units, as a numerator over 2^tail.places().
internal fn Total.numerator(self) -> Integer {
  claim result.value() == @value().numerator
  claim if not @has_tail() { result.value() == @units() }

  @tail.joined_to(@whole_units.to_integer())
}

// Returns both totals' numerators, over the product of their denominators.
fn Total.common_numerators(self, other: Total) -> (Integer, Integer) {
  claim result.0.value() == @value().numerator * other.value().denominator
  claim result.1.value() == other.value().numerator * @value().denominator

  if not @has_tail() and not other.has_tail() { return (@numerator(), other.numerator()) }
  (@numerator().shl(other.tail.places()), other.numerator().shl(@tail.places()))
}
