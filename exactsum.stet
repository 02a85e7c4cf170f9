// Adds floats and their products with no rounding until the end, so that the same terms give the
// same bits however they're ordered or grouped.

pub module

must not panic

part total/add
part total/merge
part total/multiply
part total/shorten
part proofs/exactsum

import big { Integer, Nat, power }
import ./accumulator { Accumulator, piece_bits }
import ./bins
import ./failures
import ./floats { Kind, binary_point, parts_of, smallest_float_position }
import ./hexadecimal
import ./meaning {
  are_leading_floats, exactly, is_negligible, kind_of, kind_of_dot, kind_of_product, kind_of_terms,
  units_of_dot, overflows, rounds_to, steps_of, substitute_for, underflows, units_of_sum,
}
import ./narrow
import ./proofs/lists
import ./ratios
import ./rounding
import ./summary
import ./tails { Tail }

pub type Fraction = meaning.Fraction  // This is only for claims.

pub type Overflow = failures.Overflow
pub type Underflow = failures.Underflow
pub type Undefined = failures.Undefined
pub type Summary = summary.Summary

// Floats span 2,098 places, and each one in a list starts at least 53 below the one before.
pub const max_floats = 40

// Returns the sum of the terms, rounded once.
pub fn sum(terms: [F64], direction: Round = :half_even) -> F64 fails Overflow {
  spec kind = kind_of_terms(terms)
  claim never panics
  claim fails == (kind == :finite and overflows(units_of_sum(terms), direction))
  claim if succeeds { kind_of(result) == kind }
  claim if succeeds and kind == :finite { rounds_to(units_of_sum(terms), direction, result) }
  claim if fails Overflow { substitute } {
    identical(substitute, substitute_for(units_of_sum(terms), direction))
  }

  Total.of(terms).round(direction)
}

// Returns the dot product of two lists of the same size, rounded once.
pub fn dot(left: [F64], right: [F64], direction: Round = :half_even) -> F64 fails Overflow {
  require left.size == right.size

  spec kind = kind_of_dot(left, right)
  claim never panics
  claim fails == (kind == :finite and overflows(units_of_dot(left, right), direction))
  claim if succeeds { kind_of(result) == kind }
  claim if succeeds and kind == :finite { rounds_to(units_of_dot(left, right), direction, result) }
  claim if fails Overflow { substitute } {
    identical(substitute, substitute_for(units_of_dot(left, right), direction))
  }

  var total = Total.new()
  total.add_dot(left, right)
  total.round(direction)
}

// An exact running total, which takes about a kilobyte. It has no largest value and no smallest
// digit, and grows if it needs to.
//
// Infinities and NaNs act as they do in float addition. Once a total has taken one it's never
// finite again.
pub type Total {
  whole_units: Accumulator,  // The value in units of 2^-2148, rounded down.
  tail: Tail,                // The rest of the value, which is less than one unit.
  kind: Kind,                // Unless this is `:finite`, the other two fields don't count.
}

// The exact value of a finite total, in units of 2^-2148.
pub spec fn Total.value(self) -> Fraction { exactly(@units()).plus(@tail.value()) }

// That value rounded down, which only changes it if it has digits below one unit.
pub spec fn Total.units(self) -> Int { @whole_units.value() }

// A whole number of units that rounds to the same floats as the exact value, as proved_tails.stet
// shows. Its last bit is set if any digits were dropped.
internal spec fn Total.rounding_units(self) -> Int {
  if @has_tail() and @units() % 2 == 0 { @units() + 1 } else { @units() }
}

// Whether a total is finite, and if it isn't, which infinity or NaN it is.
internal spec fn Total.which_kind(self) -> Kind { @kind }

// Returns a total of zero.
pub fn Total.new() -> Total {
  claim never panics
  claim result.is_finite() and not result.has_tail() and result.units() == 0

  Total { whole_units: Accumulator.new(), tail: Tail.zero(), kind: :finite }
}

// Returns a total of numerator / 2^places units.
fn Total.from_fraction(take numerator: Integer, places: Size) -> Total {
  claim result.is_finite()
  claim result.value().is_same_as(meaning.over_power_of_two(numerator.value(), places))

  (units, tail) = tails.split(numerator, places)
  Total { whole_units: Accumulator.from_integer(units), tail, kind: :finite }
}

pub fn Total.of(terms: [F64]) -> Total {
  claim never panics
  claim result.kind == kind_of_terms(terms) and not result.has_tail()
  claim result.is_finite() == terms.all(x => x.is_finite())
  claim if result.is_finite() { result.units() == units_of_sum(terms) }

  var total = Total.new()
  total.add_all(terms)
  total
}

// Returns false if any term or factor was an infinity or a NaN. A finite total may still be too
// large to round.
pub fn Total.is_finite(self) -> Bool { @kind == :finite }

// Whether it has any digits below one unit.
internal fn Total.has_tail(self) -> Bool { not @tail.is_zero() }

// Returns a finite total's exact value in units, as a numerator over 2^tail.places().
internal fn Total.numerator(self) -> Integer {
  claim result.value() == @value().numerator
  claim if not @has_tail() { result.value() == @units() }

  @tail.joined_to(@whole_units.to_integer())
}

// Returns both totals' numerators, over the product of their denominators.
fn Total.common_numerators(self, other: Total) -> (Integer, Integer) {
  claim result.0.value() == @value().numerator * other.value().denominator
  claim result.1.value() == other.value().numerator * @value().denominator

  if not @has_tail() and not other.has_tail() { return (@numerator(), other.numerator()) }
  (@numerator().shl(other.tail.places()), other.numerator().shl(@tail.places()))
}

// A unit is far below any float, so rounding only needs to know whether there's a tail.
fn Total.stand_in(self) -> Integer {
  claim result.value() == @rounding_units()

  units = @whole_units.to_integer()
  if @has_tail() and not units.magnitude.is_odd() { units.add_int(1) } else { units }
}

// Returns the total as a float, rounded once. By default that's the nearest float. `:floor` and
// `:ceiling` give a lower and an upper bound, while `:down` and `:up` go toward and away from zero.
//
// It fails only if the total is finite and the rounded result is too large for a float.
pub fn Total.round(self, direction: Round = :half_even) -> F64 fails Overflow {
  claim never panics
  claim fails == (@is_finite() and overflows(@rounding_units(), direction))
  claim if succeeds and @is_finite() { rounds_to(@rounding_units(), direction, result) }
  claim if succeeds { kind_of(result) == @kind }
  claim if fails Overflow { substitute } {
    identical(substitute, substitute_for(@rounding_units(), direction))
  }

  match @kind {
    :finite => rounding.to_float(@stand_in(), direction)
    :infinity => F64.infinity()
    :negative_infinity => -F64.infinity()
    :nan => F64.nan()
  }
}

// Returns this total divided by another, rounded once. It's undefined if the divisor is zero.
//
// Infinities and NaNs divide as floats do, except that a finite total over an infinity is +0.0.
pub fn Total.divided_by(self, divisor: Total, direction: Round = :half_even) -> F64
    fails Overflow | Undefined {
  spec answer = meaning.quotient_of(@kind, @value(), divisor.kind, divisor.value())
  claim never panics
  claim if succeeds { answer.rounds_to(direction, result) }
  claim if fails Overflow { substitute } { answer.overflows_to(direction, substitute) }
  claim if fails Undefined(reason) { answer.is_undefined_by(reason) }

  // The totals' common denominator cancels, which leaves one numerator over the other.
  (top, bottom) = @common_numerators(divisor)
  if divisor.is_finite() and bottom.is_zero() { fail Undefined.division_by_zero }

  match (@kind, divisor.kind) {
    (:finite, :finite) => {
      // Their units cancel too, so the shift puts the quotient back in units.
      shifted = top.shl(binary_point)
      signed = if bottom.negative { shifted.neg() } else { shifted }
      ratios.round_quotient(signed, bottom.magnitude, direction)
    }
    (:finite, :infinity | :negative_infinity) => 0.0
    (:infinity, :finite) => if bottom.negative { -F64.infinity() } else { F64.infinity() }
    (:negative_infinity, :finite) => if bottom.negative { F64.infinity() } else { -F64.infinity() }
    else => F64.nan()
  }
}

// Returns the total's square root, rounded once. It's undefined if the total is below zero.
pub fn Total.sqrt(self, direction: Round = :half_even) -> F64 fails Overflow | Undefined {
  spec answer = meaning.root_of(@kind, @value())
  claim never panics
  claim if succeeds { answer.rounds_to(direction, result) }
  claim if fails Overflow { substitute } { answer.overflows_to(direction, substitute) }
  claim if fails Undefined(reason) { answer.is_undefined_by(reason) }

  match @kind {
    :finite => {
      numerator = @numerator()
      if numerator.negative { fail Undefined.negative_root }
      denominator = Nat.from_u64(1).shl(@tail.places())
      ratios.round_root(numerator.magnitude.shl(binary_point), denominator, direction)
    }
    :infinity => F64.infinity()
    :negative_infinity => fail Undefined.negative_root
    :nan => F64.nan()
  }
}

// Returns at most `max_floats` floats that add up to exactly the total. The first is `round()`, and
// each of the others is the nearest float to what's left. Zero has none, and a total that isn't
// finite has just its infinity or NaN.
pub fn Total.to_floats(self) -> List<F64> fails Overflow | Underflow {
  spec is_too_large = @is_finite() and overflows(@rounding_units(), :half_even)
  claim never panics
  claim (fails Overflow { .. }) == is_too_large
  claim if fails Overflow { substitute } {
    identical(substitute, substitute_for(@rounding_units(), :half_even))
  }

  claim (fails Underflow {})
    == (@is_finite() and not is_too_large and underflows(@rounding_units()))
  claim if succeeds and @is_finite() {
    not @has_tail() and units_of_sum(result) == @units() and are_leading_floats(result, @units())
  }

  claim if succeeds { result.size <= max_floats }
  claim if not @is_finite() {
    succeeds and result.size == 1 and kind_of(result[0]) == @kind
  }

  var rest = copy self
  floats = rest.remove_floats(max_floats)
  proof if @is_finite() { only_underflow_is_left(@rounding_units(), floats) }
  if @is_finite() and not rest.stand_in().is_zero() { fail Underflow {} }
  floats
}

// Returns up to `count` of the floats that `to_floats` starts with, and drops the other digits,
// including any that are too small for a float. A count of 2 gives a double-double.
pub fn Total.leading_floats(self, count: Size) -> List<F64> fails Overflow {
  claim never panics
  claim fails == (count > 0 and @is_finite() and overflows(@rounding_units(), :half_even))
  claim if fails Overflow { substitute } {
    identical(substitute, substitute_for(@rounding_units(), :half_even))
  }

  claim if succeeds { result.size <= count }
  claim if succeeds and @is_finite() {
    are_leading_floats(result, @rounding_units())
      and (result.size == count or is_negligible(@rounding_units() - units_of_sum(result)))
  }

  claim if count > 0 and not @is_finite() {
    succeeds and result.size == 1 and kind_of(result[0]) == @kind
  }

  var rest = copy self
  rest.remove_floats(count)
}

fn Total.remove_floats(edit self, count: Size) -> List<F64> fails Overflow {
  spec start = (old self).rounding_units()
  spec was_finite = (old self).is_finite()
  claim never panics
  claim fails == (count > 0 and was_finite and overflows(start, :half_even))
  claim if fails Overflow { substitute } {
    identical(substitute, substitute_for(start, :half_even))
  }

  claim if succeeds { result.size <= min(count, max_floats) }
  claim if succeeds and was_finite {
    units_of_sum(result) + @rounding_units() == start and are_leading_floats(result, start)
  }

  claim if succeeds and was_finite and (result.size < count or result.size == max_floats) {
    is_negligible(@rounding_units())
  }

  claim if count > 0 and not was_finite {
    succeeds and result.size == 1 and kind_of(result[0]) == old @kind
  }

  var floats = List<F64>()
  for taken in 0..count {
    invariant floats.size == taken <= max_floats and @kind == old @kind
    invariant units_of_sum(floats) + @rounding_units() == start
      and are_leading_floats(floats, start)

    // What's left shrinks by 53 places with each float, which is why `max_floats` are enough.
    invariant if taken > 0 {
      was_finite and not overflows(start, :half_even) and fits_after(taken, @rounding_units())
    }

    proof if taken > 0 { the_rest_never_overflows(taken, @rounding_units()) }
    nearest = @round()
    proof if was_finite { the_rest_shrinks(taken, @rounding_units(), nearest) }
    if nearest == 0.0 { break }
    floats.push(nearest)
    if not @is_finite() { break }
    proof steps_are_multiples_of_four(steps_of(nearest))
    @subtract(nearest)
  }

  floats
}

// Returns -1, 0 or 1 as this total is less than, equal to or greater than the other, with no
// rounding. Returns none if either is NaN.
pub fn Total.compare(self, other: Total) -> Int? {
  claim never panics
  claim if @is_finite() and other.is_finite() { result == @value().compare(other.value()) }
  claim (result is none) == (@kind == :nan or other.kind == :nan)

  match (@kind, other.kind) {
    (:nan, _) | (_, :nan) => none
    (:finite, :finite) => {
      (own, others) = @common_numerators(other)
      own.compare(others)
    }
    (:infinity, :infinity) | (:negative_infinity, :negative_infinity) => 0
    (:infinity, _) | (_, :negative_infinity) => 1
    (:negative_infinity, _) | (_, :infinity) => -1
  }
}

// Totals are equal if nothing can tell them apart. So unlike floats, two NaN totals are equal.
Total is Equal {
  fn equals(self, other: Total) -> Bool {
    claim never panics
    claim result
      == (@kind == other.kind and (not @is_finite() or @value().is_same_as(other.value())))

    @kind == other.kind and (@kind == :nan or @compare(other) == 0)
  }
}

// A total prints with every digit, as in "-0x1f.8", or as "inf", "-inf" or "nan". Equal totals have
// the same text, and JSON and the other formats write it too, so a total can be sent anywhere.
pub Total is Shown, FromText {
  misfit = "must be an exact total, such as -0x1f.8"

  fn text(self) -> Text {
    claim never panics
    claim @is_written_as(result)
    claim if @is_finite() { result == hexadecimal.format(@numerator(), @tail.places()) }

    match @kind {
      :finite => hexadecimal.format(@numerator(), @tail.places())
      :infinity => "inf"
      :negative_infinity => "-inf"
      :nan => "nan"
    }
  }

  fn read(text: Str) -> Total? { Total.parse(text) }
}

internal spec fn Total.is_written_as(self, text: [u8]) -> Bool {
  match @kind {
    :finite => meaning.units_of_text(text) is some(written) and written.is_same_as(@value())
    :infinity => text == "inf"
    :negative_infinity => text == "-inf"
    :nan => text == "nan"
  }
}

// Reads a total's text. Returns none for anything else, and never rounds. You have to know that the
// text is all there, since one that's cut short can read as another total.
pub fn Total.parse(text: Str) -> Total? {
  claim never panics
  claim (result is not none)
    == (meaning.units_of_text(text) is not none or text == "inf" or text == "-inf" or text == "nan")
  claim if result is some(total) { total.is_written_as(text) }

  kind: Kind = match text {
    "inf" => :infinity
    "-inf" => :negative_infinity
    "nan" => :nan
    else => {
      (numerator, places) = try hexadecimal.parse(text)
      return Total.from_fraction(numerator, places)
    }
  }

  Total { ..Total.new(), kind }
}
