// What rounding promises, for totals, quotients, roots and figures alike.
//
// Each call that returns a rounded float makes the same claim, about a `meaning.Answer` that says
// what its exact value is. If it succeeds, the answer `rounds_to` the result, and if it fails with
// `Overflow`, the answer `overflows_to` the substitute. Each float in a total's list
// is rounded in the same sense, from what those before it leave. These laws follow from those
// claims.

part of proved

pub proof fn a_number_has_one_rounding(number: meaning.Real, direction: Round, x: F64, y: F64) {
  require number.denominator > 0, number.rounds_to(direction, x)

  claim if number.rounds_to(direction, y) { x.bits() == y.bits() }
  claim not number.overflows_to(direction, y)

  (own, other) = (meaning.size_bits(x), meaning.size_bits(y))
  if number.overflows(direction) {
    reaching_is_in_order(number, direction, own + 1, meaning.infinity_bits)
  }
}

fn rounded_bits(total: Total, direction: Round) -> u64? {
  (total.round(direction) catch _ { return none }).bits()
}

pub proof fn equal_totals_give_the_same_bits(left: Total, right: Total, direction: Round) {
  require left == right

  claim rounded_bits(left, direction) == rounded_bits(right, direction)

  if left.is_finite() { exactsum.equal_values_have_equal_parts(left, right) }
}

// The claims on `sum` and `dot` hold in any direction, so they don't say which is the default.
pub proof fn lists_round_to_nearest_by_default(left: [F64], right: [F64]) {
  require left.size == right.size

  claim if exactsum.sum(left) returns x and x.is_finite() {
    as_real(exactly(meaning.units_of_sum(left))).rounds_to(:half_even, x)
  }

  claim if exactsum.dot(left, right) returns x and x.is_finite() {
    as_real(exactly(meaning.units_of_dot(left, right))).rounds_to(:half_even, x)
  }
}

// The rest are about harm that rounding must never do, and don't rely on how it's defined.

pub proof fn bounds_hold(total: Total) {
  require total.is_finite()

  claim if total.round(:floor) returns low { exactly(units_of(low)).compare(total.value()) <= 0 }
  claim if total.round(:ceiling) returns high {
    exactly(units_of(high)).compare(total.value()) >= 0
  }
}

pub proof fn no_float_is_nearer(total: Total, other: F64) {
  require total.is_finite(), other.is_finite()

  spec value = total.value()
  claim if total.round() returns nearest { distance(value, nearest) <= distance(value, other) }

  if total.round() returns nearest { the_nearest_is_no_farther(value, nearest, other) }
}

// This is the distance times the value's denominator.
spec fn distance(value: Fraction, x: F64) -> Int {
  gap = value.plus(exactly(-units_of(x))).numerator
  max(gap, -gap)
}

pub proof fn a_total_in_range_never_overflows(total: Total, bound: F64, direction: Round) {
  require bound.is_finite(), total.value().compare(exactly(units_of(bound))) <= 0
  require total.value().compare(exactly(-units_of(bound))) >= 0

  claim rounded_bits(total, direction) is not none

  (value, last) = (total.value(), meaning.infinity_bits - 1)
  scaled_sizes_are_in_order(value, meaning.size_bits(bound), last)
  rounding.next_float_is_larger(last)
  prove scaled_size(value, last) < scaled_size(value, last + 1)
}

pub proof fn bounds_enclose_the_mean(values: Summary) {
  require values.sum.is_finite()

  spec (count, sum) = (values.count.value(), values.sum.units())
  claim if values.mean(:floor) returns low { units_of(low) * count <= sum }
  claim if values.mean(:ceiling) returns high { units_of(high) * count >= sum }
}

// A float's steps times its steps are its square, in units.
pub proof fn bounds_enclose_the_root(total: Total) {
  require total.is_finite()

  claim if total.sqrt(:floor) returns low {
    exactly(steps_of(low) * steps_of(low)).compare(total.value()) <= 0
  }

  claim if total.sqrt(:ceiling) returns high {
    exactly(steps_of(high) * steps_of(high)).compare(total.value()) >= 0
  }

  if total.sqrt(:floor) returns low { square_in_units(total.value(), meaning.size_bits(low)) }
  if total.sqrt(:ceiling) returns high { square_in_units(total.value(), meaning.size_bits(high)) }
}
