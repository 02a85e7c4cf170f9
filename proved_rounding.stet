// What rounding promises, for totals, quotients, roots and figures alike.
//
// Each call that returns a rounded float makes the same claim, about a `meaning.Answer` that says
// what its exact value is. If it succeeds, the answer `rounds_to` the result, and if it fails with
// `Overflow`, the answer `overflows_to` the substitute. These laws follow from those claims.

part of proved

proof fn reaching_is_in_order(number: meaning.Real, direction: Round, low: Int, high: Int) {
  require number.denominator > 0, 0 <= low <= high, number.reaches(direction, high)

  claim number.reaches(direction, low)

  if 0 < low < high {
    (inner, outer) = (meaning.units_of_bits(low - 1), meaning.units_of_bits(low))
    (far_inner, far_outer) = (meaning.units_of_bits(high - 1), meaning.units_of_bits(high))
    rounding.next_float_is_larger(high - 1)
    rounding.floats_are_in_order(low, high - 1)
    ratios.excess_falls(number, 2 * inner, 2 * far_inner)
    ratios.excess_falls(number, 2 * outer, 2 * far_outer)
  }
}

pub proof fn a_number_has_one_rounding(number: meaning.Real, direction: Round, x: F64, y: F64) {
  require number.denominator > 0, number.rounds_to(direction, x)

  claim if number.rounds_to(direction, y) { x.bits() == y.bits() }
  claim not number.overflows_to(direction, y)

  (own, other) = (meaning.size_bits(x), meaning.size_bits(y))
  if number.overflows(direction) {
    reaching_is_in_order(number, direction, own + 1, meaning.infinity_bits)
  }
}

fn rounded_bits(total: Total, direction: Round) -> u64? {
  (total.round(direction) catch _ { return none }).bits()
}

pub proof fn equal_totals_give_the_same_bits(left: Total, right: Total, direction: Round) {
  require left == right

  claim rounded_bits(left, direction) == rounded_bits(right, direction)

  if left.is_finite() { exactsum.equal_values_have_equal_parts(left, right) }
}

// The claims on `sum` and `dot` hold in any direction, so they don't say which is the default.
pub proof fn lists_round_to_nearest_by_default(left: [F64], right: [F64]) {
  require left.size == right.size

  claim if exactsum.sum(left) returns x and x.is_finite() {
    as_real(exactly(meaning.units_of_sum(left))).rounds_to(:half_even, x)
  }

  claim if exactsum.dot(left, right) returns x and x.is_finite() {
    as_real(exactly(meaning.units_of_dot(left, right))).rounds_to(:half_even, x)
  }
}

// The rest are about harm that rounding must never do, and don't rely on how it's defined.

pub proof fn bounds_hold(total: Total) {
  require total.is_finite()

  claim if total.round(:floor) returns low { exactly(units_of(low)).compare(total.value()) <= 0 }
  claim if total.round(:ceiling) returns high {
    exactly(units_of(high)).compare(total.value()) >= 0
  }
}

pub proof fn no_float_is_nearer(total: Total, other: F64) {
  require total.is_finite(), other.is_finite()

  spec value = total.value()
  claim if total.round() returns nearest { distance(value, nearest) <= distance(value, other) }

  if total.round() returns nearest { the_nearest_is_no_farther(value, nearest, other) }
}

// This is the distance times the value's denominator.
spec fn distance(value: Fraction, x: F64) -> Int {
  gap = value.plus(exactly(-units_of(x))).numerator
  max(gap, -gap)
}

// A float's size times the value's denominator, which can be compared with its numerator.
spec fn scaled_size(value: Fraction, bits: Int) -> Int {
  meaning.units_of_bits(bits) * value.denominator
}

proof fn scaled_sizes_are_in_order(value: Fraction, low: Int, high: Int) {
  require value.denominator > 0, 0 <= low <= high

  claim scaled_size(value, low) <= scaled_size(value, high)

  rounding.floats_are_in_order(low, high)
}

proof fn distance_between_sizes(value: Fraction, x: F64) {
  require value.denominator > 0

  spec gap = max(value.numerator, -value.numerator) - scaled_size(value, meaning.size_bits(x))
  claim distance(value, x) >= max(gap, -gap)
  claim if meaning.has_minus(x) == (value.numerator < 0) { distance(value, x) == max(gap, -gap) }
}

proof fn the_nearest_is_no_farther(value: Fraction, nearest: F64, other: F64) {
  require value.denominator > 0, as_real(value).rounds_to(:half_even, nearest)

  claim distance(value, nearest) <= distance(value, other)

  distance_between_sizes(value, nearest)
  distance_between_sizes(value, other)
  size = max(value.numerator, -value.numerator)
  (chosen, rival) = (meaning.size_bits(nearest), meaning.size_bits(other))

  // The value is between the midpoints on either side of the chosen float.
  if rival < chosen {
    prove 2 * size >= scaled_size(value, chosen - 1) + scaled_size(value, chosen)
    scaled_sizes_are_in_order(value, rival, chosen - 1)
    scaled_sizes_are_in_order(value, chosen - 1, chosen)
  } else if rival > chosen {
    prove 2 * size <= scaled_size(value, chosen) + scaled_size(value, chosen + 1)
    scaled_sizes_are_in_order(value, chosen, chosen + 1)
    scaled_sizes_are_in_order(value, chosen + 1, rival)
  }
}

pub proof fn a_total_in_range_never_overflows(total: Total, bound: F64, direction: Round) {
  require bound.is_finite(), total.value().compare(exactly(units_of(bound))) <= 0
  require total.value().compare(exactly(-units_of(bound))) >= 0

  claim rounded_bits(total, direction) is not none

  (value, last) = (total.value(), meaning.infinity_bits - 1)
  scaled_sizes_are_in_order(value, meaning.size_bits(bound), last)
  rounding.next_float_is_larger(last)
  prove scaled_size(value, last) < scaled_size(value, last + 1)
}

pub proof fn bounds_enclose_the_mean(values: Summary) {
  require values.sum.is_finite()

  spec (count, sum) = (values.count.value(), values.sum.units())
  claim if values.mean(:floor) returns low { units_of(low) * count <= sum }
  claim if values.mean(:ceiling) returns high { units_of(high) * count >= sum }
}

// A float's steps times its steps are its square, in units.
pub proof fn bounds_enclose_the_root(total: Total) {
  require total.is_finite()

  claim if total.sqrt(:floor) returns low {
    exactly(steps_of(low) * steps_of(low)).compare(total.value()) <= 0
  }

  claim if total.sqrt(:ceiling) returns high {
    exactly(steps_of(high) * steps_of(high)).compare(total.value()) >= 0
  }

  if total.sqrt(:floor) returns low { square_in_units(total.value(), meaning.size_bits(low)) }
  if total.sqrt(:ceiling) returns high { square_in_units(total.value(), meaning.size_bits(high)) }
}

proof fn square_in_units(value: Fraction, bits: Int) {
  require value.numerator >= 0, bits >= 0

  spec steps = meaning.steps_of_bits(bits)
  claim meaning.root(value.numerator * big.power(2, 2148), value.denominator)
      .excess(2 * meaning.units_of_bits(bits))
    == 4 * (value.numerator - steps * steps * value.denominator) * big.power(2, 2148)

  big.exponents_add(2, 1074, 1074)
}
