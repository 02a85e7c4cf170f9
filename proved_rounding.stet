// Laws about rounding totals, quotients, roots and figures.

part of proved

proof fn reaching_is_in_order(number: meaning.Real, direction: Round, low: Int, high: Int) {
  require number.denominator > 0, 0 <= low <= high, number.reaches(direction, high)

  claim number.reaches(direction, low)

  if 0 < low < high {
    (inner, outer) = (meaning.units_of_bits(low - 1), meaning.units_of_bits(low))
    (far_inner, far_outer) = (meaning.units_of_bits(high - 1), meaning.units_of_bits(high))
    rounding.next_float_is_larger(high - 1)
    rounding.floats_are_in_order(low, high - 1)
    ratios.excess_falls(number, 2 * inner, 2 * far_inner)
    ratios.excess_falls(number, 2 * outer, 2 * far_outer)
  }
}

pub proof fn a_number_has_one_rounding(number: meaning.Real, direction: Round, x: F64, y: F64) {
  require number.denominator > 0, number.rounds_to(direction, x)

  claim if number.rounds_to(direction, y) { x.bits() == y.bits() }
  claim not number.overflows_to(direction, y)

  (own, other) = (meaning.size_bits(x), meaning.size_bits(y))
  if number.reaches(direction, meaning.infinity_bits) {
    reaching_is_in_order(number, direction, own + 1, meaning.infinity_bits)
  }
}

// This ties the rounding of quotients to that of totals, whose own laws are about harm.
pub proof fn whole_numbers_round_as_totals_do(units: Int, direction: Round, x: F64) {
  claim meaning.ratio(units, 1).rounds_to(direction, x) == rounds_to(units, direction, x)
}

fn rounded_bits(total: Total, direction: Round) -> u64? {
  (total.round(direction) catch _ { return none }).bits()
}

pub proof fn equal_totals_give_the_same_bits(left: Total, right: Total, direction: Round) {
  require left == right

  claim rounded_bits(left, direction) == rounded_bits(right, direction)

  if left.is_finite() { exactsum.equal_values_have_equal_parts(left, right) }
}

// The claims on `sum` and `dot` hold in any direction, so they don't say which is the default.
pub proof fn lists_round_to_nearest_by_default(left: [F64], right: [F64]) {
  require left.size == right.size

  claim if exactsum.sum(left) returns x and x.is_finite() {
    rounds_to(meaning.units_of_sum(left), :half_even, x)
  }

  claim if exactsum.dot(left, right) returns x and x.is_finite() {
    rounds_to(meaning.units_of_dot(left, right), :half_even, x)
  }
}

// The rest are about harm that rounding must never do, and don't rely on how it's defined.

pub proof fn bounds_hold(total: Total) {
  require total.is_finite()

  claim if total.round(:floor) returns low { exactly(units_of(low)).compare(total.value()) <= 0 }
  claim if total.round(:ceiling) returns high {
    exactly(units_of(high)).compare(total.value()) >= 0
  }

  if total.round(:floor) returns low { floats_compare_alike(total, low) }
  if total.round(:ceiling) returns high { floats_compare_alike(total, high) }
}

pub proof fn no_float_is_nearer(total: Total, other: F64) {
  require total.is_finite(), other.is_finite()

  claim if total.round() returns nearest { distance(total, nearest) <= distance(total, other) }

  if total.round() returns nearest {
    nearness_is_alike(total, nearest, other)
    (chosen, rival) = (meaning.size_bits(nearest), meaning.size_bits(other))
    if rival < chosen { rounding.floats_are_in_order(rival, chosen - 1) }
    if rival > chosen { rounding.floats_are_in_order(chosen + 1, rival) }
    if chosen > 0 { rounding.floats_are_in_order(chosen - 1, chosen) }
    rounding.floats_are_in_order(chosen, chosen + 1)
  }
}

// This is the distance times the total's denominator.
spec fn distance(total: Total, x: F64) -> Int {
  gap = total.value().plus(exactly(-units_of(x))).numerator
  max(gap, -gap)
}

pub proof fn a_total_in_range_never_overflows(total: Total, bound: F64, direction: Round) {
  require bound.is_finite(), total.value().compare(exactly(units_of(bound))) <= 0
  require total.value().compare(exactly(-units_of(bound))) >= 0

  claim rounded_bits(total, direction) is not none

  floats_compare_alike(total, bound)
  floats_compare_alike(total, -bound)
  prove units_of(-bound) == -units_of(bound)
  rounding.floats_are_in_order(meaning.size_bits(bound), meaning.infinity_bits - 1)
  rounding.next_float_is_larger(meaning.infinity_bits - 1)
}

pub proof fn bounds_enclose_the_mean(values: Summary) {
  require values.sum.is_finite()

  spec (count, sum) = (values.count.value(), values.sum.units())
  claim if values.mean(:floor) returns low { units_of(low) * count <= sum }
  claim if values.mean(:ceiling) returns high { units_of(high) * count >= sum }
}

// A float's steps times its steps are its square, in units.
pub proof fn bounds_enclose_the_root(total: Total) {
  require total.is_finite()

  claim if total.sqrt(:floor) returns low {
    exactly(steps_of(low) * steps_of(low)).compare(total.value()) <= 0
  }

  claim if total.sqrt(:ceiling) returns high {
    exactly(steps_of(high) * steps_of(high)).compare(total.value()) >= 0
  }

  if total.sqrt(:floor) returns low { square_in_units(total.value(), meaning.size_bits(low)) }
  if total.sqrt(:ceiling) returns high { square_in_units(total.value(), meaning.size_bits(high)) }
}

proof fn square_in_units(value: Fraction, bits: Int) {
  require value.numerator >= 0, bits >= 0

  spec steps = meaning.steps_of_bits(bits)
  claim meaning.root(value.numerator * big.power(2, 2148), value.denominator)
      .excess(2 * meaning.units_of_bits(bits))
    == 4 * (value.numerator - steps * steps * value.denominator) * big.power(2, 2148)

  big.exponents_add(2, 1074, 1074)
}
