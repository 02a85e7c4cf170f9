// Lemmas about a total's floats and its text.

part of exactsum

// Whether a number is small enough to be what's left of a total after `taken` of its floats. The
// floats end at 2^1024, which is 2^3172 units, and each one takes 53 places.
spec fn fits_after(taken: Int, units: Int) -> Bool {
  max(units, -units) <= power(2, max(3172 - 53 * taken, 1073))
}

proof fn the_rest_never_overflows(taken: Int, units: Int) {
  require taken > 0, fits_after(taken, units)

  claim not overflows(units, :half_even)

  big.power_of_two_is_monotonic(max(3172 - 53 * taken, 1073), 3171)
}

proof fn the_rest_shrinks(taken: Int, units: Int, nearest: F64) {
  require taken >= 0, taken == 0 or fits_after(taken, units)
  require rounds_to(units, :half_even, nearest), not overflows(units, :half_even)

  claim fits_after(taken + 1, units - meaning.units_of(nearest))
  claim (nearest == 0.0) == is_negligible(units)
  claim taken < max_floats or is_negligible(units)

  place = max(3172 - 53 * taken, 1073)
  scale = max(place - 1127, 0)
  rounding.where_floats_end(units)
  big.power_of_two_is_monotonic(place, scale + 1127)
  rounding.error_is_half_a_place(units, nearest, scale)
  rounding.reaches_only_up_to(units, :half_even, meaning.size_bits(nearest), 1)
}

// Floats are whole numbers of steps, so taking them away leaves the digits below a step alone.
proof fn only_underflow_is_left(start: Int, floats: [F64]) {
  require is_negligible(start - units_of_sum(floats))

  claim underflows(start) == (start != units_of_sum(floats))

  step = power(2, 1074)
  sum_scaled(floats, step, x => steps_of(x), x => meaning.units_of(x))
}

internal proof fn steps_are_multiples_of_four(steps: Int) {
  claim steps * power(2, 1074) % 4 == 0

  big.exponents_add(2, 2, 1072)
}

proof fn the_stand_in_has_its_sign(total: Total) {
  claim (total.rounding_units() < 0) == (total.value().numerator < 0)
  claim (total.rounding_units() == 0) == (total.value().numerator == 0)
}

internal proof fn equal_values_have_equal_parts(left: Total, right: Total) {
  require left.value().is_same_as(right.value())

  claim left.units() == right.units() and left.value() == right.value()
  claim left.has_tail() == right.has_tail() and left.tail.places() == right.tail.places()

  tails.a_number_has_one_form(left.units(), left.tail, right.units(), right.tail)
}

// Limbs depend on when carries were made, but the number that's written doesn't.
internal proof fn text_only_depends_on_value(left: Total, right: Total) {
  require left == right

  claim left.text() == right.text()

  if left.is_finite() {
    equal_values_have_equal_parts(left, right)
    left.numerator().equals_by_value(right.numerator())
  }
}
