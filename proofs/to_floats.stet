// Lemmas about what's left of a total as its floats are taken away.

part of exactsum

// Whether a number is small enough to be what's left of a total after `taken` of its floats. The
// floats end at 2^1024, which is 2^3172 units, and each one takes 53 places.
spec fn fits_after(taken: Int, units: Int) -> Bool {
  max(units, -units) <= power(2, max(3172 - 53 * taken, 1073))
}

proof fn the_rest_never_overflows(taken: Int, units: Int) {
  require taken > 0, fits_after(taken, units)

  claim not ratio(units, 1).overflows(:half_even)

  big.power_of_two_is_monotonic(max(3172 - 53 * taken, 1073), 3171)
}

proof fn the_rest_shrinks(taken: Int, units: Int, nearest: F64) {
  require taken >= 0, taken == 0 or fits_after(taken, units)
  require ratio(units, 1).rounds_to(:half_even, nearest), not ratio(units, 1).overflows(:half_even)

  claim fits_after(taken + 1, units - meaning.units_of(nearest))
  claim (nearest == 0.0) == is_negligible(exactly(units))
  claim taken < max_floats or is_negligible(exactly(units))

  place = max(3172 - 53 * taken, 1073)
  scale = max(place - 1127, 0)
  rounding.where_floats_end(units)
  big.power_of_two_is_monotonic(place, scale + 1127)
  rounding.error_is_half_a_place(units, nearest, scale)
  rounding.reaches_only_up_to(units, :half_even, meaning.size_bits(nearest), 1)
}

proof fn only_the_nearest_multiple_divides(number: Int, count: Int, step: Int) {
  spec rest = number - count * step

  require step > 0, 2 * max(rest, -rest) <= step

  claim (max(number, -number) % step == 0) == (rest == 0)
}

proof fn whole_units_have_no_tail(total: Total, units: Int) {
  require total.value().is_same_as(exactly(units))

  claim total.value() == exactly(units)
}

// Floats are whole numbers of steps, so taking them away leaves the digits below a step alone.
proof fn only_underflow_is_left(total: Total, floats: [F64]) {
  spec rest = rest_of(total.value(), floats)

  require is_negligible(rest)

  claim underflows(total.value()) == (rest.numerator != 0)
  claim if rest.numerator == 0 { total.value() == exactly(units_of_sum(floats)) }

  step = power(2, 1074)
  sum_scaled(floats, step, x => steps_of(x), x => meaning.units_of(x))
  value = total.value()
  only_the_nearest_multiple_divides(
    value.numerator,
    floats.sum(x => steps_of(x)),
    step * value.denominator,
  )
  if rest.numerator == 0 { whole_units_have_no_tail(total, units_of_sum(floats)) }
}
