// Lemmas behind the laws of rounding.

part of proved

proof fn reaching_is_in_order(number: meaning.Real, direction: Round, low: Int, high: Int) {
  require number.denominator > 0, 0 <= low <= high, number.reaches(direction, high)

  claim number.reaches(direction, low)

  if 0 < low < high {
    (inner, outer) = (meaning.units_of_bits(low - 1), meaning.units_of_bits(low))
    (far_inner, far_outer) = (meaning.units_of_bits(high - 1), meaning.units_of_bits(high))
    rounding.next_float_is_larger(high - 1)
    rounding.floats_are_in_order(low, high - 1)
    ratios.excess_falls(number, 2 * inner, 2 * far_inner)
    ratios.excess_falls(number, 2 * outer, 2 * far_outer)
  }
}

// A float's size times the value's denominator, which can be compared with its numerator.
spec fn scaled_size(value: Fraction, bits: Int) -> Int {
  meaning.units_of_bits(bits) * value.denominator
}

proof fn scaled_sizes_are_in_order(value: Fraction, low: Int, high: Int) {
  require value.denominator > 0, 0 <= low <= high

  claim scaled_size(value, low) <= scaled_size(value, high)

  rounding.floats_are_in_order(low, high)
}

proof fn the_nearest_is_no_farther(value: Fraction, nearest: F64, other: F64) {
  require value.denominator > 0, as_real(value).rounds_to(:half_even, nearest)

  claim distance(value, nearest) <= distance(value, other)

  size = max(value.numerator, -value.numerator)
  (chosen, rival) = (meaning.size_bits(nearest), meaning.size_bits(other))

  // The value is between the midpoints on either side of the chosen float.
  if rival < chosen {
    prove 2 * size >= scaled_size(value, chosen - 1) + scaled_size(value, chosen)
    scaled_sizes_are_in_order(value, rival, chosen - 1)
    scaled_sizes_are_in_order(value, chosen - 1, chosen)
  } else if rival > chosen {
    prove 2 * size <= scaled_size(value, chosen) + scaled_size(value, chosen + 1)
    scaled_sizes_are_in_order(value, chosen, chosen + 1)
    scaled_sizes_are_in_order(value, chosen + 1, rival)
  }
}

proof fn square_in_units(value: Fraction, bits: Int) {
  require value.numerator >= 0, bits >= 0

  spec steps = meaning.steps_of_bits(bits)
  claim meaning.root(value.numerator * big.power(2, 2148), value.denominator)
      .excess(2 * meaning.units_of_bits(bits))
    == 4 * (value.numerator - steps * steps * value.denominator) * big.power(2, 2148)

  big.exponents_add(2, 1074, 1074)
}
