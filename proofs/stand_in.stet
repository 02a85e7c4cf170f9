// Lemmas that show why a total's stand-in rounds as its exact value does.

part of exactsum

// What `Total.stand_in` returns.
spec fn stand_in_of(total: Total) -> Int {
  if total.has_tail() and total.units() % 2 == 0 { total.units() + 1 } else { total.units() }
}

proof fn steps_are_multiples_of_four(steps: Int) {
  claim steps * power(2, 1074) % 4 == 0

  big.exponents_add(2, 2, 1072)
}

// Whether a whole number is the exact one, or is odd and less than a unit from it.
spec fn stands_in_for(units: Int, exact: Fraction) -> Bool {
  gap = exact.numerator - units * exact.denominator
  exact.denominator > 0
    and (gap == 0 or units % 2 != 0 and -exact.denominator < gap < exact.denominator)
}

// No even number lies between the two, and every float and midpoint is an even number of units.
proof fn even_marks_compare_alike(units: Int, exact: Fraction, halves: Int) {
  require stands_in_for(units, exact), halves % 4 == 0

  spec excess = 2 * max(units, -units) - halves
  claim (units < 0) == (exact.numerator < 0)
  claim (as_real(exact).excess(halves) > 0) == (excess > 0)
  claim (as_real(exact).excess(halves) < 0) == (excess < 0)
}

proof fn floats_are_reached_alike(units: Int, exact: Fraction, direction: Round, bits: Int) {
  require stands_in_for(units, exact)

  claim as_real(exact).reaches(direction, bits) == ratio(units, 1).reaches(direction, bits)

  if bits > 0 {
    (inner, outer) = (meaning.units_of_bits(bits - 1), meaning.units_of_bits(bits))
    steps_are_multiples_of_four(meaning.steps_of_bits(bits - 1))
    steps_are_multiples_of_four(meaning.steps_of_bits(bits))
    even_marks_compare_alike(units, exact, 2 * inner)
    even_marks_compare_alike(units, exact, inner + outer)
    even_marks_compare_alike(units, exact, 2 * outer)
  }
}

proof fn the_stand_in_rounds_alike(total: Total, direction: Round) {
  spec (units, exact) = (stand_in_of(total), total.value())
  claim every bits: Int {
    as_real(exact).reaches(direction, bits) == ratio(units, 1).reaches(direction, bits)
  } by {
    floats_are_reached_alike(units, exact, direction, bits)
  }

  claim is_negligible(exact) == is_negligible(exactly(units))
  claim (units < 0) == (exact.numerator < 0)

  even_marks_compare_alike(units, exact, power(2, 1074))
}
