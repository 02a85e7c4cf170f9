// Laws about totals that have digits below one unit.
//
// The claims on `round` and the lists of floats are about a whole number that stands in for the
// total. These show that it gives the same answers as the exact value.

part of proved

// Whether a whole number is the exact one, or is odd and less than a unit from it.
spec fn stands_in_for(units: Int, exact: Fraction) -> Bool {
  gap = exact.numerator - units * exact.denominator
  exact.denominator > 0
    and (gap == 0 or units % 2 != 0 and -exact.denominator < gap < exact.denominator)
}

spec fn as_real(exact: Fraction) -> meaning.Real {
  meaning.ratio(exact.numerator, exact.denominator)
}

// No even number lies between the two, and every float and midpoint is an even number of units.
proof fn even_marks_compare_alike(units: Int, exact: Fraction, halves: Int) {
  require stands_in_for(units, exact), halves % 4 == 0

  spec excess = 2 * max(units, -units) - halves
  claim (units < 0) == (exact.numerator < 0)
  claim (as_real(exact).excess(halves) > 0) == (excess > 0)
  claim (as_real(exact).excess(halves) < 0) == (excess < 0)
}

proof fn even_numbers_compare_alike(total: Total, mark: Int) {
  require mark % 2 == 0

  spec gap = total.value().numerator - mark * total.value().denominator
  claim (gap < 0) == (total.rounding_units() < mark)
    and (gap > 0) == (total.rounding_units() > mark)
}

proof fn floats_compare_alike(total: Total, x: F64) {
  claim total.value().compare(exactly(units_of(x)))
    == exactly(total.rounding_units()).compare(exactly(units_of(x)))

  exactsum.steps_are_multiples_of_four(steps_of(x))
  even_numbers_compare_alike(total, units_of(x))
}

// Which of two floats is nearer only depends on the side of their midpoint that the total is on.
proof fn nearness_is_alike(total: Total, x: F64, y: F64) {
  spec (to_x, to_y) = (total.rounding_units() - units_of(x), total.rounding_units() - units_of(y))
  claim if max(to_x, -to_x) <= max(to_y, -to_y) { distance(total, x) <= distance(total, y) }

  exactsum.steps_are_multiples_of_four(steps_of(x))
  exactsum.steps_are_multiples_of_four(steps_of(y))
  middle = (units_of(x) + units_of(y)) / 2
  even_numbers_compare_alike(total, middle)
  denominator = total.value().denominator
  big.multiply_both_sides(denominator, 2 * middle, units_of(x) + units_of(y))
  prove if units_of(x) >= units_of(y) { units_of(x) * denominator >= units_of(y) * denominator }
}

proof fn floats_are_reached_alike(units: Int, exact: Fraction, direction: Round, bits: Int) {
  require stands_in_for(units, exact)

  claim as_real(exact).reaches(direction, bits) == meaning.reaches(units, direction, bits)

  if bits > 0 {
    (inner, outer) = (meaning.units_of_bits(bits - 1), meaning.units_of_bits(bits))
    exactsum.steps_are_multiples_of_four(meaning.steps_of_bits(bits - 1))
    exactsum.steps_are_multiples_of_four(meaning.steps_of_bits(bits))
    even_marks_compare_alike(units, exact, 2 * inner)
    even_marks_compare_alike(units, exact, inner + outer)
    even_marks_compare_alike(units, exact, 2 * outer)
  }
}

// That's still so after some floats have been taken away, as they are for a list of floats.
pub proof fn the_stand_in_rounds_alike(total: Total, taken: [F64], direction: Round, x: F64) {
  spec units = total.rounding_units() - meaning.units_of_sum(taken)
  spec exact = total.value().plus(exactly(-meaning.units_of_sum(taken)))
  claim rounds_to(units, direction, x) == as_real(exact).rounds_to(direction, x)
  claim meaning.overflows(units, direction)
    == as_real(exact).reaches(direction, meaning.infinity_bits)
  claim meaning.is_negligible(units) == (as_real(exact).excess(big.power(2, 1074)) <= 0)
  claim (units < 0) == (exact.numerator < 0)

  sum_scaled(taken, big.power(2, 1074), each => steps_of(each), each => units_of(each))
  exactsum.steps_are_multiples_of_four(taken.sum(each => steps_of(each)))

  // The floats add up to an even number, so taking them away leaves an odd stand-in odd.
  prove stands_in_for(units, exact)
  even_marks_compare_alike(units, exact, big.power(2, 1074))
  floats_are_reached_alike(units, exact, direction, meaning.size_bits(x))
}

pub fn the_exact_value_is_rounded(total: Total, direction: Round) -> ProofOnly<Bool> {
  require total.is_finite()

  claim result

  x = total.round(direction) catch overflow {
    proof the_stand_in_rounds_alike(total, [], direction, 0.0)
    return proof_only(as_real(total.value()).overflows_to(direction, overflow.substitute))
  }

  proof the_stand_in_rounds_alike(total, [], direction, x)
  proof_only(as_real(total.value()).rounds_to(direction, x))
}

pub proof fn a_tail_always_underflows(total: Total) {
  claim meaning.underflows(total.rounding_units())
    == (total.has_tail() or meaning.underflows(total.units()))

  size = max(total.rounding_units(), -total.rounding_units())
  exactsum.steps_are_multiples_of_four(size / big.power(2, 1074))
}
