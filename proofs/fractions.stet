// Lemmas about fractions that are the same number, but may be written differently.

import big
import ../meaning { Fraction }

pub proof fn sameness_chains(a: Fraction, b: Fraction, c: Fraction) {
  require b.denominator > 0, a.is_same_as(b), c.is_same_as(b)

  claim a.is_same_as(c)

  big.multiply_both_sides(c.denominator, a.numerator * b.denominator, b.numerator * a.denominator)
  big.multiply_both_sides(a.denominator, c.numerator * b.denominator, b.numerator * c.denominator)
  prove (a.numerator * c.denominator - c.numerator * a.denominator) * b.denominator == 0
}

pub proof fn sums_are_the_same(a: Fraction, b: Fraction, term: Fraction) {
  require a.is_same_as(b)

  claim a.plus(term).is_same_as(b.plus(term)) and term.plus(a).is_same_as(term.plus(b))

  big.multiply_both_sides(
    term.denominator * term.denominator,
    a.numerator * b.denominator,
    b.numerator * a.denominator,
  )
}

pub proof fn sums_regroup(a: Fraction, b: Fraction, c: Fraction) {
  claim a.plus(b) == b.plus(a) and a.plus(b).plus(c) == a.plus(b.plus(c))
}

pub proof fn only_zero_is_zero(a: Fraction, b: Fraction) {
  require a.denominator > 0, b.denominator > 0, a.is_same_as(b)

  claim (a.numerator == 0) == (b.numerator == 0)
}
