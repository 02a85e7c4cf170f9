// Lemmas about fractions that are the same number, but may be written differently.

import ../meaning { Fraction }

pub proof fn sameness_chains(a: Fraction, b: Fraction, c: Fraction) {
  require b.denominator > 0, a.is_same_as(b), c.is_same_as(b)

  claim a.is_same_as(c)
}

pub proof fn sums_are_the_same(a: Fraction, b: Fraction, term: Fraction) {
  require a.is_same_as(b)

  claim a.plus(term).is_same_as(b.plus(term)) and term.plus(a).is_same_as(term.plus(b))
}

pub proof fn sums_regroup(a: Fraction, b: Fraction, c: Fraction) {
  claim a.plus(b) == b.plus(a) and a.plus(b).plus(c) == a.plus(b.plus(c))
}

pub proof fn only_zero_is_zero(a: Fraction, b: Fraction) {
  require a.denominator > 0, b.denominator > 0, a.is_same_as(b)

  claim (a.numerator == 0) == (b.numerator == 0)
}
