// Lemmas about the parts of a list, which each way of adding one needs.

import big { power }
import ../floats { Parts }
import ../meaning {
  kind_of, kind_of_dot, kind_of_product, kind_of_terms, steps_of, units_of, units_of_dot,
  units_of_sum,
}

pub proof fn next_term(terms: [F64], at: Int) {
  require 0 <= at < terms.size

  claim units_of_sum(terms[..at + 1]) == units_of_sum(terms[..at]) + units_of(terms[at])
  claim kind_of_terms(terms[..at + 1]) == kind_of_terms(terms[..at]).plus(kind_of(terms[at]))
}

pub proof fn next_terms(terms: [F64], start: Int, end: Int) {
  require 0 <= start <= end <= terms.size
  decreases end

  claim units_of_sum(terms[..end]) == units_of_sum(terms[..start]) + units_of_sum(terms[start..end])
  claim kind_of_terms(terms[..end])
    == kind_of_terms(terms[..start]).plus(kind_of_terms(terms[start..end]))

  if start < end {
    next_terms(terms, start, end - 1)
    next_term(terms, end - 1)
    next_term(terms[start..end], end - 1 - start)
  }
}

pub proof fn next_pair(left: [F64], right: [F64], at: Int) {
  require 0 <= at < left.size, right.size == left.size

  claim units_of_dot(left[..at + 1], right[..at + 1])
    == units_of_dot(left[..at], right[..at]) + steps_of(left[at]) * steps_of(right[at])
  claim kind_of_dot(left[..at + 1], right[..at + 1])
    == kind_of_dot(left[..at], right[..at]).plus(kind_of_product(left[at], right[at]))
}

pub proof fn next_pairs(left: [F64], right: [F64], start: Int, end: Int) {
  require 0 <= start <= end <= left.size, right.size == left.size
  decreases end

  claim units_of_dot(left[..end], right[..end])
    == units_of_dot(left[..start], right[..start])
      + units_of_dot(left[start..end], right[start..end])
  claim kind_of_dot(left[..end], right[..end]) == kind_of_dot(left[..start], right[..start])
    .plus(kind_of_dot(left[start..end], right[start..end]))

  if start < end { next_pairs(left, right, start, end - 1) }
}

pub proof fn when_a_dot_is_finite(left: [F64], right: [F64]) {
  require right.size == left.size

  claim (kind_of_dot(left, right) == :finite)
    == (left.all(x => x.is_finite()) and right.all(x => x.is_finite()))

  last = left.size - 1
  if last >= 0 { when_a_dot_is_finite(left[..last], right[..last]) }
}

pub proof fn product_of_parts(left: Parts, right: Parts) {
  claim left.significand * right.significand * power(2, left.scale + right.scale)
    == (left.significand * power(2, left.scale)) * (right.significand * power(2, right.scale))

  big.exponents_add(2, left.scale, right.scale)
}
