// Laws about multiplying a total.

part of proved

fn multiplied(start: Total, factor: F64) -> Total {
  claim result.which_kind() == meaning.kind_of_multiple(start.which_kind(), start.value(), factor)
  claim if result.is_finite() { result.value().is_same_as(start.value().times(factor)) }

  var total = copy start
  total.multiply(factor)
  total
}

// The floats needn't be finite.
pub fn a_factor_goes_into_each_term(terms: [F64], factor: F64) -> Bool {
  require factor.is_finite()

  claim result

  var products = Total.new()
  for at, x in terms {
    invariant products.which_kind()
      == meaning.kind_of_multiple(meaning.kind_of_terms(terms[..at]), exactly(0), factor)
    invariant if products.is_finite() {
      products.units() * big.power(2, 1074) == meaning.units_of_sum(terms[..at]) * steps_of(factor)
    }

    proof lists.next_term(terms, at)
    products.add_product(x, factor)
  }

  total = Total.of(terms)
  multiple = multiplied(total, factor)
  proof if multiple.is_finite() {
    fractions.sameness_chains(multiple.value(), total.value().times(factor), products.value())
  }

  multiple == products
}

pub fn one_changes_nothing(total: Total) -> Bool {
  claim result

  multiple = multiplied(total, 1.0)
  prove steps_of(1.0) == big.power(2, 1074)
  proof if total.is_finite() {
    fractions.sameness_chains(multiple.value(), total.value().times(1.0), total.value())
  }

  multiple == total
}

pub fn minus_one_subtracts_from_zero(total: Total) -> Bool {
  claim result

  var opposite = Total.new()
  opposite.subtract_total(total)
  multiple = multiplied(total, -1.0)
  prove steps_of(-1.0) == -big.power(2, 1074)
  proof if total.is_finite() {
    fractions.sameness_chains(multiple.value(), total.value().times(-1.0), total.value().negated())
    fractions.sameness_chains(multiple.value(), total.value().negated(), opposite.value())
  }

  multiple == opposite
}

// The harm would be a total that vanishes after many small factors, or survives a zero.
pub fn only_zero_gives_zero(total: Total, factor: F64) -> Bool {
  require total.is_finite(), factor.is_finite()

  claim result

  (multiple, zero) = (multiplied(total, factor), Total.new())
  proof fractions.only_zero_is_zero(multiple.value(), total.value().times(factor))
  (multiple == zero) == (total == zero or factor == 0.0)
}

// This ties the meaning of a multiple's kind to float arithmetic.
pub proof fn multiples_act_as_floats_do(a: F64, b: F64) {
  require not a.is_finite() or not b.is_finite()

  claim meaning.kind_of_multiple(kind_of(a), exactly(units_of(a)), b) == kind_of(a * b)
}
