// Adds floats and products to a total, one at a time or in lists. None of this touches the tail.

part of exactsum

// Each faster way to add a list has a fixed cost, which only lists of about these sizes repay.
const min_vector_size = 32
const min_binned_size = 4000

pub fn Total.add(edit self, x: F64) {
  claim never panics
  claim @is_finite() == ((old self).is_finite() and x.is_finite())
  claim @kind == (old @kind).plus(kind_of(x))
  claim @tail == old @tail
  claim if x.is_finite() { @units() == (old self).units() + meaning.units_of(x) }

  if parts_of(x) is some(parts) {
    proof big.exponents_add(2, parts.scale, smallest_float_position)
    @whole_units.add(parts.significand, parts.scale + smallest_float_position)
  } else {
    @kind = @kind.plus(Kind.of(x))
  }
}

pub fn Total.subtract(edit self, x: F64) {
  claim never panics
  claim @is_finite() == ((old self).is_finite() and x.is_finite())
  claim @kind == (old @kind).plus(kind_of(x).negated())
  claim @tail == old @tail
  claim if x.is_finite() { @units() == (old self).units() - meaning.units_of(x) }

  @add(-x)
}

// Adds a * b with all of its digits, even if it's too large or too small to be a float.
pub fn Total.add_product(edit self, a: F64, b: F64) {
  claim never panics
  claim @is_finite() == ((old self).is_finite() and a.is_finite() and b.is_finite())
  claim @kind == (old @kind).plus(kind_of_product(a, b))
  claim @tail == old @tail
  claim if a.is_finite() and b.is_finite() {
    @units() == (old self).units() + steps_of(a) * steps_of(b)
  }

  if parts_of(a) is some(left) and parts_of(b) is some(right) {
    product = i128(left.significand) * right.significand
    position = left.scale + right.scale
    proof lists.product_of_parts(left, right)
    proof accumulator.next_piece(position)
    @whole_units.add(Int(product & ((1 << piece_bits) - 1)), position)
    @whole_units.add(Int(product >> piece_bits), position + piece_bits)
  } else {
    @kind = @kind.plus(Kind.of(a * b))
  }
}

pub fn Total.subtract_product(edit self, a: F64, b: F64) {
  claim never panics
  claim @is_finite() == ((old self).is_finite() and a.is_finite() and b.is_finite())
  claim @kind == (old @kind).plus(kind_of_product(a, b).negated())
  claim @tail == old @tail
  claim if a.is_finite() and b.is_finite() {
    @units() == (old self).units() - steps_of(a) * steps_of(b)
  }

  @add_product(-a, b)
}

// Adds each term. On a long list that's faster than calling `add`.
pub fn Total.add_all(edit self, terms: [F64]) {
  claim never panics
  claim @is_finite() == ((old self).is_finite() and terms.all(x => x.is_finite()))
  claim @kind == (old @kind).plus(kind_of_terms(terms))
  claim @tail == old @tail
  claim if @is_finite() { @units() == (old self).units() + units_of_sum(terms) }

  done = if terms.size < min_vector_size { 0 } else { narrow.add_leading(edit @whole_units, terms) }
  proof lists.next_terms(terms, done, terms.size)
  if terms.size - done < min_binned_size {
    for at in done..terms.size {
      invariant @kind == (old @kind).plus(kind_of_terms(terms[..at]))

      proof lists.next_term(terms, at)
      @add(terms[at])
    }
  } else {
    @kind = @kind.plus(bins.add_all(edit @whole_units, terms[done..]))
  }
}

// Adds each left[i] * right[i]. On long lists that's faster than calling `add_product`.
pub fn Total.add_dot(edit self, left: [F64], right: [F64]) {
  require left.size == right.size

  claim never panics
  claim @is_finite()
    == ((old self).is_finite() and left.all(x => x.is_finite()) and right.all(x => x.is_finite()))
  claim @kind == (old @kind).plus(kind_of_dot(left, right))
  claim @tail == old @tail
  claim if @is_finite() { @units() == (old self).units() + units_of_dot(left, right) }

  proof lists.when_a_dot_is_finite(left, right)
  done = if left.size < min_vector_size {
    0
  } else {
    narrow.add_leading_products(edit @whole_units, left, right)
  }

  proof lists.next_pairs(left, right, done, left.size)
  if left.size - done < min_binned_size {
    for at in done..left.size {
      invariant @kind == (old @kind).plus(kind_of_dot(left[..at], right[..at]))

      proof lists.next_pair(left, right, at)
      @add_product(left[at], right[at])
    }
  } else {
    @kind = @kind.plus(bins.add_dot(edit @whole_units, left[done..], right[done..]))
  }
}
