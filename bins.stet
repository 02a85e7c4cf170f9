// Adds long lists quickly. Terms with the same exponent line up already, so each goes into its
// exponent's bin with no shifting, and the bins go into the accumulator at the end.

part proofs/bins

import big { power }
import ./accumulator { Accumulator }
import ./floats {
  Kind, exponent_bits, exponent_of, fraction_bits, fraction_of, max_scale, not_finite_exponent,
  parts_of, smallest_float_position,
}
import ./meaning { kind_of_dot, kind_of_terms, units_of_dot, units_of_sum }
import ./proofs/lists

// A float's sign and exponent choose its bin. The positive bins come first, and then the negative
// ones, each in order of exponent.
const bins_per_sign = 1 << exponent_bits
const bin_count = 2 * bins_per_sign
type Bin = Int where 0 <= it < bin_count

// Infinities and NaNs land in these two.
const positive_not_finite_bin = not_finite_exponent
const negative_not_finite_bin = bins_per_sign + not_finite_exponent

// A bin is emptied when it gets here, so it always has room for another significand.
const full_bin: u64 = 1 << 63

// A product of significands is under 2^106, so an i128 has room for this many.
const products_per_batch = 1 << 21

// Adds the finite terms, and returns the kind of the whole list's sum.
pub fn add_all(edit accumulator: Accumulator, terms: [F64]) -> Kind {
  spec before = (old accumulator).value()
  claim never panics
  claim result == kind_of_terms(terms)
  claim if result == :finite { accumulator.value() == before + units_of_sum(terms) }

  var bins = [u64(0); bin_count], is_finite = true
  for at, term in terms {
    // Each term so far is in the accumulator or a bin, and an infinity or a NaN has left its mark.
    invariant every sum in bins { sum < full_bin }
    invariant (is_finite and are_finite_from(bins, 0)) == (kind_of_terms(terms[..at]) == :finite)
    invariant if is_finite {
      accumulator.value() + held(bins) == before + units_of_sum(terms[..at])
    }

    spec earlier = bins
    bits = term.bits()
    bin = Int(bits >> fraction_bits)
    leading_one = u64(exponent_of(bits) != 0) << fraction_bits
    sum = bins[bin] + (fraction_of(bits) | leading_one)
    bins[bin] = sum
    if sum >= full_bin {
      is_finite &= add_bin(edit accumulator, bin, sum)
      bins[bin] = 0
    }

    proof term_in_its_bin(term, bin, sum - earlier[bin])
    proof held_after_store(earlier, bins, bin)
    proof lists.next_term(terms, at)
  }

  for bin, sum in bins {
    invariant (is_finite and are_finite_from(bins, bin)) == (kind_of_terms(terms) == :finite)
    invariant if is_finite {
      accumulator.value() + held(bins) - held(bins[..bin]) == before + units_of_sum(terms)
    }

    if sum != 0 { is_finite &= add_bin(edit accumulator, bin, sum) }
  }

  var kind = Kind.finite
  if not is_finite {
    for at, term in terms {
      invariant kind == kind_of_terms(terms[..at])

      kind = kind.plus(Kind.of(term))
    }
  }

  kind
}

// Returns false, and adds nothing, if this is a bin of infinities and NaNs.
fn add_bin(edit accumulator: Accumulator, bin: Bin, sum: u64) -> Bool {
  claim result == (bin != positive_not_finite_bin and bin != negative_not_finite_bin)
  claim if result {
    accumulator.value() == (old accumulator).value() + sum * weight(bin)
  }

  (is_negative, exponent) = (bin >= bins_per_sign, bin % bins_per_sign)
  if exponent == not_finite_exponent { return false }
  scale = max(exponent, 1) - 1
  signed = if is_negative { -i128(sum) } else { i128(sum) }
  accumulator.add_wide(signed, scale + smallest_float_position)
  true
}

// Adds the products of finite pairs, and returns the kind of the whole dot product.
pub fn add_dot(edit accumulator: Accumulator, left: [F64], right: [F64]) -> Kind {
  require left.size == right.size

  spec before = (old accumulator).value()
  claim never panics
  claim result == kind_of_dot(left, right)
  claim if result == :finite { accumulator.value() == before + units_of_dot(left, right) }

  var kind = Kind.finite
  for start in 0..left.size by products_per_batch {
    // The batches so far are in the accumulator.
    invariant if kind == :finite {
      accumulator.value() == before + units_of_dot(left[..start], right[..start])
    }

    // Their kinds are in `kind`, whether or not they're finite.
    invariant kind == kind_of_dot(left[..start], right[..start])

    end = min(start + products_per_batch, left.size)
    proof lists.next_pairs(left, right, start, end)
    kind = kind.plus(add_batch(edit accumulator, left[start..end], right[start..end]))
  }

  kind
}

fn add_batch(edit accumulator: Accumulator, left: [F64], right: [F64]) -> Kind {
  require left.size == right.size <= products_per_batch

  spec before = (old accumulator).value()
  claim never panics
  claim result == kind_of_dot(left, right)
  claim if result == :finite { accumulator.value() == before + units_of_dot(left, right) }

  var bins = [i128(0); 2 * max_scale + 1], kind = Kind.finite
  for at in 0..left.size {
    invariant every sum in bins { -at * largest_product <= sum <= at * largest_product }
    invariant kind == kind_of_dot(left[..at], right[..at])
    invariant if kind == :finite { products_held(bins) == units_of_dot(left[..at], right[..at]) }

    proof lists.next_pair(left, right, at)
    if parts_of(left[at]) is some(a) and parts_of(right[at]) is some(b) {
      spec earlier = bins
      prove meaning.steps_of(left[at]) * meaning.steps_of(right[at])
        == (a.significand * power(2, a.scale)) * (b.significand * power(2, b.scale))
      bins[a.scale + b.scale] += i128(a.significand) * b.significand
      proof product_in_its_bin(earlier, bins, a, b)
    } else {
      kind = kind.plus(Kind.of(left[at] * right[at]))
    }
  }

  for position, sum in bins {
    invariant accumulator.value() == before + products_held(bins[..position])

    if sum != 0 { accumulator.add_wide(sum, position) }
  }

  kind
}
