// What the bins are worth, and how that changes when one of them does.

part of bins

const largest_product: i128 = (1 << 106) - 1

// What 1 in a bin is worth, in units.
spec fn weight(bin: Int) -> Int {
  size = power(2, max(bin % bins_per_sign, 1) - 1 + smallest_float_position)
  if bin < bins_per_sign { size } else { -size }
}

spec fn held(bins: [u64]) -> Int {
  last = bins.last() else return 0
  held(bins[..bins.size - 1]) + last * weight(bins.size - 1)
}

spec fn products_held(bins: [i128]) -> Int {
  last = bins.last() else return 0
  products_held(bins[..bins.size - 1]) + last * power(2, bins.size - 1)
}

// Whether there's no infinity or NaN in the bins from `first` up.
spec fn are_finite_from(bins: [u64; bin_count], first: Int) -> Bool {
  (first > positive_not_finite_bin or bins[positive_not_finite_bin] == 0)
    and (first > negative_not_finite_bin or bins[negative_not_finite_bin] == 0)
}

proof fn term_in_its_bin(term: F64, bin: Int, significand: Int) {
  require bin == term.bits() / (1 << fraction_bits)
  require significand
    == term.bits() % (1 << fraction_bits)
      + if bin % bins_per_sign == 0 { 0 } else { 1 << fraction_bits }

  claim significand * weight(bin) == meaning.units_of(term)
  claim (meaning.kind_of(term) == :finite)
    == (bin != positive_not_finite_bin and bin != negative_not_finite_bin)

  big.exponents_add(2, max(bin % bins_per_sign, 1) - 1, smallest_float_position)
}

proof fn held_after_store(before: [u64], after: [u64], at: Int) {
  require 0 <= at < before.size, after.size == before.size
  require every i in 0..before.size { i == at or after[i] == before[i] }

  claim held(after) == held(before) + (after[at] - before[at]) * weight(at)

  last = before.size - 1
  if at < last { held_after_store(before[..last], after[..last], at) }
}

proof fn product_in_its_bin(before: [i128], after: [i128], a: floats.Parts, b: floats.Parts) {
  spec at = a.scale + b.scale

  require at < before.size, after.size == before.size
  require every i in 0..before.size { i == at or after[i] == before[i] }
  require after[at] == before[at] + a.significand * b.significand

  claim products_held(after)
    == products_held(before)
      + (a.significand * power(2, a.scale)) * (b.significand * power(2, b.scale))

  lists.product_of_parts(a, b)
}
