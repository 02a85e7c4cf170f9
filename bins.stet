// Adds long lists quickly. Terms with the same exponent line up already, so each goes into its
// exponent's bin with no shifting, and the bins go into the accumulator at the end.

import ./accumulator { Accumulator }
import ./floats { Kind, fraction_bits, max_scale, parts_of, smallest_float_position }

// A float's top 12 bits, which are its sign and exponent, choose its bin.
const bin_count = 1 << 12
type Bin = Int where 0 <= it < bin_count

// A bin is emptied when it gets here, so it always has room for another significand.
const full_bin: u64 = 1 << 63

// A product of significands is under 2^106, so an i128 has room for this many.
const products_per_batch = 1 << 21

// Adds the finite terms, and returns the kind of the whole list's sum.
pub fn add_all(edit accumulator: Accumulator, terms: [F64]) -> Kind {
  var bins = [u64(0); bin_count], is_finite = true
  for term in terms {
    bits = term.bits()
    bin = Int(bits >> fraction_bits)
    leading_one = u64(bin & 0x7ff != 0) << fraction_bits
    sum = bins[bin] + (bits & ((1 << fraction_bits) - 1) | leading_one)
    bins[bin] = sum
    if sum >= full_bin {
      is_finite &= add_bin(edit accumulator, bin, sum)
      bins[bin] = 0
    }
  }

  for bin, sum in bins {
    if sum != 0 { is_finite &= add_bin(edit accumulator, bin, sum) }
  }

  var kind = Kind.finite
  if not is_finite {
    for term in terms { kind = kind.plus(Kind.of(term)) }
  }

  kind
}

// Returns false, and adds nothing, if this is a bin of infinities and NaNs.
fn add_bin(edit accumulator: Accumulator, bin: Bin, sum: u64) -> Bool {
  scale = max(bin & 0x7ff, 1) - 1
  if scale > max_scale { return false }
  signed = if bin < 0x800 { i128(sum) } else { -i128(sum) }
  accumulator.add_wide(signed, scale + smallest_float_position)
  true
}

// Adds the products of finite pairs, and returns the kind of the whole dot product.
pub fn add_dot(edit accumulator: Accumulator, left: [F64], right: [F64]) -> Kind {
  require left.size == right.size

  var kind = Kind.finite
  for start in 0..left.size by products_per_batch {
    end = min(start + products_per_batch, left.size)
    kind = kind.plus(add_batch(edit accumulator, left[start..end], right[start..end]))
  }

  kind
}

fn add_batch(edit accumulator: Accumulator, left: [F64], right: [F64]) -> Kind {
  require left.size == right.size <= products_per_batch

  var bins = [i128(0); 2 * max_scale + 1], kind = Kind.finite
  for at in 0..left.size {
    if parts_of(left[at]) is some(a) and parts_of(right[at]) is some(b) {
      bins[a.scale + b.scale] += i128(a.significand) * b.significand
    } else {
      kind = kind.plus(Kind.of(left[at] * right[at]))
    }
  }

  for position, sum in bins {
    if sum != 0 { accumulator.add_wide(sum, position) }
  }

  kind
}
