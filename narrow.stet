// Adds blocks of floats that are of similar size, as most real data is, with vector instructions.
//
// Adding a large constant to a float rounds it to a multiple of the constant's last place, and the
// sum's bits count that multiple. Doing so again with what was rounded off splits each term into
// two whole numbers on grids that the block shares. The split is exact for terms within 2^50 of the
// largest. A block is refused if any digit is left over, so a miss only costs time.

import ./accumulator { Accumulator }
import ./floats { Scale, fraction_bits, max_scale, smallest_float_position }

// A term is at most 2^51 steps of a grid, so an Int has room for a block's sum.
const block_size = 512

// At or above this, the rounding error of a product has no digits below the smallest float.
const min_exact_product = F64(1).ldexp(-968)

// A number of steps, each of 2^(scale - 1074).
data Steps { count: Int, scale: Scale }

// Adds whole blocks until one is refused, and returns how many terms that was.
pub fn add_leading(edit accumulator: Accumulator, terms: [F64]) -> Int {
  for start in 0..terms.size by block_size {
    sum = block_sum(terms[start..min(start + block_size, terms.size)]) else return start
    add_steps(edit accumulator, sum)
  }

  terms.size
}

// The same for products, each of which is first split into two floats.
pub fn add_leading_products(edit accumulator: Accumulator, left: [F64], right: [F64]) -> Int {
  require left.size == right.size

  var products = [0.0; block_size], errors = [0.0; block_size]
  for start in 0..left.size by block_size {
    size = min(block_size, left.size - start)
    is_exact = multiply(
      left[start..start + size],
      right[start..start + size],
      edit products[..size],
      edit errors[..size],
    )
    if not is_exact { return start }
    product_sum = block_sum(products[..size]) else return start
    error_sum = block_sum(errors[..size]) else return start
    add_steps(edit accumulator, product_sum)
    add_steps(edit accumulator, error_sum)
  }

  left.size
}

// Writes each rounded product and its error. Returns false if one was too small for that to be
// exact.
simd fn multiply(left: [F64], right: [F64], edit products: [F64], edit errors: [F64]) -> Bool {
  require right.size == left.size, products.size == left.size, errors.size == left.size

  var too_small: u64 = 0
  for at in 0..left.size {
    product = left[at] * right[at]
    products[at] = product
    errors[at] = left[at].mul_add(right[at], -product)
    too_small |= u64((product.abs() < min_exact_product) & (left[at] != 0.0) & (right[at] != 0.0))
  }

  too_small == 0
}

// Returns none if the terms' digits don't all lie on two grids, or if any term isn't finite.
simd fn block_sum(terms: [F64]) -> [Steps; 2]? {
  require terms.size <= block_size

  var largest = 0
  for term in terms {
    largest = max(largest, Int((term.bits() >> fraction_bits) & 0x7ff))
  }

  // This keeps each term within a third of the constant, so that their sum has the same last place.
  coarse = max(largest, 1) + 1
  if coarse >= max_scale { return none }
  fine = max(coarse - fraction_bits, 0)
  (coarse_constant, fine_constant) = (grid_constant(coarse), grid_constant(fine))

  // The sums of bits wrap, and subtracting the constants' bits undoes that.
  var coarse_bits: u64 = 0, fine_bits: u64 = 0, left_over: u64 = 0
  for term in terms {
    on_coarse = term + coarse_constant
    rest = term - (on_coarse - coarse_constant)
    on_fine = rest + fine_constant
    coarse_bits +%= on_coarse.bits()
    fine_bits +%= on_fine.bits()
    left_over |= u64(rest != on_fine - fine_constant)
  }

  if left_over != 0 { return none }
  [
    Steps {
      count: Int.wrap(coarse_bits -% coarse_constant.bits() *% u64(terms.size)),
      scale: coarse,
    },
    Steps { count: Int.wrap(fine_bits -% fine_constant.bits() *% u64(terms.size)), scale: fine },
  ]
}

// Returns the float in the middle of those whose last place is 2^(scale - 1074).
inline fn grid_constant(scale: Scale) -> F64 {
  F64.from_bits((u64(scale + 1) << fraction_bits) | (1 << (fraction_bits - 1)))
}

fn add_steps(edit accumulator: Accumulator, sum: [Steps; 2]) {
  for steps in sum {
    accumulator.add_wide(steps.count, steps.scale + smallest_float_position)
  }
}
