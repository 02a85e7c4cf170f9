// Adds blocks of floats that are of similar size, as most real data is, with vector instructions.
//
// A block's terms share a base, which is the lowest scale that any of them may have. Each term's
// significand is lifted to its place above the base and cut into pieces, and the pieces are summed
// in plain Ints. A block is refused if a term is out of reach of the base, so a miss only costs
// time.
//
// This uses only integer arithmetic, since the prover can't show that a float operation is exact.

part proofs/narrow

import big { power }
import ./accumulator { Accumulator, piece_bits }
import ./floats {
  exponent_bias, exponent_mask, exponent_of, fraction_bits, fraction_of, max_scale, sign_position,
  smallest_float_position,
}
import ./meaning {
  kind_of, kind_of_dot, kind_of_product, kind_of_terms, steps_of, units_of_dot, units_of_sum,
}
import ./proofs/lists

// A piece is at most 2^53, so an Int has room for a block's sum.
const block_size = 512

// How far above the base a term may be, so that lifting it only takes one more piece.
const reach = piece_bits

// How many of those places are left above a block's largest term, so that the next block can
// usually keep the base.
const headroom = 2

type Base = Int where 0 <= it <= max_scale - reach
type ProductBase = Int where 0 <= it <= 2 * max_scale - reach

const piece_mask: u64 = (1 << piece_bits) - 1

// A term or a block's sum, which is high * 2^106 + middle * 2^53 + low steps of the base. Only
// products need `high`. If the top bit of `miss` is set, the pieces mean nothing.
data Pieces { high: Int = 0, middle: Int = 0, low: Int = 0, miss: u64 = 0 }

inline fn Pieces.is_exact(self) -> Bool { @miss < 1 << 63 }

inline fn Pieces.plus(self, other: Pieces) -> Pieces {
  claim result.is_exact() == (@is_exact() and other.is_exact())

  Pieces {
    high: @high +% other.high,
    middle: @middle +% other.middle,
    low: @low +% other.low,
    miss: @miss | other.miss,
  }
}

// Adds whole blocks until one is refused, and returns how many terms that was.
//
// The count's range is a claim of its own, since only a short claim removes a caller's guards.
pub fn add_leading(edit accumulator: Accumulator, terms: [F64]) -> Int {
  spec before = (old accumulator).value()
  claim never panics
  claim 0 <= result <= terms.size
  claim kind_of_terms(terms[..result]) == :finite
  claim accumulator.value() == before + units_of_sum(terms[..result])

  var base: Base = 0
  for start in 0..terms.size by block_size {
    invariant kind_of_terms(terms[..start]) == :finite
    invariant accumulator.value() == before + units_of_sum(terms[..start])

    end = min(start + block_size, terms.size)
    block = terms[start..end]
    proof lists.next_terms(terms, start, end)
    if start > 0 and add_block(edit accumulator, block, base) { continue }
    base = base_for(block)
    if not add_block(edit accumulator, block, base) { return start }
  }

  terms.size
}

// The same for products.
pub fn add_leading_products(edit accumulator: Accumulator, left: [F64], right: [F64]) -> Int {
  require left.size == right.size

  spec before = (old accumulator).value()
  claim never panics
  claim 0 <= result <= left.size
  claim kind_of_dot(left[..result], right[..result]) == :finite
  claim accumulator.value() == before + units_of_dot(left[..result], right[..result])

  var base: ProductBase = 0
  for start in 0..left.size by block_size {
    invariant accumulator.value() == before + units_of_dot(left[..start], right[..start])

    end = min(start + block_size, left.size)
    proof lists.next_pairs(left, right, start, end)
    (a, b) = (left[start..end], right[start..end])
    if start > 0 and add_product_block(edit accumulator, a, b, base) { continue }
    base = base_for_products(a, b)
    if not add_product_block(edit accumulator, a, b, base) { return start }
  }

  left.size
}

// A base is only a guess, and a bad one just has its block refused.
simd fn base_for(terms: [F64]) -> Base {
  var largest: u32 = 0
  for term in terms { largest = max(largest, u32(exponent_of(term.bits()))) }
  (Int(largest) - 1 + headroom - reach).clamp(0, max_scale - reach)
}

simd fn base_for_products(left: [F64], right: [F64]) -> ProductBase {
  require left.size == right.size

  var largest: u32 = 0
  for at in 0..left.size {
    largest = max(largest, u32(exponent_of((left[at] * right[at]).bits())))
  }

  // Two scales add up to their product's exponent field plus this, or to one less.
  offset = exponent_bias - 2
  (Int(largest) + offset + headroom - reach).clamp(0, 2 * max_scale - reach)
}

// Returns false, and adds nothing, if any term is out of reach or isn't finite.
simd fn add_block(edit accumulator: Accumulator, terms: [F64], base: Base) -> Bool {
  require terms.size <= block_size

  spec before = (old accumulator).value()
  claim if result { kind_of_terms(terms) == :finite }
  claim accumulator.value() == before + if result { units_of_sum(terms) } else { 0 }

  spec step = power(2, base + smallest_float_position)
  var sum = Pieces {}
  for at, term in terms {
    invariant sum.is_within(at) and sum.high == 0
    invariant if sum.is_exact() {
      kind_of_terms(terms[..at]) == :finite and sum.value() * step == units_of_sum(terms[..at])
    }

    pieces = pieces_of(term, base)
    proof pieces_add_up(sum, pieces, at, step)
    sum = sum.plus(pieces)
  }

  if not sum.is_exact() { return false }
  accumulator.add_wide((i128(sum.middle) << piece_bits) + sum.low, base + smallest_float_position)
  true
}

simd fn add_product_block(
  edit accumulator: Accumulator,
  left: [F64],
  right: [F64],
  base: ProductBase,
) -> Bool {
  require left.size == right.size <= block_size

  spec before = (old accumulator).value()
  claim if result { kind_of_dot(left, right) == :finite }
  claim accumulator.value() == before + if result { units_of_dot(left, right) } else { 0 }

  spec step = power(2, base)
  var sum = Pieces {}
  for at in 0..left.size {
    invariant sum.is_within(at)
    invariant if sum.is_exact() {
      kind_of_dot(left[..at], right[..at]) == :finite
        and sum.value() * step == units_of_dot(left[..at], right[..at])
    }

    pieces = pieces_of_product(left[at], right[at], base)
    proof pieces_add_up(sum, pieces, at, step)
    sum = sum.plus(pieces)
  }

  if not sum.is_exact() { return false }
  proof big.exponents_add(2, base, piece_bits)
  accumulator.add_wide(sum.low, base)
  accumulator.add_wide((i128(sum.high) << piece_bits) + sum.middle, base + piece_bits)
  true
}

// The rest runs in vector lanes, so it has no branches, and uses masks of all ones or all zeros.
// Flipping a number's bits and adding one negates it.

// An infinity or a NaN is out of reach of every base, and a zero is never missed.
inline fn pieces_of(term: F64, base: Base) -> Pieces {
  claim result.is_within(1) and result.high == 0
  claim if result.is_exact() {
    kind_of(term) == :finite
      and result.value() * power(2, base + smallest_float_position) == meaning.units_of(term)
  }

  bits = term.bits()

  // Masking first shares that step with `subnormal_mask`, so it's quicker here than `exponent_of`.
  lift = ((bits & exponent_mask) >> fraction_bits) -% subnormal_mask(bits) -% u64(base + 1)
  prove Int.wrap(lift) == scale_of(bits) - base  // A term below the base wraps to a negative lift.
  pieces = lifted(significand_of(bits), lift, sign_mask(bits))
  proof if pieces.is_exact() { term_is_in_place(term, base, pieces.value()) }
  pieces
}

inline fn pieces_of_product(left: F64, right: F64, base: ProductBase) -> Pieces {
  claim result.is_within(1)
  claim if result.is_exact() {
    kind_of_product(left, right) == :finite
      and result.value() * power(2, base) == steps_of(left) * steps_of(right)
  }

  (a, b) = (left.bits(), right.bits())
  exponents = ((a & exponent_mask) +% (b & exponent_mask)) >> fraction_bits
  lift = exponents -% subnormal_mask(a) -% subnormal_mask(b) -% u64(base + 2)
  not_finite = next_exponent(a) | next_exponent(b)
  (upper, lower) = multiply(significand_of(a), significand_of(b))
  minus = sign_mask(a ^ b)
  prove (minus != 0) == (meaning.has_minus(left) != meaning.has_minus(right))
  pieces = lifted_pair(upper, lower, lift, minus)
  proof if pieces.is_exact() { product_is_in_place(left, right, base, pieces.value()) }
  Pieces { ..pieces, miss: pieces.miss | not_finite }
}

// Returns piece * 2^lift, negated if `minus` is all ones.
inline fn lifted(piece: u64, lift: u64, minus: u64) -> Pieces {
  proved require piece <= piece_mask and (minus == 0 or minus == u64.max_value())

  claim result.is_within(1) and result.high == 0
  claim if result.is_exact() { is_lifted(result.value(), piece, Int.wrap(lift), minus != 0) }

  (carried, shifted) = (carried_up(piece, lift), shifted_up(piece, lift))
  proof lifting_is_exact(piece, lift)
  proof flips(carried, minus)
  proof flips(shifted, minus)
  Pieces {
    middle: Int.wrap(carried ^ minus),
    low: Int.wrap(((shifted ^ minus) & piece_mask) -% minus),
    miss: out_of_reach(piece, lift),
  }
}

// The same for the number upper * 2^53 + lower.
inline fn lifted_pair(upper: u64, lower: u64, lift: u64, minus: u64) -> Pieces {
  proved require max(upper, lower) <= piece_mask and (minus == 0 or minus == u64.max_value())

  claim result.is_within(1)
  claim if result.is_exact() {
    is_lifted(result.value(), (upper << piece_bits) + lower, Int.wrap(lift), minus != 0)
  }

  high = carried_up(upper, lift)
  middle = shifted_up(upper, lift) | carried_up(lower, lift)
  low = shifted_up(lower, lift)
  proof lifting_a_pair_is_exact(upper, lower, lift)
  proof flips(high, minus)
  proof flips(middle, minus)
  proof flips(low, minus)
  Pieces {
    high: Int.wrap(high ^ minus),
    middle: Int.wrap((middle ^ minus) & piece_mask),
    low: Int.wrap(((low ^ minus) & piece_mask) -% minus),
    miss: out_of_reach(upper | lower, lift),
  }
}

// Returns a product as two pieces. Vectors can only multiply 32 bits by 32.
inline fn multiply(a: u64, b: u64) -> (u64, u64) {
  proved require max(a, b) <= piece_mask

  claim max(result.0, result.1) <= piece_mask and (result.0 << piece_bits) + result.1 == a * b

  (a_low, a_high, b_low, b_high) = (a & 0xffff_ffff, a >> 32, b & 0xffff_ffff, b >> 32)
  proof halves_multiply(a, b, a_low, a_high, b_low, b_high)
  low = a_low * b_low
  middle = a_low * b_high +% a_high * b_low +% (low >> 32)
  prove middle == a_low * b_high + a_high * b_low + low / (1 << 32)
  lower = ((middle <<% 43) >> 11) | (low & 0xffff_ffff)
  prove lower == middle % (1 << 21) * (1 << 32) + low % (1 << 32)
  (((a_high * b_high) <<% 11) +% (middle >> 21), lower)
}

inline fn significand_of(bits: u64) -> u64 {
  claim result == size_of(bits)

  fraction_of(bits) | (~subnormal_mask(bits) & (1 << fraction_bits))
}

inline fn subnormal_mask(bits: u64) -> u64 {
  if bits & exponent_mask == 0 { u64.max_value() } else { 0 }
}

inline fn sign_mask(bits: u64) -> u64 { u64.wrap(Int.wrap(bits) >> sign_position) }

// This carries into the top bit for an infinity or a NaN.
inline fn next_exponent(bits: u64) -> u64 { (bits & exponent_mask) +% (1 << fraction_bits) }

// Sets the top bit if there are digits to lift, and the lift is negative or beyond the reach.
inline fn out_of_reach(digits: u64, lift: u64) -> u64 {
  claim if digits <= piece_mask { (result < 1 << 63) == (digits == 0 or lift <= reach) }

  (lift | (reach -% lift)) & (0 -% digits)
}

inline fn shifted_up(piece: u64, lift: u64) -> u64 {
  if lift < 64 { piece <<% lift } else { 0 }
}

// The digits that a lift moves into the next piece.
inline fn carried_up(piece: u64, lift: u64) -> u64 {
  drop = piece_bits -% lift
  if drop < 64 { piece >> drop } else { 0 }
}
