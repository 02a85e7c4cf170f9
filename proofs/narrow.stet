// What pieces are worth, and why cutting a term into them loses nothing.

part of narrow

spec fn Pieces.value(self) -> Int { (@high << 106) + (@middle << 53) + @low }

// Whether no piece is larger than `count` terms could make it.
spec fn Pieces.is_within(self, count: Int) -> Bool {
  limit = count << piece_bits
  -limit <= @high <= limit and -limit <= @middle <= limit and -limit <= @low <= limit
}

// A float's significand and scale, from its bits.
spec fn size_of(bits: u64) -> Int {
  bits % (1 << 52) + if bits % (1 << 63) < 1 << 52 { 0 } else { 1 << 52 }
}

spec fn scale_of(bits: u64) -> Int { max(bits % (1 << 63) / (1 << 52), 1) - 1 }

// Whether a value is size * 2^lift with this sign. Only zero can have a lift that's out of reach.
spec fn is_lifted(value: Int, size: Int, lift: Int, is_negative: Bool) -> Bool {
  opaque
  if size == 0 { return value == 0 }
  0 <= lift <= reach and (if is_negative { -value } else { value }) == size * power(2, lift)
}

proof fn pieces_add_up(sum: Pieces, next: Pieces, count: Int, step: Int) {
  require 0 <= count < block_size, sum.is_within(count), next.is_within(1)

  claim sum.plus(next).is_within(count + 1)
  claim sum.plus(next).value() * step == sum.value() * step + next.value() * step
}

proof fn flips(number: u64, minus: u64) {
  require minus == 0 or minus == u64.max_value()

  spec piece = number & piece_mask
  claim (number ^ minus) & piece_mask == if minus == 0 { piece } else { piece_mask - piece }
  claim if number <= piece_mask {
    Int.wrap(number ^ minus) == if minus == 0 { Int(number) } else { -1 - Int(number) }
  }
}

proof fn lifting_is_exact(piece: u64, lift: u64) {
  require piece <= piece_mask

  claim carried_up(piece, lift) <= piece
  claim if piece == 0 { shifted_up(piece, lift) == 0 }
  claim if lift <= reach {
    (carried_up(piece, lift) << piece_bits) + (shifted_up(piece, lift) & piece_mask)
      == piece * power(2, lift)
  } by {
    big.power_of_two_is_shift(lift)
  }
}

proof fn lifting_a_pair_is_exact(upper: u64, lower: u64, lift: u64) {
  require upper <= piece_mask, lower <= piece_mask

  spec high = carried_up(upper, lift)
  spec middle = (shifted_up(upper, lift) | carried_up(lower, lift)) & piece_mask
  spec low = shifted_up(lower, lift) & piece_mask
  claim high <= piece_mask
  claim if upper == 0 and lower == 0 { high == 0 and middle == 0 and low == 0 }
  claim if lift <= reach {
    (high << 106) + (middle << 53) + low == ((upper << piece_bits) + lower) * power(2, lift)
  }

  lifting_is_exact(upper, lift)
  lifting_is_exact(lower, lift)

  // The two parts of the middle piece have no bits in common.
  prove if lift <= reach {
    middle == (shifted_up(upper, lift) & piece_mask) + carried_up(lower, lift)
  } by bits
}

proof fn halves_multiply(a: Int, b: Int, a_low: Int, a_high: Int, b_low: Int, b_high: Int) {
  require 0 <= a_low < 1 << 32, 0 <= a_high < 1 << 21, a == (a_high << 32) + a_low
  require 0 <= b_low < 1 << 32, 0 <= b_high < 1 << 21, b == (b_high << 32) + b_low

  claim a * b
    == ((a_high * b_high) << 64) + ((a_low * b_high + a_high * b_low) << 32) + a_low * b_low
  claim a * b < 1 << 106 and a_low * b_high < 1 << 53 and a_high * b_low < 1 << 53
}

proof fn steps_from_fields(x: F64) {
  spec size = size_of(x.bits()) * power(2, scale_of(x.bits()))
  claim steps_of(x) == if meaning.has_minus(x) { -size } else { size }
}

proof fn lift_and_base(value: Int, size: Int, scale: Int, base: Int, is_negative: Bool) {
  require base >= 0, is_lifted(value, size, scale - base, is_negative)

  claim value * power(2, base)
    == if is_negative { -(size * power(2, scale)) } else { size * power(2, scale) }
}

proof fn term_is_in_place(term: F64, base: Base, value: Int) {
  spec bits = term.bits()

  require is_lifted(value, size_of(bits), scale_of(bits) - base, meaning.has_minus(term))

  claim kind_of(term) == :finite
  claim value * power(2, base + smallest_float_position) == meaning.units_of(term)

  steps_from_fields(term)
  lift_and_base(value, size_of(bits), scale_of(bits), base, meaning.has_minus(term))
  big.exponents_add(2, base, smallest_float_position)
}

proof fn product_is_in_place(left: F64, right: F64, base: ProductBase, value: Int) {
  spec size = size_of(left.bits()) * size_of(right.bits())
  spec scale = scale_of(left.bits()) + scale_of(right.bits())
  spec is_negative = meaning.has_minus(left) != meaning.has_minus(right)

  require is_lifted(value, size, scale - base, is_negative)

  claim value * power(2, base) == steps_of(left) * steps_of(right)

  steps_from_fields(left)
  steps_from_fields(right)
  lift_and_base(value, size, scale, base, is_negative)
  big.exponents_add(2, scale_of(left.bits()), scale_of(right.bits()))
}
