// Lemmas about what a list of limbs is worth.

part of accumulator

proof fn next_limb(limbs: [i128], at: Int) {
  require 0 <= at < limbs.size

  claim worth(limbs[..at + 1]) == worth(limbs[..at]) + limbs[at] * power(2, 64 * at)
  claim power(2, 64 * (at + 1)) == (1 << 64) * power(2, 64 * at)

  big.exponents_add(2, 64, 64 * at)
}

proof fn next_word(words: [u64], at: Int) {
  require 0 <= at < words.size

  claim big.limbs_value(words[..at + 1])
    == big.limbs_value(words[..at]) + words[at] * power(2, 64 * at)
  claim big.limbs_value(words[..at]) < power(2, 64 * at)

  big.value_after_push(words[..at], words[at])
  big.value_upper_bound(words[..at])
  big.limb_place_value(at)
}

pub proof fn next_piece(position: Int) {
  require position >= 0

  claim power(2, position + piece_bits) == (1 << piece_bits) * power(2, position)
}

proof fn shifts_combine(piece: Int, shift: Int, base: Int) {
  require 0 <= shift < 64, base >= 0

  claim piece * (1 << shift) * power(2, base) == piece * power(2, base + shift)
}

proof fn zeros_add_nothing(limbs: [i128], size: Int) {
  require 0 <= size <= limbs.size, every i in size..limbs.size { limbs[i] == 0 }

  claim worth(limbs) == worth(limbs[..size])

  if size < limbs.size { zeros_add_nothing(limbs[..limbs.size - 1], size) }
}

proof fn worth_after_store(before: [i128], after: [i128], at: Int) {
  require 0 <= at < before.size, after.size == before.size
  require every i in 0..before.size { i == at or after[i] == before[i] }

  claim worth(after) == worth(before) + (after[at] - before[at]) * power(2, 64 * at)

  last = before.size - 1
  if at < last { worth_after_store(before[..last], after[..last], at) }
}

proof fn worth_of_sum(left: [i128], right: [i128], sum: [i128], negate: Bool) {
  require right.size <= left.size, sum.size == left.size
  require every i in 0..right.size {
    sum[i] == left[i] + if negate { -right[i] } else { right[i] }
  }

  require every i in right.size..left.size { sum[i] == left[i] }

  claim worth(sum) == worth(left) + if negate { -worth(right) } else { worth(right) }

  last = left.size - 1
  if last >= 0 {
    worth_of_sum(left[..last], right[..min(last, right.size)], sum[..last], negate)
  }
}

proof fn worth_of_words(words: [u64], limbs: [i128], negate: Bool) {
  require limbs.size == words.size
  require every i, word in words {
    limbs[i] == if negate { -Int(word) } else { Int(word) }
  }

  claim worth(limbs) == if negate { -big.limbs_value(words) } else { big.limbs_value(words) }

  last = words.size - 1
  if last >= 0 {
    worth_of_words(words[..last], limbs[..last], negate)
    next_word(words, last)
  }
}

proof fn folding_keeps_worth(before: [i128], after: [i128]) {
  spec last = after.size - 1

  require last >= 0, before.size == after.size + 1, after[..last] == before[..last]
  require after[last] == before[last + 1] * radix + before[last]

  claim worth(after) == worth(before)

  next_limb(before, last)
}

proof fn worth_is_bounded(limbs: [i128]) {
  require is_within(limbs, max_load)

  claim max(worth(limbs), -worth(limbs)) <= (1 << 63) * power(2, 64 * limbs.size)

  last = limbs.size - 1
  if last >= 0 {
    worth_is_bounded(limbs[..last])
    next_limb(limbs, last)
  }
}

// Reading an accumulator takes time in proportion to its limbs. So the harm would be a small number
// that keeps many, as a huge one might leave behind.
pub proof fn length_follows_value(accumulator: Accumulator) {
  spec (count, value) = (accumulator.limbs.size, accumulator.value())
  claim count <= first_limb_count + 1 or max(value, -value) >= power(2, 64 * (count - 2))

  if count > first_limb_count + 1 {
    limbs = accumulator.limbs
    worth_is_bounded(limbs[..count - 2])
    next_limb(limbs, count - 2)
    top = limbs[count - 1] * radix + limbs[count - 2]
    prove value == worth(limbs[..count - 2]) + top * power(2, 64 * (count - 2))
  }
}
