const largest_piece = (1 << piece_bits) - 1

test "it holds what a big integer would" (additions: List<(Piece, Position)>) {
  var accumulator = Accumulator.new(), expected = Integer.from_int(0)
  for (piece, position) in additions {
    accumulator.add(piece, position)
    expected = expected.add(Integer.from_int(piece).shl(position))
    expect accumulator.to_integer() == expected
  }
}

test "the largest pieces never overflow a limb, even the last one" {
  piece = each(largest_piece, -largest_piece)
  position = each(63, 64 * first_limb_count - 1)
  var accumulator = Accumulator.new()
  for _ in 0..10_000 { accumulator.add(piece, position) }
  expect accumulator.to_integer() == Integer.from_int(piece).mul_int(10_000).shl(position)
}

test "a negative number doesn't grow with each carry" {
  var accumulator = Accumulator.new()
  for _ in 0..10_000 { accumulator.add(-1, 0) }
  expect accumulator.limbs.size == first_limb_count
}

test "two full accumulators merge without overflowing a limb" {
  negate = each(false, true)
  var left = Accumulator.new(), right = Accumulator.new()
  for _ in 0..max_load {
    left.add(largest_piece, 63)
    right.add(if negate { -largest_piece } else { largest_piece }, 63)
  }

  for _ in 0..5 { left.merge(right, negate) }
  expect left.to_integer() == Integer.from_int(largest_piece).mul_int(6 * max_load).shl(63)
}
