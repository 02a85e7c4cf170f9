const largest_piece = (1 << piece_bits) - 1

test "it holds what a big integer would" (additions: List<(Piece, Position)>) {
  var accumulator = Accumulator.new(), expected = Integer.from_int(0)
  for (piece, position) in additions {
    accumulator.add(piece, position)
    expected = expected.add(Integer.from_int(piece).shl(position))
    expect accumulator.to_integer() == expected
  }
}

test "the largest pieces never overflow a limb, even the last one" {
  piece = each(largest_piece, -largest_piece)
  position = each(63, 64 * first_limb_count - 1)
  var accumulator = Accumulator.new()
  for _ in 0..10_000 { accumulator.add(piece, position) }
  expect accumulator.to_integer() == Integer.from_int(piece).mul_int(10_000).shl(position)
}

test "a negative number doesn't grow with each carry" {
  var accumulator = Accumulator.new()
  for _ in 0..10_000 { accumulator.add(-1, 0) }
  expect accumulator.limbs.size == first_limb_count
}

test "two full accumulators merge without overflowing a limb" {
  negate = each(false, true)
  var left = Accumulator.new(), right = Accumulator.new()
  for _ in 0..max_load {
    left.add(largest_piece, 63)
    right.add(if negate { -largest_piece } else { largest_piece }, 63)
  }

  for _ in 0..5 { left.merge(right, negate) }
  expect left.to_integer() == Integer.from_int(largest_piece).mul_int(6 * max_load).shl(63)
}

// Numbers of a few lengths, which cancel each other in part or in full.
type Length = short | long | longer
type Step = merge(Length, i8, Bool) | add(Piece, Position) | force_carry

test "it keeps no more limbs than its number needs, however that was reached" (steps: List<Step>) {
  var accumulator = Accumulator.new(), expected = Integer.from_int(0)
  for step in steps {
    match step {
      :merge(length, offset, negate) => {
        number = Integer.from_int(1).shl(4200 + 500 * Int(length)).add_int(offset)
        accumulator.merge(Accumulator.from_integer(number), negate)
        expected = if negate { expected.sub(number) } else { expected.add(number) }
      }
      :add(piece, position) => {
        accumulator.add(piece, position)
        expected = expected.add(Integer.from_int(piece).shl(position))
      }
      :force_carry => for _ in 0..max_load { accumulator.add(0, 0) }
    }

    expect accumulator.to_integer() == expected
    expect accumulator.limbs.size <= max(first_limb_count, expected.magnitude.limbs.size) + 1
  }
}

test "long numbers that cancel leave no limbs behind, even if none of their limbs match" {
  negate = each(false, true)
  round = Integer.from_int(1).shl(64 * 1000)
  var accumulator = Accumulator.new()
  accumulator.merge(Accumulator.from_integer(round), negate)
  accumulator.merge(Accumulator.from_integer(round.sub_int(1)), not negate)
  expect accumulator.to_integer() == Integer.from_int(if negate { -1 } else { 1 })
  expect accumulator.limbs.size <= first_limb_count + 1
}
