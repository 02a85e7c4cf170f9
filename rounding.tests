import ./model { rounded_bits, units_of }

fn bits_or_none(units: Integer, direction: Round) -> u64? {
  (to_float(units, direction) catch _ { return none }).bits()
}

fn power_of_two(exponent: Int) -> Integer { Integer.from_int(1).shl(2148 + exponent) }

test "any number rounds as the model says" (digits: Int, place: u16, nudge: i8, direction: Round) {
  units = Integer.from_int(digits).shl(place % 3300).add_int(nudge)
  expect bits_or_none(units, direction) == rounded_bits(units, direction)
}

test "numbers at, between and just beside floats round as the model says" {
  direction = each(Round.all)
  smallest = F64.from_bits(1)
  normal = F64.smallest_normal()
  largest = F64.max_value()
  for x in [0.0, smallest, normal - smallest, normal, 1.0, 2.0 - F64.epsilon(), largest] {
    gap = if x == largest { power_of_two(971) } else { units_of(x.nextafter(largest) - x) }
    for halves in 0..=2 {
      for nudge in -1..=1 {
        units = units_of(x).add(gap.shr(1).mul_int(halves)).add_int(nudge)
        expect bits_or_none(units, direction) == rounded_bits(units, direction)
        expect bits_or_none(units.neg(), direction) == rounded_bits(units.neg(), direction)
      }
    }
  }
}

test "a number just past the largest float overflows only if it's rounded away" {
  units = units_of(F64.max_value()).add_int(1)
  expect to_float(units, :half_even) == F64.max_value()
  expect to_float(units, :floor) == F64.max_value()
  expect to_float(units, :ceiling) fails Overflow { .. }
}

test "an overflow carries the result that IEEE 754 gives" {
  units = power_of_two(each(1024, 5000))
  (direction, if_positive, if_negative) = each(
    (Round.half_even, F64.infinity(), -F64.infinity()),
    (Round.half_up, F64.infinity(), -F64.infinity()),
    (Round.half_down, F64.infinity(), -F64.infinity()),
    (Round.up, F64.infinity(), -F64.infinity()),
    (Round.down, F64.max_value(), -F64.max_value()),
    (Round.ceiling, F64.infinity(), -F64.max_value()),
    (Round.floor, F64.max_value(), -F64.infinity()),
  )

  expect bits_or_none(units, direction) is none
  expect (to_float(units, direction) catch e { e.substitute }) == if_positive
  expect (to_float(units.neg(), direction) catch e { e.substitute }) == if_negative
}
