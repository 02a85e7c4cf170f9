import ./failures { bits_or_none }
import ./model { rounded_bits, units_of }
import ./samples { edges, marks_after }

fn power_of_two(exponent: Int) -> Integer { Integer.from_int(1).shl(2148 + exponent) }

fn expect_rounding(units: Integer, direction: Round) {
  expect bits_or_none(() => to_float(units, direction)) == rounded_bits(units, direction)
}

test "any number rounds as the model says" (digits: Int, place: u16, nudge: i8, direction: Round) {
  expect_rounding(Integer.from_int(digits).shl(place % 3300).add_int(nudge), direction)
}

test "numbers at, between and just beside floats round as the model says" {
  (direction, x) = (each(Round.all), each(edges))
  for mark in marks_after(x) {
    for nudge in -1..=1 {
      expect_rounding(mark.add_int(nudge), direction)
      expect_rounding(mark.add_int(nudge).neg(), direction)
    }
  }
}

test "a number just past the largest float overflows only if it's rounded away" {
  units = units_of(F64.max_value()).add_int(1)
  expect to_float(units, :half_even) == F64.max_value()
  expect to_float(units, :floor) == F64.max_value()
  expect to_float(units, :ceiling) fails Overflow { .. }
}

test "an overflow carries the result that IEEE 754 gives" {
  units = power_of_two(each(1024, 5000))
  (direction, if_positive, if_negative) = each(
    (Round.half_even, F64.infinity(), -F64.infinity()),
    (Round.half_up, F64.infinity(), -F64.infinity()),
    (Round.half_down, F64.infinity(), -F64.infinity()),
    (Round.up, F64.infinity(), -F64.infinity()),
    (Round.down, F64.max_value(), -F64.max_value()),
    (Round.ceiling, F64.infinity(), -F64.max_value()),
    (Round.floor, F64.max_value(), -F64.infinity()),
  )

  expect to_float(units, direction) fails Overflow { .. }
  expect (to_float(units, direction) catch e { e.substitute }) == if_positive
  expect (to_float(units.neg(), direction) catch e { e.substitute }) == if_negative
}
