import ./model { quotient_bits, root_bits, units_of }

// Returns where rounding changes near a float: at it, halfway to the next one and at that one.
fn marks_after(x: F64) -> List<Integer> {
  largest = F64.max_value()
  gap = if x == largest { F64(1).ldexp(971) } else { x.nextafter(largest) - x }
  List.filled_by(3, halves => units_of(x).add(units_of(gap).shr(1).mul_int(halves)))
}

const normal = F64.smallest_normal()
const smallest = F64.from_bits(1)
const edges = [0.0, smallest, normal - smallest, normal, 1.0, 2.0 - F64.epsilon(), F64.max_value()]

fn expect_quotient(numerator: Integer, denominator: Integer, direction: Round) {
  bits: u64? = round_quotient(numerator, denominator.magnitude, direction).bits() catch _ { none }
  expect bits == quotient_bits(numerator, denominator, direction)
}

test "quotients at, between and just beside floats round as the model says" {
  (direction, x) = (each(Round.all), each(edges))
  denominator = Integer.from_int(3).pow(each(0, 1, 100))
  for mark in marks_after(x) {
    for nudge in -1..=1 {
      numerator = mark.mul(denominator).add_int(nudge)
      expect_quotient(numerator, denominator, direction)
      expect_quotient(numerator.neg(), denominator, direction)
    }
  }
}

test "any quotient rounds as the model says" (
  a: Int,
  b: u64,
  up: u16,
  down: u16,
  direction: Round,
) {
  denominator = Nat.from_u64(b).shl(down % 2000).to_integer().add_int(1)
  expect_quotient(Integer.from_int(a).shl(up % 5000), denominator, direction)
}

fn expect_root(numerator: Integer, denominator: Integer, direction: Round) {
  bits: u64? = round_root(numerator.magnitude, denominator.magnitude, direction).bits() catch _ {
    none
  }

  expect bits == root_bits(numerator.abs(), denominator, direction)
}

test "roots at, between and just beside floats round as the model says" {
  (direction, x) = (each(Round.all), each(edges))
  denominator = Integer.from_int(3).pow(each(0, 1, 100))
  for mark in marks_after(x) {
    for nudge in -1..=1 {
      expect_root(mark.mul(mark).mul(denominator).add_int(nudge), denominator, direction)
    }
  }
}

test "any root rounds as the model says" (a: Int, b: u64, up: u16, down: u16, direction: Round) {
  denominator = Nat.from_u64(b).shl(down % 2000).to_integer().add_int(1)
  expect_root(Integer.from_int(a).shl(up % 9000), denominator, direction)
}
