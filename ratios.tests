import ./failures { bits_or_none }
import ./model { quotient_bits, root_bits }
import ./samples { edges, marks_after }

fn expect_quotient(numerator: Integer, denominator: Integer, direction: Round) {
  bits = bits_or_none(() => round_quotient(numerator, denominator.magnitude, direction))
  expect bits == quotient_bits(numerator, denominator, direction)
}

test "quotients at, between and just beside floats round as the model says" {
  (direction, x) = (each(Round.all), each(edges))
  denominator = Integer.from_int(3).pow(each(0, 1, 100))
  for mark in marks_after(x) {
    for nudge in -1..=1 {
      numerator = mark.mul(denominator).add_int(nudge)
      expect_quotient(numerator, denominator, direction)
      expect_quotient(numerator.neg(), denominator, direction)
    }
  }
}

test "any quotient rounds as the model says" (
  a: Int,
  b: u64,
  up: u16,
  down: u16,
  direction: Round,
) {
  denominator = Nat.from_u64(b).shl(down % 2000).to_integer().add_int(1)
  expect_quotient(Integer.from_int(a).shl(up % 5000), denominator, direction)
}

fn expect_root(numerator: Integer, denominator: Integer, direction: Round) {
  bits = bits_or_none(() => round_root(numerator.magnitude, denominator.magnitude, direction))
  expect bits == root_bits(numerator.abs(), denominator, direction)
}

test "roots at, between and just beside floats round as the model says" {
  (direction, x) = (each(Round.all), each(edges))
  denominator = Integer.from_int(3).pow(each(0, 1, 100))
  for mark in marks_after(x) {
    for nudge in -1..=1 {
      expect_root(mark.mul(mark).mul(denominator).add_int(nudge), denominator, direction)
    }
  }
}

test "any root rounds as the model says" (a: Int, b: u64, up: u16, down: u16, direction: Round) {
  denominator = Nat.from_u64(b).shl(down % 2000).to_integer().add_int(1)
  expect_root(Integer.from_int(a).shl(up % 9000), denominator, direction)
}
