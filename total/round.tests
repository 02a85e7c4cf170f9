import ../failures { bits_or_none }
import ../model { quotient_bits, root_bits }
import ../samples { Sample, Step, infinity, largest, model_after, smallest }

test "a float comes back as it went in" (x: F64, direction: Round) {
  expect one_by_one([x]).round(direction).bits() == (if x == 0.0 { 0.0 } else { x }).bits()
}

test "only the final total can overflow" {
  var total = one_by_one([largest, largest])
  expect total.round() fails Overflow { .. }
  total.add_product(largest, largest)
  total.subtract(largest)
  total.subtract_product(largest, largest)
  expect total.round() == largest
}

test "an exact zero is positive, whatever made it" {
  direction = each(Round.all)
  expect Total.new().round(direction).bits() == 0
  expect one_by_one([-0.0]).round(direction).bits() == 0
  expect one_by_one([-1.0, 1.0]).round(direction).bits() == 0
}

test "a quotient is what the model says" (a: List<Step>, b: List<Step>, direction: Round) {
  (dividend, divisor) = (total_after(a), total_after(b))
  if model_after(b).is_zero() {
    expect dividend.divided_by(divisor, direction) fails Undefined.division_by_zero
  } else {
    bits = bits_or_none(() => dividend.divided_by(divisor, direction))
    expect bits == quotient_bits(model_after(a).shl(2148), model_after(b), direction)
  }
}

test "a quotient of two floats is the processor's" (a: Sample, b: Sample) {
  if b.float() == 0.0 { return }
  quotient = one_by_one([a.float()]).divided_by(one_by_one([b.float()])) catch Overflow(e) {
    e.substitute
  }

  expect quotient == a.float() / b.float()
}

test "totals beyond the floats' range divide exactly" {
  (one, three) = (products([(1e200, 1e200)]), products(List.filled(3, (1e200, 1e200))))
  expect one.divided_by(three) == 0.3333333333333333
  expect one.divided_by(three, :ceiling) == 0.33333333333333337
  expect one_by_one([infinity]).divided_by(products([(-1e-200, 1e-200)])) == -infinity
  expect one.divided_by(one_by_one([-infinity])).bits() == 0
}

test "a quotient that's too large carries the result that IEEE 754 gives" {
  (x, direction, expected) = each(
    (1.0, Round.half_even, infinity),
    (1.0, Round.floor, largest),
    (-1.0, Round.floor, -infinity),
    (-1.0, Round.down, -largest),
  )

  tiny = products([(1e-200, 1e-200)])
  expect one_by_one([x]).divided_by(tiny, direction) fails Overflow { .. }
  expect (one_by_one([x]).divided_by(tiny, direction) catch Overflow(e) { e.substitute })
    == expected
}

test "an exact zero quotient is positive, and a tiny one keeps its sign" {
  expect Total.new().divided_by(one_by_one([-5.0]), each(Round.all)).bits() == 0

  huge = products([(-largest, largest)])
  expect products([(smallest, smallest)]).divided_by(huge).bits() == (-0.0).bits()
  expect products([(smallest, smallest)]).divided_by(huge, :floor) == -smallest
}

test "infinities and NaNs divide as floats do, except by zero or to a negative zero" {
  values = [0.0, -1.0, 1.0, infinity, -infinity, F64.nan()]
  (a, b, direction) = (each(values), each(values), each(Round.all))
  (dividend, divisor) = (one_by_one([a]), one_by_one([b]))
  if b == 0.0 {
    expect dividend.divided_by(divisor, direction) fails Undefined.division_by_zero
  } else {
    expected = if (a / b).is_nan() { F64.nan() } else if a / b == 0.0 { 0.0 } else { a / b }
    expect dividend.divided_by(divisor, direction).bits() == expected.bits()
  }
}

test "a root is what the model says" (steps: List<Step>, direction: Round) {
  (total, units) = (total_after(steps), model_after(steps))
  if units.negative {
    expect total.sqrt(direction) fails Undefined.negative_root
  } else {
    bits = bits_or_none(() => total.sqrt(direction))
    expect bits == root_bits(units.shl(2148), Integer.from_int(1), direction)
  }
}

test "a float's root is the processor's, and its square's root is its size" (x: Sample) {
  size = x.float().abs()
  expect one_by_one([size]).sqrt() == size.sqrt()
  expect products([(x.float(), x.float())]).sqrt(each(Round.all)) == size
}

test "a norm only overflows if it's too large itself" {
  squares = products([(3e200, 3e200), (4e200, 4e200)])
  expect squares.sqrt() == 4.9999999999999995e200
  expect squares.sqrt(:ceiling) == 5e200

  just_past = products([(largest, largest), (smallest, smallest)])
  expect just_past.sqrt() == largest
  expect (just_past.sqrt(:ceiling) catch Overflow(e) { e.substitute }) == infinity
  expect just_past.sqrt(:ceiling) fails Overflow { .. }
}

test "the smallest product breaks a root's tie" {
  var total = one_by_one([F64(1).ldexp(106), F64(1).ldexp(54), 1.0])
  expect total.sqrt() == 9007199254740992.0
  expect total.sqrt(:half_up) == 9007199254740994.0
  total.add_product(smallest, smallest)
  expect total.sqrt() == 9007199254740994.0
}

test "zero, infinity and NaN are their own roots, and nothing below zero has one" {
  direction = each(Round.all)
  for x in [0.0, infinity, F64.nan()] { expect one_by_one([x]).sqrt(direction).bits() == x.bits() }
  expect products([(-smallest, smallest)]).sqrt(direction) fails Undefined.negative_root
  expect one_by_one([-infinity]).sqrt(direction) fails Undefined.negative_root
}

test "by default a quotient or a root rounds to the nearest float, and a tie to the even one" {
  // Each result here is 2^53 + 1 or 2^53 + 3, which are halfway between floats.
  (odd, nearest) = each((1, 9007199254740992.0), (3, 9007199254740996.0))
  tie = Integer.from_int((1 << 53) + odd)
  expect parsed("0x{tie.to_radix(16)}").divided_by(Total.of([1.0])) == nearest
  expect parsed("0x{tie.mul(tie).to_radix(16)}").sqrt() == nearest
}
