import bytes { Bytes }
import json { Json }
import ./failures { bits_or_none }
import ./model { model_text, quotient_bits, root_bits, rounded_bits, units_of }
import ./samples { Fine, Sample, Step, fine_places, infinity, largest, model_after, smallest }

fn one_by_one(terms: [F64]) -> Total {
  var total = Total.new()
  for term in terms { total.add(term) }
  total
}

fn products(pairs: [(F64, F64)]) -> Total {
  var total = Total.new()
  for (a, b) in pairs { total.add_product(a, b) }
  total
}

fn parsed(text: Str) -> Total { Total.parse(text) else panic("this test's text is valid") }

// A sixteenth of a unit.
fn speck() -> Total { parsed("0x0.{"0".repeat(537)}1") }

fn Total.times(self, factors: [F64]) -> Total {
  var total = copy self
  for factor in factors { total.multiply(factor) }
  total
}

fn Total.shortened(self, count: DigitCount) -> Total {
  var total = copy self
  total.shorten(count)
  total
}

fn total_after(steps: [Step]) -> Total {
  var total = Total.new()
  for step in steps {
    match step {
      :add(x) => total.add(x.float())
      :subtract(x) => total.subtract(x.float())
      :add_product(a, b) => total.add_product(a.float(), b.float())
      :subtract_product(a, b) => total.subtract_product(a.float(), b.float())
    }
  }

  total
}

fn Fine.total(self) -> Total { parsed(model_text(@model(), fine_places)) }

data Report is Json, Bytes { total: Total }

// Checks each way to read a total that should be numerator / 2^places units.
fn expect_to_hold(total: Total, numerator: Integer, places: Size, direction: Round) {
  denominator = Integer.from_int(1).shl(places)
  report = Report { total }
  expect "{total}" == model_text(numerator, places)
  expect Total.parse("{total}") == total
  expect json.try_decode<Report>(json.encode(report)) == report
  expect bytes.try_decode<Report>(bytes.encode(report)) == report
  expect total.compare(Total.new()) == numerator.sign()
  expect bits_or_none(() => total.round(direction))
    == quotient_bits(numerator, denominator, direction)
  if numerator.negative {
    expect total.sqrt(direction) fails Undefined.negative_root
  } else {
    bits = bits_or_none(() => total.sqrt(direction))
    expect bits == root_bits(numerator.shl(2148), denominator, direction)
  }
}

test "a float comes back as it went in" (x: F64, direction: Round) {
  expect one_by_one([x]).round(direction).bits() == (if x == 0.0 { 0.0 } else { x }).bits()
}

test "only the final total can overflow" {
  var total = one_by_one([largest, largest])
  expect total.round() fails Overflow { .. }
  total.add_product(largest, largest)
  total.subtract(largest)
  total.subtract_product(largest, largest)
  expect total.round() == largest
}

test "an exact zero is positive, whatever made it" {
  direction = each(Round.all)
  expect Total.new().round(direction).bits() == 0
  expect one_by_one([-0.0]).round(direction).bits() == 0
  expect one_by_one([-1.0, 1.0]).round(direction).bits() == 0
}

test "totals compare as the model's numbers do" (shared: List<Step>, a: List<Step>, b: List<Step>) {
  (left, right) = (total_after(shared + a), total_after(b + shared))
  order = model_after(a).compare(model_after(b))
  expect left.compare(right) == order
  expect (left == right) == (order == 0)
}

test "the smallest difference tells two large totals apart" {
  var total = one_by_one([largest])
  total.add_product(smallest, smallest)
  expect total.compare(one_by_one([largest])) == 1
}

test "infinite and NaN totals subtract and compare as floats do" {
  values = [-infinity, -2.0, 3.0, infinity, F64.nan()]
  (a, b) = (each(values), each(values))
  var total = one_by_one([a])
  order: Int? = if a < b { -1 } else if a > b { 1 } else if a == b { 0 } else { none }
  expect total.compare(one_by_one([b])) == order
  expect (total == one_by_one([b])) == (a.bits() == b.bits())
  total.subtract_total(one_by_one([b]))
  expect total == one_by_one([a - b])
}

test "the floats carry every digit, or the failure says why they can't" (steps: List<Step>) {
  total = total_after(steps)
  var rest = model_after(steps)
  if rounded_bits(rest, :half_even) is none {
    expect total.to_floats() fails Overflow { .. }
    return
  }

  floats = total.leading_floats(1000)
  expect floats.size <= max_floats
  for x in floats {
    expect x != 0.0 and x.bits() == rounded_bits(rest, :half_even)
    rest = rest.sub(units_of(x))
  }

  if model_after(steps).magnitude.low_bits(1074).is_zero() {
    expect rest.is_zero() and total.to_floats() == floats
  } else {
    expect rest.abs().shl(1).compare(units_of(smallest)) <= 0
    expect total.to_floats() fails Underflow {}
  }
}

test "a total that spans the whole range comes back in full" {
  // Each term is a quarter of the last place of the one before, so it needs a float of its own.
  terms = List.filled_by(39, i => F64(1).ldexp(1023 - 54 * i))
  expect one_by_one(terms).to_floats() == terms
}

test "leading floats stop at the count" {
  total = one_by_one([1e-100, 1e100, -1.0])
  expect total.to_floats() == [1e100, -1.0, 1e-100]
  expect total.leading_floats(2) == [1e100, -1.0]
  expect total.leading_floats(0).is_empty()
}

test "zero has no floats, and an infinity has one" {
  expect one_by_one([1.0, -1.0]).to_floats().is_empty()
  expect one_by_one([1.0, -infinity]).to_floats() == [-infinity]
  expect one_by_one([F64.nan()]).to_floats().map(x => x.is_nan()) == [true]
}

test "a total can be sent as text, JSON or bytes, and added to" (steps: List<Step>, x: F64) {
  var total = total_after(steps)
  total.add(x)
  report = Report { total }
  expect json.try_decode<Report>(json.encode(report)) == report
  expect bytes.try_decode<Report>(bytes.encode(report)) == report

  var received = Total.parse("{total}") else panic("a total's text is valid")
  received.add_product(largest, largest)
  total.add_product(largest, largest)
  expect received == total
}

data RawReport is Json, Bytes { total: Text }

test "JSON and bytes refuse text that isn't a total's" {
  (text, expected) = each(
    ("0x1.8", Total.parse("0x1.8")),
    ("", none),
    ("1.5", none),
    ("0x1.", none),
    ("0x1.8p+0", none),
    ("NaN", none),
  )

  raw = RawReport { total: text }
  expect json.try_decode<Report>(json.encode(raw))?.total == expected
  expect bytes.try_decode<Report>(bytes.encode(raw))?.total == expected
}

test "JSON that isn't a total's is refused with an example of one" {
  message = "{json.decode<Report>(`{"total":"1.5"}`).total}" catch e { "{e}" }
  expect message.contains("must be an exact total, such as -0x1f.8")
}

test "a total's text is the same in every version" {
  (x, text) = each((-31.5, "-0x1f.8"), (infinity, "inf"), (-infinity, "-inf"), (F64.nan(), "nan"))
  expect json.encode(Report { total: one_by_one([x]) }) == "\{\"total\":\"{text}\"}"
  expect Total.parse(text) == one_by_one([x])
}

expect sum([0.1, 0.2, 0.3]) == 0.6
expect sum([1.0, 1e-30], :ceiling) == 1.0 + F64.epsilon()
expect dot([1e200, 3.0, -1e200], [1e200, 0.5, 1e200]) == 1.5
expect dot([1.0, 1e-30], [1.0, -1e-30], :floor) == 1.0 - F64.epsilon() / 2.0

test "by default a list rounds to the nearest float, and a tie to the even one" {
  half = F64.epsilon() / 2.0
  (small, nearest) = each((half, 1.0), (3.0 * half, 1.0 + 4.0 * half))
  expect sum([1.0, small]) == nearest
  expect dot([1.0, small], [1.0, 1.0]) == nearest
}

test "every call that overflows carries the result that IEEE 754 gives" {
  terms = [-largest, -largest]
  expect (sum(terms) catch e { e.substitute }) == -infinity
  expect (dot(terms, terms) catch e { e.substitute }) == infinity
  expect (dot(terms, terms, :floor) catch e { e.substitute }) == largest
  expect (Total.of(terms).to_floats() catch Overflow(e) { [e.substitute] }) == [-infinity]
  expect (Total.of(terms).leading_floats(1) catch e { [e.substitute] }) == [-infinity]
}

test "a quotient is what the model says" (a: List<Step>, b: List<Step>, direction: Round) {
  (dividend, divisor) = (total_after(a), total_after(b))
  if model_after(b).is_zero() {
    expect dividend.divided_by(divisor, direction) fails Undefined.division_by_zero
  } else {
    bits = bits_or_none(() => dividend.divided_by(divisor, direction))
    expect bits == quotient_bits(model_after(a).shl(2148), model_after(b), direction)
  }
}

test "a quotient of two floats is the processor's" (a: Sample, b: Sample) {
  if b.float() == 0.0 { return }
  quotient = one_by_one([a.float()]).divided_by(one_by_one([b.float()])) catch Overflow(e) {
    e.substitute
  }

  expect quotient == a.float() / b.float()
}

test "totals beyond the floats' range divide exactly" {
  (one, three) = (products([(1e200, 1e200)]), products(List.filled(3, (1e200, 1e200))))
  expect one.divided_by(three) == 0.3333333333333333
  expect one.divided_by(three, :ceiling) == 0.33333333333333337
  expect one_by_one([infinity]).divided_by(products([(-1e-200, 1e-200)])) == -infinity
  expect one.divided_by(one_by_one([-infinity])).bits() == 0
}

test "a quotient that's too large carries the result that IEEE 754 gives" {
  (x, direction, expected) = each(
    (1.0, Round.half_even, infinity),
    (1.0, Round.floor, largest),
    (-1.0, Round.floor, -infinity),
    (-1.0, Round.down, -largest),
  )

  tiny = products([(1e-200, 1e-200)])
  expect one_by_one([x]).divided_by(tiny, direction) fails Overflow { .. }
  expect (one_by_one([x]).divided_by(tiny, direction) catch Overflow(e) { e.substitute })
    == expected
}

test "an exact zero quotient is positive, and a tiny one keeps its sign" {
  expect Total.new().divided_by(one_by_one([-5.0]), each(Round.all)).bits() == 0

  huge = products([(-largest, largest)])
  expect products([(smallest, smallest)]).divided_by(huge).bits() == (-0.0).bits()
  expect products([(smallest, smallest)]).divided_by(huge, :floor) == -smallest
}

test "infinities and NaNs divide as floats do, except by zero or to a negative zero" {
  values = [0.0, -1.0, 1.0, infinity, -infinity, F64.nan()]
  (a, b, direction) = (each(values), each(values), each(Round.all))
  (dividend, divisor) = (one_by_one([a]), one_by_one([b]))
  if b == 0.0 {
    expect dividend.divided_by(divisor, direction) fails Undefined.division_by_zero
  } else {
    expected = if (a / b).is_nan() { F64.nan() } else if a / b == 0.0 { 0.0 } else { a / b }
    expect dividend.divided_by(divisor, direction).bits() == expected.bits()
  }
}

test "a root is what the model says" (steps: List<Step>, direction: Round) {
  (total, units) = (total_after(steps), model_after(steps))
  if units.negative {
    expect total.sqrt(direction) fails Undefined.negative_root
  } else {
    bits = bits_or_none(() => total.sqrt(direction))
    expect bits == root_bits(units.shl(2148), Integer.from_int(1), direction)
  }
}

test "a float's root is the processor's, and its square's root is its size" (x: Sample) {
  size = x.float().abs()
  expect one_by_one([size]).sqrt() == size.sqrt()
  expect products([(x.float(), x.float())]).sqrt(each(Round.all)) == size
}

test "a norm only overflows if it's too large itself" {
  squares = products([(3e200, 3e200), (4e200, 4e200)])
  expect squares.sqrt() == 4.9999999999999995e200
  expect squares.sqrt(:ceiling) == 5e200

  just_past = products([(largest, largest), (smallest, smallest)])
  expect just_past.sqrt() == largest
  expect (just_past.sqrt(:ceiling) catch Overflow(e) { e.substitute }) == infinity
  expect just_past.sqrt(:ceiling) fails Overflow { .. }
}

test "the smallest product breaks a root's tie" {
  var total = one_by_one([F64(1).ldexp(106), F64(1).ldexp(54), 1.0])
  expect total.sqrt() == 9007199254740992.0
  expect total.sqrt(:half_up) == 9007199254740994.0
  total.add_product(smallest, smallest)
  expect total.sqrt() == 9007199254740994.0
}

test "zero, infinity and NaN are their own roots, and nothing below zero has one" {
  direction = each(Round.all)
  for x in [0.0, infinity, F64.nan()] { expect one_by_one([x]).sqrt(direction).bits() == x.bits() }
  expect products([(-smallest, smallest)]).sqrt(direction) fails Undefined.negative_root
  expect one_by_one([-infinity]).sqrt(direction) fails Undefined.negative_root
}

test "by default a quotient or a root rounds to the nearest float, and a tie to the even one" {
  // Each result here is 2^53 + 1 or 2^53 + 3, which are halfway between floats.
  (odd, nearest) = each((1, 9007199254740992.0), (3, 9007199254740996.0))
  tie = Integer.from_int((1 << 53) + odd)
  expect parsed("0x{tie.to_radix(16)}").divided_by(Total.of([1.0])) == nearest
  expect parsed("0x{tie.mul(tie).to_radix(16)}").sqrt() == nearest
}

test "digits below one unit count in comparisons and quotients" (
  shared: List<Step>,
  a: Fine,
  b: Fine,
  direction: Round,
) {
  for (left, right) in [(a, b), (Fine { ..a, steps: shared }, Fine { ..b, steps: shared })] {
    expect left.total().compare(right.total()) == left.model().compare(right.model())
    expect (left.total() == right.total()) == (left.model() == right.model())
    if right.model().is_zero() { continue }
    bits = bits_or_none(() => left.total().divided_by(right.total(), direction))
    expect bits == quotient_bits(left.model().shl(2148), right.model(), direction)
  }
}

test "a digit below one unit breaks a tie, and is too small for the list of floats" {
  half = F64.epsilon() / 2.0
  var above = one_by_one([1.0, half]), below = one_by_one([1.0, half])
  above.merge(speck())
  below.subtract_total(speck())
  expect above.round(:half_down) == 1.0 + F64.epsilon() and below.round(:half_up) == 1.0
  expect above.leading_floats(9) == [1.0 + F64.epsilon(), -half]
  expect below.leading_floats(9) == [1.0, half]
  expect above.to_floats() fails Underflow {}
  expect below.to_floats() fails Underflow {}
  expect speck().to_floats() fails Underflow {}

  above.merge(below)
  expect above.to_floats() == [2.0, F64.epsilon()]
}

test "a total has no list of floats after about twenty factors, until it's shortened" {
  var total = Total.of([1.0]).times(List.filled(21, 1.005))
  expect total.to_floats().size == 20
  total.multiply(1.005)
  expect total.to_floats() fails Underflow {}
  total.shorten(128)
  expect "{total}" == "0x1.1db059e67765f61e4b3a02687db2554e"
  expect total.to_floats() == [1.115972155348025, 8.490895995763276e-17, -2.6321258080589874e-33]
}

test "any number of spare zeros is read, and none is written" {
  total = Total.parse("0x1.8{"0".repeat(each(536, 537, 5000))}")
  expect total == Total.of([1.5]) and total?.text() == "0x1.8"
}

test "a spare zero after a digit below one unit is read, and isn't written" {
  total = Total.parse("0x0.{"0".repeat(537)}10")
  expect total == Total.of([0.0625]).times([smallest, smallest])
  expect total?.text() == "0x0.{"0".repeat(537)}1"
}

test "spare zeros never change whether a total is read, or its value" (start: Fine, zeros: u16) {
  expect Total.parse(start.padded_text(zeros % 2000)) == start.total()
}
