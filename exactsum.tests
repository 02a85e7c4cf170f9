import bytes { Bytes }
import json { Json }
import ./failures { bits_or_none }
import ./model { model_text, quotient_bits, root_bits }
import ./samples { Fine, Step, fine_places, infinity, largest, model_after, smallest }

fn one_by_one(terms: [F64]) -> Total {
  var total = Total.new()
  for term in terms { total.add(term) }
  total
}

fn products(pairs: [(F64, F64)]) -> Total {
  var total = Total.new()
  for (a, b) in pairs { total.add_product(a, b) }
  total
}

fn parsed(text: Str) -> Total { Total.parse(text) else panic("this test's text is valid") }

// A sixteenth of a unit.
fn speck() -> Total { parsed("0x0.{"0".repeat(537)}1") }

fn Total.times(self, factors: [F64]) -> Total {
  var total = copy self
  for factor in factors { total.multiply(factor) }
  total
}

fn Total.shortened(self, count: DigitCount) -> Total {
  var total = copy self
  total.shorten(count)
  total
}

fn total_after(steps: [Step]) -> Total {
  var total = Total.new()
  for step in steps {
    match step {
      :add(x) => total.add(x.float())
      :subtract(x) => total.subtract(x.float())
      :add_product(a, b) => total.add_product(a.float(), b.float())
      :subtract_product(a, b) => total.subtract_product(a.float(), b.float())
    }
  }

  total
}

fn Fine.total(self) -> Total { parsed(model_text(@model(), fine_places)) }

data Report is Json, Bytes { total: Total }

// Checks each way to read a total that should be numerator / 2^places units.
fn expect_to_hold(total: Total, numerator: Integer, places: Size, direction: Round) {
  denominator = Integer.from_int(1).shl(places)
  report = Report { total }
  expect "{total}" == model_text(numerator, places)
  expect Total.parse("{total}") == total
  expect json.try_decode<Report>(json.encode(report)) == report
  expect bytes.try_decode<Report>(bytes.encode(report)) == report
  expect total.compare(Total.new()) == numerator.sign()
  expect bits_or_none(() => total.round(direction))
    == quotient_bits(numerator, denominator, direction)
  if numerator.negative {
    expect total.sqrt(direction) fails Undefined.negative_root
  } else {
    bits = bits_or_none(() => total.sqrt(direction))
    expect bits == root_bits(numerator.shl(2148), denominator, direction)
  }
}

test "totals compare as the model's numbers do" (shared: List<Step>, a: List<Step>, b: List<Step>) {
  (left, right) = (total_after(shared + a), total_after(b + shared))
  order = model_after(a).compare(model_after(b))
  expect left.compare(right) == order
  expect (left == right) == (order == 0)
}

test "the smallest difference tells two large totals apart" {
  var total = one_by_one([largest])
  total.add_product(smallest, smallest)
  expect total.compare(one_by_one([largest])) == 1
}

test "infinite and NaN totals subtract and compare as floats do" {
  values = [-infinity, -2.0, 3.0, infinity, F64.nan()]
  (a, b) = (each(values), each(values))
  var total = one_by_one([a])
  order: Int? = if a < b { -1 } else if a > b { 1 } else if a == b { 0 } else { none }
  expect total.compare(one_by_one([b])) == order
  expect (total == one_by_one([b])) == (a.bits() == b.bits())
  total.subtract_total(one_by_one([b]))
  expect total == one_by_one([a - b])
}

test "a total can be sent as text, JSON or bytes, and added to" (steps: List<Step>, x: F64) {
  var total = total_after(steps)
  total.add(x)
  report = Report { total }
  expect json.try_decode<Report>(json.encode(report)) == report
  expect bytes.try_decode<Report>(bytes.encode(report)) == report

  var received = Total.parse("{total}") else panic("a total's text is valid")
  received.add_product(largest, largest)
  total.add_product(largest, largest)
  expect received == total
}

data RawReport is Json, Bytes { total: Text }

test "JSON and bytes refuse text that isn't a total's" {
  (text, expected) = each(
    ("0x1.8", Total.parse("0x1.8")),
    ("", none),
    ("1.5", none),
    ("0x1.", none),
    ("0x1.8p+0", none),
    ("NaN", none),
  )

  raw = RawReport { total: text }
  expect json.try_decode<Report>(json.encode(raw))?.total == expected
  expect bytes.try_decode<Report>(bytes.encode(raw))?.total == expected
}

test "JSON that isn't a total's is refused with an example of one" {
  message = "{json.decode<Report>(`{"total":"1.5"}`).total}" catch e { "{e}" }
  expect message.contains("must be an exact total, such as -0x1f.8")
}

test "a total's text is the same in every version" {
  (x, text) = each((-31.5, "-0x1f.8"), (infinity, "inf"), (-infinity, "-inf"), (F64.nan(), "nan"))
  expect json.encode(Report { total: one_by_one([x]) }) == "\{\"total\":\"{text}\"}"
  expect Total.parse(text) == one_by_one([x])
}

expect sum([0.1, 0.2, 0.3]) == 0.6
expect sum([1.0, 1e-30], :ceiling) == 1.0 + F64.epsilon()
expect dot([1e200, 3.0, -1e200], [1e200, 0.5, 1e200]) == 1.5
expect dot([1.0, 1e-30], [1.0, -1e-30], :floor) == 1.0 - F64.epsilon() / 2.0

test "by default a list rounds to the nearest float, and a tie to the even one" {
  half = F64.epsilon() / 2.0
  (small, nearest) = each((half, 1.0), (3.0 * half, 1.0 + 4.0 * half))
  expect sum([1.0, small]) == nearest
  expect dot([1.0, small], [1.0, 1.0]) == nearest
}

test "every call that overflows carries the result that IEEE 754 gives" {
  terms = [-largest, -largest]
  expect (sum(terms) catch e { e.substitute }) == -infinity
  expect (dot(terms, terms) catch e { e.substitute }) == infinity
  expect (dot(terms, terms, :floor) catch e { e.substitute }) == largest
  expect (Total.of(terms).to_floats() catch Overflow(e) { [e.substitute] }) == [-infinity]
  expect (Total.of(terms).leading_floats(1) catch e { [e.substitute] }) == [-infinity]
}

test "digits below one unit count in comparisons and quotients" (
  shared: List<Step>,
  a: Fine,
  b: Fine,
  direction: Round,
) {
  for (left, right) in [(a, b), (Fine { ..a, steps: shared }, Fine { ..b, steps: shared })] {
    expect left.total().compare(right.total()) == left.model().compare(right.model())
    expect (left.total() == right.total()) == (left.model() == right.model())
    if right.model().is_zero() { continue }
    bits = bits_or_none(() => left.total().divided_by(right.total(), direction))
    expect bits == quotient_bits(left.model().shl(2148), right.model(), direction)
  }
}

test "any number of spare zeros is read, and none is written" {
  total = Total.parse("0x1.8{"0".repeat(each(536, 537, 5000))}")
  expect total == Total.of([1.5]) and total?.text() == "0x1.8"
}

test "a spare zero after a digit below one unit is read, and isn't written" {
  total = Total.parse("0x0.{"0".repeat(537)}10")
  expect total == Total.of([0.0625]).times([smallest, smallest])
  expect total?.text() == "0x0.{"0".repeat(537)}1"
}

test "spare zeros never change whether a total is read, or its value" (start: Fine, zeros: u16) {
  expect Total.parse(start.padded_text(zeros % 2000)) == start.total()
}
