// The tests of `sum` and `dot`, after the helpers that the tests in total/ share.

import bytes { Bytes }
import json { Json }
import ./failures { bits_or_none }
import ./model { model_text, quotient_bits, root_bits }
import ./samples { Fine, Step, fine_places, infinity, largest }

fn one_by_one(terms: [F64]) -> Total {
  var total = Total.new()
  for term in terms { total.add(term) }
  total
}

fn products(pairs: [(F64, F64)]) -> Total {
  var total = Total.new()
  for (a, b) in pairs { total.add_product(a, b) }
  total
}

fn parsed(text: Str) -> Total { Total.parse(text) else panic("this test's text is valid") }

// A sixteenth of a unit.
fn speck() -> Total { parsed("0x0.{"0".repeat(537)}1") }

fn Total.times(self, factors: [F64]) -> Total {
  var total = copy self
  for factor in factors { total.multiply(factor) }
  total
}

fn Total.shortened(self, count: DigitCount) -> Total {
  var total = copy self
  total.shorten(count)
  total
}

fn total_after(steps: [Step]) -> Total {
  var total = Total.new()
  for step in steps {
    match step {
      :add(x) => total.add(x.float())
      :subtract(x) => total.subtract(x.float())
      :add_product(a, b) => total.add_product(a.float(), b.float())
      :subtract_product(a, b) => total.subtract_product(a.float(), b.float())
    }
  }

  total
}

fn Fine.total(self) -> Total { parsed(model_text(@model(), fine_places)) }

data Report is Json, Bytes { total: Total }

// Checks each way to read a total that should be numerator / 2^places units.
fn expect_to_hold(total: Total, numerator: Integer, places: Size, direction: Round) {
  denominator = Integer.from_int(1).shl(places)
  report = Report { total }
  expect "{total}" == model_text(numerator, places)
  expect Total.parse("{total}") == total
  expect json.try_decode<Report>(json.encode(report)) == report
  expect bytes.try_decode<Report>(bytes.encode(report)) == report
  expect total.compare(Total.new()) == numerator.sign()
  expect bits_or_none(() => total.round(direction))
    == quotient_bits(numerator, denominator, direction)
  if numerator.negative {
    expect total.sqrt(direction) fails Undefined.negative_root
  } else {
    bits = bits_or_none(() => total.sqrt(direction))
    expect bits == root_bits(numerator.shl(2148), denominator, direction)
  }
}

expect sum([0.1, 0.2, 0.3]) == 0.6
expect sum([1.0, 1e-30], :ceiling) == 1.0 + F64.epsilon()
expect dot([1e200, 3.0, -1e200], [1e200, 0.5, 1e200]) == 1.5
expect dot([1.0, 1e-30], [1.0, -1e-30], :floor) == 1.0 - F64.epsilon() / 2.0

test "by default a list rounds to the nearest float, and a tie to the even one" {
  half = F64.epsilon() / 2.0
  (small, nearest) = each((half, 1.0), (3.0 * half, 1.0 + 4.0 * half))
  expect sum([1.0, small]) == nearest
  expect dot([1.0, small], [1.0, 1.0]) == nearest
}

test "every call that overflows carries the result that IEEE 754 gives" {
  terms = [-largest, -largest]
  expect (sum(terms) catch e { e.substitute }) == -infinity
  expect (dot(terms, terms) catch e { e.substitute }) == infinity
  expect (dot(terms, terms, :floor) catch e { e.substitute }) == largest
  expect (Total.of(terms).to_floats() catch Overflow(e) { [e.substitute] }) == [-infinity]
  expect (Total.of(terms).leading_floats(1) catch e { [e.substitute] }) == [-infinity]
}
