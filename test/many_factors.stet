// Multiplies a total thousands of times, until it has millions of digits below one unit, and then
// uses it in every other call.

import exactsum { Total }

const count = 2000

fn times(start: Total, factor: F64, repeats: Size) -> Total {
  var total = copy start
  for _ in 0..repeats { total.multiply(factor) }
  total
}

fn stays_exact(start: Total) -> Bool {
  tiny = times(times(start, 1.005, count), 5e-324, count)
  var one_and_tiny = Total.of([1.0])
  one_and_tiny.merge(tiny)
  var rest = Total.parse("{one_and_tiny}") else return false
  rest.subtract(1.0)

  rest == tiny
    and tiny.compare(Total.new()) == start.compare(Total.new())
    and one_and_tiny.round(:floor) < one_and_tiny.round(:ceiling)
    and one_and_tiny.leading_floats(2) == [1.0]
    and one_and_tiny.sqrt() == 1.0
    and times(tiny, 3.0, 1).divided_by(tiny, :floor) == 3.0
    and times(tiny, F64(1).ldexp(537), 2 * count) == times(start, 1.005, count)
}

fn main() -> u8 {
  for terms in [[0.1, 0.2], [-1e300, 1e-300]] {
    if not stays_exact(Total.of(terms)) {
      Log.line("digits of {Total.of(terms)} were lost")
      return 1
    }
  }

  0
}
