// Runs millions of terms through the built list calls, and compares them with the calls that take
// one term at a time.

import exactsum { Summary, Total }
import random

const count = 3_000_000

// Returns floats of either sign, whose exponents are spread over `spread` places up from `lowest`.
fn terms(seed: Int, lowest: Int, spread: Int) -> List<F64> {
  var rng = random.new(seed)
  List.filled_by(count, _ => (2.0 * rng.float() - 1.0).ldexp(lowest + rng.below(spread)))
}

fn lists_agree(left: [F64], right: [F64]) -> Bool {
  var sum = Total.new(), products = Total.new(), dot = Total.new(), summary = Summary.new()
  for at, term in left {
    sum.add(term)
    products.add_product(term, right[at])
    summary.add(term)
  }

  dot.add_dot(left, right)
  Total.of(left) == sum and dot == products and Summary.of(left) == summary
}

fn main() -> u8 {
  for (lowest, spread) in [(0, 1), (-20, 40), (-1060, 40), (1000, 20), (-1074, 2098)] {
    if not lists_agree(terms(1, lowest, spread), terms(2, lowest, spread)) {
      Log.line("the totals differ for {spread} exponents from {lowest}")
      return 1
    }
  }

  0
}
