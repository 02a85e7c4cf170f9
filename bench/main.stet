// Times the package beside a plain float loop and the standard library's exact sums.

import exactsum { Summary, Total }
import math
import random
import extra/timing

// Returns floats of either sign, whose exponents are spread over `spread` places.
fn terms(seed: Int, count: Size, spread: Int) -> List<F64> {
  var rng = random.new(seed)
  List.filled_by(count, _ => (2.0 * rng.float() - 1.0).ldexp(rng.below(spread) - spread / 2))
}

fn plain_sum(xs: [F64]) -> F64 {
  var sum = 0.0
  for x in xs { sum += x }
  sum
}

fn one_by_one(xs: [F64]) -> F64 {
  var total = Total.new()
  for x in xs { total.add(x) }
  total.round()
}

fn one_product_at_a_time(xs: [F64], ys: [F64]) -> F64 {
  var total = Total.new()
  for at, x in xs { total.add_product(x, ys[at]) }
  total.round()
}

fn summary_one_by_one(xs: [F64]) -> F64 {
  var summary = Summary.new()
  for x in xs { summary.add(x) }
  summary.sample_deviation()
}

fn main() {
  for count in [10, 1000, 2000, 10_000, 10_000_000] {
    for spread in [1, 900] {
      lists = timing.inputs([(terms(1, count, spread), terms(2, count, spread))])
      report = timing.run(timing.Options { time_per_case: 200ms, rounds: 10 }, (edit bench) => {
        bench.time("plain float loop", lists, ((xs, _)) => plain_sum(xs))
        bench.time("sum", lists, ((xs, _)) => exactsum.sum(xs))
        bench.time("Total.add", lists, ((xs, _)) => one_by_one(xs))
        bench.time("math.exact_sum", lists, ((xs, _)) => math.exact_sum(xs))
        bench.time("dot", lists, ((xs, ys)) => exactsum.dot(xs, ys))
        bench.time("Total.add_product", lists, ((xs, ys)) => one_product_at_a_time(xs, ys))
        bench.time("math.exact_dot", lists, ((xs, ys)) => math.exact_dot(xs, ys))
        bench.time("Summary.of", lists, ((xs, _)) => Summary.of(xs).sample_deviation())
        bench.time("Summary.add", lists, ((xs, _)) => summary_one_by_one(xs))
      })

      Console.print("{count.with_commas()} terms, with a spread of {spread}\n{report.text()}")
    }
  }
}
