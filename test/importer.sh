#!/bin/sh
# Adds the package to a new program that says `must not panic`, and proves that program. It makes
# every public call, with arguments that the prover knows nothing about.
#
# A program inside this folder wouldn't do. There the prover uses all of the package's claims, and
# it accepts code that it refuses in an importer.
set -eu

package=$PWD
program=$(mktemp -d)
trap 'rm -rf "$program"' EXIT

stet new "$program" tool empty
cd "$program"
stet add "$package" local/exactsum

cat > src/main.stet <<'END'
import local/exactsum { Summary, Total }

must not panic

fn print_summary(values: [F64], texts: [Text], direction: Round) {
  var summary = Summary.of(values)
  summary.add_all(values)
  for x in values {
    summary.add(x)
    summary.remove(1.0 / x)
  }

  for text in texts {
    summary.merge(Summary.parse(text) else Summary.new())
    summary.subtract_summary(Summary.read(text) else Summary.new())
  }

  Console.print("{summary} {summary == Summary.of(values)} {summary.count.to_int() is none}")
  Console.print("{summary.count} {summary.sum} {summary.sum_of_squares} {summary.mean(direction)}")
  Console.print("{summary.population_variance(direction)} {summary.sample_variance(direction)}")
  Console.print("{summary.population_deviation(direction)} {summary.sample_deviation(direction)}")
}

// Multiplying and shortening need no exception for deep recursion.
fn scale(edit total: Total, factor: F64, count: Int) {
  claim never panics

  total.multiply(factor)
  if count >= 0 { total.shorten(count) }
}

fn main() {
  args = Env.args().filter_map(arg => arg.utf8())
  left = args.filter_map(arg => arg.to_float())
  right = left.map(x => 1.0 / x)
  direction = args.filter_map(arg => Round.from_name(arg)).first() else :half_even

  var total = Total.of(left)
  total.add_all(right)
  total.add_dot(left, right)
  for at, x in left {
    total.add(x)
    total.subtract(x)
    total.add_product(x, right[at])
    total.subtract_product(x, right[at])
    scale(edit total, x, at)
  }

  for arg in args {
    total.merge(Total.parse(arg) else Total.new())
    total.subtract_total(Total.read(arg) else Total.new())
  }

  Console.print("{exactsum.sum(left, direction)} {exactsum.dot(left, right, direction)}")
  Console.print("{total} {total.is_finite()} {total.round(direction)}")
  Console.print("{total.to_floats()} {total.leading_floats(left.size)}")
  Console.print("{total == Total.of(right)} {total.compare(Total.of(right)) is none}")
  Console.print("{total.divided_by(Total.of(right), direction)}")
  Console.print("{total.sqrt(direction) catch exactsum.Undefined(_) { 0.0 }}")
  print_summary(left, args.map(arg => "{arg}"), direction)
}
END

stet prove
