// Splits a sum among different numbers of machines. Plain floats give a different answer each time,
// and exact totals always give the same one.

import exactsum { Total }
import random

// What each machine would send back. A total's text has all of its digits.
fn exact_reply(share: [F64]) -> Text { "{Total.of(share)}" }

// Each reply has to have arrived in full, since a part of one can read as another total.
fn combined(replies: [Text]) -> Total {
  var total = Total.new()
  for reply in replies {
    total.merge(Total.parse(reply) else panic("a machine's reply is a total"))
  }

  total
}

fn plain_sum(terms: [F64]) -> F64 {
  var sum = 0.0
  for term in terms { sum += term }
  sum
}

fn main() {
  var rng = random.new(2027)
  readings = List.filled_by(6000, _ => (rng.float() - 0.5) * 1e6 / 3.0)

  for machines in [1, 3, 8] {
    shares = readings.chunks(readings.size / machines)
    plain = plain_sum(shares.map(share => plain_sum(share)))
    exact = combined(shares.map(share => exact_reply(share))).round()
    Console.print("{machines.with_noun("machine")}: plain {plain}, exact {exact}")
  }

  total = Total.of(readings)
  Console.print("between {total.round(:floor)} and {total.round(:ceiling)}")
  Console.print("as floats: {total.to_floats()}")
  Console.print("as text: {total}")
}
