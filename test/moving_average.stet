// Keeps a moving average of 300,000 readings, which takes minutes unless shortening spares the
// later calls from the digits that it dropped.

import exactsum { Total }
import tasks

fn moving_average() -> Total {
  var total = Total.new()
  for i in 0..300_000 {
    total.multiply(0.9)
    total.add_product(0.1, F64(i % 17))
    total.shorten(128)
  }

  total
}

fn main() -> u8 {
  total = tasks.isolated(limits: tasks.Limits { cpu: :total(5s) }, () => moving_average())
  if "{total}" != "0x9.5cc0cdf8feec45e706e4b85ba3d4221" or total.round() != 9.36231696442603 {
    Log.line("the moving average is {total}")
    return 1
  }

  0
}
