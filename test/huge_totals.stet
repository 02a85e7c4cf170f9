// Merges a total of ten million digits into a small one and subtracts it again. What's left has to
// be as quick to use as any small total.

import exactsum { Summary, Total }
import tasks

const steps = 100_000
const limits = tasks.Limits { cpu: :total(1s) }

fn count_up(start: Total) -> F64 {
  var total = copy start, last = 0.0
  for _ in 0..steps {
    total.add(1.0)
    last = total.round()
  }

  last
}

fn mean_stays_two(summary: Summary) -> Bool {
  for _ in 0..steps {
    if summary.mean() != 2.0 { return false }
  }

  true
}

fn recovers_from(text: Str) -> Bool {
  huge = Total.parse(text) else return false
  var total = Total.of([100.0])
  total.merge(huge)
  total.subtract_total(huge)

  huge_summary = Summary.parse("1 {text} {text}") else return false
  var summary = Summary.of([1.0, 3.0])
  summary.merge(huge_summary)
  summary.subtract_summary(huge_summary)

  tasks.isolated(limits: limits, () => count_up(total)) == 100100.0
    and tasks.isolated(limits: limits, () => mean_stays_two(summary))
}

fn main() -> u8 {
  if not recovers_from("0x{"f".repeat(10_000_000)}") {
    Log.line("the huge total wasn't taken out exactly")
    return 1
  }

  0
}
