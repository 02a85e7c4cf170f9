import bytes { Bytes }
import json { Json }
import random
import ./samples { Sample }

const infinity = F64.infinity()

type Change = add(F64) | remove(F64)

fn summary_after(changes: [Change]) -> Summary {
  var summary = Summary.new()
  for change in changes {
    match change {
      :add(x) => summary.add(x)
      :remove(x) => summary.remove(x)
    }
  }

  summary
}

test "a summary holds the count, the sum and the sum of squares" {
  var summary = Summary.of([1.0, 3.0])
  summary.add(-0.5)
  expect summary.count.to_int() == 3
  expect summary.sum == Total.of([3.5])
  expect summary.sum_of_squares == Total.of([10.25])
}

test "a removal may arrive before its addition" {
  var summary = summary_after([:remove(5.0)])
  expect summary.count.to_int() == -1
  expect summary.sum == Total.of([-5.0]) and summary.sum_of_squares == Total.of([-25.0])
  summary.add_all([5.0, 7.0])
  expect summary == Summary.of([7.0])
}

test "summaries that differ in any one part are unequal" {
  expect Summary.of([1.0]) != Summary.of([1.0, 0.0])
  expect Summary.of([1.0]) != Summary.of([-1.0])
  expect Summary.of([1.0, 3.0]) != Summary.of([2.0, 2.0])
  expect Summary.of([F64.nan()]) == Summary.of([F64.nan()])
}

test "a list adds as its values do one by one" (start: List<Change>, values: List<F64>) {
  var summary = summary_after(start)
  summary.add_all(values)
  expect summary == summary_after(start + values.map(x => Change.add(x)))
}

test "any order and grouping gives an equal summary" (changes: List<Change>, seed: Int) {
  var rng = random.new(seed)
  var groups = changes.map(change => summary_after([change])) + [Summary.new()]
  while groups.size > 1 {
    group = groups.swap_remove(rng.below(groups.size))
    into = rng.below(groups.size)
    groups[into].merge(group)
  }

  expect groups[0] == summary_after(changes)
  expect "{groups[0]}" == "{summary_after(changes)}"
}

test "subtracting a summary removes each of its values" (start: List<Change>, values: List<F64>) {
  var summary = summary_after(start)
  summary.subtract_summary(Summary.of(values))
  expect summary == summary_after(start + values.map(x => Change.remove(x)))
}

test "removing a finite value undoes adding it" (start: List<Change>, x: Sample) {
  expect summary_after(start + [:add(x.float()), :remove(x.float())]) == summary_after(start)
}

test "removing an infinity doesn't undo adding it" {
  summary = summary_after([:add(infinity), :remove(infinity)])
  expect summary.count.is_zero()
  expect summary.sum == Total.of([F64.nan()]) and summary.sum_of_squares == Total.of([F64.nan()])
}

// 1 and 3, each 2^64 times.
fn doubled_64_times() -> Summary {
  var summary = Summary.of([1.0, 3.0])
  for _ in 0..64 { summary.merge(summary) }
  summary
}

test "the count has no limit" {
  var summary = doubled_64_times()
  expect summary.count == Integer.from_int(1).shl(65) and summary.count.to_int() is none
  summary.subtract_summary(summary)
  expect summary == Summary.new()
}

fn parsed(text: Str) -> Summary { Summary.parse(text) else panic("this test's text is valid") }

test "a summary's text is the same in every version" {
  (summary, text) = each(
    (Summary.new(), "0 0x0 0x0"),
    (Summary.of([1.0, 3.0]), "2 0x4 0xa"),
    (Summary.of([1.0, infinity]), "2 inf inf"),
    (summary_after([:remove(5.0)]), "-1 -0x5 -0x19"),
    (summary_after([:add(1.0), :add(1.0), :add(1.0), :remove(10.0)]), "2 -0x7 -0x61"),
    (doubled_64_times(), "36893488147419103232 0x40000000000000000 0xa0000000000000000"),
  )

  expect "{summary}" == text
  expect Summary.parse(text) == summary
  expect json.encode(Report { summary }) == "\{\"summary\":\"{text}\"}"
}

test "any count is read with any two totals, and spare zeros aren't written" {
  (text, written) = each(
    ("02 0x04 0xA", "2 0x4 0xa"),
    ("-00 -0x0 0x0.0", "0 0x0 0x0"),
    ("-007 nan -inf", "-7 nan -inf"),
    ("0 0x1.8 -0x1", "0 0x1.8 -0x1"),
  )

  expect Summary.parse(text) == parsed(written)
  expect "{parsed(text)}" == written
}

data Report is Json, Bytes { summary: Summary }
data RawReport is Json, Bytes { summary: Text }

fn expect_to_read_back(summary: Summary) {
  report = Report { summary }
  expect Summary.parse("{summary}") == summary
  expect json.try_decode<Report>(json.encode(report)) == report
  expect bytes.try_decode<Report>(bytes.encode(report)) == report
  expect bytes.try_decode<RawReport>(bytes.encode(report))?.summary == "{summary}"
}

test "a summary can be sent as text, JSON or bytes" (changes: List<Change>) {
  expect_to_read_back(summary_after(changes))
}

test "a count reads back however many digits it has" {
  text = "{each("", "-")}{"9".repeat(big.max_decimal_digits + 1)} 0x1 0x1"
  expect "{parsed(text)}" == text
  expect_to_read_back(parsed(text))
}

test "text, JSON and bytes refuse what isn't a summary's" {
  text = each(
    "",
    "2",
    "2 0x4",
    "2 0x4 ",
    "+2 0x4 0xa",
    "2.0 0x4 0xa",
    "2 4 10",
    "2 0x4 0xa 0x0",
    "2 0x4 0xa ",
    " 2 0x4 0xa",
    " 0x4 0xa",
    "- 0x4 0xa",
    "--2 0x4 0xa",
    "-+2 0x4 0xa",
    "0x2 0x4 0xa",
    "1_0 0x4 0xa",
    "2  0x4 0xa",
    "2 0x4  0xa",
    "2\t0x4\t0xa",
    "2 0x4 0xa\n",
    "٢ 0x4 0xa",
  )

  raw = RawReport { summary: text }
  expect Summary.parse(text) is none
  expect json.try_decode<Report>(json.encode(raw)) is none
  expect bytes.try_decode<Report>(bytes.encode(raw)) is none
}
