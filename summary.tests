import bytes { Bytes }
import json { Json }
import random
import ./failures { bits_or_none }
import ./model { quotient_bits, root_bits, units_of }
import ./samples { Fine, Sample, fine_places, infinity }

type Change = add(F64) | remove(F64)

fn summary_after(changes: [Change]) -> Summary {
  var summary = Summary.new()
  for change in changes {
    match change {
      :add(x) => summary.add(x)
      :remove(x) => summary.remove(x)
    }
  }

  summary
}

fn repeated(change: Change, times: u64) -> Summary {
  var summary = Summary.new(), doubled = summary_after([change])
  for bit in 0..64 {
    if (times >> bit) & 1 == 1 { summary.merge(doubled) }
    doubled.merge(doubled)
  }

  summary
}

// 1 and 3, each 2^64 times.
fn doubled_64_times() -> Summary {
  var summary = Summary.of([1.0, 3.0])
  for _ in 0..64 { summary.merge(summary) }
  summary
}

fn parsed(text: Str) -> Summary { Summary.parse(text) else panic("this test's text is valid") }

data Report is Json, Bytes { summary: Summary }
data RawReport is Json, Bytes { summary: Text }

data Message is Json, Bytes { total: Total, summary: Summary }

fn expect_to_read_back(summary: Summary) {
  report = Report { summary }
  expect Summary.parse("{summary}") == summary
  expect json.try_decode<Report>(json.encode(report)) == report
  expect bytes.try_decode<Report>(bytes.encode(report)) == report
  expect bytes.try_decode<RawReport>(bytes.encode(report))?.summary == "{summary}"
}

// Bare text can't show that it was cut short, so README.md sends callers to these.
fn expect_every_cut_to_be_refused(message: Message) {
  (text, encoded) = (json.encode(message), bytes.encode(message))
  expect json.try_decode<Message>(text) == message and bytes.try_decode<Message>(encoded) == message
  for size in 0..text.size { expect json.try_decode<Message>(text[..size]) is none }
  for size in 0..encoded.size { expect bytes.try_decode<Message>(encoded[..size]) is none }
}

// The sizes that README.md tells a reader to allow.
const max_total_text = 1100
const max_summary_text = 1700

type Figure = mean | population_variance | sample_variance | population_deviation | sample_deviation

const spreads = Figure.all.filter(figure => figure != :mean)

fn Summary.figure(self, figure: Figure, direction: Round) -> F64 {
  match figure {
    :mean => @mean(direction)
    :population_variance => @population_variance(direction)
    :sample_variance => @sample_variance(direction)
    :population_deviation => @population_deviation(direction)
    :sample_deviation => @sample_deviation(direction)
  }
}

type Outcome = bits(u64) | overflow(F64) | undefined(Undefined)

fn Summary.outcome(self, figure: Figure, direction: Round = :half_even) -> Outcome {
  x = @figure(figure, direction) catch e {
    return match e {
      Overflow(overflow) => :overflow(overflow.substitute)
      Undefined(reason) => :undefined(reason)
    }
  }

  :bits(x.bits())
}

fn float(x: F64) -> Outcome { :bits(x.bits()) }

// Works a figure out from each value's distance to the mean, and so without a sum of squares.
fn model_bits(added: [F64], removed: [F64], figure: Figure, direction: Round) -> u64? {
  n = added.size - removed.size
  divisor = if figure is :sample_variance | :sample_deviation { n - 1 } else { n }
  if divisor < 1 {
    fail if divisor == n { Undefined.count_below_one } else { :count_below_two }
  }

  weighted = added.map(x => (units_of(x), 1)) + removed.map(x => (units_of(x), -1))
  var sum = Integer.from_int(0), squares = Integer.from_int(0)
  for (x, weight) in weighted { sum = sum.add(x.mul_int(weight)) }
  if figure == :mean { return quotient_bits(sum, Integer.from_int(n), direction) }

  // Each distance is n times too large, which keeps it whole.
  for (x, weight) in weighted {
    squares = squares.add(x.mul_int(n).sub(sum).pow(2).mul_int(weight))
  }

  if squares.negative { fail Undefined.negative_variance }
  denominator = Integer.from_int(n * n * divisor)
  if figure is :population_variance | :sample_variance {
    quotient_bits(squares, denominator.shl(2148), direction)
  } else {
    root_bits(squares, denominator, direction)
  }
}

// Adding, removing and merging.

test "a summary holds the count, the sum and the sum of squares" {
  var summary = Summary.of([1.0, 3.0])
  summary.add(-0.5)
  expect summary.count.to_int() == 3
  expect summary.sum == Total.of([3.5])
  expect summary.sum_of_squares == Total.of([10.25])
}

test "a removal may arrive before its addition" {
  var summary = summary_after([:remove(5.0)])
  expect summary.count.to_int() == -1
  expect summary.sum == Total.of([-5.0]) and summary.sum_of_squares == Total.of([-25.0])
  summary.add_all([5.0, 7.0])
  expect summary == Summary.of([7.0])
}

test "summaries that differ in any one part are unequal" {
  expect Summary.of([1.0]) != Summary.of([1.0, 0.0])
  expect Summary.of([1.0]) != Summary.of([-1.0])
  expect Summary.of([1.0, 3.0]) != Summary.of([2.0, 2.0])
  expect Summary.of([F64.nan()]) == Summary.of([F64.nan()])
}

test "a list adds as its values do one by one" (start: List<Change>, values: List<F64>) {
  var summary = summary_after(start)
  summary.add_all(values)
  expect summary == summary_after(start + values.map(x => Change.add(x)))
}

test "any order and grouping gives an equal summary" (changes: List<Change>, seed: Int) {
  var rng = random.new(seed)
  var groups = changes.map(change => summary_after([change])) + [Summary.new()]
  while groups.size > 1 {
    group = groups.swap_remove(rng.below(groups.size))
    into = rng.below(groups.size)
    groups[into].merge(group)
  }

  expect groups[0] == summary_after(changes)
  expect "{groups[0]}" == "{summary_after(changes)}"
}

test "subtracting a summary removes each of its values" (start: List<Change>, values: List<F64>) {
  var summary = summary_after(start)
  summary.subtract_summary(Summary.of(values))
  expect summary == summary_after(start + values.map(x => Change.remove(x)))
}

test "removing a finite value undoes adding it" (start: List<Change>, x: Sample) {
  expect summary_after(start + [:add(x.float()), :remove(x.float())]) == summary_after(start)
}

test "removing an infinity doesn't undo adding it" {
  summary = summary_after([:add(infinity), :remove(infinity)])
  expect summary.count.is_zero()
  expect summary.sum == Total.of([F64.nan()]) and summary.sum_of_squares == Total.of([F64.nan()])
}

test "one NaN spoils a summary for good" {
  var summary = Summary.of([1.0, 2.0, 3.0, F64.nan()])
  summary.remove(F64.nan())
  expect "{summary}" == "3 nan nan"
  expect summary.mean().is_nan()
}

test "removing a value that was never added can go unnoticed" {
  var summary = Summary.of([1.0, 5.0, 9.0])
  summary.remove(4.0)
  expect "{summary}" == "2 0xb 0x5b"
  expect summary.mean() == 5.5 and summary.sample_variance() == 30.5
}

test "changing a copy of its sum leaves a summary as it was" {
  summary = summary_after([:add(1.0), :add(5.0), :add(9.0), :remove(4.0)])
  var sum = copy summary.sum
  sum.multiply(0.5)
  sum.shorten(2)
  expect "{sum}" == "0x4"
  expect "{summary}" == "2 0xb 0x5b"
}

test "the count has no limit" {
  var summary = doubled_64_times()
  expect summary.count == Integer.from_int(1).shl(65) and summary.count.to_int() is none
  summary.subtract_summary(summary)
  expect summary == Summary.new()
}

// Text, JSON and bytes.

test "a summary's text is the same in every version" {
  (summary, text) = each(
    (Summary.new(), "0 0x0 0x0"),
    (Summary.of([1.0, 3.0]), "2 0x4 0xa"),
    (Summary.of([1.0, infinity]), "2 inf inf"),
    (summary_after([:remove(5.0)]), "-1 -0x5 -0x19"),
    (summary_after([:add(1.0), :add(1.0), :add(1.0), :remove(10.0)]), "2 -0x7 -0x61"),
    (doubled_64_times(), "36893488147419103232 0x40000000000000000 0xa0000000000000000"),
  )

  expect "{summary}" == text
  expect Summary.parse(text) == summary
  expect json.encode(Report { summary }) == "\{\"summary\":\"{text}\"}"
}

test "any count is read with any two totals, and spare zeros aren't written" {
  (text, written) = each(
    ("02 0x04 0xA", "2 0x4 0xa"),
    ("-00 -0x0 0x0.0", "0 0x0 0x0"),
    ("-007 nan -inf", "-7 nan -inf"),
    ("0 0x1.8 -0x1", "0 0x1.8 -0x1"),
    ("2 0x4.{"0".repeat(538)} 0xa", "2 0x4 0xa"),
  )

  expect Summary.parse(text) == parsed(written)
  expect "{parsed(text)}" == written
}

test "a summary can be sent as text, JSON or bytes" (changes: List<Change>) {
  expect_to_read_back(summary_after(changes))
}

test "a JSON or bytes record that's cut short is refused" {
  expect_every_cut_to_be_refused(Message {
    total: Total.of([1234567.0]),
    summary: Summary.of([19.99, 5.01, 0.35]),
  })
}

test "any record that's cut short is refused" (x: F64, changes: List<Change>) {
  expect_every_cut_to_be_refused(Message { total: Total.of([x]), summary: summary_after(changes) })
}

test "a count reads back however many digits it has" {
  text = "{each("", "-")}{"9".repeat(big.max_decimal_digits + 1)} 0x1 0x1"
  expect "{parsed(text)}" == text
  expect_to_read_back(parsed(text))
}

test "text, JSON and bytes refuse what isn't a summary's" {
  text = each(
    "",
    "2",
    "2 0x4",
    "2 0x4 ",
    "+2 0x4 0xa",
    "2.0 0x4 0xa",
    "2 4 10",
    "2 0x4 0xa 0x0",
    "2 0x4 0xa ",
    " 2 0x4 0xa",
    " 0x4 0xa",
    "- 0x4 0xa",
    "--2 0x4 0xa",
    "-+2 0x4 0xa",
    "0x2 0x4 0xa",
    "1_0 0x4 0xa",
    "2  0x4 0xa",
    "2 0x4  0xa",
    "2\t0x4\t0xa",
    "2 0x4 0xa\n",
    "٢ 0x4 0xa",
    "2 0x4.{"0".repeat(537)}1 0xa",
    "2 0x4 0xa.{"0".repeat(537)}1",
    "2 0x0.{"0".repeat(537)}10 0xa",
    "2 0x4 0x0.{"0".repeat(537)}10",
  )

  raw = RawReport { summary: text }
  expect Summary.parse(text) is none
  expect json.try_decode<Report>(json.encode(raw)) is none
  expect bytes.try_decode<Report>(bytes.encode(raw)) is none
}

test "JSON that isn't a summary's is refused with an example of one" {
  message = "{json.decode<Report>(`{"summary":"2 4 10"}`).summary}" catch e { "{e}" }
  expect message.contains("must be a count and two exact totals, such as 2 0x4 0xa")
}

test "a summary's totals may have any number of spare zeros" {
  zeros = "0".repeat(each(536, 537, 5000))
  expect Summary.parse("1 0x1.8{zeros} 0x2.4") == Summary.of([1.5])
  expect Summary.parse("1 0x1.8 0x2.4{zeros}") == Summary.of([1.5])
}

test "spare zeros never change whether a summary is read, or its totals" (start: Fine, zeros: u16) {
  padded = start.padded_text(zeros % 2000)
  has_tail = not start.model().magnitude.low_bits(fine_places).is_zero()
  for (first, second) in [(padded, "0x0"), ("0x0", padded), (padded, padded)] {
    summary = Summary.parse("1 {first} {second}")
    expect (summary is none) == has_tail
    if summary is some(read) {
      expect Total.parse(first) == read.sum and Total.parse(second) == read.sum_of_squares
    }
  }
}

test "a summary of the largest and smallest floats fits the size limit" {
  text = "{Summary.of([F64.max_value(), 5e-324])}"
  expect text.size == 1583
  expect text.size <= max_summary_text
}

test "any summary of under 2^64 additions and removals fits the size limits" (
  runs: List<(Sample, Bool, u64)>,
) {
  var summary = Summary.new(), left = u64.max_value()
  for (x, is_removal, wanted) in runs {
    times = min(wanted, left)
    summary.merge(repeated(if is_removal { :remove(x.float()) } else { :add(x.float()) }, times))
    left -= times
  }

  expect "{summary.sum}".size <= max_total_text
    and "{summary.sum_of_squares}".size <= max_total_text
  expect "{summary}".size <= max_summary_text
}

// Each of its parts has a minus sign, and as many digits as it can at both ends. No total of that
// many products is longer than its sum of squares.
test "the longest summary fits the size limits" {
  var summary = Summary.new()
  summary.subtract_summary(repeated(:add(F64.max_value()), u64.max_value() - 1))
  summary.subtract_summary(Summary.of([5e-324]))
  expect "{summary.sum_of_squares}".size == 1069 <= max_total_text
  expect "{summary}".size == 1637 <= max_summary_text
}

// The five figures.

test "each figure is what the model says" (
  a: List<Sample>,
  b: List<Sample>,
  removals: u8,
  direction: Round,
) {
  (added, removed) = (a.map(x => x.float()), b.first_items(removals % 3).map(x => x.float()))
  summary = summary_after(removed.map(x => Change.remove(x)) + added.map(x => Change.add(x)))
  for figure in Figure.all {
    expected = model_bits(added, removed, figure, direction) catch reason {
      expect summary.outcome(figure, direction) == :undefined(reason)
      continue
    }

    expect bits_or_none(() => summary.figure(figure, direction)) == expected
  }
}

test "large values that are close together keep their spread" {
  var summary = Summary.of([1000000003.0, 1000000002.0])
  summary.merge(parsed("{Summary.of([1000000001.0])}"))
  expect "{summary}" == "3 0xb2d05e06 0x29a2241dc16d780e"
  expect summary.mean() == 1000000002.0
  expect summary.sample_variance() == 1.0 and summary.sample_deviation() == 1.0
  expect summary.population_variance() == 0.6666666666666666
  expect summary.population_variance(:ceiling) == 0.6666666666666667
  expect summary.population_deviation() == 0.816496580927726
  expect summary.population_deviation(:floor) == 0.8164965809277259
}

test "equal values have that mean, and no spread" {
  (summary, direction) = (Summary.of([0.1, 0.1, 0.1]), each(Round.all))
  expect summary.mean(direction) == 0.1
  expect summary.outcome(each(spreads), direction) == float(0.0)
}

test "a figure only overflows if it's too large itself" {
  expect Summary.of([1e308, 1e308]).mean() == 1e308

  summary = Summary.of([1e308, -1e308])
  variance = each(Figure.population_variance, Figure.sample_variance)
  expect summary.outcome(:mean) == float(0.0)
  expect summary.outcome(variance) == :overflow(infinity)
  expect summary.outcome(variance, :floor) == :overflow(F64.max_value())
  expect summary.population_deviation() == 1e308
  expect summary.sample_deviation() == 1.4142135623730951e308
}

test "a mean overflows if removals leave it too large" {
  summary = summary_after([:add(-1e308), :add(-1e308), :remove(0.0)])
  expect summary.outcome(:mean) == :overflow(-infinity)
  expect summary.outcome(:mean, :ceiling) == :overflow(-F64.max_value())
}

test "figures below the smallest float are rounded once" {
  summary = Summary.of([0.0, -5e-324])
  expect summary.mean().bits() == (-0.0).bits()
  expect summary.mean(:floor) == -5e-324
  expect summary.population_variance().bits() == 0
  expect summary.population_variance(:ceiling) == 5e-324
  expect summary.population_deviation().bits() == 0
  expect summary.population_deviation(:half_up) == 5e-324
  expect summary.sample_deviation() == 5e-324
}

test "a count below 1 has no figures, whatever the totals are" {
  summary = each(Summary.new(), summary_after([:remove(5.0)]), parsed("0 nan inf"))
  for figure in Figure.all {
    is_sample = figure is :sample_variance | :sample_deviation
    expect summary.outcome(figure)
      == :undefined(if is_sample { :count_below_two } else { :count_below_one })
  }
}

test "one value has the population's figures, but not a sample's" {
  (x, spread) = each((7.0, 0.0), (F64.nan(), F64.nan()))
  summary = Summary.of([x])
  expect summary.outcome(:mean) == float(x)
  expect summary.outcome(:population_variance) == float(spread)
  expect summary.outcome(:population_deviation) == float(spread)
  expect summary.sample_variance() fails Undefined.count_below_two
  expect summary.sample_deviation() fails Undefined.count_below_two
}

test "a negative variance is undefined, however small it is" {
  (text, mean) = each(("2 -0x7 -0x61", -3.5), ("2 0x0.{"0".repeat(536)}1 0x0", 0.0))
  expect parsed(text).mean() == mean
  expect parsed(text).outcome(each(spreads)) == :undefined(:negative_variance)
}

test "the mean only depends on the sum, and the spread is NaN unless both totals are finite" {
  (text, mean) = each(
    ("2 inf inf", infinity),
    ("2 -inf 0x1", -infinity),
    ("2 nan -0x1", F64.nan()),
    ("2 0x4 inf", 2.0),
    ("2 0x4 -inf", 2.0),
    ("2 0x4 nan", 2.0),
  )

  expect parsed(text).outcome(:mean) == float(mean)
  expect parsed(text).outcome(each(spreads)) == float(F64.nan())
}

test "a count too large for an Int is still exact in the figures" {
  summary = doubled_64_times()
  expect summary.mean() == 2.0 and summary.population_variance() == 1.0
  expect summary.sample_variance() == 1.0
  expect summary.sample_variance(:ceiling) == 1.0000000000000002
}

test "by default a figure rounds to the nearest float, and a tie to the even one" {
  // Each figure here is 2^53 + 1 or 2^53 + 3, which are halfway between floats.
  (odd, nearest) = each((1, 9007199254740992.0), (3, 9007199254740996.0))
  tie = Integer.from_int((1 << 53) + odd)
  (plain, squared) = (tie.to_radix(16), tie.mul(tie).to_radix(16))
  expect parsed("1 0x{plain} 0x0").mean() == nearest
  expect parsed("1 0x0 0x{plain}").population_variance() == nearest
  expect parsed("2 0x0 0x{plain}").sample_variance() == nearest
  expect parsed("1 0x0 0x{squared}").population_deviation() == nearest
  expect parsed("2 0x0 0x{squared}").sample_deviation() == nearest
}
