// A series' count, sum and sum of squares, from which its mean and spread follow exactly.

part proofs/summary

import big { Integer, Nat }
import ./exactsum { Total }
import ./failures { Overflow, Undefined }
import ./floats { binary_point }
import ./meaning {
  Series, count_of_text, is_text_without_tail, ratio, series_of, series_of_one, three_fields,
}
import ./ratios

// The count has no limit, and is negative if more values were removed than added.
// `count.to_int()` gives it as an Int, or none if it doesn't fit. Its totals have no digits below
// one unit, since a summary can't be multiplied and `parse` refuses them.
pub type Summary {
  pub readonly count: Integer,
  pub readonly sum: Total,
  pub readonly sum_of_squares: Total,
} where not sum.has_tail() and not sum_of_squares.has_tail()

// Summaries are equal when all three parts are.
Summary is Equal

internal spec fn Summary.series(self) -> Series {
  Series {
    count: @count.value(),
    sum_kind: @sum.which_kind(),
    sum: @sum.units(),
    squares_kind: @sum_of_squares.which_kind(),
    squares: @sum_of_squares.units(),
  }
}

// Returns the summary of no values.
pub fn Summary.new() -> Summary {
  claim never panics
  claim result.series().is_same_as(meaning.empty_series())

  Summary { count: Integer.from_int(0), sum: Total.new(), sum_of_squares: Total.new() }
}

pub fn Summary.of(values: [F64]) -> Summary {
  claim never panics
  claim result.series().is_same_as(series_of(values))

  var summary = Summary.new()
  summary.add_all(values)
  summary
}

pub fn Summary.add(edit self, x: F64) {
  claim never panics
  claim @series().is_same_as((old self).series().plus(series_of_one(x)))

  @count = @count.add_int(1)
  @sum.add(x)
  @sum_of_squares.add_product(x, x)
}

// Adds each value. On a long list that's faster than calling `add`.
pub fn Summary.add_all(edit self, values: [F64]) {
  claim never panics
  claim @series().is_same_as((old self).series().plus(series_of(values)))

  @count = @count.add_int(values.size)
  @sum.add_all(values)
  @sum_of_squares.add_dot(values, values)
}

// Subtracts one, the value and its square. The value needn't have been added yet.
pub fn Summary.remove(edit self, x: F64) {
  claim never panics
  claim @series().is_same_as((old self).series().plus(series_of_one(x).negated()))

  @count = @count.sub_int(1)
  @sum.subtract(x)
  @sum_of_squares.subtract_product(x, x)
}

// Adds all of another summary's values.
pub fn Summary.merge(edit self, other: Summary) {
  claim never panics
  claim @series().is_same_as((old self).series().plus(other.series()))

  @count = @count.add(other.count)
  @sum.merge(other.sum)
  @sum_of_squares.merge(other.sum_of_squares)
}

// Removes all of another summary's values.
pub fn Summary.subtract_summary(edit self, other: Summary) {
  claim never panics
  claim @series().is_same_as((old self).series().plus(other.series().negated()))

  @count = @count.sub(other.count)
  @sum.subtract_total(other.sum)
  @sum_of_squares.subtract_total(other.sum_of_squares)
}

// Returns the sum divided by the count, rounded once, or the sum's infinity or NaN. It's undefined
// if the count is below 1.
pub fn Summary.mean(self, direction: Round = :half_even) -> F64 fails Overflow | Undefined {
  spec answer = @series().mean()
  claim never panics
  claim if succeeds { answer.rounds_to(direction, result) }
  claim if fails Overflow { substitute } { answer.overflows_to(direction, substitute) }
  claim if fails Undefined(reason) { answer.is_undefined_by(reason) }

  if @count.sign() <= 0 { fail Undefined.count_below_one }
  if not @sum.is_finite() { return @sum.round() }
  ratios.round_quotient(@sum.numerator(), @count.magnitude, direction)
}

// Returns (Q - S²/n) / n, rounded once, for the count n, the sum S and the sum of squares Q.
//
// It's undefined if n is below 1, or else NaN if S or Q isn't finite. It's also undefined if the
// exact variance is negative, as it can be after removing a value that was never added.
pub fn Summary.population_variance(self, direction: Round = :half_even) -> F64
    fails Overflow | Undefined {
  spec answer = @series().variance(is_sample: false)
  claim never panics except ["deep recursion"]
  claim if succeeds { answer.rounds_to(direction, result) }
  claim if fails Overflow { substitute } { answer.overflows_to(direction, substitute) }
  claim if fails Undefined(reason) { answer.is_undefined_by(reason) }

  @variance(:population, direction)
}

// The same as `population_variance`, but it divides by n - 1, and is undefined if n is below 2.
pub fn Summary.sample_variance(self, direction: Round = :half_even) -> F64
    fails Overflow | Undefined {
  spec answer = @series().variance(is_sample: true)
  claim never panics except ["deep recursion"]
  claim if succeeds { answer.rounds_to(direction, result) }
  claim if fails Overflow { substitute } { answer.overflows_to(direction, substitute) }
  claim if fails Undefined(reason) { answer.is_undefined_by(reason) }

  @variance(:sample, direction)
}

// Returns the root of the exact population variance, rounded once. It's NaN or undefined when that
// is.
pub fn Summary.population_deviation(self, direction: Round = :half_even) -> F64
    fails Overflow | Undefined {
  spec answer = @series().deviation(is_sample: false)
  claim never panics except ["deep recursion"]
  claim if succeeds { answer.rounds_to(direction, result) }
  claim if fails Overflow { substitute } { answer.overflows_to(direction, substitute) }
  claim if fails Undefined(reason) { answer.is_undefined_by(reason) }

  @deviation(:population, direction)
}

// Returns the root of the exact sample variance, rounded once. It's NaN or undefined when that is.
pub fn Summary.sample_deviation(self, direction: Round = :half_even) -> F64
    fails Overflow | Undefined {
  spec answer = @series().deviation(is_sample: true)
  claim never panics except ["deep recursion"]
  claim if succeeds { answer.rounds_to(direction, result) }
  claim if fails Overflow { substitute } { answer.overflows_to(direction, substitute) }
  claim if fails Undefined(reason) { answer.is_undefined_by(reason) }

  @deviation(:sample, direction)
}

// Whether the values are all that there are, or a sample of them. A variance is divided by the
// count less the `correction`.
table Basis  | correction: Int | too_few: Undefined {
  population | 0               | :count_below_one
  sample     | 1               | :count_below_two
}

fn Summary.variance(self, basis: Basis, direction: Round) -> F64 fails Overflow | Undefined {
  (numerator, denominator) = @exact_variance(basis) else return F64.nan()
  ratios.round_quotient(numerator.to_integer(), denominator.shl(binary_point), direction)
}

fn Summary.deviation(self, basis: Basis, direction: Round) -> F64 fails Overflow | Undefined {
  (numerator, denominator) = @exact_variance(basis) else return F64.nan()
  ratios.round_root(numerator, denominator, direction)
}

// Returns a fraction in squared units, or none if either total isn't finite. Both of its sides are
// multiplied by n, so that they're whole: the fraction is (nQ - S²) / (n * divisor).
fn Summary.exact_variance(self, basis: Basis) -> (Nat, Nat)? fails Undefined {
  spec answer = @series().spread(is_sample: basis == :sample)
  claim if fails Undefined(reason) { answer.is_undefined_by(reason) }
  claim if succeeds and result is none { answer is :not_finite(:nan) }
  claim if succeeds and result is some((numerator, denominator)) {
    denominator.value() > 0 and answer == :number(ratio(numerator.value(), denominator.value()))
  }

  divisor = @count.sub_int(basis.correction)
  if divisor.sign() <= 0 { fail basis.too_few }
  if not @sum.is_finite() or not @sum_of_squares.is_finite() { return none }

  (sum, squares) = (@sum.numerator(), @sum_of_squares.numerator())
  numerator = @count.mul(squares).shl(binary_point).sub(sum.mul(sum))
  proof numerator.magnitude.equals_by_value(Nat.zero())
  if numerator.negative { fail Undefined.negative_variance }
  (numerator.magnitude, @count.mul(divisor).magnitude)
}

// A summary prints as its three parts, as in "2 0x4 0xa". Equal summaries have the same text, and
// JSON and the other formats write it too.
pub Summary is Shown, FromText {
  misfit = "must be a count and two exact totals, such as 2 0x4 0xa"

  fn text(self) -> Text {
    claim never panics except ["deep recursion"]
    claim @is_written_as(result)

    (count, sum, sum_of_squares) = (@count.decimal(), @sum.text(), @sum_of_squares.text())
    proof count_reads_back(@count.value())
    proof the_text_shows_any_tail(@sum, sum)
    proof the_text_shows_any_tail(@sum_of_squares, sum_of_squares)  // Neither total has one.
    proof totals_text_has_no_space(sum)
    proof fields_come_apart(count, sum, sum_of_squares)
    "{count} {sum} {sum_of_squares}"
  }

  fn read(text: Str) -> Summary? { Summary.parse(text) }
}

spec fn Summary.is_written_as(self, text: [u8]) -> Bool {
  (count, sum, sum_of_squares) = three_fields(text) else return false
  count_of_text(count) == @count.value()
    and is_text_without_tail(sum)
    and is_text_without_tail(sum_of_squares)
    and @sum.is_written_as(sum)
    and @sum_of_squares.is_written_as(sum_of_squares)
}

// Reads a summary's text, with any count and any two totals whose values have no digits below
// 2^-2148. Returns none for anything else. As with a total, you have to know that the text is all
// there.
pub fn Summary.parse(text: Str) -> Summary? {
  claim never panics except ["deep recursion"]
  claim (result is not none)
    == (three_fields(text) is some((first, second, third))
      and count_of_text(first) is not none
      and is_text_without_tail(second)
      and is_text_without_tail(third))
  claim if result is some(summary) { summary.is_written_as(text) }

  (count, totals) = text.cut(' ')
  (sum, sum_of_squares) = (try totals).cut(' ')
  Summary {
    count: try parse_count(count),
    sum: try parse_total(sum),
    sum_of_squares: try parse_total(try sum_of_squares),
  }
}

fn parse_total(text: Str) -> Total? {
  claim (result is not none) == is_text_without_tail(text)
  claim if result is some(total) { not total.has_tail() and total.is_written_as(text) }

  total = try Total.parse(text)
  proof the_text_shows_any_tail(total, text)
  if total.has_tail() { none } else { total }
}

// `Integer.parse_decimal` would take a plus sign, and by default it limits the number of digits.
fn parse_count(text: Str) -> Integer? {
  claim if result is some(count) {
    count_of_text(text) == count.value()
  } else {
    count_of_text(text) is none
  }

  digits = text.trim_prefix("-")
  size = try Nat.parse_decimal(digits, max_digits: digits.size)
  Integer.from_sign_and_magnitude(text.starts_with("-"), size)
}
