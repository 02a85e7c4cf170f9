// A series' count, sum and sum of squares, from which its mean and spread follow exactly.

import big { Integer, Nat }
import ./exactsum { Total }

// The count has no limit, and is negative if more values were removed than added.
// `count.to_int()` gives it as an Int, or none if it doesn't fit.
pub type Summary {
  pub readonly count: Integer,
  pub readonly sum: Total,
  pub readonly sum_of_squares: Total,
}

// Summaries are equal when all three parts are.
Summary is Equal

// Returns the summary of no values.
pub fn Summary.new() -> Summary {
  Summary { count: Integer.from_int(0), sum: Total.new(), sum_of_squares: Total.new() }
}

pub fn Summary.of(values: [F64]) -> Summary {
  var summary = Summary.new()
  summary.add_all(values)
  summary
}

pub fn Summary.add(edit self, x: F64) {
  @count = @count.add_int(1)
  @sum.add(x)
  @sum_of_squares.add_product(x, x)
}

// Adds each value. On a long list that's faster than calling `add`.
pub fn Summary.add_all(edit self, values: [F64]) {
  @count = @count.add_int(values.size)
  @sum.add_all(values)
  @sum_of_squares.add_dot(values, values)
}

// Subtracts one, the value and its square. The value needn't have been added yet.
pub fn Summary.remove(edit self, x: F64) {
  @count = @count.sub_int(1)
  @sum.subtract(x)
  @sum_of_squares.subtract_product(x, x)
}

// Adds all of another summary's values.
pub fn Summary.merge(edit self, other: Summary) {
  @count = @count.add(other.count)
  @sum.merge(other.sum)
  @sum_of_squares.merge(other.sum_of_squares)
}

// Removes all of another summary's values.
pub fn Summary.subtract_summary(edit self, other: Summary) {
  @count = @count.sub(other.count)
  @sum.subtract_total(other.sum)
  @sum_of_squares.subtract_total(other.sum_of_squares)
}

// A summary prints as its three parts, as in "2 0x4 0xa". Equal summaries have the same text, and
// JSON and the other formats write it too.
pub Summary is Shown, FromText {
  misfit = "must be a count and two exact totals, such as 2 0x4 0xa"

  fn text(self) -> Text { "{@count.decimal()} {@sum.text()} {@sum_of_squares.text()}" }

  fn read(text: Str) -> Summary? { Summary.parse(text) }
}

// Reads a summary's text, with any count and any two totals. Returns none for anything else.
pub fn Summary.parse(text: Str) -> Summary? {
  (count, totals) = text.cut(' ')
  (sum, sum_of_squares) = (try totals).cut(' ')
  Summary {
    count: try parse_count(count),
    sum: try Total.parse(sum),
    sum_of_squares: try Total.parse(try sum_of_squares),
  }
}

// `Integer.parse_decimal` would take a plus sign, and by default it limits the number of digits.
fn parse_count(text: Str) -> Integer? {
  digits = text.trim_prefix("-")
  size = try Nat.parse_decimal(digits, max_digits: digits.size)
  Integer.from_sign_and_magnitude(text.starts_with("-"), size)
}
