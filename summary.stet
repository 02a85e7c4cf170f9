// A series' count, sum and sum of squares, from which its mean and spread follow exactly.

import big { Integer }
import ./exactsum { Total }

// The count has no limit, and is negative if more values were removed than added.
// `count.to_int()` gives it as an Int, or none if it doesn't fit.
pub type Summary {
  pub readonly count: Integer,
  pub readonly sum: Total,
  pub readonly sum_of_squares: Total,
}

// Summaries are equal when all three parts are.
Summary is Equal

// Returns the summary of no values.
pub fn Summary.new() -> Summary {
  Summary { count: Integer.from_int(0), sum: Total.new(), sum_of_squares: Total.new() }
}

pub fn Summary.of(values: [F64]) -> Summary {
  var summary = Summary.new()
  summary.add_all(values)
  summary
}

pub fn Summary.add(edit self, x: F64) {
  @count = @count.add_int(1)
  @sum.add(x)
  @sum_of_squares.add_product(x, x)
}

// Adds each value. On a long list that's faster than calling `add`.
pub fn Summary.add_all(edit self, values: [F64]) {
  @count = @count.add_int(values.size)
  @sum.add_all(values)
  @sum_of_squares.add_dot(values, values)
}

// Subtracts one, the value and its square. The value needn't have been added yet.
pub fn Summary.remove(edit self, x: F64) {
  @count = @count.sub_int(1)
  @sum.subtract(x)
  @sum_of_squares.subtract_product(x, x)
}

// Adds all of another summary's values.
pub fn Summary.merge(edit self, other: Summary) {
  @count = @count.add(other.count)
  @sum.merge(other.sum)
  @sum_of_squares.merge(other.sum_of_squares)
}

// Removes all of another summary's values.
pub fn Summary.subtract_summary(edit self, other: Summary) {
  @count = @count.sub(other.count)
  @sum.subtract_total(other.sum)
  @sum_of_squares.subtract_total(other.sum_of_squares)
}
