// Compares totals by their exact values.

part of exactsum

// Returns -1, 0 or 1 as this total is less than, equal to or greater than the other, with no
// rounding. Returns none if either is NaN.
pub fn Total.compare(self, other: Total) -> Int? {
  claim never panics
  claim if @is_finite() and other.is_finite() { result == @value().compare(other.value()) }
  claim (result is none) == (@kind == :nan or other.kind == :nan)

  match (@kind, other.kind) {
    (:nan, _) | (_, :nan) => none
    (:finite, :finite) => {
      (own, others) = @common_numerators(other)
      own.compare(others)
    }
    (:infinity, :infinity) | (:negative_infinity, :negative_infinity) => 0
    (:infinity, _) | (_, :negative_infinity) => 1
    (:negative_infinity, _) | (_, :infinity) => -1
  }
}

// Totals are equal if nothing can tell them apart. So unlike floats, two NaN totals are equal.
Total is Equal {
  fn equals(self, other: Total) -> Bool {
    claim never panics
    claim result
      == (@kind == other.kind and (not @is_finite() or @value().is_same_as(other.value())))

    @kind == other.kind and (@kind == :nan or @compare(other) == 0)
  }
}
