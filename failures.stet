// The three ways in which a call can fail.

// A rounded total, quotient, root or summary's figure is too large for a float. `substitute` is
// what IEEE 754 gives in its place: an infinity, or the largest float if the rounding was toward
// zero, with the exact result's sign.
pub data Overflow { substitute: F64 }

Overflow is Shown {
  fn text(self) -> Text { "the rounded total is too large for a float" }
}

// The total has digits below 2^-1074, which no float can carry. Products, factors and texts can
// leave those.
pub data Underflow {}

Underflow is Shown {
  fn text(self) -> Text { "the total has digits that are too small for any float" }
}

// The result that was asked for has no value.
pub type Undefined =
  | division_by_zero
  | negative_root
  | count_below_one
  | count_below_two
  | negative_variance

Undefined is Shown {
  fn text(self) -> Text {
    match self {
      :division_by_zero => "the quotient is undefined, since the divisor is zero"
      :negative_root => "the square root is undefined, since the total is below zero"
      :count_below_one => "the figure is undefined, since the count is below 1"
      :count_below_two => "a sample's figure is undefined, since the count is below 2"
      :negative_variance => "the figure is undefined, since the exact variance is negative"
    }
  }
}
