// Returns the bits of the call's float, or none if it overflows, which is how the model answers.
pub fn bits_or_none(call: fn() -> F64 fails Overflow | Undefined) -> u64? {
  call().bits() catch Overflow(_) { none }
}

expect "{Overflow { substitute: F64.infinity() }}" == "the rounded total is too large for a float"
expect "{Underflow {}}" == "the total has digits that are too small for any float"
expect "{Undefined.division_by_zero}" == "the quotient is undefined, since the divisor is zero"
expect "{Undefined.negative_root}" == "the square root is undefined, since the total is below zero"

test "an undefined figure says why" {
  (reason, words) = each(
    (Undefined.count_below_one, "the count is below 1"),
    (Undefined.count_below_two, "the count is below 2"),
    (Undefined.negative_variance, "the exact variance is negative"),
  )

  expect "{reason}".ends_with("undefined, since {words}")
}
