import ../model { leading_digits, model_text, units_of }
import ../samples { Fine, Sample, fine_places, largest }

// The scale takes a total far beyond the floats' range, at either end.
fn Fine.scaled(self, scale: i8) -> Total {
  @total().times(List.filled(Int(scale).abs() / 8, if scale < 0 { 1e-300 } else { 1e300 }))
}

test "shortening keeps the leading digits, and moves toward zero" {
  (count, text) = each(
    (0, "0x0"),
    (1, "0x10"),
    (3, "0x1c"),
    (5, "0x1f"),
    (6, "0x1f.8"),
    (1 << 40, "0x1f.8"),
    (Int.max_value(), "0x1f.8"),
  )

  expect "{parsed("0x1f.8").shortened(count)}" == text
  expect "{parsed("-0x1f.8").shortened(count)}" == if count == 0 { "0x0" } else { "-{text}" }
  for fixed in ["0x0", "inf", "-inf", "nan"] { expect "{parsed(fixed).shortened(count)}" == fixed }
}

test "the zeros between a total's digits count too" {
  total = Total.of([1e100, 1.0])
  expect total.shortened(333) == total
  expect total.shortened(332) == Total.of([1e100])
}

test "shortening never rounds up, however near the next number is" {
  sign = each("", "-")
  expect "{parsed("{sign}0x0.{"f".repeat(750)}").shortened(8)}" == "{sign}0x0.ff"
}

test "a shortened total is what the model says" (
  start: Fine,
  count: u16,
  x: Sample,
  direction: Round,
) {
  var total = start.total().shortened(count % 5000)
  expected = leading_digits(start.model(), count % 5000)
  expect_to_hold(total, expected, fine_places, direction)

  total.add(x.float())
  expect "{total}" == model_text(expected.add(units_of(x.float()).shl(fine_places)), fine_places)
}

test "a shortened total doesn't store the far digits that it dropped" {
  total = Total.of([each(1.0, -1.0)]).times(List.filled(100, 1.005))
  expect total.has_tail() and not total.shortened(128).has_tail()
}

test "keeping a total short barely changes it, whatever its size" (start: Fine, scale: i8) {
  total = start.scaled(scale)
  if total == Total.new() { return }
  var error = total.shortened(128)
  error.subtract_total(total)
  expect error.divided_by(total, :down).abs() < F64(1).ldexp(-127)
}

test "a product of many probabilities survives being kept short" {
  var total = Total.of([1.0])
  for _ in 0..4 { total = total.times(List.filled(100, 0.1)).shortened(128) }
  expect total.times(List.filled(400, 10.0)).round() == 1.0000000000000222
}

test "a total that's too large for a float can be shortened" {
  huge = products([(1e300, 1e300)]).times([1e300]).shortened(128)
  expect huge.times([1e-300, 1e-300]).round() == 1.0000000000000002e300
}

test "a total that only just overflows can be shortened to the largest float" {
  total = Total.of([largest, F64(1).ldexp(970)])
  expect total.round() fails Overflow { .. }
  expect total.leading_floats(0).is_empty()
  expect total.shortened(54) == total
  expect total.shortened(53) == Total.of([largest])
  expect total.shortened(53).round() == largest
}
