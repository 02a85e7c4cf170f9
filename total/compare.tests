import ../failures { bits_or_none }
import ../model { quotient_bits }
import ../samples { Fine, Step, infinity, largest, model_after, smallest }

test "totals compare as the model's numbers do" (shared: List<Step>, a: List<Step>, b: List<Step>) {
  (left, right) = (total_after(shared + a), total_after(b + shared))
  order = model_after(a).compare(model_after(b))
  expect left.compare(right) == order
  expect (left == right) == (order == 0)
}

test "the smallest difference tells two large totals apart" {
  var total = one_by_one([largest])
  total.add_product(smallest, smallest)
  expect total.compare(one_by_one([largest])) == 1
}

test "digits below one unit count in comparisons and quotients" (
  shared: List<Step>,
  a: Fine,
  b: Fine,
  direction: Round,
) {
  for (left, right) in [(a, b), (Fine { ..a, steps: shared }, Fine { ..b, steps: shared })] {
    expect left.total().compare(right.total()) == left.model().compare(right.model())
    expect (left.total() == right.total()) == (left.model() == right.model())
    if right.model().is_zero() { continue }
    bits = bits_or_none(() => left.total().divided_by(right.total(), direction))
    expect bits == quotient_bits(left.model().shl(2148), right.model(), direction)
  }
}

test "infinite and NaN totals subtract and compare as floats do" {
  values = [-infinity, -2.0, 3.0, infinity, F64.nan()]
  (a, b) = (each(values), each(values))
  var total = one_by_one([a])
  order: Int? = if a < b { -1 } else if a > b { 1 } else if a == b { 0 } else { none }
  expect total.compare(one_by_one([b])) == order
  expect (total == one_by_one([b])) == (a.bits() == b.bits())
  total.subtract_total(one_by_one([b]))
  expect total == one_by_one([a - b])
}
