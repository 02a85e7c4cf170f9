import random
import ../failures { bits_or_none }
import ../model { rounded_bits }
import ../samples { Sample, Step, infinity, largest, model_after, smallest }

// Repeats the values up to the size, or gives zeros if there are none.
fn cycled(values: [F64], size: Size) -> List<F64> {
  List.filled_by(size, i => if values.is_empty() { 0.0 } else { values[i % values.size] })
}

test "a total holds and rounds what the model does" (steps: List<Step>, direction: Round) {
  total = total_after(steps)
  expect total.whole_units.to_integer() == model_after(steps)
  expect bits_or_none(() => total.round(direction)) == rounded_bits(model_after(steps), direction)
}

test "it agrees with the processor's fused multiply-add" (a: Sample, b: Sample, c: Sample) {
  total = total_after([:add_product(a, b), :add(c)])
  expect (total.round() catch e { e.substitute }) == a.float().mul_add(b.float(), c.float())
}

test "small terms survive beside large ones" {
  expect one_by_one([1e100, 1.0, -1e100]).round() == 1.0
  expect one_by_one([largest, smallest, -largest]).round() == smallest
  expect one_by_one([1.0, F64.epsilon() / 2.0]).round() == 1.0
  expect one_by_one([1.0, F64.epsilon() / 2.0, smallest]).round() == 1.0 + F64.epsilon()
}

test "a product too small for a float still counts" {
  var total = Total.new()
  total.subtract_product(smallest, smallest)
  expect total.round(:floor) == -smallest
  expect total.round(:ceiling).bits() == (-0.0).bits()
}

test "infinities and NaNs act as they do in float arithmetic" {
  values = [0.0, -2.0, 3.0, infinity, -infinity, F64.nan()]
  (a, b, c) = (each(values), each(values), each(values))
  var total = one_by_one([c])
  total.subtract_product(a, b)
  expect total.round(:floor).bits() == (c - a * b).bits()
  expect total.is_finite() == (c - a * b).is_finite()
}

test "finite terms can't cancel an infinity, however large they are" {
  var total = one_by_one([-infinity])
  total.add_product(largest, largest)
  expect total.round() == -infinity
}

test "a list adds as its terms do one by one" (
  a: List<F64>,
  b: List<F64>,
  start: F64,
  is_long: Bool,
) {
  set_time_limit(120s)
  size = a.size + if is_long { min_binned_size } else { 0 }
  (left, right) = (cycled(a, size), cycled(b, size))
  var total = one_by_one([start]), expected = one_by_one([start] + left)
  total.add_all(left)
  expect total == expected

  total.add_dot(left, right)
  for at in 0..size { expected.add_product(left[at], right[at]) }
  expect total == expected
}

test "a list whose sizes spread out partway is added once, in full" {
  var rng = random.new(1)
  wide_count = each(0, 100, min_binned_size + 100)
  terms = List.filled_by(
    1500 + wide_count,
    i => rng.normal().ldexp(if i < 1500 { 0 } else { rng.between(-400, 400) }),
  )
  expect Total.of(terms) == one_by_one(terms)

  var total = Total.new(), expected = Total.new()
  total.add_dot(terms, terms)
  for term in terms { expected.add_product(term, term) }
  expect total == expected
}
