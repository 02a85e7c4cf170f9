import ../model { units_of }
import ../samples { Fine, Sample, Step, infinity, model_after, smallest }

test "a total is multiplied without being rounded" {
  total = Total.of([0.1, 0.2]).times([10.0])
  expect "{total}" == "0x3.0000000000000c"
  expect total.round() == 3.0 and total.round(:ceiling) == 3.0000000000000004
  expect total == products([(0.1, 10.0), (0.2, 10.0)])
}

test "two factors can come in either order" {
  prices = Total.of([19.99, 5.01, 0.35])
  total = prices.times([1.1, 1.2])
  expect "{total}" == "0x21.7645a1cac082d0d0e5604189332978d4fdf3b65"
  expect total.round() == 33.461999999999996 and total.round(:ceiling) == 33.462
  expect total == prices.times([1.2, 1.1])
}

test "a multiplied total can be merged and added to" {
  var halved = Total.of([1.0, 2.0]).times([0.5]), tripled = Total.of([1e100, 1.0]).times([3.0])
  halved.merge(Total.of([4.0]))
  halved.add(0.25)
  tripled.subtract_product(1e100, 3.0)
  expect "{halved}" == "0x5.c" and "{tripled}" == "0x3"
}

test "a multiplied total only overflows when it's rounded" {
  expect Total.of([1e308, 1e308]).times([0.25]).round() == 5e307

  huge = products([(1e300, 1e300)]).times([1e300])
  expect huge.is_finite()
  expect huge.round() fails Overflow { .. }
  expect huge.times([1e-300, 1e-300]).round() == 1.0000000000000002e300
}

expect "{Total.of([-5.0]).times([-1.0])}" == "0x5"

test "multiplying a total of floats adds up their products" (terms: List<F64>, factor: Sample) {
  for x in [factor.float(), 0.0] {
    expect Total.of(terms).times([x]) == products(terms.map(term => (term, x)))
  }
}

test "1 changes no total, and -1 subtracts it from zero" (start: Fine, x: F64) {
  var total = start.total(), opposite = Total.new()
  total.add(x)
  opposite.subtract_total(total)
  expect total.times([1.0]) == total and total.times([-1.0]) == opposite
}

test "a multiplied total is what the model says" (
  start: List<Step>,
  rounds: List<(Sample, Step)>,
  direction: Round,
) {
  var total = total_after(start), numerator = model_after(start), places: Size = 0
  for (factor, step) in rounds.first_items(5) {
    total.multiply(factor.float())
    total.merge(total_after([step]))
    places += 2148
    numerator = numerator.mul(units_of(factor.float())).add(model_after([step]).shl(places))
  }

  expect_to_hold(total, numerator, places, direction)
}

test "digits that factors push below one unit come back" {
  start = Total.of([each(3.0, -3.0)])
  tiny = start.times(List.filled(10, smallest))
  expect tiny != Total.new() and tiny.round(:up).abs() == smallest
  expect tiny.divided_by(tiny.times([0.25])) == 4.0
  expect parsed("{tiny}").times(List.filled(20, F64(1).ldexp(537))) == start
}

test "a rate that's applied every month for thirty years loses nothing" {
  var total = Total.new(), numerator = Integer.from_int(0)
  rate = units_of(1.005).shr(2148 - 52)
  for month in 1..=360 {
    total.multiply(1.005)
    total.add(100.0)
    numerator = numerator.mul(rate).add(units_of(100.0).shl(52 * month))
  }

  expect_to_hold(total, numerator, 52 * 360, each(Round.all))
}

test "a product with either zero is the ordinary zero" {
  total = each(
    Total.of([-5.0]).times([0.0]),
    Total.of([5.0]).times([-0.0]),
    Total.new().times([-3.0]),
    products([(1e200, 1e200)]).times([0.0]),
    speck().times([-0.0]),
  )

  expect "{total}" == "0x0" and total.round(each(Round.all)).bits() == 0
}

test "it's the total's value that meets an infinity, and not its terms" {
  (total, factor, expected) = each(
    (Total.of([infinity]), -2.0, -infinity),
    (Total.of([infinity]), 0.0, F64.nan()),
    (Total.of([2.0, -1.0]), infinity, infinity),
    (Total.of([1.0, -1.0]), infinity, F64.nan()),
    (products([(-1e-200, 1e-200)]), infinity, -infinity),
    (products([(1e200, 1e200)]), -infinity, -infinity),
    (speck(), infinity, infinity),
    (speck().times([-1.0]), infinity, -infinity),
    (Total.of([1.0]), F64.nan(), F64.nan()),
    (Total.of([F64.nan()]), 0.0, F64.nan()),
  )

  expect total.times([factor]) == Total.of([expected])
}

test "infinities and NaNs multiply as floats do" {
  values = [0.0, -0.0, -2.0, 3.0, infinity, -infinity, F64.nan()]
  (a, b) = (each(values), each(values))
  expect Total.of([a]).times([b]) == Total.of([a * b])
}
