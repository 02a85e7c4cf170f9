import big { Integer }
import ./model { units_of, units_of_product }
import ./samples { Sample }

test "the bins add what the model does" (samples: List<Sample>) {
  var accumulator = Accumulator.new(), expected = Integer.from_int(0)
  for sample in samples { expected = expected.add(units_of(sample.float())) }
  expect add_all(edit accumulator, samples.map(sample => sample.float())) == :finite
  expect accumulator.to_integer() == expected
}

test "the bins add the products that the model does" (pairs: List<(Sample, Sample)>) {
  var accumulator = Accumulator.new(), expected = Integer.from_int(0)
  for (a, b) in pairs {
    expected = expected.add(units_of_product(a.float(), b.float()))
  }

  (left, right) = (pairs.map(pair => pair.0.float()), pairs.map(pair => pair.1.float()))
  expect add_dot(edit accumulator, left, right) == :finite
  expect accumulator.to_integer() == expected
}

test "a bin that fills up loses nothing" {
  term = each(F64.max_value(), -F64.max_value(), F64.smallest_normal().nextafter(0.0))
  var accumulator = Accumulator.new()
  expect add_all(edit accumulator, List.filled(10_000, term)) == :finite
  expect accumulator.to_integer() == units_of(term).mul_int(10_000)
}

test "more than a batch of the largest products loses nothing" {
  set_time_limit(120s)
  terms = List.filled(products_per_batch + 3, F64.max_value())
  var accumulator = Accumulator.new()
  expect add_dot(edit accumulator, terms, terms) == :finite
  expect accumulator.to_integer() == units_of_product(terms[0], terms[0]).mul_int(terms.size)
}

test "an infinity or a NaN is noticed, even if its bin ends up just emptied" {
  (term, kind) = each((F64.infinity(), Kind.infinity), (F64.nan(), Kind.nan))
  terms = [1.0] + List.filled(each(1, 2048), term)
  var accumulator = Accumulator.new()
  expect add_all(edit accumulator, terms) == kind
  expect add_dot(edit accumulator, terms, terms) == kind
}
