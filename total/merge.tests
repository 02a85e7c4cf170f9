import random
import ../failures { bits_or_none }
import ../model { units_of, units_of_product }
import ../samples { Fine, Sample, Step, fine_places, infinity, largest, smallest }

test "any order and grouping gives the same bits" (terms: List<F64>, seed: Int, direction: Round) {
  var rng = random.new(seed), groups = terms.map(term => one_by_one([term])) + [Total.new()]
  while groups.size > 1 {
    group = groups.swap_remove(rng.below(groups.size))
    into = rng.below(groups.size)
    groups[into].merge(group)
  }

  expect groups[0] == one_by_one(terms)
  expect "{groups[0]}" == "{one_by_one(terms)}"
  expect bits_or_none(() => groups[0].round(direction))
    == bits_or_none(() => one_by_one(terms).round(direction))
}

test "subtracting what was added restores the total" (
  start: List<F64>,
  steps: List<Step>,
  x: Sample,
) {
  var total = one_by_one(start)
  total.add(x.float())
  total.merge(total_after(steps))
  total.subtract(x.float())
  total.subtract_total(total_after(steps))
  expect total == one_by_one(start)
}

test "a total that's doubled far past any product is still exact" {
  start = each(largest, -largest)
  var total = Total.new()
  total.add_product(start, largest)
  for _ in 0..500 { total.merge(total) }
  expect total.whole_units.to_integer() == units_of_product(start, largest).shl(500)
  expect Total.parse("{total}") == total

  var small = one_by_one([smallest])
  small.merge(total)
  expect small.round() fails Overflow { .. }
  small.subtract_total(total)
  expect small.round() == smallest
}

test "digits below one unit survive adding, merging and subtracting" (
  a: Fine,
  b: Fine,
  c: Fine,
  x: Sample,
  direction: Round,
) {
  var total = a.total()
  total.merge(b.total())
  total.add(x.float())
  total.subtract_total(c.total())
  expected = a.model().add(b.model()).add(units_of(x.float()).shl(fine_places)).sub(c.model())
  expect_to_hold(total, expected, fine_places, direction)
}

test "merging digits below one unit leaves an infinity as it is" {
  var total = one_by_one([-infinity])
  total.merge(speck())
  expect total == one_by_one([-infinity])
}
