import ../model { rounded_bits, units_of }
import ../samples { Step, infinity, model_after, smallest }

test "the floats carry every digit, or the failure says why they can't" (steps: List<Step>) {
  total = total_after(steps)
  var rest = model_after(steps)
  if rounded_bits(rest, :half_even) is none {
    expect total.to_floats() fails Overflow { .. }
    return
  }

  floats = total.leading_floats(1000)
  expect floats.size <= max_floats
  for x in floats {
    expect x != 0.0 and x.bits() == rounded_bits(rest, :half_even)
    rest = rest.sub(units_of(x))
  }

  if model_after(steps).magnitude.low_bits(1074).is_zero() {
    expect rest.is_zero() and total.to_floats() == floats
  } else {
    expect rest.abs().shl(1).compare(units_of(smallest)) <= 0
    expect total.to_floats() fails Underflow {}
  }
}

test "a total that spans the whole range comes back in full" {
  // Each term is a quarter of the last place of the one before, so it needs a float of its own.
  terms = List.filled_by(39, i => F64(1).ldexp(1023 - 54 * i))
  expect one_by_one(terms).to_floats() == terms
}

test "leading floats stop at the count" {
  total = one_by_one([1e-100, 1e100, -1.0])
  expect total.to_floats() == [1e100, -1.0, 1e-100]
  expect total.leading_floats(2) == [1e100, -1.0]
  expect total.leading_floats(0).is_empty()
}

test "zero has no floats, and an infinity has one" {
  expect one_by_one([1.0, -1.0]).to_floats().is_empty()
  expect one_by_one([1.0, -infinity]).to_floats() == [-infinity]
  expect one_by_one([F64.nan()]).to_floats().map(x => x.is_nan()) == [true]
}

test "a digit below one unit breaks a tie, and is too small for the list of floats" {
  half = F64.epsilon() / 2.0
  var above = one_by_one([1.0, half]), below = one_by_one([1.0, half])
  above.merge(speck())
  below.subtract_total(speck())
  expect above.round(:half_down) == 1.0 + F64.epsilon() and below.round(:half_up) == 1.0
  expect above.leading_floats(9) == [1.0 + F64.epsilon(), -half]
  expect below.leading_floats(9) == [1.0, half]
  expect above.to_floats() fails Underflow {}
  expect below.to_floats() fails Underflow {}
  expect speck().to_floats() fails Underflow {}

  above.merge(below)
  expect above.to_floats() == [2.0, F64.epsilon()]
}

test "a total has no list of floats after about twenty factors, until it's shortened" {
  var total = Total.of([1.0]).times(List.filled(21, 1.005))
  expect total.to_floats().size == 20
  total.multiply(1.005)
  expect total.to_floats() fails Underflow {}
  total.shorten(128)
  expect "{total}" == "0x1.1db059e67765f61e4b3a02687db2554e"
  expect total.to_floats() == [1.115972155348025, 8.490895995763276e-17, -2.6321258080589874e-33]
}
