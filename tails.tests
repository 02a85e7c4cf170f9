test "a number that's split joins up again" (digits: Int, up: u8, low: Int, down: u16) {
  (numerator, places) = (Integer.from_int(digits).shl(up).add_int(low), Int(down % 400))
  (units, tail) = split(numerator, places)
  expect units == numerator.shr(places)
  expect tail.joined_to(units).shl(places) == numerator.shl(tail.places())
}

test "a number has one form, however many zeros follow it" (digits: Int, places: u8, zeros: u8) {
  numerator = Integer.from_int(digits)
  expect split(numerator.shl(zeros), Int(places) + zeros) == split(numerator, places)
}

test "a whole number has no tail" {
  expect split(Integer.from_int(-3).shl(200), 200) == (Integer.from_int(-3), Tail.zero())
}

test "a negative number's tail counts up from the unit below it" {
  expect split(Integer.from_int(-1), 2) == (Integer.from_int(-1), Tail { limbs: [3 << 62] })
}
