// Lemmas about what a tail's limbs are worth.

part of tails

proof fn limbs_are_below_one(limbs: [u64]) {
  claim big.limbs_value(limbs) < big.power(2, 64 * limbs.size)
  claim if limbs.size > 0 { big.limbs_value(limbs) % (1 << 64) == limbs[0] }

  big.value_upper_bound(limbs)
  big.limb_place_value(limbs.size)
}

// `padded` is a number's limbs with zeros above them.
proof fn padding_adds_nothing(number: Nat, padded: [u64], size: Int) {
  require size >= 0, number.value() < big.power(2, 64 * size)
  require padded.size == max(size, number.limbs.size), padded[..number.limbs.size] == number.limbs
  require every i in number.limbs.size..padded.size { padded[i] == 0 }

  claim padded.size == size and big.limbs_value(padded) == number.value()

  count = number.limbs.size
  if count > size {
    // This can't happen, since the top limb isn't zero and would make the number too large.
    big.value_split_at_limb(number.limbs, count - 1)
    big.limb_place_value(count - 1)
    big.power_of_two_is_monotonic(64 * size, 64 * (count - 1))
  }

  big.value_of_zeros(padded[count..])
  big.value_of_concat(padded[..count], padded[count..])
}

proof fn low_zeros_add_nothing(limbs: [u64], zeros: Int) {
  require 0 <= zeros <= limbs.size, every i in 0..zeros { limbs[i] == 0 }

  claim big.limbs_value(limbs) == big.limbs_value(limbs[zeros..]) * big.power(2, 64 * zeros)

  big.value_of_zeros(limbs[..zeros])
  big.value_of_concat(limbs[..zeros], limbs[zeros..])
  big.limb_place_value(zeros)
}

// The rest is widened by some places at its low end, and then loses some that are zero.
proof fn rest_is_kept(rest: Int, places: Int, added: Int, kept: Int, kept_places: Int) {
  require places >= 0, added >= 0, 0 <= kept_places <= places + added
  require rest * big.power(2, added) == kept * big.power(2, places + added - kept_places)

  claim kept * big.power(2, places) == rest * big.power(2, kept_places)

  dropped = places + added - kept_places
  big.exponents_add(2, places, added)
  big.exponents_add(2, dropped, kept_places)
}

proof fn a_longer_tail_differs(units: Int, tail: Tail, other_units: Int, other: Tail) {
  require tail.limbs.size < other.limbs.size

  claim not exactly(units).plus(tail.value()).is_same_as(exactly(other_units).plus(other.value()))

  gap = 64 * (other.limbs.size - tail.limbs.size - 1)
  big.exponents_add(2, 64, gap)
  big.exponents_add(2, 64 + gap, 64 * tail.limbs.size)
  multiple = (exactly(units).plus(tail.value()).numerator - other_units * tail.value().denominator)
    * big.power(2, gap)
  prove (other.value().numerator - (1 << 64) * multiple) * tail.value().denominator != 0
}

pub proof fn a_number_has_one_form(units: Int, tail: Tail, other_units: Int, other: Tail) {
  require exactly(units).plus(tail.value()).is_same_as(exactly(other_units).plus(other.value()))

  claim units == other_units and tail.value() == other.value() and tail.places() == other.places()

  if tail.limbs.size < other.limbs.size { a_longer_tail_differs(units, tail, other_units, other) }
  if other.limbs.size < tail.limbs.size { a_longer_tail_differs(other_units, other, units, tail) }
  prove exactly(units).plus(tail.value()).numerator
    == exactly(other_units).plus(other.value()).numerator
}
