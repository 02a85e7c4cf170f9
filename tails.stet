// The digits of a total that are below one unit. They come from multiplying or from reading a text,
// and merging passes them on.
//
// A total is a whole number of units, rounded down, plus its tail. So adding a term never touches
// the tail, and a total that has none costs no more for it.

part proofs/tails

import big { Integer, Nat }
import ./meaning { Fraction, exactly, over_power_of_two }

// A number from 0 up to 1, with its lowest limb first and the point above its last. The lowest limb
// isn't zero, so each number has just one form.
pub type Tail { limbs: List<u64> }
  claim @limbs.size == 0 or @limbs[0] != 0

pub spec fn Tail.value(self) -> Fraction {
  claim 0 <= result.numerator < result.denominator
  claim (result.numerator == 0) == @is_zero() and (result.denominator == 1) == @is_zero()

  proof limbs_are_below_one(@limbs)

  over_power_of_two(big.limbs_value(@limbs), 64 * @limbs.size)
}

pub fn Tail.zero() -> Tail { Tail { limbs: [] } }

pub fn Tail.is_zero(self) -> Bool { @limbs.is_empty() }

// How many bits it has after the point.
pub fn Tail.places(self) -> Int { 64 * @limbs.size }

// Returns whole units plus this tail, as a numerator over 2^places().
pub fn Tail.joined_to(self, take units: Integer) -> Integer {
  claim result.value() == exactly(units.value()).plus(@value()).numerator

  if @is_zero() { return units }
  units.shl(@places()).add(Nat.from_limbs(@limbs).to_integer())
}

// Splits numerator / 2^places into whole units, rounded down, and a tail.
pub fn split(take numerator: Integer, places: Size) -> (Integer, Tail) {
  claim exactly(result.0.value())
    .plus(result.1.value())
    .is_same_as(over_power_of_two(numerator.value(), places))

  if places == 0 { return (numerator, Tail.zero()) }
  units = numerator.shr(places)
  size = places.ceil_div(64)
  rest = numerator.sub(units.shl(places)).magnitude
  widened = rest.shl(64 * size - places)
  var limbs = copy widened.limbs
  limbs.grow_to(size, 0)
  proof big.exponents_add(2, places, 64 * size - places)
  proof padding_adds_nothing(widened, limbs, size)

  zeros = limbs.find_where(limb => limb != 0) else size
  proof low_zeros_add_nothing(limbs, zeros)
  spec kept = limbs[zeros..]
  limbs.remove_range(0, zeros)
  prove limbs == kept
  proof rest_is_kept(
    rest.value(),
    places,
    64 * size - places,
    big.limbs_value(kept),
    64 * kept.size,
  )
  (units, Tail { limbs })
}
