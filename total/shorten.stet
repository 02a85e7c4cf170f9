// Drops a total's far digits, which nothing else does.

part of exactsum

pub type DigitCount = Int where it >= 0

// Keeps `count` binary digits, from the highest 1 in the total's absolute value, and drops the
// rest. So the total moves toward zero, and the order of its terms can then matter. A total that
// isn't finite doesn't change.
pub fn Total.shorten(edit self, count: DigitCount) {
  claim never panics
  claim @kind == old @kind
  claim if @is_finite() { @value().is_same_as((old self).value().shortened(count)) }

  if not @is_finite() { return }
  numerator = @numerator()
  dropped = numerator.magnitude.bit_length() - count
  if dropped <= 0 { return }
  size = numerator.magnitude.shr(dropped).shl(dropped)
  kept = Integer.from_sign_and_magnitude(numerator.negative, size)
  self = Total.from_fraction(kept, @tail.places())
}
