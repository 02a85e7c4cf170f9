// Multiplies a total by a float.

part of exactsum

// Multiplies the total by the factor, keeping every digit. So each call can lengthen the total by
// as many digits as the factor has, which `shorten` can drop again.
//
// Infinities and NaNs multiply as floats do. A finite total counts as finite however large, and as
// nonzero however small.
pub fn Total.multiply(edit self, factor: F64) {
  claim never panics
  claim @is_finite() == ((old self).is_finite() and factor.is_finite())
  claim @kind == meaning.kind_of_multiple(old @kind, (old self).value(), factor)
  claim if @is_finite() { @value().is_same_as((old self).value().times(factor)) }

  if @is_finite() and parts_of(factor) is some(parts) {
    product = @numerator().mul_int(parts.significand).shl(parts.scale)
    places = @tail.places() + smallest_float_position
    proof big.exponents_add(2, @tail.places(), smallest_float_position)
    self = Total.from_fraction(product, places)
  } else {
    // The result isn't finite, so any float will do that has the total's sign, and is zero only if
    // the total is.
    rounded = @round(:up) catch overflow { overflow.substitute }
    prove not (rounded * factor).is_finite()
    @kind = Kind.of(rounded * factor)
  }
}
