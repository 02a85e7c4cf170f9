// Adds one total to another, or subtracts it.

part of exactsum

// Adds all of another total's terms.
pub fn Total.merge(edit self, other: Total) {
  claim never panics
  claim @is_finite() == ((old self).is_finite() and other.is_finite())
  claim @kind == (old @kind).plus(other.kind)
  claim @value().is_same_as((old self).value().plus(other.value()))
  claim if not other.has_tail() {
    @units() == (old self).units() + other.units() and @tail == old @tail
  }

  @merge_value(other, negate: false)
  @kind = @kind.plus(other.kind)
}

// Subtracts all of another total's terms.
pub fn Total.subtract_total(edit self, other: Total) {
  claim never panics
  claim @is_finite() == ((old self).is_finite() and other.is_finite())
  claim @kind == (old @kind).plus(other.kind.negated())
  claim @value().is_same_as((old self).value().plus(other.value().negated()))
  claim if not other.has_tail() {
    @units() == (old self).units() - other.units() and @tail == old @tail
  }

  @merge_value(other, negate: true)
  @kind = @kind.plus(other.kind.negated())
}

inline fn Total.merge_value(edit self, other: Total, negate: Bool) {
  claim @kind == old @kind
  claim @value().is_same_as(
    (old self).value().plus(if negate { other.value().negated() } else { other.value() })
  )
  claim if not other.has_tail() {
    @units() == (old self).units() + (if negate { -other.units() } else { other.units() })
      and @tail == old @tail
  }

  if other.has_tail() {
    (own, others) = @common_numerators(other)
    numerator = if negate { own.sub(others) } else { own.add(others) }
    places = @tail.places() + other.tail.places()
    proof big.exponents_add(2, @tail.places(), other.tail.places())
    self = Total { ..Total.from_fraction(numerator, places), kind: @kind }
  } else {
    @whole_units.merge(other.whole_units, negate)
  }
}
