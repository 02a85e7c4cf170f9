// Turns a total into a list of floats, each of which carries the digits that those before it
// missed.

part of exactsum

// Floats span 2,098 places, and each one in a list starts at least 53 below the one before.
pub const max_floats = 40

// Returns at most `max_floats` floats that add up to exactly the total. The first is `round()`, and
// each of the others is the nearest float to what's left. Zero has none, and a total that isn't
// finite has just its infinity or NaN.
pub fn Total.to_floats(self) -> List<F64> fails Overflow | Underflow {
  spec is_too_large = @is_finite() and overflows(@rounding_units(), :half_even)
  claim never panics
  claim (fails Overflow { .. }) == is_too_large
  claim if fails Overflow { substitute } {
    identical(substitute, substitute_for(@rounding_units(), :half_even))
  }

  claim (fails Underflow {})
    == (@is_finite() and not is_too_large and underflows(@rounding_units()))
  claim if succeeds and @is_finite() {
    not @has_tail() and units_of_sum(result) == @units() and are_leading_floats(result, @units())
  }

  claim if succeeds { result.size <= max_floats }
  claim if not @is_finite() {
    succeeds and result.size == 1 and kind_of(result[0]) == @kind
  }

  var rest = copy self
  floats = rest.remove_floats(max_floats)
  proof if @is_finite() { only_underflow_is_left(@rounding_units(), floats) }
  if @is_finite() and not rest.stand_in().is_zero() { fail Underflow {} }
  floats
}

// Returns up to `count` of the floats that `to_floats` starts with, and drops the other digits,
// including any that are too small for a float. A count of 2 gives a double-double.
pub fn Total.leading_floats(self, count: Size) -> List<F64> fails Overflow {
  claim never panics
  claim fails == (count > 0 and @is_finite() and overflows(@rounding_units(), :half_even))
  claim if fails Overflow { substitute } {
    identical(substitute, substitute_for(@rounding_units(), :half_even))
  }

  claim if succeeds { result.size <= count }
  claim if succeeds and @is_finite() {
    are_leading_floats(result, @rounding_units())
      and (result.size == count or is_negligible(@rounding_units() - units_of_sum(result)))
  }

  claim if count > 0 and not @is_finite() {
    succeeds and result.size == 1 and kind_of(result[0]) == @kind
  }

  var rest = copy self
  rest.remove_floats(count)
}

fn Total.remove_floats(edit self, count: Size) -> List<F64> fails Overflow {
  spec start = (old self).rounding_units()
  spec was_finite = (old self).is_finite()
  claim never panics
  claim fails == (count > 0 and was_finite and overflows(start, :half_even))
  claim if fails Overflow { substitute } {
    identical(substitute, substitute_for(start, :half_even))
  }

  claim if succeeds { result.size <= min(count, max_floats) }
  claim if succeeds and was_finite {
    units_of_sum(result) + @rounding_units() == start and are_leading_floats(result, start)
  }

  claim if succeeds and was_finite and (result.size < count or result.size == max_floats) {
    is_negligible(@rounding_units())
  }

  claim if count > 0 and not was_finite {
    succeeds and result.size == 1 and kind_of(result[0]) == old @kind
  }

  var floats = List<F64>()
  for taken in 0..count {
    invariant floats.size == taken <= max_floats and @kind == old @kind
    invariant units_of_sum(floats) + @rounding_units() == start
      and are_leading_floats(floats, start)

    // What's left shrinks by 53 places with each float, which is why `max_floats` are enough.
    invariant if taken > 0 {
      was_finite and not overflows(start, :half_even) and fits_after(taken, @rounding_units())
    }

    proof if taken > 0 { the_rest_never_overflows(taken, @rounding_units()) }
    nearest = @round()
    proof if was_finite { the_rest_shrinks(taken, @rounding_units(), nearest) }
    if nearest == 0.0 { break }
    floats.push(nearest)
    if not @is_finite() { break }
    proof steps_are_multiples_of_four(steps_of(nearest))
    @subtract(nearest)
  }

  floats
}
