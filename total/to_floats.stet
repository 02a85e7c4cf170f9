// Turns a total into a list of floats, each of which carries the digits that those before it
// missed.

part of exactsum

// Floats span 2,098 places, and each one in a list starts at least 53 below the one before.
pub const max_floats = 40

// Returns at most `max_floats` floats that add up to exactly the total. The first is `round()`, and
// each of the others is the nearest float to what's left. Zero has none, and a total that isn't
// finite has just its infinity or NaN.
pub fn Total.to_floats(self) -> List<F64> fails Overflow | Underflow {
  spec answer = answer_of(@kind, @value())
  claim never panics
  claim (fails Overflow { .. }) == answer.overflows(:half_even)
  claim if fails Overflow { substitute } { answer.overflows_to(:half_even, substitute) }
  claim (fails Underflow {})
    == (@is_finite() and not answer.overflows(:half_even) and underflows(@value()))
  claim if succeeds and @is_finite() {
    @value() == exactly(units_of_sum(result)) and are_leading_floats(result, @value())
  }

  claim if succeeds { result.size <= max_floats }
  claim if not @is_finite() {
    succeeds and result.size == 1 and kind_of(result[0]) == @kind
  }

  var rest = copy self
  floats = rest.remove_floats(max_floats)
  proof if @is_finite() { only_underflow_is_left(self, floats) }
  if @is_finite() and not rest.stand_in().is_zero() { fail Underflow {} }
  floats
}

// Returns up to `count` of the floats that `to_floats` starts with, and drops the other digits,
// including any that are too small for a float. A count of 2 gives a double-double.
pub fn Total.leading_floats(self, count: Size) -> List<F64> fails Overflow {
  spec answer = answer_of(@kind, @value())
  claim never panics
  claim fails == (count > 0 and answer.overflows(:half_even))
  claim if fails Overflow { substitute } { answer.overflows_to(:half_even, substitute) }
  claim if succeeds { result.size <= count }
  claim if succeeds and @is_finite() {
    are_leading_floats(result, @value())
      and (result.size == count or is_negligible(rest_of(@value(), result)))
  }

  claim if count > 0 and not @is_finite() {
    succeeds and result.size == 1 and kind_of(result[0]) == @kind
  }

  var rest = copy self
  rest.remove_floats(count)
}

// Subtracts up to `count` leading floats from the total, and returns them.
fn Total.remove_floats(edit self, count: Size) -> List<F64> fails Overflow {
  spec start = (old self).value()
  spec was_finite = (old self).is_finite()
  spec answer = answer_of(old @kind, start)
  claim never panics
  claim fails == (count > 0 and answer.overflows(:half_even))
  claim if fails Overflow { substitute } { answer.overflows_to(:half_even, substitute) }
  claim if succeeds { result.size <= min(count, max_floats) }
  claim if succeeds and was_finite {
    @value() == rest_of(start, result) and are_leading_floats(result, start)
  }

  claim if succeeds and was_finite and (result.size < count or result.size == max_floats) {
    is_negligible(@value())
  }

  claim if count > 0 and not was_finite {
    succeeds and result.size == 1 and kind_of(result[0]) == old @kind
  }

  var floats = List<F64>()
  for taken in 0..count {
    invariant floats.size == taken <= max_floats and @kind == old @kind
    invariant @units() == (old self).units() - units_of_sum(floats) and @tail == old @tail
    invariant are_leading_floats(floats, start)

    // What's left shrinks by 53 places with each float, which is why `max_floats` are enough.
    invariant if taken > 0 {
      was_finite and not answer.overflows(:half_even) and fits_after(taken, stand_in_of(self))
    }

    proof the_stand_in_rounds_alike(self, :half_even)
    proof if taken > 0 { the_rest_never_overflows(taken, stand_in_of(self)) }
    nearest = @round()
    proof if was_finite { the_rest_shrinks(taken, stand_in_of(self), nearest) }
    if nearest == 0.0 { break }
    floats.push(nearest)
    if not @is_finite() { break }
    proof steps_are_multiples_of_four(steps_of(nearest))
    @subtract(nearest)
  }

  proof the_stand_in_rounds_alike(self, :half_even)
  floats
}
