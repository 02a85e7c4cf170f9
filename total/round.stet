// Rounds a total, a quotient of two totals or a total's root to a float.

part of exactsum

// Returns the total as a float, rounded once. By default that's the nearest float. `:floor` and
// `:ceiling` give a lower and an upper bound, while `:down` and `:up` go toward and away from zero.
//
// It fails only if the total is finite and the rounded result is too large for a float.
pub fn Total.round(self, direction: Round = :half_even) -> F64 fails Overflow {
  spec answer = answer_of(@kind, @value())
  claim never panics
  claim fails == answer.overflows(direction)
  claim if succeeds { answer.rounds_to(direction, result) }
  claim if fails Overflow { substitute } { answer.overflows_to(direction, substitute) }

  proof the_stand_in_rounds_alike(self, direction)
  match @kind {
    :finite => rounding.to_float(@stand_in(), direction)
    :infinity => F64.infinity()
    :negative_infinity => -F64.infinity()
    :nan => F64.nan()
  }
}

// Returns a whole number of units that rounds as the exact value does. A unit is far below any
// float, so rounding only needs to know whether there's a tail, and setting the last bit says so.
fn Total.stand_in(self) -> Integer {
  claim result.value() == stand_in_of(self)

  units = @whole_units.to_integer()
  if @has_tail() and not units.magnitude.is_odd() { units.add_int(1) } else { units }
}

// Returns this total divided by another, rounded once. It's undefined if the divisor is zero.
//
// Infinities and NaNs divide as floats do, except that a finite total over an infinity is +0.0.
pub fn Total.divided_by(self, divisor: Total, direction: Round = :half_even) -> F64
    fails Overflow | Undefined {
  spec answer = meaning.quotient_of(@kind, @value(), divisor.kind, divisor.value())
  claim never panics
  claim if succeeds { answer.rounds_to(direction, result) }
  claim if fails Overflow { substitute } { answer.overflows_to(direction, substitute) }
  claim if fails Undefined(reason) { answer.is_undefined_by(reason) }

  // The totals' common denominator cancels, which leaves one numerator over the other.
  (top, bottom) = @common_numerators(divisor)
  if divisor.is_finite() and bottom.is_zero() { fail Undefined.division_by_zero }

  match (@kind, divisor.kind) {
    (:finite, :finite) => {
      // Their units cancel too, so the shift puts the quotient back in units.
      shifted = top.shl(binary_point)
      signed = if bottom.negative { shifted.neg() } else { shifted }
      ratios.round_quotient(signed, bottom.magnitude, direction)
    }
    (:finite, :infinity | :negative_infinity) => 0.0
    (:infinity, :finite) => if bottom.negative { -F64.infinity() } else { F64.infinity() }
    (:negative_infinity, :finite) => if bottom.negative { F64.infinity() } else { -F64.infinity() }
    else => F64.nan()
  }
}

// Returns the total's square root, rounded once. It's undefined if the total is below zero.
pub fn Total.sqrt(self, direction: Round = :half_even) -> F64 fails Overflow | Undefined {
  spec answer = meaning.root_of(@kind, @value())
  claim never panics
  claim if succeeds { answer.rounds_to(direction, result) }
  claim if fails Overflow { substitute } { answer.overflows_to(direction, substitute) }
  claim if fails Undefined(reason) { answer.is_undefined_by(reason) }

  match @kind {
    :finite => {
      numerator = @numerator()
      if numerator.negative { fail Undefined.negative_root }
      denominator = Nat.from_u64(1).shl(@tail.places())
      ratios.round_root(numerator.magnitude.shl(binary_point), denominator, direction)
    }
    :infinity => F64.infinity()
    :negative_infinity => fail Undefined.negative_root
    :nan => F64.nan()
  }
}
