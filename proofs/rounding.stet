// Lemmas that tie a significand and a remainder to the floats on either side of a number.

part of rounding

spec fn remainder_of(size: Int, step: Int) -> Remainder {
  if step <= 0 { return :zero }
  rest = size % step
  if rest == 0 { return :zero }
  if 2 * rest < step { :under_half } else if 2 * rest == step { :half } else { :over_half }
}

proof fn half_splits(size: Int, half: Int) {
  require size >= 0, half > 0

  claim size % (2 * half) == size % half + if size / half % 2 == 1 { half } else { 0 }
}

proof fn significand_fits(size: Int, length: Int, scale: Int) {
  require 0 <= size < power(2, length), length == 0 or power(2, length - 1) <= size
  require scale == max(length - 53 - 1074, 0)

  claim size / power(2, scale + 1074) < 1 << 53
  claim scale == 0 or size / power(2, scale + 1074) >= 1 << 52

  big.exponents_add(2, scale + 1074, 52)
  big.power_of_two_is_monotonic(length, scale + 1074 + 53)
}

pub proof fn worth_of_fields(scale: Int, significand: Int) {
  require scale >= 0, 0 <= significand <= 1 << 53, scale == 0 or significand >= 1 << 52

  claim units_of_bits(scale * (1 << 52) + significand) == significand * power(2, scale + 1074)

  big.exponents_add(2, scale, 1074)
}

pub proof fn next_float_is_larger(bits: Int) {
  require bits >= 0

  claim 0 <= units_of_bits(bits) < units_of_bits(bits + 1)
}

pub proof fn floats_are_in_order(low: Int, high: Int) {
  require 0 <= low <= high
  decreases high - low

  claim units_of_bits(low) <= units_of_bits(high)

  if low < high { floats_are_in_order(low, high - 1) }
}

proof fn bits_are_rounded(
  units: Int,
  direction: Round,
  scale: Int,
  significand: Int,
  rest: Remainder,
  bits: Int,
) {
  require scale >= 0, significand == max(units, -units) / power(2, scale + 1074)
  require significand < 1 << 53, scale == 0 or significand >= 1 << 52
  require rest == remainder_of(max(units, -units), power(2, scale + 1074))
  require bits
    == scale * (1 << 52)
      + significand
      + Int(rounds_away_from_zero(direction, rest, units < 0, significand % 2 == 1))

  claim ratio(units, 1).reaches(direction, bits)
    and not ratio(units, 1).reaches(direction, bits + 1)

  inner = scale * (1 << 52) + significand
  worth_of_fields(scale, significand)
  worth_of_fields(scale, significand + 1)
  if inner > 0 { next_float_is_larger(inner - 1) }
}

pub proof fn reaches_only_up_to(units: Int, direction: Round, bits: Int, other: Int) {
  require bits >= 0,
    other >= 0,
    ratio(units, 1).reaches(direction, bits),
    not ratio(units, 1).reaches(direction, bits + 1)

  claim ratio(units, 1).reaches(direction, other) == (other <= bits)

  if 0 < other < bits {
    floats_are_in_order(other, bits - 1)
    next_float_is_larger(other - 1)
  }

  if other > bits + 1 { floats_are_in_order(bits + 1, other - 1) }
}

pub proof fn where_floats_end(units: Int) {
  claim if max(units, -units) <= power(2, 3171) { not ratio(units, 1).overflows(:half_even) }
  claim if max(units, -units) > power(2, 3172) { ratio(units, 1).overflows(:half_even) }
}

proof fn gap_is_at_most_a_place(bits: Int, scale: Int) {
  require scale >= 0, 0 <= bits < scale * (1 << 52) + (1 << 53)

  claim units_of_bits(bits + 1) - units_of_bits(bits) <= power(2, scale + 1074)

  own_scale = max(bits / (1 << 52) - 1, 0)
  significand = bits - own_scale * (1 << 52)
  worth_of_fields(own_scale, significand)
  worth_of_fields(own_scale, significand + 1)
}

// Floats of this scale reach 2^(scale + 1127) units, in steps of 2^(scale + 1074).
pub proof fn error_is_half_a_place(units: Int, nearest: F64, scale: Int) {
  require scale >= 0, max(units, -units) <= power(2, scale + 1127)
  require ratio(units, 1).rounds_to(:half_even, nearest)

  spec error = units - meaning.units_of(nearest)
  claim 2 * max(error, -error) <= power(2, scale + 1074)

  (bits, top) = (meaning.size_bits(nearest), scale * (1 << 52) + (1 << 53))
  worth_of_fields(scale, 1 << 53)
  big.exponents_add(2, 53, scale + 1074)
  if bits > 0 { next_float_is_larger(bits - 1) }
  if bits > top { floats_are_in_order(top, bits - 1) }
  if bits < top { gap_is_at_most_a_place(bits, scale) }
  if bits > 0 { gap_is_at_most_a_place(bits - 1, scale) }
}
