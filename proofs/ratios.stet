// Lemmas that show why a quotient's or a root's leading digits are enough to round it.

part of ratios

// Whether a number's size is `digits` steps if it's exact, and otherwise less than a step more.
spec fn has_digits(number: Real, digits: Int, is_exact: Bool, step: Int) -> Bool {
  past = number.excess(2 * digits * step)
  past >= 0 and (past == 0) == is_exact and number.excess(2 * (digits + 1) * step) < 0
}

// The quotient's digits from `place` up number about the gap between the operands' sizes.
proof fn quotient_size(numerator: Int, denominator: Int, place: Int, wanted: Int) {
  spec gap = big.bit_size(numerator) - big.bit_size(denominator) - place

  require numerator >= 0, denominator > 0, place >= 0, wanted > 0, gap <= wanted + 1

  spec quotient = numerator / (denominator * power(2, place))
  claim 0 <= quotient < power(2, wanted + 2)
  claim if gap >= wanted { quotient >= power(2, wanted - 1) }

  (above, below) = (big.bit_size(numerator), big.bit_size(denominator))
  big.bit_size_upper_bound(denominator)
  big.exponents_add(2, below - 1, place)
  big.exponents_add(2, below - 1 + place, wanted + 2)
  big.power_of_two_is_monotonic(above, below + place + wanted + 1)
  if gap >= wanted {
    big.bit_size_lower_bound(numerator)
    big.exponents_add(2, below + place, wanted - 1)
    prove numerator >= denominator * power(2, place) * power(2, wanted - 1)
  }
}

proof fn digits_of_root(number: Real, square: Int, is_exact: Bool, digits: Int, step: Int) {
  require number.is_root, number.numerator >= 0, number.denominator > 0, step > 0
  require square == number.numerator / (number.denominator * (step * step))
  require is_exact == (number.numerator % (number.denominator * (step * step)) == 0)
  require digits >= 0, digits * digits <= square < (digits + 1) * (digits + 1)

  claim has_digits(number, digits, is_exact and digits * digits == square, step)
}

pub proof fn excess_falls(number: Real, low: Int, high: Int) {
  require number.denominator > 0, 0 <= low < high

  claim number.excess(low) > number.excess(high)
}

// Floats and the midpoints between them have at most 54 digits, so none lies inside the last step
// of a number that has as many.
proof fn no_mark_is_inside(count: Int, scale: Int, digits: Int, place: Int) {
  require 0 <= count <= 1 << 54, scale >= 0, place >= 1, place == 1 or digits >= 1 << 53

  spec halves = count * power(2, scale + 1074)
  claim halves <= 2 * digits * power(2, place) or halves >= 2 * (digits + 1) * power(2, place)

  if place < scale + 1074 {
    big.exponents_add(2, scale + 1073 - place, place + 1)
    steps = count * power(2, scale + 1073 - place)
    prove count * power(2, scale + 1074) == 2 * steps * power(2, place)
  } else {
    big.power_of_two_is_monotonic(scale + 1074, place)
  }
}

proof fn sticky_digit_compares_alike(
  number: Real,
  digits: Int,
  is_exact: Bool,
  place: Int,
  size: Int,
  count: Int,
  scale: Int,
) {
  require number.denominator > 0, digits >= 0, place >= 1, place == 1 or digits >= 1 << 53
  require has_digits(number, digits, is_exact, power(2, place))
  require size == (2 * digits + Int(not is_exact)) * power(2, place - 1)
  require 0 <= count <= 1 << 54, scale >= 0

  spec halves = count * power(2, scale + 1074)
  claim (number.excess(halves) > 0) == (2 * size > halves)
  claim (number.excess(halves) < 0) == (2 * size < halves)

  mark = count * power(2, scale + 1074)
  (low, high) = (2 * digits * power(2, place), 2 * (digits + 1) * power(2, place))
  no_mark_is_inside(count, scale, digits, place)
  if mark < low { excess_falls(number, mark, low) }
  if mark > high { excess_falls(number, high, mark) }
}

proof fn sticky_digit_rounds_alike(
  number: Real,
  digits: Int,
  is_exact: Bool,
  place: Int,
  size: Int,
  direction: Round,
) {
  require number.denominator > 0, digits >= 0, place >= 1, place == 1 or digits >= 1 << 53
  require has_digits(number, digits, is_exact, power(2, place))
  require size == (2 * digits + Int(not is_exact)) * power(2, place - 1)

  spec units = if number.numerator < 0 { -size } else { size }
  claim (units < 0) == (number.numerator < 0)
  claim every bits in 1..=meaning.infinity_bits {
    number.reaches(direction, bits) == ratio(units, 1).reaches(direction, bits)
  } by {
    scale = max((bits - 1) / (1 << 52) - 1, 0)
    significand = bits - 1 - scale * (1 << 52)
    rounding.worth_of_fields(scale, significand)
    rounding.worth_of_fields(scale, significand + 1)
    sticky_digit_compares_alike(number, digits, is_exact, place, size, 2 * significand, scale)
    sticky_digit_compares_alike(number, digits, is_exact, place, size, 2 * significand + 1, scale)
    sticky_digit_compares_alike(number, digits, is_exact, place, size, 2 * significand + 2, scale)
  }
}
