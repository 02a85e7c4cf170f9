// What floats are worth and what rounding means, for claims. This is written from IEEE 754, and
// shares only the names of the kinds with the code that it judges.

import big { power }
import ./floats { Kind }

// What a float with no sign is worth, in steps of 2^-1074. Exponents have no limit here, so the
// bits of infinity are worth 2^1024.
pub spec fn steps_of_bits(bits: Int) -> Int {
  (exponent, fraction) = (bits / (1 << 52), bits % (1 << 52))
  if exponent == 0 { fraction } else { ((1 << 52) + fraction) * power(2, exponent - 1) }
}

pub const infinity_bits = 0x7ff << 52

pub spec fn size_bits(x: F64) -> Int { x.bits() % (1 << 63) }

pub spec fn has_minus(x: F64) -> Bool { x.bits() >= 1 << 63 }

// What a finite float is worth, in steps of 2^-1074. A product of two of these is in units.
pub spec fn steps_of(x: F64) -> Int {
  if has_minus(x) { -steps_of_bits(size_bits(x)) } else { steps_of_bits(size_bits(x)) }
}

// What a finite float is worth, in units of 2^-2148.
pub spec fn units_of(x: F64) -> Int { steps_of(x) * power(2, 1074) }

pub spec fn units_of_bits(bits: Int) -> Int { steps_of_bits(bits) * power(2, 1074) }

pub spec fn kind_of(x: F64) -> Kind {
  if size_bits(x) < infinity_bits { return :finite }
  if size_bits(x) > infinity_bits { return :nan }
  if has_minus(x) { :negative_infinity } else { :infinity }
}

// The kind of an exact product, which is finite whenever both of its factors are.
pub spec fn kind_of_product(a: F64, b: F64) -> Kind {
  if kind_of(a) == :finite and kind_of(b) == :finite { return :finite }
  if kind_of(a) == :nan or kind_of(b) == :nan { return :nan }
  if size_bits(a) == 0 or size_bits(b) == 0 { return :nan }
  if has_minus(a) == has_minus(b) { :infinity } else { :negative_infinity }
}

// The kind of an exact sum, which only depends on which kinds are among its terms.
pub spec fn kind_of_sum(kinds: [Kind]) -> Kind {
  if kinds.has(:nan) or kinds.has(:infinity) and kinds.has(:negative_infinity) { return :nan }
  if kinds.has(:infinity) { return :infinity }
  if kinds.has(:negative_infinity) { :negative_infinity } else { :finite }
}

// Whether a number of units rounds to a float whose size is at least that of these bits.
pub spec fn reaches(units: Int, direction: Round, bits: Int) -> Bool {
  if bits <= 0 { return true }
  size = max(units, -units)
  (inner, outer) = (units_of_bits(bits - 1), units_of_bits(bits))
  match direction {
    :up => size > inner
    :down => size >= outer
    :ceiling => if units < 0 { size >= outer } else { size > inner }
    :floor => if units < 0 { size > inner } else { size >= outer }
    :half_up => 2 * size >= inner + outer
    :half_down => 2 * size > inner + outer
    :half_even => 2 * size > inner + outer or 2 * size == inner + outer and bits % 2 == 0
  }
}

pub spec fn overflows(units: Int, direction: Round) -> Bool {
  reaches(units, direction, infinity_bits)
}

// What IEEE 754 gives in place of a number that overflows.
pub spec fn substitute_for(units: Int, direction: Round) -> F64 {
  is_toward_zero = direction == :down or direction == if units < 0 { Round.ceiling } else { :floor }
  size = if is_toward_zero { F64.max_value() } else { F64.infinity() }
  if units < 0 { -size } else { size }
}

pub spec fn rounds_to(units: Int, direction: Round, x: F64) -> Bool {
  size_bits(x) < infinity_bits
    and has_minus(x) == (units < 0)
    and reaches(units, direction, size_bits(x))
    and not reaches(units, direction, size_bits(x) + 1)
}

// What a list of finite floats is worth, in units.
pub spec fn units_of_sum(terms: [F64]) -> Int { terms.sum(x => units_of(x)) }

pub spec fn kind_of_terms(terms: [F64]) -> Kind { kind_of_sum(terms.map(x => kind_of(x))) }

// What a dot product of finite floats is worth, in units.
pub spec fn units_of_dot(left: [F64], right: [F64]) -> Int {
  last = min(left.size, right.size) - 1
  if last < 0 { return 0 }
  units_of_dot(left[..last], right[..last]) + steps_of(left[last]) * steps_of(right[last])
}

pub spec fn kind_of_dot(left: [F64], right: [F64]) -> Kind {
  last = min(left.size, right.size) - 1
  if last < 0 { return :finite }
  kind_of_sum([kind_of_dot(left[..last], right[..last]), kind_of_product(left[last], right[last])])
}

// Whether a number of units has digits below 2^-1074.
pub spec fn underflows(units: Int) -> Bool { max(units, -units) % power(2, 1074) != 0 }

// Whether the nearest float to a number of units is zero.
pub spec fn is_negligible(units: Int) -> Bool { 2 * max(units, -units) <= power(2, 1074) }

// Whether each float is the nearest to what those before it leave of a number, and isn't zero.
pub spec fn are_leading_floats(floats: [F64], units: Int) -> Bool {
  every i, x in floats {
    size_bits(x) != 0 and rounds_to(units - units_of_sum(floats[..i]), :half_even, x)
  }
}

// What a text such as "-0x1f.8" is worth, in units, or none if it isn't a finite total's.
pub spec fn units_of_text(text: [u8]) -> Int? {
  if text.starts_with("0x") { return units_of_numeral(text[2..]) }
  if not text.starts_with("-0x") { return none }
  size = units_of_numeral(text[3..]) else return none
  -size
}

// The same for the part after "0x". A unit is 16^-537.
pub spec fn units_of_numeral(numeral: [u8]) -> Int? {
  (whole, after_point) = numeral.cut('.')
  fraction = after_point else ['0']
  if whole.size == 0 or fraction.size == 0 or fraction.size > 537 { return none }
  if not are_digits(whole) or not are_digits(fraction) { return none }
  number_of(whole) * power(16, 537) + number_of(fraction) * power(16, 537 - fraction.size)
}

pub spec fn are_digits(text: [u8]) -> Bool {
  every c in text { digit_of(c) < 16 }
}

pub spec fn number_of(digits: [u8]) -> Int {
  last = digits.last() else return 0
  16 * number_of(digits[..digits.size - 1]) + digit_of(last)
}
