// What floats are worth and what rounding means, for claims. This is written from IEEE 754, and
// shares only the names of the kinds and failures with the code that it judges.

import big { power }
import ./failures { Undefined }
import ./floats { Kind }

// What a float with no sign is worth, in steps of 2^-1074. Exponents have no limit here, so the
// bits of infinity are worth 2^1024.
pub spec fn steps_of_bits(bits: Int) -> Int {
  (exponent, fraction) = (bits / (1 << 52), bits % (1 << 52))
  if exponent == 0 { fraction } else { ((1 << 52) + fraction) * power(2, exponent - 1) }
}

pub const infinity_bits = 0x7ff << 52

pub spec fn size_bits(x: F64) -> Int { x.bits() % (1 << 63) }

pub spec fn has_minus(x: F64) -> Bool { x.bits() >= 1 << 63 }

// What a finite float is worth, in steps of 2^-1074. A product of two of these is in units.
pub spec fn steps_of(x: F64) -> Int {
  if has_minus(x) { -steps_of_bits(size_bits(x)) } else { steps_of_bits(size_bits(x)) }
}

// What a finite float is worth, in units of 2^-2148.
pub spec fn units_of(x: F64) -> Int { steps_of(x) * power(2, 1074) }

pub spec fn units_of_bits(bits: Int) -> Int { steps_of_bits(bits) * power(2, 1074) }

pub spec fn kind_of(x: F64) -> Kind {
  if size_bits(x) < infinity_bits { return :finite }
  if size_bits(x) > infinity_bits { return :nan }
  if has_minus(x) { :negative_infinity } else { :infinity }
}

// The kind of an exact product, which is finite whenever both of its factors are.
pub spec fn kind_of_product(a: F64, b: F64) -> Kind {
  if kind_of(a) == :finite and kind_of(b) == :finite { return :finite }
  if kind_of(a) == :nan or kind_of(b) == :nan { return :nan }
  if size_bits(a) == 0 or size_bits(b) == 0 { return :nan }
  if has_minus(a) == has_minus(b) { :infinity } else { :negative_infinity }
}

// The kind of an exact sum, which only depends on which kinds are among its terms.
pub spec fn kind_of_sum(kinds: [Kind]) -> Kind {
  if kinds.has(:nan) or kinds.has(:infinity) and kinds.has(:negative_infinity) { return :nan }
  if kinds.has(:infinity) { return :infinity }
  if kinds.has(:negative_infinity) { :negative_infinity } else { :finite }
}

// What a finite total is worth, in units. The denominator has to be positive.
pub spec data Fraction { numerator: Int, denominator: Int }

pub spec fn exactly(units: Int) -> Fraction { Fraction { numerator: units, denominator: 1 } }

pub spec fn over_power_of_two(numerator: Int, places: Int) -> Fraction {
  Fraction { numerator, denominator: power(2, places) }
}

pub spec fn Fraction.is_same_as(self, other: Fraction) -> Bool {
  @numerator * other.denominator == other.numerator * @denominator
}

pub spec fn Fraction.plus(self, other: Fraction) -> Fraction {
  Fraction {
    numerator: @numerator * other.denominator + other.numerator * @denominator,
    denominator: @denominator * other.denominator,
  }
}

pub spec fn Fraction.negated(self) -> Fraction { Fraction { ..self, numerator: -@numerator } }

// The factor has to be finite.
pub spec fn Fraction.times(self, factor: F64) -> Fraction {
  Fraction { numerator: @numerator * steps_of(factor), denominator: @denominator * power(2, 1074) }
}

// The number's first `count` binary digits, from its highest 1, with zeros in place of the rest.
// The denominator has to be a power of two, so that the numerator has the same digits.
pub spec fn Fraction.shortened(self, count: Int) -> Fraction {
  size = max(@numerator, -@numerator)
  last_place = power(2, max(big.bit_size(size) - count, 0))
  kept = size - size % last_place
  Fraction { ..self, numerator: if @numerator < 0 { -kept } else { kept } }
}

pub spec fn Fraction.compare(self, other: Fraction) -> Int {
  if @is_same_as(other) { return 0 }
  if @numerator * other.denominator < other.numerator * @denominator { -1 } else { 1 }
}

// A number of units to be rounded: a numerator over a denominator, or the square root of that.
pub spec data Real { numerator: Int, denominator: Int, is_root: Bool }

pub spec fn ratio(numerator: Int, denominator: Int) -> Real {
  Real { numerator, denominator, is_root: false }
}

pub spec fn root(numerator: Int, denominator: Int) -> Real {
  Real { numerator, denominator, is_root: true }
}

pub spec fn as_real(value: Fraction) -> Real { ratio(value.numerator, value.denominator) }

// Returns a number that has the sign of this one's size minus `halves` half units. The denominator
// has to be positive.
pub spec fn Real.excess(self, halves: Int) -> Int {
  size = max(@numerator, -@numerator)
  if @is_root {
    4 * size - halves * halves * @denominator
  } else {
    2 * size - halves * @denominator
  }
}

// Whether the number rounds to a float whose size is at least that of these bits. This is the one
// definition of rounding, which every call's claims go by.
pub spec fn Real.reaches(self, direction: Round, bits: Int) -> Bool {
  if bits <= 0 { return true }
  (inner, outer) = (units_of_bits(bits - 1), units_of_bits(bits))
  (past_inner, past_middle, past_outer) =
    (@excess(2 * inner), @excess(inner + outer), @excess(2 * outer))
  match direction {
    :up => past_inner > 0
    :down => past_outer >= 0
    :ceiling => if @numerator < 0 { past_outer >= 0 } else { past_inner > 0 }
    :floor => if @numerator < 0 { past_inner > 0 } else { past_outer >= 0 }
    :half_up => past_middle >= 0
    :half_down => past_middle > 0
    :half_even => past_middle > 0 or past_middle == 0 and bits % 2 == 0
  }
}

pub spec fn Real.rounds_to(self, direction: Round, x: F64) -> Bool {
  size_bits(x) < infinity_bits
    and has_minus(x) == (@numerator < 0)
    and @reaches(direction, size_bits(x))
    and not @reaches(direction, size_bits(x) + 1)
}

pub spec fn Real.overflows(self, direction: Round) -> Bool { @reaches(direction, infinity_bits) }

// The same, with the float that IEEE 754 gives in the number's place.
pub spec fn Real.overflows_to(self, direction: Round, substitute: F64) -> Bool {
  is_negative = @numerator < 0
  is_toward_zero = direction == :down
    or direction == if is_negative { Round.ceiling } else { :floor }
  size = if is_toward_zero { F64.max_value() } else { F64.infinity() }
  @overflows(direction) and identical(substitute, if is_negative { -size } else { size })
}

// What a total, a quotient, a root or a summary's figure is before it's rounded. A call can end in
// three ways, and no answer allows more than one of them.
pub spec type Answer = number(Real) | not_finite(Kind) | undefined(Undefined)

pub spec fn Answer.rounds_to(self, direction: Round, x: F64) -> Bool {
  match self {
    :number(exact) => exact.rounds_to(direction, x)
    :not_finite(kind) => kind_of(x) == kind
    :undefined(_) => false
  }
}

pub spec fn Answer.overflows(self, direction: Round) -> Bool {
  self is :number(exact) and exact.overflows(direction)
}

pub spec fn Answer.overflows_to(self, direction: Round, substitute: F64) -> Bool {
  self is :number(exact) and exact.overflows_to(direction, substitute)
}

pub spec fn Answer.is_undefined_by(self, reason: Undefined) -> Bool {
  self is :undefined(expected) and expected == reason
}

// Here and below, a total's value only counts if its kind is `:finite`.
pub spec fn answer_of(kind: Kind, value: Fraction) -> Answer {
  if kind == :finite { :number(as_real(value)) } else { :not_finite(kind) }
}

pub spec fn quotient_of(
  kind: Kind,
  value: Fraction,
  divisor_kind: Kind,
  divisor_value: Fraction,
) -> Answer {
  units = value.numerator * divisor_value.denominator
  divisor = divisor_value.numerator * value.denominator
  if divisor_kind == :finite and divisor == 0 { return :undefined(:division_by_zero) }
  if kind == :nan or divisor_kind == :nan { return :not_finite(:nan) }
  if divisor_kind != :finite {
    return if kind == :finite { :number(ratio(0, 1)) } else { :not_finite(:nan) }
  }

  if kind != :finite {
    return :not_finite(
      if (kind == :infinity) == (divisor > 0) { :infinity } else { :negative_infinity }
    )
  }

  scaled = units * power(2, 2148)
  :number(if divisor > 0 { ratio(scaled, divisor) } else { ratio(-scaled, -divisor) })
}

// The kind of a total times a factor.
pub spec fn kind_of_multiple(kind: Kind, value: Fraction, factor: F64) -> Kind {
  if kind == :finite and kind_of(factor) == :finite { return :finite }
  if kind == :nan or kind_of(factor) == :nan { return :nan }
  if kind == :finite and value.numerator == 0 or size_bits(factor) == 0 { return :nan }
  is_negative = kind == :negative_infinity or kind == :finite and value.numerator < 0
  if is_negative == has_minus(factor) { :infinity } else { :negative_infinity }
}

pub spec fn root_of(kind: Kind, value: Fraction) -> Answer {
  if kind == :negative_infinity or kind == :finite and value.numerator < 0 {
    return :undefined(:negative_root)
  }

  if kind != :finite { return :not_finite(kind) }
  :number(root(value.numerator * power(2, 2148), value.denominator))
}

// A summary's count, and the kind and units of its sum and of its sum of squares.
pub spec data Series { count: Int, sum_kind: Kind, sum: Int, squares_kind: Kind, squares: Int }

pub spec fn empty_series() -> Series {
  Series { count: 0, sum_kind: :finite, sum: 0, squares_kind: :finite, squares: 0 }
}

pub spec fn series_of_one(x: F64) -> Series {
  Series {
    count: 1,
    sum_kind: kind_of(x),
    sum: units_of(x),
    squares_kind: kind_of_product(x, x),
    squares: steps_of(x) * steps_of(x),
  }
}

pub spec fn series_of(values: [F64]) -> Series {
  Series {
    count: values.size,
    sum_kind: kind_of_terms(values),
    sum: units_of_sum(values),
    squares_kind: kind_of_dot(values, values),
    squares: units_of_dot(values, values),
  }
}

pub spec fn Series.plus(self, other: Series) -> Series {
  Series {
    count: @count + other.count,
    sum_kind: kind_of_sum([@sum_kind, other.sum_kind]),
    sum: @sum + other.sum,
    squares_kind: kind_of_sum([@squares_kind, other.squares_kind]),
    squares: @squares + other.squares,
  }
}

pub spec fn Series.negated(self) -> Series {
  Series {
    count: -@count,
    sum_kind: @sum_kind.negated(),
    sum: -@sum,
    squares_kind: @squares_kind.negated(),
    squares: -@squares,
  }
}

// The units of a total that isn't finite don't count.
pub spec fn Series.is_same_as(self, other: Series) -> Bool {
  @count == other.count
    and @sum_kind == other.sum_kind
    and (@sum_kind != :finite or @sum == other.sum)
    and @squares_kind == other.squares_kind
    and (@squares_kind != :finite or @squares == other.squares)
}

pub spec fn Series.mean(self) -> Answer {
  if @count < 1 { return :undefined(:count_below_one) }
  if @sum_kind == :finite { :number(ratio(@sum, @count)) } else { :not_finite(@sum_kind) }
}

// Q - S²/n, divided by n, or by n - 1 for a sample. It's in squared units, as `sum * sum` is, and a
// unit is 2^2148 of those.
pub spec fn Series.spread(self, is_sample: Bool) -> Answer {
  if is_sample and @count < 2 { return :undefined(:count_below_two) }
  if @count < 1 { return :undefined(:count_below_one) }
  if @sum_kind != :finite or @squares_kind != :finite { return :not_finite(:nan) }

  numerator = @count * @squares * power(2, 2148) - @sum * @sum
  if numerator < 0 { return :undefined(:negative_variance) }
  :number(ratio(numerator, @count * (if is_sample { @count - 1 } else { @count })))
}

pub spec fn Series.variance(self, is_sample: Bool) -> Answer {
  :number(exact) = @spread(is_sample) else return @spread(is_sample)
  :number(ratio(exact.numerator, exact.denominator * power(2, 2148)))
}

pub spec fn Series.deviation(self, is_sample: Bool) -> Answer {
  :number(exact) = @spread(is_sample) else return @spread(is_sample)
  :number(root(exact.numerator, exact.denominator))
}

// What a list of finite floats is worth, in units.
pub spec fn units_of_sum(terms: [F64]) -> Int { terms.sum(x => units_of(x)) }

pub spec fn kind_of_terms(terms: [F64]) -> Kind { kind_of_sum(terms.map(x => kind_of(x))) }

// What a dot product of finite floats is worth, in units.
pub spec fn units_of_dot(left: [F64], right: [F64]) -> Int {
  last = min(left.size, right.size) - 1
  if last < 0 { return 0 }
  units_of_dot(left[..last], right[..last]) + steps_of(left[last]) * steps_of(right[last])
}

pub spec fn kind_of_dot(left: [F64], right: [F64]) -> Kind {
  last = min(left.size, right.size) - 1
  if last < 0 { return :finite }
  kind_of_sum([kind_of_dot(left[..last], right[..last]), kind_of_product(left[last], right[last])])
}

// Whether a value has digits below 2^-1074.
pub spec fn underflows(value: Fraction) -> Bool {
  max(value.numerator, -value.numerator) % (power(2, 1074) * value.denominator) != 0
}

// Whether the nearest float to a value is zero.
pub spec fn is_negligible(value: Fraction) -> Bool { as_real(value).excess(power(2, 1074)) <= 0 }

// What's left of a value once the floats are taken from it.
pub spec fn rest_of(value: Fraction, floats: [F64]) -> Fraction {
  value.plus(exactly(-units_of_sum(floats)))
}

// Whether each float is the nearest to what those before it leave of a value, and isn't zero.
pub spec fn are_leading_floats(floats: [F64], value: Fraction) -> Bool {
  every i, x in floats {
    size_bits(x) != 0 and as_real(rest_of(value, floats[..i])).rounds_to(:half_even, x)
  }
}

// What a text such as "-0x1f.8" is worth, in units, or none if it isn't a finite total's.
pub spec fn units_of_text(text: [u8]) -> Fraction? {
  if text.starts_with("0x") { return units_of_numeral(text[2..]) }
  if not text.starts_with("-0x") { return none }
  size = units_of_numeral(text[3..]) else return none
  size.negated()
}

// The same for the part after "0x". A unit is 16^-537.
pub spec fn units_of_numeral(numeral: [u8]) -> Fraction? {
  (before_point, after_point) = numeral.cut('.')
  fraction = after_point else ['0']
  if before_point.size == 0 or fraction.size == 0 { return none }
  if not are_digits(before_point) or not are_digits(fraction) { return none }
  size = max(fraction.size, 537)
  Fraction {
    numerator: number_of(before_point) * power(16, size)
      + number_of(fraction) * power(16, size - fraction.size),
    denominator: power(16, size - 537),
  }
}

pub spec fn are_digits(text: [u8]) -> Bool {
  every c in text { digit_of(c) < 16 }
}

pub spec fn number_of(digits: [u8]) -> Int {
  last = digits.last() else return 0
  16 * number_of(digits[..digits.size - 1]) + digit_of(last)
}

// What a count's text is worth, or none unless it's digits, perhaps after a minus sign.
pub spec fn count_of_text(text: [u8]) -> Int? {
  digits = if text.starts_with("-") { text[1..] } else { text }
  if digits.size == 0 or not (every c in digits { '0' <= c <= '9' }) { return none }
  if text.starts_with("-") { -value_of_digits(digits, 10) } else { value_of_digits(digits, 10) }
}

// Whether a text is a total's, and its value has no digits below one unit.
pub spec fn is_text_without_tail(text: [u8]) -> Bool {
  if units_of_text(text) is some(written) { return written.numerator % written.denominator == 0 }
  text == "inf" or text == "-inf" or text == "nan"
}

// What's before a text's first space, between that and the second, and after the second.
pub spec fn three_fields(text: [u8]) -> ([u8], [u8], [u8])? {
  (first, some(rest)) = text.cut(' ') else return none
  (second, some(third)) = rest.cut(' ') else return none
  (first, second, third)
}
