// Lemmas about what hexadecimal digits are worth.

part of hexadecimal

proof fn four_bits_to_a_digit(count: Int) {
  require count >= 0

  claim power(16, count) == power(2, 4 * count)

  if count > 0 { four_bits_to_a_digit(count - 1) }
}

proof fn pairs_are_bytes(pairs: [u8], bytes: [u8]) {
  require pairs.size == 2 * bytes.size
  require every i, byte in bytes {
    digit_of(pairs[2 * i]) * 16 + digit_of(pairs[2 * i + 1]) == byte
  }

  claim number_of(pairs) == big_endian(bytes)

  if bytes.size > 0 {
    pairs_are_bytes(pairs[..pairs.size - 2], bytes[..bytes.size - 1])
  }
}

proof fn digits_split(digits: [u8], at: Int) {
  require 0 <= at <= digits.size

  claim number_of(digits)
    == number_of(digits[..at]) * power(16, digits.size - at) + number_of(digits[at..])

  if at < digits.size { digits_split(digits[..digits.size - 1], at) }
}

proof fn zeros_are_zero(digits: [u8]) {
  require every c in digits { c == '0' }

  claim number_of(digits) == 0
}

proof fn leading_zeros_add_nothing(digits: [u8], count: Int) {
  require 0 <= count <= digits.size, every i in 0..count { digits[i] == '0' }

  claim number_of(digits) == number_of(digits[count..])
  claim are_digits(digits) == are_digits(digits[count..])
}

proof fn point_is_placed(digits: [u8], before_point: [u8], fraction: [u8]) {
  spec extra_digits = digits.size - before_point.size - unit_digits

  require are_digits(digits), before_point.size > 0, extra_digits >= 0
  require before_point.size + fraction.size <= digits.size,
    before_point == digits[..before_point.size]
  require fraction == digits[before_point.size..before_point.size + fraction.size],
    fraction.last() != '0'
  require every i in before_point.size + fraction.size..digits.size { digits[i] == '0' }

  spec exact = over_power_of_two(number_of(digits), 4 * extra_digits)
  claim if fraction.size == 0 {
    units_of_numeral(before_point) is some(written) and written.is_same_as(exact)
  }

  claim if fraction.size > 0 {
    units_of_numeral(before_point + ['.'] + fraction) is some(written) and written.is_same_as(exact)
  }

  digits_split(digits, before_point.size)
  digits_split(digits[before_point.size..], fraction.size)
  zeros_are_zero(digits[before_point.size..][fraction.size..])
  prove before_point.find('.') is none
  if fraction.size > 0 {
    size = max(fraction.size, unit_digits)
    zeros = digits.size - before_point.size - size
    written = meaning.Fraction {
      numerator: number_of(before_point) * power(16, size)
        + number_of(fraction) * power(16, size - fraction.size),
      denominator: power(16, size - unit_digits),
    }

    prove units_of_numeral(before_point + ['.'] + fraction) == written
    four_bits_to_a_digit(extra_digits)
    big.exponents_add(16, size, zeros)
    big.exponents_add(16, size - fraction.size, zeros)
    big.exponents_add(16, size - unit_digits, zeros)
    prove number_of(digits) == written.numerator * power(16, zeros)
    prove power(2, 4 * extra_digits) == written.denominator * power(16, zeros)
    prove written.is_same_as(exact)
  }
}

spec fn is_padding_of(padded: [u8], text: [u8]) -> Bool {
  padded.size >= text.size
    and padded[..text.size] == text
    and every i in text.size..padded.size { padded[i] == '0' }
}

proof fn trailing_zeros_scale(digits: [u8], padded: [u8]) {
  require is_padding_of(padded, digits)

  claim number_of(padded) == number_of(digits) * power(16, padded.size - digits.size)
  claim are_digits(padded) == are_digits(digits)
}

spec fn are_worth_the_same(left: meaning.Fraction?, right: meaning.Fraction?) -> Bool {
  if left is some(a) and right is some(b) {
    a.denominator > 0 and b.denominator > 0 and a.is_same_as(b)
  } else {
    left is none and right is none
  }
}

proof fn padding_leaves_a_numeral_alone(numeral: [u8], padded: [u8]) {
  require is_padding_of(padded, numeral), numeral.cut('.').1 is some(digits) and digits.size > 0

  claim are_worth_the_same(units_of_numeral(numeral), units_of_numeral(padded))

  point = numeral.cut('.').0.size
  prove padded.find('.') == point
  (fraction, longer) = (numeral[point + 1..], padded[point + 1..])
  trailing_zeros_scale(fraction, longer)
  if units_of_numeral(numeral) is some(short) and units_of_numeral(padded) is some(long) {
    (size, longer_size) = (max(fraction.size, unit_digits), max(longer.size, unit_digits))
    added = longer_size - size
    big.exponents_add(16, size, added)
    big.exponents_add(16, size - unit_digits, added)
    big.exponents_add(16, size - fraction.size, added)
    big.exponents_add(16, longer.size - fraction.size, longer_size - longer.size)
    prove long.numerator == short.numerator * power(16, added)
    prove long.denominator == short.denominator * power(16, added)
  }
}

pub proof fn padding_changes_nothing(text: [u8], padded: [u8]) {
  require is_padding_of(padded, text), text.cut('.').1 is some(digits) and digits.size > 0

  claim are_worth_the_same(units_of_text(text), units_of_text(padded))

  if text.starts_with("0x") { padding_leaves_a_numeral_alone(text[2..], padded[2..]) }
  if text.starts_with("-0x") { padding_leaves_a_numeral_alone(text[3..], padded[3..]) }
}
