// Lemmas about what hexadecimal digits are worth.

part of hexadecimal

proof fn four_bits_to_a_digit(count: Int) {
  require count >= 0

  claim power(16, count) == power(2, 4 * count)

  if count > 0 { four_bits_to_a_digit(count - 1) }
}

proof fn pairs_are_bytes(pairs: [u8], bytes: [u8]) {
  require pairs.size == 2 * bytes.size
  require every i, byte in bytes {
    digit_of(pairs[2 * i]) * 16 + digit_of(pairs[2 * i + 1]) == byte
  }

  claim number_of(pairs) == big_endian(bytes)

  if bytes.size > 0 {
    pairs_are_bytes(pairs[..pairs.size - 2], bytes[..bytes.size - 1])
  }
}

proof fn digits_split(digits: [u8], at: Int) {
  require 0 <= at <= digits.size

  claim number_of(digits)
    == number_of(digits[..at]) * power(16, digits.size - at) + number_of(digits[at..])

  if at < digits.size { digits_split(digits[..digits.size - 1], at) }
}

proof fn zeros_are_zero(digits: [u8]) {
  require every c in digits { c == '0' }

  claim number_of(digits) == 0
}

proof fn leading_zeros_add_nothing(digits: [u8], count: Int) {
  require 0 <= count <= digits.size, every i in 0..count { digits[i] == '0' }

  claim number_of(digits) == number_of(digits[count..])
  claim are_digits(digits) == are_digits(digits[count..])
}

proof fn point_is_placed(digits: [u8], whole: [u8], fraction: [u8]) {
  spec extra_digits = digits.size - whole.size - unit_digits

  require are_digits(digits), whole.size > 0, extra_digits >= 0
  require whole.size + fraction.size <= digits.size, whole == digits[..whole.size]
  require fraction == digits[whole.size..whole.size + fraction.size], fraction.last() != '0'
  require every i in whole.size + fraction.size..digits.size { digits[i] == '0' }

  spec exact = over_power_of_two(number_of(digits), 4 * extra_digits)
  claim if fraction.size == 0 {
    units_of_numeral(whole) is some(written) and written.is_same_as(exact)
  }

  claim if fraction.size > 0 {
    units_of_numeral(whole + ['.'] + fraction) is some(written) and written.is_same_as(exact)
  }

  digits_split(digits, whole.size)
  digits_split(digits[whole.size..], fraction.size)
  zeros_are_zero(digits[whole.size..][fraction.size..])
  prove whole.find('.') is none
  if fraction.size > 0 {
    size = max(fraction.size, unit_digits)
    zeros = digits.size - whole.size - size
    written = meaning.Fraction {
      numerator: number_of(whole) * power(16, size)
        + number_of(fraction) * power(16, size - fraction.size),
      denominator: power(16, size - unit_digits),
    }

    prove units_of_numeral(whole + ['.'] + fraction) == written
    four_bits_to_a_digit(extra_digits)
    big.exponents_add(16, size, zeros)
    big.exponents_add(16, size - fraction.size, zeros)
    big.exponents_add(16, size - unit_digits, zeros)
    prove number_of(digits) == written.numerator * power(16, zeros)
    prove power(2, 4 * extra_digits) == written.denominator * power(16, zeros)
    prove written.is_same_as(exact)
  }
}
