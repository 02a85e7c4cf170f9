// Lemmas about a summary's text.

part of summary

proof fn count_reads_back(count: Int) {
  claim count_of_text(signed_decimal(count)) == count and not signed_decimal(count).has(' ')
}

// Digits below one unit don't end in a zero, so they never add up to a whole number of units.
proof fn a_long_numeral_is_not_whole(numeral: [u8], units: Int) {
  claim if meaning.units_of_numeral(numeral) is some(written) and written.denominator != 1 {
    written.numerator != units * written.denominator
  }

  (whole, after_point) = numeral.cut('.')
  if meaning.units_of_numeral(numeral) is some(written)
      and after_point is some(fraction)
      and fraction.size > 537 {
    last = fraction.size - 1
    prove units * written.denominator == 16 * (units * big.power(16, last - 537))
  }
}

proof fn the_text_is_whole_too(total: Total, text: [u8]) {
  require total.is_whole(), total.is_written_as(text)

  claim is_whole_totals_text(text)

  if text.starts_with("0x") { a_long_numeral_is_not_whole(text[2..], total.units()) }
}

proof fn totals_text_has_no_space(text: [u8]) {
  require is_whole_totals_text(text)

  claim not text.has(' ')
}

proof fn fields_come_apart(first: [u8], second: [u8], third: [u8]) {
  require not first.has(' '), not second.has(' ')

  claim three_fields(first + [' '] + second + [' '] + third) == (first, second, third)
}
