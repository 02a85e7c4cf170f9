// Lemmas about a summary's text.

part of summary

proof fn count_reads_back(count: Int) {
  claim count_of_text(signed_decimal(count)) == count and not signed_decimal(count).has(' ')
}

proof fn the_text_shows_any_tail(total: Total, text: [u8]) {
  require total.is_written_as(text)

  claim is_text_without_tail(text) == (not total.has_tail() or not total.is_finite())

  if total.is_finite() and meaning.units_of_text(text) is some(written) {
    (value, units) = (total.value(), written.numerator / written.denominator)
    if written.numerator % written.denominator == 0 {
      prove value.numerator == units * value.denominator
    }
  }
}

proof fn totals_text_has_no_space(text: [u8]) {
  require is_text_without_tail(text)

  claim not text.has(' ')
}

proof fn fields_come_apart(first: [u8], second: [u8], third: [u8]) {
  require not first.has(' '), not second.has(' ')

  claim three_fields(first + [' '] + second + [' '] + third) == (first, second, third)
}
