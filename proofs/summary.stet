// Lemmas about a summary's text.

part of summary

proof fn count_reads_back(count: Int) {
  claim count_of_text(signed_decimal(count)) == count and not signed_decimal(count).has(' ')
}

proof fn totals_text_has_no_space(text: [u8]) {
  require is_whole_totals_text(text)

  claim not text.has(' ')
}

proof fn fields_come_apart(first: [u8], second: [u8], third: [u8]) {
  require not first.has(' '), not second.has(' ')

  claim three_fields(first + [' '] + second + [' '] + third) == (first, second, third)
}
