// Lemmas about a summary's text.

part of summary

proof fn count_reads_back(count: Int) {
  claim count_of_text(signed_decimal(count)) == count and not signed_decimal(count).has(' ')

  decimal_back(max(count, -count))
}

proof fn numeral_has_no_space(numeral: [u8]) {
  require meaning.units_of_numeral(numeral) is not none

  claim not numeral.has(' ')
}

proof fn totals_text_has_no_space(text: [u8]) {
  require is_totals_text(text)

  claim not text.has(' ')

  if text.starts_with("0x") { numeral_has_no_space(text[2..]) }
  if text.starts_with("-0x") { numeral_has_no_space(text[3..]) }
}

proof fn first_field_comes_off(field: [u8], rest: [u8]) {
  require not field.has(' ')

  claim (field + [' '] + rest).cut(' ') == (field, some(rest))
}

proof fn fields_come_apart(first: [u8], second: [u8], third: [u8]) {
  require not first.has(' '), not second.has(' ')

  claim three_fields(first + [' '] + second + [' '] + third) == (first, second, third)

  first_field_comes_off(first, second + [' '] + third)
  first_field_comes_off(second, third)
}
