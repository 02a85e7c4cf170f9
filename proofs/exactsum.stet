// Lemmas about equal totals.

part of exactsum

internal proof fn equal_values_have_equal_parts(left: Total, right: Total) {
  require left.value().is_same_as(right.value())

  claim left.units() == right.units() and left.value() == right.value()
  claim left.has_tail() == right.has_tail() and left.tail.places() == right.tail.places()

  tails.a_number_has_one_form(left.units(), left.tail, right.units(), right.tail)
}

// Limbs depend on when carries were made, but the number that's written doesn't.
internal proof fn text_only_depends_on_value(left: Total, right: Total) {
  require left == right

  claim left.text() == right.text()

  if left.is_finite() {
    equal_values_have_equal_parts(left, right)
    left.numerator().equals_by_value(right.numerator())
  }
}
