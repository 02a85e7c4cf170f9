// Laws about shortening a total. They don't rely on how its digits are counted.

part of proved

fn shortened(start: Total, count: DigitCount) -> Total {
  claim result.which_kind() == start.which_kind()
  claim if start.is_finite() { result.value().is_same_as(start.value().shortened(count)) }

  var total = copy start
  total.shorten(count)
  total
}

// Whether `after` has the sign of `before`, is no farther from zero, and is short of it by less
// than one part in 2^(count - 1).
spec fn is_close_inside(after: Fraction, before: Fraction, count: Int) -> Bool {
  (kept, whole) = (after.numerator * before.denominator, before.numerator * after.denominator)
  parts = big.power(2, count - 1)
  0 < kept <= whole and (whole - kept) * parts < whole
    or whole <= kept < 0 and (kept - whole) * parts < -whole
}

proof fn little_is_dropped(size: Int, count: Int) {
  require size > 0, count >= 1

  spec lost = size % big.power(2, max(big.bit_size(size) - count, 0))
  claim 0 <= lost < size and lost * big.power(2, count - 1) < size

  length = big.bit_size(size)
  if length > count {
    big.bit_size_lower_bound(size)
    big.exponents_add(2, length - count, count - 1)
  }
}

proof fn closeness_only_depends_on_value(
  after: Fraction,
  exact: Fraction,
  before: Fraction,
  count: Int,
) {
  require after.denominator > 0, exact.denominator > 0, after.is_same_as(exact)
  require exact.denominator == before.denominator, is_close_inside(exact, before, count)

  claim is_close_inside(after, before, count)
}

// The harm would be a total that vanishes, changes sign or grows, at any size.
pub proof fn shortening_loses_little(total: Total, count: DigitCount) {
  require total.is_finite(), total.value().numerator != 0, count >= 1

  claim is_close_inside(shortened(total, count).value(), total.value(), count)

  before = total.value()
  little_is_dropped(max(before.numerator, -before.numerator), count)
  closeness_only_depends_on_value(
    shortened(total, count).value(),
    before.shortened(count),
    before,
    count,
  )
}

pub proof fn equal_totals_shorten_alike(left: Total, right: Total, count: DigitCount) {
  require left == right

  claim shortened(left, count) == shortened(right, count)

  if left.is_finite() { exactsum.equal_values_have_equal_parts(left, right) }
}

// Such a total is `digits`, which fit in the count, with any number of zeros after them.
pub proof fn a_short_total_stays(total: Total, count: DigitCount, digits: Int, zeros: Size) {
  spec numerator = total.value().numerator

  require 0 <= digits < big.power(2, count),
    max(numerator, -numerator) == digits * big.power(2, zeros)

  claim shortened(total, count) == total

  only_zeros_are_dropped(digits, zeros, count)
}

proof fn only_zeros_are_dropped(digits: Int, zeros: Int, count: Int) {
  require zeros >= 0, count >= 0, 0 <= digits < big.power(2, count)

  spec size = digits * big.power(2, zeros)
  spec dropped = max(big.bit_size(size) - count, 0)
  claim size % big.power(2, dropped) == 0

  big.exponents_add(2, count, zeros)
  big.bit_size_at_most(size, count + zeros)
}

pub proof fn no_digits_leave_zero(total: Total) {
  claim shortened(total, 0) == if total.is_finite() { Total.new() } else { total }
}
