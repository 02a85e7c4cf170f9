// Laws about several calls. This file is only here for its proofs, and users can't import it.

part proved_multiples, proved_rounding, proved_shortening, proved_summaries
part proofs/proved_rounding

import big
import ./exactsum { DigitCount, Summary, Total }
import ./floats { Kind }
import ./hexadecimal
import ./meaning {
  Fraction, as_real, exactly, kind_of, kind_of_product, kind_of_sum, steps_of, units_of,
}
import ./proofs/fractions
import ./proofs/lists
import ./ratios
import ./rounding

pub type Term = float(F64) | product(F64, F64)

spec fn Term.is_finite(self) -> Bool {
  match self {
    :float(x) => x.is_finite()
    :product(a, b) => a.is_finite() and b.is_finite()
  }
}

spec fn Term.kind(self) -> Kind {
  match self {
    :float(x) => kind_of(x)
    :product(a, b) => kind_of_product(a, b)
  }
}

spec fn Term.units(self) -> Int {
  match self {
    :float(x) => units_of(x)
    :product(a, b) => steps_of(a) * steps_of(b)
  }
}

pub fn total_of(terms: [Term]) -> Total {
  claim result.which_kind() == kind_of_sum(terms.map(term => term.kind())) and not result.has_tail()
  claim result.is_finite() == terms.all(term => term.is_finite())
  claim if terms.all(term => term.is_finite()) {
    result.is_finite() and result.units() == terms.sum(term => term.units())
  }

  var total = Total.new()
  for at, term in terms {
    invariant total.which_kind() == kind_of_sum(terms[..at].map(each => each.kind()))
    invariant if terms[..at].all(each => each.is_finite()) {
      total.is_finite() and total.units() == terms[..at].sum(each => each.units())
    }

    match term {
      :float(x) => total.add(x)
      :product(a, b) => total.add_product(a, b)
    }
  }

  total
}

pub proof fn order_is_ignored(terms: [Term], shuffled: [Term]) {
  require is_permutation(terms, shuffled)

  claim total_of(terms) == total_of(shuffled)
}

pub fn grouping_is_ignored(terms: [Term], split: Size) -> Bool {
  require split <= terms.size

  claim result

  merged(total_of(terms[..split]), total_of(terms[split..])) == total_of(terms)
}

fn merged(left: Total, right: Total) -> Total {
  var total = copy left
  total.merge(right)
  total
}

// So however many totals there are, any tree of merges gives the same one.
pub fn merges_go_in_any_order(a: Total, b: Total, c: Total) -> Bool {
  claim result

  (forward, backward, later) = (merged(a, b), merged(b, a), merged(b, c))
  (left_first, right_first) = (merged(forward, c), merged(a, later))
  spec (x, y, z) = (a.value(), b.value(), c.value())
  proof fractions.sums_regroup(x, y, z)
  proof fractions.sameness_chains(forward.value(), x.plus(y), backward.value())
  proof fractions.sums_are_the_same(forward.value(), x.plus(y), z)
  proof fractions.sums_are_the_same(later.value(), y.plus(z), x)
  proof fractions.sameness_chains(left_first.value(), forward.value().plus(z), x.plus(y).plus(z))
  proof fractions.sameness_chains(right_first.value(), x.plus(later.value()), x.plus(y).plus(z))
  proof fractions.sameness_chains(left_first.value(), x.plus(y).plus(z), right_first.value())
  forward == backward and left_first == right_first
}

// This ties the meaning of the kinds to float arithmetic, so that it can't share a slip with the
// code.
pub proof fn kinds_act_as_floats_do(a: F64, b: F64) {
  require not a.is_finite() or not b.is_finite()

  claim kind_of_sum([kind_of(a), kind_of(b)]) == kind_of(a + b)
  claim kind_of_sum([kind_of(a), kind_of(b).negated()]) == kind_of(a - b)
  claim kind_of_product(a, b) == kind_of(a * b)
}

pub proof fn infinities_compare_as_floats_do(left: Total, right: Total, a: F64, b: F64) {
  require left.which_kind() == kind_of(a), right.which_kind() == kind_of(b)
  require not a.is_finite() or not b.is_finite()

  claim (left.compare(right) == -1) == (a < b)
  claim (left.compare(right) == 0) == (a == b)
  claim (left.compare(right) == 1) == (a > b)
}

// However a list is grouped, and so whichever code adds it, its terms count as they do one by one.
pub fn lists_add_as_single_terms(start: Total, terms: [F64]) -> Bool {
  claim result

  var at_once = copy start
  at_once.add_all(terms)
  at_once == merged(start, total_of(terms.map(x => Term.float(x))))
}

pub fn dots_add_as_single_products(start: Total, left: [F64], right: [F64]) -> Bool {
  require left.size == right.size

  claim result

  var at_once = copy start, one_by_one = copy start
  at_once.add_dot(left, right)
  for at in 0..left.size {
    invariant one_by_one.which_kind()
      == start.which_kind().plus(meaning.kind_of_dot(left[..at], right[..at]))
    invariant if one_by_one.is_finite() {
      one_by_one.units() == start.units() + meaning.units_of_dot(left[..at], right[..at])
    }

    proof lists.next_pair(left, right, at)
    one_by_one.add_product(left[at], right[at])
  }

  at_once == one_by_one
}

pub proof fn a_lists_order_is_ignored(terms: [F64], shuffled: [F64]) {
  require is_permutation(terms, shuffled)

  claim Total.of(terms) == Total.of(shuffled)
}

pub proof fn a_lists_grouping_is_ignored(terms: [F64], split: Size) {
  require split <= terms.size

  claim merged(Total.of(terms[..split]), Total.of(terms[split..])) == Total.of(terms)

  lists.next_terms(terms, split, terms.size)
}

pub fn subtracting_restores(total: Total, x: F64, a: F64, b: F64) -> Bool {
  claim if x.is_finite() and a.is_finite() and b.is_finite() { result }

  var changed = copy total
  changed.add(x)
  changed.add_product(a, b)
  changed.subtract(x)
  changed.subtract_product(a, b)
  changed == total
}

pub fn text_reads_back(total: Total) -> Bool {
  claim result

  proof a_text_has_one_total(total, total.text())
  Total.parse("{total}") == total and Total.read(total.text()) == total
}

proof fn a_text_has_one_total(total: Total, text: [u8]) {
  require total.is_written_as(text)

  claim every other: Total {
    if other.is_written_as(text) { other == total }
  } by {
    if other.is_written_as(text) and meaning.units_of_text(text) is some(written) {
      fractions.sameness_chains(other.value(), written, total.value())
    }
  }
}

// The harm would be a good text that's refused or misread because its sender padded it.
pub fn spare_zeros_change_nothing(text: Str, padded: Str) -> Bool {
  require text.cut('.').1 is some(fraction) and fraction.size > 0
  proved require padded.starts_with(text), every i in text.size..padded.size { padded[i] == '0' }

  claim result

  proof hexadecimal.padding_changes_nothing(text, padded)
  Total.parse(padded) == Total.parse(text)
}

// JSON and the other formats call `read`, so they refuse whatever `parse` does.
pub fn formats_read_as_parse_does(text: Str) -> Bool {
  claim result

  Total.read(text) == Total.parse(text)
}

pub proof fn equal_totals_have_the_same_text(left: Total, right: Total) {
  require left == right

  claim left.text() == right.text()

  exactsum.text_only_depends_on_value(left, right)
}
