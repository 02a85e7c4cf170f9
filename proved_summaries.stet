// Laws about summaries.

part of proved

pub type Change = add(F64) | remove(F64)

spec fn Change.series(self) -> meaning.Series {
  match self {
    :add(x) => meaning.series_of_one(x)
    :remove(x) => meaning.series_of_one(x).negated()
  }
}

spec fn kind_of_counts(infinities: Int, negative_infinities: Int, nans: Int) -> Kind {
  if nans > 0 or infinities > 0 and negative_infinities > 0 { return :nan }
  if infinities > 0 {
    :infinity
  } else if negative_infinities > 0 {
    :negative_infinity
  } else {
    :finite
  }
}

// This only has sums and counts, which don't depend on order or grouping.
spec fn series_after(changes: [Change]) -> meaning.Series {
  meaning.Series {
    count: changes.sum(change => change.series().count),
    sum_kind: kind_of_counts(
      changes.count(change => change.series().sum_kind == :infinity),
      changes.count(change => change.series().sum_kind == :negative_infinity),
      changes.count(change => change.series().sum_kind == :nan),
    ),
    sum: changes.sum(change => change.series().sum),
    squares_kind: kind_of_counts(
      changes.count(change => change.series().squares_kind == :infinity),
      changes.count(change => change.series().squares_kind == :negative_infinity),
      changes.count(change => change.series().squares_kind == :nan),
    ),
    squares: changes.sum(change => change.series().squares),
  }
}

proof fn next_change(changes: [Change], at: Int) {
  require 0 <= at < changes.size

  claim series_after(changes[..at + 1]) == series_after(changes[..at]).plus(changes[at].series())
}

pub fn summary_after(changes: [Change]) -> Summary {
  claim result.series().is_same_as(series_after(changes))

  var so_far = Summary.new()
  for at, change in changes {
    invariant so_far.series().is_same_as(series_after(changes[..at]))

    proof next_change(changes, at)
    match change {
      :add(x) => so_far.add(x)
      :remove(x) => so_far.remove(x)
    }
  }

  so_far
}

fn joined(left: Summary, right: Summary) -> Summary {
  claim result.series().is_same_as(left.series().plus(right.series()))

  var both = copy left
  both.merge(right)
  both
}

pub proof fn summaries_are_equal_when_their_parts_are(left: Summary, right: Summary) {
  claim (left == right) == left.series().is_same_as(right.series())

  left.count.equals_by_value(right.count)
}

proof fn series_ignore_order(changes: [Change], shuffled: [Change]) {
  require is_permutation(changes, shuffled)

  claim series_after(changes) == series_after(shuffled)
}

pub proof fn the_order_of_changes_is_ignored(changes: [Change], shuffled: [Change]) {
  require is_permutation(changes, shuffled)

  claim summary_after(changes) == summary_after(shuffled)

  series_ignore_order(changes, shuffled)
  summaries_are_equal_when_their_parts_are(summary_after(changes), summary_after(shuffled))
}

proof fn series_split(changes: [Change], split: Int) {
  require 0 <= split <= changes.size

  claim series_after(changes) == series_after(changes[..split]).plus(series_after(changes[split..]))
}

pub fn the_grouping_of_changes_is_ignored(changes: [Change], split: Size) -> Bool {
  require split <= changes.size

  claim result

  grouped = joined(summary_after(changes[..split]), summary_after(changes[split..]))
  whole = summary_after(changes)
  proof series_split(changes, split)
  proof summaries_are_equal_when_their_parts_are(grouped, whole)
  grouped == whole
}

pub fn summaries_merge_in_any_order(a: Summary, b: Summary, c: Summary) -> Bool {
  claim result

  (forward, backward) = (joined(a, b), joined(b, a))
  (left_first, right_first) = (joined(forward, c), joined(a, joined(b, c)))
  proof summaries_are_equal_when_their_parts_are(forward, backward)
  proof summaries_are_equal_when_their_parts_are(left_first, right_first)
  forward == backward and left_first == right_first
}

pub fn a_list_adds_as_single_values(start: Summary, values: [F64]) -> Bool {
  claim result

  var at_once = copy start, one_by_one = copy start
  at_once.add_all(values)
  for at, x in values {
    invariant one_by_one.series().is_same_as(start.series().plus(meaning.series_of(values[..at])))

    proof lists.next_term(values, at)
    proof lists.next_pair(values, values, at)
    one_by_one.add(x)
  }

  proof summaries_are_equal_when_their_parts_are(at_once, one_by_one)
  at_once == one_by_one
}

pub fn removing_restores(start: Summary, x: F64) -> Bool {
  claim if x.is_finite() { result }

  var changed = copy start
  changed.add(x)
  changed.remove(x)
  proof summaries_are_equal_when_their_parts_are(changed, start)
  changed == start
}

pub fn a_summarys_text_reads_back(sent: Summary) -> Bool {
  claim result

  received = Summary.parse("{sent}") else return false
  proof summaries_are_equal_when_their_parts_are(received, sent)
  received == sent
}

pub fn formats_read_summaries_as_parse_does(text: Str) -> Bool {
  claim result

  Summary.read(text) == Summary.parse(text)
}

pub proof fn equal_summaries_have_the_same_text(left: Summary, right: Summary) {
  require left == right

  claim left.text() == right.text()

  exactsum.text_only_depends_on_value(left.sum, right.sum)
  exactsum.text_only_depends_on_value(left.sum_of_squares, right.sum_of_squares)
}
