import ./model { SmallChange, labels_of, numbered, word }

const a = word(1, 1)
const b = word(1, 2)
const c = word(2, 1)
const d = word(2, 2)

// What's discarded from a log that this node has applied in full.
fn discarded(changes: [Change], all_applied: Int, segment_size: Positive = 1) -> List<Int> {
  policy = Policy { segment_size, sparse_percent: 50 }
  plan(numbered(changes), changes.size, all_applied, policy).keys().sorted()
}

test "a label goes once anything later touches its word, whoever is lagging" {
  later: Change = each(:set(a, "Y"), :delete(a), :reset(1))
  expect discarded([:set(a, "X"), :set(c, "X"), later], all_applied: 0) == [1]
}

test "a deletion stays until every member has applied it, even if it's overridden" {
  deletion: Change = each(:delete(a), :reset(1))
  expect discarded([deletion, :reset(1)], all_applied: 0).is_empty()
  expect discarded([deletion, :reset(1)], all_applied: 1) == [1]
  expect discarded([:set(a, "X"), deletion], all_applied: 2) == [1, 2]
}

test "a deletion stays while a dense segment holds the label that it removes" {
  deletion: Change = each(:delete(a), :reset(1))
  dense: List<Change> = [:set(a, "X"), :set(c, "X"), :set(d, "X")]
  expect discarded(dense + [:begin_term, :begin_term, deletion], 6, segment_size: 3) == [4, 5]

  // Of several, only the last is needed.
  expect discarded(dense + [deletion, deletion, deletion], 6, segment_size: 3) == [4, 5]
}

test "a new label doesn't override a reset, which covers other words too" {
  dense: List<Change> = [:set(b, "X"), :set(c, "X"), :set(d, "X")]
  expect discarded(dense + [:reset(1), :set(a, "X"), :set(a, "Y"), :set(a, "Z")], 7, 3) == [5, 6]
}

test "a join or a retirement is never discarded" {
  expect discarded([:join(4), :begin_term, :retire(4), :begin_term], all_applied: 4) == [2, 4]
}

test "the segment that's still being written is left alone" {
  expect discarded([:set(a, "1"), :set(a, "2"), :set(a, "3")], 3, segment_size: 4).is_empty()
}

test "a segment is rewritten once the threshold of it is obsolete, and not before" {
  percent: Percent = each(0, 25, 26, 75, 76, 100)
  policy = Policy { segment_size: 4, sparse_percent: percent }
  a_quarter = numbered([:set(a, "X"), :set(b, "X"), :set(c, "X"), :set(a, "Y")])
  expect plan(a_quarter, 4, 4, policy).size == if percent <= 25 { 1 } else { 0 }
  three_quarters = numbered([:set(a, "W"), :set(a, "X"), :set(a, "Y"), :set(a, "Z")])
  expect plan(three_quarters, 4, 4, policy).size == if percent <= 75 { 3 } else { 0 }
}

type Small = Int where 1 <= it <= 5

test "a plan keeps the labels wherever it's interrupted" (
  changes: List<SmallChange>,
  all_applied: u8,
  segment_size: Small,
  sparse_percent: Percent,
) {
  entries = numbered(changes.map(small => small.change()))
  discard = plan(entries, entries.size, all_applied, Policy { segment_size, sparse_percent })
  for reached in 0..=entries.size {
    left = entries.filter(entry => entry.number > reached or not discard.has(entry.number))
    expect labels_of(left) == labels_of(entries)
  }
}

test "a thorough plan leaves one entry for each label, join and retirement" (
  changes: List<SmallChange>,
) {
  entries = numbered(changes.map(small => small.change()))
  discard = plan(entries, entries.size, entries.size, Policy { segment_size: 1, sparse_percent: 1 })
  expect entries.size - discard.size
    == labels_of(entries).size + changes.count(small => small is :join(_) | :retire(_))
}
