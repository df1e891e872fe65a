import ./model { SmallChange, labels_of, word }

test "a word's label as of each entry agrees with the model" (changes: List<SmallChange>) {
  var log = Log.new(2), history = History(2)
  for small in changes { log.append(1, small.change()) }
  log.mark_applied(log.last)
  history.record(log)

  asked = word(1, 2)
  for as_of in 0..=changes.size {
    expected = labels_of(history.entries[..as_of]).first_where(((target, _)) => target == asked)
    expect history.label(asked, as_of) == expected.map(((_, label)) => label)
  }
}

test "an edit is lost once a later term commits without it" {
  var log = Log.new(2), history = History(2)
  for term in [1, 3] { log.append(term, :begin_term) }
  log.mark_applied(2)
  history.record(log)
  expect history.outcome(Position { number: 1, term: 1 }) == :confirmed
  expect history.outcome(Position { number: each(2, 3), term: 1 }) == :lost
  expect history.outcome(Position { number: 3, term: 3 }) == :undecided
}
