import ./model { SmallChange, labels_of, numbered, word }

test "a reset clears its own sentence, and later labels stand" {
  labels = replay(numbered([
    :set(word(1, 1), "DET"),
    :set(word(1, 2), "NOUN"),
    :set(word(2, 1), "VERB"),
    :reset(1),
    :set(word(1, 2), "ADJ"),
  ]))
  expect labels.list() == [(word(1, 2), "ADJ"), (word(2, 1), "VERB")]
}

test "a deleted label leaves no trace" {
  expect replay(numbered([:set(word(1, 1), "DET"), :delete(word(1, 1))])) == Labels.new()
}

test "replay agrees with the model" (changes: List<SmallChange>) {
  entries = numbered(changes.map(small => small.change()))
  expect replay(entries).list() == labels_of(entries)
}
