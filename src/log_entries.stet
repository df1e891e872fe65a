// What a log's entries hold, and the labels that a run of them gives.

// A word of the corpus, by the number of its sentence and its position there.
pub data Word { sentence: Int, position: Int }

// The first three kinds are the linguists' edits. The rest are the cluster's own business.
pub type Change =
  | set(Word, Text)  // Gives a word a label.
  | delete(Word)     // Removes a word's label.
  | reset(Int)       // Removes the labels of a whole sentence.
  | begin_term       // A new leader's first entry, which changes no label.
  | join(Int)        // Makes a node a member.
  | retire(Int)      // Ends a node's membership for good.

// Entries are numbered from 1, and cleaning never renumbers them.
pub data Entry { number: Int, change: Change }

pub fn Change.is_deletion(self) -> Bool {
  match self {
    :delete(_) | :reset(_) => true
    :set(_, _) | :begin_term | :join(_) | :retire(_) => false
  }
}

pub fn Change.changes_members(self) -> Bool { self is :join(_) | :retire(_) }

// Whether an entry has to stay even if it affects no label. No member holds back the deletions up
// to `all_applied`.
pub spec fn must_stay(entry: Entry, all_applied: Int) -> Bool {
  match entry.change {
    :set(_, _) | :begin_term => false
    :delete(_) | :reset(_) => entry.number > all_applied
    :join(_) | :retire(_) => true
  }
}

pub spec fn touches(change: Change, word: Word) -> Bool {
  match change {
    :set(target, _) | :delete(target) => target == word
    :reset(sentence) => sentence == word.sentence
    :begin_term | :join(_) | :retire(_) => false
  }
}

pub fn Change.affects(self, word: Word) -> Bool {
  claim result == touches(self, word)

  if self is :reset(sentence) { return sentence == word.sentence }
  self is :set(target, _) | :delete(target) and target == word
}

// The label that a change leaves on the words that it touches.
pub spec fn label_left(change: Change) -> Text? {
  if change is :set(_, label) { label } else { none }
}

// What a log means: the last entry that touches a word decides its label.
pub spec fn label_after(entries: [Entry], word: Word) -> Text? {
  last = entries.last() else return none
  if touches(last.change, word) { return label_left(last.change) }
  label_after(entries[..entries.size - 1], word)
}

pub spec fn is_in_order(entries: [Entry]) -> Bool {
  every j in 0..entries.size {
    every i in 0..j { entries[i].number < entries[j].number }
  }
}

// The entries above `after` and up to `through`.
pub spec fn between(entries: [Entry], after: Int, through: Int) -> [Entry] {
  entries.filter(entry => after < entry.number <= through)
}

// Entries that are in order are told apart by their members alone.
pub proof fn same_entries(a: [Entry], b: [Entry]) {
  require is_in_order(a), is_in_order(b)
  require every entry in a { b.has(entry) }
  require every entry in b { a.has(entry) }
  claim a == b
}

pub proof fn between_join(entries: [Entry], after: Int, middle: Int, through: Int) {
  require is_in_order(entries), after <= middle <= through
  claim between(entries, after, through)
    == between(entries, after, middle) + between(entries, middle, through)
}
