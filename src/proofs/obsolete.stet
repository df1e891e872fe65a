// Why discarding a harmless set of entries changes no label.
part of obsolete

// Goes back from the end of the log to the last entry that touches the word. Nothing overrides that
// entry, so either it's kept, or it's a deletion and all of the word's labels have gone before it.
proof fn keeps_label(entries: [Entry], size: Int, discard: Set<Int>, reached: Int, word: Word) {
  require 0 <= size <= entries.size, is_in_order(entries), is_harmless(entries, discard)
  require every later in size..entries.size { not touches(entries[later].change, word) }
  claim label_after(cleaned(entries[..size], discard, reached), word)
    == label_after(entries[..size], word)
  decreases size

  if size > 0 {
    last = entries[size - 1]
    if not touches(last.change, word) {
      keeps_label(entries, size - 1, discard, reached, word)
    } else if last.number <= reached and discard.has(last.number) {
      never_labeled(cleaned(entries[..size - 1], discard, reached), word)
    }
  }
}

proof fn never_labeled(entries: [Entry], word: Word) {
  require every entry in entries {
    not (entry.change is :set(_, _) and touches(entry.change, word))
  }

  claim label_after(entries, word) is none
}

pub proof fn same_after_appending(a: [Entry], b: [Entry], later: [Entry], word: Word) {
  require label_after(a, word) == label_after(b, word)
  claim label_after(a + later, word) == label_after(b + later, word)
}
