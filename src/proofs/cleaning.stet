// Why a plan stays good while its pass rewrites the log, and while the log grows.
part of cleaning

// What `plan` claims for any later entries, it claims for none.
proof fn nothing_appended(entries: [Entry], discard: Set<Int>, nothing: List<Entry>) {
  require nothing.size == 0
  require every reached: Int, later: List<Entry>, word: Word {
    label_after(cleaned(entries, discard, reached) + later, word)
      == label_after(entries + later, word)
  }

  claim keeps_labels(entries, discard)

  prove every reached: Int, word: Word {
    label_after(cleaned(entries, discard, reached), word) == label_after(entries, word)
  }
}

// The older segments are done, so a swap takes the pass to the end of its segment.
proof fn swap_is_cleaned(was: Log, now: Log, discard: Set<Int>, next: Int) {
  require was.draft is not none, has_reached(was, discard, next)
  require now.segments.size == was.segments.size
  require every at in 0..now.segments.size {
    now.segments[at].entries
      == if at == next {
        was.segments[at].entries.filter(entry => not discard.has(entry.number))
      } else {
        was.segments[at].entries
      }
  }

  claim now.stored() == cleaned(was.stored(), discard, was.segments[next].end)

  stored_by_segment(was)
  stored_by_segment(now)
  reached = was.segments[next].end
  prove every entry in now.stored() { was.stored().has(entry) }
  prove every entry in was.stored() {
    if entry.number > reached or not discard.has(entry.number) { now.stored().has(entry) }
  }

  same_entries(now.stored(), cleaned(was.stored(), discard, reached))
}

proof fn cleaning_keeps_labels(stored: [Entry], applied: Int, discard: Set<Int>, reached: Int) {
  spec before = between(stored, 0, applied)
  spec after = between(cleaned(stored, discard, reached), 0, applied)

  require keeps_labels(before, discard), Int.min_value() <= reached <= Int.max_value()

  claim every word: Word { label_after(after, word) == label_after(before, word) }
  claim keeps_labels(after, discard)

  cleaned_between(stored, applied, discard, reached)
  prove every further: Int, word: Word {
    label_after(cleaned(after, discard, further), word) == label_after(after, word)
  } by {
    cleaned_twice(before, discard, reached, further)
  }
}

proof fn cleaned_between(entries: [Entry], through: Int, discard: Set<Int>, reached: Int) {
  claim between(cleaned(entries, discard, reached), 0, through)
    == cleaned(between(entries, 0, through), discard, reached)
  decreases entries.size

  if entries.size > 0 {
    cleaned_between(entries[..entries.size - 1], through, discard, reached)
  }
}

proof fn cleaned_twice(entries: [Entry], discard: Set<Int>, first: Int, second: Int) {
  claim cleaned(cleaned(entries, discard, first), discard, second)
    == cleaned(entries, discard, max(first, second))
}

// A leader's stretch only changes what hasn't been applied.
pub proof fn suits_after_accepting(pass: Pass, was: Log, now: Log) {
  require pass.suits(was), leaves_cleaning_alone(was, now)
  require now.applied == was.applied, now.applied_entries() == was.applied_entries()
  claim pass.suits(now)

  prove if pass.next > 0 { was.segments[pass.next - 1].end <= was.applied }
}

// Newly applied entries come after all that the pass discards.
pub proof fn suits_after_applying(pass: Pass, was: Log, now: Log) {
  require pass.suits(was),
    now.segments == was.segments,
    now.draft == was.draft,
    was.applied <= now.applied
  claim pass.suits(now)

  added = between(was.stored(), was.applied, now.applied)
  between_join(was.stored(), 0, was.applied, now.applied)
  appending_keeps_labels(was.applied_entries(), added, pass.discard)
}

proof fn appending_keeps_labels(entries: [Entry], added: [Entry], discard: Set<Int>) {
  require keeps_labels(entries, discard), every entry in added { not discard.has(entry.number) }
  claim keeps_labels(entries + added, discard)

  prove every reached: Int, word: Word {
    label_after(cleaned(entries + added, discard, reached), word)
      == label_after(entries + added, word)
  } by {
    prove cleaned(entries + added, discard, reached) == cleaned(entries, discard, reached) + added
    same_after_appending(cleaned(entries, discard, reached), entries, added, word)
  }
}
