// Works out which entries a pass of cleaning discards.
import ./log_entries { Change, Entry, Word, is_in_order, label_after, must_stay, touches }
import ./ranges { Percent, Positive }

part proofs/obsolete

pub data Policy {
  segment_size: Positive,
  sparse_percent: Percent,  // A segment is rewritten once this much of it is obsolete.
}

// The words that a change touches.
type Scope = word(Word) | sentence(Int) | nothing

fn scope_of(change: Change) -> Scope {
  match change {
    :set(word, _) | :delete(word) => :word(word)
    :reset(sentence) => :sentence(sentence)
    :begin_term | :join(_) | :retire(_) => :nothing
  }
}

// The sentence that a scope lies in.
fn Scope.widened(self) -> Scope {
  if self is :word(word) { :sentence(word.sentence) } else { self }
}

// Whether `wide` touches every word that `narrow` does.
spec fn covers(wide: Change, narrow: Change) -> Bool {
  scope_of(wide) == scope_of(narrow) or scope_of(wide) == scope_of(narrow).widened()
}

spec fn is_overridden(entries: [Entry], at: Int) -> Bool {
  0 <= at < entries.size
    and any later in at + 1..entries.size { covers(entries[later].change, entries[at].change) }
}

// Whether each label that the entry at `at` removes is discarded too. If one stayed in the log
// without its deletion, the next replay would bring it back.
spec fn hides_nothing(entries: [Entry], at: Int, discard: Set<Int>) -> Bool {
  0 <= at < entries.size and every earlier in 0..at {
    if entries[earlier].change is :set(_, _)
        and covers(entries[at].change, entries[earlier].change) {
      discard.has(entries[earlier].number)
    }
  }
}

spec fn is_harmless(entries: [Entry], discard: Set<Int>) -> Bool {
  every at in 0..entries.size {
    if discard.has(entries[at].number) {
      is_overridden(entries, at)
        or (entries[at].change is not :set(_, _) and hides_nothing(entries, at, discard))
    }
  }
}

// Says of each entry whether a later one overrides it.
fn find_overridden(entries: [Entry]) -> List<Bool> {
  claim result.size == entries.size
  claim every at in 0..entries.size { result[at] == is_overridden(entries, at) }

  var overridden = List.filled(entries.size, false), seen = Set<Scope>()
  for at in reverse 0..entries.size {
    invariant every done in at..entries.size { overridden[done] == is_overridden(entries, done) }
    invariant every done in at..entries.size { seen.has(scope_of(entries[done].change)) }
    invariant every scope: Scope {
      if seen.has(scope) {
        any done in at..entries.size { scope_of(entries[done].change) == scope }
      }
    }

    scope = scope_of(entries[at].change)
    overridden[at] = seen.has(scope) or seen.has(scope.widened())
    seen.add(scope)
  }

  overridden
}

// What a pass knows as it goes through the entries, oldest first.
data Survey {
  overridden: List<Bool>,
  all_applied: Int,
  lingering: Set<Scope> = Set(),  // Where an overridden label is staying behind in a dense segment.
}

fn Survey.is_obsolete(self, entries: [Entry], at: Int) -> Bool {
  entry = entries[at]
  match entry.change {
    :set(_, _) => @overridden[at]
    :delete(_) | :reset(_) => entry.number <= @all_applied
      and (@overridden[at] or not @lingering.has(scope_of(entry.change)))
    :begin_term => true
    :join(_) | :retire(_) => false  // They're the only record of who the members are.
  }
}

// Whether the segment that runs from the entry at `from` to the number `end` is worth rewriting.
fn Survey.is_sparse(self, entries: [Entry], from: Int, end: Int, threshold: Percent) -> Bool {
  size = entries[from..].partition_point(entry => entry.number <= end)
  var obsolete = 0
  for at in from..from + size {
    if @is_obsolete(entries, at) { obsolete += 1 }
  }

  obsolete * 100 >= size * threshold
}

// What's left of `entries` once a pass has got as far as the number `reached`.
pub spec fn cleaned(entries: [Entry], discard: Set<Int>, reached: Int) -> [Entry] {
  entries.filter(entry => entry.number > reached or not discard.has(entry.number))
}

// Returns the numbers to discard from `entries`, which is all that's stored up to `applied`. Every
// member has applied the log up to `all_applied`. The segments have to be rewritten oldest first,
// so that a deletion never goes before the labels that it removes.
pub fn plan(entries: [Entry], applied: Int, all_applied: Int, policy: Policy) -> Set<Int> {
  proved require is_in_order(entries)

  // No label changes, wherever the pass stops, and whatever is appended afterward.
  claim every reached: Int, later: List<Entry>, word: Word {
    label_after(cleaned(entries, result, reached) + later, word)
      == label_after(entries + later, word)
  }

  claim every entry in entries {
    if must_stay(entry, all_applied) { not result.has(entry.number) }
  }

  claim every number: Int {
    if result.has(number) { entries.any(entry => entry.number == number) }
  }

  var survey = Survey { overridden: find_overridden(entries), all_applied }
  spec overridden = survey.overridden
  var discard = Set<Int>(), segment_end = 0, is_rewritten = false
  for at, entry in entries {
    invariant survey.overridden == overridden and survey.all_applied == all_applied
    invariant every ahead in at..entries.size { not discard.has(entries[ahead].number) }
    invariant is_harmless(entries, discard)
    invariant every number: Int {
      if discard.has(number) { entries.any(each => each.number == number) }
    }

    invariant every done in 0..at {
      if must_stay(entries[done], all_applied) { not discard.has(entries[done].number) }
    }

    invariant every done in 0..at {
      if entries[done].change is :set(word, _) and overridden[done] {
        discard.has(entries[done].number)
          or (survey.lingering.has(:word(word)) and survey.lingering.has(:sentence(word.sentence)))
      }
    }

    if entry.number > segment_end {
      segment_end = entry.number.round_up(policy.segment_size)
      is_rewritten =
        segment_end <= applied and survey.is_sparse(entries, at, segment_end, policy.sparse_percent)
    }

    if is_rewritten and survey.is_obsolete(entries, at) {
      discard.add(entry.number)
    } else if survey.overridden[at] and entry.change is :set(word, _) {
      survey.lingering.add(:word(word))
      survey.lingering.add(:sentence(word.sentence))
    }
  }

  prove every reached: Int, later: List<Entry>, word: Word {
    label_after(cleaned(entries, discard, reached) + later, word)
      == label_after(entries + later, word)
  } by {
    keeps_label(entries, entries.size, discard, reached, word)
    same_after_appending(cleaned(entries, discard, reached), entries, later, word)
  }

  discard
}
