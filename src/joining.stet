// How a newcomer copies the log as far as its join entry.
//
// It doesn't hold back the deletions before that entry. So it may copy a label, and then find a gap
// where the deletion was, since the leader has cleaned or been replaced meanwhile. To make up for
// that, a leader says which of the labels that it sends are of words that end up with none.
import ./edits { Entry, Word, between, label_after }
import ./labels { replay }
import ./log { Log, Position, without_labels }

// The words that these entries label, but leave without a label.
pub fn unlabeled_words(entries: [Entry]) -> Set<Word> {
  claim every entry in entries {
    if entry.change is :set(word, _) { result.has(word) == (label_after(entries, word) is none) }
  }

  labels = replay(entries)
  var words = Set<Word>()
  for entry in entries {
    if entry.change is :set(word, _) and labels.get(word) is none { words.add(word) }
  }

  words
}

// Those of the words that these entries label.
pub fn labeled_among(words: Set<Word>, entries: [Entry]) -> List<Word> {
  var labeled = List<Word>()
  for entry in entries {
    if entry.change is :set(word, _) and words.has(word) { labeled.push(word) }
  }

  labeled
}

// What a newcomer keeps on disk about its copy.
pub type Joining {
  pub readonly entry: Position = Position { number: 0, term: 0 },
  unlabeled: Set<Word> = Set(),  // Some leader's log had no label for these as of that entry.
}

pub fn Joining.new() -> Joining { Joining {} }

// What was copied for a join that was lost is dropped, as no deletions were held back for it.
pub fn Joining.aim_at(edit self, entry: Position, edit log: Log) {
  if entry == @entry { return }
  log.truncate(0)
  self = Joining { entry }
}

// Takes note of the words that came with a stretch. If that was the last one, it discards the
// labels whose deletions never came.
pub fn Joining.note(edit self, unlabeled: [Word], edit log: Log) {
  // No word that a leader has named is left with a label, and nothing else is discarded.
  claim if (old log).has(@entry) {
    every word: Word {
      if (old @unlabeled).has(word) or unlabeled.has(word) {
        label_after(between(log.stored(), 0, @entry.number), word) is none
      }
    }
  }

  claim every entry in (old log).stored() {
    log.stored().has(entry)
      or (entry.number <= @entry.number
        and entry.change is :set(word, _)
        and ((old @unlabeled).has(word) or unlabeled.has(word)))
  }

  claim log.applied == old log.applied and log.horizon == old log.horizon

  @unlabeled.extend(unlabeled)
  if not log.has(@entry) { return }

  labels = replay(log.entries(0, @entry.number))
  @unlabeled.retain(word => labels.get(word) is not none)
  log.discard_labels(@unlabeled, through: @entry.number)
  prove every word: Word {
    label_after(between(log.stored(), 0, @entry.number), word)
      == if @unlabeled.has(word) { none } else { labels.get(word) }
  } by {
    after_discarding((old log).stored(), @unlabeled, @entry.number, word)
  }

  @unlabeled = Set()
}

// Whether a label that a finished copy has at its horizon is edited again before the join. If its
// deletion never came, that label wasn't dropped with the others.
pub fn Joining.may_hide_stale_label(self, log: Log) -> Bool {
  if not (0 < log.horizon < @entry.number) { return false }
  labels = replay(log.entries(0, log.horizon))
  log.entries(log.horizon, @entry.number).any(entry => labels.are_touched_by(entry.change))
}

proof fn after_discarding(entries: [Entry], words: Set<Word>, through: Int, word: Word) {
  claim label_after(between(without_labels(entries, words, through), 0, through), word)
    == if words.has(word) { none } else { label_after(between(entries, 0, through), word) }
  decreases entries.size

  if entries.size > 0 {
    after_discarding(entries[..entries.size - 1], words, through, word)
  }
}
