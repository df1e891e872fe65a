// How a newcomer copies the log as far as its join entry.
//
// It doesn't hold back the deletions before that entry. So it may copy a label, and then find a gap
// where the deletion was, since the leader has cleaned or been replaced meanwhile. To make up for
// that, a leader says which of the labels that it sends are of words that end up with none.
import ./edits { Entry, Word }
import ./labels { replay }
import ./log { Log, Position }

// The words that these entries label, but leave without a label.
pub fn unlabeled_words(entries: [Entry]) -> Set<Word> {
  labels = replay(entries)
  var words = Set<Word>()
  for entry in entries {
    if entry.change is :set(word, _) and labels.get(word) is none { words.add(word) }
  }

  words
}

// Those of the words that these entries label.
pub fn labeled_among(words: Set<Word>, entries: [Entry]) -> List<Word> {
  var labeled = List<Word>()
  for entry in entries {
    if entry.change is :set(word, _) and words.has(word) { labeled.push(word) }
  }

  labeled
}

// What a newcomer keeps on disk about its copy.
pub type Joining {
  pub readonly entry: Position = Position { number: 0, term: 0 },
  unlabeled: Set<Word> = Set(),  // Some leader's log had no label for these as of that entry.
}

pub fn Joining.new() -> Joining { Joining {} }

// What was copied for a join that was lost is dropped, as no deletions were held back for it.
pub fn Joining.aim_at(edit self, entry: Position, edit log: Log) {
  if entry == @entry { return }
  log.truncate(0)
  self = Joining { entry }
}

// Takes note of the words that came with a stretch. If that was the last one, it discards the
// labels whose deletions never came.
pub fn Joining.note(edit self, unlabeled: [Word], edit log: Log) {
  @unlabeled.extend(unlabeled)
  if not log.has(@entry) { return }

  labels = replay(log.entries(0, @entry.number))
  @unlabeled.retain(word => labels.get(word) is not none)
  log.discard_labels(@unlabeled, through: @entry.number)
  @unlabeled = Set()
}
