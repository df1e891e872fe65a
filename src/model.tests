// A slow, plain reading of the spec, and a corpus so small that edits often collide.
import ./log_entries { Change, Entry, Word }

pub type Few = Int where 1 <= it <= 2

pub type SmallChange =
  | set(Few, Few, Few)
  | delete(Few, Few)
  | reset(Few)
  | begin_term
  | join(Few)
  | retire(Few)

pub fn word(sentence: Int, position: Int) -> Word { Word { sentence, position } }

pub fn SmallChange.change(self) -> Change {
  match self {
    :set(sentence, position, label) => :set(word(sentence, position), "L{label}")
    :delete(sentence, position) => :delete(word(sentence, position))
    :reset(sentence) => :reset(sentence)
    :begin_term => :begin_term
    :join(id) => :join(id)
    :retire(id) => :retire(id)
  }
}

pub fn numbered(changes: [Change]) -> List<Entry> {
  List.filled_by(changes.size, at => Entry { number: at + 1, change: changes[at] })
}

// The labels that these entries give, in the order of the corpus.
pub fn labels_of(entries: [Entry]) -> List<(Word, Text)> {
  var labels = List<(Word, Text)>()
  for entry in entries {
    match entry.change {
      :set(target, label) => {
        labels.retain(((other, _)) => other != target)
        labels.push((target, label))
      }
      :delete(target) => labels.retain(((other, _)) => other != target)
      :reset(sentence) => labels.retain(((other, _)) => other.sentence != sentence)
      :begin_term | :join(_) | :retire(_) => {}
    }
  }

  labels.sorted_by(((each_word, _)) => (each_word.sentence, each_word.position))
}

// A word's label, going by the entries up to and including this one.
pub fn label_as_of(entries: [Entry], target: Word, as_of: Int) -> Text? {
  labels = labels_of(entries.filter(entry => entry.number <= as_of))
  (try labels.first_where(((other, _)) => other == target)).1
}

// The members that these entries leave, in order of number.
pub fn members_of(founders: Int, entries: [Entry]) -> List<Int> {
  var members = List.filled_by(founders, at => at + 1)
  for entry in entries {
    if entry.change is :join(id) { members.push(id) }
    if entry.change is :retire(id) { members.retain(other => other != id) }
  }

  members.sorted()
}
