// The full log, which no node keeps. The simulator records it, to check the nodes against.
import ./labels { replay }
import ./log { Log, Position }
import ./log_entries { Change, Entry, Word }
import ./members { Members }
import ./ranges { Positive }

pub type History {
  pub readonly entries: List<Entry> = [],
  pub readonly members: Members,
  pub readonly member_changes: Map<Change, Int> = Map(),  // Each with its entry's number.
  terms: List<Int> = [],
  edits_of_word: Map<Word, List<Int>> = Map(),
  resets_of_sentence: Map<Int, List<Int>> = Map(),
}

pub type Outcome = confirmed | lost | undecided

pub fn History.new(founders: Positive) -> History { History { members: Members(founders) } }

// Copies what a log has newly committed. This has to be called before the log can clean it.
pub fn History.record(edit self, log: Log) {
  if log.applied <= @entries.size { return }
  for entry in log.entries(@entries.size, log.applied) {
    match entry.change {
      :set(word, _) | :delete(word) => @edits_of_word.get_or_insert(word, []).push(entry.number)
      :reset(sentence) => @resets_of_sentence.get_or_insert(sentence, []).push(entry.number)
      :join(_) | :retire(_) => @member_changes[entry.change] = entry.number
      :begin_term => {}
    }

    @members.apply(entry)
    @terms.push(log.position(entry.number).term)
    @entries.push(entry)
  }

  if @entries.size != log.applied { panic("the first log to commit an entry still has it") }
}

// Whether an entry of a later term has been committed, so that no more of this one's can be.
pub fn History.has_moved_past(self, term: Int) -> Bool {
  @terms.last() is some(newest) and newest > term
}

// What became of the edit that a leader put at this position.
pub fn History.outcome(self, position: Position) -> Outcome {
  if @terms.get(position.number - 1) is some(term) {
    return if term == position.term { :confirmed } else { :lost }
  }

  if @has_moved_past(position.term) { :lost } else { :undecided }
}

pub fn History.label(self, word: Word, as_of: Int) -> Text? {
  edited = try latest(try @edits_of_word.get(word), as_of)
  if @resets_of_sentence.get(word.sentence) is some(resets)
      and latest(resets, as_of) is some(reset)
      and reset > edited {
    return none
  }

  if @entries[edited - 1].change is :set(_, label) { label } else { none }
}

fn latest(numbers: [Int], as_of: Int) -> Int? {
  try numbers.get(numbers.partition_point(number => number <= as_of) - 1)
}

pub fn History.labels(self, as_of: Int) -> List<(Word, Text)> { replay(@entries[..as_of]).list() }
