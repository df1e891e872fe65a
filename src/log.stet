// A node's log, as it is on disk. Each method that changes it stands for one atomic write.
import ./edits { Edit, Entry }

pub type Positive = Int where it >= 1

// A segment holds what's left of a fixed range of entry numbers, which ends with `end`.
pub data Segment { end: Int, entries: List<Entry> }

// Entries from `first` on were written in `term`, until the next term starts.
data TermStart { first: Int, term: Int }

// An entry's number and term. Two logs that share a position agree on all that's before it.
pub data Position { number: Int, term: Int }

pub type Log {
  pub readonly segment_size: Positive,
  pub readonly segments: List<Segment> = [],
  // Terms are kept apart from the entries, so logs can still be compared inside a gap.
  terms: List<TermStart> = [],
  pub readonly last: Int = 0,
  // Entries up to here are committed. A node applies them as soon as it knows that.
  pub readonly applied: Int = 0,
  // Each gap is explained by an entry at or before this one. A replay that stops sooner may give
  // labels that the corpus never had.
  pub readonly horizon: Int = 0,
}

pub fn Log.new(segment_size: Positive) -> Log { Log { segment_size } }

// The empty log's position, at number 0, has term 0.
pub fn Log.term_at(self, number: Int) -> Int? {
  if number > @last { return none }
  started = @terms.partition_point(start => start.first <= number)
  if started == 0 { 0 } else { @terms[started - 1].term }
}

pub fn Log.position(self, number: Int) -> Position {
  Position { number, term: @term_at(number) else panic("the number is within the log") }
}

// The last number that has the same term as `number`.
fn Log.end_of_term(self, number: Int) -> Int {
  next = @terms.get(@terms.partition_point(start => start.first <= number)) else return @last
  next.first - 1
}

pub fn Log.entry_count(self) -> Int { @segments.sum(segment => segment.entries.size) }

// The stored entries above `after` and up to `through`, or the first `limit` of them.
pub fn Log.entries(self, after: Int, through: Int, limit: Int = Int.max_value()) -> List<Entry> {
  var found = List<Entry>()
  for segment in @segments[@segments.partition_point(earlier => earlier.end <= after)..] {
    for entry in segment.entries[
      segment.entries.partition_point(earlier => earlier.number <= after)..
    ] {
      if entry.number > through or found.size == limit { return found }
      found.push(entry)
    }
  }

  found
}

pub fn Log.append(edit self, term: Int, take change: Edit) {
  @store(Entry { number: @last + 1, change })
  @extend_to(@last + 1, term)
}

fn Log.store(edit self, take entry: Entry) {
  if edit @segments.last() is some(segment) and entry.number <= segment.end {
    segment.entries.push(entry)
  } else {
    @segments.push(Segment { end: entry.number.round_up(@segment_size), entries: [entry] })
  }
}

fn Log.extend_to(edit self, last: Int, term: Int) {
  if @term_at(@last) != term { @terms.push(TermStart { first: @last + 1, term }) }
  @last = last
}

// Removes the entries above `last`, which a deposed leader wrote.
fn Log.truncate(edit self, last: Int) {
  require @applied <= last <= @last

  while edit @segments.last() is some(segment) and segment.end > last {
    segment.entries.truncate(segment.entries.partition_point(entry => entry.number <= last))
    if not segment.entries.is_empty() { break }
    _ = @segments.pop()
  }

  @terms.truncate(@terms.partition_point(start => start.first <= last))
  @last = last
}

pub fn Log.mark_applied(edit self, through: Int) {
  require @applied <= through <= @last

  @applied = through
}

// Whether a replay of the applied entries would stop partway through a stretch with gaps.
pub fn Log.is_partway(self) -> Bool { @applied < @horizon }

// All that a log still has of the numbers above `after` and up to `through`, which share one term.
pub data Stretch { after: Position, through: Int, term: Int, entries: List<Entry>, horizon: Int }

// The stretch that follows `after`, with at most `limit` entries. It's empty at the end of the log.
pub fn Log.stretch(self, after: Int, limit: Positive) -> Stretch {
  first = min(after + 1, @last)
  end = @end_of_term(first)
  entries = @entries(after, end, limit)
  through = if entries.size == limit { entries[limit - 1].number } else { end }
  Stretch {
    after: @position(after),
    through,
    term: @position(first).term,
    entries,
    horizon: @horizon,
  }
}

// Copies a leader's stretch into this log, gaps and all. Returns false if the logs differ where it
// begins.
pub fn Log.accept(edit self, stretch: Stretch) -> Bool {
  if @term_at(stretch.after.number) != stretch.after.term { return false }

  // What's already here is left alone, so a late message can't bring back a discarded entry.
  shared_end = @shared_end(stretch)
  if shared_end >= stretch.through { return true }

  fresh = stretch.entries.filter(entry => entry.number > shared_end)
  if fresh.size < stretch.through - shared_end { @horizon = max(@horizon, stretch.horizon) }
  @truncate(shared_end)
  for entry in take fresh { @store(entry) }
  @extend_to(stretch.through, stretch.term)
  true
}

// How far this log agrees with a stretch whose start it has.
fn Log.shared_end(self, stretch: Stretch) -> Int {
  first = stretch.after.number + 1
  if @term_at(first) == stretch.term { @end_of_term(first) } else { stretch.after.number }
}
