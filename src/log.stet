// A node's log, as it is on disk. Each method that changes it stands for one atomic write.
import ./edits { Edit, Entry, between, is_in_order, same_entries }

part proofs/log

pub type Positive = Int where it >= 1

// A segment holds what's left of a fixed range of entry numbers, which ends with `end`.
pub data Segment { end: Int, entries: List<Entry> }

// A rewritten copy of the segment at index `at`, which isn't part of the log yet.
pub data Draft { at: Int, entries: List<Entry> }

// Entries from `first` on were written in `term`, until the next term starts.
data TermStart { first: Int, term: Int }

// An entry's number and term. Two logs that share a position agree on all that's before it.
pub data Position { number: Int, term: Int }

pub type Log {
  pub readonly segment_size: Positive,
  pub readonly segments: List<Segment> = [],
  // Terms are kept apart from the entries, so logs can still be compared inside a gap.
  terms: List<TermStart> = [],
  pub readonly last: Int = 0,
  // Entries up to here are committed. A node applies them as soon as it knows that.
  pub readonly applied: Int = 0,
  // Each gap is explained by an entry at or before this one. A replay that stops sooner may give
  // labels that the corpus never had.
  pub readonly horizon: Int = 0,
  pub readonly draft: Draft? = none,
}
  claim are_in_order(@segments, @last)
  claim 0 <= @applied <= @last
  claim every at, start in @terms {
    1 <= start.first <= @last + 1 and every before in 0..at { @terms[before].first <= start.first }
  }
  claim if @draft is some(draft) {
    0 <= draft.at < @segments.size
      and is_in_order(draft.entries)
      and every entry in draft.entries { @segments[draft.at].entries.has(entry) }
  }

// Entry numbers rise from one end of the log to the other, and each is in its segment's range.
spec fn are_in_order(segments: [Segment], last: Int) -> Bool {
  every at in 0..segments.size {
    segment = segments[at]
    is_in_order(segment.entries)
      and (every entry in segment.entries { entry.number <= segment.end and entry.number <= last })
      and every before in 0..at {
        segments[before].end < segment.end
          and segments[before].end <= last
          and every entry in segment.entries { segments[before].end < entry.number }
      }
  }
}

// Every entry that's on disk, whichever segment it's in. A draft doesn't count.
pub spec fn Log.stored(self) -> [Entry] {
  claim is_in_order(result) by { joined_is_in_order(@segments, @last) }
  claim every entry in result { entry.number <= @last } by { joined_has(@segments) }

  joined(@segments)
}

spec fn joined(segments: [Segment]) -> [Entry] { segments.flat_map(segment => segment.entries) }

pub fn Log.new(segment_size: Positive) -> Log { Log { segment_size } }

// A number belongs to the latest term that started at or before it.
spec fn term_of(terms: [TermStart], number: Int) -> Int {
  latest = terms.last() else return 0
  if latest.first <= number { latest.term } else { term_of(terms[..terms.size - 1], number) }
}

// The empty log's position, at number 0, has term 0.
pub fn Log.term_at(self, number: Int) -> Int? {
  claim result == if number > @last { none } else { term_of(@terms, number) }

  if number > @last { return none }
  started = @terms.partition_point(start => start.first <= number)
  proof term_after_starts(@terms, started, number)
  if started == 0 { 0 } else { @terms[started - 1].term }
}

pub fn Log.position(self, number: Int) -> Position {
  Position { number, term: @term_at(number) else panic("the number is within the log") }
}

// The last number that has the same term as `number`.
fn Log.end_of_term(self, number: Int) -> Int {
  claim min(number, @last) <= result <= @last
  claim every later in number..=result { term_of(@terms, later) == term_of(@terms, number) }

  started = @terms.partition_point(start => start.first <= number)
  prove every later in number..=@last {
    if started == @terms.size or later < @terms[started].first {
      term_of(@terms, later) == term_of(@terms, number)
    }
  } by {
    term_after_starts(@terms, started, number)
    term_after_starts(@terms, started, later)
  }

  next = @terms.get(started) else return @last
  next.first - 1
}

pub fn Log.entry_count(self) -> Int { @segments.sum(segment => segment.entries.size) }

// The stored entries above `after` and up to `through`, or the first `limit` of them.
pub fn Log.entries(self, after: Int, through: Int, limit: Int = Int.max_value()) -> List<Entry> {
  spec wanted = between(@stored(), after, through)
  claim result.is_prefix_of(wanted) and (result == wanted or result.size == limit)
  claim if limit >= 0 { result.size <= limit }
  claim is_in_order(result)

  var found = List<Entry>()
  first = @segments.partition_point(earlier => earlier.end <= after)
  proof none_between(@segments[..first], after, through)
  for at in first..@segments.size {
    invariant found == between(joined(@segments[..at]), after, through)
    invariant limit < 0 or found.size <= limit

    entries = @segments[at].entries
    start = entries.partition_point(earlier => earlier.number <= after)
    prove every entry in entries[..start] { entry.number <= after }
    prove between(entries[..start], after, through) == []
    for next in start..entries.size {
      invariant found
        == between(joined(@segments[..at]), after, through)
          + between(entries[..next], after, through)
      invariant limit < 0 or found.size <= limit

      if entries[next].number > through or found.size == limit {
        proof found_so_far(@segments, at, next, after, through)
        return found
      }

      prove entries[next].number > after
      found.push(entries[next])
    }

    prove joined(@segments[..at + 1]) == joined(@segments[..at]) + entries
  }

  found
}

pub fn Log.append(edit self, term: Int, take change: Edit) {
  @continue_in(term)
  @store(Entry { number: @last + 1, change })
}

fn Log.store(edit self, take entry: Entry) {
  require entry.number > @last

  @last = entry.number
  if edit @segments.last() is some(segment) and entry.number <= segment.end {
    segment.entries.push(entry)
  } else {
    @segments.push(Segment { end: entry.number.round_up(@segment_size), entries: [entry] })
  }
}

fn Log.continue_in(edit self, term: Int) {
  if @term_at(@last) != term { @terms.push(TermStart { first: @last + 1, term }) }
}

// Leaves a gap, if the log ends before `last`. The sender's horizon comes with it.
fn Log.skip_to(edit self, last: Int, horizon: Int) {
  require last >= @last

  if last > @last { @horizon = max(@horizon, horizon) }
  @last = last
}

// Removes the entries above `last`, which a deposed leader wrote.
fn Log.truncate(edit self, last: Int) {
  require @applied <= last <= @last

  if last == @last { return }
  @draft = none
  while edit @segments.last() is some(segment) and segment.end > last {
    segment.entries.truncate(segment.entries.partition_point(entry => entry.number <= last))
    if not segment.entries.is_empty() { break }
    _ = @segments.pop()
  }

  @terms.truncate(@terms.partition_point(start => start.first <= last))
  @last = last
}

pub fn Log.mark_applied(edit self, through: Int) {
  require @applied <= through <= @last

  @applied = through
}

// Whether a replay of the applied entries would stop partway through a stretch with gaps.
pub fn Log.is_partway(self) -> Bool { @applied < @horizon }

// All that a log still has of the numbers above `after` and up to `through`, which share one term.
pub data Stretch { after: Position, through: Int, term: Int, entries: List<Entry>, horizon: Int }

// The stretch that follows `after`, with at most `limit` entries. It's empty at the end of the log.
pub fn Log.stretch(self, after: Int, limit: Positive) -> Stretch {
  // A number is only missing from a stretch if it's missing from this log, whose horizon goes
  // along.
  claim result.entries == between(@stored(), after, result.through) and result.horizon == @horizon
  claim result.entries.size <= limit

  claim result.after.number == after and @term_at(after) == result.after.term
  claim every number in after + 1..=result.through { @term_at(number) == result.term }

  // A follower that's behind is always sent something new.
  claim min(after + 1, @last) <= result.through <= @last

  first = min(after + 1, @last)
  end = @end_of_term(first)
  entries = @entries(after, end, limit)
  through = if entries.size == limit { entries[limit - 1].number } else { end }
  proof if entries.size == limit { prefix_is_between(@stored(), after, end, entries) }
  Stretch {
    after: @position(after),
    through,
    term: @position(first).term,
    entries,
    horizon: @horizon,
  }
}

// Copies a leader's stretch into this log, gaps and all. Returns false if the logs differ where it
// begins.
pub fn Log.accept(edit self, stretch: Stretch) -> Bool {
  claim @horizon >= old @horizon

  // The log never grows past a missing entry without taking on the sender's horizon.
  claim @horizon >= stretch.horizon
    or every number in old @last + 1..=@last { stretch.entries.any(sent => sent.number == number) }

  if @term_at(stretch.after.number) != stretch.after.term { return false }

  // What's already here is left alone, so a late message can't bring back a discarded entry.
  shared_end = @shared_end(stretch)
  if shared_end >= stretch.through { return true }

  @truncate(shared_end)
  @continue_in(stretch.term)
  for entry in stretch.entries {
    invariant @horizon >= stretch.horizon or every number in shared_end + 1..=@last {
      stretch.entries.any(sent => sent.number == number)
    }

    if entry.number <= shared_end { continue }
    @skip_to(entry.number - 1, stretch.horizon)
    @store(entry)
  }

  @skip_to(stretch.through, stretch.horizon)
  true
}

// How far this log agrees with a stretch whose start it has.
fn Log.shared_end(self, stretch: Stretch) -> Int {
  first = stretch.after.number + 1
  if @term_at(first) == stretch.term { @end_of_term(first) } else { stretch.after.number }
}

// The first half of a rewrite. It leaves the log as it was, so a power cut here does no harm.
pub fn Log.write_draft(edit self, at: Int, discard: Set<Int>) {
  require 0 <= at < @segments.size, @segments[at].end <= @applied
  claim @segments == old @segments
  claim @draft is some(draft)
    and draft.at == at
    and draft.entries == @segments[at].entries.filter(entry => not discard.has(entry.number))

  @draft = Draft {
    at,
    entries: @segments[at].entries.filter(entry => not discard.has(entry.number)),
  }
}

// The second half, which stands for renaming the draft over its segment.
pub fn Log.install_draft(edit self) {
  claim old @draft is some(draft)
    and @segments.size == (old @segments).size
    and every at in 0..@segments.size {
      @segments[at].entries
        == if at == draft.at { draft.entries } else { (old @segments)[at].entries }
    }

  claim @horizon >= @applied and @horizon >= old @horizon

  draft = @draft.take() else panic("a draft has been written")
  @segments[draft.at].entries = draft.entries
  @horizon = max(@horizon, @applied)
}

// Clears up after a pass of cleaning, whether it finished or was interrupted.
pub fn Log.remove_leftovers(edit self) {
  @draft = none
  @segments.retain(segment => not segment.entries.is_empty())
}
