// A node's log, as it is on disk. Each method that changes it stands for one atomic write.
import ./log_entries {
  Change, Entry, Word, between, is_in_order, label_after, label_left, same_entries, touches,
}
import ./ranges { Positive }

part proofs/log

// A segment holds what's left of a fixed range of entry numbers, which ends with `end`.
pub data Segment { end: Int, entries: List<Entry> }

// A rewritten copy of the segment at index `at`, which isn't part of the log yet.
pub data Draft { at: Int, entries: List<Entry> }

// Entries from `first` on were written in `term`, until the next term starts.
data TermStart { first: Int, term: Int }

// An entry's number and term. Two logs that share a position agree on all that's before it.
pub data Position { number: Int, term: Int }

pub type Log {
  pub readonly segment_size: Positive,
  pub readonly segments: List<Segment> = [],
  // Terms are kept apart from the entries, so logs can still be compared inside a gap.
  terms: List<TermStart> = [],
  pub readonly last: Int = 0,
  // Entries up to here are committed. A node applies them as soon as it knows that.
  pub readonly applied: Int = 0,
  // Each gap is explained by an entry at or before this one. A replay that stops sooner may give
  // labels that the corpus never had.
  pub readonly horizon: Int = 0,
  pub readonly draft: Draft? = none,
}
  claim are_in_order(@segments, @last)
  claim 0 <= @applied <= @last
  claim every at, start in @terms {
    1 <= start.first <= @last
      and start.term != (if at == 0 { 0 } else { @terms[at - 1].term })
      and every before in 0..at { @terms[before].first < start.first }
  }
  claim if @draft is some(draft) {
    0 <= draft.at < @segments.size
      and @segments[draft.at].end <= @applied
      and is_in_order(draft.entries)
      and every entry in draft.entries { @segments[draft.at].entries.has(entry) }
  }

// Entry numbers rise from one end of the log to the other, and each is in its segment's range.
spec fn are_in_order(segments: [Segment], last: Int) -> Bool {
  every at in 0..segments.size {
    segment = segments[at]
    is_in_order(segment.entries)
      and (every entry in segment.entries { 1 <= entry.number <= min(segment.end, last) })
      and every before in 0..at {
        segments[before].end < segment.end
          and segments[before].end <= last
          and every entry in segment.entries { segments[before].end < entry.number }
      }
  }
}

// Every entry that's on disk, whichever segment it's in. A draft doesn't count.
pub spec fn Log.stored(self) -> [Entry] {
  claim is_in_order(result) by { joined_is_in_order(@segments, @last) }
  claim every entry in result { 1 <= entry.number <= @last } by { joined_has(@segments) }

  joined(@segments)
}

// What's left on disk of the entries that have been applied.
pub spec fn Log.applied_entries(self) -> [Entry] { between(@stored(), 0, @applied) }

spec fn joined(segments: [Segment]) -> [Entry] { segments.flat_map(segment => segment.entries) }

pub fn Log.new(segment_size: Positive) -> Log { Log { segment_size } }

// A number belongs to the latest term that started at or before it.
spec fn term_of(terms: [TermStart], number: Int) -> Int {
  latest = terms.last() else return 0
  if latest.first <= number { latest.term } else { term_of(terms[..terms.size - 1], number) }
}

// The empty log's position, at number 0, has term 0.
pub fn Log.term_at(self, number: Int) -> Int? {
  claim result == if number > @last { none } else { term_of(@terms, number) }

  if number > @last { return none }
  started = @terms.partition_point(start => start.first <= number)
  proof term_after_starts(@terms, started, number)
  if started == 0 { 0 } else { @terms[started - 1].term }
}

pub fn Log.position(self, number: Int) -> Position {
  Position { number, term: @term_at(number) else panic("the number is within the log") }
}

pub fn Log.has(self, position: Position) -> Bool { @term_at(position.number) == position.term }

// The last position that this log could share with one that ends at `end`. Terms never fall along
// a log, so that one has no later number, and no later term.
pub fn Log.last_within(self, end: Position) -> Position {
  later = @terms.first_where(start => start.term > end.term)
  @position(min(end.number, if later is some(start) { start.first - 1 } else { @last }))
}

// The last number that has the same term as `number`.
fn Log.end_of_term(self, number: Int) -> Int {
  claim min(number, @last) <= result <= @last
  claim every later in number..=result { term_of(@terms, later) == term_of(@terms, number) }
  claim if result < @last { term_of(@terms, result + 1) != term_of(@terms, number) }

  started = @terms.partition_point(start => start.first <= number)
  next = @terms.get(started) else return @last
  proof term_after_starts(@terms, started + 1, next.first)
  next.first - 1
}

pub fn Log.entry_count(self) -> Int { @segments.sum(segment => segment.entries.size) }

// The stored entries above `after` and up to `through`, or the first `limit` of them.
pub fn Log.entries(self, after: Int, through: Int, limit: Int = Int.max_value()) -> List<Entry> {
  spec wanted = between(@stored(), after, through)
  claim result.is_prefix_of(wanted) and (result == wanted or result.size == limit)
  claim if limit >= 0 { result.size <= limit }
  claim is_in_order(result)

  var found = List<Entry>()
  first = @segments.partition_point(earlier => earlier.end <= after)
  for at in first..@segments.size {
    invariant found == between(joined(@segments[..at]), after, through)

    entries = @segments[at].entries
    start = entries.partition_point(earlier => earlier.number <= after)
    for next in start..entries.size {
      invariant found
        == between(joined(@segments[..at]), after, through)
          + between(entries[..next], after, through)

      if entries[next].number > through or found.size == limit {
        proof found_so_far(@segments, at, next, after, through)
        return found
      }

      found.push(entries[next])
    }
  }

  found
}

// The last stored entry up to `through` that touches a word.
pub fn Log.last_edit(self, word: Word, through: Int) -> read Entry? {
  claim label_after(between(@stored(), 0, through), word)
    == if result is some(entry) { label_left(entry.change) } else { none }

  reached = @segments.partition_point(earlier => earlier.end < through)
  for at in reverse 0..min(reached + 1, @segments.size) {
    entries = @segments[at].entries
    for next, entry in reverse entries {
      if entry.number <= through and entry.change.affects(word) {
        proof last_edit_decides(@segments, at, next, word, through)
        return entry
      }
    }
  }

  proof no_edit_no_label(@segments, word, through)
  none
}

// Whether the entries stored up to `as_of` are sure to give a word the label that it had then. The
// log has to reach its horizon.
pub fn Log.determines_label(self, word: Word, as_of: Int) -> Bool {
  claim if as_of >= @horizon { result }

  if as_of >= @horizon { return true }
  latest = @last_edit(word, as_of)
  if not @may_lack_edits(latest?.number else 0, as_of) { return true }

  // Otherwise the word mustn't have changed from then until the horizon, where its label is known.
  // A label that's still there was never replaced, but a gap may hide both a label and its
  // deletion.
  @last_edit(word, @horizon)?.number == latest?.number
    and (latest?.change is some(:set(_, _)) or not @may_lack_edits(as_of, @horizon))
}

// Whether there's a gap above `after` and up to `through`. One for a term's first entry doesn't
// count, as that's never an edit.
fn Log.may_lack_edits(self, after: Int, through: Int) -> Bool {
  harmless = @terms.count(start => {
    after < start.first <= through and @count_stored(start.first - 1, start.first) == 0
  })

  @count_stored(after, through) + harmless < through - after
}

fn Log.count_stored(self, after: Int, through: Int) -> Int {
  later = @segments[@segments.partition_point(earlier => earlier.end <= after)..]
  later.first_items(later.partition_point(earlier => earlier.end < through) + 1)
    .sum(segment => segment.entries.count(entry => after < entry.number <= through))
}

// Whether two logs have the same entries, gaps and terms as far as `through`.
spec fn agree_up_to(a: Log, b: Log, through: Int) -> Bool {
  between(a.stored(), 0, through) == between(b.stored(), 0, through)
    and every number in 0..=through { term_of(a.terms, number) == term_of(b.terms, number) }
}

// Whether a pass of cleaning can carry on after this change. The segments that it may rewrite are
// where they were, though its draft may have been dropped.
pub spec fn leaves_cleaning_alone(was: Log, now: Log) -> Bool {
  (now.draft is none or now.draft == was.draft) and every at, segment in was.segments {
    if segment.end <= was.applied { at < now.segments.size and now.segments[at] == segment }
  }
}

pub fn Log.append(edit self, term: Int, take change: Change) {
  claim @last == old @last + 1 and @term_at(@last) == term
  claim @stored() == (old self).stored() + [Entry { number: @last, change }]
  claim @applied == old @applied and @horizon == old @horizon
  claim agree_up_to(old self, self, old @last)
  claim @applied_entries() == (old self).applied_entries() and leaves_cleaning_alone(old self, self)

  @store(Entry { number: @last + 1, change })
  @continue_in(term, after: @last - 1)
}

fn Log.store(edit self, take entry: Entry) {
  require entry.number > @last
  claim @stored() == (old self).stored() + [entry]
  claim @last == entry.number
  claim leaves_cleaning_alone(old self, self)

  @last = entry.number
  if edit @segments.last() is some(segment) and entry.number <= segment.end {
    segment.entries.push(entry)
  } else {
    @segments.push(Segment { end: entry.number.round_up(@segment_size), entries: [entry] })
  }
}

// Gives a term to the numbers that have just been added.
fn Log.continue_in(edit self, term: Int, after: Int) {
  proved require 0 <= after < @last and every start in @terms { start.first <= after }
  claim every number in 0..=@last {
    term_of(@terms, number) == if number > after { term } else { term_of(old @terms, number) }
  }

  if @term_at(after) != term { @terms.push(TermStart { first: after + 1, term }) }
}

// Leaves a gap, if the log ends before `last`. The sender's horizon comes with it.
fn Log.skip_to(edit self, last: Int, horizon: Int) {
  require last >= @last

  if last > @last { @horizon = max(@horizon, horizon) }
  @last = last
}

// Removes the entries above `last`, which a deposed leader wrote.
pub fn Log.truncate(edit self, last: Int) {
  require @applied <= last <= @last
  claim @last == last and @stored() == between((old self).stored(), 0, last)
  claim leaves_cleaning_alone(old self, self)
  claim every number in 0..=last { term_of(@terms, number) == term_of(old @terms, number) }

  if last == @last { return }
  @draft = none
  while edit @segments.last() is some(segment) and segment.end > last {
    invariant between(joined(@segments), 0, last) == between(joined(old @segments), 0, last)
    invariant leaves_cleaning_alone(old self, self)

    spec whole = segment.entries
    segment.entries.truncate(segment.entries.partition_point(entry => entry.number <= last))
    prove between(segment.entries, 0, last) == between(whole, 0, last)
    if not segment.entries.is_empty() { break }
    _ = @segments.pop()
  }

  prove between(joined(@segments), 0, last) == between(joined(old @segments), 0, last)

  @terms.truncate(@terms.partition_point(start => start.first <= last))
  @last = last
  proof joined_has(@segments)
  prove between(joined(@segments), 0, last) == joined(@segments)
  prove every number in 0..=last { term_of(@terms, number) == term_of(old @terms, number) } by {
    later_terms_are_ignored(old @terms, @terms.size, number)
  }
}

pub fn Log.mark_applied(edit self, through: Int) {
  require @applied <= through <= @last

  @applied = through
}

pub fn Log.raise_horizon(edit self, horizon: Int) { @horizon = max(@horizon, horizon) }

// Removes these words' labels from a newcomer's copy, as far as `through`.
pub fn Log.discard_labels(edit self, words: Set<Word>, through: Int) {
  require @applied == 0
  claim @applied == 0 and @horizon == old @horizon
  claim @stored() == without_labels((old self).stored(), words, through)

  @draft = none
  for at, edit segment in @segments {
    invariant every done in 0..at {
      @segments[done].entries == without_labels((old @segments)[done].entries, words, through)
    }

    segment.entries.retain(entry => {
      not (entry.number <= through and entry.change is :set(word, _) and words.has(word))
    })
  }

  proof joined_without_labels(old @segments, @segments, words, through)
}

pub spec fn without_labels(entries: [Entry], words: Set<Word>, through: Int) -> [Entry] {
  entries.filter(entry => {
    not (entry.number <= through and entry.change is :set(word, _) and words.has(word))
  })
}

// Whether a replay of the applied entries would stop partway through a stretch with gaps.
pub fn Log.is_partway(self) -> Bool { @applied < @horizon }

// All that a log still has of the numbers above `after` and up to `through`, which share one term.
pub data Stretch { after: Position, through: Int, term: Int, entries: List<Entry>, horizon: Int }

// The stretch that follows `after`, with at most `limit` entries. It's empty at the end of the log.
pub fn Log.stretch(self, after: Int, limit: Positive) -> Stretch {
  // A number is only missing from a stretch if it's missing from this log, whose horizon goes
  // along.
  claim result.entries == between(@stored(), after, result.through) and result.horizon == @horizon
  claim result.entries.size <= limit

  claim result.after.number == after and @term_at(after) == result.after.term
  claim every number in after + 1..=result.through { @term_at(number) == result.term }

  // A follower that's behind is always sent something new.
  claim min(after + 1, @last) <= result.through <= @last

  first = min(after + 1, @last)
  end = @end_of_term(first)
  entries = @entries(after, end, limit)
  through = if entries.size == limit { entries[limit - 1].number } else { end }
  proof if entries.size == limit { prefix_is_between(@stored(), after, end, entries) }
  Stretch {
    after: @position(after),
    through,
    term: @position(first).term,
    entries,
    horizon: @horizon,
  }
}

// Whether the stretch has news of this number: the log ends sooner, or has it from another term.
pub spec fn Log.lacks(self, stretch: Stretch, number: Int) -> Bool {
  stretch.after.number < number <= stretch.through
    and (number > @last or term_of(@terms, number) != stretch.term)
}

// Copies a leader's stretch into this log, gaps and all. Returns false if the logs differ where it
// begins.
pub fn Log.accept(edit self, stretch: Stretch) -> Bool {
  spec was = old self
  claim result == (was.term_at(stretch.after.number) == stretch.after.term)
  claim result or identical(self, was)

  // Nothing that has been applied is changed, and nor is anything before the stretch.
  claim @applied == was.applied and agree_up_to(was, self, @applied)
  claim agree_up_to(was, self, stretch.after.number)
  claim leaves_cleaning_alone(was, self)

  // At each number that it lacked, the log now has just what was sent, in the sender's term.
  claim if result {
    every sent in stretch.entries {
      if was.lacks(stretch, sent.number) { @stored().has(sent) }
    }
  }

  claim if result {
    every entry in @stored() {
      stretch.entries.has(entry)
        or (was.stored().has(entry) and not was.lacks(stretch, entry.number))
    }
  }

  claim if result {
    every number in stretch.after.number + 1..=stretch.through { @term_at(number) == stretch.term }
  }

  // A late or repeated stretch, with no news, changes nothing.
  claim identical(self, was)
    or any number in stretch.after.number + 1..=stretch.through { was.lacks(stretch, number) }

  claim @horizon >= old @horizon

  // The log never grows past a missing entry without taking on the sender's horizon.
  claim @horizon >= stretch.horizon
    or every number in old @last + 1..=@last { stretch.entries.any(sent => sent.number == number) }

  // The same goes for a gap that replaces a deposed leader's entry.
  claim if result and @horizon < stretch.horizon {
    every number in stretch.after.number + 1..=stretch.through {
      if was.lacks(stretch, number) { stretch.entries.any(sent => sent.number == number) }
    }
  }

  if @term_at(stretch.after.number) != stretch.after.term { return false }

  // What's already here is left alone, so a late message can't bring back a discarded entry.
  shared_end = @shared_end(stretch)
  if shared_end >= stretch.through { return true }

  @truncate(shared_end)
  spec kept = @stored()
  for at, entry in stretch.entries {
    // The log is its own entries as far as the two agree, and then the sender's.
    invariant @stored() == kept + stretch.entries[..at].filter(sent => sent.number > shared_end)
    invariant @horizon >= stretch.horizon or every number in shared_end + 1..=@last {
      stretch.entries.any(sent => sent.number == number)
    }

    if entry.number <= shared_end { continue }
    @skip_to(entry.number - 1, stretch.horizon)
    @store(entry)
  }

  @skip_to(stretch.through, stretch.horizon)
  @continue_in(stretch.term, after: shared_end)
  prove @stored() == kept + stretch.entries.filter(sent => sent.number > shared_end)
  proof start_is_kept(was.stored(), stretch.entries, shared_end, @applied)
  proof start_is_kept(was.stored(), stretch.entries, shared_end, stretch.after.number)
  true
}

// How far this log agrees with a stretch whose start it has.
fn Log.shared_end(self, stretch: Stretch) -> Int {
  claim stretch.after.number <= result
  claim every number in stretch.after.number + 1..=result { not @lacks(stretch, number) }
  claim result >= stretch.through or @lacks(stretch, result + 1)

  first = stretch.after.number + 1
  if @term_at(first) == stretch.term { @end_of_term(first) } else { stretch.after.number }
}

// The first half of a rewrite. It leaves the log as it was, so a power cut here does no harm.
pub fn Log.write_draft(edit self, at: Int, discard: Set<Int>) {
  require 0 <= at < @segments.size, @segments[at].end <= @applied
  claim @segments == old @segments
  claim @draft is some(draft)
    and draft.at == at
    and draft.entries == @segments[at].entries.filter(entry => not discard.has(entry.number))

  @draft = Draft {
    at,
    entries: @segments[at].entries.filter(entry => not discard.has(entry.number)),
  }
}

// The second half, which stands for renaming the draft over its segment.
pub fn Log.install_draft(edit self) {
  claim old @draft is some(draft)
    and @segments.size == (old @segments).size
    and every at in 0..@segments.size {
      @segments[at].entries
        == if at == draft.at { draft.entries } else { (old @segments)[at].entries }
    }

  claim @horizon >= @applied and @horizon >= old @horizon

  draft = @draft.take() else panic("a draft has been written")
  @segments[draft.at].entries = draft.entries
  @horizon = max(@horizon, @applied)
}

// Clears up after a pass of cleaning, whether it finished or was interrupted.
pub fn Log.remove_leftovers(edit self) {
  claim @stored() == (old self).stored() and @applied == old @applied and @horizon == old @horizon
  claim @draft is none and every segment in @segments { segment.entries.size > 0 }

  proof filter_flat_map(
    @segments,
    segment => not segment.entries.is_empty(),
    segment => segment.entries,
  )
  @draft = none
  @segments.retain(segment => not segment.entries.is_empty())
}
