// How a newcomer copies the log as far as its join entry.
//
// It doesn't hold back the deletions before that entry. So it may copy a label, and then find a gap
// where the deletion was, since the leader has cleaned or been replaced meanwhile. To make up for
// that, a leader says which of the labels that it sends are of words that end up with none.
//
// A newcomer may be elected before it knows whether its join, and the edits just before it, are
// committed. An earlier newcomer then has to be able to copy its log, whatever becomes of those. So
// while one is still copying, a leader says the same as of the previous join, which is committed.
import ./labels { replay }
import ./log { Log, Position, Stretch, without_labels }
import ./log_entries { Entry, Word, between, label_after }

// Words that a leader's log leaves without a label, as of a newcomer's join and the previous one.
pub data Unlabeled {
  at_join: Set<Word> = Set(),
  previous: Int = 0,  // That entry's number, or 0 if no earlier newcomer is still copying.
  at_previous: Set<Word> = Set(),
}

// One leader's log, between one rewrite of a segment and the next.
pub data Source { term: Int, rewrites: Int }

// What a leader sends along with each stretch.
pub data Guidance {
  join: Position,        // The receiver's join entry, or the start of the log for a founder.
  unlabeled: Unlabeled,  // Just the words that the stretch labels.
  source: Source,
}

// The leader's side

// What a leader keeps in memory to guide one follower's copy.
pub type Guide {
  joined: Int,
  unlabeled: Unlabeled? = none,  // This takes a replay, so it's kept until the copy is done.
}

pub fn Guide.new(joined: Int) -> Guide { Guide { joined } }

// The follower's join, if its log is only known to reach `matched`, which is short of that.
pub fn Guide.uncopied_join(self, matched: Int) -> Int? {
  if matched < @joined { @joined } else { none }
}

// `first_uncopied` is the earliest `uncopied_join` of all the followers.
pub fn Guide.guidance(
  edit self,
  stretch: Stretch,
  log: Log,
  source: Source,
  first_uncopied: Int?,
) -> Guidance {
  join = log.position(@joined)
  if stretch.after.number >= @joined {
    @unlabeled = none
    return Guidance { join, unlabeled: Unlabeled {}, source }
  }

  is_earlier_copying = first_uncopied is some(number) and number < @joined
  words = @unlabeled.take() else Unlabeled.in_log(log, @joined, is_earlier_copying)
  unlabeled = words.among(stretch.entries)
  @unlabeled = words
  Guidance { join, unlabeled, source }
}

fn Unlabeled.in_log(log: Log, join: Int, is_earlier_copying: Bool) -> Unlabeled {
  entries = log.entries(0, join - 1)
  at_join = unlabeled_words(entries)
  if not is_earlier_copying { return Unlabeled { at_join } }
  at = entries.find_last_where(entry => entry.change is :join(_)) else panic("joins are all kept")
  Unlabeled { at_join, previous: entries[at].number, at_previous: unlabeled_words(entries[..at]) }
}

// The words that these entries label, but leave without a label.
fn unlabeled_words(entries: [Entry]) -> Set<Word> {
  claim every entry in entries {
    if entry.change is :set(word, _) { result.has(word) == (label_after(entries, word) is none) }
  }

  labels = replay(entries)
  var words = Set<Word>()
  for entry in entries {
    if entry.change is :set(word, _) and labels.get(word) is none { words.add(word) }
  }

  words
}

// The part that goes with a stretch of these entries.
fn Unlabeled.among(self, entries: [Entry]) -> Unlabeled {
  Unlabeled {
    at_join: labeled_among(@at_join, entries),
    previous: @previous,
    at_previous: labeled_among(@at_previous, entries),
  }
}

// Those of the words that these entries label.
fn labeled_among(words: Set<Word>, entries: [Entry]) -> Set<Word> {
  var labeled = Set<Word>()
  for entry in entries {
    if entry.change is :set(word, _) and words.has(word) { labeled.add(word) }
  }

  labeled
}

// The newcomer's side

// What a newcomer knows of its copy.
pub type Joining {
  // These are on disk.
  pub readonly entry: Position = Position { number: 0, term: 0 },  // The join that it's for.
  unlabeled: Unlabeled = Unlabeled {},  // All that leaders have said so far.

  source: Source? = none,  // Where the copy came from, if that's known to be all one source.
}

pub fn Joining.new() -> Joining { Joining {} }

pub fn Joining.after_restart(take self) -> Joining { Joining { ..self, source: none } }

// Takes the place of `Log.accept` while the log lacks the join. A newcomer is partway from the
// first, as it may be sent a label that outlasted its deletion.
pub fn Joining.accept(edit self, stretch: Stretch, guidance: Guidance, edit log: Log) -> Bool {
  claim (old log).applied == 0 and log.applied == 0

  if log.applied > 0 { panic("a newcomer applies nothing before it has its join") }
  @aim_at(guidance.join, edit log)
  log.raise_horizon(stretch.horizon)
  @source = if log.last == 0 or @source == guidance.source { guidance.source } else { none }
  if not log.accept(stretch) { return false }
  @note(guidance.unlabeled, edit log)
  true
}

// What was copied for a join that was lost is dropped, as no deletions were held back for it.
fn Joining.aim_at(edit self, entry: Position, edit log: Log) {
  if entry == @entry { return }
  log.truncate(0)
  self = Joining { entry }
}

// Takes note of the words that came with a stretch. If that was the last one, it discards the
// labels whose deletions never came.
fn Joining.note(edit self, unlabeled: Unlabeled, edit log: Log) {
  spec was = old @unlabeled
  spec previous = max(was.previous, unlabeled.previous)

  // No word that a leader has named is left with a label, and nothing else is discarded.
  claim if (old log).has(@entry) {
    every word: Word {
      if was.at_join.has(word) or unlabeled.at_join.has(word) {
        label_after(between(log.stored(), 0, @entry.number), word) is none
      }
    }
  }

  claim every entry in (old log).stored() {
    log.stored().has(entry)
      or is_named(entry, was.at_join, @entry.number)
      or is_named(entry, unlabeled.at_join, @entry.number)
      or is_named(entry, was.at_previous, previous)
      or is_named(entry, unlabeled.at_previous, previous)
  }

  claim log.applied == old log.applied and log.horizon == old log.horizon

  @unlabeled.at_join.add_all(unlabeled.at_join)
  @unlabeled.previous = max(@unlabeled.previous, unlabeled.previous)
  @unlabeled.at_previous.add_all(unlabeled.at_previous)
  if not log.has(@entry) { return }

  discard_stale(@unlabeled.at_previous, @unlabeled.previous, edit log)
  discard_stale(@unlabeled.at_join, @entry.number, edit log)
  @unlabeled = Unlabeled { previous: @unlabeled.previous }
}

spec fn is_named(entry: Entry, words: Set<Word>, through: Int) -> Bool {
  entry.number <= through and entry.change is :set(word, _) and words.has(word)
}

// Leaves these words without a label as of entry `through`.
fn discard_stale(words: Set<Word>, through: Int, edit log: Log) {
  claim every word: Word {
    if words.has(word) { label_after(between(log.stored(), 0, through), word) is none }
  }

  claim every entry in (old log).stored() {
    log.stored().has(entry) or is_named(entry, words, through)
  }

  claim log.applied == old log.applied and log.horizon == old log.horizon

  labels = replay(log.entries(0, through))
  var stale = copy words
  stale.retain(word => labels.get(word) is not none)
  log.discard_labels(stale, through)
  prove every word: Word {
    label_after(between(log.stored(), 0, through), word)
      == if stale.has(word) { none } else { labels.get(word) }
  } by {
    after_discarding((old log).stored(), stale, through, word)
  }
}

proof fn after_discarding(entries: [Entry], words: Set<Word>, through: Int, word: Word) {
  claim label_after(between(without_labels(entries, words, through), 0, through), word)
    == if words.has(word) { none } else { label_after(between(entries, 0, through), word) }
  decreases entries.size

  if entries.size > 0 {
    after_discarding(entries[..entries.size - 1], words, through, word)
  }
}

// Doubtful copies
//
// A copy that's pieced together from several sources may have a label from one, and a gap for its
// deletion from another. If the word is edited again before the join, `note` doesn't drop that
// label, and the copy isn't exact from its horizon on. So the horizon has to rise before anyone
// relies on it. There are two ways for that to come about.

// The newcomer is about to apply entries, and serve reads. Its join is committed by now, and the
// copy is exact from there on.
pub fn Joining.prepare_to_apply(self, edit log: Log) {
  if @is_doubtful(log) { log.raise_horizon(@entry.number) }
}

// It's about to lead, and be copied from. Its own join may yet be lost, so that can't be the
// horizon. But while an earlier newcomer is copying, it's also exact as of the previous join.
pub fn Joining.prepare_to_lead(self, edit log: Log) {
  if @is_doubtful(log) { log.raise_horizon(@unlabeled.previous) }
}

// Once anything has been applied, the doubt has been dealt with.
fn Joining.is_doubtful(self, log: Log) -> Bool {
  log.applied == 0 and @source is none and @may_hide_stale_label(log)
}

// Whether a label that a finished copy has at its horizon is edited again before the join.
fn Joining.may_hide_stale_label(self, log: Log) -> Bool {
  if not (0 < log.horizon < @entry.number) { return false }
  labels = replay(log.entries(0, log.horizon))
  log.entries(log.horizon, @entry.number).any(entry => labels.are_touched_by(entry.change))
}
