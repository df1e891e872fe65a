// Carries out a pass of cleaning in small steps, while the log stays in use.
import ./log { Log, Segment, leaves_cleaning_alone, stored_by_segment }
import ./log_entries { Entry, Word, between, between_join, label_after, must_stay, same_entries }
import ./obsolete { Policy, cleaned, plan, same_after_appending }
import ./ranges { Percent }

part proofs/cleaning

// A pass is only in memory. After a restart, a new one is planned from what's on disk.
pub type Pass {
  discard: Set<Int>,
  next: Int = 0,  // The index of the oldest segment that the pass hasn't dealt with.
  pub readonly all_applied: ProofOnly<Int>,  // What every member had applied when it was planned.
}

// Whether what's left of the pass can be carried out on this log, which may have grown meanwhile.
pub spec fn Pass.suits(self, log: Log) -> Bool {
  (every number: Int {
    if @discard.has(number) { number <= log.applied }
  })
    and keeps_labels(log.applied_entries(), @discard)
    and keeps_deletions(log.applied_entries(), @discard, @all_applied)
    and has_reached(log, @discard, @next)
}

spec fn keeps_labels(entries: [Entry], discard: Set<Int>) -> Bool {
  opaque
  every reached: Int, word: Word {
    label_after(cleaned(entries, discard, reached), word) == label_after(entries, word)
  }
}

spec fn keeps_deletions(entries: [Entry], discard: Set<Int>, all_applied: Int) -> Bool {
  every entry in entries {
    if must_stay(entry, all_applied) { not discard.has(entry.number) }
  }
}

// The segments before `next` are done, and any draft is of the one that's next.
spec fn has_reached(log: Log, discard: Set<Int>, next: Int) -> Bool {
  0 <= next <= log.segments.size
    and (every at in 0..next {
      log.segments[at].end <= log.applied and is_done(log.segments[at], discard)
    })
    and if log.draft is some(draft) {
      draft.at == next
        and draft.entries
          == log.segments[next].entries.filter(entry => not discard.has(entry.number))
    }
}

spec fn is_done(segment: Segment, discard: Set<Int>) -> Bool {
  every entry in segment.entries { not discard.has(entry.number) }
}

// The most writes that the pass can still make: a draft and a swap for each segment, and one to
// clear up.
pub spec fn Pass.writes_left(self, log: Log) -> Int {
  2 * (log.segments.size - @next) + if log.draft is none { 1 } else { 0 }
}

pub fn Pass.new(edit log: Log, all_applied: Int, sparse_percent: Percent) -> Pass {
  claim result.suits(log) and result.all_applied == all_applied
  claim log.stored() == (old log).stored()
    and log.applied == old log.applied
    and log.horizon == old log.horizon

  log.remove_leftovers()  // An earlier pass's draft mustn't be taken for one of this pass's.
  policy = Policy { segment_size: log.segment_size, sparse_percent }
  discard = plan(log.entries(0, log.applied), log.applied, all_applied, policy)
  proof nothing_appended(log.applied_entries(), discard, [])
  Pass { discard, all_applied: proof_only(all_applied) }
}

// Makes one write to the disk, and returns whether the pass has more to do.
pub fn Pass.step(edit self, edit log: Log) -> Bool {
  proved require @suits(log)
  spec was = old log
  claim if result { @suits(log) }
  claim @all_applied == old @all_applied and log.applied == was.applied

  // No write changes a label, so it doesn't matter which one is the last before a power cut.
  claim every word: Word {
    label_after(log.applied_entries(), word) == label_after(was.applied_entries(), word)
  }

  // An entry stays as it was, or else it was applied, and is now a gap below the horizon. A
  // deletion or a reset only goes if every member had applied it.
  claim every entry in log.stored() { was.stored().has(entry) }
  claim every entry in was.stored() {
    log.stored().has(entry)
      or (entry.number <= log.applied <= log.horizon and not must_stay(entry, @all_applied))
  }

  claim log.horizon >= was.horizon

  // The pass comes to an end, and by then all that was planned has gone.
  claim if result { 0 < @writes_left(log) < (old self).writes_left(was) }
  claim identical(@discard, old @discard)
  claim result or every entry in log.stored() { not @discard.has(entry.number) }

  if log.draft is not none {
    log.install_draft()
    proof swap_is_cleaned(was, log, @discard, @next)
    proof cleaning_keeps_labels(was.stored(), was.applied, @discard, was.segments[@next].end)
    @next += 1
    return true
  }

  while log.segments.get(@next) is some(segment) {
    invariant every at in 0..@next { is_done(log.segments[at], @discard) }

    if @shrinks(segment) {
      log.write_draft(@next, @discard)
      return true
    }

    @next += 1
  }

  log.remove_leftovers()
  false
}

fn Pass.shrinks(self, segment: Segment) -> Bool {
  segment.entries.any(entry => @discard.has(entry.number))
}
