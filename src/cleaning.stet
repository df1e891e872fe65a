// Carries out a pass of cleaning in small steps, while the log stays in use.
import ./log { Log, Segment }
import ./obsolete { Percent, Policy, plan }

// A pass is only in memory. After a restart, a new one is planned from what's on disk.
pub type Pass {
  discard: Set<Int>,
  next: Int = 0,  // The index of the oldest segment that the pass hasn't dealt with.
}

pub fn Pass.new(edit log: Log, all_applied: Int, sparse_percent: Percent) -> Pass {
  log.remove_leftovers()  // An earlier pass's draft mustn't be taken for one of this pass's.
  policy = Policy { segment_size: log.segment_size, sparse_percent }
  Pass { discard: plan(log.entries(0, log.applied), log.applied, all_applied, policy) }
}

// Makes one write to the disk, and returns whether the pass has more to do.
pub fn Pass.step(edit self, edit log: Log) -> Bool {
  if log.draft is not none {
    log.install_draft()
    @next += 1
    return true
  }

  while log.segments.get(@next) is some(segment) {
    if @shrinks(segment) {
      log.write_draft(@next, @discard)
      return true
    }

    @next += 1
  }

  log.remove_leftovers()
  false
}

fn Pass.shrinks(self, segment: Segment) -> Bool {
  segment.entries.any(entry => @discard.has(entry.number))
}
