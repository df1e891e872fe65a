// When a node that cleans by itself starts its next pass.
import ./log { Log }

// How things stood at the last pass. This is only in memory.
pub type Schedule {
  marks: Int = 0,    // When it began.
  entries: Int = 0,  // How many it left.
  ticks: Int = 0,    // Since it ended.
}

pub fn Schedule.new() -> Schedule { Schedule {} }

// Entries become obsolete as this node applies more, and as the slowest member does.
fn sum_of_marks(log: Log, all_applied: Int) -> Int { log.applied + all_applied }

pub fn Schedule.tick(edit self) { @ticks += 1 }

pub fn Schedule.note_start(edit self, log: Log, all_applied: Int) {
  @marks = sum_of_marks(log, all_applied)
}

pub fn Schedule.note_end(edit self, log: Log) {
  @entries = log.entry_count()
  @ticks = 0
}

// A pass reads the whole log, so it waits for the marks to rise in proportion to the log's size. A
// tick counts for as much as an entry, since a single reset can make any number of them obsolete.
pub fn Schedule.is_due(self, log: Log, all_applied: Int) -> Bool {
  rise = sum_of_marks(log, all_applied) - @marks
  rise > 0 and max(rise, @ticks) >= max(log.segment_size, @entries / 2)
}
