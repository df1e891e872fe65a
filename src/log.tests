import ./model { word }

// A log with an entry for each of these terms. Each label says which entry it is.
fn log_of(terms: [Int]) -> Log {
  var log = Log.new(2)
  for at, term in terms {
    log.append(term, :set(word(1, 1), "{at + 1} of term {term}"))
  }

  log
}

// The numbers of the stored entries, by segment.
pub fn numbers(log: Log) -> List<List<Int>> {
  log.segments.map(segment => segment.entries.map(entry => entry.number))
}

// The first stretch of a log, as it would be if these entries had been discarded.
fn gapped(leader: Log, discarded: [Int], horizon: Int) -> Stretch {
  whole = leader.stretch(0, 99)
  Stretch {
    ..whole,
    entries: whole.entries.filter(entry => not discarded.has(entry.number)),
    horizon,
  }
}

test "entries fill segments, and keep their terms" {
  log = log_of([1, 1, 1, 3, 3])
  expect numbers(log) == [[1, 2], [3, 4], [5]]
  expect [0, 3, 4, 5, 6].map(number => log.term_at(number) else -1) == [0, 1, 3, 3, -1]
  expect log.entries(1, 4).map(entry => entry.number) == [2, 3, 4]
}

test "a stretch ends with its term, or at the limit" {
  log = log_of([1, 1, 1, 3, 3])
  expect log.stretch(0, 2).through == 2
  expect log.stretch(2, 2).through == 3
  expect log.stretch(5, 2) is Stretch { through: 5, entries: [], .. }
}

test "a stretch is refused unless the logs agree where it begins" {
  var follower = each(log_of([1]), log_of([1, 2, 2]))
  before = follower
  expect not follower.accept(log_of([1, 3, 3]).stretch(2, 9))
  expect follower == before
}

test "a follower ends up with the leader's log, whatever a deposed leader left" {
  leader = log_of([1, 1, 3, 3, 3])
  var follower =
    each(log_of([]), log_of([1, 1, 1]), log_of([1, 2, 2, 2, 2, 2, 2]), log_of([1, 1, 3]))
  limit = each(1, 2, 9)
  var after = 0
  while after < leader.last {
    stretch = leader.stretch(after, limit)
    expect follower.accept(stretch)
    after = stretch.through
  }

  expect follower == leader
}

test "gaps keep the numbers, and leave the log partway until the horizon is applied" {
  var follower = log_of([])
  expect follower.accept(gapped(log_of([1, 1, 1, 1, 1, 1]), [1, 3, 4, 6], horizon: 7))
  expect numbers(follower) == [[2], [5]] and follower.last == 6

  follower.mark_applied(6)
  expect follower.is_partway()
  follower.append(1, :reset(1))
  follower.mark_applied(7)
  expect not follower.is_partway()
}

test "a stale entry is removed even where the leader has a gap" {
  var follower = log_of([1, 1])
  expect follower.accept(gapped(log_of([2, 2, 2]), [1, 2], horizon: 3))
  expect numbers(follower) == [[3]]
}

test "gaps in what a follower already has don't matter to it" {
  var follower = log_of([1, 1])
  expect follower.accept(gapped(log_of([1, 1, 1]), [1], horizon: 3))
  expect follower == log_of([1, 1, 1])
}

test "a late message doesn't fill a gap or shorten the log" {
  var follower = log_of([])
  expect follower.accept(gapped(log_of([1, 1, 1]), [1], horizon: 3))
  expect follower.accept(log_of([1, 1]).stretch(0, 9))
  expect numbers(follower) == [[2], [3]] and follower.last == 3
}

test "a gap from a leader that cleaned earlier doesn't lower the horizon" {
  leader = log_of([1, 1, 1, 1])
  var follower = log_of([])
  expect follower.accept(gapped(log_of([1, 1]), [1], horizon: 9))
  expect follower.accept(gapped(leader, [3], horizon: 4))
  expect numbers(follower) == [[2], [4]] and follower.horizon == 9
}
