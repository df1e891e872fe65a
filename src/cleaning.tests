import ./log { numbers }
import ./log_entries { Change }
import ./model { SmallChange, labels_of, numbered, word }

fn applied_log(changes: [Change]) -> Log {
  var log = Log.new(2)
  for change in changes { log.append(1, change) }
  log.mark_applied(log.last)
  log
}

const a = word(1, 1)
const b = word(1, 2)

test "each rewrite is a draft and then a swap, oldest first" {
  var log = applied_log([:set(a, "X"), :set(b, "X"), :set(a, "Y"), :delete(a), :set(b, "Y")])
  var pass = Pass(edit log, all_applied: 5, sparse_percent: 50), states = List<List<List<Int>>>()
  while pass.step(edit log) { states.push(numbers(log)) }
  expect states == [[[1, 2], [3, 4], [5]], [[], [3, 4], [5]], [[], [3, 4], [5]], [[], [], [5]]]
  expect numbers(log) == [[5]] and log.horizon == 5
}

test "an entry that isn't committed overrides nothing" {
  var log = applied_log([:set(a, "X"), :set(b, "X")])
  log.append(1, :reset(1))
  expect not Pass(edit log, all_applied: 2, sparse_percent: 1).step(edit log)
  expect numbers(log) == [[1, 2], [3]] and log.horizon == 0
}

test "a draft is written again if a new leader truncates the log meanwhile" {
  var log = applied_log([:set(a, "X"), :set(a, "Y")])
  var leader = copy log
  log.append(1, :reset(1))
  leader.append(2, :begin_term)

  var pass = Pass(edit log, all_applied: 2, sparse_percent: 50)
  expect pass.step(edit log) and log.accept(leader.stretch(2, 9))
  while pass.step(edit log) {}
  expect numbers(log) == [[2], [3]]
}

type Step = write(SmallChange) | all_catch_up | clean | clean_twice | power_cut

test "the labels survive any mix of edits, cleaning and power cuts" (steps: List<Step>) {
  var log = Log.new(2), history = List<Change>(), all_applied = 0
  var pass: Pass? = none
  for step in steps {
    match step {
      :write(small) => {
        history.push(small.change())
        log.append(1, small.change())
        log.mark_applied(log.last)
      }
      :all_catch_up => all_applied = log.applied
      :clean | :clean_twice => for _ in 0..if step == :clean { 1 } else { 2 } {
        var running = pass else Pass(edit log, all_applied, sparse_percent: 50)
        pass = if running.step(edit log) { running } else { none }
      }
      :power_cut => {
        pass = none
        log.remove_leftovers()
      }
    }

    full = numbered(history)
    stored = log.entries(0, log.last)
    expect labels_of(stored) == labels_of(full)
    expect stored.all(entry => entry == full[entry.number - 1])
    expect full[all_applied..].all(
      entry => stored.has(entry) or entry.change is not :delete(_) | :reset(_)
    )
  }
}
