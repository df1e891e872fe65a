import ../history { History }
import ../model { label_as_of, word }

test "a deposed leader's unconfirmed edit is replaced" {
  var group = Group()
  group.write(1, :set(a, "lost"), [])
  group.elect(2, [3])
  group.write(2, :set(word(2, 2), "Y"), [1, 3])
  expect group.nodes.all(node => node.log == group.node(2).log)
  expect group.labels() == ["-", "-", "-"]
}

// Stretches with gaps

// Node 3 has missed entries 2 to 5, and has just been sent 3. Entry 2 was overridden by 5.
fn with_third_partway() -> Group {
  var group = Group()
  changes: List<Change> = [:set(a, "X"), :set(b, "X"), :set(word(2, 1), "X"), :set(a, "Y")]
  for change in changes { group.write(1, change, [2]) }
  group.clean(1)
  group.heartbeat(1, [3])
  expect group.numbers(3) == [1, 3]
  group
}

test "a follower refuses reads until it has the entry that explains a gap, even after a restart" {
  var group = with_third_partway()
  if each(true, false) { group.node(3).restart() }
  expect group.node(3).read(a) == :partway(5) and group.node(3).read_all() is none

  // Entry 4 comes with no gap, but the stretch isn't over.
  group.heartbeat(1, [3])
  expect group.node(3).read(a) == :partway(5)
  group.heartbeat(1, [3])
  expect group.node(3).read(a) == :served("Y", 5)
}

test "a follower that's partway serves no read as of any entry" {
  group = with_third_partway()
  expect group.node(3).read_as_of(a, each(0..=3)) == :partway(5)
  expect group.node(3).read_as_of(a, 4) == :unapplied(4)
}

test "a follower stays partway under a new leader whose own log has no gaps" {
  var group = with_third_partway()
  group.elect(2, [1])
  while group.node(3).log.applied < 5 {
    expect group.node(3).read(a) == :partway(5)
    group.heartbeat(2, [1, 3])
  }

  expect group.node(3).read(a) == :served("Y", 5)
}

test "a leader that was sent gaps passes their horizon on" {
  var group = Group()
  changes: List<Change> = [:set(a, "X"), :set(b, "X"), :set(a, "Y")]
  for change in changes { group.write(1, change, [2]) }
  group.clean(1)
  group.replicate(1, [3])
  expect group.node(3).log.stretch(1, 1) is Stretch { through: 3, horizon: 4, .. }
}

// Newcomers

fn Group.add_newcomer(edit self) {
  id = @nodes.size + 1
  @nodes.push(Node(id, @node(1).config, random.new(id)))
}

// Node 4 has joined at entry 6, and has copied the label at entry 2, but not its deletion at 5.
fn with_fourth_copying(deletion: Change) -> Group {
  var group = Group()
  changes: List<Change> = [:set(a, "X"), :set(word(2, 1), "Y"), :set(word(2, 2), "Z"), deletion]
  for change in changes { group.write(1, change, [2, 3]) }
  group.add_newcomer()
  group.change_members(1, :join(4), [2, 3])
  while group.node(4).log.last < 2 { group.heartbeat(1, [4]) }
  expect group.numbers(4) == [1, 2]
  group
}

test "a newcomer copies a log as it is" {
  var group = with_fourth_copying(:delete(a))
  group.replicate(1, [4])
  expect group.node(4).log == group.node(1).log and group.node(4).members.list() == [1, 2, 3, 4]
}

test "a label doesn't come back on a newcomer, though its deletion goes before it's copied" {
  var group = with_fourth_copying(each(:delete(a), :reset(1)))
  leader = each(1, 2)
  group.clean(leader)
  expect group.numbers(leader) == [3, 4, 6]
  if leader == 2 { group.elect(2, [1, 3]) }

  restarts = each(true, false)
  while group.node(4).log.applied == 0 {
    group.heartbeat(leader, [1, 2, 3, 4])
    if restarts { group.node(4).restart() }
    expect group.node(4).read(a) is :partway(6) | :served(none, 6 | 7)
  }

  expect group.node(4).read_all() == [(word(2, 1), "Y"), (word(2, 2), "Z")]
}

test "a newcomer holds back the deletions after its join" {
  var group = with_fourth_copying(:delete(a))
  for _ in 0..2 { group.write(1, :reset(2), [2, 3]) }
  group.clean(1)
  expect group.numbers(1) == [6, 7, 8]
}

test "a newcomer whose join was lost starts again" {
  var group = Group()
  group.write(1, :set(a, "X"), [2, 3])
  group.add_newcomer()
  group.change_members(1, :join(4), [4])
  expect group.numbers(4) == [1, 2, 3] and group.node(4).log.applied == 0

  group.elect(2, [3])
  group.write(2, :delete(a), [1, 3])
  group.clean(2)
  group.change_members(2, :join(4), [1, 3, 4])
  expect group.numbers(4) == [5] and group.node(4).read(a) == :served(none, 5)
}

test "a newcomer doesn't stand for election before it has its join" {
  var group = with_fourth_copying(:delete(a))
  for _ in 0..200 { expect group.node(4).tick().is_empty() }
}

// Doubtful copies

// Word a is labeled at entry 2, and deleted at 3. Node 2 has discarded both, and node 1 neither.
fn with_second_cleaned(last: Change) -> Group {
  var group = Group()
  if last is :join(_) { group.add_newcomer() }
  changes: List<Change> = [:set(a, "X"), :delete(a)]
  for change in changes { group.write(1, change, [2, 3]) }
  if last is :join(_) {
    group.change_members(1, last, [2, 3])
  } else {
    group.write(1, last, [2, 3])
  }

  group.clean(2)
  expect group.numbers(2) == [4]
  group
}

// Has node 1 make an edit at entry 5, and send a newcomer just the first two entries.
fn Group.edit_and_join(edit self, change: Change, reached: [Int]) {
  @write(1, change, [2, 3])
  @add_newcomer()
  id = @nodes.size
  @change_members(1, :join(id), reached)
  while @node(id).log.last < 2 { @heartbeat(1, [id]) }
}

test "a label whose deletion a newcomer was never sent isn't read as of a later entry" {
  var group = with_second_cleaned(:set(word(2, 1), "X"))
  change: Change = each(:set(a, "Y"), :delete(a), :reset(1))
  group.edit_and_join(change, [2, 3])
  group.elect(2, [1, 3])
  restarts = each(true, false)
  for _ in 0..20 {
    group.heartbeat(2, [1, 3, 4])
    if restarts { group.node(4).restart() }
  }

  expect group.numbers(4) == [1, 2, 4, 5, 6, 7]
  expect group.node(4).read_as_of(a, 4) == :cleaned_away(4)
  expect group.node(4).read_as_of(a, 6) == :served(if change is :set(_, _) { "Y" } else { none }, 6)
}

test "a newcomer won't serve a label whose deletion was cleaned while its join was undecided" {
  var group = with_second_cleaned(:set(b, "X"))
  expect group.node(1).propose(:set(a, "Y")) is not none
  group.add_newcomer()
  group.change_members(1, :join(4), [])
  while group.node(4).log.last < 2 { group.heartbeat(1, [4]) }
  group.clean(1)
  group.replicate(1, [2, 3, 4])
  expect group.numbers(4) == [1, 2, 4, 5, 6]
  expect group.node(4).read_as_of(a, 4) == :cleaned_away(4)
}

test "a copy from two logs keeps its horizon if none of its labels is edited before the join" {
  var group = with_second_cleaned(:set(b, "X"))
  group.edit_and_join(each(:set(word(1, 3), "Y"), :delete(word(1, 3)), :reset(2)), [2, 3])
  group.elect(2, [1, 3])
  group.replicate(2, [1, 3, 4])
  expect group.node(4).log.horizon == 4 and group.node(4).read_as_of(a, 4) == :served(none, 4)
}

test "a newcomer that copies one log as it stands has that log's horizon, whoever leads" {
  var group = with_second_cleaned(:set(b, "X"))
  group.clean(1)
  group.write(1, :set(a, "Y"), [2, 3])
  group.add_newcomer()
  group.change_members(1, :join(4), [2, 3])
  leader = each(1, 2)
  if leader == 2 { group.elect(2, [1, 3]) }
  group.replicate(leader, [1, 2, 3, 4])
  group.node(4).restart()
  expect group.node(4).read_as_of(a, 4) == :served(none, 4)
}

test "a newcomer that leads doesn't have an earlier one serve a label that outlasted its deletion" {
  var group = with_second_cleaned(:join(4))
  has_applied = each(true, false)  // Whether node 5 has applied its join when it's elected.
  group.edit_and_join(:set(a, "Y"), if has_applied { [2, 3] } else { [2] })
  group.elect(2, [1, 3])
  while group.node(5).log.last < 7 {
    group.heartbeat(2, if has_applied { [1, 3, 5] } else { [5] })
  }

  group.elect(5, [1, 2, 3])
  expect group.node(5).is_leader() and (group.node(5).log.applied > 0) == has_applied

  for now in 0..40 {
    group.heartbeat(5, if now < 20 { [4] } else { [1, 2, 3, 4] })
    expect group.node(4).read(a) is not :served(some("X"), _)
  }

  expect group.node(4).read_as_of(a, 4) == :served(none, 4)
  expect group.node(4).read(a) == :served("Y", 8)
}

fn Group.write_at_random(edit self, edit rng: random.Rng, count: Int, reached: [Int]) {
  for _ in 0..count {
    label = "L{@node(1).log.last + 1}"
    choices: List<Change> = [:set(a, label), :set(a, label), :set(b, label), :delete(a), :reset(1)]
    @write(1, choices[rng.below(choices.size)], reached)
    if rng.chance(0.3) { @clean(2) }
  }
}

// Has a leader send stretches, and compares every read of the newcomers with the full log.
fn Group.replicate_and_read(edit self, id: Int, reached: [Int], rounds: Int, edit full: History) {
  for _ in 0..rounds {
    @heartbeat(id, reached)
    full.record(@node(id).log)
    for node in @nodes[3..] {
      for as_of in 0..=node.log.applied {
        for target in [a, b] {
          if node.read_as_of(target, as_of) is :served(label, _) {
            expect label == label_as_of(full.entries, target, as_of)
          }
        }
      }
    }
  }
}

// Node 4 has joined, but copied nothing. Node 5 has copied as far as its own join, which is
// undecided. Meanwhile its leader cleaned, or gave way to one that had.
fn with_two_newcomers(edit rng: random.Rng, edit full: History) -> Group {
  var group = Group()
  for edit node in group.nodes { node.config.sparse_percent = 0 }
  for id in [4, 5] {
    group.write_at_random(edit rng, if id == 4 { 5 } else { rng.below(3) }, [2, 3])
    if id == 5 { group.write_at_random(edit rng, rng.below(3), []) }
    group.add_newcomer()
    group.change_members(1, :join(id), if id == 4 { [2, 3] } else { [] })
    full.record(group.node(1).log)
  }

  group.replicate_and_read(1, [5], rng.below(9), edit full)
  if rng.chance(0.5) {
    group.clean(1)
    group.replicate(1, [5])
  } else {
    group.replicate_and_read(1, [2], 10, edit full)
    group.elect(2, [1, 3])
    group.replicate_and_read(2, [5], 20, edit full)
  }

  if rng.chance(0.3) { group.node(5).restart() }
  for edit node in group.nodes { node.lose_leader() }
  group
}

test "a newcomer that leads brings another up to date, and leaves it no wrong label if it fails" {
  set_time_limit(120s)
  var rng = random.new(each(0..1000)), full = History(3)
  var group = with_two_newcomers(edit rng, edit full)
  group.elect(5, [2, 3, 4])
  expect group.node(5).is_leader()
  group.replicate_and_read(5, [4], rng.below(12), edit full)

  // Node 2 may lack the join, and the edits just before it. Either leader needs node 4 to commit.
  (leader, reached) = if rng.chance(0.5) { (5, [2, 4]) } else { (2, [3, 4]) }
  if leader == 2 { group.elect(2, [3, 4]) }
  if not group.node(leader).is_leader() { return }  // Node 4 has got further, and wouldn't vote.
  group.replicate_and_read(leader, reached, 30, edit full)
  last = group.node(leader).log.last
  expect full.entries.size == last and group.node(4).read_all() == full.labels(last)
}
