import ./history { History }
import ./model { label_as_of, numbered, word }

const a = word(1, 1)

// Three founders and any newcomers, whose messages each test carries by hand.
type Group { nodes: List<Node> }

fn Group.new(batch_size: Positive = 1) -> Group {
  config = Config { founders: 3, segment_size: 2, batch_size }
  var group = Group { nodes: List.filled_by(3, at => Node(at + 1, config, random.new(at))) }
  group.elect(1, [2, 3])
  group.replicate(1, [2, 3])
  group
}

fn Group.node(self, id: Int) -> edit Node { @nodes[id - 1] }

// Delivers the messages that are for these members, and their replies.
fn Group.exchange(edit self, messages: [Message], reached: [Int]) {
  for message in messages {
    if reached.has(message.to) and @node(message.to).receive(message) is some(reply) {
      _ = @node(reply.to).receive(reply)
    }
  }
}

fn Group.elect(edit self, id: Int, reached: [Int]) {
  requests = @node(id).stand_for_election()
  @exchange(requests, reached)
}

fn Group.heartbeat(edit self, id: Int, reached: [Int]) {
  @node(id).send_soon()
  appends = @node(id).replicate()
  @exchange(appends, reached)
}

fn Group.replicate(edit self, id: Int, reached: [Int]) {
  for _ in 0..20 { @heartbeat(id, reached) }
}

fn Group.write(edit self, id: Int, change: Change, reached: [Int]) {
  expect @node(id).propose(change) is not none
  @replicate(id, reached)
}

// Skips the wait for a node to give up on its leader. Until then it ignores any candidate that's
// retiring, or that it doesn't know to be a member.
fn Node.lose_leader(edit self) { @leaderless_ticks = @max_election_ticks() + 1 }

fn Group.labels(self) -> List<Text> { @nodes.map(node => node.labels.get(a) else "-") }

test "an edit is applied once a majority has it, and not before" {
  var group = Group()
  group.write(1, :set(a, "X"), [])
  expect group.labels() == ["-", "-", "-"]
  group.replicate(1, [2])
  expect group.labels() == ["X", "X", "-"]
  expect group.node(2).propose(:reset(1)) is none
}

test "a node that lacks a committed entry can't be elected" {
  var group = Group()
  group.write(1, :set(a, "X"), [2])
  group.elect(3, [1, 2])
  expect not group.node(3).is_leader()
}

test "a candidate whose requests were lost asks again in the same term" {
  var group = Group()
  group.elect(2, [])
  for _ in 0..heartbeat_ticks {
    requests = group.node(2).tick()
    group.exchange(requests, [3])
  }

  expect group.node(2).is_leader() and group.node(2).terms.current == 2
}

test "a restart forgets neither a vote nor a label" {
  var group = Group()
  group.write(1, :set(a, "X"), [2, 3])
  group.elect(2, [1])
  group.node(1).restart()
  group.elect(3, [1])
  expect group.node(2).is_leader() and not group.node(3).is_leader()
  expect group.labels() == ["X", "X", "X"]
}

test "a deposed leader's unconfirmed edit is replaced" {
  var group = Group()
  group.write(1, :set(a, "lost"), [])
  group.elect(2, [3])
  group.write(2, :set(word(2, 2), "Y"), [1, 3])
  expect group.nodes.all(node => node.log == group.node(2).log)
  expect group.labels() == ["-", "-", "-"]
}

test "an older term's entry isn't committed just because a majority has it" {
  var group = Group()
  group.write(1, :set(a, "X"), [])
  group.elect(1, [2])
  for _ in 0..2 { group.heartbeat(1, [2]) }
  expect group.node(2).log.last == 2 and group.node(1).log.applied == 1
}

test "a candidate doesn't vote for a rival, and gives up once it hears from the winner" {
  var group = Group()
  group.elect(2, [])
  requests = group.node(3).stand_for_election()
  group.exchange(requests, [2])
  expect not group.node(3).is_leader()

  group.exchange(requests, [1])
  group.heartbeat(3, [2])
  expect group.node(3).is_leader() and group.node(2).role == :follower
}

test "a vote or an acceptance from an earlier term doesn't count" {
  var group = Group()
  group.elect(1, [])
  group.exchange([Message { from: 2, to: 1, term: 1, body: :vote }], [1])
  expect not group.node(1).is_leader()

  group.elect(1, [2])
  group.exchange([Message { from: 2, to: 1, term: 1, body: :accepted(2, 1) }], [1])
  expect group.node(1).log.last == 2 and group.node(1).log.applied == 1
}

test "a follower that refuses a stretch isn't counted as having any of it" {
  var group = Group()
  group.write(1, :set(a, "X"), [2])
  group.elect(2, [1])
  group.heartbeat(2, [3])
  expect group.node(2).role is :leader(followers)
    and followers[3] is Progress { sent_after: 1, matched: 0, .. }
}

test "while its replies get through, a follower is never sent an entry that it has" {
  var group = Group(), rng = random.new(each(0..100))
  for _ in 0..300 {
    id = rng.between(1, 3)
    other = rng.between(1, 3)
    match rng.below(10) {
      0 => group.elect(id, [other])
      1..=4 => _ = group.node(id).propose(:reset(1))
      else => {
        group.node(id).send_soon()
        appends = group.node(id).replicate()
        message = appends.first_where(sent => sent.to == other) else continue
        :append(Append { stretch, .. }) = message.body else panic("replicate sends appends")
        is_news = group.node(other).log.term_at(stretch.after.number + 1) != stretch.term
        reply = group.node(other).receive(message) else continue
        expect is_news
        _ = group.node(id).receive(reply)
      }
    }
  }
}

// Has a leader take an edit in each tick, and returns how many entries it sends in all.
fn Group.count_sent(edit self, id: Int, reached: [Int], ticks: Int) -> Int {
  var count = 0
  for _ in 0..ticks {
    expect @node(id).propose(:reset(1)) is not none
    messages = @node(id).tick()
    for message in messages {
      if message.body is :append(append) { count += append.stretch.entries.size }
    }

    @exchange(messages, reached)
  }

  count
}

test "a follower that's away isn't sent all that it has missed in every tick" {
  var group = Group(batch_size: 10_000)
  expect group.count_sent(1, [2], ticks: 1000) < 10_000
}

test "a leader sends a few entries for each edit, whoever is away and whatever the batch size" {
  var group = Group(batch_size: each(4, 16, 100, Int.max_value()))
  leader = each(1, 2)
  if leader == 2 { group.elect(2, [1, 3]) }  // No follower has answered this one's stretches yet.
  var reached = List<Int>()
  for id in group.node(leader).others() {
    if each(true, false) { reached.push(id) }
  }

  ticks = each(1000, 3000)
  expect group.count_sent(leader, reached, ticks) < 10 * ticks

  // Those that return catch up, though the edits keep coming.
  expect group.count_sent(leader, [1, 2, 3], ticks) < 10 * ticks
  expect group.nodes.all(node => node.log.last == group.node(leader).log.last)
}

const b = word(1, 2)

fn Group.clean(edit self, id: Int) {
  @node(id).start_cleaning()
  while @node(id).is_cleaning() { @node(id).continue_cleaning() }
}

fn Group.numbers(self, id: Int) -> List<Int> {
  @node(id).log.entries(0, @node(id).log.last).map(entry => entry.number)
}

test "a deletion is kept until the last member has applied it" {
  var group = Group()
  group.write(1, :set(a, "X"), [2, 3])
  group.write(1, each(:delete(a), :reset(1)), [2])
  group.write(1, :set(b, "Y"), [2])
  for id in [1, 2] {
    group.clean(id)
    expect group.numbers(id) == [3, 4]
  }

  group.replicate(1, [2, 3])
  for id in [1, 2, 3] {
    group.clean(id)
    group.node(id).restart()
    expect group.numbers(id) == [4] and group.node(id).read_all() == [(b, "Y")]
  }
}

// Node 3 has missed entries 2 to 5, and has just been sent 3. Entry 2 was overridden by 5.
fn with_third_partway() -> Group {
  var group = Group()
  changes: List<Change> = [:set(a, "X"), :set(b, "X"), :set(word(2, 1), "X"), :set(a, "Y")]
  for change in changes { group.write(1, change, [2]) }
  group.clean(1)
  group.heartbeat(1, [3])
  expect group.numbers(3) == [1, 3]
  group
}

test "a follower refuses reads until it has the entry that explains a gap, even after a restart" {
  var group = with_third_partway()
  if each(true, false) { group.node(3).restart() }
  expect group.node(3).read(a) == :partway(5) and group.node(3).read_all() is none

  // Entry 4 comes with no gap, but the stretch isn't over.
  group.heartbeat(1, [3])
  expect group.node(3).read(a) == :partway(5)
  group.heartbeat(1, [3])
  expect group.node(3).read(a) == :served("Y", 5)
}

test "a follower that's partway serves no read as of any entry" {
  group = with_third_partway()
  expect group.node(3).read_as_of(a, each(0..=3)) == :partway(5)
  expect group.node(3).read_as_of(a, 4) == :unapplied(4)
}

test "a follower stays partway under a new leader whose own log has no gaps" {
  var group = with_third_partway()
  group.elect(2, [1])
  while group.node(3).log.applied < 5 {
    expect group.node(3).read(a) == :partway(5)
    group.heartbeat(2, [1, 3])
  }

  expect group.node(3).read(a) == :served("Y", 5)
}

test "a leader that was sent gaps passes their horizon on" {
  var group = Group()
  changes: List<Change> = [:set(a, "X"), :set(b, "X"), :set(a, "Y")]
  for change in changes { group.write(1, change, [2]) }
  group.clean(1)
  group.replicate(1, [3])
  expect group.node(3).log.stretch(1, 1) is Stretch { through: 3, horizon: 4, .. }
}

test "a pass that starts over doesn't install the last one's draft" {
  var group = Group()
  group.write(1, :set(a, "X"), [2, 3])
  group.node(1).start_cleaning()
  group.node(1).continue_cleaning()
  expect group.node(1).log.draft is not none
  group.node(1).start_cleaning()
  expect group.node(1).log.draft is none
}

// Reads as of each entry, and then tries every way to go on with this many more edits.
fn expect_exact_reads(node: Node, changes: [Change], edits_left: Int) {
  full = numbered(changes)
  for target in [a, b] {
    for as_of in 0..=full.size {
      reading = node.read_as_of(target, as_of)
      if reading == :cleaned_away(as_of) {
        expect 1 < as_of < node.log.horizon
      } else {
        expect reading == :served(label_as_of(full, target, as_of), as_of)
      }
    }
  }

  if edits_left == 0 { return }
  choices: List<Change> = [
    :set(a, "A{edits_left}"),
    :set(b, "B{edits_left}"),
    :delete(a),
    :reset(1),
  ]
  for change in choices {
    for cleans in [false, true] {
      var next = node
      expect next.propose(change) is not none
      _ = next.tick()
      if cleans { next.start_cleaning() }
      while next.is_cleaning() { next.continue_cleaning() }
      expect_exact_reads(next, changes + [change], edits_left - 1)
    }
  }
}

test "a read as of any entry is right, however a short log was cleaned" {
  set_time_limit(120s)
  segment_size = each(1, 2, 3)
  config = Config { founders: 1, segment_size, batch_size: 1, sparse_percent: each(0, 60, 100) }
  var node = Node(1, config, random.new(1))
  _ = node.tick()
  expect_exact_reads(node, [:begin_term], edits_left: 5)
}

test "a gap doesn't keep a node from reading a word that was edited after it" {
  var group = Group()
  changes: List<Change> = [
    :set(a, "W"),
    :set(a, "X"),
    :set(b, "X"),
    :set(a, "Y"),
    :set(word(2, 1), "X"),
  ]
  group.node(1).config.sparse_percent = 100
  for change in changes { group.write(1, change, [2, 3]) }
  group.clean(1)
  expect group.numbers(1) == [3, 4, 5, 6] and group.node(1).read_as_of(a, 4) == :served("X", 4)
}

// Changes of members

fn Group.change_members(edit self, id: Int, change: Change, reached: [Int]) {
  expect @node(id).propose_member_change(change)
  @node(id).write_held_change()
  @replicate(id, reached)
}

test "a retirement needs a majority of those who stay, and frees deletions only once it has one" {
  var group = Group()
  group.write(1, :delete(a), [2])
  group.change_members(1, :retire(3), [])
  group.clean(1)
  expect group.numbers(1) == [2, 3]

  group.replicate(1, [2])
  group.clean(1)
  expect group.numbers(1) == [3]
}

test "a retiring member counts toward the entries before its retirement, and no others" {
  var group = Group()
  group.write(1, :set(a, "X"), [])
  group.change_members(1, :retire(each(1, 3)), [3])
  expect group.node(3).log.last == 3 and group.node(1).log.applied == 2
}

test "a lost retirement is forgotten, and frees no deletions" {
  var group = Group()
  group.change_members(1, :retire(3), [])
  if each(true, false) { group.node(1).restart() }
  expect group.node(1).voters.list() == [1, 2]

  group.elect(2, [3])
  group.write(2, :delete(a), [1])
  group.elect(1, [2])
  group.replicate(1, [2])
  group.clean(1)
  expect group.node(1).voters.list() == [1, 2, 3] and group.numbers(1) == [3]
}

test "a leader takes one change at a time, and writes none before it has committed an entry" {
  var group = Group()
  group.elect(2, [3])
  group.change_members(2, :retire(1), [])
  expect group.node(2).log.last == 2 and not group.node(2).propose_member_change(:retire(3))

  group.replicate(2, [3])
  expect group.node(2).propose(:reset(1))?.number == 4 and group.node(2).voters.changed_at == 3
  expect not group.node(2).propose_member_change(:retire(3))
}

test "a retired leader steps down, and never stands again" {
  var group = Group()
  group.change_members(1, :retire(1), [2, 3])
  if each(true, false) { group.node(1).restart() }
  for _ in 0..200 { expect group.node(1).tick().is_empty() }
  expect not group.node(1).is_leader()
}

test "a retiring node can be elected, but not with its own vote" {
  var group = Group()
  group.change_members(1, :retire(1), [])
  group.node(1).restart()
  for _ in 0..100 { _ = group.node(1).tick() }
  expect group.node(1).role is :polling(_)

  for id in [2, 3] { group.node(id).lose_leader() }
  group.elect(1, [2])
  expect group.node(2).terms.current == group.node(1).terms.current
    and not group.node(1).is_leader()
  group.elect(1, [2, 3])
  expect group.node(1).is_leader()
}

test "a node only follows an earlier term's leader if no later candidate could have won" {
  var group = Group()
  group.change_members(1, :retire(3), [2])
  var lagging = copy Group().node(2)

  // A retired node that has its own retirement could still be elected.
  (from, is_retiring) = each((3, false), (3, true), (1, false))
  lagging.lose_leader()
  request: Body = :ask_for_vote(Request {
    last: Position { number: 2, term: 1 },
    is_retiring,
    retired: Frozen.of(Set()),
  })

  expect lagging.receive(Message { from, to: 2, term: 9, body: request })?.body == :vote
  if each(true, false) { lagging.restart() }

  group.node(1).send_soon()
  reply = lagging.receive(group.node(1).replicate()[0])
  expect (reply is not none) == (from == 3 and not is_retiring)
  expect lagging.terms.current == 9 and lagging.terms.voted_for == from
}

test "a node that has stood for election never goes back to an earlier term's leader" {
  var group = Group()
  group.change_members(1, :retire(3), [2])
  group.elect(2, [])
  if each(true, false) { group.node(2).restart() }
  group.write(1, :set(a, "X"), [2])
  expect group.node(2).log.last == 2
}

fn Group.add_newcomer(edit self) {
  id = @nodes.size + 1
  @nodes.push(Node(id, @node(1).config, random.new(id)))
}

// Node 4 has joined at entry 6, and has copied the label at entry 2, but not its deletion at 5.
fn with_fourth_copying(deletion: Change) -> Group {
  var group = Group()
  changes: List<Change> = [:set(a, "X"), :set(word(2, 1), "Y"), :set(word(2, 2), "Z"), deletion]
  for change in changes { group.write(1, change, [2, 3]) }
  group.add_newcomer()
  group.change_members(1, :join(4), [2, 3])
  while group.node(4).log.last < 2 { group.heartbeat(1, [4]) }
  expect group.numbers(4) == [1, 2]
  group
}

test "a newcomer copies a log as it is" {
  var group = with_fourth_copying(:delete(a))
  group.replicate(1, [4])
  expect group.node(4).log == group.node(1).log and group.node(4).members.list() == [1, 2, 3, 4]
}

test "a label doesn't come back on a newcomer, though its deletion goes before it's copied" {
  var group = with_fourth_copying(each(:delete(a), :reset(1)))
  leader = each(1, 2)
  group.clean(leader)
  expect group.numbers(leader) == [3, 4, 6]
  if leader == 2 { group.elect(2, [1, 3]) }

  restarts = each(true, false)
  while group.node(4).log.applied == 0 {
    group.heartbeat(leader, [1, 2, 3, 4])
    if restarts { group.node(4).restart() }
    expect group.node(4).read(a) is :partway(6) | :served(none, 6 | 7)
  }

  expect group.node(4).read_all() == [(word(2, 1), "Y"), (word(2, 2), "Z")]
}

test "a newcomer holds back the deletions after its join" {
  var group = with_fourth_copying(:delete(a))
  for _ in 0..2 { group.write(1, :reset(2), [2, 3]) }
  group.clean(1)
  expect group.numbers(1) == [6, 7, 8]
}

test "a newcomer whose join was lost starts again" {
  var group = Group()
  group.write(1, :set(a, "X"), [2, 3])
  group.add_newcomer()
  group.change_members(1, :join(4), [4])
  expect group.numbers(4) == [1, 2, 3] and group.node(4).log.applied == 0

  group.elect(2, [3])
  group.write(2, :delete(a), [1, 3])
  group.clean(2)
  group.change_members(2, :join(4), [1, 3, 4])
  expect group.numbers(4) == [5] and group.node(4).read(a) == :served(none, 5)
}

test "a newcomer doesn't stand for election before it has its join" {
  var group = with_fourth_copying(:delete(a))
  for _ in 0..200 { expect group.node(4).tick().is_empty() }
}

test "a new leader sends nothing to a node that an earlier one may have retired" {
  var group = Group()
  group.change_members(1, :retire(3), [])
  group.heartbeat(1, [2])
  group.elect(2, [1])
  expect group.node(2).members.has(3) and group.node(2).replicate().map(sent => sent.to) == [1]
}

// Word a is labeled at entry 2, and deleted at 3. Node 2 has discarded both, and node 1 neither.
fn with_second_cleaned(last: Change) -> Group {
  var group = Group()
  if last is :join(_) { group.add_newcomer() }
  changes: List<Change> = [:set(a, "X"), :delete(a)]
  for change in changes { group.write(1, change, [2, 3]) }
  if last is :join(_) {
    group.change_members(1, last, [2, 3])
  } else {
    group.write(1, last, [2, 3])
  }

  group.clean(2)
  expect group.numbers(2) == [4]
  group
}

// Has node 1 make an edit at entry 5, and send a newcomer just the first two entries.
fn Group.edit_and_join(edit self, change: Change, reached: [Int]) {
  @write(1, change, [2, 3])
  @add_newcomer()
  id = @nodes.size
  @change_members(1, :join(id), reached)
  while @node(id).log.last < 2 { @heartbeat(1, [id]) }
}

test "a label whose deletion a newcomer was never sent isn't read as of a later entry" {
  var group = with_second_cleaned(:set(word(2, 1), "X"))
  change: Change = each(:set(a, "Y"), :delete(a), :reset(1))
  group.edit_and_join(change, [2, 3])
  group.elect(2, [1, 3])
  restarts = each(true, false)
  for _ in 0..20 {
    group.heartbeat(2, [1, 3, 4])
    if restarts { group.node(4).restart() }
  }

  expect group.numbers(4) == [1, 2, 4, 5, 6, 7]
  expect group.node(4).read_as_of(a, 4) == :cleaned_away(4)
  expect group.node(4).read_as_of(a, 6) == :served(if change is :set(_, _) { "Y" } else { none }, 6)
}

test "a copy from two logs keeps its horizon if none of its labels is edited before the join" {
  var group = with_second_cleaned(:set(b, "X"))
  group.edit_and_join(each(:set(word(1, 3), "Y"), :delete(word(1, 3)), :reset(2)), [2, 3])
  group.elect(2, [1, 3])
  group.replicate(2, [1, 3, 4])
  expect group.node(4).log.horizon == 4 and group.node(4).read_as_of(a, 4) == :served(none, 4)
}

test "a newcomer won't serve a label whose deletion was cleaned while its join was undecided" {
  var group = with_second_cleaned(:set(b, "X"))
  expect group.node(1).propose(:set(a, "Y")) is not none
  group.add_newcomer()
  group.change_members(1, :join(4), [])
  while group.node(4).log.last < 2 { group.heartbeat(1, [4]) }
  group.clean(1)
  group.replicate(1, [2, 3, 4])
  expect group.numbers(4) == [1, 2, 4, 5, 6]
  expect group.node(4).read_as_of(a, 4) == :cleaned_away(4)
}

test "a newcomer that copies one log as it stands has that log's horizon, whoever leads" {
  var group = with_second_cleaned(:set(b, "X"))
  group.clean(1)
  group.write(1, :set(a, "Y"), [2, 3])
  group.add_newcomer()
  group.change_members(1, :join(4), [2, 3])
  leader = each(1, 2)
  if leader == 2 { group.elect(2, [1, 3]) }
  group.replicate(leader, [1, 2, 3, 4])
  group.node(4).restart()
  expect group.node(4).read_as_of(a, 4) == :served(none, 4)
}

test "a newcomer that leads doesn't have an earlier one serve a label that outlasted its deletion" {
  var group = with_second_cleaned(:join(4))
  has_applied = each(true, false)  // Whether node 5 has applied its join when it's elected.
  group.edit_and_join(:set(a, "Y"), if has_applied { [2, 3] } else { [2] })
  group.elect(2, [1, 3])
  while group.node(5).log.last < 7 {
    group.heartbeat(2, if has_applied { [1, 3, 5] } else { [5] })
  }

  group.elect(5, [1, 2, 3])
  expect group.node(5).is_leader() and (group.node(5).log.applied > 0) == has_applied

  for now in 0..40 {
    group.heartbeat(5, if now < 20 { [4] } else { [1, 2, 3, 4] })
    expect group.node(4).read(a) is not :served(some("X"), _)
  }

  expect group.node(4).read_as_of(a, 4) == :served(none, 4)
  expect group.node(4).read(a) == :served("Y", 8)
}

fn Group.write_at_random(edit self, edit rng: random.Rng, count: Int, reached: [Int]) {
  for _ in 0..count {
    label = "L{@node(1).log.last + 1}"
    choices: List<Change> = [:set(a, label), :set(a, label), :set(b, label), :delete(a), :reset(1)]
    @write(1, choices[rng.below(choices.size)], reached)
    if rng.chance(0.3) { @clean(2) }
  }
}

// Has a leader send stretches, and compares every read of the newcomers with the full log.
fn Group.replicate_and_read(edit self, id: Int, reached: [Int], rounds: Int, edit full: History) {
  for _ in 0..rounds {
    @heartbeat(id, reached)
    full.record(@node(id).log)
    for node in @nodes[3..] {
      for as_of in 0..=node.log.applied {
        for target in [a, b] {
          if node.read_as_of(target, as_of) is :served(label, _) {
            expect label == label_as_of(full.entries, target, as_of)
          }
        }
      }
    }
  }
}

// Node 4 has joined, but copied nothing. Node 5 has copied as far as its own join, which is
// undecided. Meanwhile its leader cleaned, or gave way to one that had.
fn with_two_newcomers(edit rng: random.Rng, edit full: History) -> Group {
  var group = Group()
  for edit node in group.nodes { node.config.sparse_percent = 0 }
  for id in [4, 5] {
    group.write_at_random(edit rng, if id == 4 { 5 } else { rng.below(3) }, [2, 3])
    if id == 5 { group.write_at_random(edit rng, rng.below(3), []) }
    group.add_newcomer()
    group.change_members(1, :join(id), if id == 4 { [2, 3] } else { [] })
    full.record(group.node(1).log)
  }

  group.replicate_and_read(1, [5], rng.below(9), edit full)
  if rng.chance(0.5) {
    group.clean(1)
    group.replicate(1, [5])
  } else {
    group.replicate_and_read(1, [2], 10, edit full)
    group.elect(2, [1, 3])
    group.replicate_and_read(2, [5], 20, edit full)
  }

  if rng.chance(0.3) { group.node(5).restart() }
  for edit node in group.nodes { node.lose_leader() }
  group
}

test "a newcomer that leads brings another up to date, and leaves it no wrong label if it fails" {
  set_time_limit(120s)
  var rng = random.new(each(0..1000)), full = History(3)
  var group = with_two_newcomers(edit rng, edit full)
  group.elect(5, [2, 3, 4])
  expect group.node(5).is_leader()
  group.replicate_and_read(5, [4], rng.below(12), edit full)

  // Node 2 may lack the join, and the edits just before it. Either leader needs node 4 to commit.
  (leader, reached) = if rng.chance(0.5) { (5, [2, 4]) } else { (2, [3, 4]) }
  if leader == 2 { group.elect(2, [3, 4]) }
  if not group.node(leader).is_leader() { return }  // Node 4 has got further, and wouldn't vote.
  group.replicate_and_read(leader, reached, 30, edit full)
  last = group.node(leader).log.last
  expect full.entries.size == last and group.node(4).read_all() == full.labels(last)
}
