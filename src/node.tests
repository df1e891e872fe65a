// The tests of elections, leading and following are in node/, and share these helpers.
import ./model { label_as_of, numbered, word }

const a = word(1, 1)
const b = word(1, 2)

// Three founders and any newcomers, whose messages each test carries by hand.
type Group { nodes: List<Node> }

fn Group.new(batch_size: Positive = 1) -> Group {
  config = Config { founders: 3, segment_size: 2, batch_size }
  var group = Group { nodes: List.filled_by(3, at => Node(at + 1, config, random.new(at))) }
  group.elect(1, [2, 3])
  group.replicate(1, [2, 3])
  group
}

fn Group.node(self, id: Int) -> edit Node { @nodes[id - 1] }

// Delivers the messages that are for these members, and their replies.
fn Group.exchange(edit self, messages: [Message], reached: [Int]) {
  for message in messages {
    if reached.has(message.to) and @node(message.to).receive(message) is some(reply) {
      _ = @node(reply.to).receive(reply)
    }
  }
}

fn Group.elect(edit self, id: Int, reached: [Int]) {
  requests = @node(id).stand_for_election()
  @exchange(requests, reached)
}

fn Group.heartbeat(edit self, id: Int, reached: [Int]) {
  @node(id).send_soon()
  appends = @node(id).replicate()
  @exchange(appends, reached)
}

fn Group.replicate(edit self, id: Int, reached: [Int]) {
  for _ in 0..20 { @heartbeat(id, reached) }
}

fn Group.write(edit self, id: Int, change: Change, reached: [Int]) {
  expect @node(id).propose(change) is not none
  @replicate(id, reached)
}

fn Group.change_members(edit self, id: Int, change: Change, reached: [Int]) {
  expect @node(id).propose_member_change(change)
  @node(id).write_held_change()
  @replicate(id, reached)
}

fn Group.clean(edit self, id: Int) {
  @node(id).start_cleaning()
  while @node(id).is_cleaning() { @node(id).continue_cleaning() }
}

fn Group.labels(self) -> List<Text> { @nodes.map(node => node.labels.get(a) else "-") }

fn Group.numbers(self, id: Int) -> List<Int> {
  @node(id).log.entries(0, @node(id).log.last).map(entry => entry.number)
}

// Skips the wait for a node to give up on its leader. Until then it ignores any candidate that's
// retiring, or that it doesn't know to be a member.
fn Node.lose_leader(edit self) { @leaderless_ticks = @max_election_ticks() + 1 }

// Cleaning

test "a deletion is kept until the last member has applied it" {
  var group = Group()
  group.write(1, :set(a, "X"), [2, 3])
  group.write(1, each(:delete(a), :reset(1)), [2])
  group.write(1, :set(b, "Y"), [2])
  for id in [1, 2] {
    group.clean(id)
    expect group.numbers(id) == [3, 4]
  }

  group.replicate(1, [2, 3])
  for id in [1, 2, 3] {
    group.clean(id)
    group.node(id).restart()
    expect group.numbers(id) == [4] and group.node(id).read_all() == [(b, "Y")]
  }
}

test "a pass that starts over doesn't install the last one's draft" {
  var group = Group()
  group.write(1, :set(a, "X"), [2, 3])
  group.node(1).start_cleaning()
  group.node(1).continue_cleaning()
  expect group.node(1).log.draft is not none
  group.node(1).start_cleaning()
  expect group.node(1).log.draft is none
}

// Reads as of an entry

// Reads as of each entry, and then tries every way to go on with this many more edits.
fn expect_exact_reads(node: Node, changes: [Change], edits_left: Int) {
  full = numbered(changes)
  for target in [a, b] {
    for as_of in 0..=full.size {
      reading = node.read_as_of(target, as_of)
      if reading == :cleaned_away(as_of) {
        expect 1 < as_of < node.log.horizon
      } else {
        expect reading == :served(label_as_of(full, target, as_of), as_of)
      }
    }
  }

  if edits_left == 0 { return }
  choices: List<Change> = [
    :set(a, "A{edits_left}"),
    :set(b, "B{edits_left}"),
    :delete(a),
    :reset(1),
  ]
  for change in choices {
    for cleans in [false, true] {
      var next = node
      expect next.propose(change) is not none
      _ = next.tick()
      if cleans { next.start_cleaning() }
      while next.is_cleaning() { next.continue_cleaning() }
      expect_exact_reads(next, changes + [change], edits_left - 1)
    }
  }
}

test "a read as of any entry is right, however a short log was cleaned" {
  set_time_limit(120s)
  segment_size = each(1, 2, 3)
  config = Config { founders: 1, segment_size, batch_size: 1, sparse_percent: each(0, 60, 100) }
  var node = Node(1, config, random.new(1))
  _ = node.tick()
  expect_exact_reads(node, [:begin_term], edits_left: 5)
}

test "a gap doesn't keep a node from reading a word that was edited after it" {
  var group = Group()
  changes: List<Change> = [
    :set(a, "W"),
    :set(a, "X"),
    :set(b, "X"),
    :set(a, "Y"),
    :set(word(2, 1), "X"),
  ]
  group.node(1).config.sparse_percent = 100
  for change in changes { group.write(1, change, [2, 3]) }
  group.clean(1)
  expect group.numbers(1) == [3, 4, 5, 6] and group.node(1).read_as_of(a, 4) == :served("X", 4)
}
