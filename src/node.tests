import ./model { word }

const a = word(1, 1)

// Three nodes, whose messages each test carries by hand.
type Trio { nodes: List<Node> }

fn Trio.new() -> Trio {
  config = Config { members: 3, segment_size: 2, batch_size: 1 }
  var trio = Trio { nodes: List.filled_by(3, at => Node(at + 1, config, random.new(at))) }
  trio.elect(1, [2, 3])
  trio.replicate(1, [2, 3])
  trio
}

fn Trio.node(self, id: Int) -> edit Node { @nodes[id - 1] }

// Delivers the messages that are for these members, and their replies.
fn Trio.exchange(edit self, messages: [Message], reached: [Int]) {
  for message in messages {
    if reached.has(message.to) and @node(message.to).receive(message) is some(reply) {
      _ = @node(reply.to).receive(reply)
    }
  }
}

fn Trio.elect(edit self, id: Int, reached: [Int]) {
  requests = @node(id).stand_for_election()
  @exchange(requests, reached)
}

fn Trio.heartbeat(edit self, id: Int, reached: [Int]) {
  @node(id).send_soon()
  appends = @node(id).replicate()
  @exchange(appends, reached)
}

fn Trio.replicate(edit self, id: Int, reached: [Int]) {
  for _ in 0..20 { @heartbeat(id, reached) }
}

fn Trio.write(edit self, id: Int, change: Edit, reached: [Int]) {
  expect @node(id).propose(change) is not none
  @replicate(id, reached)
}

fn Trio.labels(self) -> List<Text> { @nodes.map(node => node.labels.get(a) else "-") }

test "an edit is applied once a majority has it, and not before" {
  var trio = Trio()
  trio.write(1, :set(a, "X"), [])
  expect trio.labels() == ["-", "-", "-"]
  trio.replicate(1, [2])
  expect trio.labels() == ["X", "X", "-"]
  expect trio.node(2).propose(:reset(1)) is none
}

test "a node that lacks a committed entry can't be elected" {
  var trio = Trio()
  trio.write(1, :set(a, "X"), [2])
  trio.elect(3, [1, 2])
  expect not trio.node(3).is_leader()
}

test "a restart forgets neither a vote nor a label" {
  var trio = Trio()
  trio.write(1, :set(a, "X"), [2, 3])
  trio.elect(2, [1])
  trio.node(1).restart()
  trio.elect(3, [1])
  expect trio.node(2).is_leader() and not trio.node(3).is_leader()
  expect trio.labels() == ["X", "X", "X"]
}

test "a deposed leader's unconfirmed edit is replaced" {
  var trio = Trio()
  trio.write(1, :set(a, "lost"), [])
  trio.elect(2, [3])
  trio.write(2, :set(word(2, 2), "Y"), [1, 3])
  expect trio.nodes.all(node => node.log == trio.node(2).log)
  expect trio.labels() == ["-", "-", "-"]
}

test "an older term's entry isn't committed just because a majority has it" {
  var trio = Trio()
  trio.write(1, :set(a, "X"), [])
  trio.elect(1, [2])
  for _ in 0..2 { trio.heartbeat(1, [2]) }
  expect trio.node(2).log.last == 2 and trio.node(1).log.applied == 1
}
