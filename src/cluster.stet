// The simulator, which runs nodes on a network and checks them against the full log.
import random
import ./history { History }
import ./labels { replay }
import ./log { Position }
import ./log_entries { Change, Word }
import ./members { Objection }
import ./messages { Message }
import ./network { Network, Weather }
import ./node { Config, Node, Reading, has_retired }
import ./patience { Lag, Patience, patience_ticks }

part cluster/client

// An isolated node keeps running, but no messages reach it or leave it. An offline one has no
// power.
pub type Presence = online | isolated | offline

// A node has disagreed with the full log, which only a bug in the rules could cause.
pub data Mismatch { node: Int, as_of: Int }

pub type Cluster {
  pub readonly nodes: List<Node>,
  presences: List<Presence>,
  founders: Int,
  seed: Int,
  network: Network,
  pub readonly history: History,
}
  // What a node takes every member to have applied, each founder really has, unless its
  // retirement is committed.
  claim every node in @nodes {
    every other in @nodes { is_fair(node.all_applied, other, @nodes) }
  }

  // That's because neither a node nor a message, however late, overrates any founder.
  claim @nodes.size >= @founders
  claim every at, node in @nodes { node.id == at + 1 and node.config.founders == @founders }
  claim overrate_nobody(@nodes)
  claim every message: Message {
    if @network.carries(message) { is_truthful(message, @nodes) }
  }

// Whether it's safe to act as if this node has applied so much. This says nothing of a newcomer.
spec fn is_fair(credit: Int, node: Node, nodes: [Node]) -> Bool {
  credit <= node.log.applied or node.id > node.config.founders or is_retired(node.id, nodes)
}

spec fn is_retired(id: Int, nodes: [Node]) -> Bool {
  any node in nodes { has_retired(node.log, id) }
}

spec fn overrate_nobody(nodes: [Node]) -> Bool {
  every node in nodes {
    every at, other in nodes { is_fair(node.credit(at + 1), other, nodes) }
  }
}

spec fn is_truthful(message: Message, nodes: [Node]) -> Bool {
  every at, node in nodes { is_fair(message.credit(at + 1), node, nodes) }
}

pub fn Cluster.new(config: Config, weather: Weather, seed: Int) -> Cluster {
  Cluster {
    nodes: List.filled_by(config.founders, at => Node(at + 1, config, random.stream(seed, at + 1))),
    presences: List.filled(config.founders, Presence.online),
    founders: config.founders,
    seed,
    network: Network(weather, random.stream(seed, 0)),
    history: History(config.founders),
  }
}

// Starts an online node with an empty disk, and returns its number. It isn't a member yet.
pub fn Cluster.add_node(edit self) -> Int {
  id = @nodes.size + 1
  @nodes.push(Node(id, @node(1).config, random.stream(@seed, id)))
  @presences.push(:online)
  id
}

pub fn Cluster.node(self, id: Int) -> read Node { @nodes[id - 1] }

pub fn Cluster.presence(self, id: Int) -> Presence { @presences[id - 1] }

// These two go by the committed changes, whatever any node believes.
pub fn Cluster.members(self) -> List<Int> { @history.members.list() }

pub fn Cluster.is_member(self, id: Int) -> Bool { @history.members.has(id) }

// Cuts a node's power briefly, so that it keeps only what's on its disk.
pub fn Cluster.restart(edit self, id: Int) { @nodes[id - 1].restart() }

pub fn Cluster.set_presence(edit self, id: Int, presence: Presence) {
  if presence == :offline { @restart(id) }
  @presences[id - 1] = presence
}

// Of the nodes that think they lead, the one with the latest term. If a later term has committed
// an entry, even that one has been deposed, and just hasn't heard.
pub fn Cluster.leader(self) -> Int? {
  latest = try @nodes.max_by(node => (node.is_leader(), node.terms.current))
  if latest.is_leader() and not @history.has_moved_past(latest.terms.current) {
    latest.id
  } else {
    none
  }
}

pub fn Cluster.tick(edit self) {
  arrived = @network.tick()
  for message in arrived {
    invariant every index, each in @nodes {
      each.id == index + 1 and each.config.founders == @founders
    }

    invariant overrate_nobody(@nodes)
    invariant every sent: Message {
      if @network.carries(sent) { is_truthful(sent, @nodes) }
    }

    invariant every sent in arrived { is_truthful(sent, @nodes) }

    if @presence(message.to) != :online { continue }
    edit node = @nodes[message.to - 1]
    if node.receive(message) is some(reply) { @network.send(reply) }
    @history.record(node.log)
  }

  for at, edit node in @nodes {
    invariant every index, each in @nodes {
      each.id == index + 1 and each.config.founders == @founders
    }

    invariant overrate_nobody(@nodes)
    invariant every sent: Message {
      if @network.carries(sent) { is_truthful(sent, @nodes) }
    }

    if @presences[at] == :offline { continue }
    messages = node.tick()
    @history.record(node.log)
    if @presences[at] == :online {
      for message in take messages { @network.send(message) }
    }
  }
}

// Runs a whole pass of cleaning, while no time passes.
pub fn Cluster.clean(edit self, id: Int) {
  edit node = @nodes[id - 1]
  node.start_cleaning()
  while node.is_cleaning() {
    decreases node.writes_left()

    node.continue_cleaning()
  }
}

// Starts a pass, and cuts the power briefly after this many writes. Returns false if the pass had
// ended by then.
pub fn Cluster.interrupt_cleaning(edit self, id: Int, writes: Int) -> Bool {
  edit node = @nodes[id - 1]
  node.start_cleaning()
  for _ in 0..writes {
    if not node.is_cleaning() { break }
    node.continue_cleaning()
  }

  was_cleaning = node.is_cleaning()
  node.restart()
  was_cleaning
}

// Reads as of an entry, or else as far as the node has got. Returns none if the node is offline.
pub fn Cluster.read(self, id: Int, word: Word, entry: Int? = none) -> Reading? {
  // A label that differs from the full log's is never passed on.
  claim if succeeds and result is some(:served(label, as_of)) {
    label == @history.label(word, as_of)
  }

  if @presence(id) == :offline { return none }
  node = @node(id)
  reading = if entry is some(number) { node.read_as_of(word, number) } else { node.read(word) }
  if reading is :served(label, as_of) and label != @history.label(word, as_of) {
    fail Mismatch { node: id, as_of }
  }

  reading
}

// Checks each node's labels, and a replay of its log, against the full log.
pub fn Cluster.check_labels(self) {
  claim succeeds == every node in @nodes {
    if node.read_all() is some(served) {
      served == @history.labels(node.log.applied)
        and served == replay(node.log.entries(0, node.log.applied)).list()
    }
  }

  for node in @nodes {
    in_memory = node.read_all() else continue
    applied = node.log.applied
    expected = @history.labels(applied)
    if in_memory != expected or replay(node.log.entries(0, applied)).list() != expected {
      fail Mismatch { node: node.id, as_of: applied }
    }
  }
}
