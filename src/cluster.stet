// The simulator: nodes on a network, with a client that can reach any node that's running.
import random
import ./history { History }
import ./labels { replay }
import ./log { Position }
import ./log_entries { Change, Word }
import ./members { Objection }
import ./messages { Message }
import ./network { Network, Weather }
import ./node { Config, Node, Reading, has_retired }

// How long the simulator waits without progress before it concludes that there won't be any.
const patience_ticks = 2000

// An isolated node keeps running, but no messages reach it or leave it. An offline one has no
// power.
pub type Presence = online | isolated | offline

// A node has disagreed with the full log, which only a bug in the rules could cause.
pub data Mismatch { node: Int, as_of: Int }

pub type Submission =
  | confirmed(number: Int)
  | undecided
  | no_leader
  | earlier_change_undecided
  | refused(Objection)

pub type Cluster {
  pub readonly nodes: List<Node>,
  presences: List<Presence>,
  founders: Int,
  seed: Int,
  network: Network,
  pub readonly history: History,
}
  // What a node takes every member to have applied, each founder really has, unless its
  // retirement is committed.
  claim every node in @nodes {
    every other in @nodes { is_fair(node.all_applied, other, @nodes) }
  }

  // That's because neither a node nor a message, however late, overrates any founder.
  claim @nodes.size >= @founders
  claim every at, node in @nodes { node.id == at + 1 and node.config.founders == @founders }
  claim overrate_nobody(@nodes)
  claim every message: Message {
    if @network.carries(message) { is_truthful(message, @nodes) }
  }

// Whether it's safe to act as if this node has applied so much. This says nothing of a newcomer.
spec fn is_fair(credit: Int, node: Node, nodes: [Node]) -> Bool {
  credit <= node.log.applied or node.id > node.config.founders or is_retired(node.id, nodes)
}

spec fn is_retired(id: Int, nodes: [Node]) -> Bool {
  any node in nodes { has_retired(node.log, id) }
}

spec fn overrate_nobody(nodes: [Node]) -> Bool {
  every node in nodes {
    every at, other in nodes { is_fair(node.credit(at + 1), other, nodes) }
  }
}

spec fn is_truthful(message: Message, nodes: [Node]) -> Bool {
  every at, node in nodes { is_fair(message.credit(at + 1), node, nodes) }
}

pub fn Cluster.new(config: Config, weather: Weather, seed: Int) -> Cluster {
  Cluster {
    nodes: List.filled_by(config.founders, at => Node(at + 1, config, random.stream(seed, at + 1))),
    presences: List.filled(config.founders, Presence.online),
    founders: config.founders,
    seed,
    network: Network(weather, random.stream(seed, 0)),
    history: History(config.founders),
  }
}

// Starts an online node with an empty disk, and returns its number. It isn't a member yet.
pub fn Cluster.add_node(edit self) -> Int {
  id = @nodes.size + 1
  @nodes.push(Node(id, @node(1).config, random.stream(@seed, id)))
  @presences.push(:online)
  id
}

pub fn Cluster.node(self, id: Int) -> read Node { @nodes[id - 1] }

pub fn Cluster.presence(self, id: Int) -> Presence { @presences[id - 1] }

// These two go by the committed changes, whatever any node believes.
pub fn Cluster.members(self) -> List<Int> { @history.members.list() }

pub fn Cluster.is_member(self, id: Int) -> Bool { @history.members.has(id) }

// Cuts a node's power briefly, so that it keeps only what's on its disk.
pub fn Cluster.restart(edit self, id: Int) { @nodes[id - 1].restart() }

pub fn Cluster.set_presence(edit self, id: Int, presence: Presence) {
  if presence == :offline { @restart(id) }
  @presences[id - 1] = presence
}

// Of the nodes that think they lead, the one with the latest term. If a later term has committed
// an entry, even that one has been deposed, and just hasn't heard.
pub fn Cluster.leader(self) -> Int? {
  latest = try @nodes.max_by(node => (node.is_leader(), node.terms.current))
  if latest.is_leader() and not @history.has_moved_past(latest.terms.current) {
    latest.id
  } else {
    none
  }
}

pub fn Cluster.tick(edit self) {
  arrived = @network.tick()
  for message in arrived {
    invariant every index, each in @nodes {
      each.id == index + 1 and each.config.founders == @founders
    }

    invariant overrate_nobody(@nodes)
    invariant every sent: Message {
      if @network.carries(sent) { is_truthful(sent, @nodes) }
    }

    invariant every sent in arrived { is_truthful(sent, @nodes) }

    if @presence(message.to) != :online { continue }
    edit node = @nodes[message.to - 1]
    if node.receive(message) is some(reply) { @network.send(reply) }
    @history.record(node.log)
  }

  for at, edit node in @nodes {
    invariant every index, each in @nodes {
      each.id == index + 1 and each.config.founders == @founders
    }

    invariant overrate_nobody(@nodes)
    invariant every sent: Message {
      if @network.carries(sent) { is_truthful(sent, @nodes) }
    }

    if @presences[at] == :offline { continue }
    messages = node.tick()
    @history.record(node.log)
    if @presences[at] == :online {
      for message in take messages { @network.send(message) }
    }
  }
}

// Hands an edit to the leader, if there is one, without waiting.
pub fn Cluster.offer(edit self, change: Change) -> Position? {
  edit leader = @nodes[(try @leader()) - 1]
  position = leader.propose(change)
  @history.record(leader.log)
  position
}

// Waits for an edit to be committed. It's only offered again once it's certain to have been lost.
pub fn Cluster.submit(edit self, change: Change) -> Submission {
  if change.changes_members() { return @submit_member_change(change) }

  var offered: Position? = none
  for _ in 0..patience_ticks {
    if offered is none { offered = @offer(change) }
    if offered is some(position) {
      match @history.outcome(position) {
        :confirmed => return :confirmed(position.number)
        :lost => offered = none
        :undecided => {}
      }
    }

    @tick()
  }

  if offered is none { :no_leader } else { :undecided }
}

// Hands a join or a retirement to the leader without waiting. Returns its term if it takes it.
pub fn Cluster.offer_member_change(edit self, change: Change) -> Int? {
  edit leader = @nodes[(try @leader()) - 1]
  if leader.propose_member_change(change) { leader.terms.current } else { none }
}

// A majority may need a newcomer, so the wait goes on for as long as one is catching up.
fn Cluster.submit_member_change(edit self, change: Change) -> Submission {
  if change == :join(@nodes.size + 1) { _ = @add_node() }

  var offered_in: Int? = none
  var patience = Patience(self, first: @founders + 1)
  while patience.ticks_left > 0 {
    invariant patience.ticks_left <= patience.allowance
    decreases (patience.least_backlog, patience.allowance, patience.uncopied, patience.ticks_left)

    if offered_in is none and @leader() is some(id) and not @node(id).is_changing_members() {
      if @history.members.objection(change) is some(objection) { return :refused(objection) }
      offered_in = @offer_member_change(change)
    }

    @tick()
    patience.note(self)
    if offered_in is some(term) {
      if @history.member_changes.get(change) is some(number) { return :confirmed(number) }
      if @history.has_moved_past(term) { offered_in = none }
    }
  }

  if offered_in is not none { return :undecided }
  if @leader() is some(id) and @node(id).is_changing_members() { return :earlier_change_undecided }
  if @history.members.objection(change) is some(objection) {
    :refused(objection)
  } else {
    :no_leader
  }
}

// Runs until the online members have caught up. Returns false if they stop making progress first.
pub fn Cluster.settle(edit self) -> Bool {
  var patience = Patience(self, first: 1)
  while not @is_settled() {
    decreases (patience.least_backlog, patience.allowance, patience.uncopied, patience.ticks_left)

    if patience.ticks_left == 0 { return false }
    @tick()
    patience.note(self)
  }

  true
}

// Follows the progress of the nodes from `first` on, which is a new low in their backlog. But a
// node may have to drop what it had, and copy again without reaching a new low. So ticks aren't
// counted either if they lead to more being copied of the entries that there were at the start.
data Patience {
  first: Int,
  last_entry: Int,  // At the start.
  least_backlog: Size,
  uncopied: Size,
  allowance: Size = patience_ticks,  // What was left when entries were last dropped.
  ticks_left: Size = patience_ticks,
}

fn Patience.new(cluster: Cluster, first: Int) -> Patience {
  last_entry = cluster.nodes.map(node => node.log.last).max() else panic("there are nodes")
  Patience {
    first,
    last_entry,
    least_backlog: cluster.backlog(first),
    uncopied: cluster.uncopied(first, last_entry),
  }
}

fn Patience.note(edit self, cluster: Cluster) {
  backlog = cluster.backlog(@first)
  uncopied = cluster.uncopied(@first, @last_entry)
  if backlog < @least_backlog {
    @least_backlog = backlog
    @allowance = patience_ticks
    @ticks_left = patience_ticks
  } else if uncopied < @uncopied {
    @ticks_left = @allowance
  } else {
    @ticks_left -= 1
    if uncopied > @uncopied { @allowance = @ticks_left }
  }

  @uncopied = uncopied
}

// How far the logs of the nodes from `first` on fall short of an entry.
fn Cluster.uncopied(self, first: Int, number: Int) -> Size {
  @nodes[first - 1..].sum(node => max(number - node.log.last, 0))
}

// How much the online nodes have still to store, and still to apply, to reach the longest of their
// logs. Mere growth of the logs isn't progress, since every election adds an entry. This counts the
// nodes from `first` on, and includes one that's still joining, since the members may be waiting
// for it.
fn Cluster.backlog(self, first: Int) -> Size {
  online = @nodes.map(node => node.id).filter(id => {
    @presence(id) == :online and not @history.members.retired.has(id)
  })

  longest = online.map(id => @node(id).log.last).max() else return 0
  leader = @leader()
  online.filter(id => id >= first).sum(id => {
    log = @node(id).log

    // If the leader lacks the log's last entries, or the join that they were copied for, they're
    // going to be replaced.
    agrees = leader is some(chosen)
      and @node(chosen).log.has(log.position(log.last))
      and @node(chosen).log.has(@node(id).joining.entry)
    stored = if agrees { log.last } else { log.applied }
    (longest - stored) + (longest - log.applied)
  })
}

// If every member is online, each also has to have heard that all the others have caught up.
fn Cluster.is_settled(self) -> Bool {
  leader = @leader() else return false
  if @node(leader).is_changing_members() { return false }
  last = @node(leader).log.last
  members = @members()
  is_everyone_online = members.all(id => @presence(id) == :online)
  @is_member(leader) and @presence(leader) == :online and members.all(id => {
    node = @node(id)
    @presence(id) != :online
      or (node.log.applied == last and (node.all_applied == last or not is_everyone_online))
  })
}

// Runs a whole pass of cleaning, while no time passes.
pub fn Cluster.clean(edit self, id: Int) {
  edit node = @nodes[id - 1]
  node.start_cleaning()
  while node.is_cleaning() {
    decreases node.writes_left()

    node.continue_cleaning()
  }
}

// Starts a pass, and cuts the power briefly after this many writes. Returns false if the pass had
// ended by then.
pub fn Cluster.interrupt_cleaning(edit self, id: Int, writes: Int) -> Bool {
  edit node = @nodes[id - 1]
  node.start_cleaning()
  for _ in 0..writes {
    if not node.is_cleaning() { break }
    node.continue_cleaning()
  }

  was_cleaning = node.is_cleaning()
  node.restart()
  was_cleaning
}

// Reads as of an entry, or else as far as the node has got. Returns none if the node is offline.
pub fn Cluster.read(self, id: Int, word: Word, entry: Int? = none) -> Reading? {
  // A label that differs from the full log's is never passed on.
  claim if succeeds and result is some(:served(label, as_of)) {
    label == @history.label(word, as_of)
  }

  if @presence(id) == :offline { return none }
  node = @node(id)
  reading = if entry is some(number) { node.read_as_of(word, number) } else { node.read(word) }
  if reading is :served(label, as_of) and label != @history.label(word, as_of) {
    fail Mismatch { node: id, as_of }
  }

  reading
}

// Checks each node's labels, and a replay of its log, against the full log.
pub fn Cluster.check_labels(self) {
  claim succeeds == every node in @nodes {
    if node.read_all() is some(served) {
      served == @history.labels(node.log.applied)
        and served == replay(node.log.entries(0, node.log.applied)).list()
    }
  }

  for node in @nodes {
    in_memory = node.read_all() else continue
    applied = node.log.applied
    expected = @history.labels(applied)
    if in_memory != expected or replay(node.log.entries(0, applied)).list() != expected {
      fail Mismatch { node: node.id, as_of: applied }
    }
  }
}
