// The rules that each node follows. Elections and replication are Raft's, over logs with gaps. A
// node uses no ports: it's given ticks and messages, and returns the messages to send.
import random
import ./edits { Edit }
import ./labels { Labels, replay }
import ./log { Log, Position, Positive, Stretch }

const heartbeat_ticks = 5
const min_election_ticks = 30
const max_election_ticks = 60

// The members are numbered from 1.
pub data Config { members: Positive, segment_size: Positive, batch_size: Positive }

pub data Message { from: Int, to: Int, term: Int, body: Body }

pub type Body =
  | ask_for_vote(last: Position)
  | vote
  | append(Append)
  | accepted(through: Int, applied: Int)
  | refused(applied: Int)

pub data Append { stretch: Stretch, applied: Int }

// What a leader knows of a follower.
data Progress {
  sent_after: Int,   // Where the next stretch begins.
  matched: Int = 0,  // The follower's log agrees with the leader's up to here.
  applied: Int = 0,
  ticks_to_send: Int = 0,
}

type Role = follower | candidate(voters: Set<Int>) | leader(followers: Map<Int, Progress>)

pub type Node {
  pub readonly id: Int,
  config: Config,
  rng: random.Rng,

  // These are on disk, and are written before any message that depends on them is sent.
  pub readonly term: Int = 0,
  voted_for: Int? = none,
  pub readonly log: Log,

  // A power cut loses these.
  labels: Labels = Labels.new(),
  role: Role = :follower,
  ticks_to_election: Int = 0,
}

// Node 1 stands at its first tick, so that a new cluster's leader is predictable.
pub fn Node.new(id: Int, config: Config, rng: random.Rng) -> Node {
  var node = Node { id, config, rng, log: Log.new(config.segment_size) }
  if id != 1 { node.postpone_election() }
  node
}

// Starts again from what's on disk.
pub fn Node.restart(edit self) {
  self = Node { id: @id, config: @config, rng: @rng, term: @term, voted_for: @voted_for, log: @log }
  @labels = replay(@log.entries(0, @log.applied))
  @postpone_election()
}

pub fn Node.is_leader(self) -> Bool { @role is :leader(_) }

// Returns where the edit went in the log, or none if this node isn't the leader. The edit is
// confirmed once a node has applied that position.
pub fn Node.propose(edit self, take change: Edit) -> Position? {
  if not @is_leader() { return none }
  @log.append(@term, change)
  @send_soon()
  @commit()
  @log.position(@log.last)
}

pub fn Node.tick(edit self) -> List<Message> {
  if @is_leader() { return @replicate() }
  @ticks_to_election -= 1
  if @ticks_to_election > 0 { [] } else { @stand_for_election() }
}

// Returns the reply, if there is one.
pub fn Node.receive(edit self, message: Message) -> Message? {
  if message.term < @term { return none }
  if message.term > @term { @enter_term(message.term) }

  match message.body {
    :ask_for_vote(last) => if @grant_vote(message.from, last) {
      return @message(message.from, :vote)
    }
    :vote => @count_vote(message.from)
    :append(append) => return @message(message.from, @follow(append))
    :accepted(through, applied) => @note_accepted(message.from, through, applied)
    :refused(applied) => @note_refused(message.from, applied)
  }

  none
}

fn Node.message(self, to: Int, take body: Body) -> Message {
  Message { from: @id, to, term: @term, body }
}

fn Node.others(self) -> List<Int> {
  List.filled_by(@config.members, at => at + 1).filter(member => member != @id)
}

fn Node.majority(self) -> Int { @config.members / 2 + 1 }

// Elections

fn Node.postpone_election(edit self) {
  @ticks_to_election = @rng.between(min_election_ticks, max_election_ticks)
}

fn Node.enter_term(edit self, term: Int) {
  @term = term
  @voted_for = none
  @role = :follower
}

fn Node.stand_for_election(edit self) -> List<Message> {
  @enter_term(@term + 1)
  @voted_for = @id
  @role = :candidate(Set())
  @postpone_election()
  @count_vote(@id)
  @others().map(member => @message(member, :ask_for_vote(@log.position(@log.last))))
}

// A gap counts as if its entries were there. The winner has every committed number, so it also has
// the entries that explain its gaps.
fn Node.grant_vote(edit self, candidate: Int, last: Position) -> Bool {
  own = @log.position(@log.last)
  if (last.term, last.number) < (own.term, own.number) { return false }
  if @voted_for is some(chosen) and chosen != candidate { return false }
  @voted_for = candidate
  @postpone_election()
  true
}

fn Node.count_vote(edit self, voter: Int) {
  majority = @majority()
  :candidate(voters) = edit @role else return
  voters.add(voter)
  if voters.size < majority { return }

  @role = :leader(Map.of(@others(), member => (member, Progress { sent_after: @log.last })))
  _ = @propose(:begin_term)
}

// Following

fn Node.follow(edit self, append: Append) -> Body {
  @role = :follower
  @postpone_election()
  if not @log.accept(append.stretch) { return :refused(@log.applied) }

  @apply_through(min(append.applied, append.stretch.through))
  :accepted(append.stretch.through, @log.applied)
}

fn Node.apply_through(edit self, committed: Int) {
  if committed <= @log.applied { return }
  for entry in @log.entries(@log.applied, committed) { @labels.apply(entry.change) }
  @log.mark_applied(committed)
}

// Leading

fn Node.replicate(edit self) -> List<Message> {
  var messages = List<Message>()
  :leader(followers) = edit @role else return messages
  for member, edit progress in followers {
    progress.ticks_to_send -= 1
    if progress.ticks_to_send > 0 { continue }

    progress.ticks_to_send = heartbeat_ticks
    append = Append {
      stretch: @log.stretch(progress.sent_after, @config.batch_size),
      applied: @log.applied,
    }

    messages.push(Message { from: @id, to: member, term: @term, body: :append(append) })
  }

  messages
}

fn Node.send_soon(edit self) {
  :leader(followers) = edit @role else return
  for _, edit progress in followers { progress.ticks_to_send = 0 }
}

fn Node.note_accepted(edit self, member: Int, through: Int, applied: Int) {
  :leader(followers) = edit @role else return
  edit progress = followers.get(member) else panic("only members send messages")
  progress.applied = max(progress.applied, applied)
  progress.matched = max(progress.matched, through)
  if through > progress.sent_after {
    progress.sent_after = through
    if through < @log.last { progress.ticks_to_send = 0 }
  }

  @commit()
}

// What the follower has applied is committed, so the two logs are sure to agree there.
fn Node.note_refused(edit self, member: Int, applied: Int) {
  :leader(followers) = edit @role else return
  edit progress = followers.get(member) else panic("only members send messages")
  progress.sent_after = max(progress.matched, applied)
  progress.ticks_to_send = 0
}

// As in Raft, a majority only commits an entry of the leader's own term, with all that's before it.
fn Node.commit(edit self) {
  :leader(followers) = @role else return
  var held = followers.map((_, progress) => progress.matched)
  held.push(@log.last)
  held.sort()
  committed = held[held.size - @majority()]
  if committed > @log.applied and @log.term_at(committed) == @term {
    @apply_through(committed)
    @send_soon()
  }
}
