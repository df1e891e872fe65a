// The rules that each node follows. Elections and replication are Raft's, over logs with gaps. A
// node uses no ports: it's given ticks and messages, and returns the messages to send.
import random
import ./cleaning { Pass, suits_after_accepting, suits_after_applying }
import ./joining { Guide, Joining, Source }
import ./labels { Labels, replay }
import ./log { Log, Position, Stretch }
import ./log_entries { Change, Entry, Word, between, between_join, label_after, must_stay }
import ./members { Members }
import ./messages { Append, Body, Message, Request }
import ./obsolete { same_after_appending }
import ./ranges { Percent, Positive }
import ./schedule { Schedule }
import ./terms { Terms }

part node/election_rules, node/elections, node/following, node/leading

const heartbeat_ticks = 5

pub data Config {
  founders: Positive,  // How many members there are at the start. They're numbered from 1.
  segment_size: Positive,
  batch_size: Positive,
  sparse_percent: Percent = 50,
  cleans_itself: Bool = false,  // Otherwise a node only cleans when it's told to.
}

pub type Reading =
  | served(label: Text?, as_of: Int)  // The label is exact as of that entry.
  | partway(until: Int)  // The node serves nothing before it reaches that entry.
  | unjoined  // A newcomer applies nothing before its join, so its labels would look empty.
  | unapplied(as_of: Int)
  | cleaned_away(as_of: Int)  // What's left of the log doesn't determine the label.

type Role =
  | follower
  | polling(backers: Set<Int>)
  | candidate(backers: Set<Int>)
  | leader(followers: Map<Int, Progress>)

pub type Node {
  pub readonly id: Int,
  pub readonly config: Config,
  rng: random.Rng,

  // These are on disk, and are written before any message that depends on them is sent. Terms and
  // Joining each have one field that isn't, which their `after_restart` clears.
  pub readonly terms: Terms = Terms.new(),
  pub readonly log: Log,
  pub readonly joining: Joining = Joining.new(),

  // A power cut loses these.
  labels: Labels = Labels.new(),
  pub readonly members: Members,  // Going by the applied entries. These hold back deletions.
  pub readonly voters: Members,  // Going by the whole log. Majorities are of these.
  heard_retired: Frozen<Set<Int>> = Frozen.of(Set()),  // Others tell of these before the log does.
  role: Role = :follower,
  held: Change? = none,  // A change of members that this leader has taken, but not yet written.
  ticks_to_election: Int = 0,
  leaderless_ticks: Int = 0,  // Since it last knew of a leader that had a majority.
  // Every member is known to have applied this much and have it on disk, or to have joined since.
  pub readonly all_applied: Int = 0,
  pass: Pass? = none,
  schedule: Schedule = Schedule.new(),
  rewrites: Int = 0,  // How many segments it has rewritten.

  // Every entry that the node has applied, including those that it has since discarded.
  uncleaned: ProofOnly<List<Entry>> = proof_only([]),
}
  // The labels in memory, and a replay of the cleaned log, are what all of those entries give.
  claim every word: Word { @labels.get(word) == label_after(@uncleaned, word) }
  claim every word: Word {
    label_after(@log.applied_entries(), word) == label_after(@uncleaned, word)
  }
  claim every method { (old @uncleaned).is_prefix_of(@uncleaned) }
  // Only a pass removes applied entries, and it stays safe whatever happens between its writes.
  claim every method { keeps_applied(old @log, @log, @all_applied) }
  claim if @pass is some(pass) { pass.suits(@log) and pass.all_applied <= @all_applied }
  claim @all_applied >= 0
  // A node votes once in a term, even across a restart. Standing for election uses that vote.
  claim every method {
    @terms.current > old @terms.current
      or (@terms.current == old @terms.current
        and (old @terms.voted_for is none or @terms.voted_for == old @terms.voted_for))
  }
  claim @role is :follower | :polling(_) or @terms.voted_for == @id
  claim every method { @id == old @id and @config == old @config }
  claim @members.founders == @config.founders and @voters.founders == @config.founders
  // A leader overlooks no member, and a member stays one until its retirement has been applied.
  claim every id: Int {
    if @members.retired.has(id) { has_retired(@log, id) }
  }
  claim every method {
    every id: Int {
      if has_retired(old @log, id) { has_retired(@log, id) }
    }
  }
  claim if @role is :leader(followers) {
    every member: Int {
      if @members.has(member) { member == @id or followers.has(member) }
    }
  }

// An applied entry is never taken back or changed, and a gap is never filled. An entry only goes if
// the horizon covers all that had been applied, and a deletion only if it's at most `all_applied`.
// A join or a retirement never goes.
spec fn keeps_applied(was: Log, now: Log, all_applied: Int) -> Bool {
  was.applied <= now.applied
    and was.horizon <= now.horizon
    and (every entry in now.stored() { entry.number > was.applied or was.stored().has(entry) })
    and every entry in was.stored() {
      if entry.number <= was.applied and not now.stored().has(entry) {
        was.applied <= now.horizon and not must_stay(entry, all_applied)
      }
    }
}

// Whether a log has applied this node's retirement.
pub spec fn has_retired(log: Log, id: Int) -> Bool {
  any entry in log.stored() {
    entry.number <= log.applied and entry.change is :retire(named) and named == id
  }
}

// The most that a node believes a member to have applied. That's never less than `all_applied`.
pub spec fn Node.credit(self, member: Int) -> Int {
  own = if member == @id { @log.applied } else { 0 }
  reported = if @role is :leader(followers) and followers.get(member) is some(progress) {
    progress.applied
  } else {
    0
  }

  max(@all_applied, max(own, reported))
}

// Whether all that a node has learned of the founders is how much it has applied itself, and who
// has been retired.
pub spec fn assumes_nothing(was: Node, now: Node) -> Bool {
  every member in 1..=now.config.founders {
    now.credit(member) <= was.credit(member)
      or (member == now.id and now.credit(member) == now.log.applied)
      or has_retired(now.log, member)
  }
}

// Whether a message says no more of any founder than this node believes.
pub spec fn Node.vouches_for(self, message: Message) -> Bool {
  every member in 1..=@config.founders { message.credit(member) <= @credit(member) }
}

// Whether a message that replicates the log leaves out nothing that this node has in its range.
spec fn Node.sends_faithfully(self, message: Message) -> Bool {
  if message.body is :append(Append { stretch, applied, .. }) {
    stretch.entries == between(@log.stored(), stretch.after.number, stretch.through)
      and stretch.horizon == @log.horizon
      and applied == @log.applied
  }
}

// Node 1 stands at its first tick, so that a new cluster's leader is predictable.
pub fn Node.new(id: Int, config: Config, rng: random.Rng) -> Node {
  claim result.id == id and result.config == config
  claim every member: Int { result.credit(member) == 0 }

  members = Members(config.founders)
  var node = Node { id, config, rng, log: Log.new(config.segment_size), members, voters: members }
  if id != 1 { node.postpone_election() }
  node
}

// Starts again from what's on disk.
pub fn Node.restart(edit self) {
  claim assumes_nothing(old self, self)

  applied = @log.entries(0, @log.applied)
  members = Members(@config.founders).after(applied)
  self = Node {
    id: @id,
    config: @config,
    rng: @rng,
    terms: @terms.after_restart(),
    log: @log,
    joining: @joining.after_restart(),
    labels: replay(applied),
    members,
    voters: voters_of(@log, members),
    uncleaned: @uncleaned,
  }

  @log.remove_leftovers()
  @postpone_election()
}

pub fn Node.is_leader(self) -> Bool { @role is :leader(_) }

// Returns where the edit went in the log, or none if this node isn't the leader. The edit is
// confirmed once a node has applied that position.
pub fn Node.propose(edit self, take change: Change) -> Position? {
  require not change.changes_members()
  claim assumes_nothing(old self, self)

  @write_held_change()  // It was submitted first.
  if not @is_leader() { return none }
  @write(change)
  @log.position(@log.last)
}

// Returns whether this node is the leader, and has taken the join or the retirement. Members change
// one at a time, so that any majority before a change overlaps any majority after it.
pub fn Node.propose_member_change(edit self, take change: Change) -> Bool {
  require change.changes_members()

  if not @is_leader() or @is_changing_members() or @members.objection(change) is not none {
    return false
  }

  @held = change
  true
}

pub fn Node.is_changing_members(self) -> Bool {
  @held is not none or @voters.changed_at > @log.applied
}

pub fn Node.read(self, word: Word) -> Reading {
  claim (result is :partway(_)) == (@log.applied < @log.horizon)
  claim (result is :served(_, _)) == (@log.horizon <= @log.applied and @members.has_joined(@id))
  claim if result is :served(label, as_of) {
    as_of == @log.applied and label == label_after(@uncleaned, word)
  }

  if @log.is_partway() { return :partway(@log.horizon) }
  if not @members.has_joined(@id) { return :unjoined }
  :served(@labels.get(word), @log.applied)
}

pub fn Node.read_as_of(self, word: Word, as_of: Int) -> Reading {
  claim (result == :unapplied(as_of)) == (@log.applied < as_of)
  claim (result == :partway(@log.horizon)) == (as_of <= @log.applied < @log.horizon)
  claim if @log.horizon <= as_of <= @log.applied { result is :served(_, _) }
  claim if result is :served(label, number) {
    number == as_of and label == label_after(between(@log.stored(), 0, as_of), word)
  }

  if as_of > @log.applied { return :unapplied(as_of) }
  if @log.is_partway() { return :partway(@log.horizon) }
  if not @log.determines_label(word, as_of) { return :cleaned_away(as_of) }
  :served(
    if @log.last_edit(word, as_of)?.change is some(:set(_, label)) { label } else { none },
    as_of,
  )
}

// Every label, in the order of the corpus. This is a read too, so it's none while partway.
pub fn Node.read_all(self) -> List<(Word, Text)>? {
  claim (result is none) == (@log.applied < @log.horizon)
  claim if result is some(served) {
    every word: Word, label: Text {
      served.has((word, label)) == (label_after(@uncleaned, word) == label)
    }
  }

  if @log.is_partway() { none } else { @labels.list() }
}

pub fn Node.tick(edit self) -> List<Message> {
  claim every message in result { @sends_faithfully(message) }
  claim assumes_nothing(old self, self)
  claim every message in result { @vouches_for(message) }

  // A node that has its own retirement only starts a term once a majority has said to.
  claim if @terms.current > old @terms.current and (old self).is_retiring() and old @held is none {
    old @role is :polling(backers) and 2 * backers.size > old @voters.size
  }

  @schedule.tick()
  if @is_cleaning_due() { @start_cleaning() }
  @continue_cleaning()

  @write_held_change()
  @leaderless_ticks = if @leads_majority() { 0 } else { @leaderless_ticks + 1 }
  if @is_leader() { @replicate() } else { @campaign() }
}

// Returns the reply, if there is one.
pub fn Node.receive(edit self, message: Message) -> Message? {
  // Until it's retired, another founder is only credited with what the message says of it.
  claim every member in 1..=@config.founders {
    @credit(member) <= max((old self).credit(member), message.credit(member))
      or (member == @id and @credit(member) == @log.applied)
      or has_retired(@log, member)
  }

  claim if result is some(reply) { @vouches_for(reply) }

  claim if result is some(reply) and reply.body == :vote {
    reply.term == @terms.current and @terms.voted_for == reply.to
  }

  // Neither a poll nor news of a term commits a node to anything.
  claim if message.body is :poll(_) | :would_vote | :outdated {
    @terms.current == old @terms.current
      and @terms.binding == old @terms.binding
      and @terms.voted_for == old @terms.voted_for
  }

  // A late vote or acceptance can't count toward a later term's majority.
  claim if (old self).is_late(message) {
    identical(self, Node { ..old self, heard_retired: @heard_retired })
      and if result is some(reply) { reply.body == :outdated }
  }

  if message.body.retired() is some(retired) { @note_retired(retired) }
  from = message.from
  match @reception(message) {
    :ignore => return none
    :say_outdated => return Message { from: @id, to: from, term: @terms.current, body: :outdated }
    :heed => {}
    :take_part(asker) => @take_part_in(message.term, asker)
  }

  match message.body {
    :poll(_) => return @reply(message, :would_vote)
    :would_vote => if edit @role is :polling(backers) { backers.add(from) }
    :ask_for_vote(request) => if @grant_vote(from, request) { return @reply(message, :vote) }
    :vote => @count_vote(from)
    :append(append) => {
      answer = @follow(append)
      return @reply(message, answer)
    }
    :accepted(through, applied) => @note_accepted(from, through, applied)
    :refused(last) => @note_refused(from, last)
    :outdated => @note_outdated(message.term)
  }

  none
}

// A reply is in the term of the message that it answers, which needn't be this node's.
fn Node.reply(self, message: Message, take body: Body) -> Message {
  Message { from: @id, to: message.from, term: message.term, body }
}

fn voters_of(log: Log, members: Members) -> Members {
  members.after(log.entries(log.applied, log.last))
}

fn Node.apply_through(edit self, committed: Int) {
  // A leader has no way around the rule for committing.
  proved require if committed > @log.applied and @role is :leader(followers) {
    @log.term_at(committed) == @terms.current and @is_on_majority(committed, followers)
  }

  spec added = between((old @log).stored(), old @log.applied, committed)
  claim @log.applied == max(old @log.applied, committed) and @uncleaned == old @uncleaned + added
  claim assumes_nothing(old self, self)
  claim if old @role is :follower { @role is :follower }

  if committed <= @log.applied { return }
  @joining.prepare_to_apply(edit @log)
  changed_at = @members.changed_at
  for at, entry in @log.entries(@log.applied, committed) {
    invariant every word: Word {
      @labels.get(word) == label_after(@uncleaned + added[..at], word)
    }

    invariant @members.founders == @config.founders
    invariant @members.changed_at > changed_at or identical(@members, old @members)
    invariant every id: Int {
      if @members.retired.has(id) {
        (old @members).retired.has(id) or any each in added { each.change == :retire(id) }
      }
    }

    @labels.apply(entry.change)
    @members.apply(entry)
  }

  proof between_join(@log.stored(), 0, @log.applied, committed)
  prove every word: Word {
    label_after(@log.applied_entries() + added, word) == label_after(@uncleaned + added, word)
  } by {
    same_after_appending(@log.applied_entries(), @uncleaned, added, word)
  }

  @log.mark_applied(committed)
  @uncleaned = proof_only(@uncleaned + added)
  proof if @pass is some(pass) { suits_after_applying(pass, old @log, @log) }

  if @members.changed_at == changed_at { return }
  if not @members.has(@id) { @role = :follower }
  @role.track(@id, @members, @voters, @log.last)
}

// Cleaning

pub fn Node.is_cleaning(self) -> Bool { @pass is not none }

pub fn Node.start_cleaning(edit self) {
  @pass = Pass(edit @log, @all_applied, @config.sparse_percent)
  @schedule.note_start(@log, @all_applied)
}

pub spec fn Node.writes_left(self) -> Int {
  if @pass is some(pass) { pass.writes_left(@log) } else { 0 }
}

// Makes the pass's next write, if there is a pass.
pub fn Node.continue_cleaning(edit self) {
  claim if (old self).is_cleaning() { 0 <= @writes_left() < (old self).writes_left() }

  if @log.draft is not none { @rewrites += 1 }
  if edit @pass is some(pass) and not pass.step(edit @log) {
    @pass = none
    @schedule.note_end(@log)
  }
}

fn Node.is_cleaning_due(self) -> Bool {
  @config.cleans_itself and not @is_cleaning() and @schedule.is_due(@log, @all_applied)
}
