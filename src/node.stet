// The rules that each node follows. Elections and replication are Raft's, over logs with gaps. A
// node uses no ports: it's given ticks and messages, and returns the messages to send.
import random
import ./cleaning { Pass, suits_after_accepting, suits_after_applying }
import ./joining { Joining, Unlabeled }
import ./labels { Labels, replay }
import ./log { Log, Position, Stretch }
import ./log_entries { Change, Entry, Word, between, between_join, label_after, must_stay }
import ./members { Members }
import ./obsolete { same_after_appending }
import ./ranges { Percent, Positive }

const heartbeat_ticks = 5
const min_election_ticks = 30
const outdated_ticks = 15  // Long enough to hear from a leader, and too short for others to stand.

// A follower that's been silent for longer is out of touch. It's only sent one entry at a time,
// until it answers.
const max_silent_ticks = 30

pub data Config {
  founders: Positive,  // How many members there are at the start. They're numbered from 1.
  segment_size: Positive,
  batch_size: Positive,
  sparse_percent: Percent = 50,
  cleans_itself: Bool = false,  // Otherwise a node only cleans when it's told to.
}

pub data Message { from: Int, to: Int, term: Int, body: Body }

pub type Body =
  | poll(Request)  // Asks whether the receiver would vote, if the sender began this term.
  | would_vote
  | ask_for_vote(Request)
  | vote
  | append(Append)
  | accepted(through: Int, applied: Int)
  | refused(last: Position)  // The last position that the two logs could share.
  | outdated                 // Only tells the receiver of a later term.

pub data Request { last: Position, is_retiring: Bool, retired: Frozen<Set<Int>> }

pub data Append {
  stretch: Stretch,
  applied: Int,
  all_applied: Int,
  leaderless_ticks: Int,      // How long the sender has been out of touch with a majority.
  retired: Frozen<Set<Int>>,  // The nodes whose retirements are committed.
  joined: Position,           // The receiver's join entry, or the start of the log for a founder.
  unlabeled: Unlabeled,       // The words in the stretch that have no label as of that entry.
  rewrites: Int,              // This changes whenever the leader rewrites a segment.
}

// How much a message says that a member has applied.
pub spec fn Message.credit(self, member: Int) -> Int {
  match @body {
    :append(append) => append.all_applied
    :accepted(_, applied) => if member == @from { applied } else { 0 }
    :poll(_) | :would_vote | :ask_for_vote(_) | :vote | :refused(_) | :outdated => 0
  }
}

pub type Reading =
  | served(label: Text?, as_of: Int)  // The label is exact as of that entry.
  | partway(until: Int)  // The node serves nothing before it reaches that entry.
  | unjoined  // A newcomer applies nothing before its join, so its labels would look empty.
  | unapplied(as_of: Int)
  | cleaned_away(as_of: Int)  // What's left of the log doesn't determine the label.

// What a leader knows of a follower.
data Progress {
  sent_after: Int,   // Where the next stretch begins.
  matched: Int = 0,  // The follower's log agrees with the leader's up to here.
  joined: Int,
  applied: Int,                  // This starts at its join, as it holds back nothing earlier.
  unlabeled: Unlabeled? = none,  // As of its join. This is only kept while it's copying.
  ticks_to_send: Int = 0,
  silent_ticks: Int = 0,
}

// One leader's log, between one rewrite and the next.
data Source { term: Int, rewrites: Int }

type Role =
  | follower
  | polling(backers: Set<Int>)
  | candidate(backers: Set<Int>)
  | leader(followers: Map<Int, Progress>)

pub type Node {
  pub readonly id: Int,
  pub readonly config: Config,
  rng: random.Rng,

  // These are on disk, and are written before any message that depends on them is sent.
  pub readonly term: Int = 0,
  voted_for: Int? = none,
  // The latest term in which each candidate that wasn't retiring asked for a vote, and the latest
  // that the node has taken part in for any other reason.
  asked_in: Map<Int, Int> = Map(),
  binding_term: Int = 0,
  pub readonly log: Log,
  pub readonly joining: Joining = Joining.new(),

  // A power cut loses these.
  labels: Labels = Labels.new(),
  pub readonly members: Members,  // Going by the applied entries. These hold back deletions.
  pub readonly voters: Members,  // Going by the whole log. Majorities are of these.
  heard_retired: Frozen<Set<Int>> = Frozen.of(Set()),  // Others tell of these before the log does.
  role: Role = :follower,
  held: Change? = none,  // A change of members that this leader has taken, but not yet written.
  ticks_to_election: Int = 0,
  heard_term: Int = 0,  // The latest that it has been told of, but hasn't had to take part in.
  leaderless_ticks: Int = 0,  // Since it last knew of a leader that had a majority.
  // Every member is known to have applied this much and have it on disk, or to have joined since.
  pub readonly all_applied: Int = 0,
  pass: Pass? = none,
  progress_at_last_pass: Int = 0,
  entries_at_last_pass: Int = 0,
  ticks_since_last_pass: Int = 0,
  rewrites: Int = 0,
  copied_from: Source? = none,  // Where a newcomer's copy came from, if that was all one source.

  // Every entry that the node has applied, including those that it has since discarded.
  uncleaned: ProofOnly<List<Entry>> = proof_only([]),
}
  // The labels in memory, and a replay of the cleaned log, are what all of those entries give.
  claim every word: Word { @labels.get(word) == label_after(@uncleaned, word) }
  claim every word: Word {
    label_after(@log.applied_entries(), word) == label_after(@uncleaned, word)
  }
  claim every method { (old @uncleaned).is_prefix_of(@uncleaned) }
  // Only a pass removes applied entries, and it stays safe whatever happens between its writes.
  claim every method { keeps_applied(old @log, @log, @all_applied) }
  claim if @pass is some(pass) { pass.suits(@log) and pass.all_applied <= @all_applied }
  claim @all_applied >= 0
  // A node votes once in a term, even across a restart. Standing for election uses that vote.
  claim every method {
    @term > old @term
      or (@term == old @term and (old @voted_for is none or @voted_for == old @voted_for))
  }
  claim @role is :follower | :polling(_) or @voted_for == @id
  claim @binding_term == @term or any _, term in @asked_in { term == @term }
  claim every method { @id == old @id and @config == old @config }
  claim @members.founders == @config.founders and @voters.founders == @config.founders
  // A leader overlooks no member, and a member stays one until its retirement has been applied.
  claim every id: Int {
    if @members.retired.has(id) { has_retired(@log, id) }
  }
  claim every method {
    every id: Int {
      if has_retired(old @log, id) { has_retired(@log, id) }
    }
  }
  claim if @role is :leader(followers) {
    every member: Int {
      if @members.has(member) { member == @id or followers.has(member) }
    }
  }

// An applied entry is never taken back or changed, and a gap is never filled. An entry only goes if
// the horizon covers all that had been applied, and a deletion only if it's at most `all_applied`.
// A join or a retirement never goes.
spec fn keeps_applied(was: Log, now: Log, all_applied: Int) -> Bool {
  was.applied <= now.applied
    and was.horizon <= now.horizon
    and (every entry in now.stored() { entry.number > was.applied or was.stored().has(entry) })
    and every entry in was.stored() {
      if entry.number <= was.applied and not now.stored().has(entry) {
        was.applied <= now.horizon and not must_stay(entry, all_applied)
      }
    }
}

// Whether a log has applied this node's retirement.
pub spec fn has_retired(log: Log, id: Int) -> Bool {
  any entry in log.stored() {
    entry.number <= log.applied and entry.change is :retire(named) and named == id
  }
}

// The most that a node believes a member to have applied. That's never less than `all_applied`.
pub spec fn Node.credit(self, member: Int) -> Int {
  own = if member == @id { @log.applied } else { 0 }
  reported = if @role is :leader(followers) and followers.get(member) is some(progress) {
    progress.applied
  } else {
    0
  }

  max(@all_applied, max(own, reported))
}

// Whether all that a node has learned of the founders is how much it has applied itself, and who
// has been retired.
pub spec fn assumes_nothing(was: Node, now: Node) -> Bool {
  every member in 1..=now.config.founders {
    now.credit(member) <= was.credit(member)
      or (member == now.id and now.credit(member) == now.log.applied)
      or has_retired(now.log, member)
  }
}

// Whether a message says no more of any founder than this node believes.
pub spec fn Node.vouches_for(self, message: Message) -> Bool {
  every member in 1..=@config.founders { message.credit(member) <= @credit(member) }
}

// Whether a message that replicates the log leaves out nothing that this node has in its range.
spec fn Node.sends_faithfully(self, message: Message) -> Bool {
  if message.body is :append(Append { stretch, applied, .. }) {
    stretch.entries == between(@log.stored(), stretch.after.number, stretch.through)
      and stretch.horizon == @log.horizon
      and applied == @log.applied
  }
}

// Node 1 stands at its first tick, so that a new cluster's leader is predictable.
pub fn Node.new(id: Int, config: Config, rng: random.Rng) -> Node {
  claim result.id == id and result.config == config
  claim every member: Int { result.credit(member) == 0 }

  members = Members(config.founders)
  var node = Node { id, config, rng, log: Log.new(config.segment_size), members, voters: members }
  if id != 1 { node.postpone_election() }
  node
}

// Starts again from what's on disk.
pub fn Node.restart(edit self) {
  claim assumes_nothing(old self, self)

  applied = @log.entries(0, @log.applied)
  members = Members(@config.founders).after(applied)
  self = Node {
    id: @id,
    config: @config,
    rng: @rng,
    term: @term,
    voted_for: @voted_for,
    asked_in: @asked_in,
    binding_term: @binding_term,
    log: @log,
    joining: @joining,
    labels: replay(applied),
    members,
    voters: voters_of(@log, members),
    uncleaned: @uncleaned,
  }

  @log.remove_leftovers()
  @postpone_election()
}

pub fn Node.is_leader(self) -> Bool { @role is :leader(_) }

// Returns where the edit went in the log, or none if this node isn't the leader. The edit is
// confirmed once a node has applied that position.
pub fn Node.propose(edit self, take change: Change) -> Position? {
  require not change.changes_members()
  claim assumes_nothing(old self, self)

  @write_held_change()  // It was submitted first.
  if not @is_leader() { return none }
  @write(change)
  @log.position(@log.last)
}

// Returns whether this node is the leader, and has taken the join or the retirement. Members change
// one at a time, so that any majority before a change overlaps any majority after it.
pub fn Node.propose_member_change(edit self, take change: Change) -> Bool {
  require change.changes_members()

  if not @is_leader() or @is_changing_members() or @members.objection(change) is not none {
    return false
  }

  @held = change
  true
}

pub fn Node.is_changing_members(self) -> Bool {
  @held is not none or @voters.changed_at > @log.applied
}

pub fn Node.read(self, word: Word) -> Reading {
  claim (result is :partway(_)) == (@log.applied < @log.horizon)
  claim (result is :served(_, _)) == (@log.horizon <= @log.applied and @members.has_joined(@id))
  claim if result is :served(label, as_of) {
    as_of == @log.applied and label == label_after(@uncleaned, word)
  }

  if @log.is_partway() { return :partway(@log.horizon) }
  if not @members.has_joined(@id) { return :unjoined }
  :served(@labels.get(word), @log.applied)
}

pub fn Node.read_as_of(self, word: Word, as_of: Int) -> Reading {
  claim (result == :unapplied(as_of)) == (@log.applied < as_of)
  claim (result == :partway(@log.horizon)) == (as_of <= @log.applied < @log.horizon)
  claim if @log.horizon <= as_of <= @log.applied { result is :served(_, _) }
  claim if result is :served(label, number) {
    number == as_of and label == label_after(between(@log.stored(), 0, as_of), word)
  }

  if as_of > @log.applied { return :unapplied(as_of) }
  if @log.is_partway() { return :partway(@log.horizon) }
  if not @log.determines_label(word, as_of) { return :cleaned_away(as_of) }
  :served(
    if @log.last_edit(word, as_of)?.change is some(:set(_, label)) { label } else { none },
    as_of,
  )
}

// Every label, in the order of the corpus. This is a read too, so it's none while partway.
pub fn Node.read_all(self) -> List<(Word, Text)>? {
  claim (result is none) == (@log.applied < @log.horizon)
  claim if result is some(served) {
    every word: Word, label: Text {
      served.has((word, label)) == (label_after(@uncleaned, word) == label)
    }
  }

  if @log.is_partway() { none } else { @labels.list() }
}

pub fn Node.tick(edit self) -> List<Message> {
  claim every message in result { @sends_faithfully(message) }
  claim assumes_nothing(old self, self)
  claim every message in result { @vouches_for(message) }

  // A node that has its own retirement only starts a term once a majority has said to.
  claim if @term > old @term and (old self).is_retiring() and old @held is none {
    old @role is :polling(backers) and 2 * backers.size > old @voters.size
  }

  @ticks_since_last_pass += 1
  if @is_cleaning_due() { @start_cleaning() }
  @continue_cleaning()

  @write_held_change()
  @leaderless_ticks = if @leads_majority() { 0 } else { @leaderless_ticks + 1 }
  if @is_leader() { return @replicate() }
  if not @may_stand() { return [] }
  @ticks_to_election -= 1
  if @has_won_poll() { return @stand_for_election() }
  if @ticks_to_election <= 0 {
    return if @must_poll() { @poll() } else { @stand_for_election() }
  }

  if @ticks_to_election % heartbeat_ticks == 0 { @ask_for_votes() } else { [] }
}

// Returns the reply, if there is one.
pub fn Node.receive(edit self, message: Message) -> Message? {
  // Until it's retired, another founder is only credited with what the message says of it.
  claim every member in 1..=@config.founders {
    @credit(member) <= max((old self).credit(member), message.credit(member))
      or (member == @id and @credit(member) == @log.applied)
      or has_retired(@log, member)
  }

  claim if result is some(reply) { @vouches_for(reply) }

  claim if result is some(reply) and reply.body == :vote {
    reply.term == @term and @voted_for == reply.to
  }

  // Neither a poll nor news of a term commits a node to anything.
  claim if message.body is :poll(_) | :would_vote | :outdated {
    @term == old @term and @binding_term == old @binding_term and @voted_for == old @voted_for
  }

  // A late vote or acceptance can't count toward a later term's majority.
  claim if message.term < old @term and not (old self).was_misled_past(message) {
    identical(self, Node { ..old self, heard_retired: @heard_retired })
      and if result is some(reply) { reply.body == :outdated }
  }

  match message.body {
    :append(append) => @hear_of(append.retired)
    :poll(request) | :ask_for_vote(request) => @hear_of(request.retired)
    else => {}
  }

  if @ignores(message) { return none }
  if message.term < @term and not @was_misled_past(message) { return @tell_term(message.from) }
  match message.body {
    :poll(_) | :would_vote | :outdated => {}
    :ask_for_vote(request) if not request.is_retiring => @take_part_in(message.term, message.from)
    else => @take_part_in(message.term, asker: none)
  }

  match message.body {
    :poll(_) => return Message {
      from: @id,
      to: message.from,
      term: message.term,
      body: :would_vote,
    }
    :would_vote => if edit @role is :polling(backers) { backers.add(message.from) }
    :ask_for_vote(request) => if @grant_vote(message.from, request.last) {
      return @message(message.from, :vote)
    }
    :vote => @count_vote(message.from)
    :append(append) => return Message {
      from: @id,
      to: message.from,
      term: message.term,
      body: @answer(append, message.term),
    }
    :accepted(through, applied) => @note_accepted(message.from, through, applied)
    :refused(last) => @note_refused(message.from, last)
    :outdated => @note_outdated(message.term)
  }

  none
}

fn Node.message(self, to: Int, take body: Body) -> Message {
  Message { from: @id, to, term: @term, body }
}

fn Node.others(self) -> List<Int> { @voters.list().filter(voter => voter != @id) }

fn voters_of(log: Log, members: Members) -> Members {
  members.after(log.entries(log.applied, log.last))
}

// Cleaning

pub fn Node.is_cleaning(self) -> Bool { @pass is not none }

pub fn Node.start_cleaning(edit self) {
  @pass = Pass(edit @log, @all_applied, @config.sparse_percent)
  @progress_at_last_pass = @progress()
}

pub spec fn Node.writes_left(self) -> Int {
  if @pass is some(pass) { pass.writes_left(@log) } else { 0 }
}

// Makes the pass's next write, if there is a pass.
pub fn Node.continue_cleaning(edit self) {
  claim if (old self).is_cleaning() { 0 <= @writes_left() < (old self).writes_left() }

  if @log.draft is not none { @rewrites += 1 }
  if edit @pass is some(pass) and not pass.step(edit @log) {
    @pass = none
    @entries_at_last_pass = @log.entry_count()
    @ticks_since_last_pass = 0
  }
}

// Entries become obsolete as this node applies more, and as the slowest member does.
fn Node.progress(self) -> Int { @log.applied + @all_applied }

// A pass reads the whole log, so it waits for progress in proportion to the log's size. A tick
// counts for as much as an entry, since a single reset can make any number of entries obsolete.
fn Node.is_cleaning_due(self) -> Bool {
  progress = @progress() - @progress_at_last_pass
  @config.cleans_itself
    and not @is_cleaning()
    and progress > 0
    and max(progress, @ticks_since_last_pass)
      >= max(@config.segment_size, @entries_at_last_pass / 2)
}

// Elections

// The timeouts are spread over at least a tick for each member, so that few stand at once.
fn Node.max_election_ticks(self) -> Int {
  min_election_ticks + max(min_election_ticks, @voters.size)
}

fn Node.postpone_election(edit self) {
  @ticks_to_election = @rng.between(min_election_ticks, @max_election_ticks())
}

fn Node.take_part_in(edit self, term: Int, asker: Int?) {
  proved require term >= @term or (asker is none and term >= @binding_term)

  if asker is some(candidate) { @asked_in[candidate] = term } else { @binding_term = term }
  if term <= @term { return }
  @term = term
  @voted_for = none
  @role = :follower
  @held = none
}

// Whether the log has this node's own retirement, which isn't known to be committed.
fn Node.is_retiring(self) -> Bool { @voters.retired.has(@id) and not @members.retired.has(@id) }

// A retiring node has no vote of its own, but its log may be the only one that can win.
fn Node.may_stand(self) -> Bool { @voters.has(@id) or @is_retiring() }

fn Node.next_term(self) -> Int { max(@term, @heard_term) + 1 }

fn Node.stand_for_election(edit self) -> List<Message> {
  claim assumes_nothing(old self, self)
  claim every message in result { @vouches_for(message) }

  @take_part_in(@next_term(), asker: none)
  @voted_for = @id
  @role = :candidate(Set())
  @postpone_election()
  @count_vote(@id)
  @ask_for_votes()
}

// A candidate keeps asking those who haven't voted for it, in case a message was lost.
fn Node.ask_for_votes(self) -> List<Message> {
  :polling(backers) | :candidate(backers) = @role else return []
  request = Request {
    last: @log.position(@log.last),
    is_retiring: @is_retiring(),
    retired: @members.retired,
  }

  @others().filter(member => not backers.has(member)).map(member => {
    if @role is :polling(_) {
      Message { from: @id, to: member, term: @next_term(), body: :poll(request) }
    } else {
      @message(member, :ask_for_vote(request))
    }
  })
}

fn Node.is_ahead_of(self, last: Position) -> Bool {
  own = @log.position(@log.last)
  (last.term, last.number) < (own.term, own.number)
}

// A gap counts as if its entries were there. The winner has every committed number, so it also has
// the entries that explain its gaps.
fn Node.grant_vote(edit self, candidate: Int, last: Position) -> Bool {
  if @is_ahead_of(last) { return false }
  if @voted_for is some(chosen) and chosen != candidate { return false }
  @voted_for = candidate
  @postpone_election()
  true
}

fn Node.count_vote(edit self, voter: Int) {
  claim assumes_nothing(old self, self)

  :candidate(backers) = edit @role else return
  if @voters.has(voter) { backers.add(voter) }
  if 2 * backers.size <= @voters.size { return }

  // A doubtful copy is exact from the previous join on, for as long as anyone has that to copy.
  if @has_doubtful_copy() { @log.raise_horizon(@joining.unlabeled.previous) }
  @role = :leader(Map())
  @role.track(@id, @members, @voters, @log.last)
  _ = @propose(:begin_term)
}

// Outsiders
//
// No leader writes to a node that was retired, or whose join was lost, so it may never find out. It
// stands for election again and again, in ever later terms.

// Retirements are committed in one order, so the larger set has all of the smaller.
fn Node.hear_of(edit self, retired: Frozen<Set<Int>>) {
  if retired.size > @heard_retired.size { @heard_retired = retired }
}

fn Node.knows_retired(self, id: Int) -> Bool { @members.retired.has(id) or @heard_retired.has(id) }

// A leader that was cut off may take the present members for outsiders, and so may its followers.
// They'd never hear that it was replaced, so it only counts while it's in touch with a majority.
fn Node.has_lost_leader(self) -> Bool { @leaderless_ticks > @max_election_ticks() }

fn Node.leads_majority(self) -> Bool {
  :leader(followers) = @role else return false
  own = if @voters.has(@id) { 1 } else { 0 }
  others = followers.count((id, progress) => @voters.has(id) and progress.is_in_touch())
  2 * (own + others) > @voters.size
}

// A vote for a retiring node could count, so whoever it asks is lost to the present leader. It only
// stands once a majority has said that there's none. The same goes for a node that retired
// candidates drew into its term, as it would pass that on.
fn Node.must_poll(self) -> Bool {
  @is_retiring()
    or (@binding_term < @term
      and @asked_in.all((candidate, term) => term <= @binding_term or @knows_retired(candidate)))
}

fn Node.poll(edit self) -> List<Message> {
  @role = :polling(if @voters.has(@id) { Set.of([@id]) } else { Set() })
  @postpone_election()
  @ask_for_votes()
}

fn Node.has_won_poll(self) -> Bool {
  @role is :polling(backers) and 2 * backers.size > @voters.size
}

// A candidate that may be an outsider only gets a hearing if it could be needed, and could win.
fn Node.ignores(self, message: Message) -> Bool {
  is_retired = @knows_retired(message.from)
  is_voter = @voters.has(message.from)
  match message.body {
    :poll(request) => is_retired or not @could_back(request)
    :would_vote => not is_voter
    :ask_for_vote(request) =>
      is_retired or ((request.is_retiring or not is_voter) and not @could_back(request))
    :outdated => is_retired or not is_voter or message.term <= @term or not @awaits(message.from)
    :vote | :append(_) | :accepted(_, _) | :refused(_) => false
  }
}

fn Node.could_back(self, request: Request) -> Bool {
  @has_lost_leader() and not @is_ahead_of(request.last)
}

// Whether this is from a leader whose term the node has only left because of retired candidates, as
// a lagging node may. It can still follow that leader: those candidates lacked their own committed
// retirements, so no vote for them can ever have counted.
fn Node.was_misled_past(self, message: Message) -> Bool {
  claim if result and message.term < @term {
    message.body is :append(sent)
      and any candidate, term in @asked_in { term == @term and sent.retired.has(candidate) }
  }

  :append(append) = message.body else return false
  message.term >= @binding_term
    and @asked_in.all((candidate, term) => term <= message.term or append.retired.has(candidate))
}

// A node whose term is behind normally learns of this one when it's asked for its vote. It's only
// told here if it wouldn't be asked, or wouldn't listen.
fn Node.tell_term(self, to: Int) -> Message? {
  will_ask = @voters.has(@id) and @voters.has(to) and not @must_poll()
  if will_ask or not @has_lost_leader() { return none }
  @message(to, :outdated)
}

// Whether this node is still after a voter's answer. A new leader first gives it time to follow.
fn Node.awaits(self, voter: Int) -> Bool {
  match @role {
    :follower => false
    :polling(_) | :candidate(_) => true
    :leader(followers) => not followers[voter].is_in_touch()
  }
}

// The term may be a retired node's, or a working leader's. So this node keeps its own for now, and
// only stands in a later one if no leader turns up.
fn Node.note_outdated(edit self, term: Int) {
  if @is_leader() or @heard_term <= @term { @ticks_to_election = outdated_ticks }
  @heard_term = max(@heard_term, term)
  if not @is_leader() { return }
  @role = :follower
  @held = none
}

// Following

fn Node.answer(edit self, append: Append, term: Int) -> Body {
  claim @role is :follower and @all_applied <= max(old @all_applied, append.all_applied)
  claim result is :refused(_) or result == :accepted(append.stretch.through, @log.applied)

  if not @log.has(append.joined) { @copy_as_newcomer(append, term) }
  @follow(append)
}

// A newcomer is partway from the first, as it may be sent a label that outlasted its deletion.
fn Node.copy_as_newcomer(edit self, append: Append, term: Int) {
  claim old @log.applied == 0 and @log.applied == 0 and @all_applied == old @all_applied

  if @log.applied > 0 { panic("a newcomer applies nothing before it has its join") }
  @pass = none
  latest_change = @log.position(@voters.changed_at)
  @joining.aim_at(append.joined, edit @log)
  @log.raise_horizon(append.stretch.horizon)
  source = Source { term, rewrites: append.rewrites }
  @copied_from = if @log.last == 0 or @copied_from == source { source } else { none }
  if @log.accept(append.stretch) { @joining.note(append.unlabeled, edit @log) }
  if not @log.has(latest_change) { @voters = voters_of(@log, @members) }
}

// A copy that's pieced together from several sources may have a label from one, and a gap for its
// deletion from another. Then it's only exact from the join on, which becomes the horizon once it's
// committed.
fn Node.has_doubtful_copy(self) -> Bool {
  @log.applied == 0 and @copied_from is none and @joining.may_hide_stale_label(@log)
}

fn Node.follow(edit self, append: Append) -> Body {
  claim @role is :follower and @all_applied <= max(old @all_applied, append.all_applied)

  // It applies what the leader has, but only as far as their logs are now known to agree. A
  // newcomer applies nothing until that takes in its join.
  spec known = min(append.applied, append.stretch.through)
  spec agrees = (old @log).term_at(append.stretch.after.number) == append.stretch.after.term
  claim if agrees {
    @log.applied == max(old @log.applied, if known >= append.joined.number { known } else { 0 })
      and result == :accepted(append.stretch.through, @log.applied)
  } else {
    identical(@log, old @log) and result == :refused(@log.last_within(append.stretch.after))
  }

  // Where it lacked an entry, it stores the one that was sent, or takes on the leader's horizon.
  spec stretch = append.stretch
  claim if agrees {
    every sent in stretch.entries {
      if (old @log).lacks(stretch, sent.number) { @log.stored().has(sent) }
    }
  }

  claim if agrees and @log.horizon < stretch.horizon {
    every number in stretch.after.number + 1..=stretch.through {
      if (old @log).lacks(stretch, number) { stretch.entries.any(sent => sent.number == number) }
    }
  }

  @role = :follower
  @heard_term = 0
  @leaderless_ticks = append.leaderless_ticks
  @postpone_election()
  latest_change = @log.position(@voters.changed_at)
  if not @log.accept(append.stretch) { return :refused(@log.last_within(append.stretch.after)) }
  proof if @pass is some(pass) { suits_after_accepting(pass, old @log, @log) }
  if not @log.has(latest_change) { @voters = voters_of(@log, @members) }
  @voters.apply_all(append.stretch.entries)

  @all_applied = max(@all_applied, append.all_applied)
  committed = min(append.applied, append.stretch.through)
  if committed >= append.joined.number { @apply_through(committed) }
  :accepted(append.stretch.through, @log.applied)
}

fn Node.apply_through(edit self, committed: Int) {
  // A leader has no way around the rule for committing.
  proved require if committed > @log.applied and @role is :leader(followers) {
    @log.term_at(committed) == @term and @is_on_majority(committed, followers)
  }

  spec added = between((old @log).stored(), old @log.applied, committed)
  claim @log.applied == max(old @log.applied, committed) and @uncleaned == old @uncleaned + added
  claim assumes_nothing(old self, self)

  if committed <= @log.applied { return }
  if @has_doubtful_copy() { @log.raise_horizon(@joining.entry.number) }
  changed_at = @members.changed_at
  for at, entry in @log.entries(@log.applied, committed) {
    invariant every word: Word {
      @labels.get(word) == label_after(@uncleaned + added[..at], word)
    }

    invariant @members.founders == @config.founders
    invariant @members.changed_at > changed_at or identical(@members, old @members)
    invariant every id: Int {
      if @members.retired.has(id) {
        (old @members).retired.has(id) or any each in added { each.change == :retire(id) }
      }
    }

    @labels.apply(entry.change)
    @members.apply(entry)
  }

  proof between_join(@log.stored(), 0, @log.applied, committed)
  prove every word: Word {
    label_after(@log.applied_entries() + added, word) == label_after(@uncleaned + added, word)
  } by {
    same_after_appending(@log.applied_entries(), @uncleaned, added, word)
  }

  @log.mark_applied(committed)
  @uncleaned = proof_only(@uncleaned + added)
  proof if @pass is some(pass) { suits_after_applying(pass, old @log, @log) }

  if @members.changed_at == changed_at { return }
  if not @members.has(@id) { @role = :follower }
  @role.track(@id, @members, @voters, @log.last)
}

// Leading

fn Node.write(edit self, take change: Change) {
  claim assumes_nothing(old self, self)

  if change.changes_members() {
    @voters.apply(Entry { number: @log.last + 1, change })
    @role.track(@id, @members, @voters, @log.last)
  }

  @log.append(@term, change)
  @send_soon()
  @commit()
}

// Until this leader has committed an entry, an earlier one's change could still come back, and the
// two sets of members might have no majority in common.
fn Node.write_held_change(edit self) {
  claim assumes_nothing(old self, self)

  change = (copy @held) else return
  if @log.term_at(@log.applied) != @term { return }
  @held = none
  @write(change)
}

// A leader keeps track of a node from when its join is written until its retirement is committed.
fn Role.track(edit self, own_id: Int, members: Members, voters: Members, last: Int) {
  proved require members.founders == voters.founders
  claim if old self is :leader(before) {
    self is :leader(followers)
      and (every id: Int {
        if members.has(id) { id == own_id or followers.has(id) }
      })
      and every id in 1..=members.founders {
        if followers.get(id) is some(progress) {
          progress.applied == 0 or before.get(id)?.applied == progress.applied
        }
      }
  } else {
    identical(self, old self)
  }

  :leader(followers) = edit self else return
  followers.retain((id, _) => members.has(id) or voters.has(id))
  ids = members.list() + voters.list()
  for at, id in ids {
    invariant every done in ids[..at] { done == own_id or followers.has(done) }

    if id == own_id or followers.has(id) { continue }
    joined = members.joined_at(id) else voters.joined_at(id) else panic("one of them listed it")
    followers[id] = Progress { sent_after: last, joined, applied: joined }
  }
}

fn Node.replicate(edit self) -> List<Message> {
  claim every message in result { @sends_faithfully(message) }
  claim assumes_nothing(old self, self)
  claim every message in result { @vouches_for(message) }

  // The mark only rises as far as every member, newcomers included, is recorded as having got.
  claim @all_applied >= old @all_applied
  claim if @all_applied != old @all_applied and @role is :leader(followers) {
    @all_applied <= @log.applied
      and every _, progress in followers { @all_applied <= progress.applied }
  }

  var messages = List<Message>()
  :leader(followers) = edit @role else return messages
  @all_applied = max(@all_applied, applied_by_all(@log.applied, followers))
  uncopied_join = first_uncopied_join(followers)
  for member, edit progress in followers {
    // An earlier leader may have retired this node already, and freed deletions that it lacks.
    if not @voters.has(member) and @log.term_at(@voters.changed_at) != @term { continue }

    progress.silent_ticks += 1
    progress.ticks_to_send -= 1
    if progress.ticks_to_send > 0 { continue }

    progress.ticks_to_send = heartbeat_ticks
    limit = if progress.is_in_touch() { @config.batch_size } else { 1 }
    stretch = @log.stretch(progress.sent_after, limit)
    unlabeled = progress.unlabeled_in(stretch, @log, uncopied_join)
    append = Append {
      stretch,
      applied: @log.applied,
      all_applied: @all_applied,
      leaderless_ticks: @leaderless_ticks,
      retired: @members.retired,
      joined: @log.position(progress.joined),
      unlabeled,
      rewrites: @rewrites,
    }

    messages.push(Message { from: @id, to: member, term: @term, body: :append(append) })
  }

  messages
}

fn Progress.is_in_touch(self) -> Bool { @silent_ticks <= max_silent_ticks }

fn Progress.unlabeled_in(edit self, stretch: Stretch, log: Log, uncopied_join: Int?) -> Unlabeled {
  if stretch.after.number >= @joined {
    @unlabeled = none
    return Unlabeled {}
  }

  is_earlier_copying = uncopied_join is some(number) and number < @joined
  words = @unlabeled.take() else Unlabeled.in_log(log, @joined, is_earlier_copying)
  labeled = words.among(stretch.entries)
  @unlabeled = words
  labeled
}

// The first join that its own newcomer isn't known to have.
fn first_uncopied_join(followers: Map<Int, Progress>) -> Int? {
  followers
    .filter_map((_, each) => if each.matched < each.joined { each.joined } else { none })
    .min()
}

fn Node.send_soon(edit self) {
  claim assumes_nothing(old self, self)

  :leader(followers) = edit @role else return
  for _, edit progress in followers { progress.ticks_to_send = 0 }
}

fn Node.note_accepted(edit self, member: Int, through: Int, applied: Int) {
  :leader(followers) = edit @role else return
  edit progress = followers.get(member) else return  // It has been retired since it answered.
  progress.silent_ticks = 0
  progress.applied = max(progress.applied, applied)
  could_commit = through > max(progress.matched, @log.applied)
  progress.matched = max(progress.matched, through)
  if through > progress.sent_after {
    progress.sent_after = through
    if through < @log.last { progress.ticks_to_send = 0 }
  }

  if could_commit { @commit() }
}

// Goes back only past what the two logs can't share. If they still differ, it's refused again.
fn Node.note_refused(edit self, member: Int, last: Position) {
  :leader(followers) = edit @role else return
  edit progress = followers.get(member) else return  // It has been retired since it answered.
  progress.silent_ticks = 0
  progress.sent_after = max(progress.matched, @log.last_within(last).number)
  progress.ticks_to_send = 0
}

// Whether more than half of the members as of this entry have it, by the leader's records.
spec fn Node.is_on_majority(self, number: Int, followers: Map<Int, Progress>) -> Bool {
  ids = if number >= @voters.changed_at { @voters.list() } else { @members.list() }
  2 * ids.count(id => @matched(id, followers) >= number) > ids.size
}

fn Node.matched(self, id: Int, followers: Map<Int, Progress>) -> Int {
  claim if id == @id { result == @log.last } else { followers.get(id)?.matched == result }

  if id == @id { @log.last } else { followers[id].matched }
}

// The last entry that more than half of these members have.
fn Node.last_on_majority(self, members: Members, followers: Map<Int, Progress>) -> Int {
  claim 2 * members.list().count(id => @matched(id, followers) >= result) > members.list().size

  var numbers = members.list().map(id => @matched(id, followers))
  spec unsorted = numbers
  numbers.sort()
  middle = (numbers.size - 1) / 2
  last = numbers[middle]
  prove numbers[middle..].count(number => number >= last) == numbers.size - middle
  prove members.list().count(id => @matched(id, followers) >= last)
    == unsorted.count(number => number >= last)
  last
}

// As in Raft, a majority only commits an entry of the leader's own term, with all that's before it.
fn Node.commit(edit self) {
  claim if @log.applied != old @log.applied {
    @log.term_at(@log.applied) == @term
      and old @role is :leader(followers)
      and (old self).is_on_majority(@log.applied, followers)
  }

  claim assumes_nothing(old self, self)

  :leader(followers) = @role else return
  var committed = @last_on_majority(@voters, followers)
  if committed < @voters.changed_at {
    committed = min(@last_on_majority(@members, followers), @voters.changed_at - 1)
  }

  if committed <= @log.applied or @log.term_at(committed) != @term { return }
  @apply_through(committed)
  @send_soon()
}

// A member that hasn't answered this leader counts as having applied nothing since it joined.
fn applied_by_all(own: Int, followers: Map<Int, Progress>) -> Int {
  claim result <= own and every _, progress in followers { result <= progress.applied }
  claim result == own or any _, progress in followers { result == progress.applied }

  var least = own
  for _, progress in followers { least = min(least, progress.applied) }
  least
}
