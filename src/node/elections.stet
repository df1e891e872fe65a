// How nodes choose a leader.
part of node

const min_election_ticks = 30
const outdated_ticks = 15  // Long enough to hear from a leader, and too short for others to stand.

// The timeouts are spread over at least a tick for each member, so that few stand at once.
fn Node.max_election_ticks(self) -> Int {
  min_election_ticks + max(min_election_ticks, @voters.size)
}

fn Node.postpone_election(edit self) {
  @ticks_to_election = @rng.between(min_election_ticks, @max_election_ticks())
}

fn Node.take_part_in(edit self, term: Int, asker: Int?) {
  proved require term >= @terms.current or (asker is none and term >= @terms.binding)

  if term > @terms.current { @step_down() }
  @terms.take_part_in(term, asker)
}

fn Node.step_down(edit self) {
  @role = :follower
  @held = none
}

// Whether the log has this node's own retirement, which isn't known to be committed.
fn Node.is_retiring(self) -> Bool { @voters.retired.has(@id) and not @members.retired.has(@id) }

// A retiring node has no vote of its own, but its log may be the only one that can win.
fn Node.may_stand(self) -> Bool { @voters.has(@id) or @is_retiring() }

fn Node.stand_for_election(edit self) -> List<Message> {
  claim assumes_nothing(old self, self)
  claim every message in result { @vouches_for(message) }

  @take_part_in(@terms.next(), asker: none)
  @terms.vote_for(@id)
  @role = :candidate(Set())
  @postpone_election()
  @count_vote(@id)
  @ask_for_votes()
}

// A candidate keeps asking those who haven't voted for it, in case a message was lost.
fn Node.ask_for_votes(self) -> List<Message> {
  :polling(backers) | :candidate(backers) = @role else return []
  request = Request {
    last: @log.position(@log.last),
    is_retiring: @is_retiring(),
    retired: @members.retired,
  }

  @others().filter(member => not backers.has(member)).map(member => {
    if @role is :polling(_) {
      Message { from: @id, to: member, term: @terms.next(), body: :poll(request) }
    } else {
      @message(member, :ask_for_vote(request))
    }
  })
}

fn Node.is_ahead_of(self, last: Position) -> Bool {
  own = @log.position(@log.last)
  (last.term, last.number) < (own.term, own.number)
}

// A gap counts as if its entries were there. The winner has every committed number, so it also has
// the entries that explain its gaps.
fn Node.grant_vote(edit self, candidate: Int, last: Position) -> Bool {
  if @is_ahead_of(last) or not @terms.may_vote_for(candidate) { return false }
  @terms.vote_for(candidate)
  @postpone_election()
  true
}

fn Node.count_vote(edit self, voter: Int) {
  claim assumes_nothing(old self, self)

  :candidate(backers) = edit @role else return
  if @voters.has(voter) { backers.add(voter) }
  if 2 * backers.size <= @voters.size { return }

  // A doubtful copy is exact from the previous join on, for as long as anyone has that to copy.
  if @has_doubtful_copy() { @log.raise_horizon(@joining.unlabeled.previous) }
  @role = :leader(Map())
  @role.track(@id, @members, @voters, @log.last)
  _ = @propose(:begin_term)
}

// Outsiders
//
// No leader writes to a node that was retired, or whose join was lost, so it may never find out. It
// stands for election again and again, in ever later terms.

// Retirements are committed in one order, so the larger set has all of the smaller.
fn Node.hear_of(edit self, retired: Frozen<Set<Int>>) {
  if retired.size > @heard_retired.size { @heard_retired = retired }
}

fn Node.knows_retired(self, id: Int) -> Bool { @members.retired.has(id) or @heard_retired.has(id) }

// A leader that was cut off may take the present members for outsiders, and so may its followers.
// They'd never hear that it was replaced, so it only counts while it's in touch with a majority.
fn Node.has_lost_leader(self) -> Bool { @leaderless_ticks > @max_election_ticks() }

fn Node.leads_majority(self) -> Bool {
  :leader(followers) = @role else return false
  own = if @voters.has(@id) { 1 } else { 0 }
  others = followers.count((id, progress) => @voters.has(id) and progress.is_in_touch())
  2 * (own + others) > @voters.size
}

// A vote for a retiring node could count, so whoever it asks is lost to the present leader. It only
// stands once a majority has said that there's none. The same goes for a node that retired
// candidates drew into its term, as it would pass that on.
fn Node.must_poll(self) -> Bool {
  @is_retiring()
    or (@terms.binding < @terms.current
      and @terms.are_void_after(@terms.binding, id => @knows_retired(id)))
}

fn Node.poll(edit self) -> List<Message> {
  @role = :polling(if @voters.has(@id) { Set.of([@id]) } else { Set() })
  @postpone_election()
  @ask_for_votes()
}

fn Node.has_won_poll(self) -> Bool {
  @role is :polling(backers) and 2 * backers.size > @voters.size
}

// A candidate that may be an outsider only gets a hearing if it could be needed, and could win.
fn Node.ignores(self, message: Message) -> Bool {
  is_retired = @knows_retired(message.from)
  is_voter = @voters.has(message.from)
  match message.body {
    :poll(request) => is_retired or not @could_back(request)
    :would_vote => not is_voter
    :ask_for_vote(request) =>
      is_retired or ((request.is_retiring or not is_voter) and not @could_back(request))
    :outdated =>
      is_retired or not is_voter or message.term <= @terms.current or not @awaits(message.from)
    :vote | :append(_) | :accepted(_, _) | :refused(_) => false
  }
}

fn Node.could_back(self, request: Request) -> Bool {
  @has_lost_leader() and not @is_ahead_of(request.last)
}

// Whether this is from a leader whose term the node has only left because of retired candidates, as
// a lagging node may. It can still follow that leader: those candidates lacked their own committed
// retirements, so no vote for them can ever have counted.
fn Node.was_misled_past(self, message: Message) -> Bool {
  claim if result and message.term < @terms.current {
    message.body is :append(sent) and any candidate, term in @terms.asked_in {
      term == @terms.current and sent.retired.has(candidate)
    }
  }

  :append(append) = message.body else return false
  @terms.are_void_after(message.term, id => append.retired.has(id))
}

// A node whose term is behind normally learns of this one when it's asked for its vote. It's only
// told here if it wouldn't be asked, or wouldn't listen.
fn Node.tell_term(self, to: Int) -> Message? {
  will_ask = @voters.has(@id) and @voters.has(to) and not @must_poll()
  if will_ask or not @has_lost_leader() { return none }
  @message(to, :outdated)
}

// Whether this node is still after a voter's answer. A new leader first gives it time to follow.
fn Node.awaits(self, voter: Int) -> Bool {
  match @role {
    :follower => false
    :polling(_) | :candidate(_) => true
    :leader(followers) => not followers[voter].is_in_touch()
  }
}

// The term may be a retired node's, or a working leader's. So this node keeps its own for now, and
// only stands in a later one if no leader turns up.
fn Node.note_outdated(edit self, term: Int) {
  if @is_leader() or not @terms.has_heard_of_later() { @ticks_to_election = outdated_ticks }
  @terms.hear_of(term)
  if @is_leader() { @step_down() }
}
