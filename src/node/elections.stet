// The steps of an election. election_rules.stet says when a node takes each of them.
part of node

const min_election_ticks = 30
const outdated_ticks = 15  // Long enough to hear from a leader, and too short for others to stand.

// The timeouts are spread over at least a tick for each member, so that few stand at once.
fn Node.max_election_ticks(self) -> Int {
  min_election_ticks + max(min_election_ticks, @voters.size)
}

fn Node.postpone_election(edit self) {
  @ticks_to_election = @rng.between(min_election_ticks, @max_election_ticks())
}

// Seeking election

// A tick of a node that doesn't lead.
fn Node.campaign(edit self) -> List<Message> {
  claim every message in result { message.body is :poll(_) | :ask_for_vote(_) }

  if not @may_stand() { return [] }
  @ticks_to_election -= 1
  match @next_move() {
    :stand => @stand_for_election()
    :poll => @start_poll()
    :ask_again => @canvass()  // A message may have been lost.
    :wait => []
  }
}

fn Node.start_poll(edit self) -> List<Message> {
  @role = :polling(if @voters.has(@id) { Set.of([@id]) } else { Set() })
  @postpone_election()
  @canvass()
}

fn Node.stand_for_election(edit self) -> List<Message> {
  claim assumes_nothing(old self, self)
  claim every message in result { @vouches_for(message) }

  @take_part_in(@terms.next(), asker: none)
  @terms.vote_for(@id)
  @role = :candidate(Set())
  @postpone_election()
  @count_vote(@id)
  @canvass()
}

// Asks for backing, in a poll or an election, from each voter that hasn't given it yet.
fn Node.canvass(self) -> List<Message> {
  match @role {
    :polling(backers) => @polls(backers)
    :candidate(backers) => @vote_requests(backers)
    :follower | :leader(_) => []
  }
}

fn Node.polls(self, backers: Set<Int>) -> List<Message> {
  request = @request()
  @yet_to_back(backers).map(to => {
    Message { from: @id, to, term: @terms.next(), body: :poll(request) }
  })
}

fn Node.vote_requests(self, backers: Set<Int>) -> List<Message> {
  request = @request()
  @yet_to_back(backers).map(to => {
    Message { from: @id, to, term: @terms.current, body: :ask_for_vote(request) }
  })
}

fn Node.yet_to_back(self, backers: Set<Int>) -> List<Int> {
  @voters.list().filter(voter => voter != @id and not backers.has(voter))
}

fn Node.request(self) -> Request {
  Request { last: @log.position(@log.last), is_retiring: @is_retiring(), retired: @members.retired }
}

fn Node.count_vote(edit self, voter: Int) {
  claim assumes_nothing(old self, self)

  :candidate(backers) = edit @role else return
  if @voters.has(voter) { backers.add(voter) }
  count = backers.size
  if not @is_majority(count) { return }

  @joining.prepare_to_lead(edit @log)
  @role = :leader(Map())
  @role.track(@id, @members, @voters, @log.last)
  _ = @propose(:begin_term)
}

// Hearing from others

// Retirements are committed in one order, so the larger set has all of the smaller.
fn Node.note_retired(edit self, retired: Frozen<Set<Int>>) {
  if retired.size > @heard_retired.size { @heard_retired = retired }
}

fn Node.take_part_in(edit self, term: Int, asker: Int?) {
  proved require term >= @terms.current or (asker is none and term >= @terms.binding)

  if term > @terms.current { @step_down() }
  @terms.take_part_in(term, asker)
}

fn Node.grant_vote(edit self, candidate: Int, request: Request) -> Bool {
  if not @may_vote_for(candidate, request) { return false }
  @terms.vote_for(candidate)
  @postpone_election()
  true
}

// The term may be a retired node's, or a working leader's. So this node keeps its own for now, and
// only stands in a later one if no leader turns up.
fn Node.note_outdated(edit self, term: Int) {
  if @is_leader() or not @terms.has_heard_of_later() { @ticks_to_election = outdated_ticks }
  @terms.hear_of(term)
  if @is_leader() { @step_down() }
}

fn Node.step_down(edit self) {
  @role = :follower
  @held = none
}
