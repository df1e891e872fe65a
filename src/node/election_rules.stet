// When a node stands, polls, votes, or ignores a message. These rules only decide, and
// elections.stet carries them out.
//
// They're Raft's, but for *outsiders*. No leader writes to a node that was retired, or whose join
// was lost, so it may never find out, and goes on standing for election. Three things keep it from
// doing harm. It's ignored by a node that has a leader, or knows that it was retired. A term that a
// retired node began is void, as terms.stet explains. And a node that could spread such a term
// first *polls* the voters, which commits nobody to anything.
part of node

// Standing and polling

// A retiring node has no vote of its own, but its log may be the only one that can win.
fn Node.may_stand(self) -> Bool { @voters.has(@id) or @is_retiring() }

type Move = stand | poll | ask_again | wait

// What a node that may stand, and doesn't lead, does in this tick.
fn Node.next_move(self) -> Move {
  if @role is :polling(backers) and @is_majority(backers.size) { return :stand }
  if @ticks_to_election <= 0 {
    return if @must_poll() { :poll } else { :stand }
  }

  if @ticks_to_election % heartbeat_ticks == 0 { :ask_again } else { :wait }
}

// Whoever a retiring node asks for a vote is bound by its term, and so is lost to any present
// leader. A node in a void term would do the same harm, by beginning a real one after it. So these
// only stand once a majority has said that there's no leader.
fn Node.must_poll(self) -> Bool { @is_retiring() or @is_in_void_term() }

// Voting

// A gap counts as if its entries were there. The winner has every committed number, so it also has
// the entries that explain its gaps.
fn Node.may_vote_for(self, candidate: Int, request: Request) -> Bool {
  @terms.may_vote_for(candidate) and not @is_ahead_of(request.last)
}

// One that may be an outsider only gets a hearing if it could be needed, and could win.
fn Node.could_back(self, request: Request) -> Bool {
  @has_lost_leader() and not @is_ahead_of(request.last)
}

// Receiving

type Reception =
  | ignore
  | say_outdated            // It only tells the sender of its own, later term.
  | heed                    // It acts on the message, but stays out of the message's term.
  | take_part(asker: Int?)  // It takes part in the message's term, and then acts on the message.

// The first arm that fits decides.
fn Node.reception(self, message: Message) -> Reception {
  from = message.from
  match message.body {
    // Outsiders, and those that may be.
    :poll(_) | :ask_for_vote(_) | :outdated if @knows_retired(from) => :ignore
    :would_vote | :outdated if not @voters.has(from) => :ignore
    :poll(request) if not @could_back(request) => :ignore
    :ask_for_vote(request)
      if (request.is_retiring or not @voters.has(from)) and not @could_back(request) => :ignore

    // What's no longer of any use.
    :outdated if message.term <= @terms.current or not @awaits(from) => :ignore
    _ if @is_late(message) => if @should_say_outdated(from) { :say_outdated } else { :ignore }

    // The rest, by the three ways of meeting a term.
    :poll(_) | :would_vote | :outdated => :heed
    :ask_for_vote(request) if not request.is_retiring => :take_part(from)
    :ask_for_vote(_) | :vote | :append(_) | :accepted(_, _) | :refused(_) => :take_part(none)
  }
}

// Whether a message is from a term that's over. A leader's isn't, if every term since was void.
fn Node.is_late(self, message: Message) -> Bool {
  claim if result { message.term < @terms.current }
  claim if message.term < @terms.current and not result {
    message.body is :append(sent) and any candidate, term in @terms.asked_in {
      term == @terms.current and sent.retired.has(candidate)
    }
  }

  if message.term >= @terms.current { return false }
  :append(append) = message.body else return true
  not @terms.are_void_after(message.term, id => append.retired.has(id))
}

// A node that's behind normally learns of this one's term from a leader, or when this one asks for
// its vote. It's only told outright if neither is going to happen.
fn Node.should_say_outdated(self, to: Int) -> Bool {
  @has_lost_leader() and not @would_ask_for_vote(to)
}

fn Node.would_ask_for_vote(self, id: Int) -> Bool {
  @voters.has(@id) and @voters.has(id) and not @must_poll()
}

// The facts that those rules go by

fn Node.is_majority(self, count: Int) -> Bool { 2 * count > @voters.size }

// Whether the log has this node's own retirement, which isn't known to be committed.
fn Node.is_retiring(self) -> Bool { @voters.retired.has(@id) and not @members.retired.has(@id) }

fn Node.knows_retired(self, id: Int) -> Bool { @members.retired.has(id) or @heard_retired.has(id) }

fn Node.is_in_void_term(self) -> Bool {
  @terms.binding < @terms.current
    and @terms.are_void_after(@terms.binding, id => @knows_retired(id))
}

fn Node.is_ahead_of(self, last: Position) -> Bool {
  own = @log.position(@log.last)
  (last.term, last.number) < (own.term, own.number)
}

// A leader that was cut off may take the present members for outsiders, and so may its followers.
// They'd never hear that it was replaced, so it only counts while it's in touch with a majority.
fn Node.has_lost_leader(self) -> Bool { @leaderless_ticks > @max_election_ticks() }

fn Node.leads_majority(self) -> Bool {
  :leader(followers) = @role else return false
  own = if @voters.has(@id) { 1 } else { 0 }
  @is_majority(own + followers.count((id, progress) => @voters.has(id) and progress.is_in_touch()))
}

// Whether this node is still after a voter's answer. A new leader first gives it time to follow.
fn Node.awaits(self, voter: Int) -> Bool {
  match @role {
    :follower => false
    :polling(_) | :candidate(_) => true
    :leader(followers) => not followers[voter].is_in_touch()
  }
}
