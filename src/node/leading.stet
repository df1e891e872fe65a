// How a leader writes entries, sends them to its followers, and commits them.
part of node

// A follower that's been silent for longer is out of touch. It's only sent one entry at a time,
// until it answers.
const max_silent_ticks = 30

// What a leader knows of a follower.
data Progress {
  sent_after: Int,   // Where the next stretch begins.
  matched: Int = 0,  // The follower's log agrees with the leader's up to here.
  applied: Int,      // This starts at its join, as it holds back nothing earlier.
  guide: Guide,
  ticks_to_send: Int = 0,
  silent_ticks: Int = 0,
}

fn Node.write(edit self, take change: Change) {
  claim assumes_nothing(old self, self)

  if change.changes_members() {
    @voters.apply(Entry { number: @log.last + 1, change })
    @role.track(@id, @members, @voters, @log.last)
  }

  @log.append(@terms.current, change)
  @send_soon()
  @commit()
}

// Until this leader has committed an entry, an earlier one's change could still come back, and the
// two sets of members might have no majority in common.
fn Node.write_held_change(edit self) {
  claim assumes_nothing(old self, self)

  change = (copy @held) else return
  if @log.term_at(@log.applied) != @terms.current { return }
  @held = none
  @write(change)
}

// A leader keeps track of a node from when its join is written until its retirement is committed.
fn Role.track(edit self, own_id: Int, members: Members, voters: Members, last: Int) {
  proved require members.founders == voters.founders
  claim if old self is :leader(before) {
    self is :leader(followers)
      and (every id: Int {
        if members.has(id) { id == own_id or followers.has(id) }
      })
      and every id in 1..=members.founders {
        if followers.get(id) is some(progress) {
          progress.applied == 0 or before.get(id)?.applied == progress.applied
        }
      }
  } else {
    identical(self, old self)
  }

  :leader(followers) = edit self else return
  followers.retain((id, _) => members.has(id) or voters.has(id))
  ids = members.list() + voters.list()
  for at, id in ids {
    invariant every done in ids[..at] { done == own_id or followers.has(done) }

    if id == own_id or followers.has(id) { continue }
    joined = members.joined_at(id) else voters.joined_at(id) else panic("one of them listed it")
    followers[id] = Progress { sent_after: last, applied: joined, guide: Guide(joined) }
  }
}

fn Node.replicate(edit self) -> List<Message> {
  claim every message in result { @sends_faithfully(message) }
  claim assumes_nothing(old self, self)
  claim every message in result { @vouches_for(message) }

  // The mark only rises as far as every member, newcomers included, is recorded as having got.
  claim @all_applied >= old @all_applied
  claim if @all_applied != old @all_applied and @role is :leader(followers) {
    @all_applied <= @log.applied
      and every _, progress in followers { @all_applied <= progress.applied }
  }

  var messages = List<Message>()
  :leader(followers) = edit @role else return messages
  @all_applied = max(@all_applied, applied_by_all(@log.applied, followers))
  source = Source { term: @terms.current, rewrites: @rewrites }
  first_uncopied = followers.filter_map((_, each) => each.guide.uncopied_join(each.matched)).min()
  for member, edit progress in followers {
    // An earlier leader may have retired this node already, and freed deletions that it lacks.
    if not @voters.has(member) and @log.term_at(@voters.changed_at) != @terms.current { continue }

    progress.silent_ticks += 1
    progress.ticks_to_send -= 1
    if progress.ticks_to_send > 0 { continue }

    progress.ticks_to_send = heartbeat_ticks
    limit = if progress.is_in_touch() { @config.batch_size } else { 1 }
    stretch = @log.stretch(progress.sent_after, limit)
    guidance = progress.guide.guidance(stretch, @log, source, first_uncopied)
    append = Append {
      stretch,
      applied: @log.applied,
      all_applied: @all_applied,
      leaderless_ticks: @leaderless_ticks,
      retired: @members.retired,
      guidance,
    }

    messages.push(Message { from: @id, to: member, term: @terms.current, body: :append(append) })
  }

  messages
}

fn Progress.is_in_touch(self) -> Bool { @silent_ticks <= max_silent_ticks }

fn Node.send_soon(edit self) {
  claim assumes_nothing(old self, self)

  :leader(followers) = edit @role else return
  for _, edit progress in followers { progress.ticks_to_send = 0 }
}

fn Node.note_accepted(edit self, member: Int, through: Int, applied: Int) {
  :leader(followers) = edit @role else return
  edit progress = followers.get(member) else return  // It has been retired since it answered.
  progress.silent_ticks = 0
  progress.applied = max(progress.applied, applied)
  could_commit = through > max(progress.matched, @log.applied)
  progress.matched = max(progress.matched, through)
  if through > progress.sent_after {
    progress.sent_after = through
    if through < @log.last { progress.ticks_to_send = 0 }
  }

  if could_commit { @commit() }
}

// Goes back only past what the two logs can't share. If they still differ, it's refused again.
fn Node.note_refused(edit self, member: Int, last: Position) {
  :leader(followers) = edit @role else return
  edit progress = followers.get(member) else return  // It has been retired since it answered.
  progress.silent_ticks = 0
  progress.sent_after = max(progress.matched, @log.last_within(last).number)
  progress.ticks_to_send = 0
}

// Whether more than half of the members as of this entry have it, by the leader's records.
spec fn Node.is_on_majority(self, number: Int, followers: Map<Int, Progress>) -> Bool {
  ids = if number >= @voters.changed_at { @voters.list() } else { @members.list() }
  2 * ids.count(id => @matched(id, followers) >= number) > ids.size
}

fn Node.matched(self, id: Int, followers: Map<Int, Progress>) -> Int {
  claim if id == @id { result == @log.last } else { followers.get(id)?.matched == result }

  if id == @id { @log.last } else { followers[id].matched }
}

// The last entry that more than half of these members have.
fn Node.last_on_majority(self, members: Members, followers: Map<Int, Progress>) -> Int {
  claim 2 * members.list().count(id => @matched(id, followers) >= result) > members.list().size

  var numbers = members.list().map(id => @matched(id, followers))
  spec unsorted = numbers
  numbers.sort()
  middle = (numbers.size - 1) / 2
  last = numbers[middle]
  prove numbers[middle..].count(number => number >= last) == numbers.size - middle
  prove members.list().count(id => @matched(id, followers) >= last)
    == unsorted.count(number => number >= last)
  last
}

// As in Raft, a majority only commits an entry of the leader's own term, with all that's before it.
fn Node.commit(edit self) {
  claim if @log.applied != old @log.applied {
    @log.term_at(@log.applied) == @terms.current
      and old @role is :leader(followers)
      and (old self).is_on_majority(@log.applied, followers)
  }

  claim assumes_nothing(old self, self)

  :leader(followers) = @role else return
  var committed = @last_on_majority(@voters, followers)
  if committed < @voters.changed_at {
    committed = min(@last_on_majority(@members, followers), @voters.changed_at - 1)
  }

  if committed <= @log.applied or @log.term_at(committed) != @terms.current { return }
  @apply_through(committed)
  @send_soon()
}

// A member that hasn't answered this leader counts as having applied nothing since it joined.
fn applied_by_all(own: Int, followers: Map<Int, Progress>) -> Int {
  claim result <= own and every _, progress in followers { result <= progress.applied }
  claim result == own or any _, progress in followers { result == progress.applied }

  var least = own
  for _, progress in followers { least = min(least, progress.applied) }
  least
}
