// The term that a node is in, and how it came to be there.
//
// In plain Raft, a node takes on any later term that it sees, and never follows an earlier leader
// again. But a retired node may stand for election again and again, in ever later terms. A lagging
// member that doesn't know better would be drawn after it, and then depose a working leader. So a
// node tells apart three ways of meeting a term:
//
// - It's *bound* by a term in which it has stood, followed a leader, or been asked for its vote by
//   a candidate that's retiring. That's for good, as in Raft.
// - It's *asked* into a term by any other candidate, and may vote there. If that candidate turns
//   out to be retired, the term was void. The candidate lacked its own committed retirement, so no
//   vote for it can ever have counted.
// - It only *hears* of a term in a message that says that its own is outdated. That commits it to
//   nothing, but if it stands, it does so in a later term still.

pub type Terms {
  // These are on disk.
  pub readonly current: Int = 0,                 // The latest that it's bound by or was asked into.
  pub readonly voted_for: Int? = none,           // In the current term.
  pub readonly binding: Int = 0,                 // The latest that it's bound by.
  pub readonly asked_in: Map<Int, Int> = Map(),  // The latest that each candidate asked it into.

  heard: Int = 0,  // The latest that it has heard of, since it restarted or a leader wrote to it.
}
  claim @binding == @current or any _, term in @asked_in { term == @current }

pub fn Terms.new() -> Terms { Terms {} }

pub fn Terms.after_restart(take self) -> Terms { Terms { ..self, heard: 0 } }

// The term in which the node would stand.
pub fn Terms.next(self) -> Int { max(@current, @heard) + 1 }

// The term binds the node, unless a candidate asked it in. The current term never falls, even if
// the node goes back to an earlier leader, so that it can't vote there twice.
pub fn Terms.take_part_in(edit self, term: Int, asker: Int?) {
  proved require term >= @current or (asker is none and term >= @binding)

  if asker is some(candidate) { @asked_in[candidate] = term } else { @binding = term }
  if term <= @current { return }
  @current = term
  @voted_for = none
}

// Whether each later term that the node has taken part in was void.
pub fn Terms.are_void_after(self, term: Int, is_retired: fn(Int) -> Bool) -> Bool {
  term >= @binding and @asked_in.all((candidate, asked) => asked <= term or is_retired(candidate))
}

pub fn Terms.may_vote_for(self, candidate: Int) -> Bool {
  @voted_for is none or @voted_for == candidate
}

pub fn Terms.vote_for(edit self, candidate: Int) {
  proved require @may_vote_for(candidate)

  @voted_for = candidate
}

pub fn Terms.hear_of(edit self, term: Int) { @heard = max(@heard, term) }

pub fn Terms.has_heard_of_later(self) -> Bool { @heard > @current }

pub fn Terms.forget_heard(edit self) { @heard = 0 }
