// What nodes send each other.
import ./joining { Guidance }
import ./log { Position, Stretch }

pub data Message { from: Int, to: Int, term: Int, body: Body }

pub type Body =
  | poll(Request)  // Asks whether the receiver would vote, if the sender began this term.
  | would_vote
  | ask_for_vote(Request)
  | vote
  | append(Append)
  | accepted(through: Int, applied: Int)
  | refused(last: Position)  // The last position that the two logs could share.
  | outdated                 // Only tells the receiver of a later term.

pub data Request { last: Position, is_retiring: Bool, retired: Frozen<Set<Int>> }

pub data Append {
  stretch: Stretch,
  applied: Int,
  all_applied: Int,
  leaderless_ticks: Int,      // How long the sender has been out of touch with a majority.
  retired: Frozen<Set<Int>>,  // The nodes whose retirements are committed.
  guidance: Guidance,         // For a newcomer's copy.
}

// The nodes whose retirements the sender knows to be committed, if it says.
pub fn Body.retired(self) -> read Frozen<Set<Int>>? {
  match self {
    :append(append) => append.retired
    :poll(request) | :ask_for_vote(request) => request.retired
    :would_vote | :vote | :accepted(_, _) | :refused(_) | :outdated => none
  }
}

// How much a message says that a member has applied.
pub spec fn Message.credit(self, member: Int) -> Int {
  match @body {
    :append(append) => append.all_applied
    :accepted(_, applied) => if member == @from { applied } else { 0 }
    :poll(_) | :would_vote | :ask_for_vote(_) | :vote | :refused(_) | :outdated => 0
  }
}
