// How a follower takes in what its leader sends.
part of node

fn Node.answer(edit self, append: Append) -> Body {
  claim @role is :follower and @all_applied <= max(old @all_applied, append.all_applied)
  claim result is :refused(_) or result == :accepted(append.stretch.through, @log.applied)

  if not @log.has(append.guidance.join) { @copy_as_newcomer(append) }
  @follow(append)
}

fn Node.copy_as_newcomer(edit self, append: Append) {
  claim old @log.applied == 0 and @log.applied == 0 and @all_applied == old @all_applied

  @pass = none
  latest_change = @log.position(@voters.changed_at)
  _ = @joining.accept(append.stretch, append.guidance, edit @log)
  if not @log.has(latest_change) { @voters = voters_of(@log, @members) }
}

fn Node.follow(edit self, append: Append) -> Body {
  claim @role is :follower and @all_applied <= max(old @all_applied, append.all_applied)

  // It applies what the leader has, but only as far as their logs are now known to agree. A
  // newcomer applies nothing until that takes in its join.
  spec known = min(append.applied, append.stretch.through)
  spec agrees = (old @log).term_at(append.stretch.after.number) == append.stretch.after.term
  claim if agrees {
    @log.applied
        == max(old @log.applied, if known >= append.guidance.join.number { known } else { 0 })
      and result == :accepted(append.stretch.through, @log.applied)
  } else {
    identical(@log, old @log) and result == :refused(@log.last_within(append.stretch.after))
  }

  // Where it lacked an entry, it stores the one that was sent, or takes on the leader's horizon.
  spec stretch = append.stretch
  claim if agrees {
    every sent in stretch.entries {
      if (old @log).lacks(stretch, sent.number) { @log.stored().has(sent) }
    }
  }

  claim if agrees and @log.horizon < stretch.horizon {
    every number in stretch.after.number + 1..=stretch.through {
      if (old @log).lacks(stretch, number) { stretch.entries.any(sent => sent.number == number) }
    }
  }

  @role = :follower
  @terms.forget_heard()
  @leaderless_ticks = append.leaderless_ticks
  @postpone_election()
  latest_change = @log.position(@voters.changed_at)
  if not @log.accept(append.stretch) { return :refused(@log.last_within(append.stretch.after)) }
  proof if @pass is some(pass) { suits_after_accepting(pass, old @log, @log) }
  if not @log.has(latest_change) { @voters = voters_of(@log, @members) }
  @voters.apply_all(append.stretch.entries)

  @all_applied = max(@all_applied, append.all_applied)
  committed = min(append.applied, append.stretch.through)
  if committed >= append.guidance.join.number { @apply_through(committed) }
  :accepted(append.stretch.through, @log.applied)
}
