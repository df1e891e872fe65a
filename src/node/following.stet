// How a follower takes in what its leader sends.
part of node

// Returns the answer for the leader.
fn Node.follow(edit self, append: Append) -> Body {
  spec stretch = append.stretch
  spec join = append.guidance.join
  claim @role is :follower and @all_applied <= max(old @all_applied, append.all_applied)

  // It applies what the leader has, but only as far as their logs are now known to agree. A
  // newcomer applies nothing until that takes in its join.
  spec known = min(append.applied, stretch.through)
  claim if @log.has(stretch.after) {
    @log.applied == max(old @log.applied, if known >= join.number { known } else { 0 })
      and result == :accepted(stretch.through, @log.applied)
  } else {
    @log.applied == old @log.applied and result == :refused(@log.last_within(stretch.after))
  }

  // A newcomer that's still copying may start again, or drop labels. Any other node accepts a
  // stretch exactly if it has the start, and otherwise leaves its log alone.
  spec has_join = (old @log).has(join)
  spec agrees = (old @log).term_at(stretch.after.number) == stretch.after.term
  claim has_join or old @log.applied == 0
  claim if has_join {
    if agrees { result is :accepted(_, _) } else { identical(@log, old @log) }
  }

  // Where it lacked an entry, it stores the one that was sent, or takes on the leader's horizon.
  claim if has_join and agrees {
    every sent in stretch.entries {
      if (old @log).lacks(stretch, sent.number) { @log.stored().has(sent) }
    }
  }

  claim if has_join and agrees and @log.horizon < stretch.horizon {
    every number in stretch.after.number + 1..=stretch.through {
      if (old @log).lacks(stretch, number) { stretch.entries.any(sent => sent.number == number) }
    }
  }

  // A newcomer that's still copying takes it on in any case.
  claim has_join or @log.horizon >= stretch.horizon

  @role = :follower
  @terms.forget_heard()
  @leaderless_ticks = append.leaderless_ticks
  @postpone_election()
  if not @store(append) { return :refused(@log.last_within(append.stretch.after)) }

  @all_applied = max(@all_applied, append.all_applied)
  committed = min(append.applied, append.stretch.through)
  if committed >= append.guidance.join.number { @apply_through(committed) }
  :accepted(append.stretch.through, @log.applied)
}

// Offers the stretch to the log, and returns whether it was accepted.
fn Node.store(edit self, append: Append) -> Bool {
  claim result == @log.has(append.stretch.after)

  is_copying = not @log.has(append.guidance.join)
  if is_copying { @pass = none }  // Copying may drop entries from under it.
  latest_change = @log.position(@voters.changed_at)
  is_accepted = if is_copying {
    @joining.accept(append.stretch, append.guidance, edit @log)
  } else {
    @log.accept(append.stretch)
  }

  proof if @pass is some(pass) { suits_after_accepting(pass, old @log, @log) }

  // The voters go by the whole log, which may have lost a change of members, or gained some.
  if not @log.has(latest_change) { @voters = voters_of(@log, @members) }
  if is_accepted { @voters.apply_all(append.stretch.entries) }
  is_accepted
}
