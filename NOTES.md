# Notes

## Open questions about the spec
- **Is a whole-sentence reset a deletion?** It's taken to be one, since a member that missed it would keep labels that should be gone.
- **May a deletion go early once a later entry has overridden it?** The spec makes no exception, so it's kept. A member that never returns therefore holds every later deletion in every log.
- **Where does a stretch with gaps end?** Not at its last gap, since the entry that replaced a discarded one may come much later. It ends at the sender's *horizon*: the entry that had been applied when the log was last cleaned.
- **How fresh must a read be?** The spec doesn't say. A read names the entry that it's as of, and is exact for that entry, but a node that lags or is cut off may answer as of an old one.
- **Should `--nodes` have a limit?** The spec gives none, so any number is accepted. Two thousand work, but millions run out of memory. A limit would refuse those as a bad option.
- **How bad a network must the cluster cope with?** The timeouts don't adapt to loss. From about 60% loss, leaders can be deposed so often that the cluster doesn't settle, and the run says so. Longer timeouts would help there, but would slow every change of leader.

## Rules that must always hold
1. Replaying a cleaned log gives exactly the labels that the full log would give, wherever cleaning was interrupted.
2. A deletion or a reset is kept until every member has applied it, so a label that I removed never comes back.
3. A follower serves no reads while it's partway through a stretch with gaps, so I never see labels that the corpus never had.
4. An entry keeps its number and its contents through every rewrite.
5. An edit that was confirmed is never lost, and all replicas agree on which edit has each number.
6. Once every member is back and connected, they all reach the same labels, and cleaning frees the space of sparse segments.

## Other rules
- The members are fixed. On a network that loses nothing, node 1 is normally the first leader.
- Each new leader writes an entry that changes no label, so the first edit is entry 2. Cleaning discards it like any obsolete entry.
- A segment covers a fixed range of numbers, and is only rewritten once the node has applied that whole range. An empty one is removed, and small ones aren't merged.
- Any node refuses reads while it's partway, even a new leader or one that has restarted. The report shows no labels for it.
- A node that restarts forgets what the others have applied, and keeps its deletions until a leader tells it again.
- In a script, nodes only clean when they're told to, unless `--auto-clean` is given. In a random run they clean by themselves, and once more at the end.
- A node that cleans by itself waits longer between passes as its log grows, but gets to every sparse segment even if the edits stop.
- Once a later leader has committed an entry, the simulator no longer treats the earlier one as a leader, even if that one hasn't heard. The report calls every other online node a follower.
- A script's edit that a deposed leader lost is submitted again. A random run doesn't retry, so it may commit fewer edits than it offers.
- A random run has as many rounds as `--faults`, but at most one for each edit. The report only counts the faults that happened: there may be no follower or leader to take away, and a node may not be caught cleaning before another is chosen.
- The simulator stops waiting for an edit after 2,000 ticks, and for the cluster to settle after 2,000 ticks in which the online nodes get no closer to catching up. Elections alone don't count. It says so and goes on, and the exit code is still 0.
- A script ends with a `settle`, which leaves offline and isolated nodes as they are.
- Space is counted for the entries that a node has applied, against the full log up to the same entry. An entry takes 1 byte for its kind, 8 for each number or length, and its label's bytes. Drafts and the list of terms aren't counted.
