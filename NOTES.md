# Notes

## Rules that must always hold
1. Replaying a cleaned log gives exactly the labels that the full log would give, wherever cleaning was interrupted.
2. A deletion or a reset is kept until every member has applied it, so a label that I removed never comes back. A newcomer holds back those after its join entry. A member holds back its deletions until its retirement is committed, and one that's undecided or lost frees none.
3. A follower serves no reads while it's partway through a stretch with gaps, so I never see labels that the corpus never had.
4. An entry keeps its number and its contents through every rewrite. A join or a retirement is never discarded.
5. Through any changes of members and any faults, an edit that was confirmed is never lost, and members agree on which edit has each number.
6. Once every member is back and connected, they all reach the same labels, and cleaning frees the space of sparse segments. The owner accepts one exception: an undecided join can leave no majority while its newcomer is away, even with every member online.
7. A newcomer serves exactly the full log's labels, even if, while it catches up, it restarts, others clean, or a leader whose log was cleaned differently takes over.
8. A retired node neither deposes a working leader nor keeps the members from electing one, even if it's unaware that it was retired.
9. A read that's served has the full log's label as of the entry that it names. A read changes nothing on any node, lets no time pass, and has nothing stored or kept from cleaning for its sake.
10. Nodes that stay online and connected, and are a majority both with and without any undecided change, elect a leader and commit my edits, whatever came before. An edit still stops waiting after 2,000 ticks, even while a node that it needs is catching up, and may be committed afterward.

## Other rules
- A whole-sentence reset counts as a deletion, and a deletion is kept even if a later entry overrides it.
- A stretch with gaps ends at the sender's *horizon*: the entry that had been applied when its log was last cleaned.
- A newcomer's horizon becomes its join entry if its copy could hold a label whose deletion it was never sent. That's when its leader changed or rewrote a segment while it copied, or it restarted before applying any of it, and a label that it has at its horizon is edited again before the join. A follower that it sends gaps then refuses reads until that entry, even those that name none.
- If such a newcomer is elected before it has applied anything, an earlier one can still copy its log. Its horizon then rises to the previous join at once.
- A read that names no entry is answered as of the last one that the node has applied, which may be an old one if it lags or is cut off. A newcomer refuses it until it has applied its join, unless it refuses as partway. A random run counts both as refused. The report still shows such a newcomer with no labels as of entry 0.
- A node that isn't partway answers for entry 0, and for each entry that it has applied from its horizon on. For an earlier one, it refuses only if a gap lies between that entry and the word's last stored edit before it, and the word may have been edited again by the horizon. A new leader's first entry is known to be no edit, even once it's discarded. Two replicas never give different labels for an entry, but one may refuse where the other answers.
- A leader writes a retirement to its log just as it does a join, without waiting to hear from other members.
- `--nodes` has no limit. Two thousand work, but millions run out of memory.
- The timeouts don't adapt to loss. From about 60% loss, the cluster may not settle, and the run says so.
- On a network that loses nothing, node 1 is normally the first leader.
- Each new leader writes an entry that changes no label, so the first edit is entry 2. Cleaning discards it like any obsolete entry.
- A segment covers a fixed range of numbers, and is only rewritten once the node has applied that whole range. An empty one is removed, and small ones aren't merged.
- Any node refuses reads while it's partway, even a new leader or one that has restarted, and even as of entry 0. If it hasn't applied the entry that's named, it gives that as the reason. The report shows no labels for it.
- A node that restarts forgets what the others have applied, and keeps its deletions until a leader tells it again.
- In a script, nodes only clean when they're told to, unless `--auto-clean` is given. In a random run they clean by themselves, and once more at the end.
- A node that cleans by itself waits longer between passes as its log grows, but gets to every sparse segment even if the edits stop.
- A leader that has lost touch with its majority goes on taking edits. But it and its followers will then vote for a candidate that they don't know to be a member.
- Once a later leader has committed an entry, the simulator no longer treats the earlier one as a leader, even if that one hasn't heard. The report calls every other online node a follower.
- A script's edit that a deposed leader lost is submitted again. A random run doesn't retry, so it may commit fewer edits than it offers.
- A random run has as many rounds as `--faults`, but at most one for each edit. The report only counts the faults that happened: there may be no follower or leader to take away, and a node may not be caught cleaning before another is chosen.
- The simulator stops waiting for an edit after 2,000 ticks, and for the cluster to settle after 2,000 ticks in which the online nodes that aren't retired get no closer to catching up. Elections alone don't count, but copying entries again does, as when a newcomer's first join was lost. It says so and goes on, and the exit code is still 0.
- `join` starts its node even if the change is then refused. A repeated `join` leaves an offline or isolated node as it is.
- A join is answered once it's committed, which may be before the newcomer has caught up. A newcomer applies nothing until it has its own join entry, and knows that it's committed.
- With no leader, a change that the committed changes rule out is refused for that reason, and any other for want of a leader.
- A random run's replacements fall due in the middle of equal shares of the run. The join comes first, and the retired node is switched off afterward. One that's under way when the edits end is finished.
- A script ends with a `settle`, which leaves offline and isolated nodes as they are.
- Space is counted for the entries that a node has applied, against the full log up to the same entry. An entry takes 1 byte for its kind, 8 for each number or length, and its label's bytes. Drafts and the list of terms aren't counted.
