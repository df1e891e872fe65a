# Notes

## Rules that must always hold
1. Replaying a cleaned log gives exactly the labels that the full log would give, wherever cleaning was interrupted.
2. A deletion or a reset is kept until every member has applied it, so a label that I removed never comes back. A newcomer holds back those after its join entry. A member holds back its deletions until its retirement is committed, and one that's undecided or lost frees none.
3. A follower serves no reads while it's partway through a stretch with gaps, so I never see labels that the corpus never had.
4. An entry keeps its number and its contents through every rewrite. A join or a retirement is never discarded.
5. Through any changes of members and any faults, an edit that was confirmed is never lost, and members agree on which edit has each number.
6. Once every member is back and connected, they all reach the same labels, and cleaning frees the space of sparse segments. The owner accepts one exception: an undecided join can leave no majority while its newcomer is away, even with every member online.
7. A newcomer serves exactly the full log's labels, even if, while it catches up, it restarts, others clean, or a leader whose log was cleaned differently takes over.
8. A retired node neither deposes a working leader nor keeps the members from electing one, even if it's unaware that it was retired.
9. A read that's served has the full log's label as of the entry that it names. A read changes nothing on any node, lets no time pass, and has nothing stored or kept from cleaning for its sake.
10. Nodes that stay online and connected, and are a majority both with and without any undecided change, elect a leader and commit my edits, whatever came before. An edit still stops waiting after 2,000 ticks, even while a node that it needs is catching up, and may be committed afterward.

## Other rules

### Cleaning
- A deletion that some member hasn't applied is kept even if a later entry overrides it.
- A segment is only rewritten once the node has applied its whole range. An empty one is removed, and small ones aren't merged.
- A node that restarts forgets what the others have applied, and keeps its deletions until a leader tells it again.
- In a script, nodes only clean when they're told to, unless `--auto-clean` is given. In a random run they clean by themselves, and once more at the end. A node that cleans by itself waits longer between passes as its log grows, but gets to every sparse segment even if the edits stop.
- Space is counted for the entries that a node has applied, against the full log up to the same entry. An entry takes 1 byte for its kind, 8 for each number or length, and its label's bytes. Drafts and the list of terms aren't counted.

### Reads
- A node refuses a read for the first of these reasons that fits, and otherwise answers, even if it lags or is cut off. So two nodes never give different labels for an entry, but one may refuse where the other answers. A random run counts every refusal alike.
  1. It hasn't applied the entry that's named.
  2. It's partway. That goes even for a new leader or a node that has restarted, and even as of entry 0. The report shows no labels for it either.
  3. No entry is named, and it's a newcomer that hasn't applied its join.
  4. The entry is before its horizon, a gap lies between that entry and the word's last stored edit before it, and the word may have been edited again by the horizon. That's never so for entry 0. A new leader's first entry is known to be no edit, even once it's discarded.

### Members
- A leader writes a join or a retirement to its log without waiting to hear from other members about it. A join is answered once it's committed, which may be before the newcomer has caught up. A newcomer applies nothing until it has its own join entry, and knows that it's committed.
- `join` starts its node even if the change is then refused. A repeated `join` leaves an offline or isolated node as it is.
- With no leader, a change that the committed changes rule out is refused for that reason, and any other for want of a leader.
- A newcomer's horizon rises if its copy could hold a label whose deletion it was never sent. That's when its leader changed or rewrote a segment while it copied, or it restarted before applying any of it, and a label that it has at its horizon is edited again before the join. The horizon rises to its join entry when it begins to apply. If it's elected first, the horizon rises to the previous join at once, so that an earlier newcomer can still copy its log. A follower that it sends gaps refuses reads until that horizon, even those that name no entry.

### Leaders
- On a network that loses nothing, node 1 is normally the first leader.
- A leader that has lost touch with its majority goes on taking edits. But it and its followers will then vote for a candidate that they don't know to be a member.
- Once a later leader has committed an entry, the simulator no longer treats the earlier one as a leader, even if that one hasn't heard. The report calls every other online node a follower.

### Scripts and random runs
- A script's edit that a deposed leader lost is submitted again. A random run doesn't retry, so it may commit fewer edits than it offers.
- A script ends with a `settle`, which leaves offline and isolated nodes as they are.
- The simulator stops waiting for the cluster to settle after 2,000 ticks in which the online nodes that aren't retired get no closer to catching up. Elections alone don't count, but copying entries again does, as when a newcomer's first join was lost. Whenever it stops waiting, it says so and goes on, and the exit code is still 0.
- A random run has as many rounds as `--faults`, but at most one for each edit. The report only counts the faults that happened: there may be no follower or leader to take away, and a node may not be caught cleaning before another is chosen.
- A random run's replacements fall due in the middle of equal shares of the run. The join comes first, and the retired node is switched off afterward. One that's under way when the edits end is finished.
