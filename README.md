# logclean

Simulates replicas of an annotation log that's cleaned without snapshots. The log holds label
changes, deletions and whole-sentence resets, and is replicated to a majority by Raft. Each node
works out for itself which entries no longer matter, and rewrites its sparse segments without
renumbering anything. A follower that has been away catches up from what's left, gaps and all, and
so does a new member.

## Running it

    stet build
    tmp/main run examples/lagging.txt --segment-size 4 --batch-size 1
    tmp/main random --nodes 5 --edits 100000 --loss 10 --repeats 10 --seed 7
    tmp/main random --replacements 4

`run` follows a script, from a file or standard input, and examples/lagging.out is what the first
example prints. `random` makes edits and reads while it takes followers offline, isolates leaders
and interrupts cleaning. Both end with the space that each replica saved, and its final labels:

    The full log would have 12 entries, 381 bytes.
    node  state     applied  entries  deletions  bytes  saved
    1     leader         12        4          0    148    233  (61%)
    2     follower       12        4          0    148    233  (61%)
    3     follower       12        4          0    148    233  (61%)
    Labels of nodes 1, 2, 3 as of entry 12:
      sentence 1: 2=NOUN 3=VERB 4=ADV
      sentence 2: 1=PROPN

A member that hasn't applied some deletions or resets gets a line after the table, such as
`Node 3 holds back 1,204 deletions.` Retiring it frees them. `--replacements N` has a random run
replace a member N times, skipping any that falls due while another is under way.

`run --help` and `random --help` list the options. The exit code is 2 for a bad option or script,
and 1 if a node ever disagrees with the full log, which would be a bug. It's 101 for a panic or
output that can't be written, and 102 if memory runs out, as it does with millions of nodes.

| In a script | What it does |
|-|-|
| `set SENTENCE WORD LABEL`, `delete SENTENCE WORD`, `reset SENTENCE` | Submits an edit, and waits until it's committed. Sentences and words are numbers, and a label has no spaces. |
| `retire NODE` | Submits a member's retirement, whether it's online or not. It keeps its disk, and can't join again. |
| `join NODE` | Submits a node's join. The number one above the highest so far starts a new node, with an empty disk. |
| `read NODE SENTENCE WORD [ENTRY]` | Asks one node for a label, as of that entry, or else as of the last that the node has applied. |
| `offline NODE` | Cuts a node's power, so it keeps only its disk. Nodes are numbered from 1. |
| `isolate NODE` | Cuts its network, and leaves it running. An offline node stays offline. |
| `online NODE` | Undoes either. |
| `clean [NODE]` | Runs a pass of cleaning on one node, or on each member. |
| `interrupt NODE WRITES` | Starts a pass, and restarts the node after that many writes. A segment takes two: a draft, then a swap. |
| `wait TICKS` | Lets time pass. A message takes 1 to 3 ticks. |
| `settle` | Waits until the online members have caught up. |
| `show NODE` | Prints a node's segments. |
| `# …` | A comment, on a line of its own. |

An edit stops waiting after 2,000 ticks, even while a node that it needs is catching up. The script
then says `not confirmed, but may still take effect`, and the edit may be committed afterward.

A join or a retirement is answered like an edit, but keeps waiting while a newcomer is catching up.
It's refused if an earlier one stays undecided, or if it makes no sense, such as retiring the last
member. A node that isn't a member is left out of the report, and can't be read or cleaned.

A read never waits. A node refuses one if it hasn't applied the entry, or if it's partway through a
stretch with gaps. No history is kept for reads, so it also refuses if cleaning may have discarded
the answer, though a replica that has cleaned less may still have it. A newcomer refuses a read that
names no entry until it has applied its join:

    node 2 reads 1 3 as of entry 7: NOUN
    node 3 won't read 1 3: it hasn't applied entry 7
    node 1 won't read 1 3: cleaning may have discarded its label as of entry 7
    node 4 won't read 1 3: it hasn't applied its join

## How it works

- **What goes** (src/obsolete.stet). A label goes once a later committed entry touches its word. A
  deletion or a reset goes once every member has applied it, and it's either overridden or hides
  no label that's still stored. Segments are rewritten oldest first (src/cleaning.stet).
- **Gaps** (src/log.stet). A log keeps the number at which each term began, so two logs can be
  compared even inside a gap. It also has a *horizon*: each gap is explained by some entry up to
  there. A follower that's sent a gap saves the sender's horizon, and refuses reads until it has
  applied that far.
- **Earlier entries** (`Log.determines_label`). A read as of an entry searches the log backward for the
  word's last edit. From the horizon on, that's exact. Before it, the node answers only if no gap
  could hide a different label.
- **Members** (src/members.stet) change one at a time, by entries that are never discarded. A change
  counts toward majorities as soon as it's in a log, but frees deletions only once it's committed.
  A retired node may go on standing for election, and is ignored. A node that has its own
  retirement, but doesn't know that it's committed, first polls the members, and only stands if a
  majority have no leader. So does a lagging member that retired nodes drew into a later term.
- **Newcomers** (src/joining.stet) copy the log like any follower, but deletions from before their
  join may go meanwhile. So the leader marks each label that it sends whose word ends up with none,
  and the newcomer drops those whose deletions never arrive, before it applies anything. If a
  label may have outlasted its deletion until a later edit, the newcomer's join becomes its horizon.
  While an earlier newcomer is still copying, labels are marked as of the previous join too. So the
  later one can lead, and be copied from, before it knows whether its own join is committed.
- **Nodes** (src/node.stet) only take ticks and messages, and return messages. src/cluster.stet runs
  them on the simulated network, with their disks in memory.

## What's proved

The proofs are about calls that return, so they don't rule out a panic. They take each write to a
disk to be atomic, as it is in the simulator.

- **Cleaning changes no label.** A node's labels, and a replay of the applied entries on its disk,
  are always those given by every entry that it has ever applied, discarded or not. That holds after
  each write of a pass, whatever arrives between writes, and after a restart.
- **Deletions are kept.** A node only discards a deletion or a reset that it has applied if it's at
  or below the node's all-applied mark. That mark is never above what any of the original members
  has really applied, until some node has applied its retirement. That holds through any crashes,
  elections, and lost, late or repeated messages. For a newcomer, it's only proved that a leader
  doesn't raise the mark past its own record of that member.
- **Newcomers.** When a newcomer finishes its copy, it drops the labels of words that a leader said
  had none at its join. The only others that it may drop are those said to be gone by the previous
  join. That it does drop those, that it learns of every such word, and that this is enough, are
  only tested.
- **Reads.** A node serves no read while it's partway, which is while it has applied less than its
  horizon. If a read names no entry, any answer is the label given by all that the node has applied.
  It answers such a read exactly if it isn't partway, and is or was a member by its own records.
  That those records take in a newcomer just when it applies its join is only tested. No read
  changes a node or lets time pass.
- **Reads as of an entry.** A node refuses if it hasn't applied the entry, or is partway. It answers
  for each applied entry from its horizon on, and any answer is what its stored entries up to that
  one give. That this is the full log's label is checked on every read.
- **Horizons.** A node's horizon never falls. Discarding an applied entry raises it to all that's
  applied, and a node that's sent a gap where it lacked an entry takes on the sender's.
- **Entries stay as they are.** A node never changes an applied entry, fills a gap among them or
  lowers how far it has applied. It never discards a join or a retirement that it has applied. A
  pass that finishes has removed all that it planned to.
- **Catching up.** A leader's stretch has every entry that it stores in that range, and its horizon.
  A log accepts a stretch exactly if their terms agree where it begins. It then has just what was
  sent at each number that it lacked, and a stretch with no news changes nothing.
- **Parts of Raft.** A node votes for one candidate in a term, even across a restart. A leader only
  commits up to an entry of its own term that, by its records, a majority of the members as of that
  entry has. From an earlier term's message, a node only learns who is retired. The exception is
  that it may follow an earlier leader, if a retired candidate drew it into its present term.
  Answering a poll changes no node's term or vote.
- **No endless waits.** Each pass of cleaning, each command of a script and each random run comes to
  an end, on any network. That doesn't say how soon, or that the nodes have caught up by then.

## What's checked on every run

- The simulator keeps the full log, copying each entry from the first node to commit it. Each read
  that's served is compared with it, and so are the final labels of each node that isn't partway,
  and a replay of its log. It's proved that a run can't skip those comparisons, and exits with 1 if
  one fails. Recording the full log, and looking up a word in it, are only tested.
- A stretch that would overwrite an applied entry stops the program with a panic. That no leader
  sends one is only tested. The same goes for a join entry that a newcomer lacks after it has begun
  to apply.

## What's only tested

- That Raft's parts add up: there's one leader in a term, no confirmed edit is lost, and replicas
  agree on which edit has each number, through any changes of members.
- That each node's members are those that its log gives, and that they change one at a time.
- That a newcomer has the full log's labels, and holds back the deletions after its join.
- That a retired node neither deposes a working leader nor keeps one from being elected. A member
  that has been cut off can still depose one, and so can a node whose join was lost, through a
  member that lags.
- That a follower which was sent gaps has the full log's labels once it reaches the horizon. The
  proofs stop at the entries that it has applied itself.
- That a node with gaps answers as of an earlier entry only when it has the full log's label, and
  which of the entries before its horizon it answers for.
- That a connected majority elects a leader and confirms edits, that nodes catch up, and that
  `settle`, a join and a retirement wait for them.
- That the all-applied mark rises, that nodes start cleaning by themselves, and that a plan frees the
  space of the sparse segments.
- Scripts, options and the report. That includes putting a read to the node, word and entry that it
  names, and that each fault that a run reports has really happened.

Besides cases written by hand, 200 random storms of crashes, isolation, lost and repeated messages
and interrupted cleaning are compared with a plain model after every tick, and so are 200 more in
which members join and retire. A bare majority has to confirm an edit after each of 1,000 random
pasts with long absences. Reads as of each entry are compared with the model for every run of five
edits on two words, cleaned at any points. A million edits take about 6 seconds on a small corpus,
and about 20 on one of a million words. A read as of an entry has no index, so it takes up to about
35 ms if a million entries are stored.
