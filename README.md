# logclean

logclean shows how the replicas of a log can save space without taking snapshots. In the story that
it simulates, linguists keep revising the labels of words in a large corpus. Each edit becomes a
numbered entry in a log, which several nodes replicate by the Raft protocol. Each node works out for
itself which entries no longer matter, and discards them without renumbering the rest. That's called
*cleaning*. A node that has been away catches up from what's left, and so does a new one.

The whole cluster runs inside one command, on a simulated network. You give it edits and faults, and
it reports the space that each node saved and the labels that it ended up with.

## A first run

This script labels two words of sentence 1, and makes three more edits while node 3 is offline. Run
it from the top of the project:

```sh
stet build
tmp/main run --segment-size 2 <<'END'
set 1 1 DET
set 1 2 VERB
settle
offline 3
set 1 2 NOUN
delete 1 1
set 1 3 ADV
clean 1
show 1
online 3
settle
read 3 1 2
clean
END
```

The second command prints this:

```
entry 2: set 1 1 DET
entry 3: set 1 2 VERB
entry 4: set 1 2 NOUN
entry 5: delete 1 1
entry 6: set 1 3 ADV
node 1 cleaned: discarded 3 of 6 entries
node 1 has applied 6 of 6
  3-4: 4 set 1 2 NOUN
  5-6: 5 delete 1 1 | 6 set 1 3 ADV
node 3 reads 1 2 as of entry 6: NOUN
node 1 cleaned: discarded 1 of 3 entries
node 2 cleaned: discarded 4 of 6 entries
node 3 cleaned: discarded 4 of 6 entries
The full log would have 6 entries, 180 bytes.
node  state     applied  entries  deletions  bytes  saved
1     leader          6        2          0     73    107  (59%)
2     follower        6        2          0     73    107  (59%)
3     follower        6        2          0     73    107  (59%)
Labels of nodes 1, 2, 3 as of entry 6:
  sentence 1: 2=NOUN 3=ADV
```

The first edit is entry 2, because each new leader begins with an entry of its own. When node 1
first cleans, it discards that entry and the two labels that are out of date. It keeps the deletion,
or node 3 would never find out about it. Once node 3 has caught up, the deletion can go too.

examples/lagging.txt is a longer script, with comments, and examples/lagging.out is what it prints:

    tmp/main run examples/lagging.txt --segment-size 4 --batch-size 1

## Words used here

- An *edit* sets a word's label, deletes it, or resets a whole sentence. A reset counts as a
  *deletion* too.
- The *members* are the nodes that belong to the cluster. The *founders* were there from the start,
  and a *newcomer* joined later. A member leaves by being *retired*.
- A *term* is the period that begins with an election, and has at most one leader. A node that's
  unsure whether it should stand for election first asks the others, in a *poll*.
- An entry is *committed* once a majority of the members is sure to keep it, and until then it's
  *undecided*. A node *applies* an entry to its labels as soon as it knows that it's committed.
- The *full log* is every committed entry, as if nothing had been cleaned.
- A *segment* holds a fixed range of entry numbers. It's *sparse* once enough of its entries no
  longer matter, which is half unless `--sparse` says otherwise.
- A *pass* of cleaning rewrites the sparse segments. Each entry that it discards leaves a *gap*.
- A *stretch* is the run of entries and gaps that a leader sends a follower in one message.
- A log's *horizon* is the entry that had been applied when the log was last cleaned. The entries
  that made its gaps harmless all come at or before that one. A follower that's sent a gap takes on
  the sender's horizon.
- A node is *partway* while it has applied less than its horizon. Its labels may then be a mixture
  that the corpus never had, so it serves no reads.
- A node's *all-applied mark* is the entry that it knows every member to have applied, not counting
  those that joined later. Deletions after the mark have to be kept.
- A *tick* is the unit of simulated time. A message takes 1 to 3 ticks to arrive.

## Scripts

`run` follows a script from a file or from standard input, with one command on each line.

| Command | What it does |
|-|-|
| `set SENTENCE WORD LABEL`, `delete SENTENCE WORD`, `reset SENTENCE` | Submits an edit, and waits for it to be committed. Sentences and words are numbers, and a label has no spaces. |
| `retire NODE` | Submits a member's retirement, whether it's online or not. It keeps its disk, and can't join again. |
| `join NODE` | Submits a node's join. The number one above the highest so far starts a new node, with an empty disk. |
| `read NODE SENTENCE WORD [ENTRY]` | Asks one node for a label, as of that entry, or else as of the last that the node has applied. |
| `offline NODE` | Cuts a node's power, so it keeps only its disk. Nodes are numbered from 1. |
| `isolate NODE` | Cuts a node's network, and leaves it running. An offline node stays offline. |
| `online NODE` | Undoes either of those. |
| `clean [NODE]` | Runs a pass of cleaning on one node, or on each member. |
| `interrupt NODE WRITES` | Starts a pass, and restarts the node after that many writes. A segment takes two: one to write a draft, and one to swap it in. |
| `wait TICKS` | Lets time pass. |
| `settle` | Waits until the online members have caught up. |
| `show NODE` | Prints a node's segments. |
| `# …` | Is a comment, if it's on a line of its own. |

An edit stops waiting after 2,000 ticks, even while a node that it needs is catching up. If a leader
has taken it, the script says `not confirmed, but may still take effect`, and the edit may be
committed afterward.

A join or a retirement is answered like an edit, but keeps waiting while a newcomer is catching up.
It's refused if an earlier one stays undecided, or if it makes no sense, such as retiring the last
member. A node that isn't a member is left out of the report, and can't be read or cleaned.

A read never waits. A node refuses one if it hasn't applied the entry, or if it's partway. No
history is kept for reads, so it also refuses if cleaning may have discarded the answer, though a
node that has cleaned less may still have it. A newcomer refuses a read that names no entry until it
has applied its join. The answers look like these:

    node 2 reads 1 3 as of entry 7: NOUN
    node 3 won't read 1 3: it hasn't applied entry 7
    node 3 won't read 1 3: partway through a stretch with gaps, until entry 12
    node 1 won't read 1 3: cleaning may have discarded its label as of entry 7
    node 4 won't read 1 3: it hasn't applied its join

If a member hasn't applied some deletions, the report has a line after its table, such as
`Node 3 holds back 1,204 deletions.` Retiring that member frees them.

## Random runs

`random` needs no script. It makes edits and reads while it takes followers offline, isolates
leaders and interrupts cleaning, and it ends with the same report.

    tmp/main random --nodes 5 --edits 100000 --loss 10 --repeats 10 --seed 7
    tmp/main random --replacements 4

`--replacements N` has it replace a member N times, skipping any that falls due while another is
under way. `run --help` and `random --help` list all the options.

## Exit codes and limits

The exit code is 2 for a bad option or script, and 1 if a node ever disagrees with the full log,
which would be a bug. It's 101 for a panic or for output that can't be written, and 102 if memory
runs out.

- A million edits take about 6 seconds on a small corpus, and about 20 on one of a million words.
- A read as of an entry searches the log. With a million entries stored, one as of an entry before
  the horizon took 58 to 72 ms.
- `--nodes` has no limit, but large clusters are slow. `random --nodes 200` already takes 7 seconds,
  two thousand nodes take several minutes, and millions run out of memory.
- The timeouts don't adapt to loss, so a cluster that loses many messages may not settle, and the
  run then says so. That can happen at 50% loss, as in `random --nodes 50 --loss 50 --seed 4`.

## What's proved

The compiler proves these statements for every input. They're about calls that return, so they don't
rule out a panic. They take each write to a disk to be atomic, as it is in the simulator.

**Cleaning**
- Cleaning changes no label. A node's labels are always those given by every entry that it has ever
  applied, discarded or not, and so is a replay of the applied entries on its disk. That holds after
  each write of a pass, whatever arrives between writes, and after a restart.
- A node never changes an applied entry, fills a gap among them or lowers how far it has applied.
- A node never discards a join or a retirement that it has applied.
- A pass that finishes has removed all that it planned to.

**Deletions**
- A node only discards a deletion that it has applied if it's at or below its all-applied mark.
- That mark is never above what a founder has really applied, until some node has applied that
  founder's retirement. That holds through any crashes, elections, and lost, late or repeated
  messages.
- Less is proved for a newcomer: a leader doesn't raise the mark past its own record of that member.

**Catching up**
- A leader's stretch has every entry that the leader stores in that range, and its horizon.
- A log accepts a stretch exactly if their terms agree where it begins. It then has just what was
  sent at each number that it lacked. A stretch with no news changes nothing.
- A node's horizon never falls. Discarding an applied entry raises it to all that's applied, and a
  node that's sent a gap where it lacked an entry takes on the sender's.
- When a newcomer finishes its copy of the log, it drops the labels of the words that a leader said
  had none at its join. The only others that it may drop are those that a leader said were gone by
  the previous join.

**Reads**
- A node serves no read while it's partway.
- No read changes a node or lets time pass.
- A node answers a read that names no entry exactly if it isn't partway, and is or was a member by
  its own records. The answer is the label given by all that it has applied.
- A node refuses a read as of an entry that it hasn't applied. Unless it's partway, it answers for
  each applied entry from its horizon on. Any answer is what its stored entries up to that one give.

**Parts of Raft**
- A node votes for one candidate in a term, even across a restart.
- Answering a poll changes no node's term or vote.
- A leader only commits up to an entry of its own term. By its records, a majority of the members as
  of that entry has it.
- From an earlier term's message, a node only learns who is retired. The one exception is that it
  may follow an earlier leader, if a retired candidate drew it into its present term.

**Waits**
- Each pass of cleaning, each command of a script and each random run comes to an end, on any
  network. That doesn't say how soon, or that the nodes have caught up by then.

## What's checked on every run

- The simulator keeps the full log, by copying each entry from the first node to commit it. It
  compares each read that's served with that. At the end it also compares the labels of each node
  that isn't partway, and a replay of that node's log. It's proved that a run can't skip those
  comparisons, and exits with 1 if one fails.
- The program stops with a panic if a stretch would overwrite an applied entry, or if a newcomer
  lacks its join entry after it has begun to apply. That neither happens is only tested.

## What's only tested

- Raft's parts add up, through any changes of members. There's one leader in a term, no confirmed
  edit is lost, and nodes agree on which edit has each number.
- A connected majority elects a leader and commits edits, and nodes catch up. `settle`, a join and a
  retirement wait for them, and an edit waits for 2,000 ticks.
- Each node's members are those that its log gives, and they change one at a time. A newcomer's own
  records take it in just when it applies its join.
- A retired node neither deposes a working leader nor keeps one from being elected. A member that
  has been cut off can still depose one, and so can a node whose join was lost, through a member
  that lags.
- A follower that was sent gaps has the full log's labels once it reaches its horizon. The proofs
  stop at the entries that it has applied itself.
- A newcomer learns of every label that it has to drop, drops those that were gone by the previous
  join too, and ends up with the full log's labels. It holds back the deletions after its join.
- A node with gaps answers as of an earlier entry only when it has the full log's label. Which of
  the entries before its horizon it answers for is only tested too.
- The all-applied mark rises, nodes start cleaning by themselves, and a pass plans to free the space
  of the sparse segments.
- The simulator records the full log correctly, and looks up the right label in it.
- Scripts, options and the report work as described. That includes putting a read to the node, word
  and entry that it names, and that each fault that a run reports has really happened.

Besides cases written by hand, the tests run 200 random storms of crashes, isolation, lost and
repeated messages and interrupted cleaning, and 200 more in which members join and retire. Each is
compared with a plain model after every tick. A bare majority has to confirm an edit after each of
1,000 random pasts with long absences. Reads as of each entry are compared with the model for every
run of five edits on two words, cleaned at any points.

`stet prove --thorough` checks the proofs, and `stet test --thorough --scripts` runs the tests.

## How it works

- **Cleaning** is planned in src/obsolete.stet. A label goes once a later committed entry touches
  its word. A deletion goes once every member has applied it, and it's either overridden or hides no
  label that's still stored. src/cleaning.stet rewrites the segments, oldest first.
- **A log** (src/log.stet) keeps the number at which each term began, so two logs can be compared
  even inside a gap. A read as of an entry searches it backward for the word's last edit. From the
  horizon on, that's exact. Before it, the node answers only if no gap could hide a different label.
- **Members** (src/members.stet) change one at a time, by entries that are never discarded. A change
  counts toward majorities as soon as it's in a log, but frees deletions only once it's committed.
- **Elections** follow the rules in src/node/election_rules.stet. A retired node may go on standing,
  and is ignored. A node that has its own retirement, but doesn't know that it's committed, first
  polls the members, and only stands if a majority have no leader. So does a lagging member that
  retired nodes drew into a later term (src/terms.stet).
- **Newcomers** (src/joining.stet) copy the log like any follower, but deletions from before their
  join may go meanwhile. So the leader marks each label that it sends whose word ends up with none,
  and the newcomer drops those whose deletions never arrive, before it applies anything.
- **Nodes** (src/node.stet) only take ticks and messages, and return messages. src/cluster.stet runs
  them on the simulated network, with their disks in memory. src/cluster/client.stet submits changes
  and waits for them.

NOTES.md has the rules that must always hold, and the finer points of what the program does.
