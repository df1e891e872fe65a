# logclean

Simulates replicas of an annotation log that's cleaned without snapshots. The log holds label
changes, deletions and whole-sentence resets, and is replicated to a majority by Raft. Each node
works out for itself which entries no longer matter, and rewrites its sparse segments without
renumbering anything. A follower that has been away catches up from what's left, gaps and all.

## Running it

    stet build
    tmp/main run examples/lagging.txt --segment-size 4 --batch-size 1
    tmp/main random --nodes 5 --edits 100000 --loss 10 --repeats 10 --seed 7

`run` follows a script, from a file or standard input, and examples/lagging.out is what the first
example prints. `random` makes edits and reads while it takes followers offline, isolates leaders
and interrupts cleaning. Both end with the space that each replica saved, and its final labels:

    The full log would have 12 entries, 381 bytes.
    node  state     applied  entries  deletions  bytes  saved
    1     leader         12        4          0    148    233  (61%)
    2     follower       12        4          0    148    233  (61%)
    3     follower       12        4          0    148    233  (61%)
    Labels of nodes 1, 2, 3 as of entry 12:
      sentence 1: 2=NOUN 3=VERB 4=ADV
      sentence 2: 1=PROPN

`run --help` and `random --help` list the options. The exit code is 2 for a bad option or script,
and 1 if a node ever disagrees with the full log, which would be a bug.

| In a script | What it does |
|-|-|
| `set SENTENCE WORD LABEL`, `delete SENTENCE WORD`, `reset SENTENCE` | Submits an edit, and waits until it's committed. Sentences and words are numbers, and a label has no spaces. |
| `read NODE SENTENCE WORD` | Asks one node for a label. |
| `offline NODE` | Cuts a node's power, so it keeps only its disk. Nodes are numbered from 1. |
| `isolate NODE` | Cuts its network, and leaves it running. |
| `online NODE` | Undoes either. |
| `clean [NODE]` | Runs a pass of cleaning on one node, or on each. |
| `interrupt NODE WRITES` | Starts a pass, and restarts the node after that many writes. A segment takes two: a draft, then a swap. |
| `wait TICKS` | Lets time pass. A message takes 1 to 3 ticks. |
| `settle` | Waits until the online nodes have caught up. |
| `show NODE` | Prints a node's segments. |
| `# …` | A comment, on a line of its own. |

## How it works

- **What goes** (src/obsolete.stet). A label goes once a later committed entry touches its word. A
  deletion or a reset goes once every member has applied it, and it's either overridden or hides
  no label that's still stored. Segments are rewritten oldest first (src/cleaning.stet).
- **Gaps** (src/log.stet). A log keeps the number at which each term began, so two logs can be
  compared even inside a gap. It also has a *horizon*: each gap is explained by some entry up to
  there. A follower that's sent a gap saves the sender's horizon, and refuses reads until it has
  applied that far.
- **Nodes** (src/node.stet) only take ticks and messages, and return messages. src/cluster.stet runs
  them on the simulated network, with their disks in memory.

## What's proved

- Replaying entries gives each word the label left by the last entry that touches it.
- Discarding what a pass plans to discard changes no word's label, wherever the pass stops and
  whatever is appended later. The plan never has a deletion or a reset above the number that it's
  told every member has applied.
- A draft has exactly its segment's entries less the planned ones, with their numbers unchanged. A
  swap changes no other segment's entries, and moves the horizon up to what's applied.
- A log never grows past a missing entry without taking on the sender's horizon, and a node refuses
  reads exactly while it has applied less than its horizon.

## What's only tested

That a pass is given all of the applied entries, follows its plan in order and frees any space. So
is all that involves several nodes: elections, keeping confirmed edits, learning what every member
has applied, and that a follower's labels are right once it reaches the horizon. Besides cases
written by hand, 200 random storms of crashes, isolation, lost and repeated messages and interrupted
cleaning are compared with a plain model after every tick.

The simulator also keeps the full log, and checks each read that's served, and each replica's
final labels, against it on every run. A million edits take about 4 seconds on a small corpus, and
about 30 on one of a million words.
