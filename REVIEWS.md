# Reviews

## 2027-01-08, at 0412a05

One bug, in availability. I found no wrong label, lost edit or panic. In the scripts below, `;`
separates lines, and "the old program" is d2fc5f7, from before reads could name an entry.

### What I tried
- 103,000 random scripts with joins, retirements, outages, loss, repeats and interrupted cleaning.
  Reads as of an entry were compared between replicas and, where every edit was confirmed, with a
  model of my own. Each script ended with every node back, and had to settle on the same labels.
- 47,000 more, in which only the members or a bare majority came back, or retired nodes came back
  to a working leader. No leader was deposed. Those that stalled had an undecided change, and in the
  ones that I followed up (seeds below 40,000) the nodes online were no majority under it.
- 66,000 `random` runs with odd options, which all settled.
- Entries 0, 2^63 - 1, 2^63, `+2` and `002`, the largest sizes, CRLF, a byte order mark and total loss.
- Logs of up to a million entries, 200 elections in one log, and 1,000 replacements.

### Bug: a connected majority, with a leader, never commits again
Run `run --segment-size 1 --seed 3` on:

    set 1 1 A; set 1 1 B; settle; clean; set 1 1 C
    join 4; offline 4; offline 3; join 5
    offline 1; offline 2; offline 5; wait 10
    online 5; wait 200; online 2; online 4
    set 1 1 D; settle; read 4 1 1

**The right answer** is `entry 8: set 1 1 D`, and `node 4 reads 1 1 as of entry 8: D`. Both joins
were confirmed, three of the five members are online, and no message is lost. The spec's log is
replicated to a majority, and brings lagging followers up to date. The old program prints just that.

**The program printed** this, with node 5 as the leader:

    not confirmed, but may still take effect: set 1 1 D
    the cluster didn't settle
    node 4 won't read 1 1: partway through a stretch with gaps, until entry 3

It's the same after `wait 100000`, and recovers once another member is back. The edit goes
unconfirmed with 12 of the seeds from 1 to 20. NOTES.md says that such a leader lets no other
newcomer copy its log, but neither it nor README.md says that commits can stop.

**The stall is slow, too.** Put these 200,000 lines first, and use `--seed 1`:

    awk 'BEGIN { for (i = 0; i < 200000; i++) print "set", int(i/20) + 2, i % 20, "NOUN" }'

That stalls in the same way, and takes 178 s. The old program takes 2.4 s, and node 4 reads `D`.

### Gaps for the owner to decide
1. **Cleaning takes away the labels that the ticket wants to see.** With `--segment-size 2`,
   `set 1 1 DET; set 1 1 PRON; settle; clean; read 1 1 1 2` is refused, one revision back. With
   `--auto-clean`, after 19 edits of a word, entry 17 is answered and 16 isn't. NOTES.md asks about
   this. Refusing is safe, but a disputed label's history can't be counted on.
2. **A read that names no entry doesn't always answer as it did**, which the ticket says must hold.
   NOTES.md asks about this too. Run `run --segment-size 1 --batch-size 1` on:

       set 1 1 A; settle; offline 3; set 1 1 B; set 1 1 C; clean 1; set 1 1 D
       offline 2; join 4; offline 4; online 4; online 2; settle
       offline 1; wait 20; online 1; wait 200; online 3; wait 7; read 3 1 1

   The old program prints `node 3 reads 1 1 as of entry 4: C`, which is right. This one refuses, as
   partway until entry 6.
3. **A read as of an entry can be slower than README.md's 35 ms.** With a million entries stored, one
   below the horizon, of a word with no label, took about 50 ms, and 70 with `--segment-size 1`. So
   checking 10,000 such words would take about ten minutes.
4. **Retired nodes that are left running slow a script down steeply.** `join 4; retire 1; join 5;
   retire 2; …` takes 1 s for 250 replacements, 9 s for 500 and 77 s for 1,000. With an `offline`
   after each retirement, 1,000 take 5 s. Few scripts will have so many.

### What's called proved
Two slips, made in a copy, left the claims of the changed function proved. `Node.read` may refuse
reads as `cleaned_away` though the node isn't partway, and `Cluster.read` may ask about a different
entry from the one that it was given. The program does neither. README.md now calls both only tested.

## 2027-01-08, second review, at 24a6819

Three bugs, all around changes of members, and none of them the stall above. I found no wrong label,
lost edit or panic. As above, `;` separates a script's lines.

### What I tried
- By hand: leaders that are isolated while the members change, retired nodes that are left running,
  and a join that's lost and submitted again on a long log. These gave the three bugs.
- 70,000 random scripts in which most retired nodes were switched off, and only the members came
  back. No read differed from the full log. Where they settled, the table's entries and bytes agreed
  with `show`, and a further `clean` freed nothing, after `--auto-clean` too. Those that didn't
  settle are gap 1.
- 37,000 more that ended with a bare majority online, and no undecided change. One hit bug 1.
- Labels with control characters and Unicode spaces. A script that's a link, a folder, cut short or
  the program's own output. Closed input, and a full disk for the output.
- `random` with up to 2,000 nodes, 55% loss, batches of a million, and thousands of faults or
  replacements.

### Bug 1: after an isolated leader returns, no leader is ever elected, even with every member back
Run `run` on:

    set 1 1 A; isolate 1; delete 1 1
    join 4; retire 2; offline 2; join 5; retire 3; offline 3; retire 5
    offline 4; offline 5; online 4; online 5; online 1
    set 1 2 B; settle; read 1 1 1

**The right answer** is that `set 1 2 B` is confirmed, and node 1 reads `no label`. The members are
1, 4 and 5, since `retire 5` is undecided. All three are online, and no message is lost. By rule 6 in
NOTES.md, they then all reach the same labels. They do, with `offline 1` in place of `isolate 1`.

**The program printed** this, and its report has three followers and no leader:

    refused, as there's no leader: set 1 2 B
    the cluster didn't settle
    node 1 reads 1 1 as of entry 2: A

The edit is refused with each seed from 1 to 100, even after `wait 100000`. Restarting node 1 ends
the stall. A majority is stuck in the same way with every change confirmed. Here two of the three
members are online, and the last edit is refused with the default seed, and 55 of those 100:

    set 1 1 A; isolate 1; set 1 1 B; join 4; retire 3; settle
    offline 3; offline 2; online 1; set 1 1 C

The old leader can do this even once it's retired. With `--nodes 5`, three of the five members are
online here, and the last edit is refused with the default seed, and 59 of the 100. With `offline 1`
before that edit, it's confirmed with them all.

    set 1 1 A; settle; isolate 1; offline 5; retire 1; join 6; retire 2; offline 2; join 7; settle
    offline 3; offline 4; online 1; online 5; set 1 1 B

### Bug 2: a retired node deposes a working leader
Run `run --batch-size 1 --seed 3` on:

    set 1 1 A; set 1 2 A; set 1 3 A; join 4; isolate 4; retire 3; wait 500
    show 4; online 4; wait 200; set 1 1 B; show 1

**The right answer** is `entry 7: set 1 1 B`, with no election, by rule 8. Node 1 leads, and is in
touch with node 2 throughout. README.md allows that a member which has been cut off can depose a
leader, but node 4 has an empty log, and doesn't by itself: with `offline 3` after `retire 3`, there's
no election with any seed from 1 to 100.

**The program printed** `entry 8: set 1 1 B`, and `show 1` has `7 new leader`. The edit's number
moves with 29 of those seeds. The cluster carries on afterward.

### Bug 3: a join stops waiting while its newcomer is catching up
Run `run --seed 3` on the 20,000 lines that this prints, followed by the script:

    awk 'BEGIN { for (i = 0; i < 20000; i++) print "set", int(i/20), i % 20, "NOUN" }'

    settle; offline 2; offline 3; join 4
    isolate 1; online 2; online 3; join 4; show 4; wait 100; show 4

**The right answer** to the second `join 4` is `entry 20003: join 4`. The first is rightly
unconfirmed, and is lost. README.md says that a join "keeps waiting while a newcomer is catching up",
and node 4 is copying the log at full speed. After a `settle`, the join is committed at that entry.

**The program printed** `not confirmed, but may still take effect: join 4` again, and then
`node 4 has applied 0 of 7904` and `0 of 8304`. That's so with 10 of the seeds from 1 to 20.

### Gaps for the owner to decide
1. **A sole member is stuck if its newcomer goes offline before the join is committed.** Every member
   is then online, but the cluster doesn't settle, as a majority needs the newcomer. That's usual in
   Raft, but rule 6 doesn't make the exception. 2,421 of the 70,000 scripts ended so.
2. **Large random runs take minutes.** NOTES.md says that two thousand nodes work, and
   `random --nodes 2000` does, in 445 s. 500 nodes take 44 s, and 200 take 10.
   `random --edits 200000 --sentences 50000` takes 4 s, but 95 s with `--faults 3000`. These were
   timed while other runs shared the machine.
3. **Many nodes may not settle at less than NOTES.md's 60% loss.** `random --nodes 50 --loss 50
   --seed 4` says that it didn't, with three nodes an entry or two behind. The other seeds from 1 to
   10 settle.
