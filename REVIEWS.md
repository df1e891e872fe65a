# Reviews

## 2027-01-08, at 0412a05

One bug, in availability. I found no wrong label, lost edit or panic. In the scripts below, `;`
separates lines, and "the old program" is d2fc5f7, from before reads could name an entry.

### What I tried
- 103,000 random scripts with joins, retirements, outages, loss, repeats and interrupted cleaning.
  Reads as of an entry were compared between replicas and, where every edit was confirmed, with a
  model of my own. Each script ended with every node back, and had to settle on the same labels.
- 47,000 more, in which only the members or a bare majority came back, or retired nodes came back
  to a working leader. No leader was deposed. Those that stalled had an undecided change, and in the
  ones that I followed up (seeds below 40,000) the nodes online were no majority under it.
- 66,000 `random` runs with odd options, which all settled.
- Entries 0, 2^63 - 1, 2^63, `+2` and `002`, the largest sizes, CRLF, a byte order mark and total loss.
- Logs of up to a million entries, 200 elections in one log, and 1,000 replacements.

### Bug: a connected majority, with a leader, never commits again
Run `run --segment-size 1 --seed 3` on:

    set 1 1 A; set 1 1 B; settle; clean; set 1 1 C
    join 4; offline 4; offline 3; join 5
    offline 1; offline 2; offline 5; wait 10
    online 5; wait 200; online 2; online 4
    set 1 1 D; settle; read 4 1 1

**The right answer** is `entry 8: set 1 1 D`, and `node 4 reads 1 1 as of entry 8: D`. Both joins
were confirmed, three of the five members are online, and no message is lost. The spec's log is
replicated to a majority, and brings lagging followers up to date. The old program prints just that.

**The program printed** this, with node 5 as the leader:

    not confirmed, but may still take effect: set 1 1 D
    the cluster didn't settle
    node 4 won't read 1 1: partway through a stretch with gaps, until entry 3

It's the same after `wait 100000`, and recovers once another member is back. The edit goes
unconfirmed with 12 of the seeds from 1 to 20. NOTES.md says that such a leader lets no other
newcomer copy its log, but neither it nor README.md says that commits can stop.

**The stall is slow, too.** Put these 200,000 lines first, and use `--seed 1`:

    awk 'BEGIN { for (i = 0; i < 200000; i++) print "set", int(i/20) + 2, i % 20, "NOUN" }'

That stalls in the same way, and takes 178 s. The old program takes 2.4 s, and node 4 reads `D`.

### Gaps for the owner to decide
1. **Cleaning takes away the labels that the ticket wants to see.** With `--segment-size 2`,
   `set 1 1 DET; set 1 1 PRON; settle; clean; read 1 1 1 2` is refused, one revision back. With
   `--auto-clean`, after 19 edits of a word, entry 17 is answered and 16 isn't. NOTES.md asks about
   this. Refusing is safe, but a disputed label's history can't be counted on.
2. **A read that names no entry doesn't always answer as it did**, which the ticket says must hold.
   NOTES.md asks about this too. Run `run --segment-size 1 --batch-size 1` on:

       set 1 1 A; settle; offline 3; set 1 1 B; set 1 1 C; clean 1; set 1 1 D
       offline 2; join 4; offline 4; online 4; online 2; settle
       offline 1; wait 20; online 1; wait 200; online 3; wait 7; read 3 1 1

   The old program prints `node 3 reads 1 1 as of entry 4: C`, which is right. This one refuses, as
   partway until entry 6.
3. **A read as of an entry can be slower than README.md's 35 ms.** With a million entries stored, one
   below the horizon, of a word with no label, took about 50 ms, and 70 with `--segment-size 1`. So
   checking 10,000 such words would take about ten minutes.
4. **Retired nodes that are left running slow a script down steeply.** `join 4; retire 1; join 5;
   retire 2; …` takes 1 s for 250 replacements, 9 s for 500 and 77 s for 1,000. With an `offline`
   after each retirement, 1,000 take 5 s. Few scripts will have so many.

### What's called proved
Two slips, made in a copy, left the claims of the changed function proved. `Node.read` may refuse
reads as `cleaned_away` though the node isn't partway, and `Cluster.read` may ask about a different
entry from the one that it was given. The program does neither. README.md now calls both only tested.
