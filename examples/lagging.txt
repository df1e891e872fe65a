# Run with --segment-size 4 --batch-size 1.
set 1 1 DET
set 1 2 VERB
set 2 1 PRON
settle

# Node 3 misses a revision, a deletion and a reset.
offline 3
set 1 2 ADJ
delete 1 1
set 2 2 AUX
reset 2
set 1 3 VERB
set 2 1 PROPN
set 1 4 ADV
set 1 2 NOUN
settle

# Node 2 loses power with one segment rewritten, and the next only drafted.
interrupt 2 3
show 2

# The leader keeps the deletion and the reset for node 3.
clean 1
show 1

# Node 3 still has VERB for word 1 2. That was never its label as of these entries, so it won't say.
online 3
wait 12
show 3
read 3 1 2
settle
read 3 1 2

# Now every member has applied the deletions, and they can go too.
clean
show 1
