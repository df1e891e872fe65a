#!/bin/sh
# Long runs of the built program, which exits with 1 if a read or a replay differs from the full log.
set -eu

# A million revisions of a small corpus leave almost nothing to store.
"$PROGRAM" random --edits 1000000 --loss 5 --repeats 5 > out
test "$(grep -c '(99%)' out)" = 3
grep -q '^Labels of nodes 1, 2, 3 as of' out

# A corpus of 100,000 words.
"$PROGRAM" random --edits 200000 --sentences 5000 --words 20 > out
grep -q '^Labels of nodes 1, 2, 3 as of' out

# Newcomers copy a corpus of 3,000 words, while the others clean and leaders change.
"$PROGRAM" random --edits 200000 --sentences 375 --loss 5 --repeats 5 --replacements 20 > out
grep -q '^Members: 20 joined, 20 retired.$' out
grep -Eq '^Labels of nodes [0-9]+, [0-9]+, 23 as of' out

# Reads as of each 100th of 100,000 edits on 1,000 words, before and after cleaning. Of those, a
# cleaned log only answers the last ten.
awk 'BEGIN {
  for (n = 2; n <= 100001; n++) print "set 1", n % 1000, "L" n
  print "settle"
  for (pass = 0; pass < 2; pass++) {
    for (n = 100; n <= 100000; n += 100) print "read 2 1", n % 1000, n
    print "clean"
  }
}' | "$PROGRAM" run > out
test "$(grep -Ec 'as of entry ([0-9]+): L\1$' out)" = 1010
test "$(grep -c 'cleaning may have discarded' out)" = 990

# A newcomer that has applied nothing is elected, and another copies 200,000 labels from it.
{
  awk 'BEGIN { for (n = 0; n < 200000; n++) print "set", int(n / 20) + 2, n % 20, "NOUN" }'
  echo 'set 1 1 A; set 1 1 B; settle; clean; set 1 1 C; join 4; offline 4; offline 3; join 5
    offline 1; offline 2; offline 5; wait 10; online 5; wait 200; online 2; online 4
    set 1 1 D; settle; read 4 1 1' | tr ';' '\n'
} | "$PROGRAM" run --segment-size 1 --seed 1 > out
grep -q '^node 4 reads 1 1 as of entry 200008: D$' out
