#!/bin/sh
# Long runs of the built program, which exits with 1 if a read or a replay differs from the full log.
set -eu

# A million revisions of a small corpus leave almost nothing to store.
"$PROGRAM" random --edits 1000000 --loss 5 --repeats 5 > out
test "$(grep -c '(99%)' out)" = 3
grep -q '^Labels of nodes 1, 2, 3 as of' out

# A corpus of 100,000 words.
"$PROGRAM" random --edits 200000 --sentences 5000 --words 20 > out
grep -q '^Labels of nodes 1, 2, 3 as of' out

# Newcomers copy a corpus of 3,000 words, while the others clean and leaders change.
"$PROGRAM" random --edits 200000 --sentences 375 --loss 5 --repeats 5 --replacements 20 > out
grep -q '^Members: 20 joined, 20 retired.$' out
grep -Eq '^Labels of nodes [0-9]+, [0-9]+, 23 as of' out
