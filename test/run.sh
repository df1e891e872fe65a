#!/bin/sh
# Runs the built program, $PROGRAM, in an empty folder.
set -eu

printf 'set 1 1 DET\nsettle\noffline 3\ndelete 1 1\nset 1 2 NOUN\nclean 1\nonline 3\n' > script
"$PROGRAM" run script --segment-size 1 > out
printf 'Labels of nodes 1, 2, 3 as of entry 4:\n  sentence 1: 2=NOUN\n' > expected
tail -n 2 out | diff expected -

code=0
printf 'set 1 1 \377\n' | "$PROGRAM" run 2> err || code=$?
test "$code" = 2
grep -q "isn't UTF-8" err
