// Leaders are elected when they're needed, and retired nodes don't get in the way.
import server/scenarios
import ../main { expect_output, transcript, with_tool }

test "hundreds of nodes elect a new leader" with scenarios {
  with_tool(() => {
    expect transcript("run --nodes 700", "set 1 1 X; offline 1; set 1 1 Y")
      == "entry 2: set 1 1 X\nentry 4: set 1 1 Y\n"
  })
}

test "a leader that was isolated votes for a newcomer that it has never heard of" with scenarios {
  expect_output(
    "run",
    script: """
      set 1 1 A; settle; offline 3; isolate 1; wait 200; online 3; delete 1 1; join 4; settle
      retire 3; offline 3; settle; offline 2; wait 200; online 1; set 1 2 B; settle; read 1 1 1
      """,
    output: """
      entry 2: set 1 1 A
      entry 4: delete 1 1
      entry 5: join 4
      entry 6: retire 3
      entry 8: set 1 2 B
      node 1 reads 1 1 as of entry 8: no label
      The full log would have 8 entries, 154 bytes.
      node  state     applied  entries  deletions  bytes  saved
      1     follower        8        8          1    154      0  (0%)
      2     offline         6        6          1    111      0  (0%)
      4     leader          8        8          1    154      0  (0%)
      Labels of nodes 1, 4 as of entry 8:
        sentence 1: 2=B
      Labels of node 2 as of entry 6:
        none
      """,
  )
}

test "an isolated leader votes for an unknown newcomer while a retirement is undecided"
    with scenarios {
  expect_output(
    "run",
    script: """
      set 1 1 A; settle; offline 3; isolate 1; wait 200; online 3; delete 1 1; join 4; settle
      retire 3; offline 3; settle; retire 2; offline 2; wait 200; online 1; set 1 2 B; settle
      read 1 1 1
      """,
    output: """
      entry 2: set 1 1 A
      entry 4: delete 1 1
      entry 5: join 4
      entry 6: retire 3
      not confirmed, but may still take effect: retire 2
      entry 9: set 1 2 B
      node 1 reads 1 1 as of entry 9: no label
      The full log would have 9 entries, 171 bytes.
      node  state     applied  entries  deletions  bytes  saved
      1     follower        9        9          1    171      0  (0%)
      4     leader          9        9          1    171      0  (0%)
      Labels of nodes 1, 4 as of entry 9:
        sentence 1: 2=B
      """,
  )
}

test "a retired leader that's back doesn't keep its follower from voting" with scenarios {
  expect_output(
    "run --nodes 5",
    script: """
      set 1 1 A; settle; offline 5; offline 4; offline 3; isolate 1; wait 200; online 3; online 4
      retire 1; join 6; settle; retire 3; offline 3; join 7; settle; offline 7; set 1 2 A; settle
      offline 2; offline 4; wait 200; online 1; online 5; online 7; set 1 1 B; settle; read 5 1 1
      """,
    output: """
      entry 2: set 1 1 A
      entry 4: retire 1
      entry 5: join 6
      entry 6: retire 3
      entry 7: join 7
      entry 8: set 1 2 A
      entry 10: set 1 1 B
      node 5 reads 1 1 as of entry 10: B
      The full log would have 10 entries, 197 bytes.
      node  state     applied  entries  deletions  bytes  saved
      2     offline         8        8          0    154      0  (0%)
      4     offline         8        8          0    154      0  (0%)
      5     follower       10       10          0    197      0  (0%)
      6     leader         10       10          0    197      0  (0%)
      7     follower       10       10          0    197      0  (0%)
      Labels of nodes 2, 4 as of entry 8:
        sentence 1: 1=A 2=A
      Labels of nodes 5, 6, 7 as of entry 10:
        sentence 1: 1=B 2=A
      """,
  )
}

test "a retired node doesn't depose a leader through a newcomer that was isolated" with scenarios {
  expect_output(
    "run --batch-size 1 --seed 3",
    script: """
      set 1 1 A; set 1 2 A; set 1 3 A; join 4; isolate 4; retire 3; wait 500; online 4; wait 200
      set 1 1 B; show 1
      """,
    output: """
      entry 2: set 1 1 A
      entry 3: set 1 2 A
      entry 4: set 1 3 A
      entry 5: join 4
      entry 6: retire 3
      entry 7: set 1 1 B
      node 1 has applied 7 of 7
        1-16: 1 new leader | 2 set 1 1 A | 3 set 1 2 A | 4 set 1 3 A | 5 join 4 | 6 retire 3 | 7 set 1 1 B
      The full log would have 7 entries, 179 bytes.
      node  state     applied  entries  deletions  bytes  saved
      1     leader          7        7          0    179      0  (0%)
      2     follower        7        7          0    179      0  (0%)
      4     follower        7        7          0    179      0  (0%)
      Labels of nodes 1, 2, 4 as of entry 7:
        sentence 1: 1=B 2=A 3=A
      """,
  )
}

// A random search found this. Node 5 has missed the retirements of 3, 7, 8 and 9.
test "retired nodes don't keep a member that was cut off from following the leader" with scenarios {
  script = """
    set 6 1 X0; set 6 1 X3; reset 8; set 1 3 X5; set 7 2 X7; delete 1 3; retire 1; join 4; join 5
    isolate 4; retire 4; set 2 3 X22; set 3 2 X23; settle; join 6; retire 6; set 5 3 X37
    set 5 3 X39; isolate 5; join 7; set 7 2 X54; set 5 3 X56; reset 1; retire 3; set 9 1 X62; join 8
    delete 6 2; join 9; offline 7; retire 9; join 10; online 7; retire 8; join 11; reset 1; retire 7
    online 4; online 5
    """
  arguments = "run --segment-size 4 --batch-size 3 --loss 10 --repeats 100 --seed 949 --auto-clean"
  with_tool(() => {
    expect transcript(arguments, script).ends_with(": retire 7\n")
  })
}
