// Joins and retirements.
import server/scenarios
import ../main { expect_output, logclean, transcript, with_tool }

test "majorities are of the members that are left" with scenarios {
  expect_output(
    "run --nodes 5",
    script: """
      set 1 1 DET; settle; offline 4; offline 5; retire 4; retire 5; settle; offline 3; set 1 1 PRON
      """,
    output: """
      entry 2: set 1 1 DET
      entry 3: retire 4
      entry 4: retire 5
      entry 5: set 1 1 PRON
      The full log would have 5 entries, 116 bytes.
      node  state     applied  entries  deletions  bytes  saved
      1     leader          5        5          0    116      0  (0%)
      2     follower        5        5          0    116      0  (0%)
      3     offline         4        4          0     79      0  (0%)
      Labels of nodes 1, 2 as of entry 5:
        sentence 1: 1=PRON
      Labels of node 3 as of entry 4:
        sentence 1: 1=DET
      """,
  )
}

test "the survivor of two can retire the other" with scenarios {
  with_tool(() => {
    expect transcript("run --nodes 2", "settle; offline 2; reset 1; retire 2; retire 2; retire 1")
      == """
        not confirmed, but may still take effect: reset 1
        entry 3: retire 2
        refused, as node 2 isn't a member: retire 2
        refused, as node 1 is the last member: retire 1

        """
  })
}

test "a newcomer is part of the majority" with scenarios {
  expect_output(
    "run --nodes 1",
    script: """
      set 1 1 DET; join 2; settle; offline 2; set 1 1 PRON; read 1 1 1; online 2; settle; read 2 1 1
      """,
    output: """
      entry 2: set 1 1 DET
      entry 3: join 2
      not confirmed, but may still take effect: set 1 1 PRON
      node 1 reads 1 1 as of entry 3: DET
      node 2 reads 1 1 as of entry 4: PRON
      The full log would have 4 entries, 99 bytes.
      node  state     applied  entries  deletions  bytes  saved
      1     leader          4        4          0     99      0  (0%)
      2     follower        4        4          0     99      0  (0%)
      Labels of nodes 1, 2 as of entry 4:
        sentence 1: 1=PRON
      """,
  )
}

test "a majority with two newcomers in it goes on committing" with scenarios {
  expect_output(
    "run --segment-size 1 --seed 3",
    script: """
      set 1 1 A; set 1 1 B; settle; clean; set 1 1 C; join 4; offline 4; offline 3; join 5
      offline 1; offline 2; offline 5; wait 10; online 5; wait 200; online 2; online 4; set 1 1 D
      settle; read 4 1 1; offline 2; offline 4; offline 5
      """,
    output: """
      entry 2: set 1 1 A
      entry 3: set 1 1 B
      node 1 cleaned: discarded 2 of 3 entries
      node 2 cleaned: discarded 2 of 3 entries
      node 3 cleaned: discarded 2 of 3 entries
      entry 4: set 1 1 C
      entry 5: join 4
      entry 6: join 5
      entry 8: set 1 1 D
      node 4 reads 1 1 as of entry 8: D
      the cluster didn't settle
      The full log would have 8 entries, 188 bytes.
      node  state    applied  entries  deletions  bytes  saved
      1     offline        6        4          0    102     43  (29%)
      2     offline        8        6          0    145     43  (22%)
      3     offline        4        2          0     68     43  (38%)
      4     offline        8        6          0    145     43  (22%)
      5     offline        8        6          0    145     43  (22%)
      Labels of node 1 as of entry 6:
        sentence 1: 1=C
      Labels of nodes 2, 4, 5 as of entry 8:
        sentence 1: 1=D
      Labels of node 3 as of entry 4:
        sentence 1: 1=C
      """,
  )
}

test "a change that an isolated leader took is submitted again to the next" with scenarios {
  with_tool(() => {
    expect transcript("run --nodes 5", "settle; isolate 1; retire 5") == "entry 3: retire 5\n"
  })
}

test "a change needs a leader" with scenarios {
  with_tool(() => {
    expect transcript("run", "retire 3; offline 1; retire 1; retire 3") == """
      entry 2: retire 3
      refused, as there's no leader: retire 1
      refused, as node 3 isn't a member: retire 3
      the cluster didn't settle

      """
  })
}

test "a retired leader gives way, and changes that make no sense are refused" with scenarios {
  expect_output(
    "run --nodes 2",
    script: """
      set 1 1 DET; settle; join 2; retire 1; set 1 2 NOUN; retire 1; join 1; retire 2; read 1 1 1
      show 2
      """,
    output: """
      entry 2: set 1 1 DET
      refused, as node 2 is already a member: join 2
      entry 3: retire 1
      entry 5: set 1 2 NOUN
      refused, as node 1 isn't a member: retire 1
      refused, as node 1 was retired: join 1
      refused, as node 2 is the last member: retire 2
      node 1 isn't a member
      node 2 has applied 5 of 5
        1-16: 1 new leader | 2 set 1 1 DET | 3 retire 1 | 4 new leader | 5 set 1 2 NOUN
      The full log would have 5 entries, 108 bytes.
      node  state   applied  entries  deletions  bytes  saved
      2     leader        5        5          0    108      0  (0%)
      Labels of node 2 as of entry 5:
        sentence 1: 1=DET 2=NOUN
      """,
  )
}

test "a retired node holds back no deletions, and changes nothing by returning" with scenarios {
  expect_output(
    "run --segment-size 2",
    script: """
      set 1 1 DET; set 2 1 PRON; settle; offline 3; delete 1 1; reset 2; set 1 2 NOUN; settle
      clean 1; retire 3; settle; clean; show 1; read 3 1 1; online 3; wait 1000; read 3 1 1; clean 3
      interrupt 3 1; set 1 3 VERB
      """,
    output: """
      entry 2: set 1 1 DET
      entry 3: set 2 1 PRON
      entry 4: delete 1 1
      entry 5: reset 2
      entry 6: set 1 2 NOUN
      node 1 cleaned: discarded 3 of 6 entries
      entry 7: retire 3
      node 1 cleaned: discarded 2 of 4 entries
      node 2 cleaned: discarded 5 of 7 entries
      node 1 has applied 7 of 7
        5-6: 6 set 1 2 NOUN
        7-8: 7 retire 3
      node 3 isn't a member
      node 3 isn't a member
      node 3 isn't a member
      node 3 isn't a member
      entry 8: set 1 3 VERB
      The full log would have 8 entries, 215 bytes.
      node  state     applied  entries  deletions  bytes  saved
      1     leader          8        3          0     91    124  (57%)
      2     follower        8        3          0     91    124  (57%)
      Labels of nodes 1, 2 as of entry 8:
        sentence 1: 2=NOUN 3=VERB
      """,
  )
}

test "an undecided retirement frees no deletions, and holds up other changes" with scenarios {
  expect_output(
    "run --segment-size 1",
    script: """
      set 1 1 DET; settle; offline 3; delete 1 1; settle; offline 2; retire 3; retire 2; join 4
      read 4 1 1; clean 1; show 1; online 2; settle; clean; join 4
      """,
    output: """
      entry 2: set 1 1 DET
      entry 3: delete 1 1
      not confirmed, but may still take effect: retire 3
      refused, as an earlier change is undecided: retire 2
      refused, as an earlier change is undecided: join 4
      node 4 isn't a member
      node 1 cleaned: discarded 2 of 4 entries
      node 1 has applied 3 of 4
        3-3: 3 delete 1 1
        4-4: 4 retire 3
      node 1 cleaned: discarded 1 of 2 entries
      node 2 cleaned: discarded 3 of 4 entries
      entry 5: join 4
      The full log would have 5 entries, 104 bytes.
      node  state     applied  entries  deletions  bytes  saved
      1     leader          5        2          0     34     70  (67%)
      2     follower        5        2          0     34     70  (67%)
      4     follower        5        2          0     34     70  (67%)
      Labels of nodes 1, 2, 4 as of entry 5:
        none
      """,
  )
}

test "a newcomer catches up from a cleaned log, and holds back later deletions" with scenarios {
  expect_output(
    "run --segment-size 2",
    script: """
      set 1 1 DET; set 1 2 NOUN; settle; offline 3; delete 1 1; retire 3; settle; clean; join 4
      settle; show 4; show 3; read 4 1 1; read 4 1 2; offline 4; delete 1 2; set 2 1 ADV; settle
      clean 1; show 1
      """,
    output: """
      entry 2: set 1 1 DET
      entry 3: set 1 2 NOUN
      entry 4: delete 1 1
      entry 5: retire 3
      node 1 cleaned: discarded 3 of 5 entries
      node 2 cleaned: discarded 3 of 5 entries
      entry 6: join 4
      node 4 has applied 6 of 6
        3-4: 3 set 1 2 NOUN
        5-6: 5 retire 3 | 6 join 4
      node 3 has applied 3 of 3
        1-2: 1 new leader | 2 set 1 1 DET
        3-4: 3 set 1 2 NOUN
      node 4 reads 1 1 as of entry 6: no label
      node 4 reads 1 2 as of entry 6: NOUN
      entry 7: delete 1 2
      entry 8: set 2 1 ADV
      node 1 cleaned: discarded 1 of 5 entries
      node 1 has applied 8 of 8
        5-6: 5 retire 3 | 6 join 4
        7-8: 7 delete 1 2 | 8 set 2 1 ADV
      The full log would have 8 entries, 202 bytes.
      node  state     applied  entries  deletions  bytes  saved
      1     leader          8        4          1     95    107  (52%)
      2     follower        8        5          1    132     70  (34%)
      4     offline         6        3          0     71     70  (49%)
      Node 4 holds back 1 deletion.
      Labels of nodes 1, 2 as of entry 8:
        sentence 2: 1=ADV
      Labels of node 4 as of entry 6:
        sentence 1: 2=NOUN
      """,
  )
}

test "a newcomer that's away from the start holds back only the deletions after its join"
    with scenarios {
  with_tool(() => {
    failed_join =
      "set 1 1 X; delete 1 1; settle; offline 1; offline 2; join 4; offline 4; online 1; online 2"
    output = logclean(
      "run --segment-size 1",
      "{failed_join}; join 4; reset 2; wait 50; clean 1; show 1",
    ).stdout
    expect output.contains("refused, as there's no leader: join 4\nentry 5: join 4\n")
    expect output.contains("applied 6 of 6\n  5-5: 5 join 4\n  6-6: 6 reset 2\n")
    expect output.contains("%)\nNode 4 holds back 1 deletion.\nLabels")
  })
}
