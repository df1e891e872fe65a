// What cleaning discards, and when it runs.
import server/scenarios
import ../main { expect_output, transcript, with_tool }

test "a node cleans by itself only if it's asked to" with scenarios {
  with_tool(() => {
    script = "set 1 1 X; set 1 1 Y; wait 20; show 1"
    expect transcript("run --nodes 1 --segment-size 1", script).contains("2-2: 2 set 1 1 X")
    expect transcript("run --nodes 1 --segment-size 1 --auto-clean", script)
      .ends_with("node 1 has applied 3 of 3\n  3-3: 3 set 1 1 Y\n")
  })
}

test "a node that cleans by itself frees a long sentence that was reset" with scenarios {
  with_tool(() => {
    script = List.filled_by(200, at => "set 1 {at} X; ").join("") + "reset 1; wait 1000; show 1"
    expect transcript("run --auto-clean --segment-size 2", script)
      .ends_with("node 1 has applied 202 of 202\n")
  })
}

test "--sparse decides whether a half-obsolete segment is rewritten" with scenarios {
  with_tool(() => {
    arguments = "run --segment-size 2 --sparse"
    expect transcript("{arguments} 50", "set 1 1 X; clean 1")
      .ends_with("discarded 1 of 2 entries\n")
    expect transcript("{arguments} 51", "set 1 1 X; clean 1")
      .ends_with("discarded 0 of 2 entries\n")
  })
}

test "the report says who holds back deletions" with scenarios {
  expect_output(
    "run --nodes 5 --segment-size 2",
    script: """
      set 1 1 DET; set 2 1 PRON; settle; offline 4; delete 1 1; settle; offline 5; reset 2
      set 1 2 NOUN; settle; clean; show 1
      """,
    output: """
      entry 2: set 1 1 DET
      entry 3: set 2 1 PRON
      entry 4: delete 1 1
      entry 5: reset 2
      entry 6: set 1 2 NOUN
      node 1 cleaned: discarded 3 of 6 entries
      node 2 cleaned: discarded 3 of 6 entries
      node 3 cleaned: discarded 3 of 6 entries
      node 4 is offline
      node 5 is offline
      node 1 has applied 6 of 6
        3-4: 4 delete 1 1
        5-6: 5 reset 2 | 6 set 1 2 NOUN
      The full log would have 6 entries, 161 bytes.
      node  state     applied  entries  deletions  bytes  saved
      1     leader          6        3          2     79     82  (50%)
      2     follower        6        3          2     79     82  (50%)
      3     follower        6        3          2     79     82  (50%)
      4     offline         3        3          0     82      0  (0%)
      5     offline         4        4          1    107      0  (0%)
      Node 4 holds back 2 deletions.
      Node 5 holds back 1 deletion.
      Labels of nodes 1, 2, 3 as of entry 6:
        sentence 1: 2=NOUN
      Labels of node 4 as of entry 3:
        sentence 1: 1=DET
        sentence 2: 1=PRON
      Labels of node 5 as of entry 4:
        sentence 2: 1=PRON
      """,
  )
}

test "an interrupted pass keeps the segments that it swapped in, and drops its draft"
    with scenarios {
  expect_output(
    "run --segment-size 2",
    script: """
      set 1 1 DET; set 1 1 ADJ; delete 1 1; set 1 2 NOUN; set 1 2 VERB; settle; interrupt 2 1
      show 2; settle; wait 20; interrupt 2 4; show 2; read 2 1 1; settle; wait 20; interrupt 2 99
      show 2; read 2 1 2
      """,
    output: """
      entry 2: set 1 1 DET
      entry 3: set 1 1 ADJ
      entry 4: delete 1 1
      entry 5: set 1 2 NOUN
      entry 6: set 1 2 VERB
      node 2 lost power while cleaning: discarded 0 of 6 entries
      node 2 has applied 6 of 6
        1-2: 1 new leader | 2 set 1 1 DET
        3-4: 3 set 1 1 ADJ | 4 delete 1 1
        5-6: 5 set 1 2 NOUN | 6 set 1 2 VERB
      node 2 lost power while cleaning: discarded 4 of 6 entries
      node 2 has applied 6 of 6
        5-6: 5 set 1 2 NOUN | 6 set 1 2 VERB
      node 2 reads 1 1 as of entry 6: no label
      node 2 lost power after cleaning: discarded 1 of 2 entries
      node 2 has applied 6 of 6
        5-6: 6 set 1 2 VERB
      node 2 reads 1 2 as of entry 6: VERB
      The full log would have 6 entries, 180 bytes.
      node  state     applied  entries  deletions  bytes  saved
      1     leader          6        6          1    180      0  (0%)
      2     follower        6        1          0     37    143  (79%)
      3     follower        6        6          1    180      0  (0%)
      Labels of nodes 1, 2, 3 as of entry 6:
        sentence 1: 2=VERB
      """,
  )
}

test "a deletion stays while a dense segment holds its label, and goes once that's rewritten"
    with scenarios {
  expect_output(
    "run --segment-size 3 --sparse 100",
    script: """
      set 9 1 X; set 9 1 Y; set 1 1 DET; set 2 1 PRON; set 2 2 AUX; delete 1 1; set 9 1 Z
      delete 9 1; settle; wait 20; clean 1; show 1; read 1 1 1; reset 2; set 3 1 ADV; set 3 2 ADV
      settle; wait 20; clean 1; show 1
      """,
    output: """
      entry 2: set 9 1 X
      entry 3: set 9 1 Y
      entry 4: set 1 1 DET
      entry 5: set 2 1 PRON
      entry 6: set 2 2 AUX
      entry 7: delete 1 1
      entry 8: set 9 1 Z
      entry 9: delete 9 1
      node 1 cleaned: discarded 3 of 9 entries
      node 1 has applied 9 of 9
        4-6: 4 set 1 1 DET | 5 set 2 1 PRON | 6 set 2 2 AUX
        7-9: 7 delete 1 1 | 8 set 9 1 Z | 9 delete 9 1
      node 1 reads 1 1 as of entry 9: no label
      entry 10: reset 2
      entry 11: set 3 1 ADV
      entry 12: set 3 2 ADV
      node 1 cleaned: discarded 6 of 9 entries
      node 1 has applied 12 of 12
        10-12: 10 reset 2 | 11 set 3 1 ADV | 12 set 3 2 ADV
      The full log would have 12 entries, 359 bytes.
      node  state     applied  entries  deletions  bytes  saved
      1     leader         12        3          1     89    270  (75%)
      2     follower       12       12          3    359      0  (0%)
      3     follower       12       12          3    359      0  (0%)
      Labels of nodes 1, 2, 3 as of entry 12:
        sentence 3: 1=ADV 2=ADV
      """,
  )
}

test "a lone node cleans by itself, and keeps a label that looks like a comment" with scenarios {
  expect_output(
    "run --nodes 1 --segment-size 2 --auto-clean",
    script: """
      # A label may be any word.
      set 1 1 DET; set 1 1 ADJ; set 1 2 #; set 2 1 PRON; reset 2; wait 200; show 1
      """,
    output: """
      entry 2: set 1 1 DET
      entry 3: set 1 1 ADJ
      entry 4: set 1 2 #
      entry 5: set 2 1 PRON
      entry 6: reset 2
      node 1 has applied 6 of 6
        3-4: 3 set 1 1 ADJ | 4 set 1 2 #
      The full log would have 6 entries, 169 bytes.
      node  state   applied  entries  deletions  bytes  saved
      1     leader        6        2          0     70     99  (58%)
      Labels of node 1 as of entry 6:
        sentence 1: 1=ADJ 2=#
      """,
  )
}
