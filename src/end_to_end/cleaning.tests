// What cleaning discards, and when it runs.
import server/scenarios
import ../main { expect_output, transcript, with_tool }

test "a node cleans by itself only if it's asked to" with scenarios {
  with_tool(() => {
    script = "set 1 1 X; set 1 1 Y; wait 20; show 1"
    expect transcript("run --nodes 1 --segment-size 1", script).contains("2-2: 2 set 1 1 X")
    expect transcript("run --nodes 1 --segment-size 1 --auto-clean", script)
      .ends_with("node 1 has applied 3 of 3\n  3-3: 3 set 1 1 Y\n")
  })
}

test "a node that cleans by itself frees a long sentence that was reset" with scenarios {
  with_tool(() => {
    script = List.filled_by(200, at => "set 1 {at} X; ").join("") + "reset 1; wait 1000; show 1"
    expect transcript("run --auto-clean --segment-size 2", script)
      .ends_with("node 1 has applied 202 of 202\n")
  })
}

test "--sparse decides whether a half-obsolete segment is rewritten" with scenarios {
  with_tool(() => {
    arguments = "run --segment-size 2 --sparse"
    expect transcript("{arguments} 50", "set 1 1 X; clean 1")
      .ends_with("discarded 1 of 2 entries\n")
    expect transcript("{arguments} 51", "set 1 1 X; clean 1")
      .ends_with("discarded 0 of 2 entries\n")
  })
}

test "the report says who holds back deletions" with scenarios {
  expect_output(
    "run --nodes 5 --segment-size 2",
    script: """
      set 1 1 DET; set 2 1 PRON; settle; offline 4; delete 1 1; settle; offline 5; reset 2
      set 1 2 NOUN; settle; clean; show 1
      """,
    output: """
      entry 2: set 1 1 DET
      entry 3: set 2 1 PRON
      entry 4: delete 1 1
      entry 5: reset 2
      entry 6: set 1 2 NOUN
      node 1 cleaned: discarded 3 of 6 entries
      node 2 cleaned: discarded 3 of 6 entries
      node 3 cleaned: discarded 3 of 6 entries
      node 4 is offline
      node 5 is offline
      node 1 has applied 6 of 6
        3-4: 4 delete 1 1
        5-6: 5 reset 2 | 6 set 1 2 NOUN
      The full log would have 6 entries, 161 bytes.
      node  state     applied  entries  deletions  bytes  saved
      1     leader          6        3          2     79     82  (50%)
      2     follower        6        3          2     79     82  (50%)
      3     follower        6        3          2     79     82  (50%)
      4     offline         3        3          0     82      0  (0%)
      5     offline         4        4          1    107      0  (0%)
      Node 4 holds back 2 deletions.
      Node 5 holds back 1 deletion.
      Labels of nodes 1, 2, 3 as of entry 6:
        sentence 1: 2=NOUN
      Labels of node 4 as of entry 3:
        sentence 1: 1=DET
        sentence 2: 1=PRON
      Labels of node 5 as of entry 4:
        sentence 2: 1=PRON
      """,
  )
}
