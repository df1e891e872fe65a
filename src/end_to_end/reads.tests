// Which reads a node answers, and which it refuses.
import server/scenarios
import ../main { expect_output, lagging_script, logclean, transcript, with_tool }

test "an isolated follower answers as of the last entry that it applied" with scenarios {
  with_tool(() => {
    expect transcript("run", "set 1 1 X; settle; isolate 3; set 1 1 Y; read 3 1 1")
      == "entry 2: set 1 1 X\nentry 3: set 1 1 Y\nnode 3 reads 1 1 as of entry 2: X\n"
  })
}

test "a follower that went offline partway shows no labels" with scenarios {
  with_tool(() => {
    script = lagging_script.cut_text("read 3").0 + "offline 3"
    expect logclean("run --segment-size 4 --batch-size 1", script).stdout.ends_with(
      "Node 3 shows no labels, as it's partway through a stretch with gaps, until entry 12.\n"
    )
  })
}

test "isolating a node that's offline doesn't give it power" with scenarios {
  with_tool(() => {
    expect transcript("run", "offline 3; isolate 3; read 3 1 1")
      == "node 3 is offline\nnode 3 is offline\n"
  })
}

test "a word is read as of each entry" with scenarios {
  expect_output(
    "run",
    script: """
      set 1 1 DET; set 1 1 PRON; delete 1 1; set 1 1 ADV; read 1 1 1 0; read 1 1 1 1; read 1 1 1 2
      read 1 1 1 3; read 1 1 1 4; read 1 1 1 5; read 1 1 1
      """,
    output: """
      entry 2: set 1 1 DET
      entry 3: set 1 1 PRON
      entry 4: delete 1 1
      entry 5: set 1 1 ADV
      node 1 reads 1 1 as of entry 0: no label
      node 1 reads 1 1 as of entry 1: no label
      node 1 reads 1 1 as of entry 2: DET
      node 1 reads 1 1 as of entry 3: PRON
      node 1 reads 1 1 as of entry 4: no label
      node 1 reads 1 1 as of entry 5: ADV
      node 1 reads 1 1 as of entry 5: ADV
      The full log would have 5 entries, 143 bytes.
      node  state     applied  entries  deletions  bytes  saved
      1     leader          5        5          1    143      0  (0%)
      2     follower        5        5          1    143      0  (0%)
      3     follower        5        5          1    143      0  (0%)
      Labels of nodes 1, 2, 3 as of entry 5:
        sentence 1: 1=ADV
      """,
  )
}

test "a read as of an entry goes by resets, and survives a restart" with scenarios {
  expect_output(
    "run",
    script: """
      set 1 1 DET; set 2 1 PRON; set 1 2 NOUN; reset 1; set 1 2 VERB; settle; offline 2; online 2
      settle; read 2 1 1 4; read 2 1 2 3; read 2 1 2 4; read 2 1 1 5; read 2 1 2 5; read 2 2 1 5
      read 2 1 2 6; read 2 9 9 6
      """,
    output: """
      entry 2: set 1 1 DET
      entry 3: set 2 1 PRON
      entry 4: set 1 2 NOUN
      entry 5: reset 1
      entry 6: set 1 2 VERB
      node 2 reads 1 1 as of entry 4: DET
      node 2 reads 1 2 as of entry 3: no label
      node 2 reads 1 2 as of entry 4: NOUN
      node 2 reads 1 1 as of entry 5: no label
      node 2 reads 1 2 as of entry 5: no label
      node 2 reads 2 1 as of entry 5: PRON
      node 2 reads 1 2 as of entry 6: VERB
      node 2 reads 9 9 as of entry 6: no label
      The full log would have 6 entries, 173 bytes.
      node  state     applied  entries  deletions  bytes  saved
      1     leader          6        6          1    173      0  (0%)
      2     follower        6        6          1    173      0  (0%)
      3     follower        6        6          1    173      0  (0%)
      Labels of nodes 1, 2, 3 as of entry 6:
        sentence 1: 2=VERB
        sentence 2: 1=PRON
      """,
  )
}

test "an isolated node answers for the entries that it has applied" with scenarios {
  expect_output(
    "run --nodes 5",
    script: """
      set 1 1 DET; set 1 1 PRON; settle; isolate 4; offline 5; set 1 1 ADV; settle; read 4 1 1 2
      read 4 1 1 3; read 4 1 1 4; read 2 1 1 4; read 5 1 1 2; read 5 1 1 9
      """,
    output: """
      entry 2: set 1 1 DET
      entry 3: set 1 1 PRON
      entry 4: set 1 1 ADV
      node 4 reads 1 1 as of entry 2: DET
      node 4 reads 1 1 as of entry 3: PRON
      node 4 won't read 1 1: it hasn't applied entry 4
      node 2 reads 1 1 as of entry 4: ADV
      node 5 is offline
      node 5 is offline
      The full log would have 4 entries, 118 bytes.
      node  state     applied  entries  deletions  bytes  saved
      1     leader          4        4          0    118      0  (0%)
      2     follower        4        4          0    118      0  (0%)
      3     follower        4        4          0    118      0  (0%)
      4     isolated        3        3          0     82      0  (0%)
      5     offline         3        3          0     82      0  (0%)
      Labels of nodes 1, 2, 3 as of entry 4:
        sentence 1: 1=ADV
      Labels of nodes 4, 5 as of entry 3:
        sentence 1: 1=PRON
      """,
  )
}

test "a node won't read as of an entry that it only stores" with scenarios {
  expect_output(
    "run --nodes 2",
    script: """
      set 1 1 DET; settle; offline 2; set 1 1 PRON; read 1 1 1 3; read 1 1 1 2
      read 1 1 1 9223372036854775807; online 2; settle; read 1 1 1 3; read 2 1 1 2
      """,
    output: """
      entry 2: set 1 1 DET
      not confirmed, but may still take effect: set 1 1 PRON
      node 1 won't read 1 1: it hasn't applied entry 3
      node 1 reads 1 1 as of entry 2: DET
      node 1 won't read 1 1: it hasn't applied entry 9223372036854775807
      node 1 reads 1 1 as of entry 3: PRON
      node 2 reads 1 1 as of entry 2: DET
      The full log would have 3 entries, 82 bytes.
      node  state     applied  entries  deletions  bytes  saved
      1     leader          3        3          0     82      0  (0%)
      2     follower        3        3          0     82      0  (0%)
      Labels of nodes 1, 2 as of entry 3:
        sentence 1: 1=PRON
      """,
  )
}

test "a cleaned log is read as of later entries" with scenarios {
  expect_output(
    "run --segment-size 2",
    script: """
      set 1 1 DET; set 1 1 PRON; set 1 2 NOUN; settle; clean; set 1 1 ADV; delete 1 2; set 1 1 ADJ
      settle; read 3 1 1 5; read 3 1 2 5; read 3 1 1 6; read 3 1 2 6; read 3 1 1 7; show 3
      """,
    output: """
      entry 2: set 1 1 DET
      entry 3: set 1 1 PRON
      entry 4: set 1 2 NOUN
      node 1 cleaned: discarded 2 of 4 entries
      node 2 cleaned: discarded 2 of 4 entries
      node 3 cleaned: discarded 2 of 4 entries
      entry 5: set 1 1 ADV
      entry 6: delete 1 2
      entry 7: set 1 1 ADJ
      node 3 reads 1 1 as of entry 5: ADV
      node 3 reads 1 2 as of entry 5: NOUN
      node 3 reads 1 1 as of entry 6: ADV
      node 3 reads 1 2 as of entry 6: no label
      node 3 reads 1 1 as of entry 7: ADJ
      node 3 has applied 7 of 7
        3-4: 3 set 1 1 PRON | 4 set 1 2 NOUN
        5-6: 5 set 1 1 ADV | 6 delete 1 2
        7-8: 7 set 1 1 ADJ
      The full log would have 7 entries, 216 bytes.
      node  state     applied  entries  deletions  bytes  saved
      1     leader          7        5          1    171     45  (20%)
      2     follower        7        5          1    171     45  (20%)
      3     follower        7        5          1    171     45  (20%)
      Labels of nodes 1, 2, 3 as of entry 7:
        sentence 1: 1=ADJ
      """,
  )
}

test "below its horizon, a node answers whenever what's left determines the label" with scenarios {
  script = """
    set 1 1 DET; set 1 2 ADJ; set 1 2 NOUN; set 1 1 PRON; set 1 3 VERB; set 1 4 X; delete 1 4
    set 1 3 AUX; settle; clean 1; show 1; read 1 9 9 1; read 1 1 2 3; read 1 1 2 4; read 1 1 1 4
    read 1 1 1 8; read 1 1 4 7; read 1 1 4 8; read 1 1 3 8
    """
  with_tool(() => {
    expect transcript("run --segment-size 1", script).lines()[10..] == [
      "  4-4: 4 set 1 2 NOUN",
      "  5-5: 5 set 1 1 PRON",
      "  9-9: 9 set 1 3 AUX",
      "node 1 reads 9 9 as of entry 1: no label",
      "node 1 won't read 1 2: cleaning may have discarded its label as of entry 3",
      "node 1 reads 1 2 as of entry 4: NOUN",
      "node 1 won't read 1 1: cleaning may have discarded its label as of entry 4",
      "node 1 reads 1 1 as of entry 8: PRON",
      "node 1 won't read 1 4: cleaning may have discarded its label as of entry 7",
      "node 1 reads 1 4 as of entry 8: no label",
      "node 1 won't read 1 3: cleaning may have discarded its label as of entry 8",
    ]
  })
}

test "a node refuses to give a label that it has discarded, though another still can"
    with scenarios {
  script = "set 1 1 DET; set 1 1 PRON; settle; clean 1; read 1 1 1 2; read 2 1 1 2; read 1 1 1 0"
  with_tool(() => {
    expect transcript("run --segment-size 1", script).lines()[3..] == [
      "node 1 won't read 1 1: cleaning may have discarded its label as of entry 2",
      "node 2 reads 1 1 as of entry 2: DET",
      "node 1 reads 1 1 as of entry 0: no label",
    ]
  })
}

test "a newcomer is read as of entries before its join" with scenarios {
  expect_output(
    "run",
    script: """
      set 1 1 DET; set 1 1 PRON; join 4; settle; retire 3; settle; read 4 1 1 2; read 4 1 1 4
      read 4 1 1 5; read 4 1 1 6; read 3 1 1 2; read 3 1 1 9
      """,
    output: """
      entry 2: set 1 1 DET
      entry 3: set 1 1 PRON
      entry 4: join 4
      entry 5: retire 3
      node 4 reads 1 1 as of entry 2: DET
      node 4 reads 1 1 as of entry 4: PRON
      node 4 reads 1 1 as of entry 5: PRON
      node 4 won't read 1 1: it hasn't applied entry 6
      node 3 isn't a member
      node 3 isn't a member
      The full log would have 5 entries, 116 bytes.
      node  state     applied  entries  deletions  bytes  saved
      1     leader          5        5          0    116      0  (0%)
      2     follower        5        5          0    116      0  (0%)
      4     follower        5        5          0    116      0  (0%)
      Labels of nodes 1, 2, 4 as of entry 5:
        sentence 1: 1=PRON
      """,
  )
}

test "a newcomer won't read until it has applied its join, unless an entry is named"
    with scenarios {
  expect_output(
    "run",
    script: """
      set 1 1 A; join 4; read 4 1 1; read 4 1 1 0; read 4 1 1 2; settle; read 4 1 1
      """,
    output: """
      entry 2: set 1 1 A
      entry 3: join 4
      node 4 won't read 1 1: it hasn't applied its join
      node 4 reads 1 1 as of entry 0: no label
      node 4 won't read 1 1: it hasn't applied entry 2
      node 4 reads 1 1 as of entry 3: A
      The full log would have 3 entries, 60 bytes.
      node  state     applied  entries  deletions  bytes  saved
      1     leader          3        3          0     60      0  (0%)
      2     follower        3        3          0     60      0  (0%)
      3     follower        3        3          0     60      0  (0%)
      4     follower        3        3          0     60      0  (0%)
      Labels of nodes 1, 2, 3, 4 as of entry 3:
        sentence 1: 1=A
      """,
  )
}

test "of the nodes that have applied nothing, a founder reads, and a newcomer refuses or is offline"
    with scenarios {
  expect_output(
    "run --nodes 5",
    script: """
      isolate 3; set 1 1 A; join 6; isolate 6; read 6 1 1; read 3 1 1; offline 6; read 6 1 1
      online 6; read 6 9 9; settle; read 6 1 1
      """,
    output: """
      entry 2: set 1 1 A
      entry 3: join 6
      node 6 won't read 1 1: it hasn't applied its join
      node 3 reads 1 1 as of entry 0: no label
      node 6 is offline
      node 6 won't read 9 9: it hasn't applied its join
      node 6 reads 1 1 as of entry 3: A
      The full log would have 3 entries, 60 bytes.
      node  state     applied  entries  deletions  bytes  saved
      1     leader          3        3          0     60      0  (0%)
      2     follower        3        3          0     60      0  (0%)
      3     isolated        0        0          0      0      0  (0%)
      4     follower        3        3          0     60      0  (0%)
      5     follower        3        3          0     60      0  (0%)
      6     follower        3        3          0     60      0  (0%)
      Labels of nodes 1, 2, 4, 5, 6 as of entry 3:
        sentence 1: 1=A
      Labels of node 3 as of entry 0:
        none
      """,
  )
}

test "a follower that restarts partway still refuses reads, and shows no labels" with scenarios {
  expect_output(
    "run --segment-size 1 --batch-size 1",
    script: """
      set 1 1 DET; settle; offline 3; set 1 1 ADJ; set 1 2 NOUN; set 1 3 VERB; set 1 4 ADV
      set 1 1 PRON; settle; wait 20; clean 1; read 1 1 1 3; read 2 1 1 3; online 3; wait 6
      offline 3; wait 20; online 3; isolate 3; show 3; read 3 1 1; read 3 1 1 2; read 3 1 1 7
      """,
    output: """
      entry 2: set 1 1 DET
      entry 3: set 1 1 ADJ
      entry 4: set 1 2 NOUN
      entry 5: set 1 3 VERB
      entry 6: set 1 4 ADV
      entry 7: set 1 1 PRON
      node 1 cleaned: discarded 3 of 7 entries
      node 1 won't read 1 1: cleaning may have discarded its label as of entry 3
      node 2 reads 1 1 as of entry 3: ADJ
      node 3 has applied 4 of 4
        1-1: 1 new leader
        2-2: 2 set 1 1 DET
        4-4: 4 set 1 2 NOUN
      node 3 won't read 1 1: partway through a stretch with gaps, until entry 7
      node 3 won't read 1 1: partway through a stretch with gaps, until entry 7
      node 3 won't read 1 1: it hasn't applied entry 7
      The full log would have 7 entries, 228 bytes.
      node  state     applied  entries  deletions  bytes  saved
      1     leader          7        4          0    147     81  (35%)
      2     follower        7        7          0    228      0  (0%)
      3     isolated        4        3          0     82     36  (30%)
      Labels of nodes 1, 2 as of entry 7:
        sentence 1: 1=PRON 2=NOUN 3=VERB 4=ADV
      Node 3 shows no labels, as it's partway through a stretch with gaps, until entry 7.
      """,
  )
}
