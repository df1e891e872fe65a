// How long a script waits, and what it says when it gives up.
import server/scenarios
import ../main { expect_output, transcript, with_tool }

test "without a majority, the client is told what it can't be sure of" with scenarios {
  with_tool(() => {
    script = """
      settle; offline 2; offline 3; set 1 1 X; read 1 1 1
      offline 1; reset 1; read 1 1 1; clean 1; interrupt 1 1
      """
    expect transcript("run", script) == """
      not confirmed, but may still take effect: set 1 1 X
      node 1 reads 1 1 as of entry 1: no label
      refused, as there's no leader: reset 1
      node 1 is offline
      node 1 is offline
      node 1 is offline
      the cluster didn't settle

      """
  })
}

test "a run ends on a network where leaders keep being elected and deposed" with scenarios {
  with_tool(() => {
    expect transcript("run --nodes 15 --loss 70", "") == "the cluster didn't settle\n"
  })
}

// Node 1 still thinks that it leads, though the others have committed an edit without it.
const deposed = "set 1 1 X; settle; isolate 1; wait 200; set 1 1 Y; offline 2; offline 3; wait 5"

test "a deposed leader that lacks a confirmed edit hasn't caught up" with scenarios {
  with_tool(() => {
    expect transcript("run", "{deposed}; online 1").ends_with("the cluster didn't settle\n")
  })
}

test "an edit that's refused for want of a leader isn't written to a deposed one" with scenarios {
  with_tool(() => {
    expect transcript("run", "{deposed}; set 1 1 Z; show 1").lines()[2..4]
      == ["refused, as there's no leader: set 1 1 Z", "node 1 has applied 2 of 2"]
  })
}

test "a join that was lost and is submitted again waits while its newcomer copies" with scenarios {
  expect_output(
    "run --batch-size 1",
    script: "set 1 1 A; ".repeat(700) + """
      settle; offline 2; offline 3; join 4; isolate 1; offline 4; wait 20; online 2; wait 200
      online 3; online 4; join 4; settle; read 4 1 1
      """,
    output: List.filled_by(700, at => "entry {at + 2}: set 1 1 A\n").join("") + """
      not confirmed, but may still take effect: join 4
      entry 703: join 4
      node 4 reads 1 1 as of entry 703: A
      The full log would have 703 entries, 23,835 bytes.
      node  state     applied  entries  deletions   bytes  saved
      1     isolated      701      701          0  23,809      0  (0%)
      2     leader        703      703          0  23,835      0  (0%)
      3     follower      703      703          0  23,835      0  (0%)
      4     follower      703      703          0  23,835      0  (0%)
      Labels of node 1 as of entry 701:
        sentence 1: 1=A
      Labels of nodes 2, 3, 4 as of entry 703:
        sentence 1: 1=A
      """,
  )
}

test "with every node offline, each command says why it can't be done" with scenarios {
  expect_output(
    "run",
    script: """
      set 1 1 DET; settle; offline 2; offline 3; isolate 3; set 1 1 PRON; read 1 1 1; offline 1
      reset 1; retire 2; interrupt 1 1; settle
      """,
    output: """
      entry 2: set 1 1 DET
      node 3 is offline
      not confirmed, but may still take effect: set 1 1 PRON
      node 1 reads 1 1 as of entry 2: DET
      refused, as there's no leader: reset 1
      refused, as there's no leader: retire 2
      node 1 is offline
      the cluster didn't settle
      the cluster didn't settle
      The full log would have 2 entries, 45 bytes.
      node  state    applied  entries  deletions  bytes  saved
      1     offline        2        2          0     45      0  (0%)
      2     offline        2        2          0     45      0  (0%)
      3     offline        2        2          0     45      0  (0%)
      Labels of nodes 1, 2, 3 as of entry 2:
        sentence 1: 1=DET
      """,
  )
}

test "an edit stops waiting while a follower catches up, and is committed afterward"
    with scenarios {
  expect_output(
    "run --batch-size 1",
    script: "settle; offline 3; "
      + "set 1 1 A; ".repeat(700)
      + "settle; online 3; offline 2; set 1 1 B; settle; read 3 1 1",
    output: List.filled_by(700, at => "entry {at + 2}: set 1 1 A\n").join("") + """
      not confirmed, but may still take effect: set 1 1 B
      node 3 reads 1 1 as of entry 702: B
      The full log would have 702 entries, 23,843 bytes.
      node  state     applied  entries  deletions   bytes  saved
      1     leader        702      702          0  23,843      0  (0%)
      2     offline       701      701          0  23,809      0  (0%)
      3     follower      702      702          0  23,843      0  (0%)
      Labels of nodes 1, 3 as of entry 702:
        sentence 1: 1=B
      Labels of node 2 as of entry 701:
        sentence 1: 1=A
      """,
  )
}
