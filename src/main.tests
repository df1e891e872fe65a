// These tests run the real main on a simulated machine.
import server/scenarios { CommandResult, run_command }

const lagging_script: Str = embed "../examples/lagging.txt"
const lagging_output: Str = embed "../examples/lagging.out"

fn with_tool(scene: fn()) {
  scenarios.run(main, autostart: false, files: [("lagging.txt", lagging_script)], scene)
}

// Runs the command with a script as its input. A semicolon ends a line of the script.
fn logclean(arguments: Str, script: Str = "") -> CommandResult {
  run_command(arguments, input: script.replace("; ", "\n"))
}

// What a script's commands print, without the summary.
fn transcript(arguments: Str, script: Str) -> Text {
  outcome = logclean(arguments, script)
  expect outcome.exit_code == 0
  outcome.stdout.cut_text("The full log").0
}

fn expect_output(arguments: Str, script: Str, output: Str) {
  with_tool(() => {
    expect logclean(arguments, script) == CommandResult { stdout: "{output}\n" }
  })
}

test "the example prints what it's shown to" with scenarios {
  with_tool(() => {
    expect logclean("run lagging.txt --segment-size 4 --batch-size 1")
      == CommandResult { stdout: lagging_output }
  })
}

test "a follower that went offline partway shows no labels" with scenarios {
  with_tool(() => {
    script = lagging_script.cut_text("read 3").0 + "offline 3"
    expect logclean("run --segment-size 4 --batch-size 1", script).stdout.ends_with(
      "Node 3 shows no labels, as it's partway through a stretch with gaps, until entry 12.\n"
    )
  })
}

test "without a majority, the client is told what it can't be sure of" with scenarios {
  with_tool(() => {
    script = """
      settle; offline 2; offline 3; set 1 1 X; read 1 1 1
      offline 1; reset 1; read 1 1 1; clean 1; interrupt 1 1
      """
    expect transcript("run", script) == """
      not confirmed, but may still take effect: set 1 1 X
      node 1 reads 1 1 as of entry 1: no label
      refused, as there's no leader: reset 1
      node 1 is offline
      node 1 is offline
      node 1 is offline
      the cluster didn't settle

      """
  })
}

test "an isolated follower answers as of the last entry that it applied" with scenarios {
  with_tool(() => {
    expect transcript("run", "set 1 1 X; settle; isolate 3; set 1 1 Y; read 3 1 1")
      == "entry 2: set 1 1 X\nentry 3: set 1 1 Y\nnode 3 reads 1 1 as of entry 2: X\n"
  })
}

test "a node cleans by itself only if it's asked to" with scenarios {
  with_tool(() => {
    script = "set 1 1 X; set 1 1 Y; wait 20; show 1"
    expect transcript("run --nodes 1 --segment-size 1", script).contains("2-2: 2 set 1 1 X")
    expect transcript("run --nodes 1 --segment-size 1 --auto-clean", script)
      .ends_with("node 1 has applied 3 of 3\n  3-3: 3 set 1 1 Y\n")
  })
}

test "--sparse decides whether a half-obsolete segment is rewritten" with scenarios {
  with_tool(() => {
    arguments = "run --segment-size 2 --sparse"
    expect transcript("{arguments} 50", "set 1 1 X; clean 1")
      .ends_with("discarded 1 of 2 entries\n")
    expect transcript("{arguments} 51", "set 1 1 X; clean 1")
      .ends_with("discarded 0 of 2 entries\n")
  })
}

test "bad input is refused before anything runs" with scenarios {
  with_tool(() => {
    expect logclean("run", "set 1 1 X; offline 4")
      == CommandResult { exit_code: 2, stderr: "logclean: line 2: no node has that number\n" }
    expect logclean("run x")
      == CommandResult { exit_code: 2, stderr: "logclean: \"x\": no such file or folder\n" }
    expect logclean("run --nodes 0").exit_code == 2
  })
}

test "a random run ends with every node agreeing, and its seed repeats it" with scenarios {
  with_tool(() => {
    arguments = "random --nodes 5 --edits 2000 --loss 10 --repeats 10"
    first = logclean(arguments)
    expect first.exit_code == 0 and first.stdout.contains("Labels of nodes 1, 2, 3, 4, 5 as of")
    expect logclean(arguments) == first and logclean("{arguments} --seed 2") != first
    expect logclean(arguments.replace("--repeats 10", "--repeats 0")) != first
  })
}

test "a random run ends with every node cleaned down to one entry for each label" with scenarios {
  with_tool(() => {
    output = logclean("random --edits 500 --segment-size 1").stdout
    labels = output.count("=")
    rows = output.lines().filter(line => line.contains("%)"))
    expect labels > 0 and rows.size == 3
    for row in rows {
      expect row.words().list() is [_, _, _, entries, "0", ..] and entries.to_int() == labels
    }
  })
}

test "a random run on a dead network commits nothing, and says so" with scenarios {
  with_tool(() => {
    expect logclean("random --edits 10 --loss 100").stdout
      .starts_with("the cluster didn't settle\nEdits: 10 offered, 0 committed.\n")
  })
}

test "a run ends on a network where leaders keep being elected and deposed" with scenarios {
  with_tool(() => {
    expect transcript("run --nodes 15 --loss 70", "") == "the cluster didn't settle\n"
  })
}

// Node 1 still thinks that it leads, though the others have committed an edit without it.
const deposed = "set 1 1 X; settle; isolate 1; wait 200; set 1 1 Y; offline 2; offline 3; wait 5"

test "a deposed leader that lacks a confirmed edit hasn't caught up" with scenarios {
  with_tool(() => {
    expect transcript("run", "{deposed}; online 1").ends_with("the cluster didn't settle\n")
  })
}

test "an edit that's refused for want of a leader isn't written to a deposed one" with scenarios {
  with_tool(() => {
    expect transcript("run", "{deposed}; set 1 1 Z; show 1").lines()[2..4]
      == ["refused, as there's no leader: set 1 1 Z", "node 1 has applied 2 of 2"]
  })
}

test "a long backlog of unconfirmed edits is committed, though the leader changes" with scenarios {
  with_tool(() => {
    arguments = each("--edits 8000 --faults 6", "--edits 3000 --faults 3 --loss 20")
    expect logclean("random --nodes 2 --batch-size 1 {arguments}").stdout.starts_with("Edits:")
  })
}

test "a node that cleans by itself frees a long sentence that was reset" with scenarios {
  with_tool(() => {
    script = List.filled_by(200, at => "set 1 {at} X; ").join("") + "reset 1; wait 1000; show 1"
    expect transcript("run --auto-clean --segment-size 2", script)
      .ends_with("node 1 has applied 202 of 202\n")
  })
}

test "isolating a node that's offline doesn't give it power" with scenarios {
  with_tool(() => {
    expect transcript("run", "offline 3; isolate 3; read 3 1 1")
      == "node 3 is offline\nnode 3 is offline\n"
  })
}

test "--faults needn't divide --edits" with scenarios {
  with_tool(() => {
    expect logclean("random --edits 1000 --faults 600").stdout
      .contains("Faults: 200 followers taken offline")
  })
}

test "hundreds of nodes elect a new leader" with scenarios {
  with_tool(() => {
    expect transcript("run --nodes 700", "set 1 1 X; offline 1; set 1 1 Y")
      == "entry 2: set 1 1 X\nentry 4: set 1 1 Y\n"
  })
}

// Changes of members

test "the report says who holds back deletions" with scenarios {
  expect_output(
    "run --nodes 5 --segment-size 2",
    script: """
      set 1 1 DET; set 2 1 PRON; settle; offline 4; delete 1 1; settle; offline 5; reset 2
      set 1 2 NOUN; settle; clean; show 1
      """,
    output: """
      entry 2: set 1 1 DET
      entry 3: set 2 1 PRON
      entry 4: delete 1 1
      entry 5: reset 2
      entry 6: set 1 2 NOUN
      node 1 cleaned: discarded 3 of 6 entries
      node 2 cleaned: discarded 3 of 6 entries
      node 3 cleaned: discarded 3 of 6 entries
      node 4 is offline
      node 5 is offline
      node 1 has applied 6 of 6
        3-4: 4 delete 1 1
        5-6: 5 reset 2 | 6 set 1 2 NOUN
      The full log would have 6 entries, 161 bytes.
      node  state     applied  entries  deletions  bytes  saved
      1     leader          6        3          2     79     82  (50%)
      2     follower        6        3          2     79     82  (50%)
      3     follower        6        3          2     79     82  (50%)
      4     offline         3        3          0     82      0  (0%)
      5     offline         4        4          1    107      0  (0%)
      Node 4 holds back 2 deletions.
      Node 5 holds back 1 deletion.
      Labels of nodes 1, 2, 3 as of entry 6:
        sentence 1: 2=NOUN
      Labels of node 4 as of entry 3:
        sentence 1: 1=DET
        sentence 2: 1=PRON
      Labels of node 5 as of entry 4:
        sentence 2: 1=PRON
      """,
  )
}

test "majorities are of the members that are left" with scenarios {
  expect_output(
    "run --nodes 5",
    script: """
      set 1 1 DET; settle; offline 4; offline 5; retire 4; retire 5; settle; offline 3; set 1 1 PRON
      """,
    output: """
      entry 2: set 1 1 DET
      entry 3: retire 4
      entry 4: retire 5
      entry 5: set 1 1 PRON
      The full log would have 5 entries, 116 bytes.
      node  state     applied  entries  deletions  bytes  saved
      1     leader          5        5          0    116      0  (0%)
      2     follower        5        5          0    116      0  (0%)
      3     offline         4        4          0     79      0  (0%)
      Labels of nodes 1, 2 as of entry 5:
        sentence 1: 1=PRON
      Labels of node 3 as of entry 4:
        sentence 1: 1=DET
      """,
  )
}

test "the survivor of two can retire the other" with scenarios {
  with_tool(() => {
    expect transcript("run --nodes 2", "settle; offline 2; reset 1; retire 2; retire 2; retire 1")
      == """
        not confirmed, but may still take effect: reset 1
        entry 3: retire 2
        refused, as node 2 isn't a member: retire 2
        refused, as node 1 is the last member: retire 1

        """
  })
}

test "a change that an isolated leader took is submitted again to the next" with scenarios {
  with_tool(() => {
    expect transcript("run --nodes 5", "settle; isolate 1; retire 5") == "entry 3: retire 5\n"
  })
}

test "a change needs a leader" with scenarios {
  with_tool(() => {
    expect transcript("run", "retire 3; offline 1; retire 1; retire 3") == """
      entry 2: retire 3
      refused, as there's no leader: retire 1
      refused, as node 3 isn't a member: retire 3
      the cluster didn't settle

      """
  })
}

test "a retired node holds back no deletions, and changes nothing by returning" with scenarios {
  expect_output(
    "run --segment-size 2",
    script: """
      set 1 1 DET; set 2 1 PRON; settle; offline 3; delete 1 1; reset 2; set 1 2 NOUN; settle
      clean 1; retire 3; settle; clean; show 1; read 3 1 1; online 3; wait 1000; read 3 1 1; clean 3
      interrupt 3 1; set 1 3 VERB
      """,
    output: """
      entry 2: set 1 1 DET
      entry 3: set 2 1 PRON
      entry 4: delete 1 1
      entry 5: reset 2
      entry 6: set 1 2 NOUN
      node 1 cleaned: discarded 3 of 6 entries
      entry 7: retire 3
      node 1 cleaned: discarded 2 of 4 entries
      node 2 cleaned: discarded 5 of 7 entries
      node 1 has applied 7 of 7
        5-6: 6 set 1 2 NOUN
        7-8: 7 retire 3
      node 3 isn't a member
      node 3 isn't a member
      node 3 isn't a member
      node 3 isn't a member
      entry 8: set 1 3 VERB
      The full log would have 8 entries, 215 bytes.
      node  state     applied  entries  deletions  bytes  saved
      1     leader          8        3          0     91    124  (57%)
      2     follower        8        3          0     91    124  (57%)
      Labels of nodes 1, 2 as of entry 8:
        sentence 1: 2=NOUN 3=VERB
      """,
  )
}

test "a newcomer catches up from a cleaned log, and holds back later deletions" with scenarios {
  expect_output(
    "run --segment-size 2",
    script: """
      set 1 1 DET; set 1 2 NOUN; settle; offline 3; delete 1 1; retire 3; settle; clean; join 4
      settle; show 4; show 3; read 4 1 1; read 4 1 2; offline 4; delete 1 2; set 2 1 ADV; settle
      clean 1; show 1
      """,
    output: """
      entry 2: set 1 1 DET
      entry 3: set 1 2 NOUN
      entry 4: delete 1 1
      entry 5: retire 3
      node 1 cleaned: discarded 3 of 5 entries
      node 2 cleaned: discarded 3 of 5 entries
      entry 6: join 4
      node 4 has applied 6 of 6
        3-4: 3 set 1 2 NOUN
        5-6: 5 retire 3 | 6 join 4
      node 3 has applied 3 of 3
        1-2: 1 new leader | 2 set 1 1 DET
        3-4: 3 set 1 2 NOUN
      node 4 reads 1 1 as of entry 6: no label
      node 4 reads 1 2 as of entry 6: NOUN
      entry 7: delete 1 2
      entry 8: set 2 1 ADV
      node 1 cleaned: discarded 1 of 5 entries
      node 1 has applied 8 of 8
        5-6: 5 retire 3 | 6 join 4
        7-8: 7 delete 1 2 | 8 set 2 1 ADV
      The full log would have 8 entries, 202 bytes.
      node  state     applied  entries  deletions  bytes  saved
      1     leader          8        4          1     95    107  (52%)
      2     follower        8        5          1    132     70  (34%)
      4     offline         6        3          0     71     70  (49%)
      Node 4 holds back 1 deletion.
      Labels of nodes 1, 2 as of entry 8:
        sentence 2: 1=ADV
      Labels of node 4 as of entry 6:
        sentence 1: 2=NOUN
      """,
  )
}

test "a retired leader gives way, and changes that make no sense are refused" with scenarios {
  expect_output(
    "run --nodes 2",
    script: """
      set 1 1 DET; settle; join 2; retire 1; set 1 2 NOUN; retire 1; join 1; retire 2; read 1 1 1
      show 2
      """,
    output: """
      entry 2: set 1 1 DET
      refused, as node 2 is already a member: join 2
      entry 3: retire 1
      entry 5: set 1 2 NOUN
      refused, as node 1 isn't a member: retire 1
      refused, as node 1 was retired: join 1
      refused, as node 2 is the last member: retire 2
      node 1 isn't a member
      node 2 has applied 5 of 5
        1-16: 1 new leader | 2 set 1 1 DET | 3 retire 1 | 4 new leader | 5 set 1 2 NOUN
      The full log would have 5 entries, 108 bytes.
      node  state   applied  entries  deletions  bytes  saved
      2     leader        5        5          0    108      0  (0%)
      Labels of node 2 as of entry 5:
        sentence 1: 1=DET 2=NOUN
      """,
  )
}

test "a newcomer is part of the majority" with scenarios {
  expect_output(
    "run --nodes 1",
    script: """
      set 1 1 DET; join 2; settle; offline 2; set 1 1 PRON; read 1 1 1; online 2; settle; read 2 1 1
      """,
    output: """
      entry 2: set 1 1 DET
      entry 3: join 2
      not confirmed, but may still take effect: set 1 1 PRON
      node 1 reads 1 1 as of entry 3: DET
      node 2 reads 1 1 as of entry 4: PRON
      The full log would have 4 entries, 99 bytes.
      node  state     applied  entries  deletions  bytes  saved
      1     leader          4        4          0     99      0  (0%)
      2     follower        4        4          0     99      0  (0%)
      Labels of nodes 1, 2 as of entry 4:
        sentence 1: 1=PRON
      """,
  )
}

test "a join can't skip a number" with scenarios {
  with_tool(() => {
    expect logclean("run", "join 4; read 4 1 1; join 6")
      == CommandResult { exit_code: 2, stderr: "logclean: line 3: no node has that number\n" }
  })
}

test "a newcomer that's away from the start holds back only the deletions after its join"
    with scenarios {
  with_tool(() => {
    failed_join =
      "set 1 1 X; delete 1 1; settle; offline 1; offline 2; join 4; offline 4; online 1; online 2"
    output = logclean(
      "run --segment-size 1",
      "{failed_join}; join 4; reset 2; wait 50; clean 1; show 1",
    ).stdout
    expect output.contains("refused, as there's no leader: join 4\nentry 5: join 4\n")
    expect output.contains("applied 6 of 6\n  5-5: 5 join 4\n  6-6: 6 reset 2\n")
    expect output.contains("%)\nNode 4 holds back 1 deletion.\nLabels")
  })
}

test "an undecided retirement frees no deletions, and holds up other changes" with scenarios {
  expect_output(
    "run --segment-size 1",
    script: """
      set 1 1 DET; settle; offline 3; delete 1 1; settle; offline 2; retire 3; retire 2; join 4
      read 4 1 1; clean 1; show 1; online 2; settle; clean; join 4
      """,
    output: """
      entry 2: set 1 1 DET
      entry 3: delete 1 1
      not confirmed, but may still take effect: retire 3
      refused, as an earlier change is undecided: retire 2
      refused, as an earlier change is undecided: join 4
      node 4 isn't a member
      node 1 cleaned: discarded 2 of 4 entries
      node 1 has applied 3 of 4
        3-3: 3 delete 1 1
        4-4: 4 retire 3
      node 1 cleaned: discarded 1 of 2 entries
      node 2 cleaned: discarded 3 of 4 entries
      entry 5: join 4
      The full log would have 5 entries, 104 bytes.
      node  state     applied  entries  deletions  bytes  saved
      1     leader          5        2          0     34     70  (67%)
      2     follower        5        2          0     34     70  (67%)
      4     follower        5        2          0     34     70  (67%)
      Labels of nodes 1, 2, 4 as of entry 5:
        none
      """,
  )
}

test "a random run replaces members, and reports just those that are left" with scenarios {
  with_tool(() => {
    nodes = each(1, 2, 3, 5)
    outcome = logclean("random --nodes {nodes} --edits 4000 --loss 10 --replacements 4")
    lines = outcome.stdout.lines()
    expect outcome.exit_code == 0 and lines[1].starts_with("Faults:")
    expect lines[2] == "Members: 4 joined, 4 retired." and lines[3].starts_with("Reads:")
    expect outcome.stdout.count("%)") == nodes and outcome.stdout.count("Labels of") == 1
  })
}

test "joins and retirements aren't counted as edits, or mentioned unless asked for" with scenarios {
  with_tool(() => {
    expect logclean("random --edits 1 --faults 0 --replacements 1").stdout
      .starts_with("Edits: 1 offered, 1 committed.")
    expect not logclean("random --edits 1").stdout.contains("Members")
  })
}

// A random search found this. Node 5 has missed the retirements of 3, 7, 8 and 9.
test "retired nodes don't keep a member that was cut off from following the leader" with scenarios {
  script = """
    set 6 1 X0; set 6 1 X3; reset 8; set 1 3 X5; set 7 2 X7; delete 1 3; retire 1; join 4; join 5
    isolate 4; retire 4; set 2 3 X22; set 3 2 X23; settle; join 6; retire 6; set 5 3 X37
    set 5 3 X39; isolate 5; join 7; set 7 2 X54; set 5 3 X56; reset 1; retire 3; set 9 1 X62; join 8
    delete 6 2; join 9; offline 7; retire 9; join 10; online 7; retire 8; join 11; reset 1; retire 7
    online 4; online 5
    """
  arguments = "run --segment-size 4 --batch-size 3 --loss 10 --repeats 100 --seed 949 --auto-clean"
  with_tool(() => {
    expect transcript(arguments, script).ends_with(": retire 7\n")
  })
}

// Reads as of an entry

test "a word is read as of each entry" with scenarios {
  expect_output(
    "run",
    script: """
      set 1 1 DET; set 1 1 PRON; delete 1 1; set 1 1 ADV; read 1 1 1 0; read 1 1 1 1; read 1 1 1 2
      read 1 1 1 3; read 1 1 1 4; read 1 1 1 5; read 1 1 1
      """,
    output: """
      entry 2: set 1 1 DET
      entry 3: set 1 1 PRON
      entry 4: delete 1 1
      entry 5: set 1 1 ADV
      node 1 reads 1 1 as of entry 0: no label
      node 1 reads 1 1 as of entry 1: no label
      node 1 reads 1 1 as of entry 2: DET
      node 1 reads 1 1 as of entry 3: PRON
      node 1 reads 1 1 as of entry 4: no label
      node 1 reads 1 1 as of entry 5: ADV
      node 1 reads 1 1 as of entry 5: ADV
      The full log would have 5 entries, 143 bytes.
      node  state     applied  entries  deletions  bytes  saved
      1     leader          5        5          1    143      0  (0%)
      2     follower        5        5          1    143      0  (0%)
      3     follower        5        5          1    143      0  (0%)
      Labels of nodes 1, 2, 3 as of entry 5:
        sentence 1: 1=ADV
      """,
  )
}

test "a read as of an entry goes by resets, and survives a restart" with scenarios {
  expect_output(
    "run",
    script: """
      set 1 1 DET; set 2 1 PRON; set 1 2 NOUN; reset 1; set 1 2 VERB; settle; offline 2; online 2
      settle; read 2 1 1 4; read 2 1 2 3; read 2 1 2 4; read 2 1 1 5; read 2 1 2 5; read 2 2 1 5
      read 2 1 2 6; read 2 9 9 6
      """,
    output: """
      entry 2: set 1 1 DET
      entry 3: set 2 1 PRON
      entry 4: set 1 2 NOUN
      entry 5: reset 1
      entry 6: set 1 2 VERB
      node 2 reads 1 1 as of entry 4: DET
      node 2 reads 1 2 as of entry 3: no label
      node 2 reads 1 2 as of entry 4: NOUN
      node 2 reads 1 1 as of entry 5: no label
      node 2 reads 1 2 as of entry 5: no label
      node 2 reads 2 1 as of entry 5: PRON
      node 2 reads 1 2 as of entry 6: VERB
      node 2 reads 9 9 as of entry 6: no label
      The full log would have 6 entries, 173 bytes.
      node  state     applied  entries  deletions  bytes  saved
      1     leader          6        6          1    173      0  (0%)
      2     follower        6        6          1    173      0  (0%)
      3     follower        6        6          1    173      0  (0%)
      Labels of nodes 1, 2, 3 as of entry 6:
        sentence 1: 2=VERB
        sentence 2: 1=PRON
      """,
  )
}

test "an isolated node answers for the entries that it has applied" with scenarios {
  expect_output(
    "run --nodes 5",
    script: """
      set 1 1 DET; set 1 1 PRON; settle; isolate 4; offline 5; set 1 1 ADV; settle; read 4 1 1 2
      read 4 1 1 3; read 4 1 1 4; read 2 1 1 4; read 5 1 1 2; read 5 1 1 9
      """,
    output: """
      entry 2: set 1 1 DET
      entry 3: set 1 1 PRON
      entry 4: set 1 1 ADV
      node 4 reads 1 1 as of entry 2: DET
      node 4 reads 1 1 as of entry 3: PRON
      node 4 won't read 1 1: it hasn't applied entry 4
      node 2 reads 1 1 as of entry 4: ADV
      node 5 is offline
      node 5 is offline
      The full log would have 4 entries, 118 bytes.
      node  state     applied  entries  deletions  bytes  saved
      1     leader          4        4          0    118      0  (0%)
      2     follower        4        4          0    118      0  (0%)
      3     follower        4        4          0    118      0  (0%)
      4     isolated        3        3          0     82      0  (0%)
      5     offline         3        3          0     82      0  (0%)
      Labels of nodes 1, 2, 3 as of entry 4:
        sentence 1: 1=ADV
      Labels of nodes 4, 5 as of entry 3:
        sentence 1: 1=PRON
      """,
  )
}

test "a node won't read as of an entry that it only stores" with scenarios {
  expect_output(
    "run --nodes 2",
    script: """
      set 1 1 DET; settle; offline 2; set 1 1 PRON; read 1 1 1 3; read 1 1 1 2
      read 1 1 1 9223372036854775807; online 2; settle; read 1 1 1 3; read 2 1 1 2
      """,
    output: """
      entry 2: set 1 1 DET
      not confirmed, but may still take effect: set 1 1 PRON
      node 1 won't read 1 1: it hasn't applied entry 3
      node 1 reads 1 1 as of entry 2: DET
      node 1 won't read 1 1: it hasn't applied entry 9223372036854775807
      node 1 reads 1 1 as of entry 3: PRON
      node 2 reads 1 1 as of entry 2: DET
      The full log would have 3 entries, 82 bytes.
      node  state     applied  entries  deletions  bytes  saved
      1     leader          3        3          0     82      0  (0%)
      2     follower        3        3          0     82      0  (0%)
      Labels of nodes 1, 2 as of entry 3:
        sentence 1: 1=PRON
      """,
  )
}

test "a cleaned log is read as of later entries" with scenarios {
  expect_output(
    "run --segment-size 2",
    script: """
      set 1 1 DET; set 1 1 PRON; set 1 2 NOUN; settle; clean; set 1 1 ADV; delete 1 2; set 1 1 ADJ
      settle; read 3 1 1 5; read 3 1 2 5; read 3 1 1 6; read 3 1 2 6; read 3 1 1 7; show 3
      """,
    output: """
      entry 2: set 1 1 DET
      entry 3: set 1 1 PRON
      entry 4: set 1 2 NOUN
      node 1 cleaned: discarded 2 of 4 entries
      node 2 cleaned: discarded 2 of 4 entries
      node 3 cleaned: discarded 2 of 4 entries
      entry 5: set 1 1 ADV
      entry 6: delete 1 2
      entry 7: set 1 1 ADJ
      node 3 reads 1 1 as of entry 5: ADV
      node 3 reads 1 2 as of entry 5: NOUN
      node 3 reads 1 1 as of entry 6: ADV
      node 3 reads 1 2 as of entry 6: no label
      node 3 reads 1 1 as of entry 7: ADJ
      node 3 has applied 7 of 7
        3-4: 3 set 1 1 PRON | 4 set 1 2 NOUN
        5-6: 5 set 1 1 ADV | 6 delete 1 2
        7-8: 7 set 1 1 ADJ
      The full log would have 7 entries, 216 bytes.
      node  state     applied  entries  deletions  bytes  saved
      1     leader          7        5          1    171     45  (20%)
      2     follower        7        5          1    171     45  (20%)
      3     follower        7        5          1    171     45  (20%)
      Labels of nodes 1, 2, 3 as of entry 7:
        sentence 1: 1=ADJ
      """,
  )
}

test "a newcomer is read as of entries before its join" with scenarios {
  expect_output(
    "run",
    script: """
      set 1 1 DET; set 1 1 PRON; join 4; settle; retire 3; settle; read 4 1 1 2; read 4 1 1 4
      read 4 1 1 5; read 4 1 1 6; read 3 1 1 2; read 3 1 1 9
      """,
    output: """
      entry 2: set 1 1 DET
      entry 3: set 1 1 PRON
      entry 4: join 4
      entry 5: retire 3
      node 4 reads 1 1 as of entry 2: DET
      node 4 reads 1 1 as of entry 4: PRON
      node 4 reads 1 1 as of entry 5: PRON
      node 4 won't read 1 1: it hasn't applied entry 6
      node 3 isn't a member
      node 3 isn't a member
      The full log would have 5 entries, 116 bytes.
      node  state     applied  entries  deletions  bytes  saved
      1     leader          5        5          0    116      0  (0%)
      2     follower        5        5          0    116      0  (0%)
      4     follower        5        5          0    116      0  (0%)
      Labels of nodes 1, 2, 4 as of entry 5:
        sentence 1: 1=PRON
      """,
  )
}

test "a negative entry is a bad script" with scenarios {
  with_tool(() => {
    expect logclean("run", "set 1 1 DET; read 1 1 1 2; read 1 1 1 -1") == CommandResult {
      exit_code: 2,
      stderr: "logclean: line 3: expected a whole number from 0 to 2^63 - 1\n",
    }
  })
}

test "below its horizon, a node answers whenever what's left settles the label" with scenarios {
  script = """
    set 1 1 DET; set 1 2 ADJ; set 1 2 NOUN; set 1 1 PRON; set 1 3 VERB; set 1 4 X; delete 1 4
    set 1 3 AUX; settle; clean 1; show 1; read 1 9 9 1; read 1 1 2 3; read 1 1 2 4; read 1 1 1 4
    read 1 1 1 8; read 1 1 4 7; read 1 1 4 8; read 1 1 3 8
    """
  with_tool(() => {
    expect transcript("run --segment-size 1", script).lines()[10..] == [
      "  4-4: 4 set 1 2 NOUN",
      "  5-5: 5 set 1 1 PRON",
      "  9-9: 9 set 1 3 AUX",
      "node 1 reads 9 9 as of entry 1: no label",
      "node 1 won't read 1 2: cleaning may have discarded its label as of entry 3",
      "node 1 reads 1 2 as of entry 4: NOUN",
      "node 1 won't read 1 1: cleaning may have discarded its label as of entry 4",
      "node 1 reads 1 1 as of entry 8: PRON",
      "node 1 won't read 1 4: cleaning may have discarded its label as of entry 7",
      "node 1 reads 1 4 as of entry 8: no label",
      "node 1 won't read 1 3: cleaning may have discarded its label as of entry 8",
    ]
  })
}

test "a node refuses to give a label that it has discarded, though another still can"
    with scenarios {
  script = "set 1 1 DET; set 1 1 PRON; settle; clean 1; read 1 1 1 2; read 2 1 1 2; read 1 1 1 0"
  with_tool(() => {
    expect transcript("run --segment-size 1", script).lines()[3..] == [
      "node 1 won't read 1 1: cleaning may have discarded its label as of entry 2",
      "node 2 reads 1 1 as of entry 2: DET",
      "node 1 reads 1 1 as of entry 0: no label",
    ]
  })
}

// Faults around changes of members

test "a leader that was isolated votes for a newcomer that it has never heard of" with scenarios {
  expect_output(
    "run",
    script: """
      set 1 1 A; settle; offline 3; isolate 1; wait 200; online 3; delete 1 1; join 4; settle
      retire 3; offline 3; settle; offline 2; wait 200; online 1; set 1 2 B; settle; read 1 1 1
      """,
    output: """
      entry 2: set 1 1 A
      entry 4: delete 1 1
      entry 5: join 4
      entry 6: retire 3
      entry 8: set 1 2 B
      node 1 reads 1 1 as of entry 8: no label
      The full log would have 8 entries, 154 bytes.
      node  state     applied  entries  deletions  bytes  saved
      1     follower        8        8          1    154      0  (0%)
      2     offline         6        6          1    111      0  (0%)
      4     leader          8        8          1    154      0  (0%)
      Labels of nodes 1, 4 as of entry 8:
        sentence 1: 2=B
      Labels of node 2 as of entry 6:
        none
      """,
  )
}

test "it does so while a retirement is undecided, too" with scenarios {
  expect_output(
    "run",
    script: """
      set 1 1 A; settle; offline 3; isolate 1; wait 200; online 3; delete 1 1; join 4; settle
      retire 3; offline 3; settle; retire 2; offline 2; wait 200; online 1; set 1 2 B; settle
      read 1 1 1
      """,
    output: """
      entry 2: set 1 1 A
      entry 4: delete 1 1
      entry 5: join 4
      entry 6: retire 3
      not confirmed, but may still take effect: retire 2
      entry 9: set 1 2 B
      node 1 reads 1 1 as of entry 9: no label
      The full log would have 9 entries, 171 bytes.
      node  state     applied  entries  deletions  bytes  saved
      1     follower        9        9          1    171      0  (0%)
      4     leader          9        9          1    171      0  (0%)
      Labels of nodes 1, 4 as of entry 9:
        sentence 1: 2=B
      """,
  )
}

test "a retired leader that's back doesn't keep its follower from voting" with scenarios {
  expect_output(
    "run --nodes 5",
    script: """
      set 1 1 A; settle; offline 5; offline 4; offline 3; isolate 1; wait 200; online 3; online 4
      retire 1; join 6; settle; retire 3; offline 3; join 7; settle; offline 7; set 1 2 A; settle
      offline 2; offline 4; wait 200; online 1; online 5; online 7; set 1 1 B; settle; read 5 1 1
      """,
    output: """
      entry 2: set 1 1 A
      entry 4: retire 1
      entry 5: join 6
      entry 6: retire 3
      entry 7: join 7
      entry 8: set 1 2 A
      entry 10: set 1 1 B
      node 5 reads 1 1 as of entry 10: B
      The full log would have 10 entries, 197 bytes.
      node  state     applied  entries  deletions  bytes  saved
      2     offline         8        8          0    154      0  (0%)
      4     offline         8        8          0    154      0  (0%)
      5     follower       10       10          0    197      0  (0%)
      6     leader         10       10          0    197      0  (0%)
      7     follower       10       10          0    197      0  (0%)
      Labels of nodes 2, 4 as of entry 8:
        sentence 1: 1=A 2=A
      Labels of nodes 5, 6, 7 as of entry 10:
        sentence 1: 1=B 2=A
      """,
  )
}

test "a majority with two newcomers in it goes on committing" with scenarios {
  expect_output(
    "run --segment-size 1 --seed 3",
    script: """
      set 1 1 A; set 1 1 B; settle; clean; set 1 1 C; join 4; offline 4; offline 3; join 5
      offline 1; offline 2; offline 5; wait 10; online 5; wait 200; online 2; online 4; set 1 1 D
      settle; read 4 1 1; offline 2; offline 4; offline 5
      """,
    output: """
      entry 2: set 1 1 A
      entry 3: set 1 1 B
      node 1 cleaned: discarded 2 of 3 entries
      node 2 cleaned: discarded 2 of 3 entries
      node 3 cleaned: discarded 2 of 3 entries
      entry 4: set 1 1 C
      entry 5: join 4
      entry 6: join 5
      entry 8: set 1 1 D
      node 4 reads 1 1 as of entry 8: D
      the cluster didn't settle
      The full log would have 8 entries, 188 bytes.
      node  state    applied  entries  deletions  bytes  saved
      1     offline        6        4          0    102     43  (29%)
      2     offline        8        6          0    145     43  (22%)
      3     offline        4        2          0     68     43  (38%)
      4     offline        8        6          0    145     43  (22%)
      5     offline        8        6          0    145     43  (22%)
      Labels of node 1 as of entry 6:
        sentence 1: 1=C
      Labels of nodes 2, 4, 5 as of entry 8:
        sentence 1: 1=D
      Labels of node 3 as of entry 4:
        sentence 1: 1=C
      """,
  )
}

test "a retired node doesn't depose a leader through a newcomer that was isolated" with scenarios {
  expect_output(
    "run --batch-size 1 --seed 3",
    script: """
      set 1 1 A; set 1 2 A; set 1 3 A; join 4; isolate 4; retire 3; wait 500; online 4; wait 200
      set 1 1 B; show 1
      """,
    output: """
      entry 2: set 1 1 A
      entry 3: set 1 2 A
      entry 4: set 1 3 A
      entry 5: join 4
      entry 6: retire 3
      entry 7: set 1 1 B
      node 1 has applied 7 of 7
        1-16: 1 new leader | 2 set 1 1 A | 3 set 1 2 A | 4 set 1 3 A | 5 join 4 | 6 retire 3 | 7 set 1 1 B
      The full log would have 7 entries, 179 bytes.
      node  state     applied  entries  deletions  bytes  saved
      1     leader          7        7          0    179      0  (0%)
      2     follower        7        7          0    179      0  (0%)
      4     follower        7        7          0    179      0  (0%)
      Labels of nodes 1, 2, 4 as of entry 7:
        sentence 1: 1=B 2=A 3=A
      """,
  )
}

test "a newcomer won't read until it has applied its join, unless an entry is named"
    with scenarios {
  expect_output(
    "run",
    script: """
      set 1 1 A; join 4; read 4 1 1; read 4 1 1 0; read 4 1 1 2; settle; read 4 1 1
      """,
    output: """
      entry 2: set 1 1 A
      entry 3: join 4
      node 4 won't read 1 1: it hasn't applied its join
      node 4 reads 1 1 as of entry 0: no label
      node 4 won't read 1 1: it hasn't applied entry 2
      node 4 reads 1 1 as of entry 3: A
      The full log would have 3 entries, 60 bytes.
      node  state     applied  entries  deletions  bytes  saved
      1     leader          3        3          0     60      0  (0%)
      2     follower        3        3          0     60      0  (0%)
      3     follower        3        3          0     60      0  (0%)
      4     follower        3        3          0     60      0  (0%)
      Labels of nodes 1, 2, 3, 4 as of entry 3:
        sentence 1: 1=A
      """,
  )
}

test "one that's offline says so instead, and a founder that has applied nothing still reads"
    with scenarios {
  expect_output(
    "run --nodes 5",
    script: """
      isolate 3; set 1 1 A; join 6; isolate 6; read 6 1 1; read 3 1 1; offline 6; read 6 1 1
      online 6; read 6 9 9; settle; read 6 1 1
      """,
    output: """
      entry 2: set 1 1 A
      entry 3: join 6
      node 6 won't read 1 1: it hasn't applied its join
      node 3 reads 1 1 as of entry 0: no label
      node 6 is offline
      node 6 won't read 9 9: it hasn't applied its join
      node 6 reads 1 1 as of entry 3: A
      The full log would have 3 entries, 60 bytes.
      node  state     applied  entries  deletions  bytes  saved
      1     leader          3        3          0     60      0  (0%)
      2     follower        3        3          0     60      0  (0%)
      3     isolated        0        0          0      0      0  (0%)
      4     follower        3        3          0     60      0  (0%)
      5     follower        3        3          0     60      0  (0%)
      6     follower        3        3          0     60      0  (0%)
      Labels of nodes 1, 2, 4, 5, 6 as of entry 3:
        sentence 1: 1=A
      Labels of node 3 as of entry 0:
        none
      """,
  )
}

test "a join that was lost and is submitted again waits while its newcomer copies" with scenarios {
  expect_output(
    "run --batch-size 1",
    script: "set 1 1 A; ".repeat(700) + """
      settle; offline 2; offline 3; join 4; isolate 1; offline 4; wait 20; online 2; wait 200
      online 3; online 4; join 4; settle; read 4 1 1
      """,
    output: List.filled_by(700, at => "entry {at + 2}: set 1 1 A\n").join("") + """
      not confirmed, but may still take effect: join 4
      entry 703: join 4
      node 4 reads 1 1 as of entry 703: A
      The full log would have 703 entries, 23,835 bytes.
      node  state     applied  entries  deletions   bytes  saved
      1     isolated      701      701          0  23,809      0  (0%)
      2     leader        703      703          0  23,835      0  (0%)
      3     follower      703      703          0  23,835      0  (0%)
      4     follower      703      703          0  23,835      0  (0%)
      Labels of node 1 as of entry 701:
        sentence 1: 1=A
      Labels of nodes 2, 3, 4 as of entry 703:
        sentence 1: 1=A
      """,
  )
}
