// What `random` does and reports.
import server/scenarios
import ../main { expect_output, logclean, with_tool }

test "a random run ends with every node agreeing, and its seed repeats it" with scenarios {
  with_tool(() => {
    arguments = "random --nodes 5 --edits 2000 --loss 10 --repeats 10"
    first = logclean(arguments)
    expect first.exit_code == 0 and first.stdout.contains("Labels of nodes 1, 2, 3, 4, 5 as of")
    expect logclean(arguments) == first and logclean("{arguments} --seed 2") != first
    expect logclean(arguments.replace("--repeats 10", "--repeats 0")) != first
  })
}

test "a random run ends with every node cleaned down to one entry for each label" with scenarios {
  with_tool(() => {
    output = logclean("random --edits 500 --segment-size 1").stdout
    labels = output.count("=")
    rows = output.lines().filter(line => line.contains("%)"))
    expect labels > 0 and rows.size == 3
    for row in rows {
      expect row.words().list() is [_, _, _, entries, "0", ..] and entries.to_int() == labels
    }
  })
}

test "a random run on a dead network commits nothing, and says so" with scenarios {
  with_tool(() => {
    expect logclean("random --edits 10 --loss 100").stdout
      .starts_with("the cluster didn't settle\nEdits: 10 offered, 0 committed.\n")
  })
}

test "a long backlog of unconfirmed edits is committed, though the leader changes" with scenarios {
  with_tool(() => {
    arguments = each("--edits 8000 --faults 6", "--edits 3000 --faults 3 --loss 20")
    expect logclean("random --nodes 2 --batch-size 1 {arguments}").stdout.starts_with("Edits:")
  })
}

test "--faults needn't divide --edits" with scenarios {
  with_tool(() => {
    expect logclean("random --edits 1000 --faults 600").stdout
      .contains("Faults: 200 followers taken offline")
  })
}

test "a random run replaces members, and reports just those that are left" with scenarios {
  with_tool(() => {
    nodes = each(1, 2, 3, 5)
    outcome = logclean("random --nodes {nodes} --edits 4000 --loss 10 --replacements 4")
    lines = outcome.stdout.lines()
    expect outcome.exit_code == 0 and lines[1].starts_with("Faults:")
    expect lines[2] == "Members: 4 joined, 4 retired." and lines[3].starts_with("Reads:")
    expect outcome.stdout.count("%)") == nodes and outcome.stdout.count("Labels of") == 1
  })
}

test "joins and retirements aren't counted as edits, or mentioned unless asked for" with scenarios {
  with_tool(() => {
    expect logclean("random --edits 1 --faults 0 --replacements 1").stdout
      .starts_with("Edits: 1 offered, 1 committed.")
    expect not logclean("random --edits 1").stdout.contains("Members")
  })
}

test "a seed gives the same run that it always has" with scenarios {
  expect_output(
    "random --edits 3000 --sentences 2 --words 3 --faults 6 --loss 10 --repeats 10 --seed 7",
    script: "",
    output: """
      Edits: 3,000 offered, 2,742 committed.
      Faults: 2 followers taken offline, 2 leaders isolated, 2 cleanings interrupted.
      Reads: 2,838 served, 16 refused.
      The full log would have 2,746 entries, 94,843 bytes.
      node  state     applied  entries  deletions  bytes   saved
      1     leader      2,746       10          2    342  94,501  (99%)
      2     follower    2,746       10          2    342  94,501  (99%)
      3     follower    2,746       10          2    342  94,501  (99%)
      Labels of nodes 1, 2, 3 as of entry 2746:
        sentence 1: 1=ADV 3=ADV
        sentence 2: 1=VERB 3=NOUN
      """,
  )
}

test "a seed gives the same run that it always has, when members are replaced" with scenarios {
  expect_output(
    "random --nodes 5 --edits 6000 --sentences 2 --words 3 --faults 12 --replacements 6 "
      + "--segment-size 4 --loss 10 --repeats 10 --seed 5",
    script: "",
    output: """
      Edits: 6,000 offered, 5,592 committed.
      Faults: 4 followers taken offline, 4 leaders isolated, 4 cleanings interrupted.
      Members: 6 joined, 6 retired.
      Reads: 5,748 served, 30 refused.
      The full log would have 5,609 entries, 194,210 bytes.
      node  state     applied  entries  deletions  bytes    saved
      7     leader      5,609       15          0    314  193,896  (99%)
      8     follower    5,609       15          0    314  193,896  (99%)
      9     follower    5,609       15          0    314  193,896  (99%)
      10    follower    5,609       15          0    314  193,896  (99%)
      11    follower    5,609       15          0    314  193,896  (99%)
      Labels of nodes 7, 8, 9, 10, 11 as of entry 5609:
        sentence 1: 1=AUX 2=NOUN
        sentence 2: 1=NOUN
      """,
  )
}
