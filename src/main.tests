// These tests run the real main on a simulated machine. So do those in end_to_end/, by topic.
import server/scenarios { CommandResult, run_command }

pub const lagging_script: Str = embed "../examples/lagging.txt"
const lagging_output: Str = embed "../examples/lagging.out"
const readme: Str = embed "../README.md"

pub fn with_tool(scene: fn()) {
  scenarios.run(main, autostart: false, files: [("lagging.txt", lagging_script)], scene)
}

// Runs the command with a script as its input. A semicolon ends a line of the script.
pub fn logclean(arguments: Str, script: Str = "") -> CommandResult {
  run_command(arguments, input: script.replace("; ", "\n"))
}

// What a script's commands print, without the summary.
pub fn transcript(arguments: Str, script: Str) -> Text {
  outcome = logclean(arguments, script)
  expect outcome.exit_code == 0
  outcome.stdout.cut_text("The full log").0
}

pub fn expect_output(arguments: Str, script: Str, output: Str) {
  with_tool(() => {
    expect logclean(arguments, script) == CommandResult { stdout: "{output}\n" }
  })
}

test "the example prints what it's shown to" with scenarios {
  with_tool(() => {
    expect logclean("run lagging.txt --segment-size 4 --batch-size 1")
      == CommandResult { stdout: lagging_output }
  })
}

// What README.md has between two marks.
fn quoted_in_readme(start: Str, end: Str) -> Str {
  rest = readme.cut_text(start).1 else panic("README.md has the first mark")
  rest.cut_text(end).0
}

test "README.md's first run prints what it's shown to" with scenarios {
  expect_output(
    quoted_in_readme("tmp/main ", " <<"),
    script: quoted_in_readme("<<'END'\n", "END\n"),
    output: quoted_in_readme("prints this:\n\n```\n", "\n```"),
  )
}

test "bad input is refused before anything runs" with scenarios {
  with_tool(() => {
    expect logclean("run", "set 1 1 X; offline 4")
      == CommandResult { exit_code: 2, stderr: "logclean: line 2: no node has that number\n" }
    expect logclean("run x")
      == CommandResult { exit_code: 2, stderr: "logclean: \"x\": no such file or folder\n" }
    expect logclean("run --nodes 0").exit_code == 2
  })
}

test "a join can't skip a number" with scenarios {
  with_tool(() => {
    expect logclean("run", "join 4; read 4 1 1; join 6")
      == CommandResult { exit_code: 2, stderr: "logclean: line 3: no node has that number\n" }
  })
}

test "a negative entry is a bad script" with scenarios {
  with_tool(() => {
    expect logclean("run", "set 1 1 DET; read 1 1 1 2; read 1 1 1 -1") == CommandResult {
      exit_code: 2,
      stderr: "logclean: line 3: expected a whole number from 0 to 2^63 - 1\n",
    }
  })
}
