// The command: reads its options and a script, runs the simulator, and prints a report.
import cli
import io
import ./cluster { Cluster, Mismatch }
import ./network { Weather }
import ./node { Config, Node }
import ./ranges { Percent, Positive }
import ./report
import ./script { BadLine }
import ./session
import ./workload { Workload }

// No read, and no report of the final labels, goes around the comparison with the full log.
claim never uses Node.read except [Cluster.read]
claim never uses Node.read_as_of except [Cluster.read]
claim never uses Node.read_all except [print_summary]

// Simulates replicas of an annotation log that discard superseded entries, without snapshots.
data Options {
  nodes: Positive = 3,          // how many replicas there are
  segment_size: Positive = 16,  // how many entry numbers a segment covers
  batch_size: Positive = 16,    // the most entries in one message
  sparse: Percent = 50,         // rewrite a segment once this percentage of it is obsolete
  loss: Percent = 0,            // the percentage of messages that are lost
  repeats: Percent = 0,         // the percentage of messages that arrive again, much later
  seed: Int = 1,                // the same seed repeats a run exactly
  mode: Mode,
}

type Mode =
  | run(Run)          // follow a script, from a file or standard input
  | random(Workload)  // make random edits and reads, while faults come and go

data Run {
  script: cli.File?,
  auto_clean: Bool,  // let nodes start cleaning by themselves
}

Options is cli.Cli { mode as "COMMAND" }
Run is cli.Cli { script as "SCRIPT" }

fn Options.cluster(self, cleans_itself: Bool) -> Cluster {
  config = Config {
    founders: @nodes,
    segment_size: @segment_size,
    batch_size: @batch_size,
    sparse_percent: @sparse,
    cleans_itself,
  }

  Cluster(config, Weather { loss_percent: @loss, repeat_percent: @repeats }, @seed)
}

type NotUtf8 {}

fn run_script(options: Options, run: Run) {
  claim if succeeds { Cluster.check_labels returned _ }

  input = io.reader_or_stdin(run.script?.path()).read_all()
  commands = script.parse(input.utf8() else fail NotUtf8 {}, options.nodes)

  var cluster = options.cluster(cleans_itself: run.auto_clean)
  for command in commands { print(session.perform(edit cluster, command)) }
  print(session.perform(edit cluster, :settle))
  print_summary(cluster)
}

fn run_random(options: Options, load: Workload) {
  claim if succeeds { Cluster.check_labels returned _ }

  var cluster = options.cluster(cleans_itself: true)
  tally = workload.run(edit cluster, load, options.seed)
  print(session.perform(edit cluster, :settle))
  for id in cluster.members() { cluster.clean(id) }
  print(report.random_run(cluster, load, tally))
  print_summary(cluster)
}

fn print_summary(cluster: Cluster) {
  claim if succeeds { Cluster.check_labels returned _ }

  print(report.summary(cluster))
  cluster.check_labels()
}

fn print(lines: Str) {
  if lines.is_empty() { return }
  Console.print(lines.strip_suffix("\n") else panic("each line ends with a newline"))
}

fn main() -> u8 {
  // A disagreement with the full log is never swallowed.
  claim if Cluster.read failed _ or Cluster.check_labels failed _ { result == 1 }

  options = cli.read<Options>("logclean") catch e { return cli.report(e) }
  {
    match options.mode {
      :run(run) => run_script(options, run)
      :random(load) => run_random(options, load)
    }
  } catch e {
    return match e {
      io.Error(reason) => io.report(2, "logclean: {reason}")
      NotUtf8(_) => io.report(2, "logclean: the script isn't UTF-8")
      BadLine(line) => io.report(2, "logclean: line {line.number}: {line.problem.message}")
      Mismatch(mismatch) => io.report(
        1,
        "logclean: node {mismatch.node} disagrees with the full log as of entry {mismatch.as_of}",
      )
    }
  }

  0
}
