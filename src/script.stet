// Reads a script, which has one command on each line.
import ./log_entries { Change, Word }

pub type Command =
  | submit(Change)
  | read(node: Int, Word, entry: Int?)
  | offline(node: Int)
  | isolate(node: Int)
  | online(node: Int)
  | clean(node: Int?)  // With no node, each in turn.
  | interrupt(node: Int, writes: Int)
  | wait(ticks: Int)
  | settle
  | show(node: Int)

pub table Problem | message: LogLine {
  unknown_command | "unknown command, or the wrong number of arguments"
  bad_number      | "expected a whole number from 0 to 2^63 - 1"
  unknown_node    | "no node has that number"
}

pub data BadLine { number: Int, problem: Problem }

// Only a whole line can be a comment, since # is a label in some tag sets.
pub fn parse(script: Str, founders: Int) -> List<Command> {
  var commands = List<Command>(), highest = founders
  for at, line in script.lines() {
    if line.is_blank() or line.trim_start().starts_with("#") { continue }
    command = parse_command(line, highest) catch problem {
      fail BadLine { number: at + 1, problem }
    }

    if command is :submit(:join(id)) { highest = max(highest, id) }
    commands.push(command)
  }

  commands
}

fn parse_command(line: Str, highest: Int) -> Command {
  match line.words().list() {
    ["set", sentence, position, label] => :submit(:set(parse_word(sentence, position), label))
    ["delete", sentence, position] => :submit(:delete(parse_word(sentence, position)))
    ["reset", sentence] => :submit(:reset(parse_number(sentence)))
    ["join", node] if parse_number(node) - 1 == highest => :submit(:join(highest + 1))
    ["join", node] => :submit(:join(parse_node(node, highest)))
    ["retire", node] => :submit(:retire(parse_node(node, highest)))
    ["read", node, sentence, position] =>
      :read(parse_node(node, highest), parse_word(sentence, position), none)
    ["read", node, sentence, position, entry] =>
      :read(parse_node(node, highest), parse_word(sentence, position), parse_number(entry))
    ["offline", node] => :offline(parse_node(node, highest))
    ["isolate", node] => :isolate(parse_node(node, highest))
    ["online", node] => :online(parse_node(node, highest))
    ["clean"] => :clean(none)
    ["clean", node] => :clean(parse_node(node, highest))
    ["interrupt", node, writes] => :interrupt(parse_node(node, highest), parse_number(writes))
    ["wait", ticks] => :wait(parse_number(ticks))
    ["settle"] => :settle
    ["show", node] => :show(parse_node(node, highest))
    else => fail Problem.unknown_command
  }
}

fn parse_number(text: Str) -> Int { text.parse_digits(10) else fail Problem.bad_number }

fn parse_word(sentence: Str, position: Str) -> Word {
  Word { sentence: parse_number(sentence), position: parse_number(position) }
}

fn parse_node(text: Str, highest: Int) -> Int {
  claim if succeeds { 1 <= result <= highest }

  id = parse_number(text)
  if id < 1 or id > highest { fail Problem.unknown_node }
  id
}
