import ./model { word }

expect parse("# a comment\n\n  set 1 2 #\r\nclean", 3)
  == [:submit(:set(word(1, 2), "#")), :clean(none)]

test "a mistake is reported with its line" {
  expect parse("settle\n{each("jump", "set 1 2", "set 1 2 A B")}", 3) fails BadLine {
    number: 2,
    problem: :unknown_command,
  }

  expect parse(each("reset -1", "wait x", "delete 1 9223372036854775808"), 3) fails BadLine {
    number: 1,
    problem: :bad_number,
  }

  expect parse(each("show 0", "read 4 1 1"), 3) fails BadLine { number: 1, problem: :unknown_node }
}

test "a read's entry is a whole number that fits in 63 bits" {
  expect parse("read 1 2 3\nread 1 2 3 0", 3)
    == [:read(1, word(2, 3), none), :read(1, word(2, 3), 0)]
  expect parse(
    "read 1 1 1 {each("-1", "+1", "1.0", "x", "9223372036854775808")}",
    3,
  ) fails BadLine { number: 1, problem: :bad_number }

  expect parse("read 1 1 1 1 1", 3) fails BadLine { number: 1, problem: :unknown_command }
}

test "only a join can name a new node, and only the next one" {
  expect parse("join 4\njoin 4\njoin 5\nretire 5", 3).last() == :submit(:retire(5))
  expect parse(
    "join 4\njoin 4\n{each("join 0", "join 6", "retire 5", "show 5")}",
    3,
  ) fails BadLine { number: 3, problem: :unknown_node }
}
