import ./lines { BadInput }

fn reprinted(input: Str) -> List<Text> {
  var paths = Paths.new()
  log = parse(edit paths, input)
  log.map(change => "{change.line}: {change.text(paths)}")
}

test "each action reads back as it was written" {
  line = each(
    "1 2 create folder a%20b",
    "-5 -5 delete d/x",
    "0 9223372036854775807 rename a d/b",
    "3 4 exchange a b",
    "3 4 link a d/b",
  )

  expect reprinted("# a note\n{line}\n") == ["2: {line}"]
}

test "a bad line of a log is refused by its number" {
  bad = each(
    "1 2",
    "2 1 delete a",
    "1.5 2 delete a",
    "1 9223372036854775808 delete a",
    "1 2 remove a",
    "1 2 create a",
    "1 2 create door a",
    "1 2 delete a b",
    "1 2 link a",
    "1 2 delete .",
    "1 2 rename a ../b",
  )

  expect reprinted("1 2 delete a\n{bad}") fails BadInput { line: 2, .. }
}
