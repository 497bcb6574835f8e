import ./lines { BadInput }

fn parsed(input: Str) -> TrialPlan {
  var paths = Paths.new()
  parse(edit paths, input)
}

test "a change is read as it is in a log" {
  words = each(
    "create file a",
    "create folder a%20b",
    "delete d/x",
    "rename a b",
    "exchange a b",
    "link a b",
  )
  var paths = Paths.new()
  logged = changes.parse(edit paths, "\n\n1 2 {words}")
  expect parse(edit paths, "# a note\n\n{words}\n") == [:make(3, logged[0].action)]
}

test "a plan may be empty, or wait for a path however it's spelled" {
  var paths = Paths.new()
  expect parsed(each("", "# nothing\n")).is_empty()
  expect parse(edit paths, "after ./d//a%20b/\nafter .")
    == [:wait_for(paths.parse("d/a%20b")), :wait_for(paths.parse("."))]
}

test "a bad line of a plan is refused by its number" {
  bad = each(
    "1 2 delete a",
    "after",
    "after a b",
    "after /a",
    "after ../a",
    "create link a",
    "create pipe a",
    "create socket a",
    "create device a",
    "delete .",
    "delete 100%",
    "rename a ../b",
  )

  expect parsed("delete a\n{bad}") fails BadInput { line: 2, .. }
}
