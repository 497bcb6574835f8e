fn parsed(input: Str) -> Report {
  var paths = Paths.new()
  parse(edit paths, input)
}

test "a path counts each time that it's reported, however it's spelled" {
  var paths = Paths.new()
  report = parse(edit paths, "begin 1\n1 .\n3 ./d/\n2 d\n3 end\nend 3\n")
  expect report.walk == Period { begin: 1, end: 3 }
  expect ["d", "end", "other", "."].map(name => report.times_reported(paths.parse(name)))
    == [2, 1, 0, 0]
}

test "a bad line of a report is refused by its number" {
  expect parsed(each("1 a\nend 2", "end 2", "begin soon")) fails BadInput { line: 1, .. }
  expect parsed(
    "begin 5\n" + each("4 a", "end 4", "begin 6", "5 a b", "a", "5 /a")
  ) fails BadInput { line: 2, .. }
  expect parsed("begin 5\n" + each("7 a\nend 6", "end 6\n6 a")) fails BadInput { line: 3, .. }
  expect parsed("begin 5\n7 a\n5 b\nend 6") fails BadInput { line: 4, .. }
}

test "a report that was cut short is refused" {
  expect parsed(each("", "begin 1", "begin 1\n2 a\n")) fails BadInput { line: none, .. }
}
