fn reprinted(input: Str) -> List<Text> {
  var paths = Paths.new()
  survey = parse(edit paths, input)
  survey.map((path, entry) => line_for(paths, path, entry))
}

test "a survey may have comments, any order and unknown inodes" {
  expect reprinted("# a note\n\nlink 18446744073709551615 ./d/x\r\nfolder\t-  d")
    == ["link 18446744073709551615 d/x", "folder - d"]
  expect reprinted("").is_empty()
}

test "a bad line of a survey is refused by its number" {
  bad = each("file 1", "file 1 a b", "door 1 b", "file -1 b", "file 1 .", "file 1 /b", "link 2 ./a")
  expect reprinted("file 1 a\n\n{bad}\n") fails BadInput { line: 3, .. }
}

test "a survey has to be a tree" {
  expect reprinted(each("file - d/x", "link - d\nfile - d/x")) fails BadInput {
    problem: "d/x is listed, but d isn't listed as a folder",
    ..,
  }
}
