// Returns the line numbers in each tangle.
fn tangled(log_text: Str) -> Text {
  var paths = Paths.new()
  log = changes.parse(edit paths, log_text.replace(";", "\n"))
  split(paths, log).map(tangle => tangle.map(step => "{log[step.change].line}").join("")).join(" ")
}

test tangled {
  ""                                => ""
  "0 9 delete d/a; 1 9 delete d/b; 2 9 delete da" => "1 2 3"
  "3 4 delete a; 1 2 create file a" => "2 1"
  "2 4 delete a; 1 2 create file a" => "21"
  "0 9 link a b; 1 9 link a c"      => "1 2"
  "0 9 link a b; 1 9 delete a"      => "12"
  "0 5 create folder d; 1 2 create file d/a; 3 9 rename b d/b; 6 9 create file d/c" => "123 4"
  "0 9 rename d e; 1 1 delete d/a; 5 5 create file e/a; 3 3 delete b" => "123 4"
}

test "a change that's between two of a tangle's is part of it" {
  expect tangled(
    "0 1 delete d/a; 0 9 rename d e; 1 1 rename d/b f; 3 3 rename f g; 5 5 rename g e/b"
  ) == "12345"
}
