import ./effort { Effort }
import ./search { Settings }
import ./survey
import ./wording

// The evidence about a path, for a walk from 50 to 60. The inputs have semicolons between lines.
fn shown(first: Str, log_text: Str, last: Str, name: Str) -> List<Text> {
  var paths = Paths.new()
  first_survey = survey.parse(edit paths, first.replace(";", "\n"))
  log = changes.parse(edit paths, log_text.replace(";", "\n"))
  last_survey = survey.parse(edit paths, last.replace(";", "\n"))
  settings = Settings { is_in_order: false, effort: Effort { units_left: 100_000 } }
  histories = search.explain(edit paths, first_survey, log, last_survey, settings)
  path = paths.parse(name)
  facts = Witness.new(log, histories).facts(edit paths, path, Period { begin: 50, end: 60 })
  facts.map(fact => wording.fact_line(edit paths, log, fact).trim())
}

test "a path that nothing touches rests on the starting survey" {
  expect shown("file 1 a", "", "file 1 a", "a")
    == ["the starting survey has a", "50..60: the walk", "nothing touches a after that"]
  expect shown("", "", "", "a")
    == ["the starting survey doesn't have a", "50..60: the walk", "nothing touches a after that"]
}

test "a path is followed back through renames, and on to its next change" {
  log = "1 2 create file d/x; 3 4 rename d e; 5 6 exchange e f; 70 80 rename f g; 90 90 delete g/x"
  expect shown("folder 1 d; file 2 f", log, "file 2 e; folder 1 g", "f/x") == [
    "1..2: log line 1 (1 2 create file d/x) creates d/x",
    "3..4: log line 2 (3 4 rename d e) moves d/x to e/x",
    "5..6: log line 3 (5 6 exchange e f) swaps e/x and f/x",
    "50..60: the walk",
    "70..80: log line 4 (70 80 rename f g) moves f/x to g/x",
  ]
}

test "a change that only narrows another's time is cited too" {
  expect shown("", "0 99 create folder d; 5 6 create file d/x", "folder 1 d; file 2 d/x", "d") == [
    "0..6: log line 1 (0 99 create folder d) creates d",
    "0..6: log line 2 (5 6 create file d/x) limits that time",
    "50..60: the walk",
    "nothing touches d after that",
  ]
}

test "a phantom under a renamed folder is shown to have missed the rename" {
  expect shown("folder 1 d; file 2 d/x", "1 2 delete d/x; 3 4 rename d e", "folder 1 e", "e/x") == [
    "the starting survey doesn't have e/x",
    "log line 2 (3 4 rename d e) doesn't bring e/x, because d/x isn't there then",
    "1..2: log line 1 (1 2 delete d/x) deletes d/x",
    "50..60: the walk",
    "nothing touches e/x after that",
  ]
}

test "a long trail says where it was cut" {
  log = List.filled_by(12, n => "{n} {n} rename n{n} n{n + 1}").join(";")
  lines = shown("file 1 n0", log, "file 1 n12", "n12")
  expect lines.size == 13
  expect lines[..2] == [
    "the timeline command shows the earlier changes to n2",
    "2..2: log line 3 (2 2 rename n2 n3) moves n2 to n3",
  ]
}

test "a rename that does nothing isn't said to have left a path behind" {
  lines = shown("file 1 a; file 1 b", "1 2 rename a b; 2 3 delete b", "file 1 a", "b")
  expect not lines.any(line => line.contains("doesn't bring"))
}
