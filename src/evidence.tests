import random
import ./cases
import ./inputs { Inputs, copies, usual }
import ./model
import ./reader
import ./search { Settings }
import ./wording

fn Witness.shown(edit self, edit paths: Paths, name: Str, walk: Period) -> List<Text> {
  path = paths.parse(name)
  is_there = @explanation.timeline(paths, path).during(walk) == :certain
  facts = @facts(edit paths, path, is_there, walk)
  facts.map(fact => wording.fact_line(edit paths, @log, fact).trim())
}

const usual_walk = Period { begin: 50, end: 60 }

// The evidence about a path, from a witness that has been asked nothing else.
fn shown(
  first: Str,
  log: Str,
  last: Str,
  name: Str,
  walk: Period = usual_walk,
  is_in_order: Bool = false,
) -> List<Text> {
  var given = Inputs(first, log, last)
  explanation = given.explain(Settings { ..usual, is_in_order })
  var witness = Witness(given.log, explanation)
  witness.shown(edit given.paths, name, walk)
}

test "a path that nothing touches rests on the starting survey" {
  expect shown("file 1 a", "", "file 1 a", "a")
    == ["the starting survey has a", "50..60: the walk", "nothing touches a after that"]
  expect shown("", "", "", "a")
    == ["the starting survey doesn't have a", "50..60: the walk", "nothing touches a after that"]
}

test "a path is followed back through renames, and on to its next change" {
  log = "1 2 create file d/x; 3 4 rename d e; 5 6 exchange e f; 70 80 rename f g; 90 90 delete g/x"
  expect shown("folder 1 d; file 2 f", log, "file 2 e; folder 1 g", "f/x") == [
    "1..2: log line 1 (1 2 create file d/x) creates d/x",
    "3..4: log line 2 (3 4 rename d e) moves d/x to e/x",
    "5..6: log line 3 (5 6 exchange e f) swaps e/x and f/x",
    "50..60: the walk",
    "70..80: log line 4 (70 80 rename f g) moves f/x to g/x",
  ]
}

test "a change that only narrows another's time is cited too" {
  expect shown("", "0 99 create folder d; 5 6 create file d/x", "folder 1 d; file 2 d/x", "d") == [
    "0..6: log line 1 (0 99 create folder d) creates d",
    "0..6: log line 2 (5 6 create file d/x) limits that time",
    "50..60: the walk",
    "nothing touches d after that",
  ]
}

test "a change that keeps the next one out of the walk is cited" {
  log = "70 71 delete d/x; 0 99 delete d"
  expect shown("folder 1 d; file 2 d/x", log, "", "d") == [
    "the starting survey has d",
    "50..60: the walk",
    "70..99: log line 2 (0 99 delete d) deletes d",
    "70..99: log line 1 (70 71 delete d/x) limits that time",
  ]
}

test "changes that overlap are all cited" {
  log = "1 3 delete a; 2 4 create link a; 70 72 rename a b; 71 73 create pipe a"
  expect shown("file 1 a", log, "pipe - a; link - b", "a") == [
    "1..4: log line 1 (1 3 delete a) deletes a",
    "1..4: log line 2 (2 4 create link a) creates a",
    "50..60: the walk",
    "70..73: log line 3 (70 72 rename a b) moves a to b",
    "70..73: log line 4 (71 73 create pipe a) creates a",
  ]
}

test "a phantom under a renamed folder is shown to have missed the rename" {
  expect shown("folder 1 d; file 2 d/x", "1 2 delete d/x; 3 4 rename d e", "folder 1 e", "e/x") == [
    "the starting survey doesn't have e/x",
    "log line 2 (3 4 rename d e) doesn't bring e/x, because d/x isn't there then",
    "1..2: log line 1 (1 2 delete d/x) deletes d/x",
    "50..60: the walk",
    "nothing touches e/x after that",
  ]
}

test "a phantom is followed back through each rename that didn't bring it" {
  log = "1 2 delete d/x; 3 4 rename d e; 5 6 rename e h; 7 8 rename h k"
  expect shown("folder 1 d; file 2 d/x", log, "folder 1 k", "k/x") == [
    "the starting survey doesn't have k/x",
    "log line 4 (7 8 rename h k) doesn't bring k/x, because h/x isn't there then",
    "the starting survey doesn't have h/x",
    "log line 3 (5 6 rename e h) doesn't bring h/x, because e/x isn't there then",
    "the starting survey doesn't have e/x",
    "log line 2 (3 4 rename d e) doesn't bring e/x, because d/x isn't there then",
    "1..2: log line 1 (1 2 delete d/x) deletes d/x",
    "50..60: the walk",
    "nothing touches k/x after that",
  ]
}

test "each folder that stood above a phantom in the walk is accounted for" {
  log = "1 2 rename a k; 51 52 exchange b k; 70 71 create file b/x"
  expect shown("folder 1 a; folder 2 b", log, "folder 1 b; file - b/x; folder 2 k", "k/x") == [
    "the starting survey doesn't have k/x",
    "log line 2 (51 52 exchange b k) doesn't bring k/x, because b/x isn't there then",
    "the starting survey doesn't have b/x",
    "70..71: log line 3 (70 71 create file b/x) creates b/x",
    "log line 1 (1 2 rename a k) doesn't bring k/x, because a/x isn't there then",
    "the starting survey doesn't have a/x",
    "50..60: the walk",
    "nothing touches k/x after that",
  ]
}

test "a slow rename may be the last, however many began after it" {
  log = "0 40 exchange a k; 5 6 exchange b k; 10 11 exchange c k"
  folders = "folder - a; folder - b; folder - c; folder - k"
  expect shown(folders, log, folders, "k/x")
    .has("log line 1 (0 40 exchange a k) doesn't bring k/x, because a/x isn't there then")
}

test "a change that keeps a rename from bringing a phantom is cited" {
  log = "0 99 rename d e; 5 6 create folder d; 7 8 create file d/x"
  expect shown("folder 1 d", log, "folder 1 e; folder - d; file - d/x", "e/x")
    .has("0..6: log line 2 (5 6 create folder d) limits that time")
}

test "a rename that may bring a phantom after the walk isn't said to leave it behind" {
  log = "0 99 exchange h k; 70 71 create file h/x; 0 99 exchange k h"
  lines = shown("folder 1 h; folder 2 k", log, "folder 1 h; file - h/x; folder 2 k", "k/x")
  expect not lines.any(line => line.contains("doesn't bring k/x"))
  expect lines.has("70..99: log line 1 (0 99 exchange h k) swaps h/x and k/x")
}

test "renames that race are each followed back" {
  log = "1 2 create file a; 5 6 rename a z; 5 6 rename b z"
  expect shown("file 1 b", log, "file - z", "z") == [
    "1..2: log line 1 (1 2 create file a) creates a",
    "the starting survey has b",
    "5..6: log line 2 (5 6 rename a z) moves a to z",
    "5..6: log line 3 (5 6 rename b z) moves b to z",
    "50..60: the walk",
    "nothing touches z after that",
    "the final survey has z",
  ]
}

test "the final survey is cited where it may be what settles the order" {
  (first, log) = ("file 1 new; file 2 f", "1 1 rename new f; 1 1 delete f")
  expect shown(first, log, "file 1 f", "f").last() == some("the final survey has f")
  expect shown(first, log, "", "f").last() == some("the final survey doesn't have f")
}

test "a long trail says where it was cut" {
  log = List.filled_by(12, n => "{n} {n} rename n{n} n{n + 1}").join(";")
  lines = shown("file 1 n0", log, "file 1 n12", "n12")
  expect lines.size == 13
  expect lines[..2] == [
    "the timeline command shows the earlier changes to n2",
    "2..2: log line 3 (2 2 rename n2 n3) moves n2 to n3",
  ]
}

test "a phantom's long trail says where it was cut" {
  log = List.filled_by(12, n => "{n} {n} rename n{n} n{n + 1}").join(";")
  lines = shown("folder 1 n0", log, "folder 1 n12", "n12/x")
  expect lines.count(line => line.contains("doesn't bring")) == 10
  expect lines.has(
    "the timeline command shows the earlier changes to n2/x and the folders above it"
  )
}

test "a file that was saved through a draft isn't traced through every other file's save" {
  log = List
    .filled_by(5, n => "{2 * n} {2 * n + 1} create file t; {2 * n + 1} {2 * n + 2} rename t f{n}")
    .join(";")
  lines = shown("", log, copies(5, "file - fN"), "f2")
  expect lines.any(line => line.ends_with("(4 5 create file t) creates t"))
  expect lines.filter(line => line.contains("f0") or line.contains("f4")) == []
}

test "a rename that does nothing isn't said to have left a path behind" {
  lines = shown("file 1 a; file 1 b", "1 2 rename a b; 2 3 delete b", "file 1 a", "b")
  expect not lines.any(line => line.contains("doesn't bring"))
}

test "the evidence satisfies a reader who tries it on every history" (
  seed: u64,
  is_in_order: Bool,
) {
  set_time_limit(120s)
  var rng = random.new(seed)
  for _ in 0..5 {
    case = cases.random_case(edit rng)
    tally = case.tally(is_in_order)
    pasts = tally.pasts.filter(reader.has_twins_in_order)
    if pasts.is_empty() { continue }
    var given = Inputs.of(case)
    explanation = given.explain(Settings { ..usual, is_in_order })
    var witness = Witness(given.log, explanation)
    for change, window in explanation.windows(case.log.size) {
      made = pasts.flat_map(past => past.made).filter(((_, line)) => line.number == change + 1)
      times = made.map(((time, _)) => case.origin + time)
      expect (times.min(), times.max()) == (some(window.earliest.time), some(window.latest.time))
    }

    for name in Set.of(cases.names + tally.possible.map((key, _) => key.0)) {
      end = max(rng.below(model.instants), rng.below(model.instants))
      begin = max(end - rng.below(3), 0)
      marks = Set.of(List.filled_by(end - begin + 1, offset => tally.mark(name, begin + offset)))
      if marks.has("?") { continue }
      walk = Period { begin: case.origin + begin, end: case.origin + end }
      lines = witness.shown(edit given.paths, name, walk)
      expect reader.doubt(case, pasts, name, (begin, end), lines, is_in_order) == none
    }
  }
}

// Ways to put something at fN by way of names that every round uses, and the path to ask about.
const rounds: List<(Text, Text, Text)> = [
  ("create file t; rename t fN", "file - fN", "fN"),
  ("create file t; rename t u; rename u fN", "file - fN", "fN"),
  ("create file fN; create file t; exchange t fN; delete t", "file - fN", "fN"),
  ("create folder t; create file t/x; rename t fN", "folder - fN; file - fN/x", "fN/x"),
  ("create folder t; create file t/x; delete t/x; rename t fN", "folder - fN", "fN/x"),
  ("create folder t; rename t u; rename u fN", "folder - fN", "fN/x"),
]

// Returns how many lines of evidence the middle round gets. Each call's window is `width` long,
// and they begin `pace` apart.
fn middle_round_size(
  round: (Text, Text, Text),
  count: Size,
  pace: Int,
  width: Int,
  is_in_order: Bool = false,
) -> Size {
  (calls, leaves, name) = round
  var log = "", time = 0
  for call in copies(count, calls).replace(";", "\n").lines() {
    log += "{time} {time + width} {call}\n"
    time += pace
  }

  walk = Period { begin: time + 9, end: time + 9 }
  shown("", log, copies(count, leaves), name.replace("N", "{count / 2}"), walk, is_in_order).size
}

test "the evidence is the same however often it has been asked for" {
  log = "1 2 create file t\n3 4 rename t a\n5 6 create link t\n7 8 rename t b"
  var given = Inputs("", log, "file - a; link - b")
  explanation = given.explain(usual)
  var witness = Witness(given.log, explanation)
  for name in ["a", "b"] {
    expected = shown("", log, "file - a; link - b", name)
    for _ in 0..50 {
      expect witness.shown(edit given.paths, name, usual_walk) == expected
    }
  }
}

test "a finding's evidence doesn't grow with the rest of the log" {
  round = rounds[each(0..rounds.size)]
  (pace, width) = each((2, 1), (1, 1), (2, 3), (1, 2))
  expect middle_round_size(round, 48, pace, width) == middle_round_size(round, 24, pace, width)
}

test "with a known order, the evidence is the same size however coarse the clock is" {
  round = rounds[each(0..rounds.size)]
  width = each(0, 3)
  expect middle_round_size(round, 48, 0, width, true) == middle_round_size(round, 1, 2, 1, true)
}
