import random
import ./cases
import ./effort { Effort }
import ./inputs { Inputs }
import ./model
import ./printout
import ./report
import ./search { Settings }
import ./verdict
import ./wording

// Returns what's left of a first survey, if the last is the same.
fn kept(listed: Str, log_text: Str) -> Text {
  Inputs { paths, first, log, .. } = Inputs(listed, log_text, "")
  thinned =
    StandIns.new(paths, first, log.map(change => change.action), first).thinned(paths, first)
  thinned.keys().map(path => paths.text(path)).join(" ")
}

test "one path is kept of those that are alike, with the folders above it" {
  expect kept("folder 1 d; file 2 d/x; file 3 d/y; link 4 d/z", "0 0 rename d e") == "d d/x d/z"
  expect kept("folder 1 d; file 2 d/x; file 3 d/y; file 4 d/z", "0 0 delete d/z") == "d d/x d/z"
  expect kept("folder 1 d; file 2 d/x; file 3 d/y; file 4 y", "0 0 rename d e") == "d d/x d/y y"
  expect kept("folder 1 s; folder 2 t; folder 3 u; file 4 t/x; file 5 u/x", "") == "s t t/x"
}

test "the files that are read are separate, and two entries with one tag aren't" {
  Inputs { first, log, .. } =
    Inputs("file - a; file - b; file 1 c; file 1 d", "0 0 create file e", "")
  expect are_files_separate(first, log)

  [a, b, ..] = first.keys() else panic("they're listed")
  var spoiled = copy first
  spoiled[b] = each(first[a], Entry { kind: :file, inode: :created(1) })
  expect not are_files_separate(spoiled, log)
  expect not are_files_separate(first, [Change { ..log[0], action: :create(first[a], b) }])
}

// Returns all that `check` and then `timeline` would print with --in-order.
fn judged(case: model.Case, reported: Str, files_only: Bool, effects_per_line: Size?) -> Text {
  var given = Inputs.of(case)
  seen = report.parse(edit given.paths, reported)
  settings = Settings { is_in_order: true, effort: Effort(0) }
  explanation = given.explain(settings, effects_per_line) catch why {
    return wording.no_verdict(given.paths, given.log, why)
  }

  edit paths = given.paths
  findings = verdict.findings(edit paths, explanation, seen, files_only)
  var text = List<u8>()
  printout.print_findings(edit paths, given.log, explanation, seen, findings, s => text.extend(s))
  printout.print_spans(edit paths, given.log, explanation, s => text.extend(s))
  text.utf8_lossy()
}

test "stand-ins make no difference to what's printed" (seed: u64, files_only: Bool) {
  set_time_limit(120s)
  var rng = random.new(seed)
  for _ in 0..5 {
    var case = model.Case { ..cases.random_case(edit rng, bystanders: 30), origin: 0 }
    if rng.below(4) == 0 { cases.spoil_last(edit case, edit rng) }
    begin = rng.below(model.instants)
    end = begin + rng.below(2)
    seen = (case.first.keys() + case.last.keys() + ["c/x", "b/y/z"])
      .filter(_ => rng.below(3) == 0)
      .map(name => "{begin + rng.below(end - begin + 1)} {name}\n")
    reported = "begin {begin}\n{seen.join("")}end {end}"
    expect judged(case, reported, files_only, 0) == judged(case, reported, files_only, none)
  }
}
