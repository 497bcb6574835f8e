// These tests run the real main on a simulated machine. Those of its trials are in trial.tests.
import random
import server/scenarios { CommandResult, main_host, remove_file, run_command, write_file }
import ./cases
import ./inputs { copies }
import ./model

pub fn with_tree(scene: fn()) {
  scenarios.run(main, autostart: false, files: [("tree/d/x", ""), ("tree/a b", "")], scene)
}

test "a survey lists each entry's kind, inode and path" with scenarios {
  with_tree(() => {
    lines =
      run_command("survey tree").stdout.lines().map(line => line.words().map(word => Text(word)))
    expect lines.map(words => "{words[0]} {words[2]}") == ["file a%20b", "folder d", "file d/x"]
    expect Set.of(lines.filter_map(words => words[1].to_u64())).size == 3
  })
}

test "a tree that can't be read in full gets no survey" with scenarios {
  with_tree(() => {
    expect run_command("survey gone")
      == CommandResult { exit_code: 2, stderr: "walkcheck: \"gone\": no such file or folder\n" }

    main_host().edit_disk(disk => disk.denied = ["tree/d"])
    expect run_command("survey tree") == CommandResult {
      exit_code: 2,
      stderr: "walkcheck: can't survey tree: \"d\": access is denied\n",
    }
  })
}

pub fn checked(
  start: Str,
  log: Str,
  reported: Str,
  final: Str,
  options: Str = "",
) -> CommandResult {
  for (name, text) in [("start", start), ("log", log), ("report", reported), ("final", final)] {
    write_file(name, text)
  }

  run_command("check {options} start log report final")
}

// The lines that aren't indented.
pub fn headlines(result: CommandResult) -> List<Text> {
  result.stdout.lines().filter(line => not line.starts_with(" ")).map(line => Text(line))
}

pub const legitimate = CommandResult { stdout: "legitimate\n" }

test "an untouched path has to be reported exactly once" with scenarios {
  with_tree(() => {
    files = "file 1 a\nfile 2 b"
    expect checked(files, "", "begin 1\n1 b\n2 a\nend 2", files) == legitimate
    result = checked(files, "", "begin 1\n1 b\n2 b\n2 c\nend 2", files)
    expect result.exit_code == 1
    expect headlines(result) == [
      "omission a: it was there, untouched, for the whole walk, but it isn't in the report",
      "repeat b: it was there, untouched, for the whole walk, but it's on report lines 2, 3",
      "phantom c: it didn't exist at any time in the walk, but it's on report line 4",
      "not legitimate: 1 omission, 1 phantom, 1 repeat",
    ]
  })
}

test "each finding is printed with all of its evidence" with scenarios {
  with_tree(() => {
    reported = "begin 30\n31 e\n32 d/x\nend 40"
    expect checked("folder 1 d\nfile 2 d/x", "10 20 rename d e", reported, "folder 1 e\nfile 2 e/x")
      == CommandResult {
        exit_code: 1,
        stdout: """
          phantom d/x: it didn't exist at any time in the walk, but it's on report line 3
            10..20: log line 1 (10 20 rename d e) moves d/x to e/x
            30..40: the walk
            nothing touches d/x after that
          omission e/x: it was there, untouched, for the whole walk, but it isn't in the report
            the starting survey has d/x
            10..20: log line 1 (10 20 rename d e) moves d/x to e/x
            30..40: the walk
            nothing touches e/x after that
          not legitimate: 1 omission, 1 phantom, 0 repeats

          """,
      }
  })
}

test "a folder that may have moved in the walk may be seen under either name, both or neither"
    with scenarios {
  with_tree(() => {
    seen = each("", "15 d/x\n", "20 e/x\n", "15 d/x\n20 e/x\n")
    log = each("0 10", "12 13", "20 30", "0 30") + " rename d e"
    expect checked(
      "folder 1 d\nfile 2 d/x",
      log,
      "begin 10\n{seen}end 20",
      "folder 1 e\nfile 2 e/x",
    ) == legitimate
  })
}

test "a log that doesn't explain the final tree means no verdict, even on a bad report"
    with scenarios {
  with_tree(() => {
    reported = "begin 5\n5 ghost\nend 6"
    expect checked(
      "file 1 a\nfile 2 b",
      "1 2 create link c",
      reported,
      "file 7 b\nfile 8 c\npipe - d",
    )
      == CommandResult {
        exit_code: 3,
        stdout: """
          no verdict: the log doesn't explain the final tree
            a: the log leaves a file with inode 1, but the final tree has nothing
            b: the log leaves a file with inode 2, but the final tree has a file with inode 7
            c: the log leaves a link, but the final tree has a file with inode 8
            d: the log leaves nothing, but the final tree has a pipe

          """,
      }

    expect checked("", "\n1 2 delete a", reported, "") == CommandResult {
      exit_code: 3,
      stdout: "no verdict: the log can't have happened\n  log line 2 (1 2 delete a): a doesn't exist\n",
    }
  })
}

test "the final tree is surveyed if it's a folder" with scenarios {
  with_tree(() => {
    write_file("start", run_command("survey tree").stdout)
    write_file("log", "1 2 delete d/x")
    write_file("report", "begin 3\n3 a%20b\n3 d\nend 4")
    expect run_command("check start log report tree").exit_code == 3
    remove_file("tree/d/x")
    expect run_command("check start log report tree") == legitimate
  })
}

test "bad input is named by its file and line" with scenarios {
  with_tree(() => {
    expect checked("", "\n2 1 delete a", "begin 1\nend 1", "") == CommandResult {
      exit_code: 2,
      stderr: "walkcheck: \"log\", line 2: the earliest time is after the latest\n",
    }

    expect checked("", "", "begin 1", "") == CommandResult {
      exit_code: 2,
      stderr: "walkcheck: \"report\": the report has no `end TIME` line\n",
    }

    expect run_command("check start gone report final")
      == CommandResult { exit_code: 2, stderr: "walkcheck: \"gone\": no such file or folder\n" }
  })
}

test "a search that runs out of effort gives no verdict, and one with no choice needs none"
    with scenarios {
  with_tree(() => {
    (first, reported) = ("file 1 a\nfile 2 b", "begin 3\n3 z\nend 3")
    race = "1 2 rename a z\n1 2 rename b z"
    expect checked(first, race, reported, "file 1 z") == legitimate
    result = checked(first, race, reported, "file 1 z", "--effort 5")
    expect result.exit_code == 3
    expect headlines(result)
      == ["no verdict: the log's changes overlap in too many ways to try them all"]
    expect checked(
      first,
      "1 2 delete y\n1 2 rename a y\n2 2 rename b z",
      reported,
      "file 2 z",
      "--effort 0",
    ) == legitimate
  })
}

test "--in-order narrows a change's times by the lines around it" with scenarios {
  with_tree(() => {
    (log, last) = ("0 100 create file a\n1 2 create file b", "file 1 a\nfile 2 b")
    expect checked("", log, "begin 5\n5 b\nend 6", last) == legitimate
    expect checked("", log, "begin 5\n5 b\nend 6", last, "--in-order").stdout
      .starts_with("omission a:")
    expect checked("", "3 4 create file a\n1 2 create file b", "begin 5\nend 6", last, "--in-order")
      == CommandResult {
        exit_code: 3,
        stdout: """
          no verdict: the log can't have happened
            log line 1 (3 4 create file a)
            has to come before log line 2 (1 2 create file b), but its times are later

          """,
      }
  })
}

test "with --in-order, a save isn't traced through the others in its tick" with scenarios {
  with_tree(() => {
    expect checked(
      "",
      ["f1", "f2", "f3"].map(name => "0 0 create file t\n0 0 rename t {name}\n").join(""),
      "begin 5\n5 f1\n5 f3\n5 t\nend 5",
      "file - f1\nfile - f2\nfile - f3",
      "--in-order",
    )
      == CommandResult {
        exit_code: 1,
        stdout: """
          omission f2: it was there, untouched, for the whole walk, but it isn't in the report
            0..0: log line 3 (0 0 create file t) creates t
            0..0: log line 4 (0 0 rename t f2) moves t to f2
            5..5: the walk
            nothing touches f2 after that
          phantom t: it didn't exist at any time in the walk, but it's on report line 4
            0..0: log line 6 (0 0 rename t f3) moves t to f3
            5..5: the walk
            nothing touches t after that
          not legitimate: 1 omission, 1 phantom, 0 repeats

          """,
      }
  })
}

test "with --in-order, only the first change after the walk is cited" with scenarios {
  with_tree(() => {
    log = ["0 0", "9 9"].map(tick => "{tick} create file t\n{tick} rename t f\n".repeat(2)).join("")
    expect checked("", log, "begin 5\n5 t\nend 5", "file - f", "--in-order") == CommandResult {
      exit_code: 1,
      stdout: """
        omission f: it was there, untouched, for the whole walk, but it isn't in the report
          0..0: log line 3 (0 0 create file t) creates t
          0..0: log line 4 (0 0 rename t f) moves t to f
          5..5: the walk
          9..9: log line 6 (9 9 rename t f) moves t to f
        phantom t: it didn't exist at any time in the walk, but it's on report line 2
          0..0: log line 4 (0 0 rename t f) moves t to f
          5..5: the walk
          9..9: log line 5 (9 9 create file t) creates t
        not legitimate: 1 omission, 1 phantom, 0 repeats

        """,
    }
  })
}

test "a folder that's renamed there and back still gets its notes" with scenarios {
  with_tree(() => {
    first = "file 1 a\nfolder 2 d\nfile 3 d/x\n"
    log = "10 11 rename d e\n12 13 rename e d\n14 15 rename d e\n16 17 rename e d\n"
      + "18 19 create file d/n\n20 21 rename d e\n22 23 rename e d"
    reported = "begin 5\n6 d\n12 e/x\n15 e/n\n24 d/x\n25 d/x\nend 30"
    expect checked(first, log, reported, first + "file 4 d/n", "--in-order") == CommandResult {
      exit_code: 1,
      stdout: """
        omission a: it was there, untouched, for the whole walk, but it isn't in the report
          the starting survey has a
          5..30: the walk
          nothing touches a after that
        note e/n: it's on report line 4, at 15, but can only have existed later in the walk
        note d/x: it's on report lines 5, 6, which is allowed because it may have been changing
        not legitimate: 1 omission, 0 phantoms, 0 repeats

        """,
    }
  })
}

test "the timeline says when each path certainly and possibly existed" with scenarios {
  with_tree(() => {
    write_file("start", "folder 1 d\nfile 2 still")
    write_file("log", "10 50 create file d/x\n20 30 rename d e\n60 60 delete e/x")
    write_file("final", "folder 1 e\nfile 2 still")
    expect run_command("timeline start log final") == CommandResult {
      stdout: """
        d certain ..19
        d possible 20..30 (log line 2)
        d/x possible 10..30 (log lines 1, 2)
        e possible 20..30 (log line 2)
        e certain 31..
        e/x possible 20..30 (log line 2)
        e/x certain 31..59
        e/x possible 60..60 (log line 3)
        still certain ..

        """,
    }

    expect run_command("timeline start log start").exit_code == 3
  })
}

test "the timeline takes the same options as a check" with scenarios {
  with_tree(() => {
    write_file("start", "file 1 a\nfile 2 b")
    write_file("log", "0 9 rename a z\n1 2 rename b z")
    write_file("final", "file - z")
    expect run_command("timeline start log final").stdout.contains("z certain 10..\n")
    expect run_command("timeline --in-order start log final").stdout.contains("z certain 3..\n")
    expect run_command("timeline --effort 0 start log final").exit_code == 3
  })
}

test "the findings are the model's, and those that differ from the start cite the log" (
  seed: u64,
  is_in_order: Bool,
) with scenarios {
  set_time_limit(120s)
  var rng = random.new(seed)
  case = cases.random_case(edit rng)
  tally = case.tally(is_in_order)
  begin = rng.below(model.instants)
  end = begin + rng.below(model.instants - begin)
  var reported = "begin {case.origin + begin}\n", expected = List<Text>(), notes = List<Text>()
  for name in Set.of(cases.names + tally.possible.map((key, _) => key.0)).keys().sorted() {
    count = rng.below(3)
    reported += "{case.origin + end} {name}\n".repeat(count)
    marks = List.filled_by(end - begin + 1, offset => tally.mark(name, begin + offset))
    if marks.all(mark => mark == "#") and count == 0 { expected.push("omission {name}") }
    if marks.all(mark => mark == "#") and count == 2 { expected.push("repeat {name}") }
    if marks.all(mark => mark == ".") and count > 0 { expected.push("phantom {name}") }
    is_promised = marks.all(mark => mark == "#") or marks.all(mark => mark == ".")
    if not is_promised and count == 2 { notes.push("note {name}") }
  }

  with_tree(() => {
    (first, last) = (model.survey_text(case.first), model.survey_text(case.last))
    result = checked(
      first,
      case.log_text(),
      "{reported}end {case.origin + end}",
      last,
      if is_in_order { "--in-order" } else { "" },
    )
    heads = headlines(result).map(line => Text(line.cut(':').0))
    if tally.pasts.is_empty() {
      expect (result.exit_code, heads) == (3, ["no verdict"])
      return
    }

    if expected.is_empty() {
      expect (result.exit_code, heads) == (0, notes + ["legitimate"])
    } else {
      expect (result.exit_code, heads) == (1, expected + notes + ["not legitimate"])
    }

    for finding in expected {
      [fault, name] = finding.words().list() else panic("it's two words")
      past =
        (result.stdout.cut_text("{finding}:").1 else panic("it's listed")).cut_text(": the walk").0
      if case.first.has(name) == (fault == "phantom") { expect past.contains("log line") }
    }
  })
}

test "a path that might have existed is no phantom, even if it's reported too soon or twice"
    with scenarios {
  with_tree(() => {
    expect checked("", "7 8 create file a", "begin 1\n6 a\n7 a\nend 9", "file 1 a")
      == CommandResult {
        stdout: """
          note a: it's on report lines 2, 3, which is allowed because it may have been changing
          note a: it's on report line 2, at 6, but can only have existed later in the walk
          legitimate

          """,
      }

    expect checked("", "7 8 create file a", "begin 1\n7 a\nend 9", "file 1 a") == legitimate
    expect checked("", "7 8 create file a", "begin 1\n7 a\n6 a\nend 9", "file 1 a").stdout
      .contains("report line 3, at 6, but can only have existed later")
  })
}

test "a rename between two names of one file leaves both, even if its inode isn't known"
    with scenarios {
  with_tree(() => {
    (first, made) = each(
      ("file 1 a\nfile 2 c", ""),
      ("file - a\nfile - c", ""),
      ("file 2 c", "1 2 create file a\n"),
    )
    log = made + "10 11 link a b\n20 21 rename a b\n50 51 rename c a"
    expect checked(first, log, "begin 30\n31 a\n32 b\n33 c\nend 40", "file 2 a\nfile 1 b")
      == legitimate
  })
}

test "a link leaves its source certain, and is worded as a create" with scenarios {
  with_tree(() => {
    (log, last) = ("10 11 link a c\n32 33 link a b", "file 1 a\nfile 1 b\nfile 1 c")
    expect checked("file - a", log, "begin 30\nend 40", last) == CommandResult {
      exit_code: 1,
      stdout: """
        omission a: it was there, untouched, for the whole walk, but it isn't in the report
          the starting survey has a
          30..40: the walk
          nothing touches a after that
        omission c: it was there, untouched, for the whole walk, but it isn't in the report
          10..11: log line 1 (10 11 link a c) creates c
          30..40: the walk
          nothing touches c after that
        not legitimate: 2 omissions, 0 phantoms, 0 repeats

        """,
    }
  })
}

fn timelines(start: Str, log: Str, final: Str) -> List<Text> {
  for (name, text) in [("start", start), ("log", log), ("final", final)] { write_file(name, text) }
  run_command("timeline start log final").stdout.lines().map(line => Text(line))
}

test "two names stay one file wherever they move" with scenarios {
  with_tree(() => {
    log = "10 11 create file d/t\n20 21 link d/t u\n30 31 rename d e\n40 41 rename e/t u"
    expect timelines("folder 3 d", log, "folder 3 e\nfile 7 e/t\nfile 7 u") == [
      "d certain ..29",
      "d possible 30..31 (log line 3)",
      "d/t possible 10..11 (log line 1)",
      "d/t certain 12..29",
      "d/t possible 30..31 (log line 3)",
      "e possible 30..31 (log line 3)",
      "e certain 32..",
      "e/t possible 30..31 (log line 3)",
      "e/t certain 32..",
      "u possible 20..21 (log line 2)",
      "u certain 22..",
    ]
  })
}

test "a link is made while its source is still there" with scenarios {
  with_tree(() => {
    expect timelines("link 1 a", "10 30 link a b\n12 15 delete a", "link 1 b") == [
      "a certain ..11",
      "a possible 12..15 (log line 2)",
      "b possible 10..15 (log line 1)",
      "b certain 16..",
    ]
  })
}

// The lines that a check prints when it has no verdict.
fn refusal(start: Str, log: Str, final: Str) -> List<Text> {
  result = checked(start, log, "begin 30\nend 40", final)
  expect result.exit_code == 3
  result.stdout.lines().map(line => Text(line))
}

test "a true log isn't blamed for what was changed after it" with scenarios {
  with_tree(() => {
    log = "0 5 rename a b\n0 5 rename b a\n10 15 create file b"
    expect refusal("file 1 a\nfile 2 b", log, "file 3 b") == [
      "no verdict: the log doesn't explain the final tree",
      "  a: the log leaves a file with inode 1, but the final tree has nothing",
    ]
  })
}

test "a folder can't be linked" with scenarios {
  with_tree(() => {
    expect refusal("folder 1 d", "10 11 link d e", "folder 1 d\nfolder 1 e")
      == ["no verdict: the log can't have happened", "  log line 1 (10 11 link d e): d is a folder"]
  })
}

test "names of one file can't end with different inodes" with scenarios {
  with_tree(() => {
    expect refusal("file 1 a", "10 11 link a b", "file 1 a\nfile 2 b") == [
      "no verdict: the log doesn't explain the final tree",
      "  b: the log leaves a file with inode 1, but the final tree has a file with inode 2",
    ]

    log = "10 11 link a b\n12 13 link b c\n14 15 rename c d"
    expect refusal("file - a", log, "file 1 a\nfile - b\nfile 2 d") == [
      "no verdict: the log doesn't explain the final tree",
      "  a and d are one file in the log, but the final tree gives them inodes 1 and 2",
    ]
  })
}

test "with --files-only, no other kind is owed" with scenarios {
  with_tree(() => {
    all = "file 1 a\nfolder 2 d\nfile 3 d/x\nlink 4 l\npipe 5 p\nsocket 6 s\ndevice 7 v\n"
    reported = "begin 30\n31 a\n32 d/x\nend 40\n"
    order = each("", "--in-order")
    expect checked(all, "", reported, all, "--files-only {order}") == legitimate

    omissions = ["d", "l", "p", "s", "v"].map(name => """
      omission {name}: it was there, untouched, for the whole walk, but it isn't in the report
        the starting survey has {name}
        30..40: the walk
        nothing touches {name} after that

      """)
    expect checked(all, "", reported, all, order) == CommandResult {
      exit_code: 1,
      stdout: omissions.join("") + "not legitimate: 5 omissions, 0 phantoms, 0 repeats\n",
    }

    refused = run_command("timeline start log final --files-only {order}")
    expect refused.exit_code == 2
      and refused.stdout == ""
      and refused.stderr.contains("--files-only")
  })
}

test "with --files-only, a file is still owed under its folder's new name" with scenarios {
  with_tree(() => {
    expect checked(
      "folder 1 d\nfile 2 d/x\nfile 3 d/y",
      "10 20 rename d e\n22 23 create folder n",
      "begin 30\n31 e/y\nend 40",
      "folder 1 e\nfile 2 e/x\nfile 3 e/y\nfolder 4 n",
      each("--files-only", "--files-only --in-order"),
    )
      == CommandResult {
        exit_code: 1,
        stdout: """
          omission e/x: it was there, untouched, for the whole walk, but it isn't in the report
            the starting survey has d/x
            10..20: log line 1 (10 20 rename d e) moves d/x to e/x
            30..40: the walk
            nothing touches e/x after that
          not legitimate: 1 omission, 0 phantoms, 0 repeats

          """,
      }
  })
}

test "with --files-only, a folder can still be a repeat or a phantom" with scenarios {
  with_tree(() => {
    expect checked(
      "folder 1 d\nfolder 2 e\nfolder 3 g",
      "10 11 delete g",
      "begin 30\n31 d\n32 d\n33 g\nend 40",
      "folder 1 d\nfolder 2 e",
      "--files-only",
    )
      == CommandResult {
        exit_code: 1,
        stdout: """
          repeat d: it was there, untouched, for the whole walk, but it's on report lines 2, 3
            the starting survey has d
            30..40: the walk
            nothing touches d after that
          phantom g: it didn't exist at any time in the walk, but it's on report line 4
            10..11: log line 1 (10 11 delete g) deletes g
            30..40: the walk
            nothing touches g after that
          not legitimate: 0 omissions, 1 phantom, 1 repeat

          """,
      }
  })
}

test "the kind that counts is the one during the walk, and not in either survey" with scenarios {
  with_tree(() => {
    (outer, inner, code) = each(("folder", "file", 1), ("file", "folder", 0))
    log = "29 29 delete a\n29 29 create {inner} a\n41 41 delete a\n41 41 create {outer} a"
    options = "--files-only --in-order"
    expect checked("{outer} 1 a", log, "begin 30\nend 40", "{outer} 2 a", options).exit_code == code
  })
}

test "a path isn't owed as a file if a link may have won the race to it" with scenarios {
  with_tree(() => {
    (first, log) = ("link 1 a\nfile 2 b", "1 2 rename a z\n1 2 rename b z\n50 51 delete z")
    reported = "begin 30\nend 40"
    expect checked(first, log, reported, "", "--files-only") == legitimate
    blamed = checked(first, log, reported, "", each("", "--files-only --in-order"))
    expect blamed.stdout.starts_with("omission z:")
  })
}

// Returns each line that isn't indented, joined to the indented ones after it.
fn paragraphs(result: CommandResult) -> List<Text> {
  result.stdout.replace("\n ", "\t").lines().map(line => Text(line))
}

test "--files-only drops the omissions of what the model may not have as a file, and no more" (
  seed: u64,
  is_in_order: Bool,
  is_race: Bool,
) with scenarios {
  set_time_limit(120s)
  var rng = random.new(seed)
  case = if is_race { cases.random_mixed_race(edit rng) } else { cases.random_case(edit rng) }
  tally = case.tally(is_in_order)
  begin = rng.below(model.instants)
  end = min(begin + rng.below(2), model.instants - 1)
  seen = cases.names.map(name => "{case.origin + end} {name}\n".repeat(max(rng.below(5) - 2, 0)))
  reported = "begin {case.origin + begin}\n{seen.join("")}end {case.origin + end}"
  with_tree(() => {
    (first, last) = (model.survey_text(case.first), model.survey_text(case.last))
    order = if is_in_order { "--in-order" } else { "" }
    whole = checked(first, case.log_text(), reported, last, order)
    result = checked(first, case.log_text(), reported, last, "{order} --files-only")
    if tally.pasts.is_empty() {
      expect result == whole
      return
    }

    kept = paragraphs(whole).filter(text => {
      name = text.cut(':').0.strip_prefix("omission ") else return not text.contains("legitimate")
      tally.has_file(name, end)
    })

    counts = ["omission", "phantom", "repeat"].map(fault => {
      kept.count(text => text.starts_with(fault)).with_noun(fault, "{fault}s")
    })

    expect (result.exit_code, paragraphs(result))
      == if kept.all(text => text.starts_with("note")) {
        (0, kept + ["legitimate"])
      } else {
        (1, kept + ["not legitimate: {counts.join(", ")}"])
      }
  })
}

fn races(lines: Str) -> Text { copies(30, lines) }

test "races on separate names get a verdict, though the final tree doesn't say who won"
    with scenarios {
  with_tree(() => {
    (cleanup, last) = each(("", races("file - zN")), (races("2T0 2T1 delete zN"), ""))
    log = races("T0 T5 rename aN zN\nT0 T5 rename bN zN") + cleanup
    reported = "begin 1000\n{races("1001 zN")}end 1010"
    expect checked(races("file 1T aN\nfile 2T bN"), log, reported, last, "--effort 100000")
      == legitimate
  })
}

test "races in one folder that's deleted last get a verdict, with its evidence" with scenarios {
  with_tree(() => {
    first = "folder 1 w\n" + races("file 1T w/aN\nfile 2T w/bN")
    log = races("T0 T5 rename w/aN w/zN\nT0 T5 rename w/bN w/zN\n2T0 2T1 delete w/zN")
      + "4000 4001 delete w"
    reported = "begin 1000\n1001 w/a1\n1001 w\n{races("1001 w/zN").cut('\n').1 else ""}end 1010"
    expect checked(first, log, reported, "", "--effort 100000") == CommandResult {
      exit_code: 1,
      stdout: """
        phantom w/a1: it didn't exist at any time in the walk, but it's on report line 2
          10..15: log line 4 (10 15 rename w/a1 w/z1) moves w/a1 to w/z1
          1000..1010: the walk
          nothing touches w/a1 after that
        omission w/z0: it was there, untouched, for the whole walk, but it isn't in the report
          the starting survey has w/a0
          the starting survey has w/b0
          0..5: log line 1 (0 5 rename w/a0 w/z0) moves w/a0 to w/z0
          0..5: log line 2 (0 5 rename w/b0 w/z0) moves w/b0 to w/z0
          1000..1010: the walk
          2000..2001: log line 3 (2000 2001 delete w/z0) deletes w/z0
        not legitimate: 1 omission, 1 phantom, 0 repeats

        """,
    }
  })
}

const linking_jobs = "0 1 create file aN\n0 1 create file bN\n2 3 link aN tN\n"
  + "10 15 rename tN zN\n10 15 rename bN zN\n"

test "separate races with hard links get a verdict" with scenarios {
  with_tree(() => {
    log = races("{linking_jobs}20 21 delete aN")
    reported = "begin 30\n{races("30 zN")}end 40"
    expect checked("", log, reported, races("file 1T zN"), "--effort 100000") == legitimate
  })
}

test "separate races with hard links get a verdict if the files' other names are kept"
    with scenarios {
  with_tree(() => {
    log = races("{linking_jobs}20 21 rename aN kN")
    reported = "begin 30\n{races("30 zN\n30 kN").replace("30 k0\n", "")}end 40"
    expect checked("", log, reported, races("file 1T zN\nfile 1T kN"), "--effort 100000")
      == CommandResult {
        exit_code: 1,
        stdout: """
          omission k0: it was there, untouched, for the whole walk, but it isn't in the report
            0..1: log line 1 (0 1 create file a0) creates a0
            20..21: log line 6 (20 21 rename a0 k0) moves a0 to k0
            30..40: the walk
            nothing touches k0 after that
          not legitimate: 1 omission, 0 phantoms, 0 repeats

          """,
      }
  })
}

// The folder d and its thirty files, which are enough to get stand-ins if it's renamed 22 times.
fn large_folder() -> Text {
  "folder 1 d\n" + List.filled_by(30, n => "file {n + 2} d/f{n}\n").join("")
}

// The folder is at e during the walk, and the report leaves out e/f17.
fn checked_after_renames(final: Str) -> CommandResult {
  moves = List.filled_by(21, n => "{n + 1} {n + 1} rename {["d e", "e d"][n % 2]}\n")
  reported = "begin 30\n31 e\n{copies(30, "32 e/fN").replace("32 e/f17\n", "")}end 35"
  checked(large_folder(), moves.join("") + "40 41 rename e d", reported, final, "--in-order")
}

test "a path that has a stand-in gets evidence in its own name" with scenarios {
  with_tree(() => {
    expect checked_after_renames(large_folder()) == CommandResult {
      exit_code: 1,
      stdout: """
        omission e/f17: it was there, untouched, for the whole walk, but it isn't in the report
          the timeline command shows the earlier changes to e/f17
          12..12: log line 12 (12 12 rename e d) moves e/f17 to d/f17
          13..13: log line 13 (13 13 rename d e) moves d/f17 to e/f17
          14..14: log line 14 (14 14 rename e d) moves e/f17 to d/f17
          15..15: log line 15 (15 15 rename d e) moves d/f17 to e/f17
          16..16: log line 16 (16 16 rename e d) moves e/f17 to d/f17
          17..17: log line 17 (17 17 rename d e) moves d/f17 to e/f17
          18..18: log line 18 (18 18 rename e d) moves e/f17 to d/f17
          19..19: log line 19 (19 19 rename d e) moves d/f17 to e/f17
          20..20: log line 20 (20 20 rename e d) moves e/f17 to d/f17
          21..21: log line 21 (21 21 rename d e) moves d/f17 to e/f17
          30..35: the walk
          40..41: log line 22 (40 41 rename e d) moves e/f17 to d/f17
        not legitimate: 1 omission, 0 phantoms, 0 repeats

        """,
    }
  })
}

test "each difference in a large renamed folder is listed" with scenarios {
  with_tree(() => {
    final =
      large_folder().replace("19 d/f17", "99 d/f17").replace("file 25 d/f23\nfile 26 d/f24\n", "")
    expect checked_after_renames(final) == CommandResult {
      exit_code: 3,
      stdout: """
        no verdict: the log doesn't explain the final tree
          d/f17: the log leaves a file with inode 19, but the final tree has a file with inode 99
          d/f23: the log leaves a file with inode 25, but the final tree has nothing
          d/f24: the log leaves a file with inode 26, but the final tree has nothing

        """,
    }
  })
}

test "the evidence names a rename that didn't bring a path, and a change that limits a time"
    with scenarios {
  with_tree(() => {
    expect checked(
      "folder 1 d\nfile 2 d/a%20b",
      "1 2 delete d/a%20b\n3 4 rename d e\n0 99 create folder n\n5 6 create file n/x",
      "begin 50\n51 .\n52 ./e/\n53 ./e//a%20b\n54 n/x\nend 60",
      "folder 1 e\nfolder 3 n\nfile 4 n/x",
    )
      == CommandResult {
        exit_code: 1,
        stdout: """
          phantom e/a%20b: it didn't exist at any time in the walk, but it's on report line 4
            the starting survey doesn't have e/a%20b
            log line 2 (3 4 rename d e) doesn't bring e/a%20b, because d/a%20b isn't there then
            1..2: log line 1 (1 2 delete d/a%20b) deletes d/a%20b
            50..60: the walk
            nothing touches e/a%20b after that
          omission n: it was there, untouched, for the whole walk, but it isn't in the report
            0..6: log line 3 (0 99 create folder n) creates n
            0..6: log line 4 (5 6 create file n/x) limits that time
            50..60: the walk
            nothing touches n after that
          not legitimate: 1 omission, 1 phantom, 0 repeats

          """,
      }
  })
}

test "the evidence quotes the final survey if that settles a race" with scenarios {
  with_tree(() => {
    log = "1 3 rename new f\n2 4 delete f"
    expect checked("file 1 new\nfile 2 f", log, "begin 10\nend 20", "file 1 f") == CommandResult {
      exit_code: 1,
      stdout: """
        omission f: it was there, untouched, for the whole walk, but it isn't in the report
          the starting survey has new
          2..3: log line 1 (1 3 rename new f) moves new to f
          2..3: log line 2 (2 4 delete f) deletes f
          10..20: the walk
          nothing touches f after that
          the final survey has f
        not legitimate: 1 omission, 0 phantoms, 0 repeats

        """,
    }
  })
}

test "there's no timeline if the final tree splits a file" with scenarios {
  with_tree(() => {
    expect timelines("file - a", "10 11 link a b\n12 13 rename b c", "file 1 a\nfile 2 c") == [
      "no verdict: the log doesn't explain the final tree",
      "  a and c are one file in the log, but the final tree gives them inodes 1 and 2",
    ]
  })
}

test "a search that gives up says where, and what to try" with scenarios {
  with_tree(() => {
    race = "1 5 rename a z\n2 6 rename b z"
    expect checked("file 1 a\nfile 2 b", race, "begin 10\n11 z\nend 20", "file 1 z", "--effort 0")
      == CommandResult {
        exit_code: 3,
        stdout: """
          no verdict: the log's changes overlap in too many ways to try them all
            the search gave up near log line 1 (1 5 rename a z)
            pass --in-order if its lines are in the true order, or else a larger --effort

          """,
      }
  })
}
