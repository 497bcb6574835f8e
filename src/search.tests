import random
import ./cases
import ./inputs { Inputs, copies, usual }
import ./model
import ./survey
import ./timeline { Period }
import ./tree { Obstacle }

// Draws each path at six instants from `origin` on: # if it's certain, ? if it's possible, or else
// a dot. With `shows_files`, one that's certainly a file is an F.
fn drawn(
  first: Str,
  log: Str,
  last: Str,
  names: [Text],
  settings: Settings = usual,
  origin: Int = 0,
  shows_files: Bool = false,
) -> List<Text> {
  var given = Inputs(first, log, last)
  explanation = given.explain(settings)
  wanted = names.map(name => given.paths.parse(name))
  instants = List.filled_by(model.instants, time => {
    explanation.standings(edit given.paths, Period { begin: origin + time, end: origin + time })
  })

  wanted.map(path => {
    instants
      .map(standings => match standings[Int(path)].existence {
        :impossible => "."
        :possible => "?"
        :certain if shows_files and standings[Int(path)].is_file => "F"
        :certain => "#"
      })
      .join("")
  })
}

fn with_effort(units: Int) -> Settings { Settings { ..usual, effort: Effort(units) } }

// A test's tangles are all small, so the search only takes them apart if it's told to.
fn settings_for(is_in_order: Bool, is_taken_apart: Bool) -> Settings {
  small_tangle: Size = if is_taken_apart { 0 } else { usual.small_tangle }
  Settings { ..usual, is_in_order, small_tangle }
}

test "a rename carries descendants along" {
  expect drawn("folder 1 d\nfile 2 d/x", "2 3 rename d e", "folder 1 e\nfile 2 e/x", ["d/x", "e/x"])
    == ["##??..", "..??##"]
}

test "a change narrows the times of one that it depends on, whichever is listed first" {
  log = each("0 5 create folder d\n1 2 create file d/x", "1 2 create file d/x\n0 5 create folder d")
  expect drawn("", log, "folder 1 d\nfile 2 d/x", ["d", "d/x"]) == ["???###", ".??###"]
}

test "the tightest of several changes in a folder narrows the folder's times" {
  made = "0 5 create folder d\n1 4 create file d/a\n2 2 create file d/b"
  expect drawn("", made, "folder 1 d\nfile 2 d/a\nfile 3 d/b", ["d"]) == ["???###"]
  gone = "3 3 delete d/a\n0 5 rename d/b c\n1 4 delete d"
  expect drawn("folder 1 d\nfile 2 d/a\nfile 3 d/b", gone, "file 3 c", ["d"]) == ["###??."]
}

test "a change narrows a folder's times, or waits for its rename, from any depth below it" {
  depth = each(0..12)
  file = "/s".repeat(depth) + "/x"
  in_d = List.filled_by(depth + 1, level => "folder - d{"/s".repeat(level)}\n").join("")
  in_e = in_d.replace(" d", " e")
  expect drawn(in_d, "0 5 rename d e\n3 3 create file d{file}", in_e + "file - e{file}", ["d", "e"])
    == ["###???", "...???"]
  expect drawn(in_d, "2 2 create file e{file}\n1 5 rename d e", in_e + "file - e{file}", ["d", "e"])
    == ["#??...", ".??###"]
}

test "a path that only another order would make is possible" {
  log = "1 2 rename a b\n1 2 rename b a\n1 2 create file a/x"
  expect drawn("folder 1 a", log, "folder 1 a\nfile 2 a/x", ["b/x"]) == [".??..."]
  expect drawn("folder 1 a", log, "folder 1 a\nfile 2 a/x", ["b/x"], Settings {
    ..usual,
    is_in_order: true,
  }) == ["......"]
}

test "the last survey can settle the order" {
  (first, log) = ("file 1 new\nfile 2 f", "1 1 rename new f\n1 1 delete f")
  expect drawn(first, log, "file 1 f", ["f"]) == ["#?####"]
  expect drawn(first, log, "", ["f"]) == ["#?...."]
}

test "the inodes settle a race, whichever bit they differ in" {
  other = u64(1) ^ (u64(1) << each(0..64))
  (first, log) = ("file 1 a\nfile {other} b", "1 2 rename a z\n1 2 rename b z")
  expect drawn(first, log, "file {each(u64(1), other)} z", ["z"]) == [".??###"]
}

test "orders that leave the same files in other places are told apart, in a large survey too" {
  gap = each(0, 63, 255)
  between = List.filled_by(gap, n => "file - X{n}\n").join("")
  rest = [between.replace("X", "p"), between.replace("X", "q")]
  (a, b, c) = each((2, 3, 1), (3, 1, 2))
  expect drawn(
    "file 1 a\n{rest[0]}file 2 b\n{rest[1]}file 3 c",
    "1 2 exchange a b\n1 2 exchange b c",
    "file {a} a\n{rest[0]}file {b} b\n{rest[1]}file {c} c",
    ["b"],
  ) == ["#??###"]
}

fn many(lines: Str) -> Text { copies(200, lines) }

test "changes that aren't related may all overlap" {
  expect drawn("", many("1 3 create file N"), many("file - N"), ["7"]) == [".???##"]
}

test "a folder's whole life may be in one window, and listed backward" {
  log = "1 4 delete e\n"
    + many("1 3 delete e/N")
    + "1 4 rename d e\n"
    + many("2 4 create file d/N")
    + "0 5 create folder d"
  expect drawn("", log, "", ["d", "d/7", "e", "e/7"]) == ["????..", "..??..", "..???.", "..??.."]
  expect drawn("", log + "\n1 4 delete e/never", "", []) fails :impossible(403, _)
}

test "the only order that works has to fit the times" {
  log = "3 4 create folder d\n0 5 rename d e\n1 2 create file e/x"
  expect drawn("", log, "folder 1 e\nfile 2 e/x", []) fails Unexplained.times_clash(0, 2)
}

test "many races, each of which the last survey settles, don't multiply" {
  (first, log) = (many("file 1 aN\nfile 2 bN"), many("1 2 rename aN zN\n1 2 rename bN zN"))
  expect drawn(first, log, many(each("file 1 zN", "file 2 zN")), ["z7"]) == [".??###"]
}

test "many races that the last survey leaves open don't multiply" {
  (first, log) = (many("file 1 aN\nfile - bN"), many("1 2 rename aN zN\n1 2 rename bN zN"))
  expect drawn(first, log, many(each("file - zN", "file 1 zN")), ["z7"]) == [".??###"]
}

test "an order that leaves a file in a folder which is deleted later is dropped at once" {
  first = "folder - w\n" + many("file 1 w/aN\nfile 2 w/zN")
  log = "9 9 delete w\n" + many("1 2 rename w/aN w/zN\n0 4 delete w/zN")
  expect drawn(first, log, "", ["w/z7"]) == ["#????."]
  stuck = "\n1 2 rename a w/y\n1 2 rename b w/y"
  expect drawn(first + "file - a\nfile - b", log + stuck, "", []) fails :impossible(0, Obstacle {
    reason: :not_empty,
    ..,
  })
}

test "an order isn't dropped if its file is moved out of the folder before that's deleted" {
  first = "folder - w\nfolder - w/s\n" + many("file - w/s/aN\nfile - w/s/bN")
  log = many("0 1 rename w/s/aN w/s/zN\n0 1 rename w/s/bN w/s/zN") + "3 3 delete w\n"
  (rescue, last) = each(
    ("2 2 rename w/s s", "folder - s\n" + many("file - s/zN")),
    ("2 2 rename w v\n2 2 create folder w", "folder - v\nfolder - v/s\n" + many("file - v/s/zN")),
    (many("2 2 rename w/s/zN N") + "2 2 delete w/s", many("file - N")),
  )
  expect drawn(first, log + rescue, last, ["w/s/z7"]) == ["???..."]
}

test "an order that leaves a renamed folder without one of its files is dropped at once" {
  first = many("folder - dN\nfile 1 dN/z\nfile 2 aN")
  log = many("1 2 rename aN dN/z\n0 3 delete dN/z\n4 4 rename dN eN")
  expect drawn(first, log, many("folder - eN\nfile - eN/z"), ["d7/z"]) == ["???#?."]
}

test "times that clash are found, among many races in a folder that's being created" {
  log = "3 3 create folder w/s\n2 2 create file w/s/x\n0 5 create folder w\n"
    + many("1 2 rename aN w/zN\n1 2 rename bN w/zN")
  expect drawn(many("file 1 aN\nfile 2 bN"), log, "", []) fails Unexplained.times_clash(0, 1)
}

test "changes whose times give their order need no search, though their folder's create is slow" {
  log = "0 5 create folder w\n" + many("1 1 create file w/N\n2 2 delete w/N\n3 3 create pipe w/N")
  expect drawn("", log, "folder - w\n" + many("pipe - w/N"), ["w", "w/7"]) == ["??####", ".???##"]
}

test "a tangle that's left whole narrows its own bookends" {
  log = "2 5 rename y y\n2 4 delete y\n1 4 link x y\n0 1 create file y\n0 5 delete x"
  expect drawn("file 1 x", log, "file - y", ["x"]) == ["##????"]
}

test "races that reach outside a folder narrow its delete just as far as all of their orders do" {
  first = "folder - w\n" + many("file 1 w/aN\nfile 2 bN")
  log = "0 5 delete w\n" + many("0 4 rename w/aN zN\n2 4 rename bN zN")
  expect drawn(first, log, many(each("file - zN", "file 2 zN")), ["w"]) == ["??????"]
  expect drawn(first, log, many("file - zN").replace("- z7\n", "1 z7\n"), ["w"]) == ["##????"]
}

test "races that reach outside a folder narrow its create just as far as all of their orders do" {
  first = many("file 1 aN\nfile 2 bN")
  log = "0 5 create folder w\n" + many("1 5 rename aN w/zN\n1 3 rename bN aN")
  last = "folder - w\n" + many("file 2 w/zN")
  expect drawn(first, log, last, ["w"]) == ["??????"]
  expect drawn(first, log, last.replace("file 2 w/z7\n", "file 1 w/z7\nfile 2 a7\n"), ["w"])
    == ["????##"]
}

test "races that share no path still have to agree on a linked file's inode" {
  first = "file - t\nfile 1 b\nfile 2 d"
  log = "0 0 link t a\n0 0 rename t c\n"
    + "1 1 rename a y\n1 1 rename b y\n3 3 rename c z\n3 3 rename d z"
  last =
    each("file 1 y\nfile 2 z", "file 7 y\nfile 2 z", "file 1 y\nfile 7 z", "file 7 y\nfile 7 z")
  expect drawn(first, log, last, ["z"]) == ["...?##"]
  expect drawn(first, log, "file 7 y\nfile 8 z", []) fails Unexplained.splits_file(_, _)
    | Unexplained.differs([_])
}

test "two orders aren't merged if only one of them fixes a linked file's inode" {
  // If t lands on y, then z can't have inode 8. So b does, and comes after a.
  log = "0 0 link t a\n" + each("0 5 rename a y\n1 1 rename b y", "1 1 rename b y\n0 5 rename a y")
  expect drawn("file - t\nfile - b", log + "\n9 9 rename t z", "file 7 y\nfile 8 z", ["y"])
    == ["??####"]
  expect drawn("file - t\nfile - b", log + "\n9 9 rename t z", "file 7 y\nfile 7 z", ["y"])
    == ["??????"]
}

test "two orders aren't merged if they leave a linked file needing different inodes" {
  first = "file - t\nfile - b\nfile - c"
  log = "0 0 link t a\n0 5 exchange a b\n1 1 exchange b c\n9 9 rename t z"

  // One order leaves t's file at b, and the other at c.
  (inode, at_a) = each((7, "??????"), (8, "??####"))
  expect drawn(first, log, "file - a\nfile 7 b\nfile 8 c\nfile {inode} z", ["a"]) == [at_a]
}

test "a race isn't over while its winner has yet to be linked" {
  log = "0 5 rename a z\n1 1 rename b z\n9 9 link z y"
  (inode, at_a) = each((1, "#?????"), (2, "??...."))
  expect drawn("file 1 a\nfile 2 b", log, "file - z\nfile {inode} y", ["a"]) == [at_a]
}

test "a file may be saved many times in one tick of the clock" {
  log = many("1 2 create file draft\n1 2 rename draft saved")
  expect drawn("", log, "file 1 saved", ["draft", "saved"]) == [".??...", ".??###"]
}

test "a file may be linked many times in one tick, and then deleted" {
  log = "1 3 delete a\n" + many("1 2 link a N") + "0 2 create file a"
  expect drawn("", log, many("file 1 N"), ["a", "7"]) == ["????..", ".??###"]
}

test "a rename that does nothing may come before a link from its source" {
  expect drawn(
    "file 1 a\nfile 1 b",
    "0 5 link a c\n1 1 rename a b",
    "file 1 a\nfile 1 b\nfile 1 c",
    ["c"],
  ) == ["??????"]
}

test "one race among many plain changes in the same tick is searched by itself" {
  log = "1 2 create folder d\n" + many("1 2 create file d/N") + "1 2 rename a d/z\n1 2 rename b d/z"
  last = "folder - d\nfile 1 d/z\n" + many("file - d/N")
  expect drawn("file 1 a\nfile 2 b", log, last, ["d/7", "d/z"]) == [".??###", ".??###"]
}

test "a log that can't have happened, or that leaves another tree, has no history" {
  expect drawn(
    "",
    "0 1 create file d/x\n2 3 create folder d",
    "folder 1 d\nfile 2 d/x",
    [],
  ) fails :impossible(0, Obstacle { reason: :missing, .. })
  expect drawn(
    "file 1 a",
    "",
    each("", "file 2 a", "file 1 a\nfile 2 b"),
    [],
  ) fails Unexplained.differs(_)
}

test "the reason for no verdict is that of the order that got furthest" {
  log = "1 2 rename a z\n1 2 rename b z\n5 5 delete never"
  expect drawn("file 1 a\nfile 2 b", log, each("file 1 z", "file 2 z"), []) fails :impossible(2, _)
}

test "an order that only splits a file is nearer than one that leaves a path wrong" {
  log = "0 0 link a b\n" + each("1 2 rename c x\n1 2 delete x", "1 2 delete x\n1 2 rename c x")
  expect drawn(
    "file - a\nfile - c\nfile - x",
    log,
    "file 1 a\nfile 2 b",
    [],
  ) fails Unexplained.splits_file(_, _)
}

// As `drawn` does with `shows_files`.
fn drawn_by_model(tally: model.Tally, name: Str) -> Text {
  List
    .filled_by(model.instants, time => {
      mark = tally.mark(name, time)
      if mark == "#" and tally.has_file(name, time) { "F" } else { mark }
    })
    .join("")
}

// Expects the model's timelines and files, or no history if it has none. `others` is a START, a log
// and a FINAL on other paths, which only the program is given.
fn expect_model_agrees(case: model.Case, settings: Settings, others: [Str] = ["", "", ""]) {
  first = model.survey_text(case.first) + others[0]
  log = case.log_text() + others[1]
  last = model.survey_text(case.last) + others[2]
  tally = case.tally(settings.is_in_order)
  if tally.pasts.is_empty() {
    expect drawn(first, log, last, [], settings) fails :impossible(_, _)
      | Unexplained.times_clash(_, _)
      | Unexplained.differs(_)
      | Unexplained.splits_file(_, _)
  } else {
    names = Set.of(cases.names + tally.possible.map((key, _) => key.0)).keys()
    expect drawn(first, log, last, names, settings, case.origin, shows_files: true)
      == names.map(name => drawn_by_model(tally, name))
  }
}

test "every path's timeline is the model's" (seed: u64, is_in_order: Bool) {
  set_time_limit(120s)
  var rng = random.new(seed)
  for _ in 0..20 {
    expect_model_agrees(cases.random_case(edit rng), Settings { ..usual, is_in_order })
  }
}

test "a path is certainly a file only if it's one in every order that counts" {
  (first, race) = ("file - a\nlink - b", "1 2 rename a z\n1 2 rename b z")
  expect drawn(first, race, "file - z", ["a", "b", "z"], shows_files: true)
    == ["F??...", "#??...", ".??FFF"]
  expect drawn(first, race, "link - z", ["z"], shows_files: true) == [".??###"]
  expect drawn(first, race + "\n5 5 delete z", "", ["z"], shows_files: true) == [".??##?"]
}

test "the paths that are certainly files are the model's" (
  seed: u64,
  is_in_order: Bool,
  is_taken_apart: Bool,
) {
  set_time_limit(120s)
  var rng = random.new(seed)
  for _ in 0..4 {
    for case in [
      cases.random_case(edit rng),
      cases.random_life(edit rng),
      cases.random_mixed_race(edit rng),
    ] {
      expect_model_agrees(case, settings_for(is_in_order, is_taken_apart))
    }
  }
}

test "when one thing spoils a log, the reason for no verdict names that and nothing else" (
  seed: u64,
) {
  set_time_limit(120s)
  var rng = random.new(seed)
  for _ in 0..20 {
    case = cases.random_case(edit rng)
    if case.tally(false).pasts.is_empty() { continue }
    (first, last) = (model.survey_text(case.first), model.survey_text(case.last))
    time = case.origin + rng.below(model.instants)
    impossible = "{time} {time} delete never\n" + case.log_text()
    expect drawn(first, impossible, last, []) fails :impossible(0, _)
    expect drawn(first, case.log_text(), last + "file - unlogged", []) fails Unexplained.differs([
      _,
    ])
    linked = case.log_text() + "{time} {time} link one other"
    expect drawn(
      first + "file - one",
      linked,
      last + "file 1 one\nfile 2 other",
      [],
    ) fails Unexplained.splits_file(_, _)
  }
}

// Whether the reason is true of a tree that the log leaves.
fn is_true_of(ending: model.World, last: model.World, paths: Paths, why: Unexplained) -> Bool {
  match why {
    :differs(all) => all.all(each => {
      name = paths.text(each.path)
      is_same(each.expected, ending.get(name)) and is_same(each.found, last.get(name))
    })
    :splits_file(one, other) => ending.get(paths.text(one.path)) is some(thing)
      and ending.get(paths.text(other.path)) == some(thing)
    else => false
  }
}

fn is_same(entry: survey.Entry?, thing: model.Thing?) -> Bool {
  entry.map(each => (each.kind.name, each.inode.number()))
    == thing.map(each => (each.kind.name, each.inode))
}

test "a log is impossible just if no order makes it, and any other reason is true of one that does" (
  seed: u64,
  is_in_order: Bool,
) {
  set_time_limit(120s)
  var rng = random.new(seed)
  for round in 0..20 {
    var case = if round < 4 { cases.random_case(edit rng) } else { cases.random_sequel(edit rng) }
    cases.spoil_last(edit case, edit rng)
    var given = Inputs.of(case)
    _ = given.explain(settings_for(is_in_order, is_taken_apart: rng.below(2) == 0)) catch why {
      endings = case.endings(is_in_order)
      expect (why is :impossible(_, _) | :times_clash(_, _)) == endings.is_empty()
      expect endings.is_empty()
        or endings.any(each => is_true_of(each, case.last, given.paths, why))
    }
  }
}

test "the reason names the one fault, among many races that the last survey settles" {
  (first, races) = (many("file 1 pN\nfile 2 qN"), many("2 3 rename pN zN\n2 3 rename qN zN"))
  (log, last) = ("0 5 rename a b\n0 5 rename b a\n10 15 create file b\n", many("file 1 zN"))
  all = ("file 1 a\nfile 2 b\n" + first, each(log + races, races + log), "file 3 b\n" + last)
  expect drawn(all.0, all.1, all.2, []) fails :differs([Difference { found: none, .. }])
  expect drawn(all.0, "20 20 delete never\n" + all.1, all.2, []) fails :impossible(0, _)
}

test "if it costs too much to find out whether a log is possible, it isn't called impossible" {
  // The one order that gets to the large race leaves a, which the last survey doesn't have.
  first = "file 1 a\nfile 2 b\n" + many("file 1N tN")
  log = "0 5 rename a b\n0 5 rename b a\n10 15 create file b\n" + many("20 21 exchange b tN")
  expect drawn(first, log, "", []) fails Unexplained.differs([_])
}

// Draws the first of some copies of a case, each of which has its own names in the folder w. With
// `cleanup`, all that a copy leaves is deleted in that window. `around` has the lines for w itself.
fn drawn_copies(case: model.Case, count: Size, cleanup: Str?, around: Str) -> List<Text> {
  var first = "", log = "{around}\n", last = ""
  if not around.contains("create") { first += "folder - w\n" }
  if not around.contains("delete") { last += "folder - w\n" }
  for n in 0..count {
    own = cases.with_prefix(case, "w/{n}")
    log += own.log_text()
    if around.contains("create") {
      for path, thing in own.first { log += "-1 0 create {thing.kind.name} {path}\n" }
    } else {
      first += model.survey_text(own.first)
    }

    if cleanup is some(times) {
      for path, _ in own.last { log += "{times} delete {path}\n" }
    } else {
      last += model.survey_text(own.last)
    }
  }

  names = cases.names.map(name => "w/0{name}") + ["w"]
  drawn(first, log, last, names, with_effort(count * 500_000)) catch why {
    if why is Unexplained.too_many_orders(_) { fail why }
    ["no verdict"]
  }
}

test "logs that share no path get the timelines that each gets alone, for the sum of their effort" (
  seed: u64,
) {
  set_time_limit(120s)
  var rng = random.new(seed)
  case = cases.random_race(edit rng)
  surroundings: List<(Text?, Text)> = [
    (none, ""),
    ("8 9", ""),
    ("8 9", "20 21 delete w"),
    ("8 9", "9 21 delete w"),
    ("8 9", "0 21 delete w"),
    (none, "-3 -2 create folder w"),
    (none, "-3 5 create folder w"),
    ("8 9", "-3 21 create folder w\n-3 21 delete w"),
  ]
  (cleanup, around) = surroundings[rng.below(surroundings.size)]
  expect drawn_copies(case, 20, cleanup, around) == drawn_copies(case, 1, cleanup, around)
}

test "separate races that move hard links get the timelines that each gets alone" (seed: u64) {
  set_time_limit(120s)
  var rng = random.new(seed)
  for around in ["", "-3 -2 create folder w", "-5 -4 create folder v\n-3 -2 rename v w"] {
    case = cases.random_linked_race(edit rng)
    expect drawn_copies(case, 20, none, around) == drawn_copies(case, 1, none, around)
  }
}

test "the timelines of a race to one name are the model's" (seed: u64) {
  set_time_limit(120s)
  var rng = random.new(seed)
  case = cases.random_crowd(edit rng, 2 + rng.below(3))
  expect_model_agrees(case, usual)

  // No rename in it has to come before another, so their times can't clash.
  var given = Inputs.of(case)
  _ = given.explain(usual) catch why { expect why is not :times_clash(_, _) }
}

test "a race of any number of files to one name costs no more than the square of that number" (
  seed: u64,
) {
  var rng = random.new(seed)
  writers = List.filled_by(2 + rng.below(30), n => n)
  first = writers.map(n => "file {n} t{n}\n").join("")
  log = writers.map(n => "{rng.below(3)} {2 + rng.below(3)} rename t{n} z\n").join("")
  last = "file {if rng.below(2) == 0 { "-" } else { "{rng.below(writers.size)}" }} z"
  expect drawn(first, log, last, ["z"], with_effort(100 * writers.size * writers.size))[0]
    .ends_with("#")
}

test "a race gets the whole effort, whatever other races have taken, until memory runs short" {
  verb = each("exchange", "rename")
  var first = "file - Nz\n", log = "1 2 delete Nz\n1 2 create file Nz\n", last = "file - Nz\n"
  for writer in 0..5 {
    first += "file {writer} Nt{writer}\n"
    log += "1 2 {verb} Nt{writer} Nz\n"
    if verb == "exchange" { last += "file - Nt{writer}\n" }
  }

  var effort = 1000
  while not has_verdict(first, log, last, 1, effort) { effort += effort / 4 }
  expect has_verdict(first, log, last, 2, effort)
  expect not has_verdict(first, log, last, 20, effort)
}

// Whether the search gets through this many copies of a log.
fn has_verdict(first: Str, log: Str, last: Str, count: Size, effort: Int) -> Bool {
  var given = Inputs(copies(count, first), copies(count, log), copies(count, last))
  _ = given.explain(with_effort(effort)) catch :too_many_orders(_) { return false }
  true
}

test "the timelines are the model's among other races, in folders that come and go" (
  seed: u64,
  is_taken_apart: Bool,
) {
  set_time_limit(120s)
  var rng = random.new(seed)
  races = [
    "file 1 p; file 2 q; file 3 r; file 4 s",
    "-1 -1 rename p y; -1 -1 rename q y; 3 4 rename r z; 3 4 rename s z",
    "file - y; file - z",
  ]

  for _ in 0..10 {
    expect_model_agrees(cases.random_life(edit rng), settings_for(false, is_taken_apart), races)
  }
}
