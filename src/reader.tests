// A doubting reader of a finding's evidence. It sees only the printed lines, and tries them on each
// of the model's histories. It calls none of the program's code.
import ./model { Case, Line, Past, Thing, does_nothing, is_within }

// A line that says what a change does to some paths, in a window of the model's time.
data Deed { number: Int, window: (Int, Int), paths: List<Text> }

// A line that says that a change doesn't bring `to`, because `from` isn't there.
data Miss { number: Int, from: Text, to: Text }

data Evidence {
  at_start: Map<Text, Bool> = Map(),
  at_end: Map<Text, Bool> = Map(),
  deeds: List<Deed> = [],  // One that only limits a time has no paths.
  misses: List<Miss> = [],
  next: List<Deed> = [],  // those that are listed after the walk
  stays: Bool = false,
  cut_at: List<Text> = [],  // the paths whose earlier changes are left out
}

data Doubt { why: Text }

fn need(holds: Bool, why: Str) {
  if not holds { fail Doubt { why } }
}

fn number_in(text: Str) -> Int { text.to_int() else panic("it's a number") }

fn read(case: Case, lines: [Text]) -> Evidence {
  var evidence = Evidence {}, is_after_walk = false
  for line in lines {
    (head, tail) = line.cut_text(") ")
    match (head.words().list(), (tail else "").replace(",", "").words().list()) {
      (["the", "starting", "survey", "has", path], _) => evidence.at_start[path] = true
      (["the", "starting", "survey", "doesn't", "have", path], _) => evidence.at_start[path] = false
      (["the", "final", "survey", "has", path], _) => evidence.at_end[path] = true
      (["the", "final", "survey", "doesn't", "have", path], _) => evidence.at_end[path] = false
      ([_, "the", "walk"], _) => is_after_walk = true
      (["the", "timeline", "command", _, _, _, _, _, path, ..], _) => evidence.cut_at.push(path)
      (["nothing", "touches", ..], _) => evidence.stays = true
      (["log", "line", number, ..], ["doesn't", "bring", to, "because", from, ..]) =>
        evidence.misses.push(Miss { number: number_in(number), from, to })
      ([times, "log", "line", number, ..], words) => {
        deed = read_deed(case, times, number_in(number), words)
        evidence.deeds.push(deed)
        if is_after_walk { evidence.next.push(deed) }
      }
      else => panic("the reader doesn't know this line: {line}")
    }
  }

  evidence
}

fn read_deed(case: Case, times: Str, number: Int, words: [Str]) -> Deed {
  (earliest, latest) = times.trim_suffix(":").cut_text("..")
  window = (number_in(earliest) - case.origin, number_in(latest else "") - case.origin)
  line = case.log[number - 1]
  var paths = List<Text>()
  match words {
    ["limits", "that", "time"] => {}
    [verb, path] => {
      is_quoted = if line.verb == :link {
        verb == "creates" and path == line.other
      } else {
        verb == "{line.verb.name}s" and path == line.path
      }

      need(is_quoted, "line {number} is misquoted")
      paths = [path]
    }
    [verb, from, _, to] => {
      is_right_verb = verb == if line.verb == :rename { "moves" } else { "swaps" }
      need(is_right_verb and source(line, to) == some(Text(from)), "line {number} is misquoted")
      paths = [from, to]
    }
    else => panic("the reader doesn't know this deed")
  }

  Deed { number, window, paths }
}

// Where the line would bring the path from.
fn source(line: Line, path: Str) -> Text? {
  if line.verb is :rename | :exchange and is_within(path, line.other) {
    return line.path + path[line.other.size..]
  }

  if line.verb == :exchange and is_within(path, line.path) {
    return line.other + path[line.path.size..]
  }

  none
}

// The time and the line number of each change that touches the path in this history.
fn touches(past: Past, path: Str) -> List<(Int, Int)> {
  var found = List<(Int, Int)>()
  for index, (time, line) in past.made {
    if past.touches(index, path) { found.push((time, line.number)) }
  }

  found
}

fn Deed.covers(self, time: Int) -> Bool { @window.0 <= time <= @window.1 }

fn Evidence.check_truth(self, case: Case, pasts: [Past]) {
  for path, is_there in @at_start {
    need(case.first.has(path) == is_there, "the survey is misquoted")
  }

  for path, is_there in @at_end {
    need(case.last.has(path) == is_there, "the final survey is misquoted")
  }

  for deed in @deeds {
    made = pasts.flat_map(past => deed.paths.flat_map(path => touches(past, path)))
    happens = made.any(((time, number)) => number == deed.number and deed.covers(time))
    need(happens or deed.paths.is_empty(), "line {deed.number} never does that")
  }

  for miss in @misses {
    need(source(case.log[miss.number - 1], miss.to) == some(miss.from), "a move is misquoted")
    for past in pasts {
      at = past.made.find_where(((_, line)) => line.number == miss.number) else panic("it's made")
      need(not past.worlds[at].has(miss.from), "line {miss.number} may bring {miss.to}")
    }
  }
}

// Each end of a window is the logged time of a change that's cited.
fn Evidence.check_windows(self, case: Case) {
  cited = (@deeds.map(deed => deed.number) + @misses.map(miss => miss.number)).map(
    number => case.log[number - 1]
  )
  for deed in @deeds {
    need(cited.any(line => line.earliest == deed.window.0), "nothing opens {deed.window}")
    need(cited.any(line => line.latest == deed.window.1), "nothing closes {deed.window}")
  }
}

fn touches_after(past: Past, path: Str, walk_end: Int) -> List<(Int, Int)> {
  touches(past, path).filter(((time, _)) => time > walk_end)
}

// The next window has every change that touches the path in it, and none does so sooner. If the
// order is known, it has the first.
fn Evidence.check_next(self, pasts: [Past], path: Str, walk_end: Int, is_in_order: Bool) {
  need(@stays == @next.is_empty(), "it doesn't say what comes next")
  for past in pasts {
    for at, (time, number) in touches_after(past, path, walk_end) {
      is_later = if is_in_order { at > 0 } else { @next.any(deed => deed.window.1 < time) }
      if is_later { continue }
      is_cited =
        @next.any(deed => deed.number == number and deed.paths.has(path) and deed.covers(time))
      need(is_cited, "line {number} may come next")
    }
  }
}

fn Evidence.cites(self, number: Int, path: Str) -> Bool {
  @deeds.any(deed => deed.number == number and deed.paths.has(path))
    or @misses.any(miss => miss.number == number and miss.to == path)
}

// Follows the path back from the point where `count` changes have been made, through each change
// that would move something to it, until one creates it or takes it away. All of those have to be
// cited, and so does the starting survey if the trail gets that far.
fn Evidence.check_trail(self, past: Past, path: Str, count: Int) {
  if @cut_at.has(path) { return }
  if count == 0 {
    return need(@at_start.has(path), "nothing says whether {path} is there at first")
  }

  line = past.made[count - 1].1
  is_idle = does_nothing(past.worlds[count - 1], line)

  // A change that's cited for what it may do after the walk may also come sooner, and do nothing.
  is_cited =
    @cites(line.number, path) and not (is_idle and @next.any(deed => deed.number == line.number))
  if not is_cited {
    is_moved_onto = source(line, path) is not none and not is_idle
    need(
      not is_moved_onto and not past.touches(count - 1, path),
      "line {line.number} decides {path}",
    )
    @check_trail(past, path, count - 1)
  } else if source(line, path) is some(from) {
    @check_trail(past, from, count - 1)
  }
}

// How many changes have been made, at each point in the walk.
fn counts_in(past: Past, walk: (Int, Int)) -> List<Int> {
  first = past.made.count(((time, _)) => time < walk.0)
  last = past.made.count(((time, _)) => time <= walk.1)
  List.filled_by(last - first + 1, offset => first + offset)
}

// What's cited accounts for the path at each point in the walk.
fn Evidence.check_enough(self, pasts: [Past], path: Str, walk: (Int, Int)) {
  need(@cut_at.is_empty() or @deeds.size + @misses.size >= 10, "the trail is cut too soon")
  for past in pasts {
    for count in counts_in(past, walk) { @check_trail(past, path, count) }
  }
}

// Returns the lines that decide the path once `count` changes have been made: the last to touch it,
// the last since then to move a folder above it into place, and those that decide what they move.
fn deciders(past: Past, path: Str, count: Int) -> List<Int> {
  var found = List<Int>(), is_replaced = false
  for index in reverse 0..count {
    line = past.made[index].1
    is_touch = past.touches(index, path)
    is_move = source(line, path) is not none and not does_nothing(past.worlds[index], line)
    if is_touch or (is_move and not is_replaced) {
      found.push(line.number)
      if source(line, path) is some(from) { found += deciders(past, from, index) }
      is_replaced = true
    }

    if is_touch { break }
  }

  found
}

// If the order is known, a change is only cited if it decides the path at some point in the walk,
// is the first to touch it after that, or limits the time of one that's cited.
fn Evidence.check_nothing_spare(self, case: Case, pasts: [Past], path: Str, walk: (Int, Int)) {
  need(@at_end.is_empty(), "the final survey has no order to settle")
  var called_for = Set<Int>()
  for past in pasts {
    for count in counts_in(past, walk) { called_for.extend(deciders(past, path, count)) }
    if touches_after(past, path, walk.1).first() is some((_, number)) { called_for.add(number) }
  }

  for miss in @misses {
    need(called_for.has(miss.number), "line {miss.number} decides nothing")
  }

  for deed in @deeds {
    line = case.log[deed.number - 1]
    if deed.paths.is_empty() {
      is_limit = line.earliest == deed.window.0 or line.latest == deed.window.1
      need(is_limit, "line {deed.number} limits nothing")
    } else {
      need(called_for.has(deed.number), "line {deed.number} decides nothing")
    }
  }
}

// Lines that say the same can stand for each other, so the program takes them in the log's order.
pub fn has_twins_in_order(past: Past) -> Bool {
  var latest = Map<Text, Int>()
  for (_, line) in past.made {
    if line.number < (latest.get(line.text(0)) else 0) { return false }
    latest[line.text(0)] = line.number
  }

  true
}

// Returns what's wrong with the evidence about a path that's certain or impossible for all of a
// walk, along with the case.
pub fn doubt(
  case: Case,
  pasts: [Past],
  path: Str,
  walk: (Int, Int),
  lines: [Text],
  is_in_order: Bool = false,
) -> Text? {
  {
    evidence = read(case, lines)
    evidence.check_truth(case, pasts)
    evidence.check_windows(case)
    evidence.check_enough(pasts, path, walk)
    evidence.check_next(pasts, path, walk.1, is_in_order)
    if is_in_order { evidence.check_nothing_spare(case, pasts, path, walk) }
  } catch found {
    return "{path}: {found.why}\n{model.survey_text(case.first)}{case.log_text()}{lines.join("\n")}"
  }

  none
}

test "a swap of two hard links in the walk isn't followed, though it's cited as coming next" {
  (linked, other) = (Thing { kind: :file, inode: 1 }, Thing { kind: :file, inode: 2 })
  swap = Line {
    number: 1,
    earliest: 0,
    latest: 3,
    verb: :exchange,
    kind: :file,
    path: "a",
    other: "c",
  }

  case = Case {
    first: Map.of_pairs([("a", linked), ("b", other), ("c", linked)]),
    log: [swap, Line { ..swap, number: 2, earliest: 3, verb: :rename, path: "b" }],
    last: Map.of_pairs([
      ("a", Thing { ..linked, inode: none }),
      ("c", Thing { ..other, inode: none }),
    ]),
    origin: 0,
  }

  lines: List<Text> = [
    "the starting survey has c",
    "0..2: the walk",
    "3..3: log line 1 (0 3 exchange a c) swaps a and c",
    "3..3: log line 2 (3 3 rename b c) moves b to c",
  ]

  pasts = case.tally(false).pasts
  expect doubt(case, pasts, "c", (0, 2), lines) == none
  expect doubt(case, pasts, "c", (0, 2), lines[1..]) is not none
}
