// Random cases for the model and the program to be compared on. It calls none of the program's
// code.
import random
import ./model {
  Case, Kind, Line, Thing, Verb, World, changed, does_nothing, has_folder_for, instants, is_allowed,
  kinds,
}

// With so few names, changes often get in each other's way.
pub const names: List<Text> = ["a", "b", "c", "a/a", "a/b", "b/a", "b/b", "c/a", "a/a/a", "b/a/a"]

// Most are folders or files, so that trees are deep and hard links are common.
fn random_kind(edit rng: random.Rng, folders_in_six: Int) -> Kind {
  if rng.below(6) < folders_in_six { return :folder }
  if rng.below(3) > 0 { :file } else { Kind.all[rng.below(Kind.all.size)] }
}

fn random_line(edit rng: random.Rng, world: World, time: Int, blur: Int) -> Line {
  verb = [Verb.create, :create, :delete, :rename, :exchange, :link][rng.below(6)]
  kind = random_kind(edit rng, 3)
  for tries in 0..100 {
    line = Line {
      earliest: max(time - rng.below(blur), 0),
      latest: min(time + rng.below(blur), instants - 1),
      verb,
      kind,
      path: names[rng.below(names.size)],
      other: names[rng.below(names.size)],
    }

    is_dull = line.path == line.other and does_nothing(world, line)
    if is_allowed(world, line) and (tries > 20 or not is_dull) { return line }
  }

  random_line(edit rng, world, time, blur)
}

// Surveys the tree. The inodes that the log can't know may be left out, and one may be wrong.
fn random_survey(edit rng: random.Rng, world: World) -> World {
  (hides_all, shows_all) = (rng.below(3) == 0, rng.below(2) == 0)
  var found = Map<Text, Thing>(), inodes = Map<Thing, u64>()
  for name, thing in world {
    var inode = thing.inode
    if inode is none and (shows_all or rng.below(2) == 0) {
      inode = inodes.get_or_insert(thing, u64(rng.below(8)))
      if rng.below(8) == 0 { inode = u64(rng.below(8)) }
    }

    found[name] = Thing { kind: thing.kind, inode: if hides_all { none } else { inode } }
  }

  found
}

fn random_bystander(edit rng: random.Rng, world: World) -> Text {
  folders = world.keys().filter(path => world[path].is_folder()).map(path => "{path}/") + [""]
  folders[rng.below(folders.size)] + ["u", "v", "w", "x", "y", "z"][rng.below(6)]
}

// Makes real changes, and blurs their times. Some cases are then spoiled, and some are shuffled.
// The tree gets up to this many bystanders, with names that the log doesn't use.
pub fn random_case(edit rng: random.Rng, bystanders: Size = 0) -> Case {
  // A case's inodes are alike except in three bits, which may be anywhere.
  (shared_bits, shift) = (if rng.below(4) == 0 { 0 } else { rng.next() }, rng.below(62))
  var first = Map<Text, Thing>()
  for at in 0..names.size + bystanders {
    name = if at < names.size { names[at] } else { random_bystander(edit rng, first) }
    if has_folder_for(first, name) and not first.has(name) and rng.below(3) > 0 {
      inode: u64? = if rng.below(4) == 0 {
        none
      } else {
        shared_bits ^ (u64(rng.below(8)) << shift)
      }

      origin: Text = if inode is none { name } else { "" }
      first[name] = Thing { kind: random_kind(edit rng, 4), inode, origin }
    }
  }

  var world = first, log = List<Line>()
  blur = 1 + rng.below(3)
  for time in List.filled_by(rng.below(7), _ => 1 + rng.below(instants - 2)).sorted() {
    line = Line { ..random_line(edit rng, world, time, blur), number: log.size + 1 }
    world = changed(world, line)
    log.push(line)
  }

  last = random_survey(edit rng, world)
  if log.size > 0 and rng.below(5) == 0 {
    (spoiled, time) = (rng.below(log.size), rng.below(instants))
    if rng.below(2) == 0 {
      _ = log.remove(spoiled)
    } else {
      log[spoiled] = Line { ..log[spoiled], earliest: time, latest: time }
    }
  }

  // A slow call overlaps all of the others.
  if log.size > 0 and rng.below(4) == 0 {
    slow = rng.below(log.size)
    log[slow] = Line { ..log[slow], earliest: 0, latest: instants - 1 }
  }

  if rng.below(3) == 0 { rng.shuffle(edit log) }
  for index, edit line in log { line.number = index + 1 }
  origins = [0, -3, 1_800_000_000_000_000_000, Int.min_value(), Int.max_value() - instants + 1]
  Case { first, log, last, origin: origins[rng.below(origins.size)] }
}

// Returns a case in which the order of two changes decides what the tree holds at some point.
pub fn random_race(edit rng: random.Rng) -> Case {
  loop {
    case = Case { ..random_case(edit rng), origin: 0 }
    for one in case.log {
      for other in case.log {
        overlap = one.earliest <= other.latest and other.earliest <= one.latest
        if overlap and one != other and is_race(case.first, one, other) { return case }
      }
    }
  }
}

fn is_race(world: World, one: Line, other: Line) -> Bool {
  if not is_allowed(world, one) or not is_allowed(world, other) { return false }
  (after_one, after_other) = (changed(world, one), changed(world, other))
  is_allowed(after_one, other)
    and is_allowed(after_other, one)
    and changed(after_one, other) != changed(after_other, one)
}

// Returns a case in which things of several kinds may race to one name. Most often all is deleted
// at the last instant, so that the final tree can't say which won.
pub fn random_mixed_race(edit rng: random.Rng) -> Case {
  few = names[..3]
  var first = Map<Text, Thing>(), log = List<Line>()
  for name in few {
    first[name] = Thing { kind: random_kind(edit rng, 1), inode: none, origin: name }
  }

  var world = first
  while log.size < 3 {
    line = Line {
      number: log.size + 1,
      earliest: rng.below(2),
      latest: 1 + rng.below(2),
      verb: Verb.all[rng.below(Verb.all.size)],
      kind: random_kind(edit rng, 1),
      path: few[rng.below(few.size)],
      other: few[rng.below(few.size)],
    }

    if not is_allowed(world, line) or line.path == line.other { continue }
    world = changed(world, line)
    log.push(line)
  }

  if rng.below(4) == 0 { return Case { first, log, last: world, origin: 0 } }
  for path, _ in world {
    time = instants - 1
    log.push(Line {
      ..log[0],
      number: log.size + 1,
      earliest: time,
      latest: time,
      verb: :delete,
      path,
    })
  }

  Case { first, log, last: Map(), origin: 0 }
}

// Returns a case in which a few files race, and later changes may only work after some of the
// orders.
pub fn random_sequel(edit rng: random.Rng) -> Case {
  few = names[..3]
  var first = Map<Text, Thing>(), log = List<Line>()
  for at, name in few { first[name] = Thing { kind: :file, inode: u64(at) } }
  var world = first
  times = [0, 0, 2 * rng.below(2), 2 + rng.below(2), 3 + rng.below(2)]
  while times.get(log.size) is some(time) {
    line = Line {
      number: log.size + 1,
      earliest: time,
      latest: time,
      verb: [Verb.create, :delete, :rename, :rename, :exchange, :link][rng.below(6)],
      kind: :file,
      path: few[rng.below(few.size)],
      other: few[rng.below(few.size)],
    }

    if not is_allowed(world, line) or line.path == line.other { continue }
    world = changed(world, line)
    log.push(line)
  }

  Case { first, log, last: random_survey(edit rng, world), origin: 0 }
}

// Returns a case in which a file whose inode only the last survey gives is linked, and one of its
// names races another file. Random changes come before the race and after it.
pub fn random_linked_race(edit rng: random.Rng) -> Case {
  var first = Map<Text, Thing>()
  for name in ["a", "b"] {
    first[name] = Thing { kind: :folder, inode: none, origin: name }
  }

  for name in ["c", "a/a", "b/a"] {
    first[name] = Thing { kind: :file, inode: none, origin: name }
  }

  loop {
    var world = first, log = List<Line>()
    for time in [1, 2, 3, 3, 4, 5] {
      verb: Verb? = if time == 1 { :link } else if time == 3 { :rename } else { none }
      var line = random_line(edit rng, world, time, 1)
      for _ in 0..30 {
        if line.verb != (verb else line.verb) { line = random_line(edit rng, world, time, 1) }
      }

      line.number = log.size + 1
      world = changed(world, line)
      log.push(line)
    }

    if log[2].other != log[3].other { continue }
    var inodes = Map<Thing, u64>()
    for _, edit thing in world { thing.inode = inodes.get_or_insert(thing, u64(inodes.size)) }
    return Case { first, log, last: world, origin: 0 }
  }
}

// Returns a case in which this many things are renamed to one name. Their windows may be alike or
// not, some may be links or names of one file, and the last survey may not say which won.
pub fn random_crowd(edit rng: random.Rng, writers: Size) -> Case {
  var first = Map<Text, Thing>(), log = List<Line>()
  for at in 0..writers + rng.below(2) {
    name: Text = if at == writers { "a" } else { "t{at}" }
    inode: u64? = if rng.below(3) == 0 { none } else { u64(rng.below(4 * writers)) }
    origin: Text = if inode is none { name } else { "" }
    first[name] = Thing { kind: random_kind(edit rng, 0), inode, origin }
  }

  var world = first
  for at in 0..writers {
    (earliest, latest) = (rng.below(3), 2 + rng.below(3) - rng.below(6) / 5)
    path = "t{at}"
    line = Line {
      number: at + 1,
      earliest,
      latest: max(earliest, latest),
      verb: :rename,
      kind: :file,
      path,
      other: "a",
    }

    world = changed(world, line)
    log.push(line)
  }

  Case { first, log, last: random_survey(edit rng, world), origin: 0 }
}

// Returns a case in which a folder's create or delete overlaps a change that's in the folder.
pub fn random_life(edit rng: random.Rng) -> Case {
  loop {
    var case = Case { ..random_case(edit rng), origin: 0 }, is_found = false
    all = case.log
    for edit line in case.log {
      folder = "{line.path}/"
      is_used = all.any(
        other => other.path.starts_with(folder)
          or (other.verb is not :create | :delete and other.other.starts_with(folder))
      )
      if line.verb is not :create | :delete or not is_used { continue }
      line.earliest -= rng.below(line.earliest + 1)
      line.latest += rng.below(instants - line.latest)
      is_found = true
    }

    if is_found { return case }
  }
}

// Returns a tree, and a plan whose first round moves and links its files, and then puts a file back
// at each name that had one. A later round may go otherwise.
pub fn random_round(edit rng: random.Rng) -> (World, List<Line>) {
  files = ["a/a", "a/b", "b/a", "b/b", "c/a"]
  var first = Map<Text, Thing>(), plan = List<Line>()
  for name in ["a", "b", "c"] {
    first[name] = Thing { kind: :folder, inode: none, origin: name }
  }

  for name in files[..4] {
    first[name] = Thing { kind: :file, inode: u64(rng.below(9)) }
  }

  var world = first
  while plan.size < 3 or kinds(world) != kinds(first) {
    verb = [Verb.create, :delete, :rename, :rename, :exchange, :link, :link][rng.below(7)]
    (path, other) = if verb == :exchange and rng.below(3) == 0 {
      ("a", "b")
    } else {
      (files[rng.below(5)], files[rng.below(5)])
    }

    line = Line { number: plan.size, earliest: 0, latest: 0, verb, kind: :file, path, other }
    if not is_allowed(world, line) { continue }
    world = changed(world, line)
    plan.push(line)
    if plan.size > 8 { (world, plan) = (first, []) }
  }

  (first, plan)
}

// Changes the last survey as a change that wasn't logged would.
pub fn spoil_last(edit case: Case, edit rng: random.Rng) {
  case.last = changed(case.last, random_line(edit rng, case.last, 0, 1))
}

pub fn with_prefix(case: Case, prefix: Str) -> Case {
  Case {
    first: Map.of_pairs(case.first.map((path, thing) => (prefix + path, thing))),
    log: case.log.map(line => Line {
      ..line,
      path: prefix + line.path,
      other: prefix + line.other,
    }),
    last: Map.of_pairs(case.last.map((path, thing) => (prefix + path, thing))),
    origin: case.origin,
  }
}
