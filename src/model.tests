// A slow, plain account of what a log means, and random cases to try it on. It tries every order
// and every time, holds paths as text, and calls none of the program's code.
import random

// Times run from 0 to one less than this.
pub const instants = 6

pub type Kind = file | folder | link | pipe | socket | device

// Names of one file have equal Things. Where there's no inode, `origin` keeps two files apart.
pub data Thing { kind: Kind, inode: u64?, origin: Text = "" }
pub type World = Map<Text, Thing>
pub type Verb = create | delete | rename | exchange | link

pub data Line {
  number: Int = 0,
  earliest: Int,
  latest: Int,
  verb: Verb,
  kind: Kind,
  path: Text,
  other: Text,
}

// The program is given each time with `origin` added to it.
pub data Case { first: World, log: List<Line>, last: World, origin: Int }

fn Thing.is_folder(self) -> Bool { @kind == :folder }

pub fn is_within(path: Str, folder: Str) -> Bool { path == folder or path.starts_with("{folder}/") }

fn has_folder_for(world: World, path: Str) -> Bool {
  (parent, name) = path.cut_last('/')
  name is none or world.get(parent)?.kind == some(:folder)
}

fn has_children(world: World, path: Str) -> Bool {
  world.any((each, _) => each.starts_with("{path}/"))
}

pub fn does_nothing(world: World, line: Line) -> Bool {
  thing = world.get(line.path) else return false
  is_hard_link = not thing.is_folder() and world.get(line.other) == some(thing)
  line.verb is :rename | :exchange and (line.path == line.other or is_hard_link)
}

fn is_allowed(world: World, line: Line) -> Bool {
  Line { verb, path, other, .. } = line
  if verb == :create { return has_folder_for(world, path) and not world.has(path) }

  thing = world.get(path) else return false
  if verb == :delete { return not has_children(world, path) }
  if verb == :link {
    return not thing.is_folder() and has_folder_for(world, other) and not world.has(other)
  }

  if does_nothing(world, line) { return true }
  if is_within(path, other) or is_within(other, path) { return false }
  replaced = world.get(other) else return verb == :rename and has_folder_for(world, other)
  verb == :exchange
    or (replaced.is_folder() == thing.is_folder() and not has_children(world, other))
}

fn changed(world: World, line: Line) -> World {
  if does_nothing(world, line) { return world }
  Line { verb, path, other, .. } = line
  var next = Map<Text, Thing>()
  for each, thing in world {
    if is_within(each, path) {
      if verb != :delete { next[other + each[path.size..]] = thing }
      if verb == :link { next[each] = thing }
    } else if verb is :rename | :exchange and is_within(each, other) {
      if verb == :exchange { next[path + each[other.size..]] = thing }
    } else {
      next[each] = thing
    }
  }

  if verb == :create {
    next[path] = Thing { kind: line.kind, inode: none, origin: "line {line.number}" }
  }

  next
}

// A history so far: the tree at first and after each change, and when each change was made.
pub data Past { worlds: List<World>, made: List<(Int, Line)> }

// Whether the change at this position brings the path, takes it away or replaces it.
pub fn Past.touches(self, index: Int, path: Str) -> Bool {
  line = @made[index].1
  if line.verb == :link { return path == line.other }
  is_named =
    is_within(path, line.path) or (line.verb is :rename | :exchange and is_within(path, line.other))
  is_named
    and not does_nothing(@worlds[index], line)
    and (@worlds[index].has(path) or @worlds[index + 1].has(path))
}

// Every history, and for each path and instant, how many histories possibly have the path, and how
// many have it untouched.
pub data Tally {
  pasts: List<Past> = [],
  possible: Map<(Text, Int), Int> = Map(),
  untouched: Map<(Text, Int), Int> = Map(),
}

fn Tally.add(edit self, past: Past) {
  @pasts.push(past)
  for time in 0..instants {
    before = past.made.count(((at, _)) => at < time)
    after = past.made.count(((at, _)) => at <= time)
    for path in Set.of(past.worlds[before..=after].flat_map(world => world.keys())) {
      @possible.increment((path, time))
      var is_touched = false
      for index in before..after {
        if past.touches(index, path) { is_touched = true }
      }

      if not is_touched { @untouched.increment((path, time)) }
    }
  }
}

fn is_match(world: World, found: World) -> Bool {
  var inodes = Map<Thing, u64>()
  world.size == found.size and world.all((path, thing) => {
    other = found.get(path) else return false
    if other.inode is some(inode) and inodes.get_or_insert(thing, inode) != inode { return false }
    thing.kind == other.kind
      and (thing.inode == other.inode or thing.inode is none or other.inode is none)
  })
}

fn Tally.try_all(edit self, edit past: Past, left: [Line], last: World?, in_order: Bool) {
  world = past.worlds[past.made.size]
  if left.is_empty() and (last is none or (last is some(found) and is_match(world, found))) {
    @add(past)
  }

  now = past.made.last()?.0 else 0
  for index, line in left {
    if (in_order and index > 0) or not is_allowed(world, line) { continue }
    past.worlds.push(changed(world, line))
    for time in max(now, line.earliest)..=line.latest {
      past.made.push((time, line))
      @try_all(edit past, left[..index] + left[index + 1..], last, in_order)
      _ = past.made.pop()
    }

    _ = past.worlds.pop()
  }
}

pub fn Case.tally(self, in_order: Bool) -> Tally {
  var tally = Tally {}, past = Past { worlds: [@first], made: [] }
  tally.try_all(edit past, @log, @last, in_order)
  tally
}

// Returns each tree that the whole log can leave, whatever the last survey has.
pub fn Case.endings(self, in_order: Bool) -> List<World> {
  var tally = Tally {}, past = Past { worlds: [@first], made: [] }
  tally.try_all(edit past, @log, none, in_order)
  tally.pasts.map(each => each.worlds[each.made.size])
}

// Changes the last survey as a change that wasn't logged would.
pub fn Case.spoil_last(edit self, edit rng: random.Rng) {
  @last = changed(@last, random_line(edit rng, @last, 0, 1))
}

// Returns # if the path is certainly there and untouched, ? if it's possibly there, or else a dot.
pub fn Tally.mark(self, path: Str, time: Int) -> Text {
  if @untouched.get((path, time)) == some(@pasts.size) { return "#" }
  if @possible.has((path, time)) { "?" } else { "." }
}

// Whether every history has a file at the path once that instant is over.
pub fn Tally.has_file(self, path: Str, time: Int) -> Bool {
  @pasts.all(past => {
    past.worlds[past.made.count(((at, _)) => at <= time)].get(path)?.kind == some(:file)
  })
}

// With so few names, changes often get in each other's way.
pub const names: List<Text> = ["a", "b", "c", "a/a", "a/b", "b/a", "b/b", "c/a", "a/a/a", "b/a/a"]

// Most are folders or files, so that trees are deep and hard links are common.
fn random_kind(edit rng: random.Rng, folders_in_six: Int) -> Kind {
  if rng.below(6) < folders_in_six { return :folder }
  if rng.below(3) > 0 { :file } else { Kind.all[rng.below(Kind.all.size)] }
}

fn random_line(edit rng: random.Rng, world: World, time: Int, blur: Int) -> Line {
  verb = [Verb.create, :create, :delete, :rename, :exchange, :link][rng.below(6)]
  kind = random_kind(edit rng, 3)
  for tries in 0..100 {
    line = Line {
      earliest: max(time - rng.below(blur), 0),
      latest: min(time + rng.below(blur), instants - 1),
      verb,
      kind,
      path: names[rng.below(names.size)],
      other: names[rng.below(names.size)],
    }

    is_dull = line.path == line.other and does_nothing(world, line)
    if is_allowed(world, line) and (tries > 20 or not is_dull) { return line }
  }

  random_line(edit rng, world, time, blur)
}

// Surveys the tree. The inodes that the log can't know may be left out, and one may be wrong.
fn random_survey(edit rng: random.Rng, world: World) -> World {
  (hides_all, shows_all) = (rng.below(3) == 0, rng.below(2) == 0)
  var found = Map<Text, Thing>(), inodes = Map<Thing, u64>()
  for name, thing in world {
    var inode = thing.inode
    if inode is none and (shows_all or rng.below(2) == 0) {
      inode = inodes.get_or_insert(thing, u64(rng.below(8)))
      if rng.below(8) == 0 { inode = u64(rng.below(8)) }
    }

    found[name] = Thing { kind: thing.kind, inode: if hides_all { none } else { inode } }
  }

  found
}

fn random_bystander(edit rng: random.Rng, world: World) -> Text {
  folders = world.keys().filter(path => world[path].is_folder()).map(path => "{path}/") + [""]
  folders[rng.below(folders.size)] + ["u", "v", "w", "x", "y", "z"][rng.below(6)]
}

// Makes real changes, and blurs their times. Some cases are then spoiled, and some are shuffled.
// The tree gets up to this many bystanders, with names that the log doesn't use.
pub fn random_case(edit rng: random.Rng, bystanders: Size = 0) -> Case {
  // A case's inodes are alike except in three bits, which may be anywhere.
  (shared_bits, shift) = (if rng.below(4) == 0 { 0 } else { rng.next() }, rng.below(62))
  var first = Map<Text, Thing>()
  for at in 0..names.size + bystanders {
    name = if at < names.size { names[at] } else { random_bystander(edit rng, first) }
    if has_folder_for(first, name) and not first.has(name) and rng.below(3) > 0 {
      inode: u64? = if rng.below(4) == 0 {
        none
      } else {
        shared_bits ^ (u64(rng.below(8)) << shift)
      }

      origin: Text = if inode is none { name } else { "" }
      first[name] = Thing { kind: random_kind(edit rng, 4), inode, origin }
    }
  }

  var world = first, log = List<Line>()
  blur = 1 + rng.below(3)
  for time in List.filled_by(rng.below(7), _ => 1 + rng.below(instants - 2)).sorted() {
    line = Line { ..random_line(edit rng, world, time, blur), number: log.size + 1 }
    world = changed(world, line)
    log.push(line)
  }

  last = random_survey(edit rng, world)
  if log.size > 0 and rng.below(5) == 0 {
    (spoiled, time) = (rng.below(log.size), rng.below(instants))
    if rng.below(2) == 0 {
      _ = log.remove(spoiled)
    } else {
      log[spoiled] = Line { ..log[spoiled], earliest: time, latest: time }
    }
  }

  // A slow call overlaps all of the others.
  if log.size > 0 and rng.below(4) == 0 {
    slow = rng.below(log.size)
    log[slow] = Line { ..log[slow], earliest: 0, latest: instants - 1 }
  }

  if rng.below(3) == 0 { rng.shuffle(edit log) }
  for index, edit line in log { line.number = index + 1 }
  origins = [0, -3, 1_800_000_000_000_000_000, Int.min_value(), Int.max_value() - instants + 1]
  Case { first, log, last, origin: origins[rng.below(origins.size)] }
}

pub fn survey_text(world: World) -> Text {
  world
    .map((path, thing) => {
      inode = if thing.inode is some(number) { "{number}" } else { "-" }
      "{thing.kind.name} {inode} {path}\n"
    })
    .join("")
}

pub fn Line.text(self, origin: Int) -> Text {
  "{origin + @earliest} {origin + @latest} {@untimed()}"
}

pub fn Line.untimed(self) -> Text {
  match @verb {
    :create => "create {@kind.name} {@path}\n"
    :delete => "delete {@path}\n"
    :rename | :exchange | :link => "{@verb.name} {@path} {@other}\n"
  }
}

pub fn Case.log_text(self) -> Text { @log.map(line => line.text(@origin)).join("") }

// Returns a case in which the order of two changes decides what the tree holds at some point.
pub fn random_race(edit rng: random.Rng) -> Case {
  loop {
    case = Case { ..random_case(edit rng), origin: 0 }
    for one in case.log {
      for other in case.log {
        overlap = one.earliest <= other.latest and other.earliest <= one.latest
        if overlap and one != other and is_race(case.first, one, other) { return case }
      }
    }
  }
}

fn is_race(world: World, one: Line, other: Line) -> Bool {
  if not is_allowed(world, one) or not is_allowed(world, other) { return false }
  (after_one, after_other) = (changed(world, one), changed(world, other))
  is_allowed(after_one, other)
    and is_allowed(after_other, one)
    and changed(after_one, other) != changed(after_other, one)
}

// Returns a case in which things of several kinds may race to one name. Most often all is deleted
// at the last instant, so that the final tree can't say which won.
pub fn random_mixed_race(edit rng: random.Rng) -> Case {
  few = names[..3]
  var first = Map<Text, Thing>(), log = List<Line>()
  for name in few {
    first[name] = Thing { kind: random_kind(edit rng, 1), inode: none, origin: name }
  }

  var world = first
  while log.size < 3 {
    line = Line {
      number: log.size + 1,
      earliest: rng.below(2),
      latest: 1 + rng.below(2),
      verb: Verb.all[rng.below(Verb.all.size)],
      kind: random_kind(edit rng, 1),
      path: few[rng.below(few.size)],
      other: few[rng.below(few.size)],
    }

    if not is_allowed(world, line) or line.path == line.other { continue }
    world = changed(world, line)
    log.push(line)
  }

  if rng.below(4) == 0 { return Case { first, log, last: world, origin: 0 } }
  for path, _ in world {
    time = instants - 1
    log.push(Line {
      ..log[0],
      number: log.size + 1,
      earliest: time,
      latest: time,
      verb: :delete,
      path,
    })
  }

  Case { first, log, last: Map(), origin: 0 }
}

// Returns a case in which a few files race, and later changes may only work after some of the
// orders.
pub fn random_sequel(edit rng: random.Rng) -> Case {
  few = names[..3]
  var first = Map<Text, Thing>(), log = List<Line>()
  for at, name in few { first[name] = Thing { kind: :file, inode: u64(at) } }
  var world = first
  times = [0, 0, 2 * rng.below(2), 2 + rng.below(2), 3 + rng.below(2)]
  while times.get(log.size) is some(time) {
    line = Line {
      number: log.size + 1,
      earliest: time,
      latest: time,
      verb: [Verb.create, :delete, :rename, :rename, :exchange, :link][rng.below(6)],
      kind: :file,
      path: few[rng.below(few.size)],
      other: few[rng.below(few.size)],
    }

    if not is_allowed(world, line) or line.path == line.other { continue }
    world = changed(world, line)
    log.push(line)
  }

  Case { first, log, last: random_survey(edit rng, world), origin: 0 }
}

// Returns a case in which a file whose inode only the last survey gives is linked, and one of its
// names races another file. Random changes come before the race and after it.
pub fn random_linked_race(edit rng: random.Rng) -> Case {
  var first = Map<Text, Thing>()
  for name in ["a", "b"] {
    first[name] = Thing { kind: :folder, inode: none, origin: name }
  }

  for name in ["c", "a/a", "b/a"] {
    first[name] = Thing { kind: :file, inode: none, origin: name }
  }

  loop {
    var world = first, log = List<Line>()
    for time in [1, 2, 3, 3, 4, 5] {
      verb: Verb? = if time == 1 { :link } else if time == 3 { :rename } else { none }
      var line = random_line(edit rng, world, time, 1)
      for _ in 0..30 {
        if line.verb != (verb else line.verb) { line = random_line(edit rng, world, time, 1) }
      }

      line.number = log.size + 1
      world = changed(world, line)
      log.push(line)
    }

    if log[2].other != log[3].other { continue }
    var inodes = Map<Thing, u64>()
    for _, edit thing in world { thing.inode = inodes.get_or_insert(thing, u64(inodes.size)) }
    return Case { first, log, last: world, origin: 0 }
  }
}

// Returns a case in which this many things are renamed to one name. Their windows may be alike or
// not, some may be links or names of one file, and the last survey may not say which won.
pub fn random_crowd(edit rng: random.Rng, writers: Size) -> Case {
  var first = Map<Text, Thing>(), log = List<Line>()
  for at in 0..writers + rng.below(2) {
    name: Text = if at == writers { "a" } else { "t{at}" }
    inode: u64? = if rng.below(3) == 0 { none } else { u64(rng.below(4 * writers)) }
    origin: Text = if inode is none { name } else { "" }
    first[name] = Thing { kind: random_kind(edit rng, 0), inode, origin }
  }

  var world = first
  for at in 0..writers {
    (earliest, latest) = (rng.below(3), 2 + rng.below(3) - rng.below(6) / 5)
    path = "t{at}"
    line = Line {
      number: at + 1,
      earliest,
      latest: max(earliest, latest),
      verb: :rename,
      kind: :file,
      path,
      other: "a",
    }

    world = changed(world, line)
    log.push(line)
  }

  Case { first, log, last: random_survey(edit rng, world), origin: 0 }
}

pub fn Case.with_prefix(self, prefix: Str) -> Case {
  Case {
    first: Map.of_pairs(@first.map((path, thing) => (prefix + path, thing))),
    log: @log.map(line => Line { ..line, path: prefix + line.path, other: prefix + line.other }),
    last: Map.of_pairs(@last.map((path, thing) => (prefix + path, thing))),
    origin: @origin,
  }
}

// Returns a case in which a folder's create or delete overlaps a change that's in the folder.
pub fn random_life(edit rng: random.Rng) -> Case {
  loop {
    var case = Case { ..random_case(edit rng), origin: 0 }, is_found = false
    all = case.log
    for edit line in case.log {
      folder = "{line.path}/"
      is_used = all.any(
        other => other.path.starts_with(folder)
          or (other.verb is not :create | :delete and other.other.starts_with(folder))
      )
      if line.verb is not :create | :delete or not is_used { continue }
      line.earliest -= rng.below(line.earliest + 1)
      line.latest += rng.below(instants - line.latest)
      is_found = true
    }

    if is_found { return case }
  }
}

// The round in which a plan goes wrong, and its line, unless it only leaves other paths or kinds.
pub data Flaw { round: Int, line: Int? }

fn kinds(world: World) -> Map<Text, Kind> {
  Map.of_pairs(world.map((path, thing) => (path, thing.kind)))
}

// Plays every round of a trial's plan.
pub fn first_flaw(first: World, plan: [Line], rounds: Int) -> Flaw? {
  var world = first
  for round in 1..=rounds {
    for index, line in plan {
      if not is_allowed(world, line) { return Flaw { round, line: index + 1 } }
      world = changed(world, Line { ..line, number: round * plan.size + index })
    }

    if rounds > 1 and kinds(world) != kinds(first) { return Flaw { round, line: none } }
  }

  none
}

// Returns a tree, and a plan whose first round moves and links its files, and then puts a file back
// at each name that had one. A later round may go otherwise.
pub fn random_round(edit rng: random.Rng) -> (World, List<Line>) {
  files = ["a/a", "a/b", "b/a", "b/b", "c/a"]
  var first = Map<Text, Thing>(), plan = List<Line>()
  for name in ["a", "b", "c"] {
    first[name] = Thing { kind: :folder, inode: none, origin: name }
  }

  for name in files[..4] {
    first[name] = Thing { kind: :file, inode: u64(rng.below(9)) }
  }

  var world = first
  while plan.size < 3 or kinds(world) != kinds(first) {
    verb = [Verb.create, :delete, :rename, :rename, :exchange, :link, :link][rng.below(7)]
    (path, other) = if verb == :exchange and rng.below(3) == 0 {
      ("a", "b")
    } else {
      (files[rng.below(5)], files[rng.below(5)])
    }

    line = Line { number: plan.size, earliest: 0, latest: 0, verb, kind: :file, path, other }
    if not is_allowed(world, line) { continue }
    world = changed(world, line)
    plan.push(line)
    if plan.size > 8 { (world, plan) = (first, []) }
  }

  (first, plan)
}
