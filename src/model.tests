// A slow, plain account of what a log means. It tries every order and every time, holds paths as
// text, and calls none of the program's code. cases.tests has random cases to try it on.

// Times run from 0 to one less than this.
pub const instants = 6

pub type Kind = file | folder | link | pipe | socket | device

// Names of one file have equal Things. Where there's no inode, `origin` keeps two files apart.
pub data Thing { kind: Kind, inode: u64?, origin: Text = "" }
pub type World = Map<Text, Thing>
pub type Verb = create | delete | rename | exchange | link

pub data Line {
  number: Int = 0,
  earliest: Int,
  latest: Int,
  verb: Verb,
  kind: Kind,
  path: Text,
  other: Text,
}

// The program is given each time with `origin` added to it.
pub data Case { first: World, log: List<Line>, last: World, origin: Int }

pub fn Thing.is_folder(self) -> Bool { @kind == :folder }

pub fn is_within(path: Str, folder: Str) -> Bool { path == folder or path.starts_with("{folder}/") }

pub fn has_folder_for(world: World, path: Str) -> Bool {
  (parent, name) = path.cut_last('/')
  name is none or world.get(parent)?.kind == some(:folder)
}

fn has_children(world: World, path: Str) -> Bool {
  world.any((each, _) => each.starts_with("{path}/"))
}

pub fn does_nothing(world: World, line: Line) -> Bool {
  thing = world.get(line.path) else return false
  is_hard_link = not thing.is_folder() and world.get(line.other) == some(thing)
  line.verb is :rename | :exchange and (line.path == line.other or is_hard_link)
}

pub fn is_allowed(world: World, line: Line) -> Bool {
  Line { verb, path, other, .. } = line
  if verb == :create { return has_folder_for(world, path) and not world.has(path) }

  thing = world.get(path) else return false
  if verb == :delete { return not has_children(world, path) }
  if verb == :link {
    return not thing.is_folder() and has_folder_for(world, other) and not world.has(other)
  }

  if does_nothing(world, line) { return true }
  if is_within(path, other) or is_within(other, path) { return false }
  replaced = world.get(other) else return verb == :rename and has_folder_for(world, other)
  verb == :exchange
    or (replaced.is_folder() == thing.is_folder() and not has_children(world, other))
}

pub fn changed(world: World, line: Line) -> World {
  if does_nothing(world, line) { return world }
  Line { verb, path, other, .. } = line
  var next = Map<Text, Thing>()
  for each, thing in world {
    if is_within(each, path) {
      if verb != :delete { next[other + each[path.size..]] = thing }
      if verb == :link { next[each] = thing }
    } else if verb is :rename | :exchange and is_within(each, other) {
      if verb == :exchange { next[path + each[other.size..]] = thing }
    } else {
      next[each] = thing
    }
  }

  if verb == :create {
    next[path] = Thing { kind: line.kind, inode: none, origin: "line {line.number}" }
  }

  next
}

// A history so far: the tree at first and after each change, and when each change was made.
pub data Past { worlds: List<World>, made: List<(Int, Line)> }

// Whether the change at this position brings the path, takes it away or replaces it.
pub fn Past.touches(self, index: Int, path: Str) -> Bool {
  line = @made[index].1
  if line.verb == :link { return path == line.other }
  is_named =
    is_within(path, line.path) or (line.verb is :rename | :exchange and is_within(path, line.other))
  is_named
    and not does_nothing(@worlds[index], line)
    and (@worlds[index].has(path) or @worlds[index + 1].has(path))
}

// Every history, and for each path and instant, how many histories possibly have the path, and how
// many have it untouched.
pub data Tally {
  pasts: List<Past> = [],
  possible: Map<(Text, Int), Int> = Map(),
  untouched: Map<(Text, Int), Int> = Map(),
}

fn Tally.add(edit self, past: Past) {
  @pasts.push(past)
  for time in 0..instants {
    before = past.made.count(((at, _)) => at < time)
    after = past.made.count(((at, _)) => at <= time)
    for path in Set.of(past.worlds[before..=after].flat_map(world => world.keys())) {
      @possible.increment((path, time))
      var is_touched = false
      for index in before..after {
        if past.touches(index, path) { is_touched = true }
      }

      if not is_touched { @untouched.increment((path, time)) }
    }
  }
}

fn is_match(world: World, found: World) -> Bool {
  var inodes = Map<Thing, u64>()
  world.size == found.size and world.all((path, thing) => {
    other = found.get(path) else return false
    if other.inode is some(inode) and inodes.get_or_insert(thing, inode) != inode { return false }
    thing.kind == other.kind
      and (thing.inode == other.inode or thing.inode is none or other.inode is none)
  })
}

fn Tally.try_all(edit self, edit past: Past, left: [Line], last: World?, in_order: Bool) {
  world = past.worlds[past.made.size]
  if left.is_empty() and (last is none or (last is some(found) and is_match(world, found))) {
    @add(past)
  }

  now = past.made.last()?.0 else 0
  for index, line in left {
    if (in_order and index > 0) or not is_allowed(world, line) { continue }
    past.worlds.push(changed(world, line))
    for time in max(now, line.earliest)..=line.latest {
      past.made.push((time, line))
      @try_all(edit past, left[..index] + left[index + 1..], last, in_order)
      _ = past.made.pop()
    }

    _ = past.worlds.pop()
  }
}

pub fn Case.tally(self, in_order: Bool) -> Tally {
  var tally = Tally {}, past = Past { worlds: [@first], made: [] }
  tally.try_all(edit past, @log, @last, in_order)
  tally
}

// Returns each tree that the whole log can leave, whatever the last survey has.
pub fn Case.endings(self, in_order: Bool) -> List<World> {
  var tally = Tally {}, past = Past { worlds: [@first], made: [] }
  tally.try_all(edit past, @log, none, in_order)
  tally.pasts.map(each => each.worlds[each.made.size])
}

// Returns # if the path is certainly there and untouched, ? if it's possibly there, or else a dot.
pub fn Tally.mark(self, path: Str, time: Int) -> Text {
  if @untouched.get((path, time)) == some(@pasts.size) { return "#" }
  if @possible.has((path, time)) { "?" } else { "." }
}

// Whether every history has a file at the path once that instant is over.
pub fn Tally.has_file(self, path: Str, time: Int) -> Bool {
  @pasts.all(past => {
    past.worlds[past.made.count(((at, _)) => at <= time)].get(path)?.kind == some(:file)
  })
}

pub fn survey_text(world: World) -> Text {
  world
    .map((path, thing) => {
      inode = if thing.inode is some(number) { "{number}" } else { "-" }
      "{thing.kind.name} {inode} {path}\n"
    })
    .join("")
}

pub fn Line.text(self, origin: Int) -> Text {
  "{origin + @earliest} {origin + @latest} {@untimed()}"
}

pub fn Line.untimed(self) -> Text {
  match @verb {
    :create => "create {@kind.name} {@path}\n"
    :delete => "delete {@path}\n"
    :rename | :exchange | :link => "{@verb.name} {@path} {@other}\n"
  }
}

pub fn Case.log_text(self) -> Text { @log.map(line => line.text(@origin)).join("") }

// The round in which a plan goes wrong, and its line, unless it only leaves other paths or kinds.
pub data Flaw { round: Int, line: Int? }

pub fn kinds(world: World) -> Map<Text, Kind> {
  Map.of_pairs(world.map((path, thing) => (path, thing.kind)))
}

// Plays every round of a trial's plan.
pub fn first_flaw(first: World, plan: [Line], rounds: Int) -> Flaw? {
  var world = first
  for round in 1..=rounds {
    for index, line in plan {
      if not is_allowed(world, line) { return Flaw { round, line: index + 1 } }
      world = changed(world, Line { ..line, number: round * plan.size + index })
    }

    if rounds > 1 and kinds(world) != kinds(first) { return Flaw { round, line: none } }
  }

  none
}
