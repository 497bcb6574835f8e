// The log of what was done to the tree.
import ./lines { BadRecord }
import ./paths { PathId, Paths }
import ./survey { Entry, parse_entry_path, parse_kind }

// Each is one system call that succeeded. An exchange is a rename with RENAME_EXCHANGE, and a
// link is a hard link.
pub type Action =
  | create(Entry, PathId)
  | delete(PathId)
  | rename(from: PathId, to: PathId)
  | exchange(PathId, PathId)
  | link(from: PathId, to: PathId)

// The paths at which the action may change something.
pub fn Action.paths(self) -> List<PathId> {
  match self {
    :create(_, path) | :delete(path) | :link(_, path) => [path]
    :rename(one, other) | :exchange(one, other) => [one, other]
  }
}

// The paths that the action names. One that names just one has it twice.
pub fn Action.ends(self) -> (PathId, PathId) {
  match self {
    :create(_, path) | :delete(path) => (path, path)
    :rename(one, other) | :exchange(one, other) | :link(one, other) => (one, other)
  }
}

// What the action links from, if it's a link. That has to be there, and is left alone.
pub fn Action.link_from(self) -> PathId? {
  if self is :link(from, _) { from } else { none }
}

// The paths at which the action may change something, and then any that it links from.
pub fn Action.named(self) -> List<PathId> {
  if self is :link(from, to) { [to, from] } else { @paths() }
}

// The paths that have to be there, and that the action leaves alone: a link's FROM, and each
// folder above what it names. Two actions may rely on the same path without being related.
pub fn Action.relies_on(self, paths: Paths) -> List<PathId> {
  var found = List<PathId>()
  if @link_from() is some(from) { paths.add_lineage(from, edit found) }
  for path in @paths() { paths.add_lineage(paths.parent(path), edit found) }
  found
}

// The paths at which the action puts something.
pub fn Action.destinations(self) -> List<PathId> {
  match self {
    :create(_, path) | :rename(_, path) | :link(_, path) => [path]
    :delete(_) => []
    :exchange(one, other) => [one, other]
  }
}

// If the action can move something from the path, returns where to.
pub fn Action.destination_of(self, edit paths: Paths, path: PathId) -> PathId? {
  match self {
    :create(_, _) | :delete(_) | :link(_, _) => none
    :rename(from, to) => paths.rebased(path, from, to)
    :exchange(one, other) => paths.rebased(path, one, other) else paths.rebased(path, other, one)
  }
}

// If the action can move something to the path, returns where from.
pub fn Action.source_of(self, edit paths: Paths, path: PathId) -> PathId? {
  match self {
    :create(_, _) | :delete(_) | :link(_, _) => none
    :rename(from, to) => paths.rebased(path, to, from)
    :exchange(_, _) => @destination_of(edit paths, path)
  }
}

// The change took effect at one instant from `earliest` to `latest`, both included.
pub data Change { line: Int, earliest: Int, latest: Int, action: Action } where earliest <= latest

// Returns the change as if it were on line 0, so that lines which say the same give equal results.
pub fn Change.unnumbered(self) -> Change {
  :create(entry, path) = @action else return Change { ..self, line: 0 }
  Change { ..self, line: 0, action: :create(Entry { ..entry, inode: :irrelevant }, path) }
}

pub fn parse_time(field: [u8]) -> Int {
  field.to_int() else fail BadRecord { problem: "a time is a whole number that fits in 64 bits" }
}

pub const action_usage =
  "create KIND PATH, delete PATH, rename FROM TO, exchange PATH PATH or link FROM TO"

const usage = "expected EARLIEST LATEST and then " + action_usage

// Reads lines of `EARLIEST LATEST ACTION`.
pub fn parse(edit paths: Paths, input: [u8]) -> List<Change> {
  var log = List<Change>()
  lines.each_record(input, (line, fields) => {
    [first, second, verb, ..] = fields else fail BadRecord { problem: usage }
    (earliest, latest) = (parse_time(first), parse_time(second))
    if earliest > latest {
      fail BadRecord { problem: "the earliest time is after the latest" }
    }

    action = parse_action(edit paths, line, verb, fields[3..])
      else fail BadRecord { problem: usage }
    log.push(Change { line, earliest, latest, action })
  })

  log
}

// Returns none if the words don't have the shape of any action.
pub fn parse_action(edit paths: Paths, line: Int, verb: [u8], operands: [[u8]]) -> Action? {
  match (verb.utf8() else "", operands) {
    ("create", [kind, path]) => {
      entry = Entry { kind: parse_kind(kind), inode: :created(line) }
      :create(entry, parse_entry_path(edit paths, path))
    }
    ("delete", [path]) => :delete(parse_entry_path(edit paths, path))
    ("rename", [from, to]) =>
      :rename(parse_entry_path(edit paths, from), parse_entry_path(edit paths, to))
    ("exchange", [one, other]) =>
      :exchange(parse_entry_path(edit paths, one), parse_entry_path(edit paths, other))
    ("link", [from, to]) =>
      :link(parse_entry_path(edit paths, from), parse_entry_path(edit paths, to))
    else => none
  }
}

// Returns the change as the log has it.
pub fn Change.text(self, paths: Paths) -> Text {
  action = match @action {
    :create(entry, path) => "create {entry.kind.name} {paths.text(path)}"
    :delete(path) => "delete {paths.text(path)}"
    :rename(from, to) => "rename {paths.text(from)} {paths.text(to)}"
    :exchange(one, other) => "exchange {paths.text(one)} {paths.text(other)}"
    :link(from, to) => "link {paths.text(from)} {paths.text(to)}"
  }

  "{@earliest} {@latest} {action}"
}
