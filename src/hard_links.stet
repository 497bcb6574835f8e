// Follows the names of each file that the log links, to see which tangles may handle it.
//
// This only guides the order of the search, so it needn't be exact. It takes a tangle's changes as
// they're listed, since all that goes on to use their paths is in the tangle's strand anyway.
import ./changes { Action, Change }
import ./paths { PathId, Paths }
import ./tangles { Tangle }

// A linked file goes by the position in the log of the first link from it.
pub type File = Size

type Tracker {
  paths: Paths,  // a copy, as a name may be moved to a path that has no number yet
  file_at: Map<PathId, File> = Map(),
  below: Map<PathId, Set<PathId>> = Map(),  // those names, by each folder above them
}

// Returns the files that each tangle handles, if there are any. `made` has the changes that come
// before the first tangle, in order.
pub fn handled(
  paths: Paths,
  log: [Change],
  made: [Size],
  tangles: [Tangle],
) -> Map<Size, List<File>> {
  var found = Map<Size, List<File>>()
  if not log.any(change => change.action is :link(_, _)) { return found }

  var tracker = Tracker { paths }
  for change in made { _ = tracker.follow(change, log[change].action) }
  for at, tangle in tangles {
    files = tangle.flat_map(step => tracker.follow(step.change, log[step.change].action))
    if not files.is_empty() { found[at] = files }
  }

  found
}

// Returns the files that the change gives a name to, or takes one from.
fn Tracker.follow(edit self, change: Size, action: Action) -> List<File> {
  if action is :link(from, to) {
    file = @file_at.get(from) else change
    for name in [from, to] { @add(name, file) }
    return [file]
  }

  if action is :rename(from, to)
      and @file_at.get(from) is some(file)
      and @file_at.get(to) == some(file) {
    return [file]
  }

  removed = action.paths().flat_map(path => @remove_within(path))
  for (name, file) in removed {
    if action.destination_of(edit @paths, name) is some(moved) { @add(moved, file) }
  }

  removed.map(((_, file)) => file)
}

fn Tracker.add(edit self, name: PathId, file: File) {
  @file_at[name] = file
  for folder in @paths.lineage(@paths.parent(name)) {
    @below.get_or_insert(folder, Set()).add(name)
  }
}

fn Tracker.remove_within(edit self, path: PathId) -> List<(PathId, File)> {
  var removed = List<(PathId, File)>()
  for name in (@below.get(path)?.keys() else []) + [path] {
    removed.push((name, @file_at.swap_remove(name) else continue))
    for folder in @paths.lineage(@paths.parent(name)) { _ = @below[folder].swap_remove(name) }
  }

  removed
}
