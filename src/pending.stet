// Which paths the changes that are still to be made have a use for.
import ./changes { Action, Change }
import ./paths { PathId, Paths, top }

// It counts the changes that use each path.
pub type Pending { counts: SideTable<PathId, Int> }

pub fn Pending.new(paths: Paths, log: [Change]) -> Pending {
  var pending = Pending { counts: SideTable.with_size(paths.count(), 0) }
  for change in log { pending.count(change.action, 1) }
  pending
}

pub fn Pending.count(edit self, action: Action, by: Int) {
  for path in used_by(action) { @counts[path] += by }
}

// The paths whose entries the action may change or copy, along with all that's below them.
pub fn used_by(action: Action) -> List<PathId> {
  match action {
    :rename(one, other) | :exchange(one, other) if one == other => []
    :link(from, to) => [from, to]
    else => action.paths()
  }
}

// Whether no change that's left uses the path, or a folder above it.
pub fn Pending.is_done_with(self, paths: Paths, path: PathId) -> Bool {
  var at = path
  while at != top {
    if @counts.get(at) is some(count) and count > 0 { return false }
    at = paths.parent(at)
  }

  true
}
