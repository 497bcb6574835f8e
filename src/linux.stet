// What Linux does with each action, in the plainest terms. Only claims use this.
import ./changes { Action }
import ./paths { PathId, Paths, top }
import ./tree { Tree }

pub spec fn is_empty(paths: Paths, tree: Tree, folder: PathId) -> Bool {
  every path: PathId {
    path == top or paths.folder_of(path) != folder or not tree.has(path)
  }
}

// Whether the system call would succeed.
pub spec fn allows(paths: Paths, tree: Tree, action: Action) -> Bool {
  match action {
    :create(_, path) => tree.has_folder(paths.folder_of(path)) and not tree.has(path)
    :delete(path) => tree.has(path) and is_empty(paths, tree, path)
    :rename(from, to) => tree.has(from) and (from == to or can_move(paths, tree, from, to))
    :exchange(one, other) => tree.has(one)
      and tree.has(other)
      and (one == other or not (paths.is_within(one, other) or paths.is_within(other, one)))
  }
}

// A folder may only replace an empty folder, and anything else may only replace what isn't a
// folder.
spec fn can_move(paths: Paths, tree: Tree, from: PathId, to: PathId) -> Bool {
  if not tree.has_folder(paths.folder_of(to)) or paths.is_within(to, from) { return false }
  if not tree.has(to) { return true }
  if tree.has_folder(from) {
    tree.has_folder(to) and is_empty(paths, tree, to)
  } else {
    not tree.has_folder(to)
  }
}
