// What Linux does with each action, in the plainest terms. Only claims use this.
import ./changes { Action }
import ./paths { PathId, Paths, top }
import ./survey { Entry }
import ./tree { Tree }

pub spec fn is_empty(paths: Paths, tree: Tree, folder: PathId) -> Bool {
  every path: PathId {
    path == top or paths.folder_of(path) != folder or not tree.has(path)
  }
}

// Whether the system call would succeed.
pub spec fn allows(paths: Paths, tree: Tree, action: Action) -> Bool {
  match action {
    :create(_, path) => tree.has_folder(paths.folder_of(path)) and not tree.has(path)
    :delete(path) => tree.has(path) and is_empty(paths, tree, path)
    :rename(from, to) => tree.has(from) and (from == to or can_move(paths, tree, from, to))
    :exchange(one, other) => tree.has(one)
      and tree.has(other)
      and (one == other or not (paths.is_within(one, other) or paths.is_within(other, one)))
    :link(from, to) => tree.has(from)
      and not tree.has_folder(from)
      and tree.has_folder(paths.folder_of(to))
      and not tree.has(to)
  }
}

// A folder may only replace an empty folder, and anything else may only replace what isn't a
// folder.
spec fn can_move(paths: Paths, tree: Tree, from: PathId, to: PathId) -> Bool {
  if not tree.has_folder(paths.folder_of(to)) or paths.is_within(to, from) { return false }
  if not tree.has(to) { return true }
  if tree.has_folder(from) {
    tree.has_folder(to) and is_empty(paths, tree, to)
  } else {
    not tree.has_folder(to)
  }
}

// Whether each entry is in a folder that exists.
pub spec fn is_whole(paths: Paths, tree: Tree) -> Bool {
  every path: PathId {
    if tree.has(path) { tree.has_folder(paths.folder_of(path)) }
  }
}

// Whether the top is a folder, and each entry has a number and is in a folder that exists.
pub spec fn is_sound(paths: Paths, tree: Tree) -> Bool {
  tree.has_folder(top) and is_whole(paths, tree) and every path: PathId {
    if tree.has(path) { paths.is_numbered(path) }
  }
}

// Whether the action, taken in the tree `before`, leaves the tree `after`.
pub spec fn leaves(paths: Paths, before: Tree, action: Action, after: Tree) -> Bool {
  opaque
  match action {
    :create(entry, path) => sets(before, path, entry, after)
    :link(from, to) => sets(before, to, before.entry(from), after)
    :delete(path) => sets(before, path, none, after)
    :rename(from, to) | :exchange(from, to) if is_one_file(before, from, to) =>
      after.is_like(before)
    :rename(from, to) => carries(paths, before, from, after, to) and every path: PathId {
      paths.is_within(path, to)
        or after.entry(path) == if paths.is_within(path, from) { none } else { before.entry(path) }
    }
    :exchange(one, other) => carries(paths, before, one, after, other)
      and carries(paths, before, other, after, one)
      and every path: PathId {
        paths.is_within(path, one)
          or paths.is_within(path, other)
          or after.entry(path) == before.entry(path)
      }
  }
}

spec fn sets(before: Tree, path: PathId, entry: Entry?, after: Tree) -> Bool {
  every each: PathId {
    after.entry(each) == if each == path { entry } else { before.entry(each) }
  }
}

// Whether they're one path, or are hard links to one file.
pub spec fn is_one_file(tree: Tree, one: PathId, other: PathId) -> Bool {
  one == other
    or (tree.entry(one) is some(entry)
      and entry.kind != :folder
      and tree.entry(other) == some(entry))
}

// Whether all that was at `from` or below it is now in the same place under `to`, and nothing else
// is there.
pub spec fn carries(paths: Paths, before: Tree, from: PathId, after: Tree, to: PathId) -> Bool {
  (every source: PathId {
    if before.has(source) and paths.is_within(source, from) {
      any path: PathId {
        paths.is_moved(source, from, path, to) and after.entry(path) == before.entry(source)
      }
    }
  })
    and every path: PathId {
      if after.has(path) and paths.is_within(path, to) {
        any source: PathId {
          paths.is_moved(source, from, path, to) and after.entry(path) == before.entry(source)
        }
      }
    }
}

// Whether the action names the path, or a folder above it. What a link is made from doesn't count.
pub spec fn concerns(paths: Paths, action: Action, path: PathId) -> Bool {
  paths.is_entry(path) and match action {
    :create(_, named) | :delete(named) | :link(_, named) => paths.is_within(path, named)
    :rename(one, other) | :exchange(one, other) =>
      paths.is_within(path, one) or paths.is_within(path, other)
  }
}
