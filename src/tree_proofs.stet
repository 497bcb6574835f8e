// Why the effects that a tree works out do just what Linux would.
part of tree

spec fn is_numbered(paths: Paths, action: Action) -> Bool {
  match action {
    :create(_, path) | :delete(path) => path == top or paths.is_entry(path)
    :rename(one, other) | :exchange(one, other) | :link(one, other) =>
      (one == top or paths.is_entry(one)) and (other == top or paths.is_entry(other))
  }
}

// Numbering more paths changes nothing about a tree.
proof fn still_linked(earlier: Paths, later: Paths, tree: Tree) {
  require later.extends(earlier), tree.is_linked(earlier)
  claim tree.is_linked(later)
  claim linux.is_whole(later, tree) == linux.is_whole(earlier, tree)
  claim every path: PathId {
    if tree.has(path) { later.folder_of(path) == earlier.folder_of(path) }
  }
}

// If a path exists, so does each folder above it, and none of those is empty.
pub proof fn has_all_above(paths: Paths, tree: Tree, path: PathId, folder: PathId) {
  require linux.is_whole(paths, tree), tree.has(path), paths.is_within(path, folder)
  decreases Int(path)
  claim tree.has(folder) and (path == folder or not linux.is_empty(paths, tree, folder))

  if path != folder { has_all_above(paths, tree, paths.folder_of(path), folder) }
}

spec fn has_effect_on(effects: [Effect], path: PathId) -> Bool {
  any effect in effects { effect.path == path }
}

spec fn are_leaving(tree: Tree, root: PathId, effects: [Effect]) -> Bool {
  every effect in effects {
    not effect.arrives and every paths: Paths {
      if tree.is_linked(paths) { paths.is_within(effect.path, root) }
    }
  }
}

proof fn one_more_leaves(
  tree: Tree,
  root: PathId,
  effects: [Effect],
  folder: Int,
  at: Int,
  next: Effect,
) {
  require are_leaving(tree, root, effects), 0 <= folder < effects.size, not next.arrives
  require tree.children(effects[folder].path).get(at) == some(next.path)
  claim are_leaving(tree, root, effects + [next])
  claim every path: PathId {
    has_effect_on(effects + [next], path) == (path == next.path or has_effect_on(effects, path))
  }
}

// Whether the effects take away all that's at `root` or below it, and do nothing else.
spec fn clears(paths: Paths, tree: Tree, root: PathId, effects: [Effect]) -> Bool {
  (every effect in effects { not effect.arrives and paths.is_within(effect.path, root) })
    and every path: PathId {
      if tree.has(path) and paths.is_within(path, root) { has_effect_on(effects, path) }
    }
}

proof fn all_leave(paths: Paths, tree: Tree, root: PathId, effects: [Effect]) {
  require tree.is_linked(paths), linux.is_whole(paths, tree)
  require are_leaving(tree, root, effects), has_effect_on(effects, root)
  require every effect in effects {
    every child in tree.children(effect.path) { has_effect_on(effects, child) }
  }

  claim clears(paths, tree, root, effects)

  found = effects.map(effect => effect.path)
  prove every path: PathId {
    if tree.has(path) and paths.is_within(path, root) { found.has(path) }
  } by {
    is_found(paths, tree, root, found, path)
  }
}

// A search that goes on to each child of what it finds misses nothing below where it began.
proof fn is_found(paths: Paths, tree: Tree, root: PathId, found: [PathId], path: PathId) {
  require tree.is_linked(paths), linux.is_whole(paths, tree), found.has(root)
  require every folder in found {
    every child in tree.children(folder) { found.has(child) }
  }

  require tree.has(path), paths.is_within(path, root)
  decreases Int(path)
  claim found.has(path)

  if path != root { is_found(paths, tree, root, found, paths.folder_of(path)) }
}

spec fn is_source(pairs: [(PathId, PathId)], path: PathId) -> Bool {
  any pair in pairs { pair.0 == path }
}

spec fn are_moved(paths: Paths, from: PathId, to: PathId, pairs: [(PathId, PathId)]) -> Bool {
  every pair in pairs { paths.is_moved(pair.0, from, pair.1, to) }
}

proof fn still_moved(
  earlier: Paths,
  later: Paths,
  from: PathId,
  to: PathId,
  pairs: [(PathId, PathId)],
) {
  require later.extends(earlier), are_moved(earlier, from, to, pairs)
  claim are_moved(later, from, to, pairs)
  prove every pair in pairs { later.is_moved(pair.0, from, pair.1, to) } by {
    stays_moved(earlier, later, pair.0, from, pair.1, to)
  }
}

proof fn child_is_moved(
  paths: Paths,
  tree: Tree,
  from: PathId,
  to: PathId,
  source: PathId,
  path: PathId,
  at: Int,
  moved: PathId,
) {
  require tree.is_linked(paths),
    paths.is_moved(source, from, path, to),
    0 <= at < tree.children(source).size
  require paths.folder_of(moved) == path,
    tree.children(source)[at] == top or paths.is_same_name(tree.children(source)[at], moved)
  claim paths.is_moved(tree.children(source)[at], from, moved, to)

  moved_is_within(paths, source, from, path, to)
  comes_after(paths, source, from)
  comes_after(paths, path, to)
}

spec fn are_arriving(tree: Tree, pairs: [(PathId, PathId)], effects: [Effect]) -> Bool {
  effects.size == pairs.size and every at, effect in effects {
    effect.arrives and effect.path == pairs[at].1 and tree.entry(pairs[at].0) == some(effect.entry)
  }
}

// Whether the effect brings what's at or below `from` to the same place under `to`.
spec fn is_brought(paths: Paths, tree: Tree, from: PathId, to: PathId, effect: Effect) -> Bool {
  effect.arrives and any source: PathId {
    paths.is_moved(source, from, effect.path, to) and tree.entry(source) == some(effect.entry)
  }
}

spec fn brings_all(paths: Paths, tree: Tree, from: PathId, to: PathId, effects: [Effect]) -> Bool {
  every source: PathId {
    if tree.has(source) and paths.is_within(source, from) {
      any effect in effects {
        effect.arrives
          and paths.is_moved(source, from, effect.path, to)
          and tree.entry(source) == some(effect.entry)
      }
    }
  }
}

spec fn brings(paths: Paths, tree: Tree, from: PathId, to: PathId, effects: [Effect]) -> Bool {
  brings_all(paths, tree, from, to, effects)
    and every effect in effects { is_brought(paths, tree, from, to, effect) }
}

proof fn all_arrive(
  paths: Paths,
  tree: Tree,
  from: PathId,
  to: PathId,
  pairs: [(PathId, PathId)],
  effects: [Effect],
) {
  require tree.is_linked(paths), linux.is_whole(paths, tree)
  require are_arriving(tree, pairs, effects),
    are_moved(paths, from, to, pairs),
    is_source(pairs, from)
  require every pair in pairs {
    every child in tree.children(pair.0) { is_source(pairs, child) }
  }

  claim brings(paths, tree, from, to, effects)

  found = pairs.map(pair => pair.0)
  prove every path: PathId {
    if tree.has(path) and paths.is_within(path, from) { found.has(path) }
  } by {
    is_found(paths, tree, from, found, path)
  }
}

proof fn still_brings(
  earlier: Paths,
  later: Paths,
  tree: Tree,
  from: PathId,
  to: PathId,
  effects: [Effect],
) {
  require later.extends(earlier), tree.is_linked(earlier), brings(earlier, tree, from, to, effects)
  claim brings(later, tree, from, to, effects)

  prove every source: PathId {
    every path: PathId {
      if earlier.is_moved(source, from, path, to) { later.is_moved(source, from, path, to) }
    }
  } by {
    stays_moved(earlier, later, source, from, path, to)
  }
}

spec fn has_arrivals_last(effects: [Effect]) -> Bool {
  every later in 0..effects.size {
    every sooner in 0..later { effects[later].arrives or not effects[sooner].arrives }
  }
}

// Whether `after` has each arrival, lacks the other paths that the effects name, and is otherwise
// like `before`.
spec fn are_made(before: Tree, effects: [Effect], after: Tree) -> Bool {
  (every effect in effects {
    if effect.arrives { after.entry(effect.path) == some(effect.entry) }
  })
    and every path: PathId {
      if not has_effect_on(effects, path) {
        after.entry(path) == before.entry(path)
      } else {
        not after.has(path) or any effect in effects { effect.arrives and effect.path == path }
      }
    }
}

// Whether the effects clear out `from` and `to`, and bring the one to the other, or each to the
// other.
spec fn is_move(
  paths: Paths,
  tree: Tree,
  from: PathId,
  to: PathId,
  is_exchange: Bool,
  effects: [Effect],
) -> Bool {
  (every effect in effects {
    if effect.arrives {
      is_brought(paths, tree, from, to, effect)
        or (is_exchange and is_brought(paths, tree, to, from, effect))
    } else {
      paths.is_within(effect.path, from) or paths.is_within(effect.path, to)
    }
  })
    and (every path: PathId {
      if tree.has(path) and (paths.is_within(path, from) or paths.is_within(path, to)) {
        has_effect_on(effects, path)
      }
    })
    and brings_all(paths, tree, from, to, effects)
    and (not is_exchange or brings_all(paths, tree, to, from, effects))
}

spec fn are_effects_of(paths: Paths, tree: Tree, action: Action, effects: [Effect]) -> Bool {
  has_arrivals_last(effects) and match action {
    :create(entry, path) => effects == [Effect { path, entry, arrives: true }]
    :link(from, path) =>
      tree.entry(from) is some(entry) and effects == [Effect { path, entry, arrives: true }]
    :delete(path) => clears(paths, tree, path, effects)
    :rename(from, to) | :exchange(from, to) => if linux.is_one_file(tree, from, to) {
      effects.is_empty()
    } else {
      is_move(paths, tree, from, to, action is :exchange(_, _), effects)
    }
  }
}

proof fn exchange_is_move(
  paths: Paths,
  tree: Tree,
  one: PathId,
  other: PathId,
  first: [Effect],
  second: [Effect],
  there: [Effect],
  back: [Effect],
) {
  require clears(paths, tree, one, first), clears(paths, tree, other, second)
  require brings(paths, tree, one, other, there), brings(paths, tree, other, one, back)
  claim has_arrivals_last(first + second + there + back)
  claim is_move(paths, tree, one, other, true, first + second + there + back)
}

proof fn effects_are_right(
  paths: Paths,
  before: Tree,
  action: Action,
  effects: [Effect],
  after: Tree,
) {
  require linux.is_whole(paths, before), linux.allows(paths, before, action)
  require are_effects_of(paths, before, action, effects), are_made(before, effects, after)
  claim linux.leaves(paths, before, action, after)

  if action is :delete(path) {
    prove every each: PathId {
      if before.has(each) and paths.is_within(each, path) { each == path }
    } by {
      has_all_above(paths, before, each, path)
    }
  }

  if action is :rename(from, to) | :exchange(from, to) and not linux.is_one_file(before, from, to) {
    prove every effect in effects {
      if is_brought(paths, before, from, to, effect) { paths.is_within(effect.path, to) }
    } by {
      lands_within(paths, before, from, to, effect)
    }

    if action is :exchange(_, _) {
      prove every path: PathId {
        if paths.is_within(path, from) and paths.is_within(path, to) { false }
      } by {
        are_nested(paths, path, from, to)
      }

      is_carried(paths, before, to, effects, after, from)
    }

    is_carried(paths, before, from, effects, after, to)
  }
}

proof fn lands_within(paths: Paths, tree: Tree, from: PathId, to: PathId, effect: Effect) {
  claim if is_brought(paths, tree, from, to, effect) { paths.is_within(effect.path, to) }
  prove every source: PathId {
    if paths.is_moved(source, from, effect.path, to) { paths.is_within(effect.path, to) }
  } by {
    moved_is_within(paths, source, from, effect.path, to)
  }
}

proof fn is_carried(
  paths: Paths,
  before: Tree,
  from: PathId,
  effects: [Effect],
  after: Tree,
  to: PathId,
) {
  require are_made(before, effects, after), brings_all(paths, before, from, to, effects)
  require every effect in effects {
    if effect.arrives and paths.is_within(effect.path, to) {
      is_brought(paths, before, from, to, effect)
    }
  }

  require every path: PathId {
    if before.has(path) and paths.is_within(path, to) { has_effect_on(effects, path) }
  }

  claim linux.carries(paths, before, from, after, to)
}

// No action leaves an entry without its folder.
proof fn stays_whole(paths: Paths, before: Tree, action: Action, after: Tree) {
  require linux.is_whole(paths, before),
    linux.allows(paths, before, action),
    linux.leaves(paths, before, action, after)
  require before.is_linked(paths), after.is_linked(paths)
  claim linux.is_whole(paths, after)

  if action is :rename(from, to) | :exchange(from, to) and not linux.is_one_file(before, from, to) {
    prove every path: PathId {
      if after.has(path) and path != to and paths.is_within(path, to) {
        after.has_folder(paths.folder_of(path))
      }
    } by {
      carried_is_whole(paths, before, from, after, to, path)
    }

    if action is :exchange(_, _) {
      prove every path: PathId {
        if after.has(path) and path != from and paths.is_within(path, from) {
          after.has_folder(paths.folder_of(path))
        }
      } by {
        carried_is_whole(paths, before, to, after, from, path)
      }
    }

    comes_after(paths, paths.folder_of(to), to)
    comes_after(paths, paths.folder_of(from), from)
  }
}

proof fn carried_is_whole(
  paths: Paths,
  before: Tree,
  from: PathId,
  after: Tree,
  to: PathId,
  path: PathId,
) {
  require linux.is_whole(paths, before), linux.carries(paths, before, from, after, to)
  require after.has(path), path != to, paths.is_within(path, to)
  claim after.has_folder(paths.folder_of(path))

  folder = paths.folder_of(path)
  prove every source: PathId {
    if paths.is_moved(source, from, path, to) and before.has(source) { after.has_folder(folder) }
  } by {
    above = paths.folder_of(source)
    moved_is_within(paths, above, from, folder, to)
    prove every moved: PathId {
      if paths.is_moved(above, from, moved, to) { moved == folder }
    } by {
      moves_one_to_one(paths, from, to, (above, moved), (above, folder))
    }
  }
}
