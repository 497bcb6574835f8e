// What a tree has, and what a change does to it, by the names on the way to each path. That lets
// trees be compared which have numbered their paths differently. Only proofs use this.
import ./changes { Action, Change }
import ./linux
import ./paths {
  NameId, PathId, Paths, keeps_names, keeps_path, moved_by_names, stays_within, names_lead_back,
  top, within_by_names,
}
import ./replay { Replay }
import ./survey { Entry, Survey }
import ./tree { Tree, has_all_above }

// Lets a claim range over lists of any size.
pub spec data Route { names: List<NameId> }

// The top doesn't count.
pub spec fn in_tree(paths: Paths, tree: Tree, names: [NameId]) -> Entry? {
  if names.is_empty() { none } else { tree.entry(try paths.path_of(names)) }
}

pub spec fn in_survey(paths: Paths, survey: Survey, names: [NameId]) -> Entry? {
  if names.is_empty() { none } else { survey.get(try paths.path_of(names)) }
}

pub spec fn is_numbered(paths: Paths, survey: Survey) -> Bool {
  every path, _ in survey { paths.is_numbered(path) }
}

pub spec fn does_nothing(tree: Tree, action: Action) -> Bool {
  action is :rename(one, other) | :exchange(one, other) and linux.is_one_file(tree, one, other)
}

// Where the entry that the action leaves at these names comes from, unless it leaves none there or
// creates it. `one` and `other` are the names of its ends.
pub spec fn source(action: Action, one: [NameId], other: [NameId], names: [NameId]) -> [NameId]? {
  match action {
    :create(_, _) | :delete(_) => if names == one { none } else { names }
    :link(_, _) => if names == other { one } else { names }
    else => if other.is_prefix_of(names) {
      one + names[other.size..]
    } else if not one.is_prefix_of(names) {
      names
    } else if action is :exchange(_, _) {
      other + names[one.size..]
    } else {
      none
    }
  }
}

// What the action leaves at these names, if it does anything.
pub spec fn left(paths: Paths, tree: Tree, action: Action, names: [NameId]) -> Entry? {
  (one, other) = (paths.names_of(action.ends().0), paths.names_of(action.ends().1))
  if action is :create(entry, _) and names == one { return entry }
  in_tree(paths, tree, try source(action, one, other, names))
}

pub proof fn tree_stays(earlier: Paths, later: Paths, tree: Tree, names: [NameId]) {
  require later.extends(earlier), linux.is_sound(earlier, tree)
  claim in_tree(later, tree, names) == in_tree(earlier, tree, names)

  keeps_path(earlier, later, names)
}

pub proof fn survey_stays(earlier: Paths, later: Paths, survey: Survey, names: [NameId]) {
  require later.extends(earlier), is_numbered(earlier, survey)
  claim in_survey(later, survey, names) == in_survey(earlier, survey, names)

  keeps_path(earlier, later, names)
}

pub proof fn ends_are_numbered(paths: Paths, before: Tree, action: Action, after: Tree) {
  require linux.is_sound(paths, before), linux.is_sound(paths, after)
  require linux.allows(paths, before, action), linux.leaves(paths, before, action, after)
  claim paths.is_numbered(action.ends().0) and paths.is_numbered(action.ends().1)
}

// `left` is just what Linux leaves.
pub proof fn leaves(paths: Paths, before: Tree, action: Action, after: Tree, names: [NameId]) {
  require linux.is_sound(paths, before), linux.is_sound(paths, after)
  require linux.allows(paths, before, action), linux.leaves(paths, before, action, after)
  claim in_tree(paths, after, names)
    == if does_nothing(before, action) {
      in_tree(paths, before, names)
    } else {
      left(paths, before, action, names)
    }

  ends_are_numbered(paths, before, action, after)
  (one, other) = action.ends()
  names_lead_back(paths, one)
  names_lead_back(paths, other)
  if action is :rename(_, _) | :exchange(_, _) and not does_nothing(before, action) {
    within_by_names(paths, other, one)
    within_by_names(paths, one, top)
    has_all_above(paths, before, one, top)

    if paths.names_of(other).is_prefix_of(names) {
      carries(paths, before, one, after, other, names)
    } else if paths.names_of(one).is_prefix_of(names) and action is :exchange(_, _) {
      carries(paths, before, other, after, one, names)
    }
  }
}

proof fn carries(
  paths: Paths,
  before: Tree,
  from: PathId,
  after: Tree,
  to: PathId,
  names: [NameId],
) {
  require paths.is_entry(from), paths.is_entry(to), linux.carries(paths, before, from, after, to)
  require paths.names_of(to).is_prefix_of(names)
  claim in_tree(paths, after, names)
    == in_tree(paths, before, paths.names_of(from) + names[paths.names_of(to).size..])

  earlier = paths.names_of(from) + names[paths.names_of(to).size..]
  if paths.path_of(names) is some(path) and after.has(path) {
    within_by_names(paths, path, to)
    prove every each: PathId {
      if paths.is_moved(each, from, path, to) { paths.path_of(earlier) == some(each) }
    } by {
      moved_by_names(paths, each, from, path, to)
      names_lead_back(paths, each)
    }
  } else if paths.path_of(earlier) is some(path) and before.has(path) {
    prove every each: PathId {
      if paths.is_moved(path, from, each, to) { paths.path_of(names) == some(each) }
    } by {
      moved_by_names(paths, path, from, each, to)
    }
  }
}

// A tree, and the paths that it goes by.
pub spec data View { paths: Paths, tree: Tree }

pub spec fn View.at(self, names: [NameId]) -> Entry? { in_tree(@paths, @tree, names) }

pub spec fn View.leaves_at(self, action: Action, after: View, names: [NameId]) -> Bool {
  opaque
  after.at(names)
    == if does_nothing(@tree, action) { @at(names) } else { left(@paths, @tree, action, names) }
}

// Whether the action turns one view into the other.
pub spec fn View.steps_to(self, action: Action, after: View) -> Bool {
  opaque
  every route: Route { @leaves_at(action, after, route.names) }
}

pub proof fn step_leaves(before: View, action: Action, after: View, names: [NameId]) {
  require before.steps_to(action, after)
  claim after.at(names)
    == if does_nothing(before.tree, action) {
      before.at(names)
    } else {
      left(before.paths, before.tree, action, names)
    }
}

// The replay's tree after this many changes.
pub spec fn view_of(replay: Replay, paths: Paths, count: Int) -> View {
  View {
    paths,
    tree: if replay.stages.get(count) is some(stage) { stage.before } else { replay.tree },
  }
}

pub proof fn stays_sound(replay: Replay, first: Survey, log: [Change], paths: Paths, count: Int) {
  require replay.is_right(first, log), paths.extends(replay.paths)
  claim linux.is_sound(paths, view_of(replay, paths, count).tree)
  claim view_of(replay, paths, 0).tree.holds(first) and replay.stages.size == replay.changes.size

  if replay.stages.get(count) is some(stage) {
    prove stage.is_right(log, replay.changes[count]) and paths.extends(stage.paths)
  }
}

pub proof fn takes_step(replay: Replay, first: Survey, log: [Change], paths: Paths, count: Int) {
  require replay.is_right(first, log), paths.extends(replay.paths), 0 <= count < replay.changes.size
  claim log.get(replay.changes[count]) is some(made)
    and linux.allows(paths, view_of(replay, paths, count).tree, made.action)
    and view_of(replay, paths, count).steps_to(made.action, view_of(replay, paths, count + 1))

  stage = replay.stages[count]
  (before, after) = (view_of(replay, paths, count), view_of(replay, paths, count + 1))
  prove stage.is_right(log, replay.changes[count])
    and paths.extends(stage.paths)
    and after.tree.is_like(stage.after)
  action = log[replay.changes[count]].action
  (one, other) = action.ends()
  ends_are_numbered(stage.paths, stage.before, action, stage.after)
  keeps_names(stage.paths, paths, other)
  stays_within(stage.paths, paths, one, other)
  stays_within(stage.paths, paths, other, one)
  prove every route: Route { before.leaves_at(action, after, route.names) } by {
    leaves(stage.paths, stage.before, action, stage.after, route.names)
    tree_stays(stage.paths, paths, stage.before, route.names)
    if source(action, paths.names_of(one), paths.names_of(other), route.names) is some(from) {
      tree_stays(stage.paths, paths, stage.before, from)
    }
  }
}
