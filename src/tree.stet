// A tree in memory, which takes or refuses each action as Linux would, and can undo it.
part tree_proofs

import ./changes { Action }
import ./digest { Checkpoint, Digest }
import ./linux
import ./paths {
  PathId, Paths, are_nested, comes_after, moved_is_within, moves_one_to_one, stays_moved, top,
}
import ./survey { Entry, Name, Survey }

// An entry came to a path, or left it. An action has an effect on every path that it touches.
pub data Effect { path: PathId, entry: Entry, arrives: Bool }

// Why an action is impossible.
pub data Obstacle { path: PathId, reason: Reason }

pub table Reason | message: Str {
  missing        | "doesn't exist"
  exists         | "already exists"
  not_folder     | "isn't a folder"
  is_folder      | "is a folder"
  not_empty      | "isn't empty"
  into_itself    | "can't be moved into itself"
}

// `position` is where the path is among its parent's children.
type Slot { entry: Entry? = none, children: List<PathId> = [], position: Size = 0 }

pub type Tree {
  slots: SideTable<PathId, Slot>,  // A path that's past the end doesn't exist.
  pub readonly digest: Digest,
  pub readonly effects_made: Size = 0,  // including those that were undone, and their undoing
}

// Whether each folder's list of children has just the paths that are in it. The top is a folder.
pub spec fn Tree.is_linked(self, paths: Paths) -> Bool {
  opaque
  @has_folder(top)
    and (every path: PathId {
      if path != top and @has(path) {
        paths.is_entry(path)
          and @children(paths.folder_of(path)).get(@slots[path].position) == some(path)
      }
    })
    and every folder: PathId {
      every position, child in @children(folder) {
        child != top
          and @has(child)
          and paths.folder_of(child) == folder
          and @slots[child].position == position
      }
    }
}

spec fn Tree.children(self, folder: PathId) -> [PathId] {
  if @slots.get(folder) is some(slot) { slot.children } else { [] }
}

pub spec fn Tree.has(self, path: PathId) -> Bool { @entry(path) is not none }

pub spec fn Tree.has_folder(self, path: PathId) -> Bool { @entry(path)?.kind == some(:folder) }

// Whether the tree has just what the survey lists.
pub spec fn Tree.holds(self, survey: Survey) -> Bool {
  every path: PathId { path == top or @entry(path) == survey.get(path) }
}

pub fn Tree.new(paths: Paths, survey: Survey) -> Tree {
  claim result.is_linked(paths) and linux.is_whole(paths, result) and result.holds(survey)

  var tree = Tree { slots: SideTable.new(), digest: Digest.new() }
  tree.slots.push(Slot { entry: Entry { kind: :folder, inode: :irrelevant } })
  for path, entry in survey {
    invariant every each: PathId {
      each == top or tree.entry(each) == if _rest.has(each) { none } else { survey.get(each) }
    }

    tree.make(paths, Effect { path, entry, arrives: true })
  }

  for path, _ in survey {
    if not tree.is_folder(paths.parent(path)) { panic("a survey lists the folder of each entry") }
  }

  tree
}

pub fn Tree.entry(self, path: PathId) -> Entry? { (try @slots.get(path)).entry }

pub fn Tree.obstacle(self, paths: Paths, action: Action) -> Obstacle? {
  claim if @is_linked(paths) { (result is none) == linux.allows(paths, self, action) }
  claim if @is_linked(paths) and result is none { is_numbered(paths, action) }

  match action {
    :create(_, path) => @needs_folder(paths.parent(path)) else @needs_free(path)
    :delete(path) => @needs_entry(path) else @needs_empty(path)
    :rename(from, to) => @needs_entry(from) else @obstacle_to_rename(paths, from, to)
    :exchange(one, other) => @needs_entry(one)
      else @needs_entry(other)
      else needs_outside(paths, one, other)
      else needs_outside(paths, other, one)
    :link(from, to) => @needs_entry(from)
      else unless(not @is_folder(from), from, :is_folder)
      else @needs_folder(paths.parent(to))
      else @needs_free(to)
  }
}

fn Tree.obstacle_to_rename(self, paths: Paths, from: PathId, to: PathId) -> Obstacle? {
  if from == to { return none }
  @needs_folder(paths.parent(to))
    else needs_outside(paths, from, to)
    else @needs_replaceable(from, to)
}

fn Tree.needs_replaceable(self, from: PathId, to: PathId) -> Obstacle? {
  if @entry(to) is none { return none }
  if @is_folder(from) { return @needs_folder(to) else @needs_empty(to) }
  unless(not @is_folder(to), to, :is_folder)
}

fn Tree.needs_entry(self, path: PathId) -> Obstacle? {
  unless(@entry(path) is not none, path, :missing)
}

fn Tree.needs_free(self, path: PathId) -> Obstacle? { unless(@entry(path) is none, path, :exists) }

fn Tree.needs_folder(self, path: PathId) -> Obstacle? {
  @needs_entry(path) else unless(@is_folder(path), path, :not_folder)
}

fn Tree.needs_empty(self, path: PathId) -> Obstacle? {
  claim every paths: Paths {
    if @is_linked(paths) { (result is none) == linux.is_empty(paths, self, path) }
  }

  unless(@slots[path].children.is_empty(), path, :not_empty)
}

fn needs_outside(paths: Paths, from: PathId, to: PathId) -> Obstacle? {
  unless(not paths.is_below(to, from), from, :into_itself)
}

fn unless(holds: Bool, path: PathId, reason: Reason) -> Obstacle? {
  if holds { none } else { Obstacle { path, reason } }
}

fn Tree.is_folder(self, path: PathId) -> Bool { @entry(path)?.kind == some(:folder) }

// Takes an action that has no obstacle, and adds what it did to `effects`.
pub fn Tree.apply(edit self, edit paths: Paths, action: Action, edit effects: List<Effect>) {
  require @obstacle(paths, action) is none
  proved require @is_linked(paths) and linux.is_whole(paths, self)
  claim paths.extends(old paths) and @is_linked(paths) and linux.is_whole(paths, self)

  // It does just what Linux would. So a renamed folder takes everything below it along.
  claim linux.allows(paths, old self, action) and linux.leaves(paths, old self, action, self)
  claim every effect in effects[(old effects).size..] { linux.concerns(paths, action, effect.path) }

  // The effects that it adds are a full account of what changed, so undoing them restores the tree.
  claim (old effects).is_prefix_of(effects) and turns(old self, effects[(old effects).size..], self)

  if action is :link(from, _) { @digest.expect_link(from, @present(from)) }
  first = effects.size
  @add_effects(edit paths, action, edit effects)
  @make_all(paths, effects[first..])
  proof {
    effects_are_right(paths, old self, action, effects[first..], self)
    stays_whole(paths, old self, action, self)
  }
}

// Adds the effects that the action would have.
fn Tree.add_effects(self, edit paths: Paths, action: Action, edit effects: List<Effect>) {
  proved require @is_linked(paths)
  claim paths.extends(old paths) and (old effects).is_prefix_of(effects)
  claim if linux.is_whole(old paths, self) {
    are_effects_of(paths, self, action, effects[(old effects).size..])
  }

  spec first = effects.size
  match action {
    :create(entry, path) => effects.push(Effect { path, entry, arrives: true })
    :link(from, path) => effects.push(Effect { path, entry: @present(from), arrives: true })
    :delete(path) => @add_departures(path, edit effects)
    :rename(from, to) => if not @is_same_file(from, to) {
      @add_departures(from, edit effects)
      if @entry(to) is not none { @add_departures(to, edit effects) }
      @add_arrivals(edit paths, from, to, edit effects)
      proof if linux.is_whole(old paths, self) {
        prove every path: PathId {
          if @has(path) and paths.is_within(path, to) { @has(to) }
        } by {
          has_all_above(paths, self, path, to)
        }
      }
    }
    :exchange(one, other) => if not @is_same_file(one, other) {
      @add_departures(one, edit effects)
      spec (one_leaves, second) = (effects[first..], effects.size)
      @add_departures(other, edit effects)
      spec (other_leaves, third) = (effects[second..], effects.size)
      @add_arrivals(edit paths, one, other, edit effects)
      spec (there, fourth, halfway) = (effects[third..], effects.size, paths)
      @add_arrivals(edit paths, other, one, edit effects)
      proof still_linked(halfway, paths, self)
      proof if linux.is_whole(old paths, self) {
        still_brings(halfway, paths, self, one, other, there)
        exchange_is_move(
          paths,
          self,
          one,
          other,
          one_leaves,
          other_leaves,
          there,
          effects[fourth..],
        )
      }
    }
  }
}

// Whether the effects, in order, take what a path holds from `before` to `after`.
spec fn traces(before: Entry?, effects: [Effect], path: PathId, after: Entry?) -> Bool {
  last = effects.last() else return before == after
  sooner = effects[..effects.size - 1]
  if last.path != path { return traces(before, sooner, path, after) }
  after == last.after() and traces(before, sooner, path, last.before())
}

spec fn Effect.before(self) -> Entry? {
  if @arrives { none } else { @entry }
}

spec fn Effect.after(self) -> Entry? {
  if @arrives { @entry } else { none }
}

// Whether the effects, in order, turn one tree into the other.
pub spec fn turns(before: Tree, effects: [Effect], after: Tree) -> Bool {
  opaque
  every path: PathId { traces(before.entry(path), effects, path, after.entry(path)) }
}

pub proof fn turns_on(first: Tree, sooner: [Effect], middle: Tree, later: [Effect], last: Tree) {
  require turns(first, sooner, middle), turns(middle, later, last)
  claim turns(first, sooner + later, last)

  prove every path: PathId {
    traces(first.entry(path), sooner + later, path, last.entry(path))
  } by {
    traces_on(first.entry(path), sooner, middle.entry(path), later, path, last.entry(path))
  }
}

pub proof fn is_left_alone(before: Tree, effects: [Effect], path: PathId, after: Tree) {
  require turns(before, effects, after)
  claim before.entry(path) == after.entry(path) or any effect in effects { effect.path == path }

  traces_nothing(before.entry(path), effects, path, after.entry(path))
}

proof fn traces_nothing(before: Entry?, effects: [Effect], path: PathId, after: Entry?) {
  require traces(before, effects, path, after)
  decreases effects.size
  claim before == after or any effect in effects { effect.path == path }

  if effects.last() is some(last) and last.path != path {
    traces_nothing(before, effects[..effects.size - 1], path, after)
  }
}

proof fn traces_on(
  first: Entry?,
  sooner: [Effect],
  middle: Entry?,
  later: [Effect],
  path: PathId,
  last: Entry?,
) {
  require traces(first, sooner, path, middle), traces(middle, later, path, last)
  decreases later.size
  claim traces(first, sooner + later, path, last)

  if later.last() is some(effect) {
    traces_on(
      first,
      sooner,
      middle,
      later[..later.size - 1],
      path,
      if effect.path == path { effect.before() } else { last },
    )
  }
}

pub spec fn Tree.is_like(self, other: Tree) -> Bool {
  every path: PathId { @entry(path) == other.entry(path) }
}

fn Tree.make_all(edit self, paths: Paths, effects: [Effect]) {
  proved require @is_linked(paths)
  claim @is_linked(paths) and turns(old self, effects, self)
  claim every effect in effects { paths.is_entry(effect.path) }
  claim if has_arrivals_last(effects) { are_made(old self, effects, self) }

  for at, effect in effects {
    invariant if has_arrivals_last(effects) { are_made(old self, effects[..at], self) }

    @make(paths, effect)
  }
}

// Takes back the most recent effects.
pub fn Tree.undo(edit self, paths: Paths, effects: [Effect]) {
  proved require @is_linked(paths)
  claim @is_linked(paths)
  claim every earlier: Tree {
    if turns(earlier, effects, old self) { @is_like(earlier) }
  }

  for at, effect in reverse effects {
    invariant every earlier: Tree {
      if turns(earlier, effects, old self) { turns(earlier, effects[..at], self) }
    }

    @make(paths, Effect { ..effect, arrives: not effect.arrives })
  }
}

// A rename between two hard links to one file succeeds, and does nothing.
fn Tree.is_same_file(self, one: PathId, other: PathId) -> Bool {
  one == other or (not @is_folder(one) and @entry(other) == some(@present(one)))
}

fn Tree.present(self, path: PathId) -> Entry {
  @entry(path) else panic("the action has no obstacle")
}

// The path and all that's below it leave. The effects that have been added serve as the queue.
fn Tree.add_departures(self, path: PathId, edit effects: List<Effect>) {
  claim (old effects).is_prefix_of(effects)
  claim every paths: Paths {
    if @is_linked(paths) and linux.is_whole(paths, self) {
      clears(paths, self, path, effects[(old effects).size..])
    }
  }

  spec first = effects.size
  var next = effects.size
  effects.push(Effect { path, entry: @present(path), arrives: false })
  while next < effects.size {
    // All that's in the queue is within the path, and the children of what's done are in the queue.
    invariant are_leaving(self, path, effects[first..])
    invariant every done in first..next {
      every child in @children(effects[done].path) { has_effect_on(effects[first..], child) }
    }

    for at, child in @slots[effects[next].path].children {
      spec before = effects[first..]
      effects.push(Effect { path: child, entry: @present(child), arrives: false })
      proof one_more_leaves(self, path, before, next - first, at, effects[effects.size - 1])
    }

    next += 1
  }

  prove every paths: Paths {
    if @is_linked(paths) and linux.is_whole(paths, self) {
      clears(paths, self, path, effects[first..])
    }
  } by {
    all_leave(paths, self, path, effects[first..])
  }
}

// What's at `from` and below it arrives at `to` and below it.
fn Tree.add_arrivals(
  self,
  edit paths: Paths,
  from: PathId,
  to: PathId,
  edit effects: List<Effect>,
) {
  proved require @is_linked(paths)
  claim paths.extends(old paths) and (old effects).is_prefix_of(effects)
  claim if linux.is_whole(old paths, self) {
    brings(paths, self, from, to, effects[(old effects).size..])
  }

  spec first = effects.size
  spec var done: List<(PathId, PathId)> = []
  var waiting: List<(PathId, PathId)> = [(from, to)]
  while waiting.pop() is some((source, path)) {
    invariant paths.extends(old paths) and (old effects).is_prefix_of(effects)
    invariant are_arriving(self, done, effects[first..])
    invariant are_moved(paths, from, to, done) and are_moved(paths, from, to, waiting)
    invariant is_source(done, from) or is_source(waiting, from)
    invariant every pair in done {
      every child in @children(pair.0) { is_source(done, child) or is_source(waiting, child) }
    }

    spec sooner = done
    effects.push(Effect { path, entry: @present(source), arrives: true })
    spec done += [(source, path)]
    for at, child in @slots[source].children {
      invariant paths.extends(old paths)
      invariant are_moved(paths, from, to, done) and are_moved(paths, from, to, waiting)
      invariant is_source(done, from) or is_source(waiting, from)
      invariant every pair in sooner {
        every each in @children(pair.0) { is_source(done, each) or is_source(waiting, each) }
      }

      invariant every each in @children(source)[..at] { is_source(waiting, each) }

      spec earlier = paths
      moved = paths.moved_to(child, path)
      proof {
        still_moved(earlier, paths, from, to, done)
        still_moved(earlier, paths, from, to, waiting)
        still_linked(old paths, paths, self)
        prove done[done.size - 1] == (source, path)
        child_is_moved(paths, self, from, to, source, path, at, moved)
      }

      waiting.push((child, moved))
    }
  }

  proof still_linked(old paths, paths, self)
  proof if linux.is_whole(old paths, self) {
    all_arrive(paths, self, from, to, done, effects[first..])
  }
}

fn Tree.make(edit self, paths: Paths, effect: Effect) {
  require effect.path != top
  require @entry(effect.path) == if effect.arrives { none } else { effect.entry }
  proved require @is_linked(paths)
  claim @is_linked(paths) and paths.is_entry(effect.path)
  claim every path: PathId {
    @entry(path) == if path == effect.path { effect.after() } else { (old self).entry(path) }
  }

  @effects_made += 1
  @slots.items.grow_to(paths.count(), Slot {})
  @digest.note(effect.path, effect.entry, effect.arrives)
  (path, parent) = (effect.path, paths.parent(effect.path))
  if effect.arrives {
    @slots[path].entry = effect.entry
    @slots[path].position = @slots[parent].children.size
    @slots[parent].children.push(path)
  } else {
    @slots[path].entry = none
    position = @slots[path].position
    _ = @slots[parent].children.swap_remove(position)
    if @slots[parent].children.get(position) is some(moved) { @slots[moved].position = position }
  }
}

// Whether the tree has just what the survey found at this path.
pub fn Tree.agrees_at(self, survey: Survey, path: PathId) -> Bool {
  match (@entry(path), survey.get(path)) {
    (some(held), some(found)) => held.kind == found.kind
      and (held.inode is not :known(_) or found.inode is not :known(_) or held.inode == found.inode)
    (none, none) => true
    else => path == top
  }
}

// Returns a settled name of the file at this path, and the path, if the survey gives them different
// inodes.
pub fn Tree.split_at(self, survey: Survey, path: PathId) -> (Name, Name)? {
  settled = try @digest.settled_name(try @entry(path))
  inode = try (try survey.get(path)).inode.number()
  if inode == settled.inode { none } else { (settled, Name { path, inode }) }
}

pub spec fn Tree.differs_only_in_digest(self, other: Tree) -> Bool {
  identical(self, Tree { ..other, digest: @digest })
}

// No change that's left uses these paths, so it no longer matters which file each has, provided
// that the survey allows it. Orders that differ only in that get the same fingerprint.
pub fn Tree.settle(edit self, survey: Survey, finished: [PathId]) {
  claim @differs_only_in_digest(old self)

  for path in finished {
    if not @agrees_at(survey, path) or @split_at(survey, path) is not none { continue }
    if @entry(path) is some(held) and survey.get(path) is some(found) {
      @digest.settle(path, held, found)
    }
  }
}

// The same for when there's no survey to match. All that can still matter is the kinds of the
// `needed` paths.
pub fn Tree.forget(edit self, finished: [PathId], needed: Set<PathId>) {
  claim @differs_only_in_digest(old self)

  for path in finished {
    held = @entry(path) else continue
    @digest.settle(
      path,
      held,
      if needed.has(path) { Entry { ..held, inode: :irrelevant } } else { none },
    )
  }
}

pub fn Tree.unsettle(edit self, checkpoint: Checkpoint) {
  claim @differs_only_in_digest(old self)

  @digest.unsettle(checkpoint)
}

spec fn Tree.is_wrong_at(self, survey: Survey, path: PathId) -> Bool {
  found = survey.get(path) else return @entry(path) is not none
  held = @entry(path) else return true
  held.kind != found.kind
    or (held.inode is :known(one) and found.inode is :known(other) and one != other)
}

pub spec fn Tree.matches(self, survey: Survey) -> Bool {
  (every path: PathId { path == top or not @is_wrong_at(survey, path) }) and @keeps_links(survey)
}

// Whether the survey gives no two names of one file different inodes.
spec fn Tree.keeps_links(self, survey: Survey) -> Bool {
  every one, found in survey {
    every other, also_found in survey {
      if one != top and other != top and linux.is_one_file(self, one, other) {
        found.inode is not :known(_)
          or also_found.inode is not :known(_)
          or found.inode == also_found.inode
      }
    }
  }
}

// Returns two names of one file that the survey gives different inodes. It leaves the files whose
// inodes are known to `differences`.
pub fn Tree.split_names(self, survey: Survey) -> (Name, Name)? {
  claim if result is none
      and (every path: PathId { path == top or not @is_wrong_at(survey, path) }) {
    @keeps_links(survey)
  }

  var firsts = Map<Entry, Name>()
  for path, found in survey {
    invariant every each, listed in survey {
      if not _rest.has(each)
          and listed.inode is :known(inode)
          and @entry(each) is some(held)
          and held.inode is not :known(_) {
        firsts.get(held)?.inode == some(inode)
      }
    }

    if found.inode is :known(inode) and @entry(path) is some(held) and held.inode is not :known(_) {
      first = firsts.get_or_insert(held, Name { path, inode })
      if first.inode != inode { return (first, Name { path, inode }) }
    }
  }

  none
}

// Returns each path at which the tree and the survey disagree.
pub fn Tree.differences(self, survey: Survey) -> List<PathId> {
  claim every path: PathId {
    if path != top { result.has(path) == @is_wrong_at(survey, path) }
  }

  var differing = List<PathId>()
  for index, slot in @slots.items {
    invariant every each: PathId {
      differing.has(each)
        == (Int(each) < index and @entry(each) is not none and not survey.has(each) and each != top)
    }

    path = PathId(index)
    if slot.entry is not none and not survey.has(path) and path != top { differing.push(path) }
  }

  for path, _ in survey {
    if not @agrees_at(survey, path) { differing.push(path) }
  }

  differing
}
