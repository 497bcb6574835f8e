// Most tangles can have happened in only one way, however much their windows overlap: a folder is
// made before its files, and emptied before it's deleted. This finds that order with no search.
import ./agenda { Agenda }
import ./changes { Action, Change }
import ./linux
import ./paths { PathId, Paths }
import ./tangles { Tangle }
import ./tree { Effect, Tree, turns, turns_on }
import ./unexplained { Unexplained }
import ./window { Bound, Step, later, sooner }

// Returns an order of the tangle from which any other differs only in changes that aren't related,
// or none if there may be a real choice. Fails if no order works. The tree ends as it began.
pub fn only_order(
  edit tree: Tree,
  edit paths: Paths,
  log: [Change],
  tangle: Tangle,
) -> List<Step>? {
  proved require tree.is_linked(paths) and linux.is_whole(paths, tree)
  claim paths.extends(old paths) and tree.is_linked(paths) and tree.is_like(old tree)

  var effects = List<Effect>(), order = List<Step>(), waiting = Waiting {}
  var agenda = Agenda.new(tangle.size)
  for step in tangle { waiting.count(paths, log[step.change].action, 1) }
  while agenda.next() is some(at) {
    // The effects are what it takes to restore the tree.
    invariant paths.extends(old paths) and tree.is_linked(paths) and turns(old tree, effects, tree)

    action = log[tangle[at].change].action
    waiting.count(paths, action, -1)
    if tree.obstacle(paths, action) is none and not waiting.may_precede(tree, paths, action) {
      spec (middle, sooner_effects) = (tree, effects)
      tree.apply(edit paths, action, edit effects)
      proof turns_on(old tree, sooner_effects, middle, effects[sooner_effects.size..], tree)
      order.push(tangle[at])
      agenda.wake_related(paths, action)
    } else {
      waiting.count(paths, action, 1)
      agenda.put_off(paths, at, action)
    }
  }

  left = agenda.left().map(at => tangle[at])
  blocked =
    left.filter_map(step => (step.change, try tree.obstacle(paths, log[step.change].action)))
  tree.undo(paths, effects)
  if left.is_empty() { return with_narrowed_windows(paths, log, order) }
  for (change, obstacle) in blocked {
    is_gone_for_good = obstacle.reason == :missing and not waiting.may_bring(paths, obstacle.path)
    if is_gone_for_good or blocked.size == left.size {
      fail Unexplained.impossible(change, obstacle)
    }
  }

  none
}

// Returns the position of a candidate that no related action can come before. The tree allows each
// candidate, and `rivals` has every action that the clock lets come before one, and them too.
pub fn find_unrivaled(tree: Tree, paths: Paths, rivals: [Action], candidates: [Action]) -> Int? {
  var waiting = Waiting {}
  for action in rivals { waiting.count(paths, action, 1) }
  for position, action in candidates {
    waiting.count(paths, action, -1)
    if not waiting.may_precede(tree, paths, action) { return position }
    waiting.count(paths, action, 1)
  }

  none
}

// Counts of what the changes that are left do to each path.
type Waiting {
  creates: Map<PathId, Int> = Map(),   // including links to the path
  arrivals: Map<PathId, Int> = Map(),  // those, and renames or exchanges to the path
  renames_from: Map<PathId, Int> = Map(),
  mentions: Map<PathId, Int> = Map(),  // of the path or of one below it
}

fn Waiting.count(edit self, paths: Paths, action: Action, by: Int) {
  if action is :create(_, path) | :link(_, path) { @creates.get_or_insert(path, 0) += by }
  if action is :rename(from, _) { @renames_from.get_or_insert(from, 0) += by }
  for path in action.destinations() { @arrivals.get_or_insert(path, 0) += by }
  for path in action.paths() { @mentions.get_or_insert(path, 0) += by }
  for path in action.relies_on(paths) { @mentions.get_or_insert(path, 0) += by }
}

fn Waiting.may_bring(self, paths: Paths, path: PathId) -> Bool {
  paths.lineage(path).any(each => (@arrivals.get(each) else 0) > 0)
}

// Whether a related change might come before this action, which the tree now allows. One that takes
// away a folder above it can't, unless another puts one back. Where a path is empty, nothing can
// happen at or below it until something arrives. Where it isn't, it can't be created.
fn Waiting.may_precede(self, tree: Tree, paths: Paths, action: Action) -> Bool {
  // Nor can one that takes away a link's FROM. But a rename to another of its names doesn't.
  if action is :link(from, _)
      and (@may_bring(paths, from) or (@renames_from.get(from) else 0) > 0) {
    return true
  }

  action.paths().any(path => {
    if tree.entry(path) is none { return @may_bring(paths, path) }
    if @may_bring(paths, paths.parent(path)) { return true }
    (@mentions.get(path) else 0) > (@creates.get(path) else 0)
  })
}

// A change is no earlier than a related one before it, and no later than a related one after it.
fn with_narrowed_windows(paths: Paths, log: [Change], order: [Step]) -> List<Step> {
  earliest = carried(paths, log, order, step => step.window.earliest, later)
  latest = carried(paths, log, order.reversed(), step => step.window.latest, sooner).reversed()
  List.filled_by(order.size, at => window.between(order[at].change, earliest[at], latest[at]))
}

// Returns each step's bound, made as tight as that of each related step before it.
fn carried(
  paths: Paths,
  log: [Change],
  order: [Step],
  bound_of: fn(Step) -> Bound,
  tighter: fn(Bound, Bound) -> Bound,
) -> List<Bound> {
  var at = Map<PathId, Bound>(), at_or_below = Map<PathId, Bound>(), bounds = List<Bound>()
  for step in order {
    action = log[step.change].action
    changed = action.paths()
    var lineages = List<PathId>()
    if action.link_from() is some(from) { paths.add_lineage(from, edit lineages) }
    for path in changed { paths.add_lineage(path, edit lineages) }
    var bound = bound_of(step)
    for path in changed { bound = tighter(bound, at_or_below.get(path) else continue) }
    for path in lineages { bound = tighter(bound, at.get(path) else continue) }

    for path in changed { at[path] = bound }
    for path in lineages {
      at_or_below[path] = tighter(bound, at_or_below.get(path) else bound)
    }

    bounds.push(bound)
  }

  bounds
}
