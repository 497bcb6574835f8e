// What it means for a log to explain a final tree. Only claims use this.
import ./changes { Change }
import ./linux
import ./made { is_distinct }
import ./paths { Paths }
import ./survey { Survey }
import ./tree { Effect, Tree, turns }

// The trees around one change, and the paths that had numbers by then.
pub spec data Stage { paths: Paths, before: Tree, after: Tree }

// Some of a log's changes, in one order, and the tree that they leave.
pub spec data Replay { changes: List<Size>, stages: List<Stage>, paths: Paths, tree: Tree }

pub spec fn Replay.new(paths: Paths, tree: Tree) -> Replay {
  Replay { changes: [], stages: [], paths, tree }
}

pub spec fn Replay.then(self, change: Size, stage: Stage) -> Replay {
  Replay {
    changes: @changes + [change],
    stages: @stages + [stage],
    paths: stage.paths,
    tree: stage.after,
  }
}

// Whether Linux would allow the change, and would leave that tree.
pub spec fn Stage.is_right(self, log: [Change], change: Size) -> Bool {
  opaque
  log.get(change) is some(made)
    and linux.is_sound(@paths, @before)
    and linux.is_sound(@paths, @after)
    and linux.allows(@paths, @before, made.action)
    and linux.leaves(@paths, @before, made.action, @after)
}

// Whether the effects account for all that the change does, and for nothing elsewhere.
pub spec fn Stage.has_effects(self, log: [Change], change: Size, effects: [Effect]) -> Bool {
  opaque
  @is_right(log, change)
    and turns(@before, effects, @after)
    and log.get(change) is some(made)
    and every effect in effects { linux.concerns(@paths, made.action, effect.path) }
}

// Whether it begins with the first survey, and each change takes up where the one before left off.
pub spec fn Replay.is_right(self, first: Survey, log: [Change]) -> Bool {
  opaque
  if @stages.size != @changes.size or not linux.is_sound(@paths, @tree) { return false }
  last = @stages.last() else return @tree.holds(first)
  @stages[0].before.holds(first)
    and @tree.is_like(last.after)
    and (every stage in @stages { @paths.extends(stage.paths) })
    and (every at, stage in @stages { stage.is_right(log, @changes[at]) })
    and every at in 1..@stages.size {
      @stages[at].before.is_like(@stages[at - 1].after)
        and @stages[at].paths.extends(@stages[at - 1].paths)
    }
}

// Whether it makes each of the log's changes once, and leads from the first survey to the last.
pub spec fn Replay.explains(self, first: Survey, log: [Change], last: Survey) -> Bool {
  @is_right(first, log)
    and @changes.size == log.size
    and is_distinct(@changes)
    and @tree.matches(last)
}

// Whether Linux, if it makes all of the log's changes in this order, allows each of them and ends
// with the last survey. So every replay that has begun that way can go on, until it matches.
pub spec fn is_explained_by(
  order: [Size],
  paths: Paths,
  first: Survey,
  log: [Change],
  last: Survey,
) -> Bool {
  order.size == log.size and is_distinct(order) and every replay: Replay {
    if replay.is_right(first, log)
        and replay.paths.extends(paths)
        and replay.changes.is_prefix_of(order) {
      replay.can_finish(order, log, last)
    }
  }
}

pub spec fn Replay.can_finish(self, order: [Size], log: [Change], last: Survey) -> Bool {
  next = order.get(@changes.size) else return @tree.matches(last)
  log.get(next) is some(change) and linux.allows(@paths, @tree, change.action)
}

pub proof fn goes_on(replay: Replay, first: Survey, log: [Change], change: Size, stage: Stage) {
  require replay.is_right(first, log), stage.is_right(log, change)
  require stage.before.is_like(replay.tree), stage.paths.extends(replay.paths)
  claim replay.then(change, stage).is_right(first, log)
}
