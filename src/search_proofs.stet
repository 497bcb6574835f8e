// What the search keeps true, so that only a replay which matches the last survey reaches the goal.
part of search

spec fn is_sound(replay: Replay, first: Survey, log: [Change]) -> Bool {
  replay.is_right(first, log)
    and replay.tree.is_linked(replay.paths)
    and linux.is_whole(replay.paths, replay.tree)
}

// Whether the search's own tree is the one that the replay leaves.
spec fn Search.is_at(self, paths: Paths, replay: Replay) -> Bool {
  @tree.is_like(replay.tree)
    and @tree.is_linked(paths)
    and linux.is_whole(paths, @tree)
    and @made.changes == replay.changes
    and @made.is_made.size == @log.size
}

// Whether the search is at the end of its route, and each frame has what it takes to go back.
spec fn Search.is_on_route(self, paths: Paths) -> Bool {
  @route.size > 0
    and @is_at(paths, @route[@route.size - 1].replay)
    and (every frame in @route {
      paths.extends(frame.replay.paths) and is_sound(frame.replay, @first_survey, @log)
    })
    and every at in 1..@route.size {
      follows(@route[at - 1].replay, @route[at], @explored.effects)
    }
}

spec fn follows(earlier: Replay, frame: Frame, effects: [Effect]) -> Bool {
  frame.first_effect <= frame.effects_end <= effects.size
    and turns(earlier.tree, effects[frame.first_effect..frame.effects_end], frame.replay.tree)
    and frame.made_before == earlier.changes.size
    and earlier.changes.is_prefix_of(frame.replay.changes)
}

spec fn Search.is_at_first_visit(self) -> Bool {
  @route.last() is some(frame)
    and @explored.firsts.get(frame.state) is some(first)
    and identical(first, frame.replay)
}

// Only the first visit to a state has choices to try.
spec fn Search.expands_first_visits(self) -> Bool {
  every frame in @route {
    frame.untried.is_empty()
      or (@explored.firsts.get(frame.state) is some(first) and identical(first, frame.replay))
  }
}

spec fn Search.has_sound_graph(self, paths: Paths) -> Bool {
  @explored.firsts.size == @explored.state_count >= 2
    and (every key, state in @states {
      state != history.goal
        and @explored.firsts.get(state) is some(first)
        and first.tree.digest.fingerprint == key.1
    })
    and (every first in @explored.firsts { paths.extends(first.paths) })
    and has_true_moves(@explored, @first_survey, @log, @last_survey)
    and has_steps_in_moves(@explored)
    and has_true_steps(@explored, paths, @log)
    and has_no_loose_effects(@explored)
}

spec fn has_no_loose_effects(explored: Explored) -> Bool {
  (explored.taken.last()?.effects_end else 0) == explored.effects.size
    and every taken in explored.taken { taken.effects_end <= explored.effects.size }
}

proof fn one_more_step(
  earlier: Explored,
  known: Paths,
  later: Explored,
  paths: Paths,
  log: [Change],
  stage: Stage,
) {
  require has_true_steps(earlier, known, log),
    has_no_loose_effects(earlier),
    paths.extends(known),
    paths.extends(stage.paths)
  require earlier.effects.is_prefix_of(later.effects),
    identical(later.stages, earlier.stages + [stage])
  require later.taken.last() is some(taken)
    and later.taken == earlier.taken + [taken]
    and taken.effects_end == later.effects.size
    and stage.has_effects(log, taken.step.change, later.effects[earlier.effects.size..])
  claim has_true_steps(later, paths, log) and has_no_loose_effects(later)
}

proof fn is_whole_again(replay: Replay, paths: Paths, tree: Tree) {
  require replay.tree.is_linked(replay.paths), linux.is_whole(replay.paths, replay.tree)
  require paths.extends(replay.paths), tree.is_like(replay.tree)
  claim linux.is_whole(paths, tree)
}

proof fn touches_are_true(explored: Explored, paths: Paths, log: [Change]) {
  require has_true_steps(explored, paths, log)
  claim every index, stage in explored.stages {
    every path: PathId {
      (if explored.touches(index, path) {
        any change in log { linux.concerns(paths, change.action, path) }
      })
        and if explored.counts(explored.taken[index].move)
            and stage.before.entry(path) != stage.after.entry(path) {
              explored.touches(index, path)
            }
    }
  } by {
    effects_are_true(
      stage,
      paths,
      log,
      explored.taken[index].step.change,
      explored.effects_of(index),
      path,
    )
  }
}

proof fn effects_are_true(
  stage: Stage,
  paths: Paths,
  log: [Change],
  change: Size,
  effects: [Effect],
  path: PathId,
) {
  require stage.has_effects(log, change, effects), paths.extends(stage.paths)
  claim if any effect in effects { effect.path == path } {
    log.get(change) is some(made) and linux.concerns(paths, made.action, path)
  } else {
    stage.before.entry(path) == stage.after.entry(path)
  }

  is_left_alone(stage.before, effects, path, stage.after)
}

proof fn have_same_changes(one: [Taken], other: [Taken], move: Int) {
  require one.size == other.size
  require every at, each in one {
    each.move == other[at].move and each.step.change == other[at].step.change
  }

  decreases one.size
  claim changes_in(one, move) == changes_in(other, move)

  if one.size > 0 {
    have_same_changes(one[..one.size - 1], other[..one.size - 1], move)
  }
}
