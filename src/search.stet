// Finds every history that leads from the first survey to the last one.
//
// The search takes one tangle after another. It's depth first, on a single tree that it changes and
// restores. Orders that have made the same changes and left the same tree meet in one state, which
// is explored once.
import ./changes { Action, Change }
import ./forced
import ./history { Explored, Histories, Taken }
import ./paths { PathId, Paths }
import ./progress { Progress }
import ./survey { Survey }
import ./tangles { Tangle }
import ./tree { Fingerprint, Tree }
import ./unexplained { Difference, Unexplained }
import ./window { Step }

// Which changes have been made: all the tangles before this one, and perhaps part of it.
data Position { tangle: Size, partway: Progress? = none }

// A way to go on from a state.
data Choice { steps: List<Step>, next: Position }

// A state on the route that's being explored, and the tangle and the effects of the move to it.
data Frame {
  state: Size,
  untried: List<Choice> = [],
  tangle: Size = 0,
  first_effect: Size = 0,
  effects_end: Size = 0,
}

type Search {
  log: [Change],
  tangles: List<Tangle>,
  last_tangle: Map<PathId, Size>,  // the last tangle that names each path
  last_survey: read Survey,
  tree: Tree,
  route: List<Frame> = [],
  has_branched: Bool = false,
  explored: Explored = Explored {},
  states: Map<(Position, Fingerprint), Size> = Map(),
  is_explained: Bool = false,
  dead_end: Unexplained? = none,
  dead_end_depth: (Int, Int) = (0, 0),
}

// If there's no history, this fails with what stopped the order that got furthest.
pub fn explain(edit paths: Paths, take first: Survey, log: [Change], last: Survey) -> Histories {
  all = tangles.split(paths, log)
  var last_tangle = Map<PathId, Size>()
  for index, tangle in all {
    for step in tangle {
      for path in log[step.change].action.paths() { last_tangle[path] = index }
    }
  }

  var search = Search {
    log,
    tangles: all,
    last_tangle,
    last_survey: last,
    tree: Tree.new(paths, first),
  }

  search.explore(edit paths)
  if not search.is_explained {
    fail search.dead_end else panic("a route that misses the goal has a dead end")
  }

  Histories.new(paths, first, take search.explored)
}

fn Search.explore(edit self, edit paths: Paths) {
  @route.push(Frame { state: history.start })
  @expand(edit paths, Position { tangle: 0 })
  while @route.size > 0 {
    if @route[@route.size - 1].untried.pop() is some(choice) {
      if @move(edit paths, choice) { @expand(edit paths, choice.next) }
    } else if @route.pop() is some(frame) {
      @tree.undo(paths, @explored.effects[frame.first_effect..frame.effects_end])
    }
  }
}

// Extends the route by the choice's steps, and returns whether that leads to a new state.
fn Search.move(edit self, edit paths: Paths, choice: Choice) -> Bool {
  (move, first_effect) = (@explored.moves.size, @explored.effects.size)
  for step in choice.steps {
    @tree.apply(edit paths, @log[step.change].action, edit @explored.effects)
    @explored.taken.push(Taken { move, step, effects_end: @explored.effects.size })
  }

  state = @states.get_or_insert((choice.next, @tree.fingerprint), @explored.state_count)
  is_new = state == @explored.state_count
  if is_new { @explored.state_count += 1 }
  @explored.moves.push((@route[@route.size - 1].state, state))
  tangle = if choice.next.partway is none { choice.next.tangle - 1 } else { choice.next.tangle }
  @route.push(Frame { state, tangle, first_effect, effects_end: @explored.effects.size })
  is_new
}

// Finds the ways on from the state at the end of the route.
fn Search.expand(edit self, edit paths: Paths, at: Position) {
  choices = @choices(edit paths, at) catch why {
    @note_dead_end(at, why)
    return
  }

  if choices.size > 1 { @has_branched = true }
  @route[@route.size - 1].untried = choices
}

// The last choice is tried first.
fn Search.choices(edit self, edit paths: Paths, at: Position) -> List<Choice> {
  if at.tangle == @tangles.size {
    @require_none(@tree.differences(@last_survey))
    @explored.moves.push((@route[@route.size - 1].state, history.goal))
    @is_explained = true
    return []
  }

  if at.partway is none {
    if @has_branched { @require_none(@lasting_differences(paths, at.tangle - 1)) }
    if @tangles[at.tangle].size > 1
        and forced.only_order(edit @tree, edit paths, @log, @tangles[at.tangle]) is some(steps) {
      return [Choice { steps, next: Position { tangle: at.tangle + 1 } }]
    }
  }

  @single_steps(paths, at)
}

// Returns a choice for each change that the clock and the tree allow to come next.
fn Search.single_steps(self, paths: Paths, at: Position) -> List<Choice> {
  steps = @tangles[at.tangle]
  so_far = at.partway else Progress.new(steps)
  var choices = List<Choice>(), seen = Set<(Int, Int, Action)>(), blocked: Unexplained? = none
  for chosen in so_far.ready {
    // Of several lines that say the same, it makes no difference which comes first.
    Change { earliest, latest, action, .. } = @log[steps[chosen].change]
    if not seen.add((earliest, latest, action)) { continue }
    if @tree.obstacle(paths, action) is some(obstacle) {
      if blocked is none { blocked = :impossible(steps[chosen].change, obstacle) }
      continue
    }

    partway = so_far.after(steps, chosen)
    next = if partway.is_finished() {
      Position { tangle: at.tangle + 1 }
    } else {
      Position { tangle: at.tangle, partway }
    }

    choices.push(Choice { steps: [so_far.as_next(steps, chosen)], next })
  }

  if choices.is_empty() and blocked is some(why) { fail why }
  choices.reversed()
}

// Returns the paths that the tangle has just left wrong, and that no later one can put right.
// Without this, each wrong order would be followed to the end of the log, and they'd multiply.
fn Search.lasting_differences(self, paths: Paths, tangle: Int) -> List<PathId> {
  var differing = Set<PathId>()
  for frame in reverse @route {
    if frame.tangle != tangle { break }
    for effect in @explored.effects[frame.first_effect..frame.effects_end] {
      if @tree.agrees_at(@last_survey, effect.path) { continue }
      if paths.lineage(effect.path).all(path => (@last_tangle.get(path) else 0) <= tangle) {
        differing.add(effect.path)
      }
    }
  }

  differing.keys()
}

fn Search.require_none(self, differing: [PathId]) {
  if differing.is_empty() { return }
  fail Unexplained.differs(differing.map(path => Difference {
    path,
    expected: @tree.entry(path),
    found: @last_survey.get(path),
  }))
}

fn Search.note_dead_end(edit self, at: Position, take why: Unexplained) {
  depth: (Int, Int) = (at.tangle, at.partway?.taken_count() else 0)
  if depth >= @dead_end_depth { (@dead_end, @dead_end_depth) = (why, depth) }
}
