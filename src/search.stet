// Finds every history that leads from the first survey to the last one.
//
// The search takes one tangle after another. It's depth first, on a single tree that it changes and
// restores. Orders that have made the same changes and left the same tree meet in one state, which
// is explored once.
import ./changes { Change }
import ./forced
import ./history { Explored, Histories, Taken }
import ./paths { PathId, Paths }
import ./progress { Progress }
import ./survey { Survey }
import ./tangles { Tangle }
import ./tree { Fingerprint, Tree }
import ./unexplained { Difference, Unexplained }
import ./window { Step }

// Which changes have been made: all the tangles before this one, and perhaps part of it.
data Position { tangle: Size, partway: Progress? = none }

// A way to go on from a state.
data Choice { steps: List<Step>, next: Position }

// A state on the route that's being explored. The effects are those of the move that led to it.
data Frame { state: Size, untried: List<Choice>, first_effect: Size, effects_end: Size }

type Search {
  log: [Change],
  tangles: List<Tangle>,
  last_survey: read Survey,
  tree: Tree,
  explored: Explored = Explored {},
  states: Map<(Position, Fingerprint), Size> = Map(),
  is_explained: Bool = false,
  dead_end: Unexplained? = none,
  dead_end_depth: (Int, Int) = (0, 0),
}

// If there's no history, this fails with what stopped the order that got furthest.
pub fn explain(edit paths: Paths, take first: Survey, log: [Change], last: Survey) -> Histories {
  var search = Search {
    log,
    tangles: tangles.split(paths, log),
    last_survey: last,
    tree: Tree.new(paths, first),
  }

  search.explore(edit paths)
  if not search.is_explained {
    fail search.dead_end else panic("a route that misses the goal has a dead end")
  }

  Histories.new(paths, first, take search.explored)
}

fn Search.explore(edit self, edit paths: Paths) {
  untried = @choices(edit paths, history.start, Position { tangle: 0 })
  var route: List<Frame> = [
    Frame { state: history.start, untried, first_effect: 0, effects_end: 0 },
  ]
  while route.pop() is some(top) {
    var frame = top
    choice = frame.untried.pop() else {
      @tree.undo(paths, @explored.effects[frame.first_effect..frame.effects_end])
      continue
    }

    from = frame.state
    route.push(frame)
    route.push(@move(edit paths, from, choice))
  }
}

// Takes the choice's steps. The frame has nothing to try if its state was reached before.
fn Search.move(edit self, edit paths: Paths, from: Size, choice: Choice) -> Frame {
  (move, first_effect) = (@explored.moves.size, @explored.effects.size)
  for step in choice.steps {
    @tree.apply(edit paths, @log[step.change].action, edit @explored.effects)
    @explored.taken.push(Taken { move, step, effects_end: @explored.effects.size })
  }

  state = @states.get_or_insert((choice.next, @tree.fingerprint), @explored.state_count)
  @explored.moves.push((from, state))
  var frame = Frame { state, untried: [], first_effect, effects_end: @explored.effects.size }
  if state == @explored.state_count {
    @explored.state_count += 1
    frame.untried = @choices(edit paths, state, choice.next)
  }

  frame
}

// The last choice is tried first.
fn Search.choices(edit self, edit paths: Paths, state: Size, at: Position) -> List<Choice> {
  if at.tangle == @tangles.size {
    @finish(state, at)
    return []
  }

  if at.partway is none and @tangles[at.tangle].size > 1 {
    order = forced.only_order(edit @tree, edit paths, @log, @tangles[at.tangle]) catch why {
      @note_dead_end(at, why)
      return []
    }

    if order is some(steps) {
      return [Choice { steps, next: Position { tangle: at.tangle + 1 } }]
    }
  }

  @single_steps(paths, at)
}

// Returns a choice for each change that the clock and the tree allow to come next.
fn Search.single_steps(edit self, paths: Paths, at: Position) -> List<Choice> {
  so_far = at.partway else Progress.new(@tangles[at.tangle])
  var choices = List<Choice>()
  for chosen in reverse so_far.ready {
    step = so_far.as_next(@tangles[at.tangle], chosen)
    if @tree.obstacle(paths, @log[step.change].action) is some(obstacle) {
      @note_dead_end(at, :impossible(step.change, obstacle))
      continue
    }

    partway = so_far.after(@tangles[at.tangle], chosen)
    next = if partway.is_finished() {
      Position { tangle: at.tangle + 1 }
    } else {
      Position { tangle: at.tangle, partway }
    }

    choices.push(Choice { steps: [step], next })
  }

  choices
}

// Every change has been made, so this state leads to the goal if the tree is the one that was
// found.
fn Search.finish(edit self, state: Size, at: Position) {
  differing = @tree.differences(@last_survey)
  if differing.is_empty() {
    @explored.moves.push((state, history.goal))
    @is_explained = true
  } else {
    @note_dead_end(at, @describe(differing))
  }
}

fn Search.describe(self, differing: [PathId]) -> Unexplained {
  :differs(differing.map(path => Difference {
    path,
    expected: @tree.entry(path),
    found: @last_survey.get(path),
  }))
}

fn Search.note_dead_end(edit self, at: Position, take why: Unexplained) {
  depth: (Int, Int) = (at.tangle, at.partway?.taken_count() else 0)
  if depth >= @dead_end_depth { (@dead_end, @dead_end_depth) = (why, depth) }
}
