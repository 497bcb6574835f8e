// Finds every history that leads from the first survey to the last one.
//
// The search is depth first, on a single tree that it changes and restores. Orders that have made
// the same changes and left the same tree meet in one state, which is explored once.
import ./changes { Change }
import ./history { Explored, Histories, Taken }
import ./paths { PathId, Paths }
import ./progress { Progress }
import ./survey { Entry, Survey }
import ./tree { Fingerprint, Obstacle, Tree }
import ./window { Step }

// What the log leaves at a path, and what the last survey found there.
pub data Difference { path: PathId, expected: Entry?, found: Entry? }

// Why there's no history. If several orders were tried, this is about the one that got furthest.
pub type Unexplained = impossible(change: Size, obstacle: Obstacle) | differs(List<Difference>)

// A way to go on from a state.
data Choice { steps: List<Step>, next: Progress }

// A state on the route that's being explored. The effects are those of the move that led to it.
data Frame { state: Size, untried: List<Choice>, first_effect: Size, effects_end: Size }

type Search {
  log: [Change],
  steps: List<Step>,
  last_survey: read Survey,
  tree: Tree,
  explored: Explored = Explored {},
  states: Map<(Progress, Fingerprint), Size> = Map(),
  is_explained: Bool = false,
  dead_end: Unexplained? = none,
  dead_end_depth: Int = -1,
}

pub fn explain(edit paths: Paths, take first: Survey, log: [Change], last: Survey) -> Histories {
  steps = window.as_logged(log).sorted_by(step => step.window.earliest.time)
  var search = Search { log, steps, last_survey: last, tree: Tree.new(paths, first) }
  search.explore(edit paths)
  if not search.is_explained {
    fail search.dead_end else panic("a route that misses the goal has a dead end")
  }

  Histories.new(paths, first, take search.explored)
}

fn Search.explore(edit self, edit paths: Paths) {
  untried = @choices(paths, history.start, Progress.new(@steps))
  var route: List<Frame> = [
    Frame { state: history.start, untried, first_effect: 0, effects_end: 0 },
  ]
  while route.pop() is some(top) {
    var frame = top
    choice = frame.untried.pop() else {
      @tree.undo(paths, @explored.effects[frame.first_effect..frame.effects_end])
      continue
    }

    from = frame.state
    route.push(frame)
    route.push(@move(edit paths, from, choice))
  }
}

// Takes the choice's steps. The frame has nothing to try if its state was reached before.
fn Search.move(edit self, edit paths: Paths, from: Size, choice: Choice) -> Frame {
  (move, first_effect) = (@explored.moves.size, @explored.effects.size)
  for step in choice.steps {
    @tree.apply(edit paths, @log[step.change].action, edit @explored.effects)
    @explored.taken.push(Taken { move, step, effects_end: @explored.effects.size })
  }

  state = @states.get_or_insert((choice.next, @tree.fingerprint), @explored.state_count)
  @explored.moves.push((from, state))
  var frame = Frame { state, untried: [], first_effect, effects_end: @explored.effects.size }
  if state == @explored.state_count {
    @explored.state_count += 1
    frame.untried = @choices(paths, state, choice.next)
  }

  frame
}

// The last choice is tried first.
fn Search.choices(edit self, paths: Paths, state: Size, at: Progress) -> List<Choice> {
  var choices = List<Choice>()
  if at.is_finished() { @finish(state) }
  for chosen in reverse at.ready {
    change = @steps[chosen].change
    if @tree.obstacle(paths, @log[change].action) is some(obstacle) {
      @note_dead_end(at.taken_count(), :impossible(change, obstacle))
    } else {
      choices.push(Choice { steps: [at.as_next(@steps, chosen)], next: at.after(@steps, chosen) })
    }
  }

  choices
}

// Every change has been made, so this state leads to the goal if the tree is the one that was
// found.
fn Search.finish(edit self, state: Size) {
  differing = @tree.differences(@last_survey)
  if differing.is_empty() {
    @explored.moves.push((state, history.goal))
    @is_explained = true
  } else {
    @note_dead_end(@log.size, @describe(differing))
  }
}

fn Search.describe(self, differing: [PathId]) -> Unexplained {
  :differs(differing.map(path => Difference {
    path,
    expected: @tree.entry(path),
    found: @last_survey.get(path),
  }))
}

// `depth` is how many changes had been made.
fn Search.note_dead_end(edit self, depth: Int, take why: Unexplained) {
  if depth >= @dead_end_depth { (@dead_end, @dead_end_depth) = (why, depth) }
}
