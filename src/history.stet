// Every way in which the log can have happened. A history is one order of its changes, and there
// can be far too many to list, so they're kept as the routes through a graph of states.
import graph
import ./paths { PathId, Paths }
import ./survey { Survey }
import ./timeline { Timeline, Touch }
import ./tree { Effect }
import ./window { Step, Window, later, sooner }

// States are numbered from 0. Each history is a route from `start` to `goal`.
pub const goal = 0
pub const start = 1

// A step that was taken as part of a move. Its effects follow those of the one before it.
pub data Taken { move: Size, step: Step, effects_end: Size }

// All that a search tried, including what led nowhere. Each move leads from one state to another.
pub data Explored {
  state_count: Size = 2,
  moves: List<(Int, Int)> = [],
  taken: List<Taken> = [],
  effects: List<Effect> = [],
}

type Mark { taken: u32, arrives: Bool }

pub type Histories {
  first_survey: Survey,
  taken: List<Taken>,
  weights: List<Int>,  // how many of the sampled histories make each move
  sample_size: Int,
  // the effects on each path, in the moves that lead to the goal
  marks: SideTable<PathId, List<Mark>>,
}

pub fn Histories.new(
  paths: Paths,
  take first_survey: Survey,
  take explored: Explored,
) -> Histories {
  weights = sample(explored.state_count, explored.moves)
  var marks = SideTable<PathId, List<Mark>>.with_size(paths.count(), []), first_effect = 0
  for index, taken in explored.taken {
    if weights[taken.move] > 0 {
      for effect in explored.effects[first_effect..taken.effects_end] {
        marks[effect.path].push(Mark { taken: u32(index), arrives: effect.arrives })
      }
    }

    first_effect = taken.effects_end
  }

  var sample_size = 0
  for move, (_, to) in explored.moves {
    if to == goal { sample_size += weights[move] }
  }

  Histories { first_survey, taken: take explored.taken, weights, sample_size, marks }
}

// Picks some histories that between them make every move that any history makes, and returns how
// many of them make each move. As many enter each state as leave it.
//
// Such a sample loses nothing. Any one history can be subtracted from those counts, and what's left
// is still a set of histories. So if all of the sample have a path at some time, every history
// does, and likewise if none has.
fn sample(state_count: Size, moves: [(Int, Int)]) -> List<Int> {
  states = graph.Graph.from_edges(state_count, moves) else panic("moves are between known states")
  order = states.reverse_toposort() catch _ { panic("no move undoes a change") }
  reaches_goal = states.ancestors(List.filled_by(state_count, state => state == goal))

  // Begin with one history on each move, which leaves some states with a surplus or a shortfall.
  var weights = List.filled(moves.size, 0), surplus = List.filled(state_count, 0)
  var way_in = List<Int?>.filled(state_count, none), way_out = List<Int?>.filled(state_count, none)
  for move, (from, to) in moves {
    if not reaches_goal[to] { continue }
    weights[move] = 1
    surplus[from] -= 1
    surplus[to] += 1
    (way_out[from], way_in[to]) = (move, move)
  }

  // Send each surplus on to the goal, and then fetch each shortfall from the start.
  for state in reverse order {
    if surplus[state] > 0 and way_out[state] is some(move) {
      weights[move] += surplus[state]
      surplus[moves[move].1] += replace(edit surplus[state], 0)
    }
  }

  for state in order {
    if surplus[state] < 0 and way_in[state] is some(move) {
      weights[move] -= surplus[state]
      surplus[moves[move].0] += replace(edit surplus[state], 0)
    }
  }

  weights
}

pub fn Histories.is_there_at_start(self, path: PathId) -> Bool { @first_survey.has(path) }

// Returns when each of the log's changes can have taken effect, in any history.
pub fn Histories.windows(self, log_size: Size) -> List<Window> {
  var windows = List<Window?>.filled(log_size, none)
  for taken in @taken {
    if @weights[taken.move] == 0 { continue }
    Step { change, window } = taken.step
    so_far = windows[change] else window
    windows[change] = Window {
      earliest: sooner(so_far.earliest, window.earliest),
      latest: later(so_far.latest, window.latest),
    }
  }

  windows.map(window => window else panic("a history makes every change"))
}

pub fn Histories.timeline(self, path: PathId) -> Timeline {
  var touches = List<Touch>()
  if @marks.get(path) is some(marks) {
    for mark in marks {
      Taken { move, step, .. } = @taken[mark.taken]
      touches.push(Touch {
        step,
        gain: if mark.arrives { @weights[move] } else { -@weights[move] },
      })
    }
  }

  Timeline.new(@is_there_at_start(path), @sample_size, touches)
}
