// Every way in which the log can have happened. A history is one order of its changes, and there
// can be far too many to list, so they're kept as the routes through a graph of states.
import ./paths { PathId, Paths }
import ./sample { sample }
import ./survey { Survey }
import ./timeline { Timeline, Touch }
import ./tree { Effect }
import ./window { Step, Window, later, sooner }

// States are numbered from 0. Each history is a route from `start` to `goal`.
pub const goal = 0
pub const start = 1

// A step that was taken as part of a move. Its effects follow those of the one before it.
pub data Taken { move: Size, step: Step, effects_end: Size }

// All that a search tried, including what led nowhere. Each move leads from one state to another.
pub data Explored {
  state_count: Size = 2,
  moves: List<(Int, Int)> = [],
  taken: List<Taken> = [],
  effects: List<Effect> = [],
}

type Mark { taken: u32, arrives: Bool }

pub type Histories {
  first_survey: Survey,
  taken: List<Taken>,
  weights: List<Int>,  // how many of the sampled histories make each move
  sample_size: Int,
  // the effects on each path, in the moves that lead to the goal
  marks: SideTable<PathId, List<Mark>>,
}

pub fn Histories.new(
  paths: Paths,
  take first_survey: Survey,
  take explored: Explored,
) -> Histories {
  weights = sample(explored.state_count, explored.moves)
  var marks = SideTable<PathId, List<Mark>>.with_size(paths.count(), []), first_effect = 0
  for index, taken in explored.taken {
    if weights[taken.move] > 0 {
      for effect in explored.effects[first_effect..taken.effects_end] {
        marks[effect.path].push(Mark { taken: u32(index), arrives: effect.arrives })
      }
    }

    first_effect = taken.effects_end
  }

  var sample_size = 0
  for move, (_, to) in explored.moves {
    if to == goal { sample_size += weights[move] }
  }

  Histories { first_survey, taken: take explored.taken, weights, sample_size, marks }
}

pub fn Histories.is_there_at_start(self, path: PathId) -> Bool { @first_survey.has(path) }

// Returns when each of the log's changes can have taken effect, in any history.
pub fn Histories.windows(self, log_size: Size) -> List<Window> {
  var windows = List<Window?>.filled(log_size, none)
  for taken in @taken {
    if @weights[taken.move] == 0 { continue }
    Step { change, window } = taken.step
    so_far = windows[change] else window
    windows[change] = Window {
      earliest: sooner(so_far.earliest, window.earliest),
      latest: later(so_far.latest, window.latest),
    }
  }

  windows.map(window => window else panic("a history makes every change"))
}

pub fn Histories.timeline(self, path: PathId) -> Timeline {
  var touches = List<Touch>()
  if @marks.get(path) is some(marks) {
    for mark in marks {
      Taken { move, step, .. } = @taken[mark.taken]
      touches.push(Touch {
        step,
        gain: if mark.arrives { @weights[move] } else { -@weights[move] },
      })
    }
  }

  Timeline.new(@is_there_at_start(path), @sample_size, touches)
}
