// Every way in which the log can have happened. A history is one order of its changes, and there
// can be far too many to list, so they're kept as the routes through a graph of states.
import ./paths { PathId, Paths }
import ./replay { Replay, Stage }
import ./sample { leads_to_goal, sample }
import ./survey { Kind, Survey }
import ./timeline { Timeline, Touch, gained, is_standing }
import ./tree { Effect }
import ./window { Step, Window, later, sooner }

// States are numbered from 0. Each history is a route from `start` to `goal`.
pub const goal = 0
pub const start = 1

// A step that was taken as part of a move. Its effects follow those of the one before it.
pub data Taken { move: Size, step: Step, effects_end: Size }

// All that a search tried, including what led nowhere. Each move leads from one state to another.
pub data Explored {
  state_count: Size = 2,
  moves: List<(Int, Int)> = [],
  taken: List<Taken> = [],
  effects: List<Effect> = [],
  firsts: ProofOnly<List<Replay>> = proof_only([]),  // how the search first came to each state
  trips: ProofOnly<List<Replay>> = proof_only([]),   // where each move led, from the first of those
  stages: ProofOnly<List<Stage>> = proof_only([]),   // the trees around each step
}

pub fn Explored.reaches_goal(self) -> Bool { @moves.any(move => move.1 == goal) }

// Whether the move is part of a route to the goal.
pub spec fn Explored.counts(self, move: Int) -> Bool {
  @moves.get(move) is some((_, to)) and leads_to_goal(@moves, to, @state_count)
}

pub spec fn Explored.effects_of(self, index: Int) -> [Effect] {
  first = @taken.get(index - 1)?.effects_end else 0
  end = @taken.get(index)?.effects_end else 0
  if first <= end <= @effects.size { @effects[first..end] } else { [] }
}

// Whether the two differ only in their steps' windows.
pub spec fn Explored.is_retimed(self, other: Explored) -> Bool {
  identical(self, Explored { ..other, taken: @taken })
    and @taken.size == other.taken.size
    and every at, each in @taken {
      each.move == other.taken[at].move
        and each.step.change == other.taken[at].step.change
        and each.effects_end == other.taken[at].effects_end
    }
}

// The effects on a path of the first `count` steps, if they're in moves that count.
spec fn Explored.marks(self, path: PathId, count: Int) -> [Mark] {
  decreases count

  if count <= 0 { return [] }
  before = @marks(path, count - 1)
  taken = @taken.get(count - 1) else return before
  if not @counts(taken.move) { return before }
  before + marks_in(@effects_of(count - 1), path, u32.wrap(count - 1))
}

spec fn marks_in(effects: [Effect], path: PathId, taken: u32) -> [Mark] {
  effects
    .filter(effect => effect.path == path)
    .map(effect => Mark { taken, arrives: effect.arrives, kind: effect.entry.kind })
}

// How many histories end at the goal by one of the first `count` moves.
spec fn arrivals(moves: [(Int, Int)], weights: [Int], count: Int) -> Int {
  range_list(0, count)
    .sum(move => if moves.get(move)?.1 == some(goal) { weights.get(move) else 0 } else { 0 })
}

type Mark { taken: u32, arrives: Bool, kind: Kind }

pub type Histories {
  pub readonly first_survey: Survey,
  taken: List<Taken>,
  weights: List<Int>,  // how many of the sampled histories make each move
  pub readonly sample_size: Int,
  // the effects on each path, in the moves that lead to the goal
  marks: SideTable<PathId, List<Mark>>,
  pub readonly explored: ProofOnly<Explored>,
}
  claim @taken == @explored.taken
    and @taken.size <= 1 << 32
    and @weights.size == @explored.moves.size
  claim @sample_size == arrivals(@explored.moves, @weights, @weights.size)
  claim every move, weight in @weights { weight >= 0 and (weight > 0) == @explored.counts(move) }
  claim every path: PathId {
    (@marks.get(path) else []) == @explored.marks(path, @taken.size)
  }

pub fn Histories.new(
  paths: Paths,
  take first_survey: Survey,
  take explored: Explored,
) -> Histories {
  claim identical(result.first_survey, old first_survey)
    and identical(result.explored, old explored)
  claim (result.sample_size > 0) == any move in (old explored).moves { move.1 == goal }

  require explored.taken.size <= 1 << 32

  spec all = explored
  weights = sample(explored.state_count, explored.moves)
  var marks = SideTable<PathId, List<Mark>>.with_size(paths.count(), []), first_effect = 0
  for index, taken in explored.taken {
    invariant first_effect == (explored.taken.get(index - 1)?.effects_end else 0)
    invariant every path: PathId { (marks.get(path) else []) == all.marks(path, index) }

    if weights[taken.move] > 0 {
      effects = explored.effects[first_effect..taken.effects_end]
      for at, effect in effects {
        invariant every path: PathId {
          (marks.get(path) else [])
            == all.marks(path, index) + marks_in(effects[..at], path, u32.wrap(index))
        }

        marks[effect.path].push(Mark {
          taken: u32(index),
          arrives: effect.arrives,
          kind: effect.entry.kind,
        })
      }
    }

    first_effect = taken.effects_end
  }

  var sample_size = 0
  for move, (_, to) in explored.moves {
    invariant sample_size >= 0
      and (sample_size > 0) == any each in 0..move { explored.moves[each].1 == goal }

    invariant sample_size == arrivals(explored.moves, weights, move)

    if to == goal { sample_size += weights[move] }
  }

  Histories {
    first_survey,
    taken: take explored.taken,
    weights,
    sample_size,
    marks,
    explored: proof_only(all),
  }
}

pub fn Histories.is_there_at_start(self, path: PathId) -> Bool { @first_survey.has(path) }

// Returns each step that brings the path or takes it away, in any history.
pub fn Histories.steps_touching(self, path: PathId) -> List<Step> {
  marks = @marks.get(path) else return []
  marks.map(mark => @taken[mark.taken].step)
}

// Returns the changes that have no effect in some history.
pub fn Histories.idle_changes(self) -> Set<Size> {
  var idle = Set<Size>(), first_effect = 0
  for taken in @taken {
    if @weights[taken.move] > 0 and taken.effects_end == first_effect {
      idle.add(taken.step.change)
    }

    first_effect = taken.effects_end
  }

  idle
}

// Returns when each of the log's changes can have taken effect, in any history.
pub fn Histories.windows(self, log_size: Size) -> List<Window> {
  var windows = List<Window?>.filled(log_size, none)
  for taken in @taken {
    if @weights[taken.move] == 0 { continue }
    Step { change, window } = taken.step
    so_far = windows[change] else window
    windows[change] = Window {
      earliest: sooner(so_far.earliest, window.earliest),
      latest: later(so_far.latest, window.latest),
    }
  }

  windows.map(window => window else panic("a history makes every change"))
}

// Whether the step at this position is part of a route to the goal, and has an effect on the path.
pub spec fn Explored.touches(self, index: Int, path: PathId) -> Bool {
  @taken.get(index) is some(taken)
    and @counts(taken.move)
    and any effect in @effects_of(index) { effect.path == path }
}

proof fn marks_are_touches(explored: Explored, path: PathId, count: Int) {
  require 0 <= count <= explored.taken.size, count <= 1 << 32
  decreases count
  claim every mark in explored.marks(path, count) { explored.touches(mark.taken, path) }
  claim every index in 0..count {
    if explored.touches(index, path) {
      any mark in explored.marks(path, count) { mark.taken == index }
    }
  }

  if count > 0 { marks_are_touches(explored, path, count - 1) }
}

// How many of the sampled histories have the path after the steps that are over by this time.
pub spec fn Histories.having(self, path: PathId, time: Int) -> Int {
  at_start = if @first_survey.has(path) { @sample_size } else { 0 }
  at_start + @explored.marks(path, @taken.size).sum(mark => @gain(mark, time))
}

spec fn Histories.gain(self, mark: Mark, time: Int) -> Int {
  taken = @taken.get(mark.taken) else return 0
  if taken.step.window.latest.time >= time { return 0 }
  weight = @weights.get(taken.move) else 0
  if mark.arrives { weight } else { -weight }
}

// How many of those have it as a file.
pub spec fn Histories.having_file(self, path: PathId, time: Int) -> Int {
  at_start = if @first_survey.get(path)?.kind == some(:file) { @sample_size } else { 0 }
  at_start + @explored.marks(path, @taken.size).sum(mark => @file_gain(mark, time))
}

spec fn Histories.file_gain(self, mark: Mark, time: Int) -> Int {
  if mark.kind == :file { @gain(mark, time) } else { 0 }
}

// Whether the path is a file in every history, at a time when nothing may be touching it. They may
// all have the path and yet differ in its kind, if a file and a link raced to it.
pub fn Histories.has_file(self, path: PathId, time: Int) -> Bool {
  claim result == (@having_file(path, time) == @sample_size)

  // Until a step of some route to the goal has touched the path, the first survey decides.
  claim if @sample_size > 0
      and (every index, taken in @explored.taken {
        not @explored.touches(index, path) or time <= taken.step.window.latest.time
      }) {
    result == (@first_survey.get(path)?.kind == some(:file))
  }

  proof marks_are_touches(@explored, path, @taken.size)
  at_start = if @first_survey.get(path)?.kind == some(:file) { @sample_size } else { 0 }
  marks = @marks.get(path) else []
  var having = at_start
  for at, mark in marks {
    invariant having == at_start + marks[..at].sum(each => @file_gain(each, time))

    Taken { move, step, .. } = @taken[mark.taken]
    if mark.kind == :file and step.window.latest.time < time {
      having += if mark.arrives { @weights[move] } else { -@weights[move] }
    }
  }

  having == @sample_size
}

pub fn Histories.timeline(self, path: PathId) -> Timeline {
  // While a step of any route to the goal may be touching the path, it's only possible.
  claim every index, taken in @explored.taken {
    every time: Int {
      if @explored.touches(index, path)
          and taken.step.window.earliest.time <= time <= taken.step.window.latest.time {
        result.at(time) == :possible
      }
    }
  }

  // Until the first of those, it's as the first survey has it. No other route has any say.
  claim every time: Int {
    if @sample_size > 0
        and (every index, taken in @explored.taken {
          not @explored.touches(index, path) or time < taken.step.window.earliest.time
        }) {
      result.at(time) == if @first_survey.has(path) { :certain } else { :impossible }
    }
  }

  // Between them, it's certain just if all of the sample have it, and impossible just if none has.
  claim every time: Int {
    if every index, taken in @explored.taken {
      not (@explored.touches(index, path)
        and taken.step.window.earliest.time <= time <= taken.step.window.latest.time)
    } {
      is_standing(result.at(time), @having(path, time), @sample_size)
    }
  }

  proof marks_are_touches(@explored, path, @taken.size)
  var touches = List<Touch>()
  if @marks.get(path) is some(marks) {
    for at, mark in marks {
      invariant touches.size == at and every done in 0..at {
        @taken.get(marks[done].taken)?.step == some(touches[done].step)
      }

      invariant every time: Int {
        gained(touches, time) == marks[..at].sum(each => @gain(each, time))
      }

      Taken { move, step, .. } = @taken[mark.taken]
      touches.push(Touch {
        step,
        gain: if mark.arrives { @weights[move] } else { -@weights[move] },
      })
    }
  }

  Timeline.new(@is_there_at_start(path), @sample_size, touches)
}
