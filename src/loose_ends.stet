// Finishes narrowing the windows of bookends, once the search has found the histories.
//
// A race in a folder may also have changes outside it. Then it depends on the race's order how
// early the folder can be deleted, and how late it can be created. A bookend is as narrow as the
// tightest step of a history makes it, in the history that leaves it widest.
import graph
import ./effort { Effort }
import ./history { Explored, Taken, goal }
import ./sample { sample }
import ./window { Bound, Step, Window, later, sooner }

// One end of a bookend's window: a create's latest time, or a delete's earliest.
pub data End { change: Size, is_create: Bool }

// The ends that each change may narrow, and the times that they have without it.
pub type LooseEnds = Map<Size, List<(End, Int)>>

// The ends that every one of some routes narrows, and how far.
type Narrowing = Map<End, Bound>

pub fn End.of(self, window: Window) -> Bound {
  if @is_create { window.latest } else { window.earliest }
}

pub fn End.is_tighter(self, time: Int, than: Int) -> Bool {
  if @is_create { time < than } else { time > than }
}

pub fn tie_up(edit explored: Explored, ends: LooseEnds, edit effort: Effort) {
  claim explored.is_retimed(old explored)

  if ends.is_empty() { return }
  found = narrowing(explored, ends, edit effort)
  for edit each in explored.taken {
    Step { change, window } = each.step
    each.step.window = Window {
      earliest: later(
        window.earliest,
        found.get(End { change, is_create: false }) else window.earliest,
      ),
      latest: sooner(window.latest, found.get(End { change, is_create: true }) else window.latest),
    }
  }
}

fn narrowing(explored: Explored, ends: LooseEnds, edit effort: Effort) -> Narrowing {
  var by_move = Map<Int, Narrowing>()
  for Taken { move, step, .. } in explored.taken {
    for (end, time) in ends.get(step.change) else continue {
      bound = end.of(step.window)
      if end.is_tighter(bound.time, time) {
        tighten(edit by_move.get_or_insert(move, Map()), end, bound)
      }
    }
  }

  weights = sample(explored.state_count, explored.moves)
  var ways_on = List.filled(explored.state_count, List<Int>()), histories = 0
  for move, (from, to) in explored.moves {
    if weights[move] > 0 { ways_on[from].push(move) }
    if to == goal { histories += weights[move] }
  }

  // Work back from the goal. What's found at a state that every history passes holds for them all.
  var found = Narrowing(), from_state = Map<Int, Narrowing>()
  states = graph.Graph.from_edges(explored.state_count, explored.moves)
    else panic("moves are between known states")
  for state in states.reverse_toposort() catch _ { panic("no move undoes a change") } {
    ways = ways_on[state].map(move => {
      var way = from_state.get(explored.moves[move].1) else Map()
      for end, bound in by_move.get(move) else Map() { tighten(edit way, end, bound) }
      way
    })

    shared = widest(ways)
    if ways_on[state].sum(move => weights[move]) == histories {
      for end, bound in shared { tighten(edit found, end, bound) }
    } else if not shared.is_empty() {
      effort.keep_bounds(shared.size)
      from_state[state] = shared
    }
  }

  found
}

fn tighten(edit narrowing: Narrowing, end: End, bound: Bound) {
  edit so_far = narrowing.get_or_insert(end, bound)
  if end.is_tighter(bound.time, so_far.time) { so_far = bound }
}

// Returns as much narrowing as all of the ways have.
fn widest(ways: [Narrowing]) -> Narrowing {
  var shared: Narrowing = ways.first() else return Map()
  for way in ways[1..] {
    shared.retain((end, _) => way.has(end))
    for end, bound in way {
      if edit shared.get(end) is some(so_far) and end.is_tighter(so_far.time, bound.time) {
        so_far = bound
      }
    }
  }

  shared
}
