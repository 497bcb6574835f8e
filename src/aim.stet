// What a search is for. All that differs from one aim to another is decided here.
import graph
import ./changes { Change }
import ./history { Explored, Taken }
import ./paths { PathId, Paths }
import ./pending { used_by }
import ./survey { Survey }
import ./tree { Tree }

pub type Aim =
  | histories  // every order that ends in the last survey
  // Any order that makes every change. It tells orders apart only by what later changes can notice,
  // which may be these paths' kinds.
  | any_order(needed: Set<PathId>)
  | differences(Guide)  // how the orders that make every change differ from the last survey

// The moves of a search for any order that lead on to the end of the log. Its states are that
// search's.
pub type Guide {
  next: Map<(Int, Size), Int>,         // by a state and the last change of a move from it
  route: List<Int> = [history.start],  // the states that the guided search has been led through
}

// A change may need a path to be there, though it has no use for its entry.
pub fn Aim.any_order_of(paths: Paths, log: [Change]) -> Aim {
  var needed = Set<PathId>()
  for Change { action, .. } in log {
    if used_by(action).is_empty() { needed.extend(action.paths()) }
    for path in action.named() { needed.add(paths.parent(path)) }
  }

  :any_order(needed)
}

// `ends` are the states in which a search for any order had made every change.
pub fn Aim.differences_of(explored: Explored, ends: [Int]) -> Aim {
  moves = graph.Graph.from_edges(explored.state_count, explored.moves)
    else panic("moves are between known states")

  // allow(slow-guard): `reached` goes through the ends anyway, and this runs once.
  leads_to_end = moves.reversed().reached(ends)
  var last_changes = List<Size>.filled(explored.moves.size, 0), next = Map<(Int, Size), Int>()
  for Taken { move, step, .. } in explored.taken { last_changes[move] = step.change }
  for move, (from, to) in explored.moves {
    if leads_to_end[to] { next[(from, last_changes[move])] = to }
  }

  :differences(Guide { next })
}

// Whether an order is dropped as soon as the last survey rules it out.
pub fn Aim.heeds_last_survey(self) -> Bool { self is not :any_order(_) }

// Whether a route that has this many states may go on, by a move that ends with this change. If it
// may, it's taken to do so.
pub fn Aim.lets_go_on(edit self, route_size: Size, last_change: Size) -> Bool {
  :differences(guide) = edit self else return true
  guide.route.truncate(route_size)
  guide.route.push(guide.next.get((guide.route[route_size - 1], last_change)) else return false)
  true
}

// No change that's left uses these paths. This leaves out of the tree's fingerprint what can no
// longer matter about them, so that more orders meet.
pub fn Aim.finish_with(self, edit tree: Tree, last: Survey, finished: [PathId]) {
  claim tree.differs_only_in_digest(old tree)

  match self {
    :histories | :differences(_) => tree.settle(last, finished)
    :any_order(needed) => tree.forget(finished, needed)
  }
}
