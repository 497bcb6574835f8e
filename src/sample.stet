// Counts histories without listing them, by a weight on each move in the graph of states.
import graph
import ./history { goal }

// Picks some histories that between them make every move that any history makes, and returns how
// many of them make each move. As many enter each state as leave it.
//
// Such a sample loses nothing. Any one history can be subtracted from those counts, and what's left
// is still a set of histories. So if all of the sample have a path at some time, every history
// does, and likewise if none has.
pub fn sample(state_count: Size, moves: [(Int, Int)]) -> List<Int> {
  claim result.size == moves.size and every weight in result { weight >= 0 }

  // A move counts just if it leads on to the goal.
  claim every move in 0..moves.size {
    (result[move] > 0) == leads_to_goal(moves, moves[move].1, state_count)
  }

  // No history is lost or made up on the way.
  claim every move in moves { move.1 == goal or inflow(moves, result, move.1) == 0 }

  states = graph.Graph.from_edges(state_count, moves) else panic("moves are between known states")
  order = states.reverse_toposort() catch _ { panic("no move undoes a change") }

  reaches_goal = reaching_goal(states, moves, order)

  // Begin with one history on each move, which leaves some states with a surplus or a shortfall.
  var weights = List.filled(moves.size, 0), surplus = List.filled(state_count, 0)
  var way_in = List<Int?>.filled(state_count, none), way_out = List<Int?>.filled(state_count, none)
  for move, (from, to) in moves {
    // A state's surplus is how many more histories enter it than leave it.
    invariant every state in 0..state_count { surplus[state] == inflow(moves, weights, state) }
    invariant every state in 0..state_count {
      (if way_in[state] is some(each) {
        0 <= each < moves.size and moves[each].1 == state and reaches_goal[state]
      })
        and (if way_out[state] is some(each) {
          0 <= each < moves.size and moves[each].0 == state and reaches_goal[moves[each].1]
        })
        and (reaches_goal[state] or surplus[state] == 0)
    }

    invariant every each in 0..move {
      if reaches_goal[moves[each].1] {
        way_out[moves[each].0] is not none and way_in[moves[each].1] is not none
      }
    }

    if not reaches_goal[to] { continue }
    add_flow(moves, edit weights, edit surplus, move, 1)
    (way_out[from], way_in[to]) = (move, move)
  }

  // Send each surplus on to the goal, and then fetch each shortfall from the start.
  for at, state in reverse order {
    invariant is_flow(moves, reaches_goal, weights, surplus)
    invariant every each in 0..state_count {
      each == goal or surplus[each] <= 0 or any left in 0..at { order[left] == each }
    }

    if surplus[state] > 0 and way_out[state] is some(move) {
      add_flow(moves, edit weights, edit surplus, move, surplus[state])
    }
  }

  for at, state in order {
    invariant is_flow(moves, reaches_goal, weights, surplus)
    invariant every each in 0..state_count { each == goal or surplus[each] <= 0 }
    invariant every done in 0..at { surplus[order[done]] >= 0 or way_in[order[done]] is none }

    if surplus[state] < 0 and way_in[state] is some(move) {
      add_flow(moves, edit weights, edit surplus, move, -surplus[state])
    }
  }

  weights
}

// Whether at most `most` moves lead from the state to the goal.
pub spec fn leads_to_goal(moves: [(Int, Int)], state: Int, most: Int) -> Bool {
  decreases most

  state == goal
    or (most > 0
      and any move in moves { move.0 == state and leads_to_goal(moves, move.1, most - 1) })
}

// How many more histories enter the state than leave it.
spec fn inflow(moves: [(Int, Int)], weights: [Int], state: Int) -> Int {
  range_list(0, moves.size).sum(move => share(moves, weights, state, move))
}

spec fn share(moves: [(Int, Int)], weights: [Int], state: Int, move: Int) -> Int {
  (from, to) = moves.get(move) else return 0
  weight = weights.get(move) else 0
  (if to == state { weight } else { 0 }) - (if from == state { weight } else { 0 })
}

spec fn is_flow(moves: [(Int, Int)], reaches_goal: [Bool], weights: [Int], surplus: [Int]) -> Bool {
  weights.size == moves.size
    and surplus.size == reaches_goal.size
    and (every move in 0..moves.size {
      weights[move] >= 0 and (weights[move] > 0) == (reaches_goal.get(moves[move].1) == some(true))
    })
    and (every state in 0..surplus.size {
      surplus[state] == inflow(moves, weights, state)
        and (reaches_goal[state] or surplus[state] == 0)
    })
}

// Has some more histories make the move.
fn add_flow(
  moves: [(Int, Int)],
  edit weights: List<Int>,
  edit surplus: List<Int>,
  move: Int,
  count: Int,
) {
  proved require weights.size == moves.size
  claim every state: Int {
    inflow(moves, weights, state)
      == inflow(moves, old weights, state)
        + (if moves[move].1 == state { count } else { 0 })
        - (if moves[move].0 == state { count } else { 0 })
  } by {
    sum_differs_at(
      range_list(0, moves.size),
      move,
      each => share(moves, weights, state, each),
      each => share(moves, old weights, state, each),
    )
  }

  (from, to) = moves[move]
  weights[move] += count
  surplus[from] -= count
  surplus[to] += count
}

// Returns which states lead to the goal. Each is in `order` after all that it has a move to.
fn reaching_goal(states: graph.Graph, moves: [(Int, Int)], order: [u32]) -> List<Bool> {
  proved require order.size == states.node_count
  proved require every move in moves { 0 <= move.0 < order.size and 0 <= move.1 < order.size }
  proved require every state in 0..order.size {
    any at in 0..order.size { order[at] == state }
  }

  proved require every at in 0..order.size { order[at] < order.size }
  proved require every move in moves { states.successors(move.0).has(u32(move.1)) }
  proved require every from in 0..order.size {
    every to in states.successors(from) { moves.has((from, Int(to))) }
  }

  proved require every at in 0..order.size {
    every move in moves {
      if move.0 == order[at] {
        any done in 0..at { order[done] == move.1 }
      }
    }
  }

  claim result.size == order.size
  claim every state in 0..order.size { result[state] == leads_to_goal(moves, state, order.size) }
  claim every move in moves {
    if result[move.1] { result[move.0] }
  }

  claim every state in 0..order.size {
    if result[state] {
      state == goal or any move in moves { move.0 == state and result[move.1] }
    }
  }

  var reaches = List.filled(order.size, false)
  for at, state in order {
    invariant every each in 0..order.size {
      if reaches[each] {
        leads_to_goal(moves, each, at)
          and (any done in 0..at { order[done] == each })
          and (each == goal or any move in moves { move.0 == each and reaches[move.1] })
      }
    }

    invariant every done in 0..at {
      (order[done] != goal or reaches[order[done]]) and every move in moves {
        if move.0 == order[done] and reaches[move.1] { reaches[move.0] }
      }
    }

    if state == goal or states.successors(state).any(next => reaches[next]) {
      reaches[state] = true
    }
  }

  prove every state in 0..order.size {
    every move in moves {
      if move.0 == state and reaches[move.1] { reaches[state] }
    }
  }

  prove every state in 0..order.size {
    if leads_to_goal(moves, state, order.size) { reaches[state] }
  } by {
    none_is_missed(moves, reaches, state, order.size)
  }

  reaches
}

proof fn none_is_missed(moves: [(Int, Int)], reaches: [Bool], state: Int, most: Int) {
  require leads_to_goal(moves, state, most), reaches.get(goal) == some(true)
  require every move in moves {
    if reaches.get(move.1) == some(true) { reaches.get(move.0) == some(true) }
  }

  decreases most
  claim reaches.get(state) == some(true)

  if state != goal
      and moves.first_where(move => move.0 == state and leads_to_goal(moves, move.1, most - 1))
        is some(move) {
    none_is_missed(moves, reaches, move.1, most - 1)
  }
}
