// Finds a true reason why a log has no history.
//
// The search drops an order as soon as the last survey rules it out. That order may be the only one
// that could make the rest of the log, or it may be one that couldn't. So a second search ignores
// the last survey, to see which orders make every change, and a third compares just those with it.
part of search

// What a search is for.
type Aim =
  | histories
  // It tells orders apart only by what later changes can notice, which may be these paths' kinds.
  | any_order(needed: Set<PathId>)
  | differences(Guide)

// The moves of a search for any order that lead on to the end of the log. It maps a state and the
// last change of a move to the next state.
type Guide = Map<(Int, Size), Int>

// Of the orders that were stopped in one kind of way, what stopped the one that got furthest.
type Furthest { why: Unexplained? = none, depth: (Int, Int) = (0, 0) }

type DeadEnds {
  blocked: Furthest = Furthest {},    // by the log itself
  ruled_out: Furthest = Furthest {},  // by the last survey
  at_end: List<Int> = [],             // the states in which every change has been made
}

fn DeadEnds.note(edit self, depth: (Int, Int), take why: Unexplained) {
  edit furthest = if why is :differs(_) | :splits_file(_, _) { @ruled_out } else { @blocked }
  if furthest.why is none or depth >= furthest.depth { furthest = Furthest { why, depth } }
}

fn DeadEnds.obstacle(self) -> Unexplained {
  @blocked.why else panic("a route that misses the goal has a dead end")
}

// `found` is from a search for the histories.
fn true_reason(
  edit paths: Paths,
  first: Survey,
  log: [Change],
  last: Survey,
  settings: Settings,
  found: DeadEnds,
) -> Unexplained {
  difference = found.ruled_out.why else return found.obstacle()
  if not found.at_end.is_empty() { return difference }

  {
    guide = {
      aim = Aim.any_order(needed_by(paths, log))
      unchecked = Search.run(edit paths, first, log, last, settings, aim)
      if unchecked.dead_ends.at_end.is_empty() { return unchecked.dead_ends.obstacle() }
      unchecked.guide()
    }

    Search.run(edit paths, first, log, last, settings, :differences(guide)).dead_ends.ruled_out.why
      else panic("the last survey rules out each order that makes every change")
  } catch _ {
    difference
  }
}

// Returns the paths that a change needs to be there, though it has no use for their entries.
fn needed_by(paths: Paths, log: [Change]) -> Set<PathId> {
  var needed = Set<PathId>()
  for Change { action, .. } in log {
    if used_by(action).is_empty() { needed.extend(action.paths()) }
    for path in action.named() { needed.add(paths.parent(path)) }
  }

  needed
}

fn Search.guide(self) -> Guide {
  moves = graph.Graph.from_edges(@explored.state_count, @explored.moves)
    else panic("moves are between known states")
  leads_to_end = moves.reversed().reached(@dead_ends.at_end)
  var last_changes = List<Size>.filled(@explored.moves.size, 0), guide: Guide = Map()
  for Taken { move, step, .. } in @explored.taken { last_changes[move] = step.change }
  for move, (from, to) in @explored.moves {
    if leads_to_end[to] { guide[(from, last_changes[move])] = to }
  }

  guide
}

// If there's a guide, this keeps the choices that it has from that state of its own.
fn Search.guided(self, from: Int, take choices: List<Choice>) -> List<Choice> {
  :differences(guide) = @aim else return choices
  choices.filter_map(choice => {
    change = choice.steps[choice.steps.size - 1].change
    Choice { ..choice, in_guide: try guide.get((from, change)) }
  })
}
