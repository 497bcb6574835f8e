// Decides in what pieces, and in what order, the search takes the tangles that it has left.
import ./bookends { Past }
import ./changes { Change }
import ./loose_ends { LooseEnds }
import ./paths { PathId, Paths }
import ./strands { Leftover }
import ./survey { Survey }
import ./tangles { Tangle }
import ./tree { Tree }

pub data Plan {
  tangles: List<Tangle>,
  leftovers: Map<Size, List<Leftover>> = Map(),  // by tangle
  loose_ends: LooseEnds = Map(),
}

// The tree is as it is before the first tangle. They're only taken apart, or out of their order,
// where that may keep races apart.
pub fn Plan.new(paths: Paths, tree: Tree, log: [Change], take whole: List<Tangle>) -> Plan {
  var pieces = List<Tangle>(), origins = List<Size>(), past = Past.new(paths, tree)
  var loose_ends: LooseEnds = Map()
  for at, tangle in whole {
    pieces += bookends.take_apart(paths, log, tangle, edit past, edit loose_ends)
    origins.grow_to(pieces.size, at)
  }

  if pieces.count(piece => piece.size > 1) < 2 { return Plan { tangles: whole } }

  arranged = strands.arrange(paths, log, pieces)
  var plan = Plan { tangles: [], loose_ends }
  for run in arranged.order.chunks_by(piece => origins[piece]) {
    // A tangle with no race in it takes just one move, if its pieces are all still together.
    edit tangle = whole[origins[run[0]]]
    if tangle.size > 1 and run.size == tangle.size {
      plan.tangles.push(replace(edit tangle, []))
      continue
    }

    for piece in run {
      if arranged.leftovers.get(piece) is some(all) { plan.leftovers[plan.tangles.size] = all }
      plan.tangles.push(replace(edit pieces[piece], []))
    }
  }

  plan
}

// Returns the last survey's paths, by the last tangle that moves a folder above each. If that fails
// to bring one, it has no effect on the path that would show it.
pub fn Plan.due(self, paths: Paths, log: [Change], last: Survey) -> Map<Size, List<PathId>> {
  var moved_by = SideTable<PathId, Int>.with_size(paths.count(), -1)
  for at, tangle in @tangles {
    for step in tangle {
      if log[step.change].action is :rename(one, other) | :exchange(one, other) and one != other {
        (moved_by[one], moved_by[other]) = (at, at)
      }
    }
  }

  // A folder has a lower number than anything in it.
  for index in 0..paths.count() {
    path = PathId(index)
    moved_by[path] = max(moved_by[path], moved_by[paths.parent(path)])
  }

  var due = Map<Size, List<PathId>>()
  for path, _ in last {
    if Size.of(moved_by[paths.parent(path)]) is some(at) { due.get_or_insert(at, []).push(path) }
  }

  due
}
