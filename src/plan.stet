// Decides in what pieces, and in what order, the search takes the tangles that it has left.
import ./bookends { Past }
import ./changes { Change }
import ./loose_ends { LooseEnds }
import ./paths { Paths }
import ./strands { Leftover }
import ./tangles { Tangle }
import ./tree { Tree }

pub data Plan {
  tangles: List<Tangle>,
  leftovers: Map<Size, List<Leftover>> = Map(),  // by tangle
  loose_ends: LooseEnds = Map(),
}

// The tree is as it is before the first tangle. They're only taken apart, or out of their order,
// where that may keep races apart.
pub fn Plan.new(paths: Paths, tree: Tree, log: [Change], take whole: List<Tangle>) -> Plan {
  var pieces = List<Tangle>(), origins = List<Size>(), past = Past.new(paths, tree)
  var loose_ends: LooseEnds = Map()
  for at, tangle in whole {
    pieces += bookends.take_apart(paths, log, tangle, edit past, edit loose_ends)
    origins.grow_to(pieces.size, at)
  }

  if pieces.count(piece => piece.size > 1) < 2 { return Plan { tangles: whole } }

  arranged = strands.arrange(paths, log, pieces)
  var plan = Plan { tangles: [], loose_ends }
  for run in arranged.order.chunks_by(piece => origins[piece]) {
    // A tangle with no race in it takes just one move, if its pieces are all still together.
    edit tangle = whole[origins[run[0]]]
    if tangle.size > 1 and run.size == tangle.size {
      plan.tangles.push(replace(edit tangle, []))
      continue
    }

    for piece in run {
      if arranged.leftovers.get(piece) is some(all) { plan.leftovers[plan.tangles.size] = all }
      plan.tangles.push(replace(edit pieces[piece], []))
    }
  }

  plan
}
