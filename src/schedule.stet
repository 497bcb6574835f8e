// Decides in what pieces, and in what order, the search takes the tangles that it has left.
import ./bookends { Past }
import ./changes { Change }
import ./loose_ends { LooseEnds }
import ./paths { PathId, Paths }
import ./strands { Leftover }
import ./survey { Survey }
import ./tangles { Tangle }
import ./tree { Tree }

pub data Schedule {
  tangles: List<Tangle>,
  strands: List<Size> = [],                      // by tangle
  leftovers: Map<Size, List<Leftover>> = Map(),  // likewise
  loose_ends: LooseEnds = Map(),
}

// The search has few orders to try in a tangle of this many changes, however they overlap.
pub const default_small_tangle = 8

// The tree is as the changes that have been made leave it, before the first tangle. One that's
// cheap to take whole is left so, unless other races have to come between its pieces.
pub fn Schedule.new(
  paths: Paths,
  tree: Tree,
  log: [Change],
  made: [Size],
  take whole: List<Tangle>,
  small_tangle: Size,
) -> Schedule {
  var pieces = List<Tangle>(), origins = List<Size>(), past = Past.new(paths, tree)
  var loose_ends: LooseEnds = Map()
  for at, tangle in whole {
    pieces += bookends.take_apart(paths, log, tangle, edit past, edit loose_ends)
    origins.grow_to(pieces.size, at)
  }

  arranged = strands.arrange(paths, log, made, pieces)
  var schedule = Schedule { tangles: [], loose_ends }
  for run in arranged.order.chunks_by(piece => origins[piece]) {
    edit tangle = whole[origins[run[0]]]
    is_together = run.sum(piece => pieces[piece].size) == tangle.size
    if is_together and (tangle.size <= small_tangle or is_one_way(log, tangle)) {
      for step in tangle { _ = schedule.loose_ends.swap_remove(step.change) }
      schedule.add(
        replace(edit tangle, []),
        arranged.strand_of[run[0]],
        run.flat_map(piece => arranged.leftovers_of(piece)),
      )
    } else {
      for piece in run {
        schedule.add(
          replace(edit pieces[piece], []),
          arranged.strand_of[piece],
          arranged.leftovers_of(piece),
        )
      }
    }
  }

  schedule
}

// Whether it only fills folders, or only empties them. That takes one move and no search.
fn is_one_way(log: [Change], tangle: Tangle) -> Bool {
  tangle.all(step => log[step.change].action is :create(_, _))
    or tangle.all(step => log[step.change].action is :delete(_))
}

fn Schedule.add(edit self, take tangle: Tangle, strand: Size, leftovers: [Leftover]) {
  if not leftovers.is_empty() {
    own = Set.of(tangle.map(step => step.change))
    @leftovers[@tangles.size] = leftovers.filter(each => not own.has(each.delete))
  }

  @tangles.push(tangle)
  @strands.push(strand)
}

// Returns the last survey's paths, by the last tangle that moves a folder above each. If that fails
// to bring one, it has no effect on the path that would show it.
pub fn Schedule.due(self, paths: Paths, log: [Change], last: Survey) -> Map<Size, List<PathId>> {
  var moved_by = SideTable<PathId, Int>.with_size(paths.count(), -1)
  for at, tangle in @tangles {
    for step in tangle {
      if log[step.change].action is :rename(one, other) | :exchange(one, other) and one != other {
        (moved_by[one], moved_by[other]) = (at, at)
      }
    }
  }

  // A folder has a lower number than anything in it.
  for index in 0..paths.count() {
    path = PathId(index)
    moved_by[path] = max(moved_by[path], moved_by[paths.parent(path)])
  }

  var due = Map<Size, List<PathId>>()
  for path, _ in last {
    if Size.of(moved_by[paths.parent(path)]) is some(at) { due.get_or_insert(at, []).push(path) }
  }

  due
}
