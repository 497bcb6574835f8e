// Decides in what pieces, and in what order, the search takes the tangles.
import ./bookends { Past }
import ./changes { Change }
import ./loose_ends { LooseEnds }
import ./paths { PathId, Paths }
import ./strands { Leftover }
import ./survey { Survey }
import ./tangles { Tangle }
import ./tree { Tree }

// Tangles are named by position. All but `tangles` is empty until they've been arranged.
pub type Schedule {
  pub readonly tangles: List<Tangle>,
  small_tangle: Size,
  strands: List<Size> = [],                      // by tangle
  leftovers: Map<Size, List<Leftover>> = Map(),  // likewise
  due: Map<Size, List<PathId>> = Map(),          // likewise
  pub readonly loose_ends: LooseEnds = Map(),
}

// The search has few orders to try in a tangle of this many changes, however they overlap.
pub const default_small_tangle = 8

pub fn Schedule.new(take tangles: List<Tangle>, small_tangle: Size) -> Schedule {
  Schedule { tangles, small_tangle }
}

pub fn Schedule.is_arranged(self) -> Bool { not @strands.is_empty() }

// Only a schedule that has been arranged has strands.
pub fn Schedule.strand_of(self, tangle: Size) -> Size { @strands[tangle] }

// Returns the paths that the tangle mustn't leave.
pub fn Schedule.leftovers_of(self, tangle: Size) -> [Leftover] {
  if @leftovers.get(tangle) is some(all) { all } else { [] }
}

// Returns the last survey's paths for which this is the last tangle to move a folder above them. If
// it fails to bring one, it has no effect on the path that would show it.
pub fn Schedule.due_after(self, tangle: Size) -> [PathId] {
  if @due.get(tangle) is some(all) { all } else { [] }
}

// Cuts up and reorders the tangles from `first` on. The tree is as the changes that have been made
// leave it, before that one. A tangle that's cheap to take whole is left so, unless other races
// have to come between its pieces.
pub fn Schedule.arrange_from(
  edit self,
  first: Size,
  paths: Paths,
  tree: Tree,
  log: [Change],
  made: [Size],
  last: Survey,
) {
  var whole = @tangles.split_off(first)
  @strands = List.filled(first, 0)
  var pieces = List<Tangle>(), origins = List<Size>(), past = Past.new(paths, tree)
  for at, tangle in whole {
    pieces += bookends.take_apart(paths, log, tangle, edit past, edit @loose_ends)
    origins.grow_to(pieces.size, at)
  }

  arranged = strands.arrange(paths, log, made, pieces)
  for run in arranged.order.chunks_by(piece => origins[piece]) {
    edit tangle = whole[origins[run[0]]]
    is_together = run.sum(piece => pieces[piece].size) == tangle.size
    if is_together and (tangle.size <= @small_tangle or is_one_way(log, tangle)) {
      for step in tangle { _ = @loose_ends.swap_remove(step.change) }
      @add(
        replace(edit tangle, []),
        arranged.strand_of[run[0]],
        run.flat_map(piece => arranged.leftovers_of(piece)),
      )
    } else {
      for piece in run {
        @add(
          replace(edit pieces[piece], []),
          arranged.strand_of[piece],
          arranged.leftovers_of(piece),
        )
      }
    }
  }

  @due = due_paths(paths, log, last, @tangles, first)
}

// Whether it only fills folders, or only empties them. That takes one move and no search.
fn is_one_way(log: [Change], tangle: Tangle) -> Bool {
  tangle.all(step => log[step.change].action is :create(_, _))
    or tangle.all(step => log[step.change].action is :delete(_))
}

fn Schedule.add(edit self, take tangle: Tangle, strand: Size, leftovers: [Leftover]) {
  if not leftovers.is_empty() {
    own = Set.of(tangle.map(step => step.change))
    @leftovers[@tangles.size] = leftovers.filter(each => not own.has(each.delete))
  }

  @tangles.push(tangle)
  @strands.push(strand)
}

// Returns the last survey's paths, by the last tangle from `first` on that moves a folder above
// each.
fn due_paths(
  paths: Paths,
  log: [Change],
  last: Survey,
  tangles: [Tangle],
  first: Size,
) -> Map<Size, List<PathId>> {
  var moved_by = SideTable<PathId, Int>.with_size(paths.count(), -1)
  for at in first..tangles.size {
    for step in tangles[at] {
      if log[step.change].action is :rename(one, other) | :exchange(one, other) and one != other {
        (moved_by[one], moved_by[other]) = (at, at)
      }
    }
  }

  // A folder has a lower number than anything in it.
  for index in 0..paths.count() {
    path = PathId(index)
    moved_by[path] = max(moved_by[path], moved_by[paths.parent(path)])
  }

  var due = Map<Size, List<PathId>>()
  for path, _ in last {
    if Size.of(moved_by[paths.parent(path)]) is some(at) { due.get_or_insert(at, []).push(path) }
  }

  due
}
