// Orders the tangles so that the search finishes with one race before it begins another.
//
// A tangle of several changes may be a race, which leaves a doubt about what its paths hold. A
// tangle that goes on to use such a path is tied to it, and may pass the doubt on. A strand is a
// set of tangles that are tied together, along with any that have to come between them. The
// search's orders all meet at the end of a strand, so one strand doesn't multiply the cost of the
// next. But a race may also leave a doubt about the inode that a linked file has to end with. So
// all else that handles that file comes as soon after the race as it can.
import graph
import ./changes { Action, Change }
import ./hard_links { File }
import ./paths { PathId, Paths }
import ./tangles { Tangle }

// A path that a tangle mustn't leave, since nothing takes it away before a change deletes a folder
// above it. The search has to see that at once, as the delete may be in a much later strand.
pub data Leftover { path: PathId, folder: PathId, delete: Size }

// Tangles are named by the positions that they were given in.
pub type Arranged {
  pub readonly order: List<Int>,
  pub readonly strand_of: List<Size>,  // each tangle
  leftovers: Map<Size, List<Leftover>>,
}

pub fn Arranged.leftovers_of(self, tangle: Size) -> [Leftover] {
  if @leftovers.get(tangle) is some(all) { all } else { [] }
}

// The last tangles to do each thing to a path, by position.
data Uses {
  changed_by: Size? = none,
  moved_by: Size? = none,  // from the path or to it
  deleted_by: Size? = none,
  relied_on_by: List<Size> = [],  // These are changes: all since it was last changed.
}

type Ties {
  log: [Change],
  tangle_of: List<Size>,  // each change
  uses: SideTable<PathId, Uses>,
  leaves_doubt: List<Bool> = [],
  // Each leads from a tangle to one that has to come before it, or that's in its strand.
  arrows: List<(Int, Int)> = [],
  leftovers: Map<Size, List<Leftover>> = Map(),
}

// Each strand's tangles keep their order, and so do any two that have related changes. `made` has
// the changes that come before them all, in order.
pub fn arrange(paths: Paths, log: [Change], made: [Size], tangles: [Tangle]) -> Arranged {
  var ties = Ties {
    log,
    tangle_of: List.filled(log.size, 0),
    uses: SideTable.with_size(paths.count(), Uses {}),
  }

  for tangle in tangles { ties.add(paths, tangle.map(step => step.change)) }
  needs = graph.Graph.from_edges(tangles.size, ties.arrows) else panic("arrows are between tangles")
  var strands = needs.strongly_connected_components().to_lists()
  var strand_of = List<Size>.filled(tangles.size, 0)
  for at, strand in strands {
    for tangle in strand { strand_of[tangle] = at }
  }

  files = hard_links.handled(paths, log, made, tangles)
  if not files.is_empty() {
    strands = with_files_finished(strands, strand_of, tangles, needs, files)
  }

  Arranged {
    order: strands.flat_map(strand => strand.sorted()),
    strand_of,
    leftovers: take ties.leftovers,
  }
}

// After each strand that may have a race, brings forward those that handle one of its linked files,
// along with all that they need.
fn with_files_finished(
  strands: [List<Int>],
  strand_of: [Size],
  tangles: [Tangle],
  needs: graph.Graph,
  files: Map<Size, List<File>>,
) -> List<List<Int>> {
  var handlers = Map<File, List<Int>>()
  for at, strand in strands {
    for tangle in strand {
      for file in files.get(tangle) else continue { handlers.get_or_insert(file, []).push(at) }
    }
  }

  // In each of these, the last is the next to be seen to.
  var wanted = List.filled_by(strands.size, at => at).reversed()
  var needed = strands.map(strand => {
    strand
      .flat_map(tangle => needs.successors(tangle).map(other => strand_of[other]))
      .sorted()
      .reversed()
  })

  var order = List<List<Int>>(), is_placed = List.filled(strands.size, false)
  while wanted.pop() is some(at) {
    if is_placed[at] { continue }
    while needed[at].last() is some(other) and (other == at or is_placed[other]) {
      _ = needed[at].pop()
    }

    if needed[at].last() is some(other) {
      wanted += [at, other]
      continue
    }

    is_placed[at] = true
    order.push(strands[at])
    if strands[at].all(tangle => tangles[tangle].size == 1) { continue }
    for tangle in strands[at] {
      for file in files.get(tangle) else continue {
        wanted += (handlers.swap_remove(file) else continue).reversed()
      }
    }
  }

  order
}

// Takes in the next tangle.
fn Ties.add(edit self, paths: Paths, changes: [Size]) {
  tangle = @leaves_doubt.size
  @leaves_doubt.push(changes.size > 1)
  for change in changes { @look_back(paths, tangle, @log[change].action) }
  for change in changes { @note(tangle, change) }
  for change in changes { @follow_those_relying(paths, tangle, change) }
  for change in changes {
    for path in @log[change].action.relies_on(paths) { @uses[path].relied_on_by.push(change) }
  }

  // These leave their path the same in every order that gets past them.
  if changes is [only] and @log[only].action is :create(_, _) | :delete(_) {
    @leaves_doubt[tangle] = false
  }
}

// Puts the tangle after those that changed what the action uses, and ties it to their doubts.
fn Ties.look_back(edit self, paths: Paths, tangle: Size, action: Action) {
  for path in action.paths() + action.relies_on(paths) {
    if @uses[path].changed_by is some(earlier) { @arrows.push((tangle, earlier)) }
  }

  for path in action.named() {
    for earlier in @deciders(paths, path) { @tie(earlier, tangle) }
  }
}

fn Ties.note(edit self, tangle: Size, change: Size) {
  @tangle_of[change] = tangle
  action = @log[change].action
  for path in action.paths() {
    edit uses = @uses[path]
    uses.changed_by = tangle
    if action is :rename(_, _) | :exchange(_, _) { uses.moved_by = tangle }
    if action is :delete(_) { uses.deleted_by = tangle }
  }
}

// Puts the tangle after those that relied on what it changes. A move carries along the doubts below
// it, but a folder that's deleted just has to be empty.
fn Ties.follow_those_relying(edit self, paths: Paths, tangle: Size, change: Size) {
  action = @log[change].action
  for folder in action.paths() {
    for other in replace(edit @uses[folder].relied_on_by, []) {
      earlier = @tangle_of[other]
      @arrows.push((tangle, earlier))
      if @uses[folder].moved_by == some(tangle) { @tie(earlier, tangle) }
      if action is not :delete(_) or not @leaves_doubt[earlier] { continue }
      for path in @log[other].action.paths() {
        if paths.is_below(path, folder) and @is_left_alone_after(paths, path, earlier) {
          @leftovers.get_or_insert(earlier, []).push(Leftover { path, folder, delete: change })
        }
      }
    }
  }
}

// Returns the tangles that may have decided what the path holds now.
fn Ties.deciders(self, paths: Paths, path: PathId) -> List<Size> {
  var found = List<Size>(), emptied = 0
  if @uses[path].changed_by is some(tangle) { found.push(tangle) }
  for folder in paths.lineage(paths.parent(path)) {
    if @uses[folder].moved_by is some(tangle) { found.push(tangle) }
    if @uses[folder].deleted_by is some(tangle) { emptied = max(emptied, tangle) }
  }

  found.retain(tangle => tangle >= emptied)
  found
}

// Whether no later tangle so far can have taken the path away.
fn Ties.is_left_alone_after(self, paths: Paths, path: PathId, tangle: Size) -> Bool {
  @uses[path].changed_by == some(tangle)
    and paths.lineage(path).all(each => (@uses[each].moved_by else tangle) <= tangle)
}

fn Ties.tie(edit self, earlier: Size, later: Size) {
  if not @leaves_doubt[earlier] { return }
  @arrows.push((earlier, later))
  @leaves_doubt[later] = true
}
