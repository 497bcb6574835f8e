// Orders the tangles so that the search finishes with one race before it begins another.
//
// A tangle of several changes may be a race, which leaves a doubt about what its paths hold. A
// tangle that goes on to use such a path is tied to it, and may pass the doubt on. A strand is a
// set of tangles that are tied together, along with any that have to come between them. The
// search's orders all meet at the end of a strand, so one strand doesn't multiply the cost of the
// next.
import graph
import ./changes { Action, Change }
import ./paths { PathId, Paths }
import ./tangles { Tangle }

// The last tangles to do each thing to a path, by position.
data Uses {
  changed_by: Size? = none,
  moved_by: Size? = none,  // from the path or to it
  deleted_by: Size? = none,
  relied_on_by: List<Size> = [],  // all of those since it was last changed
}

type Ties {
  uses: SideTable<PathId, Uses>,
  leaves_doubt: List<Bool> = [],
  // Each leads from a tangle to one that has to come before it, or that's in its strand.
  arrows: List<(Int, Int)> = [],
}

// Each strand's tangles keep their order, and so do any two that have related changes.
pub fn arrange(paths: Paths, log: [Change], take tangles: List<Tangle>) -> List<Tangle> {
  if tangles.count(tangle => tangle.size > 1) < 2 { return tangles }

  var ties = Ties { uses: SideTable.with_size(paths.count(), Uses {}) }
  for tangle in tangles { ties.add(paths, tangle.map(step => log[step.change].action)) }
  needs = graph.Graph.from_edges(tangles.size, ties.arrows) else panic("arrows are between tangles")
  strands = needs.strongly_connected_components().to_lists()
  strands.flat_map(members => members.sorted()).map(at => replace(edit tangles[at], []))
}

// Takes in the next tangle.
fn Ties.add(edit self, paths: Paths, actions: [Action]) {
  tangle = @leaves_doubt.size
  @leaves_doubt.push(actions.size > 1)
  changed = actions.flat_map(action => action.paths())
  relied_on = actions.flat_map(action => action.relies_on(paths))
  for path in changed + relied_on {
    if @uses[path].changed_by is some(earlier) { @arrows.push((tangle, earlier)) }
  }

  for path in changed + actions.map(action => action.source()) {
    for earlier in @deciders(paths, path) { @tie(earlier, tangle) }
  }

  for action in actions { @note(tangle, action) }

  // A move carries along all that's below it. A folder that's created or deleted is just empty.
  for path in changed {
    for earlier in replace(edit @uses[path].relied_on_by, []) {
      @arrows.push((tangle, earlier))
      if @uses[path].moved_by == some(tangle) { @tie(earlier, tangle) }
    }
  }

  for path in relied_on { @uses[path].relied_on_by.push(tangle) }

  // These leave their path the same in every order that gets past them.
  if actions is [:create(_, _) | :delete(_)] { @leaves_doubt[tangle] = false }
}

fn Ties.note(edit self, tangle: Size, action: Action) {
  for path in action.paths() {
    edit uses = @uses[path]
    uses.changed_by = tangle
    if action is :rename(_, _) | :exchange(_, _) { uses.moved_by = tangle }
    if action is :delete(_) { uses.deleted_by = tangle }
  }
}

// Returns the tangles that may have decided what the path holds now.
fn Ties.deciders(self, paths: Paths, path: PathId) -> List<Size> {
  var found = List<Size>(), emptied = 0
  if @uses[path].changed_by is some(tangle) { found.push(tangle) }
  for folder in paths.lineage(paths.parent(path)) {
    if @uses[folder].moved_by is some(tangle) { found.push(tangle) }
    if @uses[folder].deleted_by is some(tangle) { emptied = max(emptied, tangle) }
  }

  found.retain(tangle => tangle >= emptied)
  found
}

fn Ties.tie(edit self, earlier: Size, later: Size) {
  if not @leaves_doubt[earlier] { return }
  @arrows.push((earlier, later))
  @leaves_doubt[later] = true
}
