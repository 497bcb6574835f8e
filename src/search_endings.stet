// Looks at how an order leaves each path that it has finished with, so that the search can drop a
// wrong order early, and let the right ones meet.
part of search

// Returns the entries that these steps, which have just had these effects, were the last to use.
fn Search.finished(self, paths: Paths, steps: [Step], effects: [Effect]) -> List<PathId> {
  // Before the first race, all that settling can do is to fix a linked file's inode.
  if not @chooser.schedule.is_arranged() and not @tree.digest.has_links() { return [] }

  var found = steps.flat_map(step => used_by(@log[step.change].action))
  found.retain(path => @tree.entry(path) is not none and @pending.is_done_with(paths, path))
  if found.is_empty() { return found }
  for effect in effects {
    if effect.arrives and @pending.is_done_with(paths, effect.path) { found.push(effect.path) }
  }

  found.sort()
  found.dedup()
  found
}

// Returns a path that the tangle before this position has just left, and mustn't have.
fn Search.leftover(self, at: Position) -> Leftover? {
  if at.partway is not none or at.tangle == 0 { return none }
  @chooser.schedule.leftovers_of(at.tangle - 1)
    .first_where(each => @tree.entry(each.path) is not none)
}

// Fails unless the tree matches the last survey.
fn Search.require_match(self) {
  @require_none(@tree.differences(@last_survey))
  require_unsplit(@tree.split_names(@last_survey))
}

// Fails if the tangle has just left a path wrong, and no later one can put it right. Without this,
// each wrong order would be followed to the end of the log, and they'd multiply.
fn Search.require_no_lasting_fault(self, paths: Paths, tangle: Int) {
  var wrong = Set<PathId>()
  for frame in reverse @route {
    if frame.tangle != tangle { break }
    for effect in @explored.effects[frame.first_effect..frame.effects_end] {
      if @is_wrong_for_good(paths, effect.path) { wrong.add(effect.path) }
    }
  }

  // A change may be the last to use a path, and yet have no effect on it.
  for step in @chooser.schedule.tangles[tangle] {
    wrong.extend(used_by(@log[step.change].action).filter(path => @is_wrong_for_good(paths, path)))
  }

  wrong.extend(@chooser.schedule.due_after(tangle).filter(path => @is_wrong_for_good(paths, path)))
  @require_none(wrong.keys().filter(path => not @tree.agrees_at(@last_survey, path)))
  for path in wrong { require_unsplit(@tree.split_at(@last_survey, path)) }
}

fn Search.is_wrong_for_good(self, paths: Paths, path: PathId) -> Bool {
  (not @tree.agrees_at(@last_survey, path) or @tree.split_at(@last_survey, path) is not none)
    and @pending.is_done_with(paths, path)
}

fn require_unsplit(names: (Name, Name)?) {
  if names is some((one, other)) { fail Unexplained.splits_file(one, other) }
}

fn Search.require_none(self, differing: [PathId]) {
  if differing.is_empty() { return }
  fail Unexplained.differs(differing.map(path => Difference {
    path,
    expected: @tree.entry(path),
    found: @last_survey.get(path),
  }))
}
