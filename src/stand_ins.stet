// Lets one path below a renamed folder stand in for many, so that a rename needn't move them all.
//
// Cut a path before its first name that the log never uses, into a base and a tail. No change can
// name a path that has a tail, so what's there only ever moves along with its base, and keeps its
// tail. If the two surveys have two tails under just the same bases, and say the same of them, then
// whatever the log does to the one it does to the other. So the search only has to follow one.
part stand_ins_proofs

import ./by_names { Route, View, does_nothing, in_survey, source, step_leaves }
import ./changes { Action }
import ./linux
import ./paths {
  NameId, Names, PathId, Paths, keeps_names, names_lead_back, stays_within, top, within_by_names,
}
import ./survey { Entry, Inode, Kind, Survey }
import ./tree { Tree, has_all_above }
import ./unexplained { Difference }

pub type StandIns {
  in_log: Set<NameId> = Set(),
  by_tail: Map<Names, Names> = Map(),  // Any other tail stands for itself.
}

// Where a survey has a tail.
data Place { is_in_last: Bool, base: Names }

// All that matters of an entry. `twin` is the first of its tail's entries that has its inode.
data Look { place: Place, kind: Kind, is_known: Bool, twin: Int }

pub fn StandIns.none() -> StandIns { StandIns {} }

pub fn StandIns.new(paths: Paths, first: Survey, actions: [Action], last: Survey) -> StandIns {
  var found = StandIns {}
  for action in actions {
    for path in action.paths() + [action.source()] { found.in_log.extend(paths.names(path)) }
  }

  var entries = Map<Names, List<(Place, Entry)>>()
  found.gather(paths, first, false, edit entries)
  found.gather(paths, last, true, edit entries)

  var by_looks = Map<List<Look>, Names>()
  for tail, own in entries {
    found.by_tail[tail] = by_looks.get_or_insert(looks(own), tail)
  }

  // The search needs each stand-in, and the folders above it.
  for _, tail in by_looks {
    for end in 1..=tail.size { _ = found.by_tail.swap_remove(tail[..end]) }
  }

  found
}

// Adds each of the survey's entries to those of its tail.
fn StandIns.gather(
  self,
  paths: Paths,
  survey: Survey,
  is_in_last: Bool,
  edit entries: Map<Names, List<(Place, Entry)>>,
) {
  for path, entry in survey {
    (base, tail) = @cut(paths.names(path))
    if not tail.is_empty() {
      entries.get_or_insert(tail, []).push((Place { is_in_last, base }, entry))
    }
  }
}

fn looks(entries: [(Place, Entry)]) -> List<Look> {
  var found = List<Look>(), twins = Map<Inode, Int>()
  for at, (place, Entry { kind, inode }) in entries {
    found.push(Look {
      place,
      kind,
      is_known: inode is :known(_),
      twin: twins.get_or_insert(inode, at),
    })
  }

  found
}

// Returns the base and the tail.
fn StandIns.cut(self, names: [NameId]) -> (Names, Names) {
  at = names.find_where(name => not @in_log.has(name)) else names.size
  (copy names[..at], copy names[at..])
}

// Returns the survey without the paths that others stand in for.
pub fn StandIns.thinned(self, paths: Paths, survey: Survey) -> Survey {
  var kept = Map<PathId, Entry>()
  for path, entry in survey {
    if not @by_tail.has(@cut(paths.names(path)).1) { kept[path] = entry }
  }

  kept
}

// Returns the path that the search followed in this one's place. If that has no number then it was
// never there, and neither was this one, which will do as well.
pub fn StandIns.of(self, paths: Paths, path: PathId) -> PathId {
  if @by_tail.is_empty() { return path }
  (base, tail) = @cut(paths.names(path))
  other = @by_tail.get(tail) else return path
  paths.find_names(base + other) else path
}

// Returns the tails that each tail stands in for.
fn StandIns.members(self) -> Map<Names, List<Names>> {
  var members = Map<Names, List<Names>>()
  for tail, other in @by_tail { members.get_or_insert(other, []).push(tail) }
  members
}

// Gives a number to each path whose stand-in is wanted.
pub fn StandIns.number_paths(self, edit paths: Paths, is_wanted: fn(PathId) -> Bool) {
  members = @members()
  if members.is_empty() { return }
  for index in 0..paths.count() {
    (base, tail) = @cut(paths.names(PathId(index)))
    if members.get(tail) is some(others) and is_wanted(PathId(index)) {
      folder = paths.add_names(top, base)
      for other in others { _ = paths.add_names(folder, other) }
    }
  }
}

// Returns the differences at the paths that these differing ones stand in for.
pub fn StandIns.more_differences(
  self,
  edit paths: Paths,
  first: Survey,
  last: Survey,
  differences: [Difference],
) -> List<Difference> {
  var origins = Map<(Names, Entry), PathId>(), found = List<Difference>()
  for path, entry in @thinned(paths, first) {
    (base, tail) = @cut(paths.names(path))
    origins[(tail, entry)] = paths.add_names(top, base)
  }

  members = @members()
  for difference in differences {
    (base, tail) = @cut(paths.names(difference.path))
    folder = paths.add_names(top, base)
    for other in members.get(tail) else continue {
      var expected: Entry? = none
      if difference.expected is some(entry) {
        expected = first[paths.add_names(origins[(tail, entry)], other)]
      }

      path = paths.add_names(folder, other)
      found.push(Difference { path, expected, found: last.get(path) })
    }
  }

  found
}
