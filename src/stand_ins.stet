// Lets one path below a renamed folder stand in for many, so that a rename needn't move them all.
//
// Cut a path before its first name that the log never uses, into a base and a tail. No change can
// name a path that has a tail, so what's there only ever moves along with its base, and keeps its
// tail. If the two surveys have two tails under just the same bases, and say the same of them, then
// whatever the log does to the one it does to the other. So the search only has to follow one.
part stand_ins_proofs

import ./by_names {
  Route, View, does_nothing, in_survey, source, stays_sound, step_leaves, survey_stays, takes_step,
  view_of,
}
import ./changes { Action, Change }
import ./linux
import ./paths {
  NameId, Names, PathId, Paths, keeps_names, names_lead_back, stays_within, top, within_by_names,
}
import ./replay { Replay, is_explained_by }
import ./survey { Entry, Inode, Kind, Survey }
import ./tree { Tree, has_all_above }
import ./unexplained { Difference }

pub type StandIns {
  in_log: Set<NameId> = Set(),
  by_tail: Map<Names, Names> = Map(),  // Any other tail stands for itself.
}

// Where a survey has a tail.
data Place { is_in_last: Bool, base: Names }

// All that matters of an entry. `twin` is the first of its tail's entries that has its inode.
data Look { place: Place, kind: Kind, is_known: Bool, twin: Int }

pub fn StandIns.none() -> StandIns {
  claim every paths: Paths, path: PathId { result.path_for(paths, path) == path }

  StandIns {}
}

pub fn StandIns.new(paths: Paths, first: Survey, actions: [Action], last: Survey) -> StandIns {
  claim result.suit(paths, first, actions, last)

  var found = StandIns {}
  for at, action in actions {
    invariant found.by_tail.is_empty()
      and every done in actions[..at] { found.can_name(paths, done) }

    (one, other) = action.ends()
    found.in_log.extend(paths.names(one))
    found.in_log.extend(paths.names(other))
  }

  var entries = Map<Names, List<(Place, Entry)>>()
  found.gather(paths, first, last, false, edit entries)
  found.gather(paths, first, last, true, edit entries)
  spec surveys = Surveys { paths, first, last }
  prove found.has_listed(surveys, entries, false) and found.has_listed(surveys, entries, true)

  var by_looks = Map<List<Look>, Names>()
  for tail, own in entries {
    invariant every all, other in by_looks {
      entries.get(other) is some(its) and are_looks(its, all)
    }

    invariant every each, other in found.by_tail {
      entries.has(each)
        and found.are_alike(surveys, each, other)
        and any _, value in by_looks { value == other }
    }

    all = looks(own)
    other = by_looks.get_or_insert(all, tail)
    proof same_looks(found, surveys, entries, tail, other, all)
    found.by_tail[tail] = other
  }

  // The search needs each stand-in, and the folders above it.
  spec proposed = found.by_tail
  for _, tail in by_looks {
    invariant every each, other in found.by_tail { proposed.get(each) == some(other) }
    invariant every all, other in by_looks { _rest.has(all) or not found.by_tail.has(other) }

    spec before = found.by_tail
    _ = found.by_tail.swap_remove(tail)
    for end in 1..tail.size {
      invariant not found.by_tail.has(tail)
        and every each, other in found.by_tail { before.get(each) == some(other) }

      _ = found.by_tail.swap_remove(tail[..end])
    }
  }

  found
}

// Stand-ins only speak for the whole tree if each `-` and each `create` is a file of its own.
pub fn are_files_separate(first: Survey, log: [Change]) -> Bool {
  claim if result { has_separate_files(first, log) }

  var holders = Map<Entry, PathId>()
  for path, entry in first {
    invariant every each, held in first {
      _rest.has(each)
        or held.inode is :known(_)
        or (held.inode is :listed(_) and holders.get(held) == some(each))
    }

    if entry.inode is :known(_) { continue }
    if entry.inode is not :listed(_) or holders.get_or_insert(entry, path) != path { return false }
  }

  log.all(change => if change.action is :create(entry, _) {
    entry.inode is :created(_)
  } else {
    true
  })
}

// Adds each of the survey's entries to those of its tail.
fn StandIns.gather(
  self,
  paths: Paths,
  first: Survey,
  last: Survey,
  is_in_last: Bool,
  edit entries: Map<Names, List<(Place, Entry)>>,
) {
  claim if @are_in_surveys(Surveys { paths, first, last }, old entries) {
    @are_in_surveys(Surveys { paths, first, last }, entries)
  }

  claim @has_listed(Surveys { paths, first, last }, entries, is_in_last)
    and keeps_all(old entries, entries)

  survey = if is_in_last { last } else { first }
  for path, entry in survey {
    invariant every each, _ in survey {
      _rest.has(each) or @is_listed(paths, entries, is_in_last, each)
    }

    (base, tail) = @cut(paths.names(path))
    proof names_lead_back(paths, path)
    if not tail.is_empty() {
      entries.get_or_insert(tail, []).push((Place { is_in_last, base }, entry))
    }
  }
}

fn looks(entries: [(Place, Entry)]) -> List<Look> {
  claim are_looks(entries, result)

  var found = List<Look>(), twins = Map<Inode, Int>()
  for at, (place, Entry { kind, inode }) in entries {
    invariant found.size == at and every done in 0..at {
      is_look(entries[done], found[done])
        and twins.get(entries[done].1.inode) == some(found[done].twin)
    }

    invariant every each, twin in twins { 0 <= twin < at and entries[twin].1.inode == each }

    found.push(Look {
      place,
      kind,
      is_known: inode is :known(_),
      twin: twins.get_or_insert(inode, at),
    })
  }

  found
}

// Returns the base and the tail.
fn StandIns.cut(self, names: [NameId]) -> (Names, Names) {
  claim result.0 == names[..@base_size(names)] and result.1 == names[@base_size(names)..]

  at = names.find_where(name => not @in_log.has(name)) else names.size
  (copy names[..at], copy names[at..])
}

// Returns the survey without the paths that others stand in for.
pub fn StandIns.thinned(self, paths: Paths, survey: Survey) -> Survey {
  claim @thin_out(paths, survey, result)

  var kept = Map<PathId, Entry>()
  for path, entry in survey {
    if not @by_tail.has(@cut(paths.names(path)).1) { kept[path] = entry }
  }

  kept
}

// Returns the path that the search followed in this one's place. If that has no number then it was
// never there, and neither was this one, which will do as well.
pub fn StandIns.of(self, paths: Paths, path: PathId) -> PathId {
  claim result == @path_for(paths, path)

  if @by_tail.is_empty() { return path }
  (base, tail) = @cut(paths.names(path))
  other = @by_tail.get(tail) else return path
  paths.find_names(base + other) else path
}

// Returns the tails that each tail stands in for.
fn StandIns.members(self) -> Map<Names, List<Names>> {
  var members = Map<Names, List<Names>>()
  for tail, other in @by_tail { members.get_or_insert(other, []).push(tail) }
  members
}

// Gives a number to each path whose stand-in is wanted.
pub fn StandIns.number_paths(self, edit paths: Paths, is_wanted: fn(PathId) -> Bool) {
  members = @members()
  if members.is_empty() { return }
  for index in 0..paths.count() {
    (base, tail) = @cut(paths.names(PathId(index)))
    if members.get(tail) is some(others) and is_wanted(PathId(index)) {
      folder = paths.add_names(top, base)
      for other in others { _ = paths.add_names(folder, other) }
    }
  }
}

// Returns the differences at the paths that these differing ones stand in for.
pub fn StandIns.more_differences(
  self,
  edit paths: Paths,
  first: Survey,
  last: Survey,
  differences: [Difference],
) -> List<Difference> {
  var origins = Map<(Names, Entry), PathId>(), found = List<Difference>()
  for path, entry in @thinned(paths, first) {
    (base, tail) = @cut(paths.names(path))
    origins[(tail, entry)] = paths.add_names(top, base)
  }

  members = @members()
  for difference in differences {
    (base, tail) = @cut(paths.names(difference.path))
    folder = paths.add_names(top, base)
    for other in members.get(tail) else continue {
      var expected: Entry? = none
      if difference.expected is some(entry) {
        expected = first[paths.add_names(origins[(tail, entry)], other)]
      }

      path = paths.add_names(folder, other)
      found.push(Difference { path, expected, found: last.get(path) })
    }
  }

  found
}
