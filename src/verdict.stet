// Holds a walker's report to the promise.
import ./history { Histories }
import ./paths { PathId, Paths }
import ./report { Report, Sighting }
import ./timeline { Existence, Period }

pub type Fault = omission | phantom | repeat
pub data Finding { path: PathId, fault: Fault }

table fault_of(during_walk: Existence, times_reported: Size) -> Fault? {
  :certain    | 0 => :omission
  :certain    | 1 => none
  :certain    | _ => :repeat
  :impossible | 0 => none
  :impossible | _ => :phantom
  :possible   | _ => none
}

spec fn breaks_promise(
  paths: Paths,
  histories: Histories,
  report: Report,
  files_only: Bool,
  finding: Finding,
) -> Bool {
  stand_in = histories.stand_ins.of(paths, finding.path)
  (timeline, times) = (histories.timeline(stand_in), report.times_reported(finding.path))
  match finding.fault {
    :omission => timeline.is_certain_throughout(report.walk)
      and times == 0
      and (not files_only
        or histories.having_file(stand_in, report.walk.begin) == histories.sample_size)
    :repeat => timeline.is_certain_throughout(report.walk) and times > 1
    :phantom => timeline.is_impossible_throughout(report.walk) and times > 0
  }
}

// A path that neither survey has may have no number yet, if another stood in for it.
pub fn number_owed_paths(edit paths: Paths, histories: Histories, report: Report) {
  histories.stand_ins.number_paths(
    edit paths,
    path => histories.timeline(path).during(report.walk) == :certain,
  )
}

// The walk is legitimate if this finds nothing. With `files_only`, the walker owes nothing else.
pub fn findings(
  paths: Paths,
  histories: Histories,
  report: Report,
  files_only: Bool,
) -> List<Finding> {
  claim every finding in result {
    Int(finding.path) < paths.count()
      and breaks_promise(paths, histories, report, files_only, finding)
  }

  claim every finding: Finding {
    if Int(finding.path) < paths.count()
        and breaks_promise(paths, histories, report, files_only, finding) {
      result.has(finding)
    }
  }

  // A walker is never blamed for seeing what was there, or for missing what wasn't.
  claim every finding in result {
    every time: Int {
      if report.walk.begin <= time <= report.walk.end {
        histories.timeline(histories.stand_ins.of(paths, finding.path)).at(time)
          == if finding.fault == :phantom { :impossible } else { :certain }
      }
    }
  }

  // These are worked out once, since one path may stand in for thousands.
  var during_walk = List<Existence>(), is_excused = List<Bool>()
  for index in 0..paths.count() {
    invariant during_walk.size == index and is_excused.size == index
    invariant every path: PathId {
      if Int(path) < index {
        (during_walk[Int(path)] == :certain)
            == histories.timeline(path).is_certain_throughout(report.walk)
          and (during_walk[Int(path)] == :impossible)
            == histories.timeline(path).is_impossible_throughout(report.walk)
          and is_excused[Int(path)]
            == (files_only
              and during_walk[Int(path)] == :certain
              and histories.having_file(path, report.walk.begin) != histories.sample_size)
      }
    }

    existence = histories.timeline(PathId(index)).during(report.walk)
    during_walk.push(existence)

    // Nothing touches a certain path during the walk, so it keeps the kind that it begins with.
    is_excused.push(
      files_only
        and existence == :certain
        and not histories.has_file(PathId(index), report.walk.begin)
    )
  }

  var found = List<Finding>()
  for index in 0..paths.count() {
    path = PathId(index)
    stand_in = Int(histories.stand_ins.of(paths, path))
    fault = fault_of(during_walk[stand_in], report.times_reported(path)) else continue
    if fault == :omission and is_excused[stand_in] { continue }
    found.push(Finding { path, fault })
  }

  found
}

// Owing only files never adds a finding, and excuses no phantom or repeat.
pub proof fn files_only_drops_only_omissions(paths: Paths, histories: Histories, report: Report) {
  claim if findings(paths, histories, report, false) returns all
      and findings(paths, histories, report, true) returns kept {
    (every finding in kept { all.has(finding) })
      and every finding in all { finding.fault == :omission or kept.has(finding) }
  }
}

// Something in a report that looks wrong, but that the promise doesn't forbid.
pub type Remark =
  | too_soon(PathId, Sighting)          // The path can only have existed later in the walk.
  | seen_again(PathId, List<Sighting>)  // The path may have been changing.

pub fn remarks(paths: Paths, histories: Histories, report: Report) -> List<Remark> {
  var found = List<Remark>(), by_stand_in = Map<PathId, Int?>()
  for path, sightings in report.sightings {
    stand_in = histories.stand_ins.of(paths, path)
    since: Int? = if stand_in == path {
      possible_since(histories, path, report.walk)
    } else {
      by_stand_in.get_or_insert_by(stand_in, () => possible_since(histories, stand_in, report.walk))
    }

    time = since else continue
    if sightings.size > 1 { found.push(:seen_again(path, sightings)) }
    first = sightings.min_by(each => each.time) else panic("a path in the report has a sighting")
    if first.time < time { found.push(:too_soon(path, first)) }
  }

  found
}

// If the path is only possible during the walk, returns when it first is.
fn possible_since(histories: Histories, path: PathId, walk: Period) -> Int? {
  timeline = histories.timeline(path)
  if timeline.during(walk) == :possible { timeline.first_possible(walk.begin) } else { none }
}
