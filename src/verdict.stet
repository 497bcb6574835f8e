// Holds a walker's report to the promise.
import ./history { Histories }
import ./paths { PathId, Paths }
import ./report { Report, Sighting }
import ./timeline { Existence, Period }

pub type Fault = omission | phantom | repeat
pub data Finding { path: PathId, fault: Fault }

table fault_of(during_walk: Existence, times_reported: Size) -> Fault? {
  :certain    | 0 => :omission
  :certain    | 1 => none
  :certain    | _ => :repeat
  :impossible | 0 => none
  :impossible | _ => :phantom
  :possible   | _ => none
}

spec fn breaks_promise(
  histories: Histories,
  report: Report,
  files_only: Bool,
  finding: Finding,
) -> Bool {
  (timeline, times) = (histories.timeline(finding.path), report.times_reported(finding.path))
  match finding.fault {
    :omission => timeline.is_certain_throughout(report.walk)
      and times == 0
      and (not files_only
        or histories.having_file(finding.path, report.walk.begin) == histories.sample_size)
    :repeat => timeline.is_certain_throughout(report.walk) and times > 1
    :phantom => timeline.is_impossible_throughout(report.walk) and times > 0
  }
}

// The walk is legitimate if this finds nothing. With `files_only`, the walker owes nothing else.
pub fn findings(
  paths: Paths,
  histories: Histories,
  report: Report,
  files_only: Bool,
) -> List<Finding> {
  claim every finding in result {
    Int(finding.path) < paths.count() and breaks_promise(histories, report, files_only, finding)
  }

  claim every finding: Finding {
    if Int(finding.path) < paths.count()
        and breaks_promise(histories, report, files_only, finding) {
      result.has(finding)
    }
  }

  // A walker is never blamed for seeing what was there, or for missing what wasn't.
  claim every finding in result {
    every time: Int {
      if report.walk.begin <= time <= report.walk.end {
        histories.timeline(finding.path).at(time)
          == if finding.fault == :phantom { :impossible } else { :certain }
      }
    }
  }

  var found = List<Finding>()
  for index in 0..paths.count() {
    path = PathId(index)
    during_walk = histories.timeline(path).during(report.walk)
    fault = fault_of(during_walk, report.times_reported(path)) else continue

    // Nothing touches an omitted path during the walk, so it keeps the kind that it begins with.
    if files_only and fault == :omission and not histories.has_file(path, report.walk.begin) {
      continue
    }

    found.push(Finding { path, fault })
  }

  found
}

// Owing only files never adds a finding, and excuses no phantom or repeat.
pub proof fn files_only_drops_only_omissions(paths: Paths, histories: Histories, report: Report) {
  claim if findings(paths, histories, report, false) returns all
      and findings(paths, histories, report, true) returns kept {
    (every finding in kept { all.has(finding) })
      and every finding in all { finding.fault == :omission or kept.has(finding) }
  }
}

// Something in a report that looks wrong, but that the promise doesn't forbid.
pub type Remark =
  | too_soon(PathId, Sighting)          // The path can only have existed later in the walk.
  | seen_again(PathId, List<Sighting>)  // The path may have been changing.

pub fn remarks(histories: Histories, report: Report) -> List<Remark> {
  var found = List<Remark>()
  for path, sightings in report.sightings {
    timeline = histories.timeline(path)
    if timeline.during(report.walk) != :possible { continue }
    if sightings.size > 1 { found.push(:seen_again(path, sightings)) }
    first = sightings.min_by(each => each.time) else panic("a path in the report has a sighting")
    if timeline.during(Period { begin: report.walk.begin, end: first.time }) == :impossible {
      found.push(:too_soon(path, first))
    }
  }

  found
}
