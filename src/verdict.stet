// Holds a walker's report to the promise.
import ./explanation { Explanation }
import ./paths { PathId, Paths }
import ./report { Report, Sighting }
import ./timeline { Existence, Period, Timeline }

pub type Fault = omission | phantom | repeat
pub data Finding { path: PathId, fault: Fault }

table fault_of(during_walk: Existence, times_reported: Size) -> Fault? {
  :certain    | 0 => :omission
  :certain    | 1 => none
  :certain    | _ => :repeat
  :impossible | 0 => none
  :impossible | _ => :phantom
  :possible   | _ => none
}

spec fn breaks_promise(
  paths: Paths,
  explanation: Explanation,
  report: Report,
  files_only: Bool,
  finding: Finding,
) -> Bool {
  (timeline, times) =
    (explanation.timeline(paths, finding.path), report.times_reported(finding.path))
  match finding.fault {
    :omission => timeline.is_certain_throughout(report.walk)
      and times == 0
      and (not files_only or explanation.all_have_file(paths, finding.path, report.walk.begin))
    :repeat => timeline.is_certain_throughout(report.walk) and times > 1
    :phantom => timeline.is_impossible_throughout(report.walk) and times > 0
  }
}

// The walk is legitimate if this finds nothing. With `files_only`, the walker owes nothing else.
pub fn findings(
  edit paths: Paths,
  explanation: Explanation,
  report: Report,
  files_only: Bool,
) -> List<Finding> {
  claim every finding in result {
    Int(finding.path) < paths.count()
      and breaks_promise(paths, explanation, report, files_only, finding)
  }

  claim every finding: Finding {
    if Int(finding.path) < paths.count()
        and breaks_promise(paths, explanation, report, files_only, finding) {
      result.has(finding)
    }
  }

  // A walker is never blamed for seeing what was there, or for missing what wasn't.
  claim every finding in result {
    every time: Int {
      if report.walk.begin <= time <= report.walk.end {
        explanation.timeline(paths, finding.path).at(time)
          == if finding.fault == :phantom { :impossible } else { :certain }
      }
    }
  }

  // Owing only files never adds a finding, and excuses no phantom or repeat.
  claim every finding in result { breaks_promise(paths, explanation, report, false, finding) }
  claim every finding: Finding {
    if Int(finding.path) < paths.count()
        and breaks_promise(paths, explanation, report, false, finding) {
      finding.fault == :omission or result.has(finding)
    }
  }

  standings = explanation.standings(edit paths, report.walk)
  var found = List<Finding>()
  for index, standing in standings {
    invariant every finding: Finding {
      if Int(finding.path) < index
          and breaks_promise(paths, explanation, report, files_only, finding) {
        found.has(finding)
      }
    }

    path = PathId(index)
    fault = fault_of(standing.existence, report.times_reported(path)) else continue
    if fault == :omission and files_only and not standing.is_file { continue }
    found.push(Finding { path, fault })
  }

  found
}

// Something in a report that looks wrong, but that the promise doesn't forbid.
pub type Remark =
  | too_soon(PathId, Sighting)          // The path can only have existed later in the walk.
  | seen_again(PathId, List<Sighting>)  // The path may have been changing.

pub fn remarks(paths: Paths, explanation: Explanation, report: Report) -> List<Remark> {
  reported = report.sightings.keys()
  since = explanation.map_timelines(paths, reported, each => possible_since(each, report.walk))
  var found = List<Remark>()
  for at, path in reported {
    time = since[at] else continue
    sightings = report.sightings[path]
    if sightings.size > 1 { found.push(:seen_again(path, sightings)) }
    first = sightings.min_by(each => each.time) else panic("a path in the report has a sighting")
    if first.time < time { found.push(:too_soon(path, first)) }
  }

  found
}

// If the path is only possible during the walk, returns when it first is.
fn possible_since(timeline: Timeline, walk: Period) -> Int? {
  if timeline.during(walk) == :possible { timeline.first_possible(walk.begin) } else { none }
}
