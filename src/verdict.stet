// Holds a walker's report to the promise.
import ./history { Histories }
import ./paths { PathId, Paths }
import ./report { Report }
import ./timeline { Existence }

pub type Fault = omission | phantom | repeat
pub data Finding { path: PathId, fault: Fault }

table fault_of(during_walk: Existence, times_reported: Size) -> Fault? {
  :certain    | 0 => :omission
  :certain    | 1 => none
  :certain    | _ => :repeat
  :impossible | 0 => none
  :impossible | _ => :phantom
  :possible   | _ => none
}

spec fn breaks_promise(histories: Histories, report: Report, finding: Finding) -> Bool {
  (timeline, times) = (histories.timeline(finding.path), report.times_reported(finding.path))
  match finding.fault {
    :omission => timeline.is_certain_throughout(report.walk) and times == 0
    :repeat => timeline.is_certain_throughout(report.walk) and times > 1
    :phantom => timeline.is_impossible_throughout(report.walk) and times > 0
  }
}

// The walk is legitimate if this finds nothing.
pub fn findings(paths: Paths, histories: Histories, report: Report) -> List<Finding> {
  claim every finding in result { breaks_promise(histories, report, finding) }
  claim every finding: Finding {
    if Int(finding.path) < paths.count() and breaks_promise(histories, report, finding) {
      result.has(finding)
    }
  }

  // A walker is never blamed for seeing what was there, or for missing what wasn't.
  claim every finding in result {
    every time: Int {
      if report.walk.begin <= time <= report.walk.end {
        histories.timeline(finding.path).at(time)
          == if finding.fault == :phantom { :impossible } else { :certain }
      }
    }
  }

  var found = List<Finding>()
  for index in 0..paths.count() {
    path = PathId(index)
    during_walk = histories.timeline(path).during(report.walk)
    if fault_of(during_walk, report.times_reported(path)) is some(fault) {
      found.push(Finding { path, fault })
    }
  }

  found
}
