// Puts the checker's conclusions into words. Each function returns whole lines.
import ./changes { Action, Change }
import ./evidence { Fact }
import ./paths { PathId, Paths }
import ./report { Report, Sighting }
import ./survey { Entry }
import ./timeline { Span }
import ./trial { Outcome }
import ./unexplained { Unexplained }
import ./verdict { Fault, Finding, Remark }
import ./window { Window }

fn cited(paths: Paths, change: Change) -> Text { "log line {change.line} ({change.text(paths)})" }

pub fn no_verdict(paths: Paths, log: [Change], why: Unexplained) -> Text {
  match why {
    :impossible(change, obstacle) => "no verdict: the log can't have happened\n"
      + "  {cited(paths, log[change])}: {paths.text(obstacle.path)} {obstacle.reason.message}\n"
    :times_clash(first, second) => "no verdict: the log can't have happened\n"
      + "  {cited(paths, log[first])}\n"
      + "  has to come before {cited(paths, log[second])}, but its times are later\n"
    :too_many_orders(change) =>
      "no verdict: the log's changes overlap in too many ways to try them all\n"
        + "  the search gave up near {cited(paths, log[change])}\n"
        + "  pass --in-order if its lines are in the true order, or else a larger --effort\n"
    :differs(differences) => "no verdict: the log doesn't explain the final tree\n"
      + differences
        .sorted_by(each => paths.text(each.path))
        .map(each => {
          "  {paths.text(each.path)}: the log leaves {described(each.expected)}, but the final tree has {described(each.found)}\n"
        })
        .join("")
    :splits_file(one, other) => "no verdict: the log doesn't explain the final tree\n"
      + "  {paths.text(one.path)} and {paths.text(other.path)} are one file in the log, "
      + "but the final tree gives them inodes {one.inode} and {other.inode}\n"
  }
}

fn described(entry: Entry?) -> Text {
  Entry { kind, inode } = entry else return "nothing"
  if inode is :known(number) { "a {kind.name} with inode {number}" } else { "a {kind.name}" }
}

pub fn accusation(paths: Paths, report: Report, finding: Finding) -> Text {
  grounds = match finding.fault {
    :omission | :repeat => "it was there, untouched, for the whole walk"
    :phantom => "it didn't exist at any time in the walk"
  }

  reported = if report.sightings.get(finding.path) is some(seen) {
    "it's on {report_lines(seen)}"
  } else {
    "it isn't in the report"
  }

  "{finding.fault.name} {paths.text(finding.path)}: {grounds}, but {reported}\n"
}

pub fn fact_line(edit paths: Paths, log: [Change], fact: Fact) -> Text {
  words = match fact {
    :at_start(path, true) => "the starting survey has {paths.text(path)}"
    :at_start(path, false) => "the starting survey doesn't have {paths.text(path)}"
    :trail_goes_on(path) => "the timeline command shows the earlier changes to {paths.text(path)}"
    :moves_go_on(path) => "the timeline command shows the earlier changes to {paths.text(path)} and the folders above it"
    :touches(change, path, window) => {
      deed = effect_on(edit paths, log[change].action, path)
      "{times(window)}: {cited(paths, log[change])} {deed}"
    }
    :limits(change, window) => "{times(window)}: {cited(paths, log[change])} limits that time"
    :leaves_behind(change, from, to) =>
      "{cited(paths, log[change])} doesn't bring {paths.text(to)}, "
        + "because {paths.text(from)} isn't there then"
    :walk(period) => "{period.begin}..{period.end}: the walk"
    :stays(path) => "nothing touches {paths.text(path)} after that"
    :at_end(path, true) => "the final survey has {paths.text(path)}"
    :at_end(path, false) => "the final survey doesn't have {paths.text(path)}"
  }

  "  {words}\n"
}

fn times(window: Window) -> Text { "{window.earliest.time}..{window.latest.time}" }

fn effect_on(edit paths: Paths, action: Action, path: PathId) -> Text {
  name = paths.text(path)
  source = action.source_of(edit paths, path)
  match (action, source) {
    (:create(_, _) | :link(_, _), _) => "creates {name}"
    (:delete(_), _) => "deletes {name}"
    (:exchange(_, _), some(other)) => "swaps {paths.text(other)} and {name}"
    (:rename(_, _), some(from)) => "moves {paths.text(from)} to {name}"
    (:rename(from, to) | :exchange(from, to), none) => {
      moved = paths.rebased(path, from, to) else panic("the action touches the path")
      "moves {name} to {paths.text(moved)}"
    }
  }
}

pub fn note(paths: Paths, remark: Remark) -> Text {
  match remark {
    :too_soon(path, sighting) => "note {paths.text(path)}: it's on {report_lines([sighting])}, "
      + "at {sighting.time}, but can only have existed later in the walk\n"
    :seen_again(path, sightings) => "note {paths.text(path)}: it's on {report_lines(sightings)}, "
      + "which is allowed because it may have been changing\n"
  }
}

fn report_lines(sightings: [Sighting]) -> Text {
  lines_of("report", sightings.map(each => each.line))
}

fn lines_of(file: Str, numbers: [Int]) -> Text {
  listed = numbers.map(number => "{number}").join(", ")
  "{file} {if numbers.size == 1 { "line" } else { "lines" }} {listed}"
}

pub fn conclusion(findings: [Finding]) -> Text {
  if findings.is_empty() { return "legitimate\n" }
  counts = Fault.all.map(fault => {
    findings.count(finding => finding.fault == fault).with_noun(fault.name, "{fault.name}s")
  })

  "not legitimate: {counts.join(", ")}\n"
}

// An end that's left out is the beginning or the end of time.
pub fn span_line(paths: Paths, log: [Change], path: PathId, span: Span) -> Text {
  begin = if span.period.begin == Int.min_value() { "" } else { "{span.period.begin}" }
  end = if span.period.end == Int.max_value() { "" } else { "{span.period.end}" }
  numbers = span.changes.map(change => log[change].line)
  causes = if numbers.is_empty() { "" } else { " ({lines_of("log", numbers)})" }
  "{paths.text(path)} {span.existence.name} {begin}..{end}{causes}\n"
}

// For standard error.
pub fn trial_summary(outcome: Outcome) -> Text {
  fate = match outcome.ending.fate {
    :exited(0) => ""
    :exited(code) => "the walker exited with code {code}\n"
    :killed(signal) => "the walker was killed by signal {signal}\n"
    :timed_out => "the walker ran out of time\n"
    :stopped => "the walker was stopped\n"
  }

  leftovers = if outcome.ending.left_processes {
    "the walker left processes running, which were killed\n"
  } else {
    ""
  }

  "{fate}{leftovers}{outcome.changes_in_walk} of {outcome.changes_made} changes overlapped the walk\n"
}
