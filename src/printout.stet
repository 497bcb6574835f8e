// Lays out all that `check` and `timeline` print about a log that explains the final tree.
import io
import ./changes { Change }
import ./evidence { Witness }
import ./history { Histories }
import ./paths { PathId, Paths }
import ./report { Report }
import ./verdict { Finding }
import ./wording

// Prints each finding with its evidence, then the notes, and then the conclusion.
pub fn print_findings(
  edit paths: Paths,
  log: [Change],
  histories: Histories,
  is_in_order: Bool,
  reported: Report,
  findings: [Finding],
  print: fn([u8]) fails io.Error,
) {
  var witness = Witness.new(log, histories, is_in_order)
  for finding in findings.sorted_by(each => paths.text(each.path)) {
    print(wording.accusation(paths, reported, finding))
    is_there = finding.fault != :phantom
    for fact in witness.facts(edit paths, finding.path, is_there, reported.walk) {
      print(wording.fact_line(edit paths, log, fact))
    }
  }

  for remark in verdict.remarks(paths, histories, reported) { print(wording.note(paths, remark)) }
  print(wording.conclusion(findings))
}

pub fn print_spans(
  paths: Paths,
  log: [Change],
  histories: Histories,
  print: fn([u8]) fails io.Error,
) {
  all = List.filled_by(paths.count(), index => PathId(index))
  for path in all.sorted_by(each => paths.text(each)) {
    for span in histories.timeline(path).spans() {
      if span.existence != :impossible { print(wording.span_line(paths, log, path, span)) }
    }
  }
}
