// Lays out all that `check` and `timeline` print about a log that explains the final tree.
import io
import ./changes { Change }
import ./evidence { Witness }
import ./explanation { Explanation }
import ./paths { Paths }
import ./report { Report }
import ./verdict { Finding }
import ./wording

// Prints each finding with its evidence, then the notes, and then the conclusion.
pub fn print_findings(
  edit paths: Paths,
  log: [Change],
  explanation: Explanation,
  reported: Report,
  findings: [Finding],
  print: fn([u8]) fails io.Error,
) {
  var witness = Witness.new(log, explanation)
  for finding in findings.sorted_by(each => paths.text(each.path)) {
    print(wording.accusation(paths, reported, finding))
    is_there = finding.fault != :phantom
    for fact in witness.facts(edit paths, finding.path, is_there, reported.walk) {
      print(wording.fact_line(edit paths, log, fact))
    }
  }

  for remark in verdict.remarks(paths, explanation, reported) { print(wording.note(paths, remark)) }
  print(wording.conclusion(findings))
}

pub fn print_spans(
  edit paths: Paths,
  log: [Change],
  explanation: Explanation,
  print: fn([u8]) fails io.Error,
) {
  all = explanation.all_paths(edit paths)
  for path in all.sorted_by(each => paths.text(each)) {
    for span in explanation.timeline(paths, path).spans() {
      if span.existence != :impossible { print(wording.span_line(paths, log, path, span)) }
    }
  }
}
