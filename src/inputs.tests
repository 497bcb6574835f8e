// Reads and searches the inputs of a test, as a command would.
import ./changes { Change }
import ./effort { Effort }
import ./explanation { Explanation }
import ./model { Case, survey_text }
import ./paths { Paths }
import ./search { Settings }
import ./survey { Survey }

// It has less effort than a command, so that a search which multiplies gives up soon.
pub const usual = Settings { is_in_order: false, effort: Effort(2_000_000) }

pub data Inputs { paths: Paths, first: Survey, log: List<Change>, last: Survey }

// A semicolon may stand between two lines.
pub fn Inputs.new(first_text: Str, log_text: Str, last_text: Str) -> Inputs {
  var paths = Paths.new()
  first = survey.parse(edit paths, first_text.replace(";", "\n"))
  log = changes.parse(edit paths, log_text.replace(";", "\n"))
  last = survey.parse(edit paths, last_text.replace(";", "\n"))
  Inputs { paths, first, log, last }
}

pub fn Inputs.of(case: Case) -> Inputs {
  Inputs(survey_text(case.first), case.log_text(), survey_text(case.last))
}

pub fn Inputs.explain(
  edit self,
  settings: Settings,
  effects_per_line: Size? = none,
) -> Explanation {
  explanation.explain(edit @paths, @first, @log, @last, settings, effects_per_line)
}

// Returns the lines for each number from 0 on, with that number in place of N. In place of T it has
// at least two digits, so that it can go in the middle of a time.
pub fn copies(count: Size, lines: Str) -> Text {
  List.filled_by(count, n => lines.replace("N", "{n}").replace("T", n.zero_pad(2)) + "\n").join("")
}
