// The commands. This module opens the files and prints, and the others decide.
import cli
import io
import system
import ./changes { Change }
import ./disk
import ./effort { Effort }
import ./explanation { Explanation, default_effects_per_line }
import ./lines { BadInput }
import ./paths { Paths }
import ./printout
import ./report { Report }
import ./search
import ./survey { Survey }
import ./trial
import ./trial_plan { Positive }
import ./verdict
import ./walker { Setup }
import ./wording

// Only a trial changes a file or runs a program.
claim never uses files except [files.read, trial.conduct]
claim never uses programs except [trial.conduct]

claim before trial.conduct(_, _, _, _, _, _) {
  any cli.read<Command>(_, _, _, _, _) returned asked { asked is :trial(_, _, _, _, _, _, _) }
}

// A report is only judged by the histories that the search found, which has no answer unless the
// log explains the final tree.
claim before verdict.findings(_, explained, _, _) {
  any explanation.explain(_, _, _, _, _, _) returned found { identical(found, explained) }
}

// Decides whether a directory walker's report is a legitimate view of a tree that was changing.
type Command =
  | survey(tree: cli.File)  // list all that's in a tree that isn't changing
  // judge a report, given the starting survey, the log, and the final tree or a survey of it
  | check(start: cli.File, log: cli.File, report: cli.File, final: cli.File, Options, Owed)
  // print when each path certainly existed, and when it possibly did
  | timeline(start: cli.File, log: cli.File, final: cli.File, Options)
  // run the walker that follows -- while a plan changes the tree, save the records, and judge them
  | trial(
    tree: cli.File,
    plan: cli.File,
    out: cli.File,
    walker: cli.Setting,
    arg: List<Text>,
    TrialOptions,
    Owed,
  )

data Options {
  in_order: Bool,  // trust that the log's lines are in the order in which the changes took effect
  effort: Size = effort.default_units,  // how much work to spend on orders of changes that overlap
}

data TrialOptions {
  rounds: Positive = 1,    // run the plan up to this many times, while the walker lasts
  null: Bool,              // the walker ends each path with a zero byte, and not a newline
  timeout: Positive = 60,  // how long the walker may run
}

data Owed {
  files_only: Bool,  // the walker may leave out anything but a regular file
}

Command is cli.Cli
TrialOptions is cli.Cli { timeout as "--timeout SECONDS" }

const exit_ok: u8 = 0
const exit_not_legitimate: u8 = 1
const exit_error: u8 = 2
const exit_no_verdict: u8 = 3

data BadFile { name: Text, cause: BadInput }

BadFile is Shown {
  fn text(self) -> LogLine {
    problem = system.unquoted_line(@cause.problem)
    if @cause.line is some(line) { "{@name}, line {line}: {problem}" } else { "{@name}: {problem}" }
  }
}

fn read_file<T: Owned>(file: Path, parse: fn([u8]) -> T fails BadInput) -> T {
  parse(io.reader(file).read_all()) catch BadInput(cause) { fail BadFile { name: "{file}", cause } }
}

fn read_final(edit paths: Paths, final: Path) -> Survey {
  claim if succeeds {
    (any disk.take_survey(_, tree) returned found { tree == final and identical(found, result) })
      or any read_file<Survey>(file, _) returned found {
        file == final and identical(found, result)
      }
  }

  if io.stat(final)?.kind == some(:folder) { return disk.take_survey(edit paths, final) }
  read_file(final, input => survey.parse(edit paths, input))
}

// Returns none, and prints why, if the log doesn't explain the final tree.
fn explain(
  edit paths: Paths,
  start: Path,
  log: [Change],
  final: Path,
  options: Options,
  effects_per_line: Size?,
) -> Explanation? {
  // The search is given this log, and the surveys from START and FINAL, each in its place.
  claim before explanation.explain(_, first, given, last, settings, _) {
    given == log
      and settings.is_in_order == options.in_order
      and (any read_file<Survey>(file, _) returned listed {
        file == start and identical(listed, first)
      })
      and any read_final(_, file) returned found { file == final and identical(found, last) }
  }

  first = read_file(start, input => survey.parse(edit paths, input))
  last = read_final(edit paths, final)
  settings = search.Settings { is_in_order: options.in_order, effort: Effort(options.effort) }

  explanation.explain(edit paths, first, log, last, settings, effects_per_line) catch why {
    io.with_stdout(print => print(wording.no_verdict(paths, log, why)))
    none
  }
}

fn print_survey(tree: Path) -> u8 {
  var paths = Paths.new()
  found = disk.take_survey(edit paths, tree)
  io.with_stdout(
    print => for path, entry in found { print("{survey.line_for(paths, path, entry)}\n") }
  )

  exit_ok
}

// The exit code is 0 if the one report that was judged has no findings, and 1 if it has some.
spec fn is_verdict(code: u8) -> Bool {
  verdict.findings.calls.size == 1 and any verdict.findings(_, _, _, _) returned found {
    code == if found.is_empty() { 0 } else { 1 }
  }
}

fn check(
  start: Path,
  log_file: Path,
  report_file: Path,
  final: Path,
  options: Options,
  owed: Owed,
) -> u8 {
  // Each file is used for what it was given as.
  claim before explain(_, first, given, last, _, _) {
    first == start and last == final and any read_file<List<Change>>(file, _) returned logged {
      file == log_file and logged == given
    }
  }

  claim before verdict.findings(_, _, judged, files_only) {
    files_only == owed.files_only and any read_file<Report>(file, _) returned listed {
      file == report_file and identical(listed, judged)
    }
  }

  var paths = Paths.new()
  log = read_file(log_file, input => changes.parse(edit paths, input))
  reported = read_file(report_file, input => report.parse(edit paths, input))
  explained = explain(edit paths, start, log, final, options, default_effects_per_line)
    else return exit_no_verdict
  print_verdict(edit paths, log, explained, reported, owed)
}

fn print_verdict(
  edit paths: Paths,
  log: [Change],
  explained: Explanation,
  reported: Report,
  owed: Owed,
) -> u8 {
  claim if succeeds { is_verdict(result) }

  findings = verdict.findings(edit paths, explained, reported, owed.files_only)
  io.with_stdout(print => {
    printout.print_findings(edit paths, log, explained, reported, findings, print)
  })

  if findings.is_empty() { exit_ok } else { exit_not_legitimate }
}

fn print_timelines(start: Path, log_file: Path, final: Path, options: Options) -> u8 {
  var paths = Paths.new()
  log = read_file(log_file, input => changes.parse(edit paths, input))

  // This prints all that happens to each path, so stand-ins would save nothing.
  explained = explain(edit paths, start, log, final, options, none) else return exit_no_verdict
  io.with_stdout(print => printout.print_spans(edit paths, log, explained, print))
  exit_ok
}

fn conduct_trial(
  tree: Path,
  plan_file: Path,
  rounds: Positive,
  out: Path,
  setup: Setup,
) -> trial.Outcome {
  var paths = Paths.new()
  plan = read_file(plan_file, input => trial_plan.parse(edit paths, input))
  trial.conduct(edit paths, tree, plan, rounds, out, setup) catch BadInput(cause) {
    fail BadFile { name: "{plan_file}", cause }
  }
}

fn judge_trial(outcome: trial.Outcome, out: Path, owed: Owed) -> u8 {
  // A walker that didn't finish is never judged, and any other gets just what `check` gives.
  claim if succeeds {
    if outcome.ending.fate is :exited(_) and not outcome.ending.left_processes {
      last check returned result
    } else {
      result == 3 and check never called
    }
  }

  io.print_error(wording.trial_summary(outcome).trim_end())
  if not outcome.ending.is_finished() {
    io.write_stdout("no verdict: the walker didn't finish\n")
    return exit_no_verdict
  }

  check("{out}/start", "{out}/log", "{out}/report", "{out}/final", Options { in_order: true }, owed)
}

// Without the --, a walker's own option could be taken for the trial's, or the walker for OUT.
fn follows_dashes(setup: Setup) -> Bool {
  typed = Env.args().last_items(setup.arguments.size + 2)
  typed[0] == "--"
}

fn run(command: Command) -> u8 {
  claim before check(first, logged, judged, last, chosen, held_to) {
    if command is :trial(_, _, _, _, _, _, owed) {
      chosen.in_order and held_to == owed and any trial.conduct returned outcome {
        outcome.ending.fate is :exited(_) and not outcome.ending.left_processes
      }
    } else {
      command is :check(start, log, reported, final, options, owed)
        and chosen == options
        and held_to == owed
        and [first, logged, judged, last]
          == [start.path(), log.path(), reported.path(), final.path()]
    }
  }

  // A check ends with 3 just if the search fails, and otherwise the findings decide.
  claim if succeeds and command is :check(_, _, _, _, _, _) {
    if explanation.explain failed _ {
      result == 3 and verdict.findings never called
    } else {
      is_verdict(result)
    }
  }

  match command {
    :survey(tree) => print_survey(tree.path())
    :timeline(start, log, final, options) =>
      print_timelines(start.path(), log.path(), final.path(), options)
    :check(start, log, reported, final, options, owed) =>
      check(start.path(), log.path(), reported.path(), final.path(), options, owed)
    :trial(tree, plan, out, program, arguments, options, owed) => {
      setup = Setup {
        program: program.text(),
        arguments,
        terminator: if options.null { 0 } else { '\n' },
        timeout: Duration.from_seconds(options.timeout),
      }

      if not follows_dashes(setup) {
        return cli.report(cli.invalid("walkcheck", "expected TREE PLAN OUT -- WALKER [ARG...]"))
      }

      judge_trial(
        conduct_trial(tree.path(), plan.path(), options.rounds, out.path(), setup),
        out.path(),
        owed,
      )
    }
  }
}

fn main() -> u8 {
  // The exit code is the command's own, or 2 if it failed.
  claim every run(_) returned code { result == code }
  claim if run failed _ { result == 2 }
  claim before run(command) {
    any cli.read<Command>(_, _, _, _, _) returned asked { asked == command }
  }

  claim not (cli.read<Command> returned _) or run.calls.size == 1

  command = cli.read<Command>("walkcheck") catch e { return cli.report(e) }
  run(command) catch e { io.report(exit_error, "walkcheck: {e}") }
}
