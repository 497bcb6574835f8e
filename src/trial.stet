// Runs a walker on a real tree while a plan changes it, and saves the four files that `check`
// reads.
import io
import ./changes { Action, Change }
import ./disk
import ./lines { BadInput }
import ./live_tree
import ./paths { PathId, Paths }
import ./records { RecordFile, Records, now }
import ./rehearsal
import ./trial_plan { Positive, TrialPlan }
import ./walker { Ending, Setup, Walker }

pub data Outcome { ending: Ending, changes_made: Size, changes_in_walk: Size }

pub data OutInsideTree { out: Text }

OutInsideTree is Shown {
  fn text(self) -> LogLine { "{@out} is inside the tree" }
}

// A trial whose walker has started.
type Trial { walker: Walker, log: RecordFile, changes_made: Size = 0, changes_in_walk: Size = 0 }

// Fails with BadInput if the plan is refused, or if one of its changes fails.
pub fn conduct(
  edit paths: Paths,
  tree_path: Path,
  plan: TrialPlan,
  rounds: Positive,
  out: Path,
  setup: Setup,
) -> Outcome {
  // A refused trial makes nothing, and runs nothing.
  claim before Records.create(folder) {
    folder == out
      and io.is_within(out, tree_path) returned false
      and rehearsal.rehearse(plan: plan, rounds: rounds) returned _
  }

  claim before Walker.start(_, _, _, _) { Records.create returned _ }

  // Apart from the records and the walker, it only changes what the plan names, in this tree.
  claim never uses files except [
    files.read,
    io.Folder.open_to_edit,
    Walker.start,
    live_tree.make,
    Records.create,
    Records.new_file,
    Records.discard,
    RecordFile.flush,
  ]

  claim before live_tree.make(folder, _, action) {
    Walker.start returned _
      and (any io.Folder.open_to_edit(path) returned opened {
        path == tree_path and identical(opened, folder)
      })
      and any instruction in plan { instruction is :make(_, planned) and planned == action }
  }

  // Each change that's made is logged, and no other.
  claim before Trial.record(_, _, change) { last timed returned change }
  claim after timed returned change { Trial.record(change: change) called }

  // It's held open, so that no link can take its place.
  tree = io.Folder.open_to_edit(tree_path)
  if io.is_within(out, tree_path) { fail OutInsideTree { out: "{out}" } }
  first = disk.survey_folder(edit paths, tree)
  rehearsal.rehearse(edit paths, first, plan, rounds)

  saved = Records.create(out)
  var trial = {
    saved.save_survey("start", paths, first)
    log = saved.new_file("log")
    Trial { log, walker: Walker.start(setup, tree_path, awaited(plan), saved.new_file("report")) }
  } catch e {
    saved.discard(out)
    fail e
  }

  failure = trial.follow(tree, paths, plan, rounds)
  if failure is not none { trial.walker.stop(paths) }
  ending = trial.walker.wait_for_end(paths)
  trial.log.flush()

  // Whatever spoiled a change may spoil the survey too, and the change is what has to be named.
  {
    last = disk.survey_folder(edit paths, tree)
    saved.save_survey("final", paths, last)
  } catch e {
    if failure is none { fail e }
  }

  if failure is some(bad) { fail bad }
  Outcome { ending, changes_made: trial.changes_made, changes_in_walk: trial.changes_in_walk }
}

fn awaited(plan: TrialPlan) -> Set<PathId> {
  Set.of(plan.filter_map(each => if each is :wait_for(path) { path } else { none }))
}

// Stops at a change that fails, and returns why it did.
fn Trial.follow(
  edit self,
  tree: io.Folder,
  paths: Paths,
  plan: TrialPlan,
  rounds: Positive,
) -> BadInput? {
  for _ in 0..rounds {
    for instruction in plan {
      match instruction {
        :wait_for(path) => @walker.wait_for(paths, path)
        :make(line, action) => {
          change = timed(tree, paths, line, action) catch e {
            return BadInput { line, problem: "the change failed: {e}" }
          }

          @record(paths, change)
          @walker.catch_up(paths)
        }
      }
    }

    if @walker.ending is not none or @changes_made == 0 { break }
  }

  none
}

fn timed(tree: io.Folder, paths: Paths, line: Int, action: Action) -> Change {
  // The clock is read once before the change is made, and once after.
  claim if succeeds {
    result.action == action
      and live_tree.make(action: action) returned _
      and now.calls.size == 2
      and now.calls[0].result == result.earliest
      and last now returned result.latest
  }

  claim before live_tree.make(_, _, _) { now.calls.size == 1 }
  claim after live_tree.make returned _ { now called }

  earliest = now()
  live_tree.make(tree, paths, action)
  Change { line, earliest, latest: now(), action }
}

fn Trial.record(edit self, paths: Paths, change: Change) {
  @log.add_line(change.text(paths))
  @changes_made += 1
  if @walker.ending is none { @changes_in_walk += 1 }
}
