// What a trial is to do while the walker runs.
import ./changes { Action, action_usage, parse_action }
import ./lines { BadRecord }
import ./paths { PathId, Paths }

pub type Instruction =
  | make(line: Int, Action)
  | wait_for(PathId)  // until the walker has printed it, or has ended

pub type TrialPlan = List<Instruction>

// A number of rounds or of seconds.
pub type Positive = Int where it > 0

const usage = "expected after PATH, " + action_usage

// Reads lines that are like a log's without the times, and lines of `after PATH`.
pub fn parse(edit paths: Paths, input: [u8]) -> TrialPlan {
  var plan = List<Instruction>()
  lines.each_record(input, (line, fields) => {
    if fields is [verb, path] and verb == "after".bytes {
      plan.push(:wait_for(paths.parse(path)))
      return
    }

    action = parse_action(edit paths, line, fields[0], fields[1..])
      else fail BadRecord { problem: usage }
    if action is :create(entry, _) and entry.kind is not :file | :folder {
      fail BadRecord { problem: "a plan can only create a file or a folder" }
    }

    plan.push(:make(line, action))
  })

  plan
}
