import random
import ./cases
import ./model { Flaw, Line, World }

fn refusal_of(listed: Str, plan: Str, rounds: Positive) -> BadInput? {
  var paths = Paths.new()
  first = survey.parse(edit paths, listed) catch _ { panic("the survey can be read") }
  instructions = trial_plan.parse(edit paths, plan) catch _ { panic("the plan can be read") }
  rehearse(edit paths, first, instructions, rounds) catch bad { return bad }
  none
}

const start = "folder 1 d\nfile 2 d/x\nfile 3 a\nfile 4 b\nlink 5 s"

test "a change is judged at its turn, and refused by its line" {
  expect refusal_of(start, "delete d/x\nafter d\ndelete d", 1) is none
  expect refusal_of(start, "create file n\n\ndelete d", 1)
    == BadInput { line: 3, problem: "d isn't empty" }
  expect refusal_of(start, "delete s/x", 1) == BadInput { line: 1, problem: "s/x doesn't exist" }
  expect refusal_of(start, "create file s/x", 1)
    == BadInput { line: 1, problem: "s isn't a folder" }
}

test "a name may have 255 bytes, however they're spelled" {
  verb = each("create file", "create folder", "rename a", "link a")
  expect refusal_of(start, "{verb} d/{"%20".repeat(255)}", 1) is none
  expect refusal_of(start, "{verb} d/{"é".repeat(128)}", 1)
    == BadInput { line: 1, problem: "a name can't have more than 255 bytes" }
}

test "only a plan that's repeated has to leave the paths and kinds as it found them" {
  plan = "delete a\ncreate folder a"
  expect refusal_of(start, plan, 1) is none
  expect refusal_of(start, plan, 2) == BadInput {
    line: none,
    problem: "the plan can't be repeated: it finds a file at a, and leaves a folder",
  }
}

test "a round that links two files can spoil the next" {
  expect refusal_of(start, "rename a b\nlink b a", 2)
    == BadInput { line: 2, problem: "a already exists, in round 2" }
  expect refusal_of(start, "link a t\nrename t b", 2) == BadInput {
    line: none,
    problem: "the plan can't be repeated: it finds nothing at t, and leaves a file, in round 2",
  }
}

test "a round that won't be run can't spoil a plan" {
  // Each round passes a's file one name further along, until it's renamed onto itself.
  files = "file 1 a\nfile 2 b\nfile 3 c\nfile 4 d"
  plan = "rename c d\nlink b c\ndelete b\nlink a b"
  expect refusal_of(files, plan, 3) is none
  expect refusal_of(files, plan, 4) == BadInput { line: 2, problem: "c already exists, in round 4" }
}

test "endless rounds are rehearsed at once" {
  linked = "file 1 a\nfile 1 b\nfile 2 c\nfile 3 d\nfile 4 e"
  plan = each(
    "",
    "create file t\nrename t a",
    "create file t\nlink t u\nrename t a\nrename u b",
    "exchange a c\nexchange a d\ncreate file t\nrename t e",
  )

  expect refusal_of(linked, plan, Int.max_value()) is none
}

fn expect_model_agrees(first: World, plan: [Line], rounds: Positive) {
  found = refusal_of(model.survey_text(first), plan.map(line => line.untimed()).join(""), rounds)
  flaw = found.map(bad => Flaw {
    round: bad.problem.cut_text(", in round ").1?.to_int() else 1,
    line: bad.line,
  })

  expect flaw == model.first_flaw(first, plan, rounds)
}

test "a plan is refused just where a model that plays every round refuses it" (seed: u64) {
  var rng = random.new(seed)
  case = cases.random_case(edit rng, bystanders: 20 * rng.below(2))
  plan =
    case.log.map(line => Line { ..line, kind: if line.kind == :folder { :folder } else { :file } })
  expect_model_agrees(case.first, plan, 1 + rng.below(3))

  (first, round) = cases.random_round(edit rng)
  expect_model_agrees(first, round, 1 + rng.below(12))
}
