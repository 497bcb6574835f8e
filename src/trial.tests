// These tests run trials by the real main, on a simulated machine.
import exec { Script, ScriptStep }
import server/scenarios { CommandResult, remove_file, run_command, write_file }
import ./main { headlines, legitimate, with_tree }

// The walker is a script, so it prints the same whatever is in the tree.
fn tried(plan: Str, options: Str = "") -> CommandResult {
  write_file("plan", plan)
  run_command("trial tree plan out {options} -- walk --null")
}

fn logged_changes() -> List<Text> {
  log = scenarios.read_file("out/log") else panic("a trial saves its log")
  log.lines().map(line => line.words().list()[2..].join(" "))
}

const whole_tree = ScriptStep.stdout(".\n./a b\n./d\n./d/x\n")

test "a trial prints what a check of its records does, whatever the walker's exit code"
    with scenarios {
  with_tree(() => {
    plan = "after d\nrename a%20b c\nafter never\ndelete d/x"
    Exec.register("walk", Script {
      steps: [:stdout("d\n"), :sleep(1s), :stdout("z"), :sleep(1s)],
      code: 7,
    })

    result = tried(plan)
    expect Exec.calls == [["walk", "--null"]]
    expect logged_changes() == ["rename a%20b c", "delete d/x"]
    expect headlines(result) == [
      "omission d/x: it was there, untouched, for the whole walk, but it isn't in the report",
      "phantom z: it didn't exist at any time in the walk, but it's on report line 3",
      "not legitimate: 1 omission, 1 phantom, 0 repeats",
    ]

    expect result == CommandResult {
      ..run_command("check out/start out/log out/report out/final --in-order"),
      stderr: "the walker exited with code 7\n1 of 2 changes overlapped the walk\n",
    }
  })
}

test "a trial with --files-only saves all that it saw, and is judged with that option"
    with scenarios {
  with_tree(() => {
    before = run_command("survey tree").stdout
    Exec.register("walk", Script { steps: [:stdout("./a b\n")] })
    result = tried("", "--files-only")
    expect headlines(result) == [
      "omission d/x: it was there, untouched, for the whole walk, but it isn't in the report",
      "not legitimate: 1 omission, 0 phantoms, 0 repeats",
    ]

    expect result == CommandResult {
      ..run_command("check out/start out/log out/report out/final --in-order --files-only"),
      stderr: "0 of 0 changes overlapped the walk\n",
    }

    expect scenarios.read_file(each("out/start", "out/final")) == some(before)
  })
}

test "rounds go on until there are enough, or the walker has ended" with scenarios {
  with_tree(() => {
    (wait, summary) = each(("", "6 of 6"), ("after never", "1 of 2"))
    Exec.register("walk", Script { steps: [whole_tree, :sleep(10s)] })
    result = tried("create file t\n{wait}\ndelete t", "--rounds 3")
    expect result
      == CommandResult { ..legitimate, stderr: "{summary} changes overlapped the walk\n" }
  })
}

test "a plan with no changes isn't repeated" with scenarios {
  with_tree(() => {
    Exec.register("walk", Script { steps: [whole_tree, :sleep(10s)] })
    expect tried(each("", "after d"), "--rounds {Int.max_value()}")
      == CommandResult { ..legitimate, stderr: "0 of 0 changes overlapped the walk\n" }
  })
}

test "a walker has a minute by default, and the round is finished without it" with scenarios {
  with_tree(() => {
    Exec.register("walk", Script { steps: [whole_tree, :sleep(61s)] })
    expect tried("after never\ncreate file n") == CommandResult {
      exit_code: 3,
      stdout: "no verdict: the walker didn't finish\n",
      stderr: "the walker ran out of time\n0 of 1 changes overlapped the walk\n",
    }

    expect logged_changes() == ["create file n"]
    expect run_command("check out/start out/log out/report out/final").stderr
      == "walkcheck: \"out/report\": the report has no `end TIME` line\n"
  })
}

test "a walker that leaves processes running didn't finish, whatever it printed" with scenarios {
  with_tree(() => {
    (code, exit) = each((0, ""), (7, "the walker exited with code 7\n"))
    Exec.register("walk", Script { steps: [each(whole_tree, :stdout("z\n")), :sleep(1s)], code })
    Exec.killed_leftovers.answer_next(true)
    expect tried("after never\ncreate file n") == CommandResult {
      exit_code: 3,
      stdout: "no verdict: the walker didn't finish\n",
      stderr: "{exit}the walker left processes running, which were killed\n"
        + "0 of 1 changes overlapped the walk\n",
    }

    expect logged_changes() == ["create file n"]
    expect run_command("check out/start out/log out/report out/final").stderr
      == "walkcheck: \"out/report\": the report has no `end TIME` line\n"
  })
}

test "a walker may take nearly all of its time" with scenarios {
  with_tree(() => {
    (options, time) = each(("", 59s), ("--timeout {Int.max_value()}", 1h))
    Exec.register("walk", Script { steps: [:sleep(time), whole_tree] })
    expect tried("", options).stdout == "legitimate\n"
  })
}

test "a refused trial runs nothing, and changes nothing" with scenarios {
  with_tree(() => {
    before = run_command("survey .")
    (plan, options, message) = each(
      ("create file n\ndelete d", "", "\"plan\", line 2: d isn't empty"),
      ("create file n\ncreate link m", "", "\"plan\", line 2: a plan can only create"),
      ("create file n", "--rounds 2", "can't be repeated"),
      ("link d/x t\nrename t a%20b", "--rounds 2", "can't be repeated"),
      ("", "--rounds 0", "--rounds"),
      ("", "--rounds 1.5", "--rounds"),
      ("", "--timeout 0", "--timeout"),
      ("", "--timeout -1", "--timeout"),
      ("", "--timeout 1s", "--timeout"),
    )

    result = tried(plan, options)
    expect result.exit_code == 2 and result.stdout == "" and result.stderr.contains(message)
    expect Exec.calls.is_empty()
    remove_file("plan")
    expect run_command("survey .") == before
  })
}
