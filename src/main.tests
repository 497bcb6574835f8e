// These tests run the real main on a simulated machine.
import server/scenarios { CommandResult, main_host, run_command }

fn with_tree(scene: fn()) {
  scenarios.run(main, autostart: false, files: [("tree/d/x", ""), ("tree/a b", "")], scene)
}

test "a survey lists each entry's kind, inode and path" with scenarios {
  with_tree(() => {
    lines =
      run_command("survey tree").stdout.lines().map(line => line.words().map(word => Text(word)))
    expect lines.map(words => "{words[0]} {words[2]}") == ["file a%20b", "folder d", "file d/x"]
    expect Set.of(lines.filter_map(words => words[1].to_u64())).size == 3
  })
}

test "a tree that can't be read in full gets no survey" with scenarios {
  with_tree(() => {
    expect run_command("survey gone")
      == CommandResult { exit_code: 2, stderr: "walkcheck: \"gone\": no such file or folder\n" }

    main_host().edit_disk(disk => disk.denied = ["tree/d"])
    expect run_command("survey tree") == CommandResult {
      exit_code: 2,
      stderr: "walkcheck: can't survey tree: \"d\": access is denied\n",
    }
  })
}
