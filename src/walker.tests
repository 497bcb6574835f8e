import exec { FakeExec, FakeStreams, Script, ScriptStep, Scripts }
import io
import sim
import system { FakeDisk }
import unix { FakeProcess }
import ./records { Records }

with Fs, Disk, FileInfo, FileControl = FakeDisk.new(), Process = FakeProcess.new()
with Exec, Scripts = FakeExec.new(), Net = FakeStreams.new()

fn started(steps: [ScriptStep], terminator: u8 = '\n', awaited: [PathId] = []) -> Walker {
  sim.set_max_delay(0ms)
  Exec.register("/bin/walk", Script { steps })
  setup = Setup { program: "/bin/walk", arguments: [], terminator, timeout: 60s }
  Walker.start(setup, "tree", Set.of(awaited), Records.create("out").new_file("report"))
}

// Returns the saved report, with its times in whole seconds since the walk began.
fn saved(ending: Ending) -> List<Text> {
  io.read_text("out/report").lines().map(line => {
    line.words()
      .map(word => {
        if word.to_int() is some(time) {
          "{(time - ending.walk.begin) / 1_000_000_000}"
        } else {
          Text(word)
        }
      })
      .join(" ")
  })
}

test "each path is timed when its ending comes, and only that byte isn't part of it" {
  var walker = started([:stdout("./a b\r\n\n#100%"), :sleep(2s), :stdout("41\nlast"), :sleep(3s)])
  ending = walker.wait_for_end(Paths.new())
  expect ending.fate == :exited(0)
  expect saved(ending) == ["begin 0", "0 ./a%20b%0D", "2 #100%2541", "5 last", "end 5"]
}

test "paths may end in a zero byte" {
  var walker = started([:stdout("x\ny\0\0end\0")], terminator: 0)
  expect saved(walker.wait_for_end(Paths.new())) == ["begin 0", "0 x%0Ay", "0 end", "end 0"]
}

test "a wait lasts until the whole path is printed, or the walker ends" {
  var paths = Paths.new()
  (early, late, missing) = (paths.parse("a"), paths.parse("d/x"), paths.parse("z"))
  var walker = started(
    [
      :stdout("a\n/d/x\nd/x"),
      :sleep(1s),
      :stdout("y\n"),
      :sleep(1s),
      :stdout("./d//x\n"),
      :sleep(1s),
    ],
    awaited: [early, late, missing],
  )

  began = Clock.monotonic()
  for (path, seconds) in [(late, 2), (early, 2), (late, 2), (missing, 3)] {
    walker.wait_for(paths, path)
    expect (Clock.monotonic() - began).seconds() == seconds
    expect (walker.ending is none) == (path != missing)
  }
}

test "a walker that runs out of time is killed, and its report has no end" {
  var walker = started([:stdout("a\n"), :sleep(1h)])
  ending = walker.wait_for_end(Paths.new())
  expect ending.fate == :timed_out
  expect (ending.walk.end - ending.walk.begin) / 1_000_000_000 == 60
  expect Exec.signals.has(:kill)
  expect saved(ending) == ["begin 0", "0 a"]
}

test "a walker is only stopped if it's still running" {
  (time, fate, last) = each((1s, Fate.exited(0), "end 2"), (1h, Fate.stopped, "2 a"))
  var walker = started([:stdout("a\n"), :sleep(time)])
  _ = tasks.sleep(2s)
  walker.stop(Paths.new())
  ending = walker.wait_for_end(Paths.new())
  expect (ending.fate, saved(ending).last()) == (fate, some(last))
}
