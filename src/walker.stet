// Runs a real walker, and writes its report.
import exec
import net
import system
import tasks
import ./paths { PathId, Paths, encode }
import ./records { RecordFile, now }
import ./timeline { Period }

const chunk_size = 64 << 10

// The terminator is the byte that ends each path which the walker prints.
pub data Setup { program: Text, arguments: List<Text>, terminator: u8, timeout: Duration }

// A walker is `stopped` if the trial can't go on.
pub type Fate = exited(code: Int) | killed(signal: Int) | timed_out | stopped

// The walker, and all that it started, ran wholly within `walk`.
pub data Ending { fate: Fate, walk: Period, left_processes: Bool }

// The processes that a walker left running may still have been printing.
pub fn Ending.is_finished(self) -> Bool { @fate is :exited(_) and not @left_processes }

pub type WalkerError =
  | cannot_start(program: Text, cause: system.FsError)
  | not_a_program(Text)
  | lost_output

WalkerError is Shown {
  fn text(self) -> LogLine {
    match self {
      :cannot_start(program, cause) => "can't start {program}: {cause}"
      :not_a_program(program) => "can't start {program}: it isn't a program"
      :lost_output => "can't read the walker's output"
    }
  }
}

// Dropping it kills the walker, and all that it started.
pub type Walker {
  child: exec.Child,
  output: net.ConnId?,  // none once it has closed
  terminator: u8,
  begin: Int,
  deadline: MonotonicTime,
  report: RecordFile,
  unended: List<u8> = [],  // what it has printed since the last terminator
  awaited: Set<PathId>,    // the paths that may be waited for, and that it hasn't printed
  pub readonly ending: Ending? = none,
}

pub fn Walker.start(
  setup: Setup,
  tree: Path,
  take awaited: Set<PathId>,
  take report: RecordFile,
) -> Walker {
  command = exec.any_program(locate(setup.program), setup.arguments)
  options = exec.Start { folder: tree, output: :pipe, error: :inherit, group: :tree(0s) }
  begin = now()
  child = match exec.start(command, options) {
    :started(started) => started
    :not_runnable => fail WalkerError.not_a_program(setup.program)
    :failed(cause) => fail WalkerError.cannot_start(setup.program, cause)
  }

  output = Exec.stream(child, :output) else panic("the output is a pipe")
  deadline = Clock.monotonic() + setup.timeout
  report.add_line("begin {begin}")
  Walker { child, output, terminator: setup.terminator, begin, deadline, report, awaited }
}

// A relative name would be looked up from the tree, where the walker starts, and so would a
// relative folder of PATH. The user means both to be from the current folder.
fn locate(program: Str) -> Text {
  if program.has('/') { return absolute(program) }
  search_path = Env.get("PATH") else return program
  if search_path.split(':').all(folder => folder.starts_with("/")) { return program }
  for folder in search_path.split(':') {
    found = absolute(if folder.is_empty() { program } else { "{folder}/{program}" })
    exec.check_exists(exec.any_program(found)) catch _ { continue }
    return found
  }

  fail WalkerError.cannot_start(program, :missing)
}

fn absolute(program: Str) -> Text {
  if program.starts_with("/") { return program }
  match Disk.real_path(".") {
    :ok(current) => "{current}/{program}"
    :failed(cause) => fail WalkerError.cannot_start(program, cause)
  }
}

// Takes what the walker has printed, and sees whether it has ended or is out of time. It doesn't
// wait, and takes one chunk at most, so that a walker can't hold up the changes.
pub fn Walker.catch_up(edit self, paths: Paths) {
  if @ending is not none { return }
  _ = @read_chunk(paths)
  @see_if_over(paths)
}

// Waits until the walker has printed the path, which has to be among the awaited, or has ended.
pub fn Walker.wait_for(edit self, paths: Paths, path: PathId) {
  while @ending is none and @awaited.has(path) { @wait_for_news(paths) }
}

pub fn Walker.wait_for_end(edit self, paths: Paths) -> Ending {
  loop {
    if @ending is some(ending) { return ending }
    @wait_for_news(paths)
  }
}

pub fn Walker.stop(edit self, paths: Paths) {
  @catch_up(paths)
  if @ending is none { @kill(paths, :stopped) }
}

// The output closes when the walker ends, if not before, since all that it started is killed then.
fn Walker.wait_for_news(edit self, paths: Paths) {
  time_left = @deadline - Clock.monotonic()
  if @output is some(output) {
    var chunk = List<u8>()
    match tasks.limit_waits(time_left, () => Net.read(output, edit chunk, chunk_size)) {
      :ok(_) => @take_in(paths, chunk)
      :closed => @output = none
      :timed_out | :canceled => {}
      :malformed => fail WalkerError.lost_output
    }
  } else {
    _ = tasks.limit_waits(time_left, () => Exec.wait_without_reaping(@child))
  }

  @see_if_over(paths)
}

fn Walker.see_if_over(edit self, paths: Paths) {
  if Exec.has_ended(@child) {
    left_processes = Exec.killed_leftovers(@child)
    fate: Fate = match exec.wait_for_end(@child) {
      :exited(code) => :exited(code)
      :killed(signal) => :killed(signal)
      :gone | :timed_out => panic("the walker has ended, and is only waited for once")
    }

    @close_report(paths, fate, left_processes)
  } else if Clock.monotonic() >= @deadline {
    @kill(paths, :timed_out)
  }
}

fn Walker.kill(edit self, paths: Paths, fate: Fate) {
  if exec.stop(@child, :kill, 0s) is :timed_out { _ = exec.wait_for_end(@child) }
  @close_report(paths, fate, left_processes: false)
}

// Only a walker that finished gets an `end` line, so `check` won't judge any other.
fn Walker.close_report(edit self, paths: Paths, fate: Fate, left_processes: Bool) {
  while @read_chunk(paths) {}
  @end_path(paths, now())
  end = now()
  ending = Ending { fate, walk: Period { begin: @begin, end }, left_processes }
  if ending.is_finished() { @report.add_line("end {end}") }
  @report.flush()
  @ending = ending

  // On a coarse clock, a later change could get the same time, and count as during the walk.
  while now() == end and tasks.sleep(1ms) is :woke {}
}

// Returns false if there was nothing to read.
fn Walker.read_chunk(edit self, paths: Paths) -> Bool {
  output = @output else return false
  var chunk = List<u8>()
  chunk.reserve(chunk_size)
  match Net.read_some(output, edit chunk, chunk_size) {
    :ok(_) => @take_in(paths, chunk)
    :closed => @output = none
    :broken => fail WalkerError.lost_output
  }

  not chunk.is_empty()
}

fn Walker.take_in(edit self, paths: Paths, chunk: [u8]) {
  time = now()
  for index, piece in chunk.split(@terminator) {
    if index > 0 { @end_path(paths, time) }
    @unended.extend(piece)
  }
}

// The path is saved as it was spelled, and it's left to `check` to refuse a bad one.
fn Walker.end_path(edit self, paths: Paths, time: Int) {
  if @unended.is_empty() { return }
  @report.add_line("{time} {encode(@unended)}")
  if not @awaited.is_empty() and paths.find(@unended) is some(path) { @awaited.swap_remove(path) }
  @unended.clear()
}
