// The commands. This module opens the files and prints, and the others decide.
import cli
import io
import ./disk
import ./paths { Paths }
import ./survey

// The checker never changes what it's checking, or any other file.
claim never uses files except [files.read]

// Decides whether a directory walker's report is a legitimate view of a tree that was changing.
type Command =
  | survey(tree: cli.File)  // list all that's in a tree that isn't changing

Command is cli.Cli

const exit_ok: u8 = 0
const exit_error: u8 = 2

fn print_survey(tree: Path) -> u8 {
  var paths = Paths.new()
  found = disk.take_survey(edit paths, tree)
  io.with_stdout(
    print => for path, entry in found { print("{survey.line_for(paths, path, entry)}\n") }
  )

  exit_ok
}

fn run(command: Command) -> u8 {
  match command {
    :survey(tree) => print_survey(tree.path())
  }
}

fn main() -> u8 {
  command = cli.read<Command>("walkcheck") catch e { return cli.report(e) }
  run(command) catch e { io.report(exit_error, "walkcheck: {e}") }
}
