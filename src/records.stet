// The folder in which a trial saves what it saw. The files are written as the trial goes, since a
// walker that never ends may give any number of lines.
import file_details
import io
import unix
import ./paths { Paths }
import ./survey { Survey }

const buffer_size = 64 << 10

// The one clock for all of a trial's times, in nanoseconds. It never goes back.
pub fn now() -> Int { Process.read_clock(:since_boot) }

// It holds the folder open, so a walker that moves it can't send the records somewhere else.
pub type Records { folder: io.Folder }

// Fails if anything has that name, even a symbolic link.
pub fn Records.create(out: Path) -> Records {
  file_details.make_folder(out, 0o777, durable: false)
  Records { folder: io.Folder.open_to_edit(out) }
}

pub fn Records.new_file(self, name: Str) -> RecordFile {
  RecordFile { file: @folder.create_new(name, replacing: none) }
}

pub fn Records.save_survey(self, name: Str, paths: Paths, found: Survey) {
  var file = @new_file(name)
  for path, entry in found { file.add_line(survey.line_for(paths, path, entry)) }
  file.flush()
}

// Removes the folder of a trial that never began.
pub fn Records.discard(self, out: Path) {
  for name in @folder.list_names() { @folder.remove(name, durable: false) }
  io.remove(out, durable: false)
}

pub type RecordFile { file: io.File, unwritten: Text = "" }

pub fn RecordFile.add_line(edit self, line: Str) {
  @unwritten.add(line)
  @unwritten.push('\n')
  if @unwritten.size >= buffer_size { @flush() }
}

pub fn RecordFile.flush(edit self) {
  @file.add(@unwritten)
  @unwritten.clear()
}
