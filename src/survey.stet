// A survey lists all that's in a tree at one moment.
import ./lines { BadInput, BadRecord }
import ./paths { PathId, Paths, top }

pub type Kind = file | folder | link | pipe | socket | device

// Which file an entry is. One whose number isn't known gets a tag, which means nothing but that it
// isn't any other file.
pub type Inode =
  | known(u64)
  | listed(tag: Int)   // in a survey, with `-`
  | created(tag: Int)  // by a log or a plan
  | irrelevant         // where it makes no difference which file it is

pub fn Inode.number(self) -> u64? {
  if self is :known(number) { number } else { none }
}

// Equal entries that aren't folders are names of one file.
pub data Entry { kind: Kind, inode: Inode }

// A path, and the inode that a survey gives it.
pub data Name { path: PathId, inode: u64 }

// The top of the tree isn't listed.
pub type Survey = Map<PathId, Entry>

pub fn line_for(paths: Paths, path: PathId, entry: Entry) -> Text {
  inode = if entry.inode is :known(number) { "{number}" } else { "-" }
  "{entry.kind.name} {inode} {paths.text(path)}"
}

pub fn parse_kind(field: [u8]) -> Kind {
  Kind.from_name(field.utf8_lossy())
    else fail BadRecord { problem: "a kind is file, folder, link, pipe, socket or device" }
}

// Reads the path of an entry, which the top of the tree isn't.
pub fn parse_entry_path(edit paths: Paths, field: [u8]) -> PathId {
  path = paths.parse(field)
  if path == top {
    fail BadRecord { problem: "the path has to be below the top of the tree" }
  }

  path
}

fn parse_inode(line: Int, field: [u8]) -> Inode {
  if field == "-".bytes { return :listed(line) }
  :known(field.to_u64()
    else fail BadRecord { problem: "an inode is a number, or - if it's unknown" })
}

// Reads lines of `KIND INODE PATH`, in any order.
pub fn parse(edit paths: Paths, input: [u8]) -> Survey {
  var survey = Map<PathId, Entry>()
  lines.each_record(input, (line, fields) => {
    [kind, inode, name] = fields else fail BadRecord { problem: "expected KIND INODE PATH" }
    entry = Entry { kind: parse_kind(kind), inode: parse_inode(line, inode) }
    path = parse_entry_path(edit paths, name)
    if survey.has(path) {
      fail BadRecord { problem: "{paths.text(path)} is listed twice" }
    }

    survey[path] = entry
  })

  for path, _ in survey {
    parent = paths.parent(path)
    if parent != top and survey.get(parent)?.kind != some(:folder) {
      problem = "{paths.text(path)} is listed, but {paths.text(parent)} isn't listed as a folder"
      fail BadInput { line: none, problem }
    }
  }

  survey
}
