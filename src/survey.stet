// A survey lists all that's in a tree at one moment.
import ./lines { BadInput, BadRecord }
import ./paths { PathId, Paths, top }

pub type Kind = file | folder | link | pipe | socket | device

// The inode number shows whether a file was replaced by another. It's none if it isn't known.
pub data Entry { kind: Kind, inode: u64? = none }

// The top of the tree isn't listed.
pub type Survey = Map<PathId, Entry>

pub fn line_for(paths: Paths, path: PathId, entry: Entry) -> Text {
  inode = if entry.inode is some(number) { "{number}" } else { "-" }
  "{entry.kind.name} {inode} {paths.text(path)}"
}

pub fn parse_kind(field: [u8]) -> Kind {
  Kind.from_name(field.utf8_lossy())
    else fail BadRecord { problem: "a kind is file, folder, link, pipe, socket or device" }
}

// Reads the path of an entry, which the top of the tree isn't.
pub fn parse_entry_path(edit paths: Paths, field: [u8]) -> PathId {
  path = paths.parse(field)
  if path == top {
    fail BadRecord { problem: "the path has to be below the top of the tree" }
  }

  path
}

fn parse_inode(field: [u8]) -> u64? {
  if field == "-".bytes { return none }
  some(field.to_u64() else fail BadRecord { problem: "an inode is a number, or - if it's unknown" })
}

// Reads lines of `KIND INODE PATH`, in any order.
pub fn parse(edit paths: Paths, input: [u8]) -> Survey {
  var survey = Map<PathId, Entry>()
  lines.each_record(input, (_, fields) => {
    [kind, inode, name] = fields else fail BadRecord { problem: "expected KIND INODE PATH" }
    entry = Entry { kind: parse_kind(kind), inode: parse_inode(inode) }
    path = parse_entry_path(edit paths, name)
    if survey.has(path) {
      fail BadRecord { problem: "{paths.text(path)} is listed twice" }
    }

    survey[path] = entry
  })

  for path, _ in survey {
    parent = paths.parent(path)
    if parent != top and survey.get(parent)?.kind != some(:folder) {
      problem = "{paths.text(path)} is listed, but {paths.text(parent)} isn't listed as a folder"
      fail BadInput { line: none, problem }
    }
  }

  survey
}
