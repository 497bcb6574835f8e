// A survey lists all that's in a tree at one moment.
import ./paths { PathId, Paths }

pub type Kind = file | folder | link | pipe | socket | device

// The inode number shows whether a file was replaced by another. It's none if it isn't known.
pub data Entry { kind: Kind, inode: u64? = none }

// The top of the tree isn't listed.
pub type Survey = Map<PathId, Entry>

pub fn line_for(paths: Paths, path: PathId, entry: Entry) -> Text {
  inode = if entry.inode is some(number) { "{number}" } else { "-" }
  "{entry.kind.name} {inode} {paths.text(path)}"
}
