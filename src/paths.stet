// Gives each path a number, so that the rest of the program never compares or stores their text.

pub type PathId = index of Paths.nodes
type NameId = index of Paths.names
type Node { parent: PathId, name: NameId }

// Every path that has been mentioned, whether or not it exists. A folder gets its number before
// anything in it does.
pub type Paths {
  nodes: List<Node>,
  ids: Map<Node, PathId>,
  names: List<Text>,  // These are percent-encoded, ready to print.
  name_ids: Map<List<u8>, NameId>,
}

// The folder that is walked.
pub const top = PathId(0)

pub table BadPath | message: Str {
  bad_escape      | "a % in a path must be followed by two hex digits"
  absolute        | "a path must be relative to the top of the tree"
  leaves_tree     | "a path can't contain .."
  has_nul         | "a path can't contain a NUL byte"
}

const printed_as_is = ascii_set_where(byte => byte is '!'..='~' and byte != '%')

pub fn Paths.new() -> Paths {
  Paths {
    nodes: [Node { parent: top, name: NameId(0) }],
    ids: Map(),
    names: ["."],
    name_ids: Map(),
  }
}

pub fn Paths.count(self) -> Size { @nodes.size }

// The top is its own parent.
pub fn Paths.parent(self, path: PathId) -> PathId { @nodes[path].parent }

// Reads a percent-encoded path. Spellings such as `./a//b/` and `a/b` get the same number.
pub fn Paths.parse(edit self, field: [u8]) -> PathId {
  bytes = field.percent_decode() else fail BadPath.bad_escape
  if bytes.starts_with("/") { fail BadPath.absolute }
  if bytes.has(0) { fail BadPath.has_nul }
  if bytes.split('/').any(name => name == "..".bytes) { fail BadPath.leaves_tree }
  @add(bytes)
}

// Numbers a relative path that's spelled as the kernel spells it.
pub fn Paths.add(edit self, bytes: [u8]) -> PathId {
  var path = top
  for name in bytes.split('/') {
    if name.is_empty() or name == ".".bytes { continue }
    name_id = @add_name(name)
    path = @add_node(Node { parent: path, name: name_id })
  }

  path
}

// Returns the path that has this one's last name, in another folder.
pub fn Paths.moved_to(edit self, path: PathId, folder: PathId) -> PathId {
  @add_node(Node { parent: folder, name: @nodes[path].name })
}

// Returns where the path would be if `from` were renamed `to`, or none if it wouldn't move.
pub fn Paths.rebased(edit self, path: PathId, from: PathId, to: PathId) -> PathId? {
  lineage = @lineage(path)
  var moved = to
  for each in reverse lineage[..try lineage.find(from)] { moved = @moved_to(each, moved) }
  moved
}

fn Paths.add_name(edit self, name: [u8]) -> NameId {
  if @name_ids.get(name) is some(known) { return known }
  id = NameId(@names.size)
  @names.push(name.percent_encode(printed_as_is))
  @name_ids[copy name] = id
  id
}

fn Paths.add_node(edit self, node: Node) -> PathId {
  if @ids.get(node) is some(known) { return known }
  id = PathId(@nodes.size)
  @nodes.push(node)
  @ids[node] = id
  id
}

// Returns the path and each folder above it, nearest first, without the top.
pub fn Paths.lineage(self, path: PathId) -> List<PathId> {
  var lineage = List<PathId>(), at = path
  while at != top {
    lineage.push(at)
    at = @parent(at)
  }

  lineage
}

// Whether the path is somewhere inside the folder. A folder isn't below itself.
pub fn Paths.is_below(self, path: PathId, folder: PathId) -> Bool {
  var at = path
  while at > folder { at = @parent(at) }
  at == folder and path != folder
}

// Returns the percent-encoded path, which `parse` reads back.
pub fn Paths.text(self, path: PathId) -> Text {
  if path == top { return "." }
  @lineage(path).reversed().map(step => @names[@nodes[step].name][..]).join("/")
}
