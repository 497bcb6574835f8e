// Gives each path a number, so that the rest of the program never compares or stores their text.

pub type PathId = index of Paths.nodes
pub type NameId = index of Paths.spellings
pub type Names = List<NameId>  // those of a path, from the top down
type Node { parent: PathId, name: NameId }

// Every path that has been mentioned, whether or not it exists. A folder gets its number before
// anything in it does.
pub type Paths {
  nodes: List<Node>,
  ids: Map<Node, PathId>,
  spellings: List<Text>,  // These are percent-encoded, ready to print.
  name_ids: Map<List<u8>, NameId>,
}
  claim @nodes.size > 0 and @nodes[top].parent == top
  // Each name in each folder has just one number.
  claim every path: PathId {
    if @is_entry(path) {
      @nodes[path].parent < path and @ids.get(@nodes[path]) == some(path)
    }
  }
  claim every node, path in @ids { @is_entry(path) and @nodes[path] == node }

// Whether the path has a number, and isn't the top.
pub spec fn Paths.is_entry(self, path: PathId) -> Bool { 0 < Int(path) < @nodes.size }

pub spec fn Paths.folder_of(self, path: PathId) -> PathId {
  if @is_entry(path) { @nodes[path].parent } else { top }
}

pub spec fn Paths.is_same_name(self, one: PathId, other: PathId) -> Bool {
  @is_entry(one) and @is_entry(other) and @nodes[one].name == @nodes[other].name
}

// Whether each number that `earlier` gave out still means the same path.
pub spec fn Paths.extends(self, earlier: Paths) -> Bool {
  earlier.nodes.size <= @nodes.size and every path: PathId {
    if earlier.is_entry(path) { @nodes[path] == earlier.nodes[path] }
  }
}

// Whether the path is the folder, or is anywhere below it.
pub spec fn Paths.is_within(self, path: PathId, folder: PathId) -> Bool {
  decreases Int(path)

  path == folder or (@is_entry(path) and @is_within(@folder_of(path), folder))
}

// Whether the same names lead from `from` down to `source` as from `to` down to `path`.
pub spec fn Paths.is_moved(self, source: PathId, from: PathId, path: PathId, to: PathId) -> Bool {
  decreases Int(source)

  if source == from or path == to { return source == from and path == to }
  @is_same_name(source, path) and @is_moved(@folder_of(source), from, @folder_of(path), to)
}

pub spec fn Paths.is_numbered(self, path: PathId) -> Bool { Int(path) < @nodes.size }

pub spec fn Paths.names_of(self, path: PathId) -> [NameId] {
  decreases Int(path)

  if @is_entry(path) { @names_of(@folder_of(path)) + [@nodes[path].name] } else { [] }
}

pub spec fn Paths.path_of(self, names: [NameId]) -> PathId? {
  decreases names.size
  claim if result is some(path) { @is_numbered(path) and @names_of(path) == names }

  name = names.last() else return top
  @ids.get(Node { parent: try @path_of(names[..names.size - 1]), name })
}

// The folder that is walked.
pub const top = PathId(0)

pub table BadPath | message: Str {
  bad_escape      | "a % in a path must be followed by two hex digits"
  absolute        | "a path must be relative to the top of the tree"
  leaves_tree     | "a path can't contain .."
  has_nul         | "a path can't contain a NUL byte"
}

const printed_as_is = ascii_set_where(byte => byte is '!'..='~' and byte != '%')

pub fn encode(bytes: [u8]) -> Text { bytes.percent_encode(printed_as_is) }

pub fn Paths.new() -> Paths {
  Paths {
    nodes: [Node { parent: top, name: NameId(0) }],
    ids: Map(),
    spellings: ["."],
    name_ids: Map(),
  }
}

pub fn Paths.count(self) -> Size { @nodes.size }

// The top is its own parent.
pub fn Paths.parent(self, path: PathId) -> PathId { @nodes[path].parent }

// Reads a percent-encoded path. Spellings such as `./a//b/` and `a/b` get the same number.
pub fn Paths.parse(edit self, field: [u8]) -> PathId {
  bytes = field.percent_decode() else fail BadPath.bad_escape
  if bytes.starts_with("/") { fail BadPath.absolute }
  if bytes.has(0) { fail BadPath.has_nul }
  if bytes.split('/').any(name => name == "..".bytes) { fail BadPath.leaves_tree }
  @add(bytes)
}

// Numbers a relative path that's spelled as the kernel spells it.
pub fn Paths.add(edit self, bytes: [u8]) -> PathId {
  var path = top
  for name in bytes.split('/') {
    if name.is_empty() or name == ".".bytes { continue }
    name_id = @add_name(name)
    path = @add_node(Node { parent: path, name: name_id })
  }

  path
}

// Returns the number that `add` has already given to a path, if it has.
pub fn Paths.find(self, bytes: [u8]) -> PathId? {
  if bytes.starts_with("/") { return none }
  var path = top
  for name in bytes.split('/') {
    if name.is_empty() or name == ".".bytes { continue }
    path = try @ids.get(Node { parent: path, name: try @name_ids.get(name) })
  }

  path
}

pub fn Paths.names(self, path: PathId) -> Names {
  claim @is_numbered(path) and result == @names_of(path)

  var names: Names = [], at = path
  while at != top {
    invariant @names_of(path) == @names_of(at) + names.reversed()

    names.push(@nodes[at].name)
    at = @parent(at)
  }

  names.reverse()
  names
}

// Numbers the path that these names lead to from the folder.
pub fn Paths.add_names(edit self, folder: PathId, names: [NameId]) -> PathId {
  var path = folder
  for name in names { path = @add_node(Node { parent: path, name }) }
  path
}

pub fn Paths.find_names(self, names: [NameId]) -> PathId? {
  claim result == @path_of(names)

  var path = top
  for at, name in names {
    invariant @path_of(names[..at]) == some(path)

    path = try @ids.get(Node { parent: path, name })
  }

  path
}

// Returns the path that has this one's last name, in another folder.
pub fn Paths.moved_to(edit self, path: PathId, folder: PathId) -> PathId {
  claim @extends(old self) and @is_entry(result) and @folder_of(result) == folder
  claim path == top or @is_same_name(path, result)

  @add_node(Node { parent: folder, name: @nodes[path].name })
}

// Returns where the path would be if `from` were renamed `to`, or none if it wouldn't move.
pub fn Paths.rebased(edit self, path: PathId, from: PathId, to: PathId) -> PathId? {
  lineage = @lineage(path)
  var moved = to
  for each in reverse lineage[..try lineage.find(from)] { moved = @moved_to(each, moved) }
  moved
}

fn Paths.add_name(edit self, name: [u8]) -> NameId {
  if @name_ids.get(name) is some(known) { return known }
  id = NameId(@spellings.size)
  @spellings.push(encode(name))
  @name_ids[copy name] = id
  id
}

fn Paths.add_node(edit self, node: Node) -> PathId {
  require Int(node.parent) < @nodes.size

  if @ids.get(node) is some(known) { return known }
  id = PathId(@nodes.size)
  @nodes.push(node)
  @ids[node] = id
  id
}

// Returns the path and each folder above it, nearest first, without the top.
pub fn Paths.lineage(self, path: PathId) -> List<PathId> {
  var lineage = List<PathId>()
  @add_lineage(path, edit lineage)
  lineage
}

pub fn Paths.add_lineage(self, path: PathId, edit found: List<PathId>) {
  var at = path
  while at != top {
    found.push(at)
    at = @parent(at)
  }
}

// Whether the path is somewhere inside the folder. A folder isn't below itself.
pub fn Paths.is_below(self, path: PathId, folder: PathId) -> Bool {
  claim result == (path != folder and @is_within(path, folder))

  var at = path
  while at > folder { at = @parent(at) }

  proof comes_after(self, at, folder)
  at == folder and path != folder
}

// Returns the percent-encoded path, which `parse` reads back.
pub fn Paths.text(self, path: PathId) -> Text {
  if path == top { return "." }
  @lineage(path).reversed().map(step => @spellings[@nodes[step].name][..]).join("/")
}

// Returns the path as the kernel spells it.
pub fn Paths.bytes(self, path: PathId) -> List<u8> {
  @text(path).bytes.percent_decode() else panic("the names were percent-encoded")
}

pub proof fn comes_after(paths: Paths, path: PathId, folder: PathId) {
  decreases Int(path)
  claim if paths.is_within(path, folder) { path >= folder }

  if paths.is_entry(path) { comes_after(paths, paths.folder_of(path), folder) }
}

// Numbering more paths changes nothing about the others.
pub proof fn stays_moved(
  earlier: Paths,
  later: Paths,
  source: PathId,
  from: PathId,
  path: PathId,
  to: PathId,
) {
  require later.extends(earlier), earlier.is_moved(source, from, path, to)
  decreases Int(source)
  claim later.is_moved(source, from, path, to)

  if source != from {
    stays_moved(earlier, later, earlier.folder_of(source), from, earlier.folder_of(path), to)
  }
}

pub proof fn moved_is_within(paths: Paths, source: PathId, from: PathId, path: PathId, to: PathId) {
  require paths.is_moved(source, from, path, to)
  decreases Int(source)
  claim paths.is_within(source, from) and paths.is_within(path, to)

  if source != from {
    moved_is_within(paths, paths.folder_of(source), from, paths.folder_of(path), to)
  }
}

// The folders above a path are all on one line.
pub proof fn are_nested(paths: Paths, path: PathId, one: PathId, other: PathId) {
  require paths.is_within(path, one), paths.is_within(path, other)
  decreases Int(path)
  claim paths.is_within(one, other) or paths.is_within(other, one)

  if path != one and path != other { are_nested(paths, paths.folder_of(path), one, other) }
}

// A rename takes no path to two places, and no two paths to one.
pub proof fn moves_one_to_one(
  paths: Paths,
  from: PathId,
  to: PathId,
  one: (PathId, PathId),
  other: (PathId, PathId),
) {
  require paths.is_moved(one.0, from, one.1, to), paths.is_moved(other.0, from, other.1, to)
  decreases Int(one.0)
  claim (one.0 == other.0) == (one.1 == other.1)

  if one.0 != from and other.0 != from {
    moves_one_to_one(
      paths,
      from,
      to,
      (paths.folder_of(one.0), paths.folder_of(one.1)),
      (paths.folder_of(other.0), paths.folder_of(other.1)),
    )
  }
}

pub proof fn names_lead_back(paths: Paths, path: PathId) {
  require paths.is_numbered(path)
  decreases Int(path)
  claim paths.path_of(paths.names_of(path)) == some(path)

  if path != top { names_lead_back(paths, paths.folder_of(path)) }
}

pub proof fn keeps_names(earlier: Paths, later: Paths, path: PathId) {
  require later.extends(earlier), earlier.is_numbered(path)
  decreases Int(path)
  claim later.names_of(path) == earlier.names_of(path)

  if path != top { keeps_names(earlier, later, earlier.folder_of(path)) }
}

// Names lead where they did, or else to a path that has been numbered since.
pub proof fn keeps_path(earlier: Paths, later: Paths, names: [NameId]) {
  require later.extends(earlier)
  claim if earlier.path_of(names) is some(path) {
    later.path_of(names) == some(path)
  } else {
    if later.path_of(names) is some(found) { not earlier.is_numbered(found) }
  }
}

pub proof fn within_by_names(paths: Paths, path: PathId, folder: PathId) {
  require paths.is_numbered(path), paths.is_numbered(folder)
  decreases Int(path)
  claim paths.is_within(path, folder) == paths.names_of(folder).is_prefix_of(paths.names_of(path))

  names_lead_back(paths, path)
  if path != top { within_by_names(paths, paths.folder_of(path), folder) }
}

pub proof fn moved_by_names(paths: Paths, source: PathId, from: PathId, path: PathId, to: PathId) {
  require paths.is_moved(source, from, path, to)
  decreases Int(source)
  claim paths.names_of(from).is_prefix_of(paths.names_of(source))
  claim paths.names_of(path)
    == paths.names_of(to) + paths.names_of(source)[paths.names_of(from).size..]

  if source != from {
    moved_by_names(paths, paths.folder_of(source), from, paths.folder_of(path), to)
  }
}

pub proof fn stays_within(earlier: Paths, later: Paths, path: PathId, folder: PathId) {
  require later.extends(earlier), earlier.is_numbered(path)
  decreases Int(path)
  claim later.is_within(path, folder) == earlier.is_within(path, folder)

  if path != top {
    stays_within(earlier, later, earlier.folder_of(path), folder)
  }
}
