import ./survey

const start = """
  folder 1 d
  folder 2 d/s
  file 3 d/s/x
  folder 4 empty
  file 5 f
  file 5 hard
  """

fn listing(paths: Paths, tree: Tree) -> Text {
  tree.differences(Map())
    .map(path => "{paths.text(path)}={tree.present(path).inode.number() else 0}")
    .sorted()
    .join(" ")
}

// Returns the tree after the action, or else the obstacle. It also checks that undoing works.
fn after(written: Str) -> Text {
  var paths = Paths.new()
  before = survey.parse(edit paths, start)
  var tree = Tree.new(paths, before), effects = List<Effect>()
  at_first = tree.fingerprint
  action = changes.parse(edit paths, "0 0 {written}")[0].action
  if tree.obstacle(paths, action) is some(obstacle) {
    return "{paths.text(obstacle.path)} {obstacle.reason.message}"
  }

  tree.apply(edit paths, action, edit effects)
  listed = listing(paths, tree)
  tree.undo(paths, effects)
  expect tree.differences(before).is_empty()
  expect tree.fingerprint == at_first
  listed
}

test after {
  "create link d/n"  => "d/n=0 d/s/x=3 d/s=2 d=1 empty=4 f=5 hard=5"
  "create file f"    => "f already exists"
  "create file n/x"  => "n doesn't exist"
  "create file f/x"  => "f isn't a folder"
  "delete empty"     => "d/s/x=3 d/s=2 d=1 f=5 hard=5"
  "delete d"         => "d isn't empty"
  "delete n"         => "n doesn't exist"
  "rename d e"       => "e/s/x=3 e/s=2 e=1 empty=4 f=5 hard=5"
  "rename d/s empty" => "d=1 empty/x=3 empty=2 f=5 hard=5"
  "rename d/s/x f"   => "d/s=2 d=1 empty=4 f=3 hard=5"
  "rename d d"       => "d/s/x=3 d/s=2 d=1 empty=4 f=5 hard=5"
  "rename f hard"    => "d/s/x=3 d/s=2 d=1 empty=4 f=5 hard=5"
  "rename n n"       => "n doesn't exist"
  "rename f n/f"     => "n doesn't exist"
  "rename d d/s/n"   => "d can't be moved into itself"
  "rename d/s d"     => "d isn't empty"
  "rename d f"       => "f isn't a folder"
  "rename f empty"   => "empty is a folder"
  "exchange d f"     => "d=5 empty=4 f/s/x=3 f/s=2 f=1 hard=5"
  "exchange d n"     => "n doesn't exist"
  "exchange d/s d"   => "d can't be moved into itself"
}

fn differing(held: Str, found: Str) -> List<Text> {
  var paths = Paths.new()
  first = survey.parse(edit paths, held)
  tree = Tree.new(paths, first)
  second = survey.parse(edit paths, found)
  tree.differences(second).map(path => paths.text(path))
}

test differing {
  "file 1 a", "file 1 a" => []
  "file - a", "file 1 a" => []
  "file 1 a", "file - a" => []
  "file 1 a", "file 2 a" => ["a"]
  "file 1 a", "link 1 a" => ["a"]
  "file 1 a", "file 1 b" => ["a", "b"]
}

test "no two entries have the same hash, in either half of the fingerprint" {
  var inodes: List<survey.Inode> = [:listed(1), :known(0), :known(u64.max_value())]
  for bit in 0..64 { inodes.push(:known(u64(1) << bit)) }
  var places = List.filled_by(32, bit => PathId(1 << bit)) + [PathId(3), PathId(65)]
  var hashes = Set<u64>()
  for path in places {
    for kind in survey.Kind.all {
      for inode in inodes {
        effect = Effect { path, entry: Entry { kind, inode }, arrives: true }
        hashes.extend([hash(1, effect), hash(2, effect)])
      }
    }
  }

  expect hashes.size == 2 * places.size * survey.Kind.all.size * inodes.size
}

fn fingerprint_after(first: Str, written: Str) -> Fingerprint {
  var paths = Paths.new()
  for name in ["a", "b", "c"] { _ = paths.add(name) }
  before = survey.parse(edit paths, first)
  var tree = Tree { ..Tree.new(paths, Map()), seeds: (1, 2) }, effects = List<Effect>()
  for path, entry in before { tree.make(paths, Effect { path, entry, arrives: true }) }
  for change in changes.parse(edit paths, written) {
    tree.apply(edit paths, change.action, edit effects)
  }

  tree.fingerprint
}

test "a fingerprint depends on what the tree holds, and not on how it came to" {
  moved = fingerprint_after("file 1 a\nfile 2 b", "0 0 rename a c\n0 0 delete b")
  expect moved == fingerprint_after("file 1 c", "")
  other = fingerprint_after(each("file 1 a", "file 65 c", "link 1 c", "file - c", ""), "")
  expect moved.0 != other.0 and moved.1 != other.1 and moved.0 != moved.1
}

test "a fingerprint doesn't depend on which of the files with unknown inodes is where" {
  expect fingerprint_after("file - a\nfile - b", "0 0 exchange a b")
    == fingerprint_after("file - b", "0 0 create file a")
}
