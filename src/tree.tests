import ./survey

const start = """
  folder 1 d
  folder 2 d/s
  file 3 d/s/x
  folder 4 empty
  file 5 f
  file 5 hard
  """

fn listing(paths: Paths, tree: Tree) -> Text {
  tree.differences(Map())
    .map(path => "{paths.text(path)}={tree.present(path).inode.number() else 0}")
    .sorted()
    .join(" ")
}

// Returns the tree after the action, or else the obstacle. It also checks that undoing works.
fn after(written: Str) -> Text {
  var paths = Paths.new()
  before = survey.parse(edit paths, start)
  var tree = Tree.new(paths, before), effects = List<Effect>()
  at_first = tree.digest.fingerprint
  action = changes.parse(edit paths, "0 0 {written}")[0].action
  if tree.obstacle(paths, action) is some(obstacle) {
    return "{paths.text(obstacle.path)} {obstacle.reason.message}"
  }

  tree.apply(edit paths, action, edit effects)
  listed = listing(paths, tree)
  tree.undo(paths, effects)
  expect tree.differences(before).is_empty()
  expect tree.digest.fingerprint == at_first
  listed
}

test after {
  "create link d/n"  => "d/n=0 d/s/x=3 d/s=2 d=1 empty=4 f=5 hard=5"
  "create file f"    => "f already exists"
  "create file n/x"  => "n doesn't exist"
  "create file f/x"  => "f isn't a folder"
  "delete empty"     => "d/s/x=3 d/s=2 d=1 f=5 hard=5"
  "delete d"         => "d isn't empty"
  "delete n"         => "n doesn't exist"
  "rename d e"       => "e/s/x=3 e/s=2 e=1 empty=4 f=5 hard=5"
  "rename d/s empty" => "d=1 empty/x=3 empty=2 f=5 hard=5"
  "rename d/s/x f"   => "d/s=2 d=1 empty=4 f=3 hard=5"
  "rename d d"       => "d/s/x=3 d/s=2 d=1 empty=4 f=5 hard=5"
  "rename f hard"    => "d/s/x=3 d/s=2 d=1 empty=4 f=5 hard=5"
  "rename n n"       => "n doesn't exist"
  "rename f n/f"     => "n doesn't exist"
  "rename d d/s/n"   => "d can't be moved into itself"
  "rename d/s d"     => "d isn't empty"
  "rename d f"       => "f isn't a folder"
  "rename f empty"   => "empty is a folder"
  "exchange d f"     => "d=5 empty=4 f/s/x=3 f/s=2 f=1 hard=5"
  "exchange d n"     => "n doesn't exist"
  "exchange d/s d"   => "d can't be moved into itself"
  "link f d/n"       => "d/n=5 d/s/x=3 d/s=2 d=1 empty=4 f=5 hard=5"
  "link n f"         => "n doesn't exist"
  "link d n"         => "d is a folder"
  "link f hard"      => "hard already exists"
  "link f n/x"       => "n doesn't exist"
  "link f f/x"       => "f isn't a folder"
}

fn differing(held: Str, found: Str) -> List<Text> {
  var paths = Paths.new()
  first = survey.parse(edit paths, held)
  tree = Tree.new(paths, first)
  second = survey.parse(edit paths, found)
  tree.differences(second).map(path => paths.text(path))
}

test differing {
  "file 1 a", "file 1 a" => []
  "file - a", "file 1 a" => []
  "file 1 a", "file - a" => []
  "file 1 a", "file 2 a" => ["a"]
  "file 1 a", "link 1 a" => ["a"]
  "file 1 a", "file 1 b" => ["a", "b"]
}
