import ./changes
import ./paths { Paths }
import ./survey
import ./tree { Effect, Tree }

test "no two entries have the same hash, in either half of the fingerprint" {
  var inodes: List<survey.Inode> = [:listed(1), :known(0), :known(u64.max_value())]
  for bit in 0..64 { inodes.push(:known(u64(1) << bit)) }
  var places = List.filled_by(32, bit => PathId(1 << bit)) + [PathId(3), PathId(65)]
  var hashes = Set<u64>()
  for path in places {
    for kind in survey.Kind.all {
      for inode in inodes {
        entry = Entry { kind, inode }
        hashes.extend([hash(1, path, entry), hash(2, path, entry)])
      }
    }
  }

  expect hashes.size == 2 * places.size * survey.Kind.all.size * inodes.size
}

// Has a tree's effects hashed under fixed seeds.
fn fingerprint_after(first: Str, written: Str) -> Fingerprint {
  var paths = Paths.new()
  for name in ["a", "b", "c", "d"] { _ = paths.add(name) }
  before = survey.parse(edit paths, first)
  var tree = Tree.new(paths, before), digest = Digest { seeds: (1, 2) }
  for path, entry in before { digest.note(path, entry, true) }
  for change in changes.parse(edit paths, written) {
    var effects = List<Effect>()
    tree.apply(edit paths, change.action, edit effects)
    if change.action is :link(from, _) { digest.expect_link(from, effects[0].entry) }
    for effect in effects { digest.note(effect.path, effect.entry, effect.arrives) }
  }

  digest.fingerprint
}

test "a fingerprint depends on what the tree holds, and not on how it came to" {
  moved = fingerprint_after("file 1 a\nfile 2 b", "0 0 rename a c\n0 0 delete b")
  expect moved == fingerprint_after("file 1 c", "")
  other = fingerprint_after(each("file 1 a", "file 65 c", "link 1 c", "file - c", ""), "")
  expect moved.0 != other.0 and moved.1 != other.1 and moved.0 != moved.1
}

test "a fingerprint doesn't depend on which of the files with unknown inodes is where" {
  expect fingerprint_after("file - a\nfile - b", "0 0 exchange a b")
    == fingerprint_after("file - b", "0 0 create file a")
}

test "a fingerprint says which names are one file, however they came to be" {
  two = "file - a\nfile - b"
  pairs = fingerprint_after(two, "0 0 link a c\n0 0 link b d")
  expect pairs == fingerprint_after("file - c\nfile - d", "0 0 link d b\n0 0 link c a")
  other = fingerprint_after(
    two,
    each(
      "0 0 link a d\n0 0 link b c",
      "0 0 link a c\n0 0 link a d",
      "0 0 link a c\n0 0 create file d",
      "0 0 create file c\n0 0 create file d",
    ),
  )
  expect pairs.0 != other.0 and pairs.1 != other.1
  expect fingerprint_after(two, "0 0 link a c\n0 0 delete c") == fingerprint_after(two, "")
}
