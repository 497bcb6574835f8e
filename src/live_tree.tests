import system { FakeDisk }
import ./disk
import ./trial_plan

fn new_disk() -> FakeDisk {
  var fake = FakeDisk.new()
  for name in ["tree/a", "tree/d/x", "outside/x"] { fake.files[name] = [] }
  fake
}

with Fs, Disk, FileInfo, FileControl = new_disk()

fn carry_out(plan: Str) {
  var paths = Paths.new()
  tree = io.Folder.open_to_edit("tree")
  for instruction in trial_plan.parse(edit paths, plan) {
    if instruction is :make(_, action) { make(tree, paths, action) }
  }
}

fn listing(folder: Path) -> Text {
  var paths = Paths.new()
  found = disk.take_survey(edit paths, folder)
  found.map((path, entry) => "{entry.kind.name} {paths.text(path)}").sorted().join(", ")
}

test "each change is made" {
  (plan, expected) = each(
    ("create file d/%FF%0A", "file a, file d/%FF%0A, file d/x, folder d"),
    ("create folder d/%FF", "file a, file d/x, folder d, folder d/%FF"),
    ("delete d/x\ndelete d", "file a"),
    ("rename a d/x\nrename d e", "file e/x, folder e"),
    ("exchange a d", "file a/x, file d, folder a"),
    ("link a d/y", "file a, file d/x, file d/y, folder d"),
  )

  carry_out(plan)
  expect listing("tree") == expected
}

test "a change that's already been made, or that would take two calls, fails" {
  before = listing("tree")
  plan = each(
    "create file a",
    "create folder d",
    "create file new/x",
    "create folder new/x",
    "delete gone",
    "delete gone/x",
    "delete d",
    "rename gone a",
    "exchange a gone",
    "link a d/x",
  )

  expect carry_out(plan) fails io.Error { .. }
  expect listing("tree") == before
}

test "no change goes through a symbolic link" {
  file_details.make_symlink("../outside", "tree/s")
  file_details.make_symlink("../outside/new", "tree/dangling")
  plan = each(
    "create file s/new",
    "create folder s/new",
    "create file dangling",
    "create folder dangling",
    "delete s/x",
    "rename s/x b",
    "rename a s/x",
    "exchange a s/x",
    "exchange s/x a",
    "link s/x b",
    "link a s/new",
  )

  expect carry_out(plan) fails io.Error { .. }
  expect listing("outside") == "file x"
}
