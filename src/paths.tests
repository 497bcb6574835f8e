fn respelled(field: Str) -> Text {
  var paths = Paths.new()
  path = paths.parse(field)
  paths.text(path)
}

test respelled {
  "a/b"            => "a/b"
  "./a//b/"        => "a/b"
  "."              => "."
  "%61%2fb"        => "a/b"
  "café"           => "caf%C3%A9"
  "a%20b%0a%25%ff" => "a%20b%0A%25%FF"
  "..."            => "..."
}

test "a path that can't be in a tree is refused, however it's spelled" {
  expect respelled(each("/a", "%2Fa")) fails :absolute
  expect respelled(each("..", "a/../b", "%2e%2e")) fails :leaves_tree
  expect respelled("a%00") fails :has_nul
  expect respelled(each("100%", "%zz")) fails :bad_escape
}

test "any name is printed as one word, which reads back as the same path" (name: List<u8>) {
  if name.has(0) or name.has('/') or name == "..".bytes { return }
  var paths = Paths.new()
  path = paths.add(name)
  text = paths.text(path)
  expect text.bytes.words().count() == 1
  expect paths.parse(text) == path
}

test "any name goes back to the kernel as it came" (name: List<u8>) {
  if name.has('/') { return }
  var paths = Paths.new()
  path = paths.add(concat(["d/x", name]))
  expect paths.bytes(path) == concat(["d/x", name])
}

test "a path is found however it's spelled, but only if it has a number" {
  var paths = Paths.new()
  path = paths.parse("a/100%25")
  expect paths.find(each("a/100%", "./a//100%/")) == path
  expect paths.find("./") == top
  expect paths.find(each("/a/100%", "a/100%25", "100%", "a/../a/100%")) is none
}
