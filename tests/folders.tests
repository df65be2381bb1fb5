import volume { Entry, Volume }
import ./helpers { empty }

test "a folder lists what's in it by name, and goes only when it's empty" {
  var v = empty()
  for path in ["/minutes", "/minutes/2027", "/minutes/2026", "/permits"] { v.make_folder(path) }
  expect v.list("/minutes").map(entry => entry.name) == ["2026", "2027"]
  expect v.make_folder("/minutes") fails :exists
  expect v.make_folder("/budget/2027") fails :missing
  expect v.remove("/minutes") fails :not_empty
  for path in ["/minutes/2027", "/minutes/2026", "/minutes"] { v.remove(path) }
  expect v.list("/") == [Entry { name: "permits", kind: :folder }]
  expect v.remove("/minutes") fails :missing
  expect v.remove("/") fails :is_root
}

test "a path has only one spelling" {
  var v = empty()
  v.make_folder("/a")
  path = each("", "a", "//a", "/a/", "/a/.", "/a/../b", "/a\u{0}", "/{"n".repeat(256)}")
  expect v.make_folder(path) fails :bad_path
}

test "a full volume refuses a name, keeps the others, and can be emptied" {
  var v = empty(16), made = List<Text>()
  free_at_first = v.free_blocks()
  loop {
    name = made.size.zero_pad(255)
    v.make_folder("/{name}") catch :no_space { break }
    made.push(name)
  }

  expect made.size > 20 and v.list("/").map(entry => entry.name) == made
  for name in made { v.remove("/{name}") }
  expect v.free_blocks() == free_at_first
}

test "files and folders can't stand in for each other" {
  var v = empty(16)
  v.create("/draft")
  v.make_folder("/folder")
  expect v.create("/draft") fails :exists
  expect v.create("/draft/inner") fails :not_a_folder
  expect v.list("/draft") fails :not_a_folder
  expect v.read("/folder") fails :not_a_file
  expect v.append("/folder", "x") fails :not_a_file
}
