import ./helpers { empty }

test "hard links share one file, which goes with its last name" {
  var v = empty()
  v.make_folder("/web")
  free_at_first = v.free_blocks()
  v.create("/notes", "one")
  v.link("/notes", "/web/notes")
  v.append("/web/notes", " two")
  expect v.read("/notes") == "one two" and v.info("/notes").paths == ["/notes", "/web/notes"]
  expect v.link("/web", "/site") fails :not_a_file
  expect v.link("/notes", "/web/notes") fails :exists
  v.remove("/notes")
  expect v.read("/web/notes") == "one two"
  v.remove("/web/notes")
  expect v.free_blocks() == free_at_first
}

test "a file takes a draft's name, and the draft keeps its others" {
  var v = empty()
  v.create("/old", "old")
  v.link("/old", "/spare")
  v.create("/new", "new")
  v.rename("/new", "/old")
  expect v.read("/old") == "new" and v.read("/spare") == "old"
  expect v.read("/new") fails :missing
}

test "renaming a file onto itself doesn't lose it" {
  var v = empty()
  v.create("/a", "kept")
  v.link("/a", "/b")
  v.rename("/a", "/a")
  expect v.info("/a").paths == ["/a", "/b"]
  v.rename("/a", "/b")
  expect v.info("/b").paths == ["/b"] and v.read("/b") == "kept"
}

test "a folder moves with what's in it, but not into itself or over anything" {
  var v = empty()
  for path in ["/a", "/a/b", "/c"] { v.make_folder(path) }
  v.create("/a/b/file", "kept")
  expect v.rename("/a", each("/a/a", "/a/b/a")) fails :into_itself
  expect v.rename("/a", "/c") fails :exists
  expect v.rename("/a/b/file", "/c") fails :exists
  expect v.rename("/c", "/a/b/file") fails :exists
  v.rename("/a", "/c/d")
  expect v.info("/c/d/b/file").paths == ["/c/d/b/file"]
}
