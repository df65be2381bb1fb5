type Part = List<u8> where it.size <= 40
type Step = add(Part, Part) | drop(u8) | keep(u8)

test "a page holds the same cells as a sorted list" (steps: List<Step>) {
  var page = [u8(0); block_size], model = List<(List<u8>, List<u8>)>()
  for step in steps {
    match step {
      :add(key, value) => {
        (index, is_found) = search(page, key)
        expect index == model.count(cell => cell.0 < key)
        expect is_found == model.any(cell => cell.0 == key)
        if not is_found and used(page) + cost(key, value) <= room {
          insert(edit page, index, key, value)
          model.insert(index, (key, value))
        }
      }
      :drop(index) => if index < model.size {
        remove(edit page, index)
        model.remove(index)
      }
      :keep(kept) => if kept <= model.size {
        truncate(edit page, kept)
        model.truncate(kept)
      }
    }

    // Equal bytes also show that nothing is left of the cells that were removed.
    var fresh = [u8(0); block_size]
    for index, (key, value) in model {
      expect key_at(page, index) == key and value_at(page, index) == value
      push(edit fresh, key, value)
    }

    expect page == fresh
  }
}

test "a page can be filled to its last byte" {
  var page = [u8(0); block_size]
  for n in 0..4 { push(edit page, [u8(n); 500], [u8(9); 500]) }
  push(edit page, [u8(4); 70], "ab")
  expect used(page) == room and value_at(page, 4) == "ab"
  remove(edit page, 0)
  expect key_at(page, 0) == [u8(1); 500] and value_at(page, 3) == "ab"
}

test "bytes that aren't just one block aren't a page" {
  var page = List.filled(block_size, u8(0))
  for key in ["a", "b"] { push(edit page, key, "") }
  expect is_well_formed(page)
  page.grow_by(8, 0)
  expect not is_well_formed(page[..each(block_size + 8, block_size - 1, 0)])
}
