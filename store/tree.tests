import random

type Model = Map<List<u8>, List<u8>>

fn new_tree() -> (Disk, Block) {
  var disk = Disk.new(100_000)
  root = disk.change((edit d) => d.allocate())
  (disk, root)
}

// Long keys make a deep tree out of few of them.
fn sample_key(n: Int) -> List<u8> {
  concat([u16(n).be_bytes(), List.filled(n * 37 % 499, u8(n % 7))])
}

fn expect_same(edit disk: Disk, root: Block, model: Model, first: [u8]) {
  var found = List<(List<u8>, List<u8>)>()
  scan(edit disk, root, first, (key, value) => {
    found.push((copy key, copy value))
    true
  })

  expect found == model.map((key, value) => (key, value)).filter(row => row.0 >= first).sorted()
  for key, value in model { expect get(edit disk, root, key) == value }
}

test "a tree holds the same rows as a Map" (seed: u32) {
  var rng = random.new(seed), model = Model()
  var (disk, root) = new_tree()
  for _ in 0..4 {
    for _ in 0..150 {
      key = sample_key(rng.below(400))
      value = List.filled(rng.below(3) * 250, u8(rng.below(256)))
      disk.change((edit d) => put(edit d, root, key, value))
      model[key] = value
    }

    expect_same(edit disk, root, model, sample_key(rng.below(400)))
  }

  expect page.level(disk.read(root)) >= 2
  expect get(edit disk, root, "missing") is none
}

test "keys that arrive in order fill their pages" {
  var (disk, root) = new_tree()
  disk.change((edit d) => {
    for n in 0..3400 { put(edit d, root, u64(n).be_bytes(), "") }
  })

  // That's the header, the root, and ten leaves of 341 cells.
  expect disk.capacity() - disk.free_blocks() == 12
}

test "a tree that shrinks and grows keeps its rows, and gives back every block" (seed: u32) {
  var rng = random.new(seed), model = Model()
  var (disk, root) = new_tree()
  free_at_first = disk.free_blocks()
  for removals_in_ten in [0, 5, 9, 2, 8] {
    for _ in 0..250 {
      key = sample_key(rng.below(300))
      if rng.below(10) < removals_in_ten {
        free_before = disk.free_blocks()
        disk.change((edit d) => remove(edit d, root, key))
        expect disk.free_blocks() >= free_before and get(edit disk, root, key) is none
        model.swap_remove(key)
      } else {
        value = List.filled(rng.below(2) * 500, u8(rng.below(256)))
        disk.change((edit d) => put(edit d, root, key, value))
        model[key] = value
      }
    }

    expect_same(edit disk, root, model, "")
  }

  for key, _ in model { disk.change((edit d) => remove(edit d, root, key)) }
  expect disk.free_blocks() == free_at_first and disk.read(root).all(byte => byte == 0)
}

test "a deep tree can be emptied from either end, and filled again behind the removals" {
  var (disk, root) = new_tree()
  var model = Model()
  numbers = List.filled_by(600, n => n)
  order = if each(false, true) { numbers.reversed() } else { numbers }
  disk.change((edit d) => {
    for n in numbers { put(edit d, root, sample_key(n), [u8(1); 500]) }
    for at, n in order {
      remove(edit d, root, sample_key(n))
      if at % 50 == 49 {
        put(edit d, root, sample_key(order[at - 40]), "back")
        model[sample_key(order[at - 40])] = copy "back".bytes
      }
    }
  })

  expect_same(edit disk, root, model, "")
  expect disk.capacity() - disk.free_blocks() <= 8
}
