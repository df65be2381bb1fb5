import random

type Model = Map<List<u8>, List<u8>>

fn new_tree() -> (Disk, Block) {
  var disk = Disk.new(100_000)
  root = disk.change((edit d) => d.allocate())
  (disk, root)
}

// Long keys make a deep tree out of few of them.
fn sample_key(n: Int) -> List<u8> {
  concat([u16(n).be_bytes(), List.filled(n * 37 % 499, u8(n % 7))])
}

fn expect_same(edit disk: Disk, root: Block, model: Model, first: [u8]) {
  var found = List<(List<u8>, List<u8>)>()
  scan(edit disk, root, first, (key, value) => {
    found.push((copy key, copy value))
    true
  })

  expect found == model.map((key, value) => (key, value)).filter(row => row.0 >= first).sorted()
  for key, value in model { expect get(edit disk, root, key) == value }
}

test "a tree holds the same rows as a Map" (seed: u32) {
  var rng = random.new(seed), model = Model()
  var (disk, root) = new_tree()
  for _ in 0..4 {
    for _ in 0..150 {
      key = sample_key(rng.below(400))
      value = List.filled(rng.below(3) * 250, u8(rng.below(256)))
      disk.change((edit d) => put(edit d, root, key, value))
      model[key] = value
    }

    expect_same(edit disk, root, model, sample_key(rng.below(400)))
  }

  expect page.level(disk.read(root)) >= 2
  expect get(edit disk, root, "missing") is none
}

test "keys that arrive in order fill their pages" {
  var (disk, root) = new_tree()
  disk.change((edit d) => {
    for n in 0..3400 { put(edit d, root, u64(n).be_bytes(), "") }
  })

  // That's the header, the root, and ten leaves of 341 cells.
  expect disk.capacity() - disk.free_blocks() == 12
}

test "a tree in the annex grows past the capacity, and takes no free block" {
  var disk = Disk.new(16), model = Model()
  root = disk.change((edit d) => d.allocate_in_annex())
  for n in 0..400 {
    disk.change((edit d) => put(edit d, root, sample_key(n * 7 % 400), [u8(1); 500], :annex))
    model[sample_key(n)] = List.filled(500, u8(1))
  }

  expect_same(edit disk, root, model, "")
  expect page.level(disk.read(root)) >= 2 and disk.free_blocks() == 15
}

test "a tree that shrinks and grows keeps its rows, and gives back every block" (seed: u32) {
  var rng = random.new(seed), model = Model()
  var (disk, root) = new_tree()
  free_at_first = disk.free_blocks()
  for removals_in_ten in [0, 5, 9, 2, 8] {
    for _ in 0..250 {
      key = sample_key(rng.below(300))
      if rng.below(10) < removals_in_ten {
        free_before = disk.free_blocks()
        disk.change((edit d) => remove(edit d, root, key))
        expect disk.free_blocks() >= free_before and get(edit disk, root, key) is none
        model.swap_remove(key)
      } else {
        value = List.filled(rng.below(2) * 500, u8(rng.below(256)))
        disk.change((edit d) => put(edit d, root, key, value))
        model[key] = value
      }
    }

    expect_same(edit disk, root, model, "")
  }

  for key, _ in model { disk.change((edit d) => remove(edit d, root, key)) }
  expect disk.free_blocks() == free_at_first and disk.read(root).all(byte => byte == 0)
}

test "a deep tree can be emptied from either end, and filled again behind the removals" {
  var (disk, root) = new_tree()
  var model = Model()
  numbers = List.filled_by(600, n => n)
  order = if each(false, true) { numbers.reversed() } else { numbers }
  disk.change((edit d) => {
    for n in numbers { put(edit d, root, sample_key(n), [u8(1); 500]) }
    for at, n in order {
      remove(edit d, root, sample_key(n))
      if at % 50 == 49 {
        put(edit d, root, sample_key(order[at - 40]), "back")
        model[sample_key(order[at - 40])] = copy "back".bytes
      }
    }
  })

  expect_same(edit disk, root, model, "")
  expect disk.capacity() - disk.free_blocks() <= 8
}

// Most pages have a cell or two, so that removals empty them, and the rest are full.
fn forge_page(edit rng: random.Rng, edit bytes: [u8], level: Int, children: [Block]) {
  page.clear(edit bytes, u16(level))
  cells = if rng.below(4) == 0 { 40 } else { rng.below(3) }
  var keys = Set.of(List.filled_by(cells, _ => sample_key(rng.below(16)))).keys().sorted()
  if level > 0 { keys = [[]] + keys }
  for key in keys {
    value = if level == 0 {
      List.filled(rng.below(2) * 500, u8(1))
    } else {
      copy children[rng.below(children.size)].le_bytes()[..]
    }

    if page.used(bytes) + page.cost(key, value) <= page.room { page.push(edit bytes, key, value) }
  }
}

// Each page is well formed, but pages may have one child, share their children, hold keys that
// belong elsewhere, or be in the chain of free blocks too. Returns the root.
fn forge_tree(edit rng: random.Rng, edit disk: Disk) -> Block {
  var below = List<Block>()
  for level in 0..=rng.below(4) {
    blocks = List.filled_by(1 + rng.below(3), _ => disk.allocate())
    for block in blocks {
      forge_page(edit rng, edit disk.write(block), level, below)
      expect page.is_well_formed(disk.read(block))
    }

    below = blocks
  }

  if rng.below(8) == 0 { disk.free(u32(1 + rng.below(disk.extent() - 1))) }
  below[0]
}

test "on a tree of any shape, each call returns or reports damage" (seed: u32) {
  var rng = random.new(seed)
  for _ in 0..5 {
    var disk = Disk.new(1000)
    root = disk.change((edit d) => forge_tree(edit rng, edit d))
    for _ in 0..60 {
      key = sample_key(rng.below(16))
      disk.change((edit d) => match rng.below(8) {
        0 => _ = get(edit d, root, key)
        1 => scan(edit d, root, key, (_, _) => true)
        2 | 3 => put(edit d, root, key, List.filled(rng.below(2) * 500, u8(2)))
        else => remove(edit d, root, key)
      }) catch problem {
        expect problem == :damaged
      }
    }
  }
}
