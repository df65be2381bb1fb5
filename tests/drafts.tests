import volume { Volume, block_size }
import ./helpers { empty }

// A place within a few bytes of the edge of a block.
data Offset { block: u8, nudge: u8 }

fn Offset.at(self) -> Size { max(0, Int(@block % 4) * block_size + Int(@nudge % 5) - 2) }

type Step = write(Offset, Offset) | append(Offset) | truncate(Offset) | read(Offset, Offset)
type Steps = List<Step> where it.size <= 12

fn pattern(size: Size, salt: Int) -> List<u8> {
  List.filled_by(size, n => u8((n + salt) % 251 + 1))
}

test "a draft holds the same bytes as a list" (steps: Steps) {
  var v = empty(), model = List<u8>()
  free_at_first = v.free_blocks()
  v.create("/draft")
  for salt, step in steps {
    match step {
      :write(offset, size) => {
        (at, bytes) = (offset.at(), pattern(size.at(), salt))
        v.write("/draft", at, bytes)
        if not bytes.is_empty() {
          model.grow_to(at + bytes.size, 0)
          model[at..at + bytes.size].copy_from(bytes)
        }
      }
      :append(size) => {
        v.append("/draft", pattern(size.at(), salt))
        model.extend(pattern(size.at(), salt))
      }
      :truncate(size) => {
        v.truncate("/draft", size.at())
        model.truncate(size.at())
        model.grow_to(size.at(), 0)
      }
      :read(offset, size) => {
        expected = model[min(offset.at(), model.size)..].first_items(size.at())
        expect v.read("/draft", offset.at(), size.at()) == expected
      }
    }

    expect v.read("/draft") == model
    expect v.free_blocks() == free_at_first - model.size.ceil_div(block_size)
  }

  v.remove("/draft")
  expect v.free_blocks() == free_at_first
}

test "a write that doesn't fit changes nothing" {
  var v = empty(16)
  v.create("/draft", "agenda")
  expect v.write("/draft", 0, pattern(16 * block_size, 0)) fails :no_space
  expect v.write("/draft", 1 << 56, "x") fails :no_space
  expect v.truncate("/draft", 1 << 56) fails :no_space
  expect v.create("/large", pattern(16 * block_size, 0)) fails :no_space
  expect v.read("/draft") == "agenda" and v.list("/").size == 1
}
