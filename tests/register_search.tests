// Choosing among the register's entries.

import random { Rng }
import volume { Event, EventKind, FileId, RegisterEntry, Volume, never_due }
import ./helpers { create_sealed, day, empty, numbers }
import ./model { Model, is_within, spelled }
import ./random_calls { make_some_calls }
import ./samples { disposed_minutes, swapped_record }

test "entries are chosen by id, days, kind, path and number" {
  var (v, id) = disposed_minutes()
  (first_day, last_day) = (day("2034-01-08"), day("2034-03-01"))
  expect numbers(v.register(id: id)) == [2, 5]
  expect numbers(v.register(first_day: first_day, last_day: last_day)) == [3, 4, 5]
  expect numbers(v.register(:disposed, first_day, last_day)) == [5]
  expect numbers(v.register(first_day: first_day, last_day: last_day, id: id, limit: 1)) == [5]
  expect numbers(v.register(path: "/minutes")) == [1, 2, 3, 5]
  expect numbers(v.register(path: "/minutes/jan")) == [2, 5]
  expect v.register(path: "/min").is_empty()
  expect v.register(path: "minutes") fails :bad_path
  expect numbers(v.register(after: 2, limit: 2)) == [3, 4]
}

test "a path finds each record that has had it, and both ends of a move" {
  var (v, _, _) = swapped_record()
  expect numbers(v.register(path: "/jan")) == [2, 3, 4, 5, 7, 8]
}

test "a choice of entries may be at the ends of the calendar and of the count, or leave nothing" {
  var (v, id) = disposed_minutes()
  expect v.register(first_day: day("0000-01-01"), last_day: never_due) == v.register()
  expect numbers(v.register(path: "/")) == [1, 2, 3, 5]
  expect v.register(first_day: day("2034-03-01"), last_day: day("2034-01-08")).is_empty()
  expect v.register(first_day: never_due).is_empty()
  expect v.register(last_day: day("2027-01-06")).is_empty()
  expect v.register(id: id, after: each(5, 1 << 56)).is_empty() and v.register(limit: 0).is_empty()
  expect v.register(id: FileId(each(0, 1, u64.max_value()))).is_empty()
}

test "an empty register has nothing to choose from, and still refuses a malformed path" {
  var v = empty()
  expect v.register(:sealed, v.today(), v.today(), FileId(1), "/").is_empty()
  expect v.register(path: each("", "a", "/a/", "//", "/a/..", "/a\0"), limit: 0) fails :bad_path
}

test "a page of a long history reads few blocks" {
  var v = empty()
  v.set_period("/", :days(1))
  id = create_sealed(edit v, "/a")
  for days in 1..=2000 {
    v.advance_to(try day("2027-01-07").plus_days(days))
    v.retain_until("/a", try v.today().plus_days(1))
  }

  before = v.blocks_read()
  expect numbers(v.register(id: id, after: 1000, limit: 2)) == [1001, 1002]
  expect numbers(v.register(first_day: v.today(), id: id)) == [2002]
  expect numbers(v.register(last_day: day("2027-01-08"), id: id)) == [2, 3]
  expect v.blocks_read() - before < 40
}

// The id and the paths that an event gives, by the table in README.md. This doesn't use
// `Event.id` or `Event.paths`, since it checks them.
fn subject_of(event: Event) -> (FileId?, List<Text>) {
  match event {
    :sealed(id, paths, _, _) => (id, paths)
    :linked(id, path) => (id, [path])
    :unlinked(id, path) => (id, [path])
    :moved(id, from, to) => (id, [from, to])
    :extended(id, _, _) => (id, [])
    :period_set(path, _) => (none, [path])
    :held(_, path, id) => (id, [path])
    :released(_, _) => (none, [])
    :disposed(id, paths, _, _, _, _) => (id, paths)
    :lifted(_, path, id, _) => (id, [path])
  }
}

fn maybe<T: Owned>(edit rng: Rng, take value: T?) -> T? {
  if rng.below(3) == 0 { value } else { none }
}

fn expect_some_choice(edit rng: Rng, edit v: Volume, all: [RegisterEntry]) {
  near = all[rng.below(all.size)]
  (near_id, near_paths) = subject_of(near.event)
  kind = maybe(edit rng, EventKind.from_name(near.event.name))
  first_day = maybe(edit rng, near.date.plus_days(1 - rng.below(12)))
  last_day = maybe(edit rng, near.date.plus_days(rng.below(12) - 1))
  id = maybe(edit rng, near_id)

  // This may end partway through a name, and so match nothing.
  start = (near_paths.last() else "/").first_bytes(1 + rng.below(600)).trim_suffix("/")
  top = maybe<Text>(edit rng, start)
  (after, limit) = (maybe(edit rng, rng.below(all.size)) else 0, maybe(edit rng, rng.below(5)))

  var expected = all.filter(entry => entry.number > after)
  if kind is some(k) { expected.retain(entry => entry.event.name == k.name) }
  if first_day is some(date) { expected.retain(entry => entry.date >= date) }
  if last_day is some(date) { expected.retain(entry => entry.date <= date) }
  if id is some(file) { expected.retain(entry => subject_of(entry.event).0 == file) }
  if top is some(folder) {
    expected.retain(entry => subject_of(entry.event).1.any(path => is_within(path, folder)))
  }

  if limit is some(most) { expected.truncate(most) }
  path = top.map(folder => "{spelled(folder)}")
  expect v.register(kind, first_day, last_day, id, path, after, limit) == expected
}

test "any choice of entries gives what sifting the plain version's register does" (seed: u32) {
  set_time_limit(120s)
  var rng = random.new(seed), v = empty(1000), model = Model { today: v.today() }
  while model.register.size < 50 { make_some_calls(edit rng, edit v, edit model, 1) }

  for _ in 0..40 { expect_some_choice(edit rng, edit v, model.register) }
}
