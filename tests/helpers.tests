// Small helpers that several files of tests use.

import time { Date }
import volume { Capacity, Event, FileId, Hold, Problem, RegisterEntry, Volume }

pub fn day(text: Str) -> Date { Date.parse(text) else panic("not a date") }

pub fn empty(blocks: Capacity = 100) -> Volume { Volume.new(blocks, day("2027-01-07")) }

// Makes folders one inside another, and returns their paths from the top down.
pub fn nest(edit v: Volume, depth: Size) -> List<Text> {
  folders = List.filled_by(depth, above => "/f".repeat(above + 1))
  for folder in folders { v.make_folder(folder) }
  folders
}

pub fn outcome(work: fn() fails Problem) -> Problem? {
  work() catch problem { return problem }
  none
}

pub fn create_sealed(edit v: Volume, path: Str, bytes: [u8] = "") -> FileId {
  v.create(path, bytes)
  _ = v.seal(path)
  v.info(path).id
}

pub fn entry(number: Size, date: Str, take event: Event) -> RegisterEntry {
  RegisterEntry { number, date: day(date), event }
}

pub fn numbers(entries: [RegisterEntry]) -> List<Int> { entries.map(made => Int(made.number)) }

pub fn suit_on(take paths: List<Text>) -> Hold { Hold { name: "suit", paths } }

pub fn due_paths(edit v: Volume) -> List<Text> { v.due().flat_map(due => due.paths) }

// Seals a new file at this path, and lets its date pass.
pub fn add_expired(edit v: Volume, path: Str) {
  v.set_period("/", :days(30))
  v.create(path, "Lowest bid wins.")
  _ = v.seal(path)
  v.advance_to(day("2028-01-01"))
}

// The record is the only one whose date has passed, and "audit" is its only hold.
pub fn expect_held_until_released(edit v: Volume, path: Str) {
  info = v.info(path)
  expect info.holds == ["audit"] and v.due().is_empty()
  expect v.dispose(info.id) fails :held
  v.release_hold("audit")
  expect v.due().map(due => due.id) == [info.id]
}
