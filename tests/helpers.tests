import time { Date }
import volume { Capacity, Problem, Volume }

pub fn day(text: Str) -> Date { Date.parse(text) else panic("not a date") }

pub fn empty(blocks: Capacity = 100) -> Volume { Volume.new(blocks, day("2027-01-07")) }

// Makes folders one inside another, and returns their paths from the top down.
pub fn nest(edit v: Volume, depth: Size) -> List<Text> {
  folders = List.filled_by(depth, above => "/f".repeat(above + 1))
  for folder in folders { v.make_folder(folder) }
  folders
}

pub fn outcome(work: fn() fails Problem) -> Problem? {
  work() catch problem { return problem }
  none
}
