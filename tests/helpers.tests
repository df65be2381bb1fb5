import time { Date }
import volume { Capacity, Volume }

pub fn day(text: Str) -> Date { Date.parse(text) else panic("not a date") }

pub fn empty(blocks: Capacity = 100) -> Volume { Volume.new(blocks, day("2027-01-07")) }
