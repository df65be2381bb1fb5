// Finds the register's entries that a caller asks for.

import time { Date }
import ./paths
import ./store/catalog { Id }
import ./store/disk { Disk }
import ./store/register { Entry, EventKind }

// What an entry has to meet. A field that's none lets any entry through.
pub data Query { kind: EventKind?, first_day: Date?, last_day: Date?, id: Id?, path: Text? }

spec fn Query.wants(self, entry: Entry) -> Bool {
  (if @kind is some(kind) { entry.event.kind() == kind })
    and (if @first_day is some(day) { entry.date >= day })
    and (if @last_day is some(day) { entry.date <= day })
    and (if @id is some(id) { entry.event.id() == id })
    and if @path is some(top) {
      any path in entry.event.paths() { is_at_or_below(path.bytes, top.bytes) }
    }
}

spec fn is_at_or_below(path: [u8], top: [u8]) -> Bool {
  path.starts_with(top) and (path.size == top.size or top == "/" or path[top.size] == '/')
}

fn Query.matches(self, entry: Entry) -> Bool {
  claim result == @wants(entry)

  (@kind is none or entry.event.kind() == @kind)
    and (@first_day else entry.date) <= entry.date <= (@last_day else entry.date)
    and (@id is none or entry.event.id() == @id)
    and if @path is some(top) {
      entry.event.paths().any(path => is_within(path, top))
    } else {
      true
    }
}

fn is_within(path: Str, top: Str) -> Bool {
  claim result == is_at_or_below(path.bytes, top.bytes)

  rest = path.strip_prefix(top) else return false
  rest.is_empty() or rest.starts_with("/") or top == "/"
}

// The register has an entry of this number, and no answer from an index has ruled it out.
spec fn is_candidate(number: Int) -> Bool {
  (every register.count returned total { number <= total })
    and (every register.count_before returned earlier { number > earlier })
    and (every register.count_through returned total { number <= total })
    and every register.next_with_id(_, _, last) returned next {
      number <= last or (next is some(found) and number >= found)
    }
}

spec fn was_read(number: Int) -> Bool {
  any register.entry_at returned entry { entry.number == number }
}

// The indexes of days and of ids say where to look. It reads no entry that they rule out, and none
// once the page is full, so damage to those can't stop it.
pub fn entries(edit disk: Disk, query: Query, after: Size, limit: Size?) -> List<Entry> {
  // It returns just those that meet the query, of the entries that it read, and unaltered.
  claim if succeeds {
    every entry in result { query.wants(entry) and register.entry_at returned entry }
  }

  claim if succeeds {
    every register.entry_at returned entry { not query.wants(entry) or result.has(entry) }
  }

  // They're in order, and on the page that was asked for.
  claim if succeeds {
    every at, entry in result {
      entry.number > if at == 0 { after } else { result[at - 1].number }
    }
  }

  claim if succeeds and limit is some(most) { result.size <= most }

  // No entry is skipped, even a damaged one, unless it belongs on a later page.
  claim if succeeds {
    every number: Int {
      if number > after and is_candidate(number) {
        was_read(number) or (result.size == limit and result.all(entry => entry.number < number))
      }
    }
  }

  if query.path is some(path) { paths.check(path) }
  var found = List<Entry>(), done = after, last = register.count(edit disk)
  if done >= last { return found }
  if query.first_day is some(day) { done = max(done, register.count_before(edit disk, day)) }
  if query.last_day is some(day) { last = register.count_through(edit disk, day) }
  while done < last and found.size != limit {
    invariant done >= after and found.all(entry => entry.number <= done)
    invariant every number: Int {
      if after < number <= done and is_candidate(number) { was_read(number) }
    }

    number = if query.id is some(id) {
      register.next_with_id(edit disk, id, done) else break
    } else {
      done + 1
    }

    if number > last { break }
    entry = register.entry_at(edit disk, number)
    if query.matches(entry) { found.push(entry) }
    done = number
  }

  found
}
