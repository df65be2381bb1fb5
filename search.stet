// Finds the register's entries that a caller asks for.

import time { Date }
import ./paths
import ./store/catalog { Id }
import ./store/disk { Disk }
import ./store/register { Entry, EventKind }

// What an entry has to meet. A field that's none lets any entry through.
pub data Query { kind: EventKind?, first_day: Date?, last_day: Date?, id: Id?, path: Text? }

fn Query.matches(self, entry: Entry) -> Bool {
  (@kind is none or entry.event.kind() == @kind)
    and (@first_day else entry.date) <= entry.date <= (@last_day else entry.date)
    and (@id is none or entry.event.id() == @id)
    and if @path is some(top) {
      entry.event.paths().any(path => is_within(path, top))
    } else {
      true
    }
}

fn is_within(path: Str, top: Str) -> Bool {
  rest = path.strip_prefix(top) else return false
  rest.is_empty() or rest.starts_with("/") or top == "/"
}

// The indexes of days and of ids say where to look. It reads no entry that they rule out, and none
// once the page is full, so damage to those can't stop it.
pub fn entries(edit disk: Disk, query: Query, after: Size, limit: Size?) -> List<Entry> {
  if query.path is some(path) { paths.check(path) }
  var found = List<Entry>(), done = after, last = register.count(edit disk)
  if done >= last { return found }
  if query.first_day is some(day) { done = max(done, register.count_before(edit disk, day)) }
  if query.last_day is some(day) { last = register.count_through(edit disk, day) }
  while done < last and found.size != limit {
    number = if query.id is some(id) {
      register.next_with_id(edit disk, id, done) else break
    } else {
      done + 1
    }

    if number > last { break }
    entry = register.entry_at(edit disk, number)
    if query.matches(entry) { found.push(entry) }
    done = number
  }

  found
}
