// A plain version of the volume, written from the spec and NOTES.md. It keeps whole paths in Maps,
// and answers each question by looking at everything.

import time { Date }
import volume { Event, FileId, Period, Problem, RegisterEntry, Stage }

pub data File {
  id: FileId,
  bytes: List<u8>,
  stage: Stage = :draft,
  periods: List<Period> = [],
  sealed_on: Date? = none,
  asked_until: Date? = none,
  holds: Set<Text> = Set(),  // Each hold that has ever covered it, until lifted or released.
  pins: Set<Text> = Set(),   // Those that were placed on it, or have followed it.
}

pub data Folder { period: Period? = none, holds: Set<Text> = Set(), pins: Set<Text> = Set() }

// The root's path is "" here.
pub data Model {
  today: Date,
  folders: Map<Text, Folder> = Map.of_pairs([("", Folder {})]),
  names: Map<Text, Int> = Map(),
  files: List<File> = [],
  last_id: u64 = 0,  // Folders take ids too.
  register: List<RegisterEntry> = [],
}

pub type Call =
  | make_folder(Text)
  | create(Text, Text)
  | write(Text, Size, Text)
  | append(Text, Text)
  | truncate(Text, Size)
  | link(Text, Text)
  | rename(Text, Text)
  | remove(Text)
  | make_append_only(Text)
  | seal(Text)
  | retain_until(Text, Date)
  | set_period(Text, Period?)
  | place_hold(Text, Text)
  | lift_hold(Text, Text)
  | release_hold(Text)
  | advance_to(Date)
  | dispose(Text)

pub fn parent(path: Str) -> Str { path.cut_last('/').0 }

pub fn spelled(path: Str) -> Str {
  if path == "" { "/" } else { path }
}

pub fn is_within(path: Str, top: Str) -> Bool { path == top or path.starts_with("{top}/") }

pub fn File.until(self) -> Date? {
  on = try @sealed_on
  ends = @periods.map(period => match period {
    :days(n) => on.plus_days(n)
    :months(n) => on.plus_months(n)
    :years(n) => on.plus_months(Int(n) * 12)
    :permanent => none
  })

  (ends.map(end => end else Date { year: 9999, month: 12, day: 31 }) + [@asked_until else on]).max()
}

pub fn Model.is_due(self, file: File) -> Bool {
  file.until() is some(until) and @today > until and file.holds.is_empty()
}

pub fn Model.paths_of(self, file: Int) -> List<Text> {
  @names.keys().filter(path => @names[path] == file).sorted()
}

pub fn Model.period_in(self, folder: Str) -> Period? {
  if @folders[folder].period is some(period) { return period }
  if folder == "" { none } else { @period_in(parent(folder)) }
}

// Holds and periods spread downward after every call, and are never taken back by a move.
fn Model.settle(edit self) {
  for path in @folders.keys().sorted() {
    above = copy @folders[parent(path)].holds
    @folders[path].holds.add_all(above)
  }

  for path, index in @names {
    period = @period_in(parent(path))
    edit file = @files[index]
    file.holds.add_all(@folders[parent(path)].holds)
    if file.stage is not :draft and period is some(inherited) {
      file.periods.push_unique(inherited)
    }
  }
}

fn Model.enter(edit self, take event: Event) {
  @register.push(RegisterEntry { number: @register.size + 1, date: @today, event })
}

// The holds that are listed on a folder above the path `from`, unless it's above `to` as well.
fn Model.holds_left(self, from: Str, to: Str) -> List<Text> {
  left = @folders.keys().filter(top => is_within(from, top) and not is_within(to, top))
  left.flat_map(top => @folders[top].pins.keys())
}

// Each hold with each path that it's listed on, in order.
pub fn Model.listed(self) -> List<(Text, Text)> {
  var listed = List<(Text, Text)>()
  for path, folder in @folders {
    for hold in folder.pins { listed.push((hold, path)) }
  }

  for path, index in @names {
    for hold in @files[index].pins { listed.push((hold, path)) }
  }

  listed.sorted()
}

fn Model.need_folder(self, path: Str) {
  if @folders.has(path) { return }
  if not path.starts_with("/") { fail Problem.bad_path }
  @need_folder(parent(path))
  fail if @names.has(path) { Problem.not_a_folder } else { Problem.missing }
}

fn Model.is_taken(self, path: Str) -> Bool {
  if path == "" { fail Problem.is_root }
  @need_folder(parent(path))
  @names.has(path) or @folders.has(path)
}

fn Model.file_at(self, path: Str) -> Int {
  if @folders.has(path) { fail Problem.not_a_file }
  @need_folder(parent(path))
  @names.get(path) else fail Problem.missing
}

fn File.need_alterable(self, is_append: Bool = false) {
  if @stage is :sealed { fail Problem.sealed }
  if @stage is :append_only and not is_append { fail Problem.append_only }
  if not @holds.is_empty() { fail Problem.held }
}

fn File.write(edit self, at: Size, text: Str) {
  @need_alterable(is_append: at == @bytes.size)
  for offset, byte in text.bytes {
    @bytes.grow_to(at + offset + 1, 0)
    @bytes[at + offset] = byte
  }
}

fn Model.rename(edit self, path: Str, to: Str) {
  if not @is_taken(path) { fail Problem.missing }
  is_replacing = @is_taken(to)
  if path == to { return }
  if is_within(to, path) { fail Problem.into_itself }
  if is_replacing {
    if @folders.has(path) or @folders.has(to) { fail Problem.exists }
    @files[@names[to]].need_alterable()
    @names.swap_remove(to)
  }

  @names = Map.of_pairs(@names.map((name, file) => (moved(name, path, to), file)))
  @folders = Map.of_pairs(@folders.map((name, folder) => (moved(name, path, to), folder)))
  followers = @holds_left(path, to)
  if @names.get(to) is some(index) {
    @files[index].pins.extend(followers)
    if @files[index].stage is :sealed { @enter(:moved(@files[index].id, path, to)) }
  } else {
    @folders[to].pins.extend(followers)
    @enter(:moved(none, path, to))
  }
}

fn moved(name: Str, path: Str, to: Str) -> Text {
  if is_within(name, path) { "{to}{name[path.size..]}" } else { name }
}

fn Model.remove(edit self, path: Str) {
  if not @is_taken(path) { fail Problem.missing }
  if @names.get(path) is some(index) {
    if @paths_of(index).size == 1 { @files[index].need_alterable() }
    if not @files[index].holds.is_empty() { fail Problem.held }
    @names.swap_remove(path)
    if @files[index].stage is :sealed { @enter(:unlinked(@files[index].id, path)) }
    return
  }

  if (@names.keys() + @folders.keys()).any(name => parent(name) == path) { fail Problem.not_empty }
  if not @folders[path].holds.is_empty() { fail Problem.held }
  @folders.swap_remove(path)
}

// What's still under one of the hold's other folders gets it back from `settle`.
fn Model.lift(edit self, hold: Str, path: Str) {
  if @folders.has(path) {
    if not @folders[path].pins.swap_remove(hold) { fail Problem.no_such_hold }
    @enter(:lifted(hold, spelled(path), none, none))
  } else {
    index = @file_at(path)
    if not @files[index].pins.swap_remove(hold) { fail Problem.no_such_hold }
    @enter(:lifted(hold, path, @files[index].id, none))
  }

  for name in @folders.keys() {
    edit folder = @folders[name]
    if is_within(name, path) and not folder.pins.has(hold) { folder.holds.swap_remove(hold) }
  }

  for name, index in @names {
    edit file = @files[index]
    if is_within(name, path) and not file.pins.has(hold) { file.holds.swap_remove(hold) }
  }
}

// This may leave the model half changed when it fails, so call it on a copy.
pub fn Model.apply(edit self, call: Call) {
  old_dates = @files.map(file => file.until())
  match call {
    :make_folder(path) => {
      if @is_taken(path) { fail Problem.exists }
      @folders[path] = Folder {}
      @last_id += 1
    }
    :create(path, text) => {
      if @is_taken(path) { fail Problem.exists }
      @names[path] = @files.size
      @last_id += 1
      @files.push(File { id: FileId(@last_id), bytes: copy text.bytes })
    }
    :write(path, at, text) => @files[@file_at(path)].write(at, text)
    :append(path, text) => {
      edit file = @files[@file_at(path)]
      file.write(file.bytes.size, text)
    }
    :truncate(path, size) => {
      edit file = @files[@file_at(path)]
      file.need_alterable()
      file.bytes.truncate(size)
      file.bytes.grow_to(size, 0)
    }
    :link(path, to) => {
      index = @file_at(path)
      if @is_taken(to) { fail Problem.exists }
      @names[to] = index
      if @files[index].stage is :sealed { @enter(:linked(@files[index].id, to)) }
    }
    :rename(path, to) => @rename(path, to)
    :remove(path) => @remove(path)
    :make_append_only(path) | :seal(path) => {
      index = @file_at(path)
      if @files[index].stage is :sealed { fail Problem.sealed }
      @files[index].stage = if call is :seal(_) { :sealed } else { :append_only }
      if call is :seal(_) {
        @settle()
        if @files[index].periods.is_empty() { fail Problem.no_period }
        @files[index].sealed_on = @today
        file = @files[index]
        until = file.until() else panic("it's sealed")
        @enter(:sealed(file.id, @paths_of(index), file.bytes.size, until))
      }
    }
    :retain_until(path, date) => {
      edit file = @files[@file_at(path)]
      if date < (file.until() else fail Problem.not_sealed) { fail Problem.earlier_date }
      file.asked_until = date
    }
    :set_period(path, period) => {
      @need_folder(path)
      if @folders[path].period != period { @enter(:period_set(spelled(path), period)) }
      @folders[path].period = period
    }
    :place_hold(hold, path) => if @folders.has(path) {
      if not @folders[path].pins.has(hold) { @enter(:held(hold, spelled(path), none)) }
      @folders[path].holds.add(hold)
      @folders[path].pins.add(hold)
    } else {
      index = @file_at(path)
      if not @files[index].pins.has(hold) { @enter(:held(hold, path, @files[index].id)) }
      @files[index].holds.add(hold)
      @files[index].pins.add(hold)
    }
    :lift_hold(hold, path) => @lift(hold, path)
    :release_hold(hold) => {
      is_known = @files.any(file => file.holds.has(hold))
        or @folders.any((_, folder) => folder.holds.has(hold))
      if not is_known { fail Problem.no_such_hold }
      for edit file in @files {
        file.holds.swap_remove(hold)
        file.pins.swap_remove(hold)
      }

      for path in @folders.keys() {
        @folders[path].holds.swap_remove(hold)
        @folders[path].pins.swap_remove(hold)
      }

      @enter(:released(hold, none))
    }
    :advance_to(date) => if date < @today { fail Problem.earlier_date } else { @today = date }
    :dispose(path) => {
      index = @file_at(path)
      until = @files[index].until() else fail Problem.not_sealed
      if @today <= until { fail Problem.not_due }
      if not @files[index].holds.is_empty() { fail Problem.held }
      (id, size) = (@files[index].id, @files[index].bytes.size)
      on = @files[index].sealed_on else panic("it has a date")
      @enter(:disposed(id, @paths_of(index), size, on, until, none))
      @names.retain((_, file) => file != index)
    }
  }

  @settle()
  for index, was in old_dates {
    if was is some(old_date) and @files[index].until() is some(new_date) and new_date > old_date {
      @enter(:extended(@files[index].id, old_date, new_date))
    }
  }
}
