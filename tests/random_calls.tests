// Makes up calls that mostly name things that exist, and makes them on a volume.

import random { Rng }
import volume { Period, Problem, Volume }
import ./helpers { outcome }
import ./model { Call, Model, spelled }

// Long names make the indexes split and merge their pages after only a few files.
fn new_path(edit rng: Rng, model: Model) -> Text {
  name = "{rng.below(6)}".repeat(if rng.below(2) == 0 { 1 } else { 255 })
  "{some_folder(edit rng, model)}/{name}"
}

fn some_folder(edit rng: Rng, model: Model) -> Text {
  model.folders.key_at(rng.below(model.folders.size))
}

fn some_path(edit rng: Rng, model: Model) -> Text {
  match rng.below(10) {
    0 => "{some_path(edit rng, model)}/0"
    1 | 2 => some_folder(edit rng, model)
    _ if model.names.is_empty() => new_path(edit rng, model)
    else => model.names.key_at(rng.below(model.names.size))
  }
}

fn some_listed_path(edit rng: Rng, model: Model) -> Text {
  listed = model.listed()
  if listed.is_empty() or rng.below(5) == 0 { return some_path(edit rng, model) }
  listed[rng.below(listed.size)].1
}

fn some_period(edit rng: Rng) -> Period? {
  match rng.below(30) {
    0 => :permanent
    1 => :years(1)
    2..=8 => :months(u32(rng.below(3)))
    9..=13 => none
    else => :days(u32(rng.below(35)))
  }
}

pub fn some_call(edit rng: Rng, model: Model) -> Call {
  path = some_path(edit rng, model)
  text = "{rng.below(10)}".repeat(if rng.below(8) == 0 { 4097 } else { rng.below(3) })
  hold = "h".repeat(1 + rng.below(3))
  date = model.today.plus_days(rng.below(25) - 3) else model.today
  match rng.below(32) {
    0 | 1 => :make_folder(new_path(edit rng, model))
    2..=5 => :create(new_path(edit rng, model), text)
    6 => :write(path, rng.below(4), text)
    7 => :append(path, text)
    8 => :truncate(path, rng.below(4))
    9 | 10 => :link(path, new_path(edit rng, model))
    11..=13 => :rename(path, new_path(edit rng, model))
    14 => :rename(path, some_path(edit rng, model))
    15 => :remove(path)
    16 => :make_append_only(path)
    17 | 18 => :seal(path)
    19 => :retain_until(path, date)
    20 | 21 => :set_period(some_folder(edit rng, model), some_period(edit rng))
    22 => :place_hold(hold, path)
    23 => :place_hold(hold, some_folder(edit rng, model))
    24..=26 => :lift_hold(hold, some_listed_path(edit rng, model))
    27 | 28 => :release_hold(hold)
    29 => :advance_to(date)
    else => :dispose(path)
  }
}

pub fn make(edit v: Volume, call: Call) {
  match call {
    :make_folder(path) => v.make_folder(spelled(path))
    :create(path, text) => v.create(spelled(path), text)
    :write(path, at, text) => v.write(spelled(path), at, text)
    :append(path, text) => v.append(spelled(path), text)
    :truncate(path, size) => v.truncate(spelled(path), size)
    :link(path, to) => v.link(spelled(path), spelled(to))
    :rename(path, to) => v.rename(spelled(path), spelled(to))
    :remove(path) => v.remove(spelled(path))
    :make_append_only(path) => v.make_append_only(spelled(path))
    :seal(path) => _ = v.seal(spelled(path))
    :retain_until(path, date) => v.retain_until(spelled(path), date)
    :set_period(path, period) => v.set_period(spelled(path), period)
    :place_hold(hold, path) => v.place_hold(hold, spelled(path))
    :lift_hold(hold, path) => v.lift_hold(hold, spelled(path))
    :release_hold(hold) => v.release_hold(hold)
    :advance_to(date) => v.advance_to(date)
    :dispose(path) => {
      id = v.info(spelled(path)).id
      v.dispose(id)
    }
  }
}

// Makes a call on the volume, and then on the plain version too, unless the volume refused it.
pub fn make_on_both(edit v: Volume, edit model: Model, call: Call) -> Problem? {
  problem = outcome(() => make(edit v, call))
  if problem is none { model.apply(call) }
  problem
}

// Moves a volume and its plain version on by some made-up calls, without judging their answers.
pub fn make_some_calls(edit rng: Rng, edit v: Volume, edit model: Model, count: Size) {
  for _ in 0..count {
    call = some_call(edit rng, model)
    _ = make_on_both(edit v, edit model, call)
  }
}
