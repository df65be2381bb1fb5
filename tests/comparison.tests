// Makes the same made-up calls on a volume and on its plain version, and compares the two.

import random { Rng }
import volume { Problem, Volume }
import ../store/audit { expect_sound }
import ./helpers { outcome }
import ./model { Call, Model, parent, spelled }
import ./random_calls { make, some_call }

pub data Run {
  calls: Size,
  mount_every: Size,
  may_fill: Bool = false,    // The volume may run out of space, which the plain version never does.
  is_damaged: Bool = false,  // Its images can't be audited.
}

// Returns how each call ended.
pub fn compare_calls(
  edit rng: Rng,
  edit v: Volume,
  edit model: Model,
  run: Run,
) -> List<(Call, Problem?)> {
  var outcomes = List<(Call, Problem?)>()
  for step in 1..=run.calls {
    call = some_call(edit rng, model)
    var changed = copy model
    before = v.image()
    (expected, actual) = (outcome(() => changed.apply(call)), outcome(() => make(edit v, call)))
    if run.may_fill and actual == :no_space {
      expect expected is none
      expect call is not (:remove(_) | :dispose(_) | :lift_hold(_, _) | :release_hold(_))
    } else {
      expect (call, actual) == (call, expected)
    }

    if actual is none { model = changed } else { expect v.image() == before }
    if step % run.mount_every == 0 { v = Volume.mount(v.image()) }
    if step % 10 == 0 { expect_same(edit v, model) }
    if step % 20 == 0 and not run.is_damaged { expect_sound(v.image()) }
    outcomes.push((call, actual))
  }

  outcomes
}

fn expect_same(edit v: Volume, model: Model) {
  everything = (model.folders.keys() + model.names.keys()).sorted()
  for folder, _ in model.folders {
    listed = v.list(spelled(folder)).map(entry => "{folder}/{entry.name}")
    expect listed == everything.filter(path => path != "" and parent(path) == folder)
    expect v.period(spelled(folder)) == model.period_in(folder)
  }

  for path, index in model.names {
    (info, file) = (v.info(path), model.files[index])
    expect v.read(path) == file.bytes and info.size == file.bytes.size and info.stage == file.stage
    expect info.paths == model.paths_of(index) and info.holds == file.holds.keys().sorted()
    expect info.sealed_on == file.sealed_on and info.retained_until == file.until()
  }

  due = Set.of(model.names.values()).keys().filter(index => model.is_due(model.files[index]))
  expected = due.map(index => (model.files[index].until() else model.today, model.paths_of(index)))
  expect v.due().map(item => (item.retained_until, item.paths)).sorted() == expected.sorted()
  expect v.register() == model.register
  expect v.holds().flat_map(hold => hold.paths.map(path => (hold.name, path)))
    == model.listed().map(((hold, path)) => (hold, "{spelled(path)}"))
}
