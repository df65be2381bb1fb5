import random
import volume { Problem, Volume }
import ../store/audit { expect_sound }
import ./helpers { empty, outcome }
import ./model { Call, Model, parent, spelled }
import ./random_calls { make, some_call }

pub fn expect_same(edit v: Volume, model: Model) {
  everything = (model.folders.keys() + model.names.keys()).sorted()
  for folder, _ in model.folders {
    listed = v.list(spelled(folder)).map(entry => "{folder}/{entry.name}")
    expect listed == everything.filter(path => path != "" and parent(path) == folder)
    expect v.period(spelled(folder)) == model.period_in(folder)
  }

  for path, index in model.names {
    (info, file) = (v.info(path), model.files[index])
    expect v.read(path) == file.bytes and info.size == file.bytes.size and info.stage == file.stage
    expect info.paths == model.paths_of(index) and info.holds == file.holds.keys().sorted()
    expect info.sealed_on == file.sealed_on and info.retained_until == file.until()
  }

  due = Set.of(model.names.values()).keys().filter(index => model.is_due(model.files[index]))
  expected = due.map(index => (model.files[index].until() else model.today, model.paths_of(index)))
  expect v.due().map(item => (item.retained_until, item.paths)).sorted() == expected.sorted()
  expect v.register() == model.register
  expect v.holds().flat_map(hold => hold.paths.map(path => (hold.name, path)))
    == model.listed().map(((hold, path)) => (hold, "{spelled(path)}"))
}

// Returns how each call ended.
fn compare(seed: u32, blocks: Int) -> List<(Call, Problem?)> {
  var outcomes = List<(Call, Problem?)>()
  var rng = random.new(seed), v = empty(blocks), model = Model { today: v.today() }
  for step in 1..=300 {
    call = some_call(edit rng, model)
    var changed = copy model
    before = v.image()
    (expected, actual) = (outcome(() => changed.apply(call)), outcome(() => make(edit v, call)))
    is_full = blocks == 20 and actual == :no_space
    if is_full {
      expect expected is none
      expect call is not (:remove(_) | :dispose(_) | :lift_hold(_, _) | :release_hold(_))
    } else {
      expect (call, actual) == (call, expected)
    }

    if actual is none { model = changed } else { expect v.image() == before }
    if step % 25 == 0 { v = Volume.mount(v.image()) }
    if step % 10 == 0 { expect_same(edit v, model) }
    if step % 20 == 0 { expect_sound(v.image()) }
    outcomes.push((call, actual))
  }

  outcomes
}

// On the small volume, many calls run out of space partway through.
test "a volume answers as the plain version does, and a failed call changes nothing" (seed: u32) {
  set_time_limit(120s)
  expect compare(seed, if seed % 2 == 0 { 20 } else { 1000 }).size == 300
}

test "the made-up calls reach disposals, and every refusal that a rule can give" {
  outcomes =
    List.filled_by(6, seed => compare(u32(seed), if seed < 2 { 20 } else { 1000 })).flatten()
  expect outcomes.any(((call, problem)) => call is :dispose(_) and problem is none)
  expect outcomes.any(((call, problem)) => call is :dispose(_) and problem == :held)
  expect outcomes.any(((call, problem)) => call is :lift_hold(_, _) and problem is none)
  unmet = Problem.all.filter(problem => not outcomes.any(ended => ended.1 == problem))
  expect unmet == [:bad_path, :bad_hold_name, :not_a_volume, :damaged]
}
