// Made-up calls, whose answers are checked against the plain version's.

import random
import volume { Problem }
import ./comparison { Run, compare_calls }
import ./helpers { empty }
import ./model { Call, Model }

// Returns how each call ended.
fn compare_new_volume(seed: u32, is_small: Bool) -> List<(Call, Problem?)> {
  var v = empty(if is_small { 20 } else { 1000 })
  var rng = random.new(seed), model = Model { today: v.today() }
  run = Run { calls: 300, mount_every: 25, may_fill: is_small }
  compare_calls(edit rng, edit v, edit model, run)
}

// On the small volume, many calls run out of space partway through.
test "a volume answers as the plain version does, and a failed call changes nothing" (seed: u32) {
  set_time_limit(120s)
  expect compare_new_volume(seed, is_small: seed % 2 == 0).size == 300
}

test "the made-up calls reach disposals, and every refusal that a rule can give" {
  outcomes = List.filled_by(6, seed => compare_new_volume(u32(seed), is_small: seed < 2)).flatten()
  expect outcomes.any(((call, problem)) => call is :dispose(_) and problem is none)
  expect outcomes.any(((call, problem)) => call is :dispose(_) and problem == :held)
  expect outcomes.any(((call, problem)) => call is :lift_hold(_, _) and problem is none)
  unmet = Problem.all.filter(problem => not outcomes.any(ended => ended.1 == problem))
  expect unmet == [:bad_path, :bad_hold_name, :not_a_volume, :damaged]
}
