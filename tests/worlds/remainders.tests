// A model in a world either receives all that was published, or fails for a remainder.

import coupler { Deadlock }
import random
import /tests/plain { value }
import ./cast { Cast }
import ./drawing { random_world }

// Each remainder has an even chance of being forgotten. Returns how many models failed.
fn try_forgetful_world(seed: u32, has_limits: Bool = false) -> Int {
  world = random_world(seed, has_limits)
  var cast = Cast(world, seed), rng = random.new(~seed)
  for at, need in world.needs {
    if need.rule == :accumulate and rng.below(2) == 0 {
      cast.members[need.reader].forgotten.push(at)
    }
  }

  members = cast.members
  diaries = cast.play(run_ahead: 0) catch Deadlock(_) { return 0 }
  for at, need in world.needs {
    diary = diaries[need.reader]
    if need.rule != :accumulate or diary.failure is not none { continue }
    var published = 0
    for n in 1..=members[need.publisher].model.step_count { published += value(need.publisher, n) }
    expect diary.cells_read(at).sum() == F64(published)
  }

  // Just those fail that forgot an input with a lag or a limit, whatever it held back.
  for model, diary in diaries {
    has_left_some = members[model].forgotten.any(at => {
      world.needs[at].lag > 0 or world.needs[at].limit is not none
    })

    expect diary.failure
      == if has_left_some { some(:unread_remainder("{model}", "amount")) } else { none }
  }

  diaries.count(diary => diary.failure is not none)
}

test "a model that ends without a failure has received all that was published" (seed: u32) {
  _ = try_forgetful_world(seed)
}

test "a model gets all the rain or fails, in 500 worlds where plenty forget a remainder" {
  set_time_limit(120s)
  var failed = 0
  for seed in 0..500 { failed += try_forgetful_world(u32(seed)) }
  expect failed > 30
}

test "a model gets all the rain or fails, in 1,500 worlds where limits make more of them fail" {
  set_time_limit(120s)
  var more_failed = 0
  for seed in 0..1500 {
    more_failed += try_forgetful_world(u32(seed), has_limits: true) - try_forgetful_world(u32(seed))
  }

  expect more_failed > 5
}
