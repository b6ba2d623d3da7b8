// A failure is traced back to where it began, through long chains of readers.

import random
import sim
import /tests/plain_waits { expect_no_needless_wait }
import ./cast { Cast }
import ./checks { expect_plain_beginnings, expect_true_causes }
import ./drawing { random_chain }

test "a failed read names the model and the step where it began, in 1,000 chains of readers" {
  set_time_limit(120s)
  sim.set_max_delay(0ms)
  var lengths = List<Int>()
  for seed in 0..1000 {
    var rng = random.new(seed)
    world = random_chain(edit rng)
    var cast = Cast(world, u32(seed))
    cast.doom_some()
    for edit member in cast.members { member.is_stubborn = rng.below(2) == 0 }

    diaries = cast.play(run_ahead: 2)
    expect_plain_beginnings(world, diaries)
    expect_no_needless_wait(world, 2, diaries)
    lengths += expect_true_causes(world, diaries)
  }

  expect lengths.count(length => length >= 4) > 20
}
