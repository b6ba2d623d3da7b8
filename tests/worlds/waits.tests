// No read or publish in a world waits longer than it has to, or is let go too soon.

import coupler { Deadlock }
import sim
import /tests/plain_waits { Call, expect_no_needless_wait }
import ./cast { Cast }
import ./checks { expect_plain_beginnings, expect_true_causes }
import ./drawing { random_world, triangle }

// Runs a world with no delays but the models' own, so that the length of every wait is known.
// Returns the calls that were made, which are none if it was refused.
fn time_world(
  seed: u32,
  has_stops: Bool = false,
  has_maps: Bool = false,
  has_limits: Bool = false,
) -> List<Call> {
  sim.set_max_delay(0ms)
  world = random_world(seed, has_limits)
  var cast = Cast(world, seed, has_maps)
  if has_stops { cast.doom_some() }
  run_ahead = [0, 0, 1, 2][seed % 4]
  diaries = cast.play(run_ahead) catch Deadlock(_) { return [] }

  expect_plain_beginnings(world, diaries)
  _ = expect_true_causes(world, diaries)
  expect_no_needless_wait(world, run_ahead, diaries)
  diaries.flat_map(diary => diary.calls)
}

test "each read and publish is let go at just the moment that it should be" (seed: u32) {
  _ = time_world(seed)
}

test "calls are let go on time in 500 worlds, where plenty of reads and publishes wait" {
  set_time_limit(120s)
  var waited = List<Call>()
  for seed in 0..500 {
    waited += time_world(u32(seed)).filter(call => call.ended > call.began)
  }

  expect 100 < waited.count(call => call.act is :read(_)) < waited.size - 100
}

test "when models stop, the others get what they left, and are let go at once" (seed: u32) {
  _ = time_world(seed, has_stops: true)
}

test "readers are let go at once in 1,000 worlds, where plenty wait as their publisher stops" {
  set_time_limit(120s)
  var released = 0
  for seed in 0..1000 {
    calls = time_world(u32(seed), has_stops: true)
    released += calls.count(call => call.cell is none and call.ended > call.began)
  }

  expect released > 50
}

test "maps change no wait, whether or not models stop" (seed: u32, has_stops: Bool) {
  _ = time_world(seed, has_stops, has_maps: true)
}

test "limits change no wait, whether or not models stop" (seed: u32, has_stops: Bool) {
  _ = time_world(seed, has_stops, has_limits: true)
}

test "nobody is left waiting when a model stops, whichever thread gets the lock first" {
  var cast = Cast(triangle, seed: 1)
  cast.members[each(0..3)].last_pause = each(1, 4, 7)
  diaries = cast.race()
  expect_plain_beginnings(triangle, diaries)
  _ = expect_true_causes(triangle, diaries)
}
