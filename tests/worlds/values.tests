// A world is refused for a true deadlock, or each of its reads gets the plain coupler's answer.

import coupler { Deadlock, Wait }
import /tests/plain { World }
import ./cast { Cast }
import ./checks { expect_plain_readings, grid_name }
import ./drawing { random_world, triangle }

// Every wait has to be one that the plain coupler is stuck on, and they have to close a circle.
fn expect_true_circle(world: World, circle: [Wait]) {
  clocks = world.final_clocks()
  expect circle.size > 0 and Set.of(circle.map(wait => wait.reader)).size == circle.size
  for at, wait in circle {
    expect wait.publisher == circle[(at + 1) % circle.size].reader
    expect world.needs.any(need => {
      wanted = clocks[need.reader] + world.steps[need.reader] - need.lag
      wanted > clocks[need.publisher]
        and wait == Wait {
          reader: "{need.reader}",
          stuck_at: clocks[need.reader] * 1s,
          publisher: "{need.publisher}",
          grid: grid_name(need),
          needs_until: wanted.round_up(world.steps[need.publisher]) * 1s,
        }
    })
  }
}

// Returns whether the world was accepted.
fn try_world(seed: u32, has_maps: Bool = false, has_limits: Bool = false) -> Bool {
  world = random_world(seed, has_limits)
  cast = Cast(world, seed, has_maps)

  var checked = List<Wait>()
  cast.setup.check() catch deadlock { checked = deadlock.circle }

  // With no room to spare, a lead that was too short would leave these tasks waiting forever.
  diaries = cast.play(run_ahead: if seed % 4 == 0 { 2 } else { 0 }) catch Deadlock(deadlock) {
    expect_true_circle(world, deadlock.circle)
    expect checked == deadlock.circle
    return false
  }

  expect checked.is_empty()
  expect world.final_clocks().all(clock => clock == world.length)
  expect_plain_readings(world, diaries)
  true
}

test "a world is refused with a true circle, or gives the plain coupler's answers" (seed: u32) {
  _ = try_world(seed)
}

test "of 500 worlds, plenty are refused with a true circle, and plenty give the plain answers" {
  set_time_limit(120s)
  var accepted = 0
  for seed in 0..500 { accepted += Int(try_world(u32(seed))) }
  expect 100 < accepted < 400
}

test "maps change no refusal, no amount's sum and no uniform field" (seed: u32) {
  _ = try_world(seed, has_maps: true)
}

test "limits give the plain coupler's answers, and change no refusal" (seed: u32) {
  _ = try_world(seed, has_limits: true)
}

test "the answers are the same whichever thread gets the lock first" {
  cast = Cast(triangle, seed: 1, has_maps: each(false, true))
  expect_plain_readings(triangle, cast.race())
}
