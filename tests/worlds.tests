// Runs random networks of models, and compares them with the plain coupler.

import coupler { Deadlock, Wait }
import random
import sim
import ./plain { Need, World, value }
import ./waits { Call }
import ./worlds/cast { Cast }
import ./worlds/checks {
  expect_plain_beginnings, expect_plain_readings, expect_true_causes, grid_name,
}
import ./worlds/drawing { random_chain, random_web, random_world }

// Every wait has to be one that the plain coupler is stuck on, and they have to close a circle.
fn expect_true_circle(world: World, circle: [Wait]) {
  clocks = world.final_clocks()
  expect circle.size > 0 and Set.of(circle.map(wait => wait.reader)).size == circle.size
  for at, wait in circle {
    expect wait.publisher == circle[(at + 1) % circle.size].reader
    expect world.needs.any(need => {
      wanted = clocks[need.reader] + world.steps[need.reader] - need.lag
      wanted > clocks[need.publisher]
        and wait == Wait {
          reader: "{need.reader}",
          stuck_at: clocks[need.reader] * 1s,
          publisher: "{need.publisher}",
          grid: grid_name(need),
          needs_until: wanted.round_up(world.steps[need.publisher]) * 1s,
        }
    })
  }
}

// Returns whether the world was accepted.
fn try_world(seed: u32, has_maps: Bool = false, has_limits: Bool = false) -> Bool {
  world = random_world(seed, has_limits)
  cast = Cast(world, seed, has_maps)

  var checked = List<Wait>()
  cast.setup.check() catch deadlock { checked = deadlock.circle }

  // With no room to spare, a lead that was too short would leave these tasks waiting forever.
  diaries = cast.play(run_ahead: if seed % 4 == 0 { 2 } else { 0 }) catch Deadlock(deadlock) {
    expect_true_circle(world, deadlock.circle)
    expect checked == deadlock.circle
    return false
  }

  expect checked.is_empty()
  expect world.final_clocks().all(clock => clock == world.length)
  expect_plain_readings(world, diaries)
  true
}

test "a world is refused with a true circle, or gives the plain coupler's answers" (seed: u32) {
  _ = try_world(seed)
}

test "that holds for 500 worlds, with plenty of each kind" {
  set_time_limit(120s)
  var accepted = 0
  for seed in 0..500 { accepted += Int(try_world(u32(seed))) }
  expect 100 < accepted < 400
}

// Runs a world with no delays but the models' own, so that the length of every wait is known.
// Returns the calls that were made, which are none if it was refused.
fn time_world(
  seed: u32,
  has_stops: Bool = false,
  has_maps: Bool = false,
  has_limits: Bool = false,
) -> List<Call> {
  sim.set_max_delay(0ms)
  world = random_world(seed, has_limits)
  var cast = Cast(world, seed, has_maps)
  if has_stops { cast.doom_some() }
  run_ahead = [0, 0, 1, 2][seed % 4]
  diaries = cast.play(run_ahead) catch Deadlock(_) { return [] }

  expect_plain_beginnings(world, diaries)
  _ = expect_true_causes(world, diaries)
  waits.expect_no_needless_wait(world, run_ahead, diaries)
  diaries.flat_map(diary => diary.calls)
}

test "each read and publish is let go at just the moment that it should be" (seed: u32) {
  _ = time_world(seed)
}

test "that holds for 500 worlds, in which plenty of each have to wait" {
  set_time_limit(120s)
  var waited = List<Call>()
  for seed in 0..500 {
    waited += time_world(u32(seed)).filter(call => call.ended > call.began)
  }

  expect 100 < waited.count(call => call.act is :read(_)) < waited.size - 100
}

test "when models stop, the others get what they left, and are let go at once" (seed: u32) {
  _ = time_world(seed, has_stops: true)
}

test "that holds for 1,000 worlds, in which plenty of readers are waiting as their publisher stops" {
  set_time_limit(120s)
  var released = 0
  for seed in 0..1000 {
    calls = time_world(u32(seed), has_stops: true)
    released += calls.count(call => call.cell is none and call.ended > call.began)
  }

  expect released > 50
}

test "maps change no refusal, no amount's sum and no uniform field" (seed: u32) {
  _ = try_world(seed, has_maps: true)
}

test "maps change no wait, whether or not models stop" (seed: u32, has_stops: Bool) {
  _ = time_world(seed, has_stops, has_maps: true)
}

test "limits give the plain coupler's answers, and change no refusal" (seed: u32) {
  _ = try_world(seed, has_limits: true)
}

test "limits change no wait, whether or not models stop" (seed: u32, has_stops: Bool) {
  _ = time_world(seed, has_stops, has_limits: true)
}

// Each remainder has an even chance of being forgotten. Returns how many models failed.
fn try_forgetful_world(seed: u32, has_limits: Bool = false) -> Int {
  world = random_world(seed, has_limits)
  var cast = Cast(world, seed), rng = random.new(~seed)
  for at, need in world.needs {
    if need.rule == :accumulate and rng.below(2) == 0 {
      cast.members[need.reader].forgotten.push(at)
    }
  }

  members = cast.members
  diaries = cast.play(run_ahead: 0) catch Deadlock(_) { return 0 }
  for at, need in world.needs {
    diary = diaries[need.reader]
    if need.rule != :accumulate or diary.failure is not none { continue }
    var published = 0
    for n in 1..=members[need.publisher].model.step_count { published += value(need.publisher, n) }
    expect diary.cells_read(at).sum() == F64(published)
  }

  // Just those fail that forgot an input with a lag or a limit, whatever it held back.
  for model, diary in diaries {
    has_left_some = members[model].forgotten.any(at => {
      world.needs[at].lag > 0 or world.needs[at].limit is not none
    })

    expect diary.failure
      == if has_left_some { some(:unread_remainder("{model}", "amount")) } else { none }
  }

  diaries.count(diary => diary.failure is not none)
}

test "a model that ends without a failure has received all that was published" (seed: u32) {
  _ = try_forgetful_world(seed)
}

test "that holds for 500 worlds, in which plenty of models forget a remainder" {
  set_time_limit(120s)
  var failed = 0
  for seed in 0..500 { failed += try_forgetful_world(u32(seed)) }
  expect failed > 30
}

test "that holds for 1,500 worlds with limits, which make more of those models fail" {
  set_time_limit(120s)
  var more_failed = 0
  for seed in 0..1500 {
    more_failed += try_forgetful_world(u32(seed), has_limits: true) - try_forgetful_world(u32(seed))
  }

  expect more_failed > 5
}

test "a failed read names the model and the step where it began, in 1,000 chains of readers" {
  set_time_limit(120s)
  sim.set_max_delay(0ms)
  var lengths = List<Int>()
  for seed in 0..1000 {
    var rng = random.new(seed)
    world = random_chain(edit rng)
    var cast = Cast(world, u32(seed))
    cast.doom_some()
    for edit member in cast.members { member.is_stubborn = rng.below(2) == 0 }

    diaries = cast.play(run_ahead: 2)
    expect_plain_beginnings(world, diaries)
    waits.expect_no_needless_wait(world, 2, diaries)
    lengths += expect_true_causes(world, diaries)
  }

  expect lengths.count(length => length >= 4) > 20
}

test "no lead of more than a step could be shorter, in 3,000 worlds" {
  set_time_limit(120s)
  var long_leads = 0
  for seed in 0..3000 {
    world = random_world(u32(seed))
    leads = waits.rehearsed_leads(world) catch _ { continue }
    expect world.final_clocks(leads).all(clock => clock == world.length)
    for at, need in world.needs {
      if leads[at] <= world.steps[need.publisher] { continue }
      var shorter = copy leads
      shorter[at] -= 1
      expect world.final_clocks(shorter).any(clock => clock < world.length)
      long_leads += 1
    }
  }

  expect long_leads > 100
}

test "the leads are the plain coupler's, which favors the first input, in 3,000 worlds and webs" {
  set_time_limit(120s)
  var accepted = 0
  for seed in 0..3000 {
    for world in [random_world(u32(seed)), random_web(seed)] {
      leads = waits.rehearsed_leads(world) catch _ {
        expect world.final_clocks().any(clock => clock < world.length)
        continue
      }

      expect leads == world.shortest_leads()
      accepted += 1
    }
  }

  expect accepted > 2000
}

// Three models, two of which read the first one's amount.
const triangle = World {
  steps: [2, 6, 3],
  needs: [
    Need { reader: 1, publisher: 0, rule: :accumulate, lag: 6 },
    Need { reader: 2, publisher: 0, rule: :accumulate, lag: 0 },
    Need { reader: 0, publisher: 1, rule: :interpolate, lag: 0 },
    Need { reader: 0, publisher: 2, rule: :average, lag: 4 },
  ],
  length: 12,
}

test "the answers are the same whichever thread gets the lock first" {
  cast = Cast(triangle, seed: 1, has_maps: each(false, true))
  expect_plain_readings(triangle, cast.race())
}

test "nobody is left waiting when a model stops, whichever thread gets the lock first" {
  var cast = Cast(triangle, seed: 1)
  cast.members[each(0..3)].last_pause = each(1, 4, 7)
  diaries = cast.race()
  expect_plain_beginnings(triangle, diaries)
  _ = expect_true_causes(triangle, diaries)
}
