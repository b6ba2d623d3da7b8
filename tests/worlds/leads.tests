// The deadlock check gives each publisher just the leads that its world needs.

import /tests/plain_waits { rehearsed_leads }
import ./drawing { random_web, random_world }

test "no lead of more than a step could be shorter, in 3,000 worlds" {
  set_time_limit(120s)
  var long_leads = 0
  for seed in 0..3000 {
    world = random_world(u32(seed))
    leads = rehearsed_leads(world) catch _ { continue }
    expect world.final_clocks(leads).all(clock => clock == world.length)
    for at, need in world.needs {
      if leads[at] <= world.steps[need.publisher] { continue }
      var shorter = copy leads
      shorter[at] -= 1
      expect world.final_clocks(shorter).any(clock => clock < world.length)
      long_leads += 1
    }
  }

  expect long_leads > 100
}

test "the leads are the plain coupler's, which favors the first input, in 3,000 worlds and webs" {
  set_time_limit(120s)
  var accepted = 0
  for seed in 0..3000 {
    for world in [random_world(u32(seed)), random_web(seed)] {
      leads = rehearsed_leads(world) catch _ {
        expect world.final_clocks().any(clock => clock < world.length)
        continue
      }

      expect leads == world.shortest_leads()
      accepted += 1
    }
  }

  expect accepted > 2000
}
