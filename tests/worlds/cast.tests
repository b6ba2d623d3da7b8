// Declares a world on the real coupler, and plays it.

import cores
import coupler { Exchange, Setup }
import random
import tasks
import /tests/plain { World }
import /tests/plain_waits { Diary }
import ./members { Member, declare }

// A test may give the members their faults before they're played. `seed` decides their pauses.
pub data Cast { setup: Setup, members: List<Member>, seed: u32 }

pub fn Cast.new(world: World, seed: u32, has_maps: Bool = false) -> Cast {
  var setup = Setup.new(world.length * 1s)
  members = declare(edit setup, world, has_maps)
  Cast { setup, members, seed }
}

// About half of the models blow up, anywhere from before their first duty to after their last.
pub fn Cast.doom_some(edit self) {
  var rng = random.new(~@seed)
  for edit member in @members {
    pauses = member.model.step_count * (member.duties.size + 1)
    if rng.below(2) == 0 { member.last_pause = 1 + rng.below(pauses) }
  }
}

// Runs each member as a task, or fails if the setup is refused.
pub fn Cast.play(take self, run_ahead: Size) -> List<Diary> {
  Cast { setup, members, seed } = take self
  with Exchange = setup.start(run_ahead) { tasks.map(members, member => member.play(seed)) }
}

// Runs each member on a thread, in simulated orders and with no room to spare.
pub fn Cast.race(take self) -> List<Diary> {
  Cast { setup, members, seed } = take self
  with Exchange = setup.start(run_ahead: 0) {
    simulate(only: [], () => cores.map(members, member => member.play(seed)))
  }
}
