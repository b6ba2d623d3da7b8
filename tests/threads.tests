// Models on threads of their own, some of which fail.

import coupler { Exchange, Setup }
import random
import sim
import tasks
import /demo/threads { ModelsFailed, run_apart }
import ./storms { Storm }

const step_count = 6

// A model fails or panics at the start of a step, or fails before it has called `run`.
type Fate = lasts | fails_in(Int) | panics_in(Int) | never_begins

data BlewUp {}

// How many steps each model has finished.
type Record { steps: List<Int> }

fn Record.add_step(edit self, model: Int) { @steps[model] += 1 }
fn Record.all(self) -> List<Int> { @steps }

locked port Finished = Record { add_step, all }

fn random_fate(edit rng: random.Rng) -> Fate {
  match rng.below(7) {
    0 | 1 => :fails_in(rng.below(step_count))
    2 => :panics_in(rng.below(step_count))
    3 => :never_begins
    else => :lasts
  }
}

table steps_allowed(fate: Fate) -> Int {
  :lasts           => step_count
  :fails_in(step)  => step
  :panics_in(step) => step
  :never_begins    => 0
}

// Each model but the first accumulates the rain of an earlier one.
test "each model gets as far as its own fate and its publisher allow, and each failure is told" (
  seed: u32,
) {
  var rng = random.new(seed), setup = Setup.new(step_count * 1h)
  fates = List.filled_by(2 + rng.below(4), _ => random_fate(edit rng))
  models = List.filled_by(fates.size, at => setup.model("{at}", 1h))
  amounts = models.map(model => setup.amount(model, "rain", 1))
  sources = List.filled_by(fates.size - 1, at => rng.below(at + 1))
  inputs =
    List.filled_by(sources.size, at => setup.accumulate(models[at + 1], amounts[sources[at]]))
  pauses = fates.map(_ => rng.below(3) * 1s)

  var expected = fates.map(steps_allowed), failed = 0
  for at, source in sources { expected[at + 1] = min(expected[at + 1], expected[source]) }

  sim.allow_panics(fates.size)
  with Exchange = setup.start(), Finished = Record { steps: List.filled(fates.size, 0) } {
    run_apart(models, at => {
      if fates[at] == :never_begins { fail BlewUp {} }
      var cells = [0]
      models[at].run(step => {
        _ = tasks.sleep(pauses[at])
        if fates[at] == :fails_in(step.index) { fail BlewUp {} }
        if fates[at] == :panics_in(step.index) { panic("a bug in the model") }
        if at > 0 { inputs[at - 1].read(step, edit cells) }
        amounts[at].publish(step, [1])
        Finished.add_step(at)
      })
    }) catch ModelsFailed(failure) {
      failed = failure.count
    }

    expect Finished.all() == expected
  }

  expect failed == expected.count(steps => steps < step_count)
  for at, steps in expected {
    reports = Log.line.calls.count(call => "{call.args.s}".starts_with("\"{at}\" failed: "))
    expect reports == Int(steps < step_count)
  }
}

// These are the models of README.md's first example.
test "a thread that fails before its run begins is the cause of its reader's failure" {
  storm = Storm { grids: List.filled(6, [5, 0]), air_step: 20m, soil_step: 30m, lag: 20m }
  (setup, pair) = storm.declare()
  with Exchange = setup.start() {
    expect run_apart([pair.air, pair.soil], core => {
      if core == 0 { fail BlewUp {} }
      var fallen = [0, 0]
      pair.soil.run(step => {
        pair.rain_on_soil.read(step, edit fallen)
        Console.print("{fallen[0]}")
      })
    }) fails ModelsFailed { count: 2 }
  }

  stoppage = "air has stopped publishing rain; the failure began with air, in its step at 0s"
  expect Console.print never called
  expect Log.line.calls.map(call => "{call.args.s}")
    == ["\"air\" failed: BlewUp", "\"soil\" failed: \"{stoppage}\""]
}
