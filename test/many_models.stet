// The time that a setup takes to start, and to run, should grow with its exchanges and no faster.
// This draws networks of each shape, and compares the time for each exchange in a small one and a
// large one.

import coupler { Exchange, Field, FieldInput, Model, Setup }
import random
import tasks

const few = 96
const many = 1920

// Paying for every other model takes about 10 times as long, and missing the caches about twice.
const max_slowdown = 5.0

// A `source` has one publisher for all, and a `sink` one reader. In an `ensemble`, each member has
// four models that all exchange, and two more models read every member.
type Shape = tree | chain | source | sink | mesh | ensemble

data Network { shape: Shape, size: Size, seed: Int }
data Member { model: Model, field: Field, inputs: List<FieldInput> = [] }
data TooSlow { shape: Shape, slowdown: Times }

data Times { start: F64, run: F64 }

fn main() {
  for shape in Shape.all {
    // A busy machine may spoil one try, but hardly three.
    for attempt in 1..=3 {
      (small, large) = (time_for_each(shape, few), time_for_each(shape, many))
      slowdown = Times { start: large.start / small.start, run: large.run / small.run }
      Console.print("{shape}: {slowdown}")
      if max(slowdown.start, slowdown.run) <= max_slowdown { break }
      if attempt == 3 { fail TooSlow { shape, slowdown } }
    }
  }
}

// Returns the seconds for each exchange, in enough networks to have `many` models in all.
fn time_for_each(shape: Shape, size: Size) -> Times {
  var starting = 0s, running = 0s, exchanges = 0
  for seed in 0..many / size {
    var setup = Setup.new(120h)
    members = Network { shape, size, seed }.declare(edit setup)
    exchanges += members.sum(member => member.model.step_count * (1 + member.inputs.size))

    began = Clock.monotonic()
    hub = setup.start()
    started = Clock.monotonic()
    with Exchange = hub { tasks.each_index(members.size, at => members[at].run()) }
    starting += started - began
    running += Clock.monotonic() - started
  }

  Times {
    start: starting.float_seconds() / F64(exchanges),
    run: running.float_seconds() / F64(exchanges),
  }
}

fn Member.run(self) {
  var cells = [0.0]
  @model.run(step => {
    for input in @inputs { input.read(step, edit cells) }
    @field.publish(step, cells)
  })
}

// Model 0 takes a single step, so that the cycle is the whole run.
fn Network.declare(self, edit setup: Setup) -> List<Member> {
  var rng = random.new(@seed), members = List<Member>()
  for at in 0..=@size {
    model = setup.model("{at}", if at == 0 { 120h } else { [20m, 30m, 1h, 3h][rng.below(4)] })
    members.push(Member { model, field: setup.field(model, "level", [0.0]) })
  }

  for at in 2..=@size {
    for (publisher, reader) in @pairs(at, edit rng) {
      // Reading a later model with no lag can't deadlock, as long as it only reads the far past.
      lag = if publisher > reader { rng.below(3) * 25m } else { 12h }
      input = setup.average(members[reader].model, members[publisher].field, lag)
      members[reader].inputs.push(input)
    }
  }

  members
}

// The publishers and readers that join a model to the ones before it.
fn Network.pairs(self, at: Int, edit rng: random.Rng) -> List<(Int, Int)> {
  match @shape {
    :tree => [(at, 1 + rng.below(at - 1))]
    :chain => [(at, at - 1)]
    :source => [(1, at)]
    :sink => [(at, 1)]
    :mesh => if at > 8 { [(at, at - 1), (at, at - 8)] } else { [(at, at - 1)] }
    :ensemble => {
      var found: List<(Int, Int)> = [(at, 0), (at, 1)]
      for other in at - (at - 2) % 4..at { found += [(at, other), (other, at)] }
      found
    }
  }
}
