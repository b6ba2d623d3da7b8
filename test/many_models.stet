// The time that a setup takes to start should grow with its exchanges, and no faster. This draws
// networks of each shape, and compares the time for each exchange in a small one and a large one.

import coupler { Field, FieldInput, Model, Setup }
import random

const few = 96
const many = 1920

// Paying for every other model takes about 20 times as long, and missing the caches about twice.
const max_slowdown = 6.0

// A `source` has one publisher for all, and a `sink` one reader. In an `ensemble`, each member has
// four models that all exchange, and two more models read every member.
type Shape = tree | chain | source | sink | mesh | ensemble

data Network { shape: Shape, size: Size, seed: Int }
data Member { model: Model, field: Field, inputs: List<FieldInput> = [] }
data TooSlow { shape: Shape, slowdown: F64 }

fn main() {
  for shape in Shape.all {
    slowdown = time_to_start(shape, many) / time_to_start(shape, few)
    Console.print("{shape}: {slowdown.to_fixed(1)} times as long for each exchange")
    if slowdown > max_slowdown { fail TooSlow { shape, slowdown } }
  }
}

// Returns the seconds for each exchange, in the best of three networks.
fn time_to_start(shape: Shape, size: Size) -> F64 {
  var best = F64.infinity()
  for seed in 0..3 {
    var setup = Setup.new(120h)
    members = Network { shape, size, seed }.declare(edit setup)
    began = Clock.monotonic()
    _ = setup.start()
    took = Clock.monotonic() - began
    exchanges = members.sum(member => member.model.step_count * (1 + member.inputs.size))
    best = min(best, took.float_seconds() / F64(exchanges))
  }

  best
}

// Model 0 takes a single step, so that the cycle is the whole run.
fn Network.declare(self, edit setup: Setup) -> List<Member> {
  var rng = random.new(@seed), members = List<Member>()
  for at in 0..=@size {
    model = setup.model("{at}", if at == 0 { 120h } else { [20m, 30m, 1h, 3h][rng.below(4)] })
    members.push(Member { model, field: setup.field(model, "level", [0.0]) })
  }

  for at in 2..=@size {
    for (publisher, reader) in @pairs(at, edit rng) {
      // Reading a later model with no lag can't deadlock, as long as it only reads the far past.
      lag = if publisher > reader { rng.below(3) * 25m } else { 12h }
      input = setup.average(members[reader].model, members[publisher].field, lag)
      members[reader].inputs.push(input)
    }
  }

  members
}

// The publishers and readers that join a model to the ones before it.
fn Network.pairs(self, at: Int, edit rng: random.Rng) -> List<(Int, Int)> {
  match @shape {
    :tree => [(at, 1 + rng.below(at - 1))]
    :chain => [(at, at - 1)]
    :source => [(1, at)]
    :sink => [(at, 1)]
    :mesh => if at > 8 { [(at, at - 1), (at, at - 8)] } else { [(at, at - 1)] }
    :ensemble => {
      var found: List<(Int, Int)> = [(at, 0), (at, 1)]
      for other in at - (at - 2) % 4..at { found += [(at, other), (other, at)] }
      found
    }
  }
}
