// Starts an ensemble of 80 members, all of which one model reads in a single step of 360 days.

import coupler { Setup }

const members = 80
const length = 24h * 360
const time_limit = 10s

data TooSlow { took: Duration }

fn main() {
  var setup = Setup.new(length)
  climate = setup.model("climate", length)
  for member in 0..members {
    air = setup.model("air {member}", 10m)
    warmth = setup.field(air, "warmth", [0.0])
    for (name, step) in [("sea", 1h), ("soil", 45m)] {
      ground = setup.model("{name} {member}", step)
      _ = setup.average(ground, warmth)
      _ = setup.interpolate(air, setup.field(ground, "warmth", [0.0]), lag: 1h)
    }

    _ = setup.interpolate(climate, warmth)
  }

  began = Clock.monotonic()
  _ = setup.start()
  took = Clock.monotonic() - began
  Console.print("started in {took}")
  if took > time_limit { fail TooSlow { took } }
}
