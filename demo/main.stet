// A day on a strip of coast. The air, the sea and the soil each run on a thread of their own, with
// steps of 10, 60 and 45 minutes. Rain is in micrometers, and temperatures are in Celsius.

import cores
import coupler { Amount, AmountInput, Exchange, Field, FieldInput, Model, Setup }
import math { tau }

const cells = 1000

data Air { model: Model, warmth: Field, rain: Amount, sea_warmth: FieldInput }
data Sea { model: Model, warmth: Field, air_warmth: FieldInput }
data Soil { model: Model, rain: AmountInput, air_warmth: FieldInput }

fn main() {
  // The air needs the sea's current hour, so the sea can't also wait for half of that hour's air.
  var hasty = Setup.new(24h)
  _ = declare(edit hasty, sea_lag: 30m)
  hasty.check() catch deadlock {
    Console.print("With a lag of 30 minutes, the models would wait for each other forever:")
    for wait in deadlock.circle { Console.print("  {wait}") }
  }

  Console.print("\nWith a lag of an hour, they run:")
  var setup = Setup.new(24h)
  (air, sea, soil) = declare(edit setup, sea_lag: 1h)
  with Exchange = setup.start() {
    cores.each(3, core => match core {
      0 => air.run()
      1 => sea.run()
      else => soil.run()
    })
  }
}

fn declare(edit setup: Setup, sea_lag: Duration) -> (Air, Sea, Soil) {
  air = setup.model("air", step: 10m)
  sea = setup.model("sea", step: 1h)
  soil = setup.model("soil", step: 45m)

  air_warmth = setup.field(air, "temperature", initial: List.filled(cells, 14.0))
  sea_warmth = setup.field(sea, "temperature", initial: List.filled(cells, 16.0))
  rain = setup.amount(air, "rain", cells)

  sea_under_air = setup.interpolate(air, sea_warmth)
  air_over_sea = setup.average(sea, air_warmth, lag: sea_lag)
  air_over_soil = setup.interpolate(soil, air_warmth)
  rain_on_soil = setup.accumulate(soil, rain, lag: 15m)

  (
    Air { model: air, warmth: air_warmth, rain, sea_warmth: sea_under_air },
    Sea { model: sea, warmth: sea_warmth, air_warmth: air_over_sea },
    Soil { model: soil, rain: rain_on_soil, air_warmth: air_over_soil },
  )
}

// The sun warms the air, the sea steadies it, and a front comes in during the afternoon.
fn Air.run(self) {
  var warmth = List.filled(cells, 14.0), sea = List.filled(cells, 0.0)
  var rain = List.filled(cells, 0), total = 0
  @model.run(step => {
    @sea_warmth.read(step, edit sea)

    sun = -(tau * step.end.float_seconds() / 86_400.0).cos()
    front = (step.end - 14h) / 1m * 2
    for cell in 0..cells {
      warmth[cell] += 0.5 * sun + 0.1 * (sea[cell] - warmth[cell])
      rain[cell] = max(0, 300 - (cell - front).abs())
    }

    @warmth.publish(step, warmth)
    @rain.publish(step, rain)
    total += rain.sum()
  })

  Console.print("  rain that the air published: {total.with_commas()}")
}

// The sea slowly takes on the air's temperature.
fn Sea.run(self) {
  var warmth = List.filled(cells, 16.0), air = List.filled(cells, 0.0)
  @model.run(step => {
    @air_warmth.read(step, edit air)
    for cell in 0..cells { warmth[cell] += 0.02 * (air[cell] - warmth[cell]) }
    @warmth.publish(step, warmth)
  })
}

// The soil collects the rain, and reports on it every three hours.
fn Soil.run(self) {
  var rain = List.filled(cells, 0), air = List.filled(cells, 0.0), total = 0
  @model.run(step => {
    @rain.read(step, edit rain)
    @air_warmth.read(step, edit air)
    total += rain.sum()
    if step.end % 3h == 0s and step.end < 24h {
      hour = (step.end / 1h).zero_pad(2)
      millimeters = F64(total) / F64(cells) / 1000.0
      Console.print("  {hour}:00  {air[0].to_fixed(1)} C  {millimeters.to_fixed(2)} mm so far")
    }

    if step.is_last {
      @rain.read_remainder(step, edit rain)
      total += rain.sum()
    }
  })

  Console.print("  rain that the soil received: {total.with_commas()}")
}
