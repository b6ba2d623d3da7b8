// Runs three models on real threads. Small grids make them race for the lock, and grids of a
// million cells show whether history is recycled.

import cores
import coupler { AmountInput, Exchange, Setup }
import ./full_size_helpers { check_peak_memory, shower }

// Each large run publishes 288 grids of 8 MB, and its models hold 3 of their own.
const max_peak_megabytes = 250

data WrongRain { cell: Int, received: Int, published: Int }
data OverLimit { step: Int }
data WrongWarmth { step: Int }

fn main() {
  // A cell's rain is about 80 in each of the soil's steps, so some is always waiting behind 75.
  for limit in [none, some(75)] {
    forecast(cells: 3, length: 24h * 1000, limit)
    forecast(cells: 1_000_000, length: 24h, limit)
  }

  check_peak_memory(max_peak_megabytes)
}

// The air reads nothing, so only the coupler keeps it from running away.
fn forecast(cells: Size, length: Duration, limit: Int?) {
  var setup = Setup.new(length)
  air = setup.model("air", 10m)
  sea = setup.model("sea", 1h)
  soil = setup.model("soil", 16m)
  rain = setup.amount(air, "rain", cells)
  warmth = setup.field(air, "warmth", List.filled(cells, 0.0))
  mean_warmth = setup.average(sea, warmth)
  rain_on_soil = setup.accumulate(soil, rain, lag: 7m, limit: limit)

  with Exchange = setup.start() {
    cores.each(3, core => match core {
      0 => air.run(step => {
        rain.publish_by(step, cell => shower(step.index, cell))
        warmth.publish_by(step, _ => F64(step.index))
      })
      1 => {
        var mean = List.filled(cells, 0.0)
        sea.run(step => {
          mean_warmth.read(step, edit mean)
          if mean.any(value => value != F64(6 * step.index) + 2.5) {
            fail WrongWarmth { step: step.index }
          }
        })
      }
      else => {
        for cell, received in soak(soil, rain_on_soil, cells, limit) {
          var published = 0
          for index in 0..air.step_count { published += shower(index, cell) }
          if received != published { fail WrongRain { cell, received, published } }
        }
      }
    })
  }
}

// Returns all the rain that each cell received.
fn soak(soil: coupler.Model, rain: AmountInput, cells: Size, limit: Int?) -> List<Int> {
  var fallen = List.filled(cells, 0), totals = List.filled(cells, 0)
  soil.run(step => {
    rain.read(step, edit fallen)
    if limit is some(most) and fallen.any(amount => amount > most) {
      fail OverLimit { step: step.index }
    }

    for cell, amount in fallen { totals[cell] += amount }
    if step.is_last {
      rain.read_remainder(step, edit fallen)
      for cell, amount in fallen { totals[cell] += amount }
    }
  })

  totals
}
