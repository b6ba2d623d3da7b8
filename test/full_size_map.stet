// Reads through a map of a million cells a side, on real threads. Each of the air's cells lies over
// the corners of four of the soil's, and the four million overlaps are listed in a random order.

import cores
import coupler { Exchange, GridMap, Overlap, Setup }
import random
import ./full_size_helpers { check_peak_memory, shower }

const width = 1000
const cells = width * width

// The map takes about 200 MB, so a second copy wouldn't fit, and nor would anything that was kept
// from each read.
const max_peak_megabytes = 400

// The sizes of a cell's overlaps, which add up to 10.
const corners = [(0, 1), (1, 2), (width, 3), (width + 1, 4)]

data WrongRain { cell: Int, received: Int, tenths_due: Int }
data WrongSum { step: Int }
data WrongWarmth { step: Int }

fn main() {
  map = shuffled_map()
  var setup = Setup.new(12h)
  air = setup.model("air", 20m)
  soil = setup.model("soil", 30m)
  rain = setup.amount(air, "rain", cells)
  warmth = setup.field(air, "warmth", List.filled(cells, 0.1))
  rain_above = setup.accumulate(soil, rain, lag: 7m)
  rain_on_soil = setup.accumulate(soil, rain, lag: 7m, map: map)
  mean_warmth = setup.average(soil, warmth, map: map)

  with Exchange = setup.start(run_ahead: 0) {
    cores.each(2, core => {
      if core == 0 {
        air.run(step => {
          rain.publish_by(step, cell => shower(step.index, cell))
          warmth.publish_by(step, _ => 0.1)
        })

        return
      }

      var above = List.filled(cells, 0), fallen = copy above, totals = copy above
      var mean = List.filled(cells, 0.0)
      soil.run(step => {
        mean_warmth.read(step, edit mean)
        if mean.any(value => value != 0.1) { fail WrongWarmth { step: step.index } }

        rain_above.read(step, edit above)
        rain_on_soil.read(step, edit fallen)
        if fallen.sum() != above.sum() { fail WrongSum { step: step.index } }
        for cell, amount in fallen { totals[cell] += amount }
        if step.is_last {
          rain_above.read_remainder(step, edit above)
          rain_on_soil.read_remainder(step, edit fallen)
          for cell, amount in fallen { totals[cell] += amount }
        }
      })

      check_drift(totals, air.step_count)
    })
  }

  check_peak_memory(max_peak_megabytes)
}

fn shuffled_map() -> GridMap {
  var rng = random.new(1)
  var overlaps = List.filled_by(4 * cells, at => {
    (offset, size) = corners[at % 4]
    Overlap(at / 4, (at / 4 + offset) % cells, size)
  })

  rng.shuffle(edit overlaps)
  GridMap(cells, cells, overlaps)
}

// Each of a cell's four overlaps has to be less than four units from its proportion.
fn check_drift(totals: [Int], step_count: Int) {
  for cell, received in totals {
    var tenths_due = 0
    for (offset, size) in corners {
      for step in 0..step_count {
        tenths_due += size * shower(step, (cell - offset).floor_mod(cells))
      }
    }

    if (10 * received - tenths_due).abs() >= 160 { fail WrongRain { cell, received, tenths_due } }
  }
}
