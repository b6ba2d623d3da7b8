// A harbor reads 100 cells of a million through a map, every 10 seconds for a day.

import coupler { Exchange, GridMap, Overlap, Setup }
import tasks

const air_cells = 1_000_000
const harbor_cells = 100

// Each run takes about a tenth of a second, so this leaves room for a slow or busy machine.
const time_limit = 5s

type Rule = average | interpolate

data WrongValue { read: Int, cell: Int, value: F64 }
data WrongTotal { total: F64 }
data TooSlow { took: Duration }

fn main() {
  for rule in Rule.all {
    for has_nans in [false, true] {
      began = Clock.monotonic()
      total = read_for_a_day(rule, has_nans)
      took = Clock.monotonic() - began
      Console.print("{rule}: {took}")
      if rule == :interpolate and total.round() != 3_775_680_000.0 { fail WrongTotal { total } }
      if took > time_limit { fail TooSlow { took } }
    }
  }
}

// Cell c is 360h + c at the end of hour h, unless the harbor doesn't read it and it's a NaN.
fn level(hour: Int, cell: Int, has_nans: Bool) -> F64 {
  if has_nans and cell >= harbor_cells { 0.0 / 0.0 } else { F64(360 * hour + cell) }
}

// Returns the sum of all the reads.
fn read_for_a_day(rule: Rule, has_nans: Bool) -> F64 {
  var setup = Setup.new(24h)
  air = setup.model("air", 1h)
  harbor = setup.model("harbor", 10s)
  field = setup.field(air, "level", List.filled_by(air_cells, cell => level(0, cell, has_nans)))
  map = GridMap(air_cells, harbor_cells, List.filled_by(harbor_cells, at => Overlap(at, at, 1)))
  input = match rule {
    :average => setup.average(harbor, field, map: map)
    :interpolate => setup.interpolate(harbor, field, map: map)
  }

  var cells = List.filled(harbor_cells, 0.0), total = 0.0
  with Exchange = setup.start() {
    _ = tasks.all(
      () => harbor.run(step => {
        input.read(step, edit cells)
        read = step.index + 1
        expected = if rule == :average { read.round_up(360) } else { read }
        for cell, value in cells {
          if not (value - F64(expected + cell)).abs() < 1e-9 {
            fail WrongValue { read, cell, value }
          }

          total += value
        }
      }),
      () => air.run(step => field.publish_by(step, cell => level(step.index + 1, cell, has_nans))),
    )
  }

  total
}
