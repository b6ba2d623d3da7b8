// Times one publisher and one reader on two threads, with models that do nothing but exchange.

import cores
import coupler { Exchange, GridMap, Overlap, Setup }

type Rule = average | interpolate | accumulate

// Steps are in minutes. `level` is the value in every cell.
data Trial {
  rule: Rule,
  cells: Size,
  publisher_step: Int,
  reader_step: Int,
  level: Int = 1000,
  map: GridMap? = none,
  limit: Int? = none,
}

fn main() {
  for cells in [100, 1_000_000] {
    map = four_overlaps_each(cells)
    for trial in [
      Trial { rule: :average, cells, publisher_step: 10, reader_step: 60 },
      Trial { rule: :interpolate, cells, publisher_step: 60, reader_step: 10 },
      Trial { rule: :accumulate, cells, publisher_step: 10, reader_step: 60 },
      Trial { rule: :accumulate, cells, publisher_step: 10, reader_step: 15 },
      Trial { rule: :accumulate, cells, publisher_step: 10, reader_step: 15, level: 1 << 40 },
      Trial { rule: :average, cells, publisher_step: 10, reader_step: 10, map },
      Trial { rule: :accumulate, cells, publisher_step: 10, reader_step: 10, map },
      Trial { rule: :accumulate, cells, publisher_step: 10, reader_step: 10 },
      Trial { rule: :accumulate, cells, publisher_step: 10, reader_step: 10, limit: 1000 },
      Trial { rule: :accumulate, cells, publisher_step: 10, reader_step: 10, limit: 900 },
    ] {
      hours = if cells == 100 { 20_000 } else if trial.map is none { 100 } else { 20 }
      micros = trial.time(hours * 1h).float_seconds() * 1e6 / F64(hours * 6)
      steps = "{trial.publisher_step}m to {trial.reader_step}m"
      route = if trial.map is none { "" } else { ", through a map" }
      limit = if trial.limit is some(most) { ", limited to {most}" } else { "" }
      Console.print(
        "{trial.rule}, {steps}, {cells} cells of {trial.level}{route}{limit}: {micros.to_fixed(1)} us"
      )
    }
  }

  Console.print("Each time is for one 10-minute step.")
}

// Both grids are square, and each cell lies over the corners of four of the other's.
fn four_overlaps_each(cells: Size) -> GridMap {
  width = cells.isqrt()
  overlaps = List.filled_by(4 * cells, at => {
    Overlap(at / 4, (at / 4 + [0, 1, width, width + 1][at % 4]) % cells, 250_000 + at % 997)
  })

  GridMap(cells, cells, overlaps)
}

fn Trial.time(self, length: Duration) -> Duration {
  var setup = Setup.new(length)
  publisher = setup.model("publisher", @publisher_step * 1m)
  reader = setup.model("reader", @reader_step * 1m)
  began = Clock.monotonic()
  if @rule == :accumulate {
    amount = setup.amount(publisher, "amount", @cells)
    input = setup.accumulate(reader, amount, map: @map, limit: @limit)
    with Exchange = setup.start() {
      cores.each(2, core => {
        var cells = List.filled(@cells, @level)
        if core == 0 {
          publisher.run(step => amount.publish(step, cells))
        } else {
          reader.run(step => {
            input.read(step, edit cells)
            if step.is_last { input.read_remainder(step, edit cells) }
          })
        }
      })
    }
  } else {
    field = setup.field(publisher, "field", List.filled(@cells, 0.0))
    input = if @rule == :average {
      setup.average(reader, field, map: @map)
    } else {
      setup.interpolate(reader, field, map: @map)
    }

    with Exchange = setup.start() {
      cores.each(2, core => {
        var cells = List.filled(@cells, F64(@level))
        if core == 0 {
          publisher.run(step => field.publish(step, cells))
        } else {
          reader.run(step => input.read(step, edit cells))
        }
      })
    }
  }

  Clock.monotonic() - began
}
