// A field's read shouldn't pay for cells that its map doesn't name. This times random maps on grids
// that just hold them, and again with their cells spread over a large publisher's or reader's grid.

import coupler { Exchange, GridMap, Overlap, Setup }
import random

const named_cells = 50
const spread = 4000

// Paying for the other cells takes hundreds of times as long, so this leaves room for noise.
const max_slowdown = 10

// The map names one in `publisher_spread` of the publisher's cells, and so for the reader's.
data Trial { seed: Int, publisher_spread: Size = 1, reader_spread: Size = 1 }
data TooSlow { trial: Trial, took: Duration, compact_took: Duration }

fn main() {
  for seed in 0..12 {
    compact_took = Trial { seed }.time()
    for trial in [Trial { seed, publisher_spread: spread }, Trial { seed, reader_spread: spread }] {
      took = trial.time()
      if took > compact_took * max_slowdown { fail TooSlow { trial, took, compact_took } }
    }
  }
}

fn Trial.map(self, edit rng: random.Rng) -> GridMap {
  overlaps = List.filled_by(named_cells * (1 + rng.below(4)), _ => {
    (from, to) = (rng.below(named_cells), rng.below(named_cells))
    Overlap(from * @publisher_spread, to * @reader_spread, 1 + rng.below(9))
  })

  GridMap(named_cells * @publisher_spread, named_cells * @reader_spread, overlaps)
}

// Returns the median time of a read, which a busy machine hardly changes.
fn Trial.time(self) -> Duration {
  var rng = random.new(@seed), setup = Setup.new(6h), times = List<Duration>()
  air = setup.model("air", [4m, 15m, 1h][rng.below(3)])
  harbor = setup.model("harbor", [1m, 10m][rng.below(2)])
  field = setup.field(air, "level", List.filled(named_cells * @publisher_spread, 0.0))
  (lag, map) = (rng.below(4) * 1m, @map(edit rng))
  input = if @seed % 2 == 0 {
    setup.average(harbor, field, lag, map)
  } else {
    setup.interpolate(harbor, field, lag, map)
  }

  var cells = List.filled(named_cells * @reader_spread, 0.0)
  with Exchange = setup.start(run_ahead: air.step_count) {
    air.run(step => field.publish_by(step, cell => F64(step.index + cell)))
    harbor.run(step => {
      began = Clock.monotonic()
      input.read(step, edit cells)
      times.push(Clock.monotonic() - began)
    })
  }

  // The clock counts whole microseconds.
  times.sorted()[times.size / 2] + 1us
}
