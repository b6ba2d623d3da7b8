// The setup that most tests of amounts use, in which the air publishes rain and the soil reads it.

import cores
import coupler { Amount, AmountInput, Exchange, GridMap, Model, Overlap, RunError, Setup, Step }
import tasks

// The air publishes one of `grids` in each of its steps, and the run ends with the last.
pub data Storm {
  grids: List<List<Int>>,
  air_step: Duration = 1m,
  soil_step: Duration = 1m,
  soil_cells: Size = 1,
  lag: Duration = 0s,
  map: GridMap? = none,
  limit: Int? = none,
}

// A storm's models and handles.
pub data Pair { storm: Storm, air: Model, soil: Model, rain: Amount, rain_on_soil: AmountInput }

pub fn halves() -> GridMap { GridMap(1, 2, [Overlap(0, 0, 1), Overlap(0, 1, 1)]) }

pub fn Storm.declare(self) -> (Setup, Pair) {
  var setup = Setup.new(@grids.size * @air_step)
  air = setup.model("air", @air_step)
  soil = setup.model("soil", @soil_step)
  rain = setup.amount(air, "rain", @grids[0].size)
  rain_on_soil = setup.accumulate(soil, rain, @lag, @map, @limit)
  (setup, Pair { storm: self, air, soil, rain, rain_on_soil })
}

// The air sleeps for `delay` before each step, if that's given.
pub fn Pair.run_air(self, delay: Duration? = none) {
  @air.run(step => {
    if delay is some(time) { _ = tasks.sleep(time) }
    @rain.publish(step, @storm.grids[step.index])
  })
}

// Adds what the soil reads in each of its steps to `reads`, and then its remainder if it asks.
pub fn Pair.run_soil(self, edit reads: List<List<Int>>, with_remainder: Bool = false) {
  var cells = List.filled(@storm.soil_cells, -1)
  @soil.run(step => {
    @rain_on_soil.read(step, edit cells)
    reads.push(cells)
    if step.is_last and with_remainder { reads.push(@remainder(step)) }
  })
}

pub fn Pair.remainder(self, step: Step) -> List<Int> {
  var cells = List.filled(@storm.soil_cells, -1)
  @rain_on_soil.read_remainder(step, edit cells)
  cells
}

// Returns what the soil reads, or fails as its run does. That has to be the same whether it waits
// for the air or the air has already finished.
pub fn Storm.reads(self, with_remainder: Bool = true) -> List<List<Int>> {
  outcome = @play(with_remainder, is_air_first: false)
  expect @play(with_remainder, is_air_first: true) == outcome
  if outcome.failure is some(error) { fail error }
  outcome.reads
}

data Outcome { reads: List<List<Int>>, failure: RunError? = none }

fn Storm.play(self, with_remainder: Bool, is_air_first: Bool) -> Outcome {
  (setup, pair) = @declare()
  var reads = List<List<Int>>()
  with Exchange = setup.start(run_ahead: if is_air_first { @grids.size } else { 2 }) {
    if is_air_first { pair.run_air() }
    _ = tasks.all(
      () => pair.run_soil(edit reads, with_remainder),
      () => if not is_air_first { pair.run_air() },
    ) catch error {
      return Outcome { reads, failure: error }
    }
  }

  Outcome { reads }
}

// Like `reads`, but two threads race to make each step's read, in simulated orders.
pub fn Storm.raced_reads(self, with_remainder: Bool = true) -> List<List<Int>> {
  (setup, pair) = @declare()
  var reads = List<List<Int>>()
  with Exchange = setup.start() {
    pair.run_air()
    simulate(only: [], () => pair.soil.run(step => {
      tries = cores.map([0, 1], _ => {
        var cells = List.filled(@soil_cells, -1)
        pair.rain_on_soil.read(step, edit cells) catch :out_of_turn(_) { return none }
        some(cells)
      })

      reads += tries.filter_map(cells => cells)
      if step.is_last and with_remainder { reads.push(pair.remainder(step)) }
    }))
  }

  reads
}
