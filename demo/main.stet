// A day on a strip of coast. The air, the sea and the soil each run on a thread of their own, with
// steps of 10, 60 and 45 minutes, and each has its own grid. Rain is in liters, and temperatures
// are in Celsius.

import cores
import coupler { Amount, AmountInput, Exchange, Field, FieldInput, GridMap, Model, Overlap, Setup }
import math { tau }

// A row of equal cells, in meters from the strip's western end. The strip is a meter wide.
data Grid { start: Int, cell_length: Int, cells: Size }

// The air covers all 1,000 km, and the shore is in the middle of one of its cells.
const air_grid = Grid { start: 0, cell_length: 1000, cells: 1000 }
const sea_grid = Grid { start: 0, cell_length: 2500, cells: 161 }
const soil_grid = Grid { start: 402_500, cell_length: 250, cells: 2390 }

data Air { model: Model, warmth: Field, rain: Amount, sea_warmth: FieldInput }
data Sea { model: Model, warmth: Field, rain: AmountInput, air_warmth: FieldInput }
data Soil { model: Model, rain: AmountInput, air_warmth: FieldInput }

fn main() {
  // The air needs the sea's current hour, so the sea can't also wait for half of that hour's air.
  var hasty = Setup.new(24h)
  _ = declare(edit hasty, sea_lag: 30m)
  hasty.check() catch deadlock {
    Console.print("With a lag of 30 minutes, the models would wait for each other forever:")
    for wait in deadlock.circle { Console.print("  {wait}") }
  }

  Console.print("\nWith a lag of an hour, they run:")
  var setup = Setup.new(24h)
  (air, sea, soil) = declare(edit setup, sea_lag: 1h)
  with Exchange = setup.start() {
    cores.each(3, core => match core {
      0 => air.run()
      1 => sea.run()
      else => soil.run()
    })
  }
}

fn declare(edit setup: Setup, sea_lag: Duration) -> (Air, Sea, Soil) {
  air = setup.model("air", step: 10m)
  sea = setup.model("sea", step: 1h)
  soil = setup.model("soil", step: 45m)

  air_warmth = setup.field(air, "temperature", initial: List.filled(air_grid.cells, 14.0))
  sea_warmth = setup.field(sea, "temperature", initial: List.filled(sea_grid.cells, 16.0))
  rain = setup.amount(air, "rain", air_grid.cells)

  (air_to_sea, air_to_soil) = coast_maps()
  sea_to_air = GridMap(sea_grid.cells, air_grid.cells, overlaps(sea_grid, air_grid))

  sea_under_air = setup.interpolate(air, sea_warmth, map: sea_to_air)
  air_over_sea = setup.average(sea, air_warmth, lag: sea_lag, map: air_to_sea)
  air_over_soil = setup.interpolate(soil, air_warmth, map: air_to_soil)
  rain_on_sea = setup.accumulate(sea, rain, lag: sea_lag, map: air_to_sea)
  rain_on_soil = setup.accumulate(soil, rain, lag: 15m, map: air_to_soil)

  (
    Air { model: air, warmth: air_warmth, rain, sea_warmth: sea_under_air },
    Sea { model: sea, warmth: sea_warmth, rain: rain_on_sea, air_warmth: air_over_sea },
    Soil { model: soil, rain: rain_on_soil, air_warmth: air_over_soil },
  )
}

// Returns the maps from the air to the sea and to the soil. Each of those has a spare cell after
// its own, for what falls on the other. Both maps list the same sizes in the same order, so they
// round alike, and every liter lands on just one side of the shore.
fn coast_maps() -> (GridMap, GridMap) {
  over_sea = overlaps(air_grid, sea_grid)
  over_soil = overlaps(air_grid, soil_grid)
  (
    GridMap(air_grid.cells, sea_grid.cells + 1, over_sea + sea_grid.to_spare(over_soil)),
    GridMap(air_grid.cells, soil_grid.cells + 1, soil_grid.to_spare(over_sea) + over_soil),
  )
}

fn Grid.to_spare(self, elsewhere: [Overlap]) -> List<Overlap> {
  elsewhere.map(overlap => Overlap { ..overlap, reader_cell: @cells })
}

fn overlaps(publisher: Grid, reader: Grid) -> List<Overlap> {
  var found = List<Overlap>()
  for from in 0..publisher.cells {
    for to in 0..reader.cells {
      west = max(publisher.edge(from), reader.edge(to))
      east = min(publisher.edge(from + 1), reader.edge(to + 1))
      if west < east { found.push(Overlap(from, to, east - west)) }
    }
  }

  found
}

fn Grid.edge(self, cell: Int) -> Int { @start + cell * @cell_length }

// The sun warms the air, the ground steadies it, and a front comes in during the afternoon.
fn Air.run(self) {
  cells = air_grid.cells

  // The sea's map leaves the cells over land as they are.
  var warmth = List.filled(cells, 14.0), ground = List.filled(cells, 12.0)
  var rain = List.filled(cells, 0), total = 0
  @model.run(step => {
    @sea_warmth.read(step, edit ground)

    sun = -(tau * step.end.float_seconds() / 86_400.0).cos()
    front = (step.end - 14h) / 1m * 2
    for cell in 0..cells {
      warmth[cell] += 0.5 * sun + 0.1 * (ground[cell] - warmth[cell])
      rain[cell] = max(0, 300 - (cell - front).abs())
    }

    @warmth.publish(step, warmth)
    @rain.publish(step, rain)
    total += rain.sum()
  })

  Console.print("  rain that the air published: {total.with_commas()}")
}

// The sea slowly takes on the air's temperature, and counts the rain that falls on it.
fn Sea.run(self) {
  cells = sea_grid.cells
  var warmth = List.filled(cells, 16.0), air = List.filled(cells + 1, 0.0)
  var rain = List.filled(cells + 1, 0), total = 0
  @model.run(step => {
    @air_warmth.read(step, edit air)
    @rain.read(step, edit rain)
    total += rain[..cells].sum()
    for cell in 0..cells { warmth[cell] += 0.02 * (air[cell] - warmth[cell]) }
    @warmth.publish(step, warmth)
    if step.is_last {
      @rain.read_remainder(step, edit rain)
      total += rain[..cells].sum()
    }
  })

  Console.print("  rain that the sea received: {total.with_commas()}")
}

// The soil collects the rain, and reports on it every three hours.
fn Soil.run(self) {
  cells = soil_grid.cells
  var rain = List.filled(cells + 1, 0), air = List.filled(cells + 1, 0.0), total = 0
  @model.run(step => {
    @rain.read(step, edit rain)
    @air_warmth.read(step, edit air)
    total += rain[..cells].sum()
    if step.end % 3h == 0s and step.end < 24h {
      hour = (step.end / 1h).zero_pad(2)
      millimeters = F64(total) / F64(cells * soil_grid.cell_length)
      Console.print("  {hour}:00  {air[0].to_fixed(1)} C  {millimeters.to_fixed(2)} mm so far")
    }

    if step.is_last {
      @rain.read_remainder(step, edit rain)
      total += rain[..cells].sum()
    }
  })

  Console.print("  rain that the soil received: {total.with_commas()}")
}
