// Counts all the memory that a run asks for, freed or not, to see that its grids are used again.

import coupler { Exchange, GridMap, Overlap, Setup }
import sim
import tasks

const cells = 100_000
const grid_bytes = 8 * cells

type Way = copied | computed

// The air publishes 24 grids of each kind. The soil reads them all, two or three at a time.
fn grids_made(way: Way, run_ahead: Size) -> Int {
  var setup = Setup.new(4h)
  air = setup.model("air", 10m)
  soil = setup.model("soil", 20m)
  (air_reals, air_amounts) = (List.filled(cells, 1.0), List.filled(cells, 1))
  warmth = setup.field(air, "warmth", air_reals)
  rain = setup.amount(air, "rain", cells)
  mean_warmth = setup.average(soil, warmth, lag: 5m)
  rain_on_soil = setup.accumulate(soil, rain)

  var soil_reals = List.filled(cells, 0.0), soil_amounts = List.filled(cells, 0)
  bytes = with Exchange = setup.start(run_ahead) {
    sim.bytes_allocated(() => {
      _ = tasks.all(
        () => soil.run(step => {
          _ = tasks.sleep(1s)  // This lets the air get as far ahead as it may.
          mean_warmth.read(step, edit soil_reals)
          rain_on_soil.read(step, edit soil_amounts)
        }),
        () => air.run(step => match way {
          :copied => {
            warmth.publish(step, air_reals)
            rain.publish(step, air_amounts)
          }
          :computed => {
            warmth.publish_by(step, _ => 1.0)
            rain.publish_by(step, _ => 1)
          }
        }),
      )
    })
  }

  bytes / grid_bytes
}

// Each kind needs two grids for a read. The third that an average cuts starts as the initial one.
test "a run only makes as many grids as are in use at once" {
  run_ahead = each(0, 3)
  expect grids_made(each(Way.all), run_ahead) == 2 * (2 + run_ahead)
}

test "a grid that nobody reads is never made" {
  var setup = Setup.new(4h)
  air = setup.model("air", 10m)
  rain = setup.amount(air, "rain", cells)
  with Exchange = setup.start() {
    expect sim.bytes_allocated(() => air.run(step => rain.publish_by(step, _ => 1))) < grid_bytes
  }
}

// The soil spends the day waiting for the sea, which waits for the air. Neither needs the radar.
test "a publisher doesn't pile up grids for a reader that's held up elsewhere" {
  var setup = Setup.new(24h), made = 0
  air = setup.model("air", 1m)
  sea = setup.model("sea", 24h)
  soil = setup.model("soil", 1m)
  radar = setup.model("radar", 1m)
  rain = setup.amount(radar, "rain", 1)
  _ = setup.interpolate(sea, setup.field(air, "wind", [0.0]))
  _ = setup.interpolate(soil, setup.field(sea, "level", [0.0]))
  _ = setup.accumulate(soil, rain)

  with Exchange = setup.start(run_ahead: 2) {
    tasks.limit_waits(1s, () => radar.run(step => {
      rain.publish(step, [1])
      made += 1
    })) catch :interrupted {}
  }

  expect made == 3
}

fn one_to_one() -> GridMap {
  GridMap(cells, cells, List.filled_by(cells, cell => Overlap(cell, cell, 1)))
}

test "a map is stored once, however many inputs it serves" {
  map = one_to_one()
  bytes = sim.bytes_allocated(() => {
    var setup = Setup.new(1h)
    air = setup.model("air", 1h)
    soil = setup.model("soil", 1h)
    rain = setup.amount(air, "rain", cells)
    for _ in 0..5 { _ = setup.accumulate(soil, rain, map: map) }
    _ = setup.start()
  })

  expect bytes < grid_bytes
}

// The air's rain comes back to it two steps later, so three grids are in use at once.
fn grids_published_into(map: GridMap?) -> Int {
  var setup = Setup.new(8h), fallen = List.filled(cells, 0), bytes = 0
  air = setup.model("air", 1h)
  rain = setup.amount(air, "rain", cells)
  earlier_rain = setup.accumulate(air, rain, lag: 2h, map: map)
  with Exchange = setup.start() {
    air.run(step => {
      bytes += sim.bytes_allocated(() => rain.publish_by(step, _ => 1))
      earlier_rain.read(step, edit fallen)
      if step.is_last { earlier_rain.read_remainder(step, edit fallen) }
    })
  }

  bytes / grid_bytes
}

test "a map doesn't make a history any longer" {
  expect grids_published_into(none) == 3
  expect grids_published_into(one_to_one()) == 3
}
