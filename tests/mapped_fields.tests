// Reading a field on the reader's own grid.

import coupler { Exchange, GridMap, Overlap, Setup }
import random

const nan = 0.0 / 0.0

data BlewUp {}

// The soil's third cell has no overlap.
fn patchwork() -> GridMap {
  GridMap(3, 3, [Overlap(0, 0, 3), Overlap(1, 0, 1), Overlap(1, 1, 2), Overlap(2, 1, 2)])
}

// What a reader whose cells hold -1 gets from one step of the air.
fn read_through(map: GridMap, reader_cells: Size, published: [F64]) -> List<F64> {
  var setup = Setup.new(1h), cells = List.filled(reader_cells, -1.0)
  air = setup.model("air", 1h)
  soil = setup.model("soil", 1h)
  warmth = setup.field(air, "warmth", List.filled(published.size, 0.0))
  mean_warmth = setup.average(soil, warmth, map: map)
  with Exchange = setup.start() {
    air.run(step => warmth.publish(step, published))
    soil.run(step => mean_warmth.read(step, edit cells))
  }

  cells
}

test "one map serves an average and an interpolation" {
  var setup = Setup.new(1h), mean = [-1.0, -1.0, -1.0], latest = [-1.0, -1.0, -1.0]
  air = setup.model("air", 30m)
  soil = setup.model("soil", 1h)
  warmth = setup.field(air, "warmth", [0.0, 0.0, 0.0])
  map = patchwork()
  mean_warmth = setup.average(soil, warmth, map: map)
  latest_warmth = setup.interpolate(soil, warmth, map: map)
  with Exchange = setup.start() {
    air.run(step => warmth.publish(step, [[10.0, 20.0, 30.0], [14.0, 24.0, 38.0]][step.index]))
    soil.run(step => {
      mean_warmth.read(step, edit mean)
      latest_warmth.read(step, edit latest)
    })
  }

  expect mean == [14.5, 28.0, -1.0]
  expect latest == [16.5, 31.0, -1.0]
}

test "a NaN or an infinity only affects the cells that it overlaps" {
  cells = read_through(patchwork(), 3, [10.0, 20.0, nan])
  expect cells[0] == 12.5 and cells[1].is_nan() and cells[2] == -1.0
  expect read_through(patchwork(), 3, [F64.infinity(), 20.0, 30.0]) == [F64.infinity(), 25.0, -1.0]
}

test "a field that's the same everywhere arrives unchanged" {
  level = each(0.1, 1.7e308)
  map = GridMap(3, 1, [Overlap(0, 0, 1), Overlap(1, 0, 7), Overlap(2, 0, 3)])
  expect read_through(map, 1, [level, level, level]) == [level]
}

test "a publisher's cell that has no overlap is ignored" {
  map = GridMap(3, 2, [Overlap(0, 0, 1), Overlap(2, 1, 1)])
  expect read_through(map, 2, [1.0, nan, 3.0]) == [1.0, 3.0]
}

test "on a large grid, only the few cells that have an overlap are set" {
  map = GridMap(9, 7, [Overlap(7, 5, 3), Overlap(4, 5, 1), Overlap(7, 1, 7)])
  published = [nan, nan, nan, nan, 4.0, nan, nan, 8.0, nan]
  expect read_through(map, 7, published) == [-1.0, 8.0, -1.0, -1.0, -1.0, 7.0, -1.0]
}

test "few cells are interpolated with a lag" {
  grids = [(0.0, 4.0), (8.0, 20.0), (16.0, 36.0)].map(((fourth, seventh)) => {
    [nan, nan, nan, nan, fourth, nan, nan, seventh, nan]
  })

  var setup = Setup.new(2h), cells = List.filled(7, -1.0)
  air = setup.model("air", 1h)
  soil = setup.model("soil", 30m)
  warmth = setup.field(air, "warmth", grids[0])
  map = GridMap(9, 7, [Overlap(7, 5, 3), Overlap(4, 5, 1)])
  last_warmth = setup.interpolate(soil, warmth, lag: 30m, map: map)
  with Exchange = setup.start() {
    air.run(step => warmth.publish(step, grids[step.index + 1]))
    soil.run(step => {
      last_warmth.read(step, edit cells)
      expect cells == [-1.0, -1.0, -1.0, -1.0, -1.0, [3.0, 10.0, 17.0, 24.0][step.index], -1.0]
    })
  }
}

test "a read through a map with no overlaps still depends on its publisher" {
  var setup = Setup.new(2h), cells = [-1.0, -1.0], reads = List<List<F64>>(), shown = ""
  air = setup.model("air", 1h)
  soil = setup.model("soil", 1h)
  warmth = setup.field(air, "warmth", [0.0, 0.0, 0.0])
  mean_warmth = setup.average(soil, warmth, map: GridMap(3, 2, []))
  with Exchange = setup.start() {
    expect air.run(step => {
      if step.index == 1 { fail BlewUp {} }
      warmth.publish(step, [1.0, 2.0, 3.0])
    }) fails BlewUp {}

    soil.run(step => {
      mean_warmth.read(step, edit cells)
      reads.push(cells)
    }) catch error {
      shown = "{error}"
    }
  }

  expect reads == [[-1.0, -1.0]]
  expect shown
    == "air has stopped publishing warmth; the failure began with air, in its step at 3600s"
}

test "a pair of cells that's listed twice counts twice" {
  map = GridMap(2, 1, [Overlap(1, 0, 1), Overlap(0, 0, 2), Overlap(1, 0, 5)])
  expect read_through(map, 1, [0.0, 8.0]) == [6.0]
}

test "a read has to have the reader's number of cells" {
  map = GridMap(3, 2, [Overlap(0, 0, 1)])
  expect read_through(map, each(1, 3), [1.0, 2.0, 3.0]) fails :wrong_size("warmth")
}

test "the initial grid comes through the map too" {
  var setup = Setup.new(1h), cells = [-1.0, -1.0, -1.0]
  air = setup.model("air", 1h)
  soil = setup.model("soil", 1h)
  warmth = setup.field(air, "warmth", [10.0, 20.0, 30.0])
  last_warmth = setup.average(soil, warmth, lag: 1h, map: patchwork())
  with Exchange = setup.start() { soil.run(step => last_warmth.read(step, edit cells)) }
  expect cells == [12.5, 25.0, -1.0]
}

// Returns the bits of an average and an interpolation in each of the soil's steps. The air's cell
// `places[at]` holds the same numbers wherever it is, and all of its other cells hold `filler`.
fn bits_read(seed: u32, places: [Size], air_cells: Size, filler: F64) -> List<u64> {
  var rng = random.new(seed), setup = Setup.new(12m), bits = List<u64>()
  air = setup.model("air", [1m, 2m, 3m, 12m][rng.below(4)])
  soil = setup.model("soil", [1m, 3m, 4m][rng.below(3)])
  grids = List.filled_by(air.step_count + 1, _ => {
    var grid = List.filled(air_cells, filler)
    for place in places { grid[place] = rng.float() - 0.5 }
    grid
  })

  var cells = List.filled(1 + rng.below(places.size), -1.0)
  var overlaps = (places + places.filter(_ => rng.below(2) == 0)).map(place => {
    Overlap(place, rng.below(cells.size), 1 + rng.below(9))
  })

  rng.shuffle(edit overlaps)
  (lag, map) = (rng.below(200) * 1s, GridMap(air_cells, cells.size, overlaps))
  warmth = setup.field(air, "warmth", grids[0])
  inputs = [setup.average(soil, warmth, lag, map), setup.interpolate(soil, warmth, lag, map)]
  with Exchange = setup.start(run_ahead: air.step_count) {
    air.run(step => warmth.publish(step, grids[step.index + 1]))
    soil.run(step => {
      for input in inputs {
        input.read(step, edit cells)
        bits += cells.map(cell => cell.bits())
      }
    })
  }

  bits
}

test "a publisher's cell that the map doesn't name changes no bit of a read" (
  seed: u32,
  filler: F64,
) {
  var rng = random.new(~seed)
  named = 1 + rng.below([5, 1200][rng.below(2)])
  var places = List.filled_by(named + 1 + rng.below([3, 3000][rng.below(2)]), at => Size(at))
  in_order = copy places[..named]
  rng.shuffle(edit places)
  expect bits_read(seed, places[..named], places.size, each(filler, nan))
    == bits_read(seed, in_order, named, 0.0)
}
