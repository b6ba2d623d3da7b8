// Reading a field on the reader's own grid.

import coupler { Exchange, GridMap, Overlap, Setup }

const nan = 0.0 / 0.0

// The soil's third cell has no overlap.
fn patchwork() -> GridMap {
  GridMap(3, 3, [Overlap(0, 0, 3), Overlap(1, 0, 1), Overlap(1, 1, 2), Overlap(2, 1, 2)])
}

// What a reader whose cells hold -1 gets from one step of the air.
fn read_through(map: GridMap, reader_cells: Size, published: [F64]) -> List<F64> {
  var setup = Setup.new(1h), cells = List.filled(reader_cells, -1.0)
  air = setup.model("air", 1h)
  soil = setup.model("soil", 1h)
  warmth = setup.field(air, "warmth", List.filled(published.size, 0.0))
  mean_warmth = setup.average(soil, warmth, map: map)
  with Exchange = setup.start() {
    air.run(step => warmth.publish(step, published))
    soil.run(step => mean_warmth.read(step, edit cells))
  }

  cells
}

test "one map serves an average and an interpolation" {
  var setup = Setup.new(1h), mean = [-1.0, -1.0, -1.0], latest = [-1.0, -1.0, -1.0]
  air = setup.model("air", 30m)
  soil = setup.model("soil", 1h)
  warmth = setup.field(air, "warmth", [0.0, 0.0, 0.0])
  map = patchwork()
  mean_warmth = setup.average(soil, warmth, map: map)
  latest_warmth = setup.interpolate(soil, warmth, map: map)
  with Exchange = setup.start() {
    air.run(step => warmth.publish(step, [[10.0, 20.0, 30.0], [14.0, 24.0, 38.0]][step.index]))
    soil.run(step => {
      mean_warmth.read(step, edit mean)
      latest_warmth.read(step, edit latest)
    })
  }

  expect mean == [14.5, 28.0, -1.0]
  expect latest == [16.5, 31.0, -1.0]
}

test "a NaN or an infinity only affects the cells that it overlaps" {
  cells = read_through(patchwork(), 3, [10.0, 20.0, nan])
  expect cells[0] == 12.5 and cells[1].is_nan() and cells[2] == -1.0
  expect read_through(patchwork(), 3, [F64.infinity(), 20.0, 30.0]) == [F64.infinity(), 25.0, -1.0]
}

test "a field that's the same everywhere arrives unchanged" {
  level = each(0.1, 1.7e308)
  map = GridMap(3, 1, [Overlap(0, 0, 1), Overlap(1, 0, 7), Overlap(2, 0, 3)])
  expect read_through(map, 1, [level, level, level]) == [level]
}

test "a publisher's cell that has no overlap is ignored" {
  map = GridMap(3, 2, [Overlap(0, 0, 1), Overlap(2, 1, 1)])
  expect read_through(map, 2, [1.0, nan, 3.0]) == [1.0, 3.0]
}

test "a pair of cells that's listed twice counts twice" {
  map = GridMap(2, 1, [Overlap(1, 0, 1), Overlap(0, 0, 2), Overlap(1, 0, 5)])
  expect read_through(map, 1, [0.0, 8.0]) == [6.0]
}

test "a read has to have the reader's number of cells" {
  map = GridMap(3, 2, [Overlap(0, 0, 1)])
  expect read_through(map, each(1, 3), [1.0, 2.0, 3.0]) fails :wrong_size("warmth")
}

test "the initial grid comes through the map too" {
  var setup = Setup.new(1h), cells = [-1.0, -1.0, -1.0]
  air = setup.model("air", 1h)
  soil = setup.model("soil", 1h)
  warmth = setup.field(air, "warmth", [10.0, 20.0, 30.0])
  last_warmth = setup.average(soil, warmth, lag: 1h, map: patchwork())
  with Exchange = setup.start() { soil.run(step => last_warmth.read(step, edit cells)) }
  expect cells == [12.5, 25.0, -1.0]
}
