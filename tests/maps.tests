// Making a map, and declaring inputs with it.

import coupler { GridMap, MapError, Overlap, Setup }

const most = Int.max_value()

test "a map is refused for its first overlap that names a cell which doesn't exist" {
  expect GridMap(3, 2, [Overlap(0, 0, 1), Overlap(1, 2, 1), Overlap(2, 0, 0)]) fails :no_such_cell(
    1
  )

  (from, to) = each((3, 0), (-1, 0), (0, -1), (most, 0), (0, Int.min_value()))
  expect GridMap(3, 2, [Overlap(2, 1, 1), Overlap(from, to, 1)]) fails :no_such_cell(1)
  expect "{MapError.no_such_cell(1)}" == "the overlap at position 1 names a cell that doesn't exist"
}

test "a map is refused for its first overlap that has a size below 1" {
  size = each(0, -1, Int.min_value())
  expect GridMap(3, 2, [Overlap(0, 0, size), Overlap(1, 2, 1)]) fails :size_below_one(0)
}

test "a map is refused for the overlap that takes either cell's size past the largest Int" {
  expect GridMap(3, 2, [Overlap(0, 0, most), Overlap(1, 0, 1)]) fails :cell_too_large(1)
  expect GridMap(3, 2, [
    Overlap(0, 0, most),
    Overlap(0, 1, 1),
    Overlap(9, 9, 0),
  ]) fails :cell_too_large(1)
  expect GridMap(3, 2, [Overlap(0, 0, most - 1), Overlap(0, 0, 1), Overlap(1, 1, most)]) succeeds
}

test "a map may leave cells out" {
  expect GridMap(3, 2, [Overlap(0, 0, 1), Overlap(2, 1, 1)]) succeeds
  expect GridMap(each(0, 3), each(0, 2), []) succeeds
}

test "an input is refused if its map is for another number of the publisher's cells" {
  var setup = Setup.new(1h)
  air = setup.model("air", 1h)
  map = GridMap(3, 2, [Overlap(0, 0, 1), Overlap(2, 1, 1)])
  wind = setup.field(air, "wind", List.filled(each(2, 4), 0.0))
  expect setup.average(air, wind, map: map) fails :wrong_map("wind")
  expect setup.interpolate(air, wind, map: map) fails :wrong_map("wind")

  // Either of those would have had the air wait for itself.
  expect setup.check() succeeds
}

test "an amount is refused if its map leaves out a publisher's cell, though a field isn't" {
  var setup = Setup.new(1h)
  air = setup.model("air", 1h)
  soil = setup.model("soil", 1h)
  rain = setup.amount(air, "rain", 3)
  map = GridMap(3, 2, [Overlap(0, 0, 1), Overlap(2, 1, 1)])
  expect setup.average(soil, setup.field(air, "warmth", [0.0, 0.0, 0.0]), map: map) succeeds
  expect setup.accumulate(air, rain, map: map) fails :unmapped_cell("rain", 1)
  expect setup.accumulate(air, rain, map: GridMap(3, 2, [Overlap(1, 0, 1)])) fails :unmapped_cell(
    "rain",
    0,
  )
  expect setup.accumulate(air, setup.amount(air, "snow", 4), map: map) fails :wrong_map("snow")

  // Any of those would have had the air wait for itself.
  expect setup.check() succeeds
}
