// Reading an amount on the reader's own grid.

import coupler { Exchange, GridMap, Overlap, RunError }
import tasks
import ./storms { Storm, halves }

const most = Int.max_value()

test "single units go round a cell's overlaps, and each input keeps its own count" {
  map = GridMap(1, 4, [Overlap(0, 0, 2), Overlap(0, 1, 1), Overlap(0, 2, 2)])
  var (setup, pair) = Storm { grids: List.filled(5, [1]), map }.declare()
  var first = [9, 9, 9, 9], second = [9, 9, 9, 9]
  second_input = setup.accumulate(pair.soil, pair.rain, map: map)
  expected = [[0, 0, 1, 0], [0, 0, 1, 0], [1, 0, 0, 0], [0, 1, 0, 0], [1, 0, 0, 0]]
  with Exchange = setup.start(run_ahead: 5) {
    pair.run_air()
    pair.soil.run(step => {
      pair.rain_on_soil.read(step, edit first)
      second_input.read(step, edit second)
      expect first == expected[step.index] and second == expected[step.index]
    })
  }
}

test "one map serves two setups, and carries nothing from one to the other" {
  storm = Storm {
    grids: [[1], [1], [1]],
    air_step: 1h,
    soil_step: 1h,
    map: halves(),
    soil_cells: 2,
  }

  for _ in 0..2 {
    expect storm.reads(with_remainder: false) == [[0, 1], [1, 0], [0, 1]]
  }
}

test "a day's drizzle is spread evenly" {
  map = GridMap(1, 4, List.filled_by(4, cell => Overlap(0, cell, 1)))
  reads = Storm { grids: List.filled(1440, [1]), map, soil_cells: 4 }.reads(with_remainder: false)
  expect List.filled_by(4, cell => reads.sum(cells => cells[cell])) == [360, 360, 360, 360]
}

test "a remainder is divided as one more read, and can't be left unread" {
  storm = Storm {
    grids: List.filled(6, [5]),
    air_step: 20m,
    soil_step: 30m,
    lag: 20m,
    map: GridMap(1, 2, [Overlap(0, 0, 1), Overlap(0, 1, 2)]),
    soil_cells: 2,
  }

  expect storm.reads() == [[0, 2], [3, 5], [2, 5], [3, 5], [2, 3]]
  expect storm.reads(with_remainder: false) fails :unread_remainder("soil", "rain")
}

test "what's due is rounded down, even below zero" {
  storm = Storm { grids: [[-1], [-1], [3]], map: halves(), soil_cells: 2 }
  expect storm.reads(with_remainder: false) == [[-1, 0], [0, -1], [1, 2]]
}

test "a whole run's total may be any size" {
  half = 1 << 62
  storm = Storm { grids: [[most], [most], [most]], map: halves(), soil_cells: 2 }
  expect storm.reads(with_remainder: false)
    == [[half - 1, half], [half, half - 1], [half - 1, half]]
}

test "the sea and the soil share a coast's rain, by sending each other's part to a spare cell" {
  to_sea = GridMap(1, 3, [Overlap(0, 0, 2), Overlap(0, 2, 1), Overlap(0, 1, 3), Overlap(0, 2, 1)])
  to_soil = GridMap(1, 3, [Overlap(0, 2, 2), Overlap(0, 0, 1), Overlap(0, 2, 3), Overlap(0, 1, 1)])
  var (setup, pair) = Storm { grids: [[10]], map: to_soil, soil_cells: 3 }.declare()
  var on_sea = [-1, -1, -1], on_soil = List<List<Int>>()
  sea = setup.model("sea", 1m)
  rain_on_sea = setup.accumulate(sea, pair.rain, map: to_sea)
  with Exchange = setup.start() {
    pair.run_air()
    sea.run(step => rain_on_sea.read(step, edit on_sea))
    pair.run_soil(edit on_soil)
  }

  expect on_sea == [2, 5, 3] and on_soil == [[1, 2, 7]]
}

fn funnel() -> GridMap {
  GridMap(3, 2, [Overlap(0, 1, 1), Overlap(1, 1, 1), Overlap(2, 1, 1)])
}

test "a reader's cell only overflows if its whole sum doesn't fit" {
  storm = Storm { grids: [[most, 1, -1]], map: funnel(), soil_cells: 2 }
  expect storm.reads(with_remainder: false) == [[0, most]]
}

test "an overflow in a reader's cell says so, and doesn't use up the turn" {
  (setup, pair) = Storm { grids: [[most, 1, 0]], map: funnel() }.declare()
  var cells = [0, 0], three_cells = [0, 0, 0]
  with Exchange = setup.start() {
    pair.run_air()
    expect pair.soil.run(step => {
      expect pair.rain_on_soil.read(step, edit cells) fails :mapped_overflow("rain", :reader, 1)
      expect pair.rain_on_soil.read(step, edit cells) fails :mapped_overflow("rain", :reader, 1)
      expect pair.rain_on_soil.read(step, edit three_cells) fails :wrong_size("rain")
    }) fails :skipped("rain")
  }

  expect "{RunError.mapped_overflow("rain", :reader, 1)}"
    == "the total of rain in the reader's cell 1 doesn't fit in an Int"
}

// The reader's cell would have had room for the sum.
test "an overflow in what a publisher's cell delivers says so" {
  grid = [-(1 << 62), 0, 1 << 62]
  storm = Storm { grids: [grid, grid], soil_step: 2m, map: funnel(), soil_cells: 2 }
  expect storm.reads() fails :mapped_overflow("rain", :publisher, 2)
  expect "{RunError.mapped_overflow("rain", :publisher, 2)}"
    == "the total of rain in the publisher's cell 2 doesn't fit in an Int"
}

test "a read that fails changes nothing that a later one gets" {
  (setup, pair) = Storm { grids: List.filled(4, [1]), map: halves() }.declare()
  var reads = List<List<Int>>(), cells = [0, 0], one_cell = [0]
  with Exchange = setup.start() {
    _ = tasks.all(
      () => pair.soil.run(step => {
        expect tasks.limit_waits(
          1s,
          () => pair.rain_on_soil.read(step, edit cells),
        ) fails :interrupted
        expect pair.rain_on_soil.read(step, edit one_cell) fails :wrong_size("rain")
        pair.rain_on_soil.read(step, edit cells)
        reads.push(cells)
        expect pair.rain_on_soil.read(step, edit cells) fails :out_of_turn("rain")
      }),
      () => pair.run_air(delay: 1m),
    )
  }

  expect reads == [[0, 1], [1, 0], [0, 1], [1, 0]]
}

test "when two threads race to make the same read, it counts once" {
  storm = Storm { grids: [[1], [1], [1]], map: halves(), soil_cells: 2 }
  expect storm.raced_reads(with_remainder: false) == [[0, 1], [1, 0], [0, 1]]
}
