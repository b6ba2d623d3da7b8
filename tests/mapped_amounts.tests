// Reading an amount on the reader's own grid.

import cores
import coupler { AmountInput, Exchange, GridMap, Model, Overlap, RunError, Setup }
import tasks

const most = Int.max_value()

// Returns what a model reads in each of its steps.
fn soak(model: Model, input: AmountInput, cell_count: Size) -> List<List<Int>> {
  var reads = List<List<Int>>(), cells = List.filled(cell_count, -1)
  model.run(step => {
    input.read(step, edit cells)
    reads.push(cells)
  })

  reads
}

// The air publishes one of `grids` in each step, and the soil has the same steps.
fn read_through(map: GridMap, reader_cells: Size, grids: [List<Int>]) -> List<List<Int>> {
  var setup = Setup.new(grids.size * 1m)
  air = setup.model("air", 1m)
  soil = setup.model("soil", 1m)
  rain = setup.amount(air, "rain", grids[0].size)
  rain_on_soil = setup.accumulate(soil, rain, map: map)
  with Exchange = setup.start(run_ahead: grids.size) {
    air.run(step => rain.publish(step, grids[step.index]))
    soak(soil, rain_on_soil, reader_cells)
  }
}

test "single units go round a cell's overlaps, and each input keeps its own count" {
  var setup = Setup.new(5m), first = [9, 9, 9, 9], second = [9, 9, 9, 9]
  air = setup.model("air", 1m)
  soil = setup.model("soil", 1m)
  rain = setup.amount(air, "rain", 1)
  map = GridMap(1, 4, [Overlap(0, 0, 2), Overlap(0, 1, 1), Overlap(0, 2, 2)])
  first_input = setup.accumulate(soil, rain, map: map)
  second_input = setup.accumulate(soil, rain, map: map)
  expected = [[0, 0, 1, 0], [0, 0, 1, 0], [1, 0, 0, 0], [0, 1, 0, 0], [1, 0, 0, 0]]
  with Exchange = setup.start(run_ahead: 5) {
    air.run(step => rain.publish(step, [1]))
    soil.run(step => {
      first_input.read(step, edit first)
      second_input.read(step, edit second)
      expect first == expected[step.index] and second == expected[step.index]
    })
  }
}

test "a day's drizzle is spread evenly" {
  map = GridMap(1, 4, List.filled_by(4, cell => Overlap(0, cell, 1)))
  reads = read_through(map, 4, List.filled(1440, List.filled(1, 1)))
  expect List.filled_by(4, cell => reads.sum(cells => cells[cell])) == [360, 360, 360, 360]
}

fn lagged_reads(reads_remainder: Bool) -> List<List<Int>> {
  var setup = Setup.new(2h), reads = List<List<Int>>(), cells = [0, 0]
  air = setup.model("air", 20m)
  soil = setup.model("soil", 30m)
  rain = setup.amount(air, "rain", 1)
  map = GridMap(1, 2, [Overlap(0, 0, 1), Overlap(0, 1, 2)])
  rain_on_soil = setup.accumulate(soil, rain, lag: 20m, map: map)
  with Exchange = setup.start() {
    _ = tasks.all(
      () => soil.run(step => {
        rain_on_soil.read(step, edit cells)
        reads.push(cells)
        if step.is_last and reads_remainder {
          rain_on_soil.read_remainder(step, edit cells)
          reads.push(cells)
        }
      }),
      () => air.run(step => rain.publish(step, [5])),
    )
  }

  reads
}

test "a remainder is divided as one more read, and can't be left unread" {
  expect lagged_reads(reads_remainder: true) == [[0, 2], [3, 5], [2, 5], [3, 5], [2, 3]]
  expect lagged_reads(reads_remainder: false) fails :unread_remainder("soil", "rain")
}

fn halves() -> GridMap { GridMap(1, 2, [Overlap(0, 0, 1), Overlap(0, 1, 1)]) }

test "what's due is rounded down, even below zero" {
  expect read_through(halves(), 2, [[-1], [-1], [3]]) == [[-1, 0], [0, -1], [1, 2]]
}

test "a whole run's total may be any size" {
  half = 1 << 62
  expect read_through(halves(), 2, [[most], [most], [most]])
    == [[half - 1, half], [half, half - 1], [half - 1, half]]
}

test "the sea and the soil share a coast's rain, by sending each other's part to a spare cell" {
  var setup = Setup.new(1h)
  air = setup.model("air", 1h)
  sea = setup.model("sea", 1h)
  soil = setup.model("soil", 1h)
  rain = setup.amount(air, "rain", 1)
  to_sea = GridMap(1, 3, [Overlap(0, 0, 2), Overlap(0, 2, 1), Overlap(0, 1, 3), Overlap(0, 2, 1)])
  to_soil = GridMap(1, 3, [Overlap(0, 2, 2), Overlap(0, 0, 1), Overlap(0, 2, 3), Overlap(0, 1, 1)])
  rain_on_sea = setup.accumulate(sea, rain, map: to_sea)
  rain_on_soil = setup.accumulate(soil, rain, map: to_soil)
  with Exchange = setup.start() {
    air.run(step => rain.publish(step, [10]))
    expect soak(sea, rain_on_sea, 3) == [[2, 5, 3]]
    expect soak(soil, rain_on_soil, 3) == [[1, 2, 7]]
  }
}

fn funnel() -> GridMap {
  GridMap(3, 2, [Overlap(0, 1, 1), Overlap(1, 1, 1), Overlap(2, 1, 1)])
}

test "a reader's cell only overflows if its whole sum doesn't fit" {
  expect read_through(funnel(), 2, [[most, 1, -1]]) == [[0, most]]
}

test "an overflow in a reader's cell says so, and doesn't use up the turn" {
  var setup = Setup.new(1h), cells = [0, 0], three_cells = [0, 0, 0]
  air = setup.model("air", 1h)
  soil = setup.model("soil", 1h)
  rain = setup.amount(air, "rain", 3)
  rain_on_soil = setup.accumulate(soil, rain, map: funnel())
  with Exchange = setup.start() {
    air.run(step => rain.publish(step, [most, 1, 0]))
    expect soil.run(step => {
      expect rain_on_soil.read(step, edit cells) fails :mapped_overflow("rain", :reader, 1)
      expect rain_on_soil.read(step, edit cells) fails :mapped_overflow("rain", :reader, 1)
      expect rain_on_soil.read(step, edit three_cells) fails :wrong_size("rain")
    }) fails :skipped("rain")
  }

  expect "{RunError.mapped_overflow("rain", :reader, 1)}"
    == "the total of rain in the reader's cell 1 doesn't fit in an Int"
}

// The reader's cell would have had room for the sum.
test "an overflow in what a publisher's cell delivers says so" {
  var setup = Setup.new(1h)
  air = setup.model("air", 30m)
  soil = setup.model("soil", 1h)
  rain = setup.amount(air, "rain", 3)
  rain_on_soil = setup.accumulate(soil, rain, map: funnel())
  with Exchange = setup.start() {
    air.run(step => rain.publish(step, [-(1 << 62), 0, 1 << 62]))
    expect soak(soil, rain_on_soil, 2) fails :mapped_overflow("rain", :publisher, 2)
  }

  expect "{RunError.mapped_overflow("rain", :publisher, 2)}"
    == "the total of rain in the publisher's cell 2 doesn't fit in an Int"
}

test "a read that fails changes nothing that a later one gets" {
  var setup = Setup.new(4m), reads = List<List<Int>>(), cells = [0, 0], one_cell = [0]
  air = setup.model("air", 1m)
  soil = setup.model("soil", 1m)
  rain = setup.amount(air, "rain", 1)
  rain_on_soil = setup.accumulate(soil, rain, map: halves())
  with Exchange = setup.start() {
    _ = tasks.all(
      () => soil.run(step => {
        expect tasks.limit_waits(1s, () => rain_on_soil.read(step, edit cells)) fails :interrupted
        expect rain_on_soil.read(step, edit one_cell) fails :wrong_size("rain")
        rain_on_soil.read(step, edit cells)
        reads.push(cells)
        expect rain_on_soil.read(step, edit cells) fails :out_of_turn("rain")
      }),
      () => air.run(step => {
        _ = tasks.sleep(1m)
        rain.publish(step, [1])
      }),
    )
  }

  expect reads == [[0, 1], [1, 0], [0, 1], [1, 0]]
}

test "when two threads race to make the same read, it counts once" {
  var setup = Setup.new(3m), reads = List<List<Int>>()
  air = setup.model("air", 1m)
  soil = setup.model("soil", 1m)
  rain = setup.amount(air, "rain", 1)
  rain_on_soil = setup.accumulate(soil, rain, map: halves())
  with Exchange = setup.start() {
    air.run(step => rain.publish(step, [1]))
    simulate(only: [], () => soil.run(step => {
      tries = cores.map([0, 1], _ => {
        var cells = List.filled(2, 0)
        rain_on_soil.read(step, edit cells) catch :out_of_turn(_) { return none }
        some(cells)
      })

      reads += tries.filter_map(cells => cells)
    }))
  }

  expect reads == [[0, 1], [1, 0], [0, 1]]
}
