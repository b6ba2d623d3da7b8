// Limiting what a step's read gives each cell.

import coupler { AmountInput, Exchange, GridMap, Overlap, RunError, Setup, SetupError, Step }
import random
import tasks
import ./storms { Storm, halves }

const most = Int.max_value()

fn expect_no_remainder(input: AmountInput, step: Step, size: Size) {
  var cells = List.filled(size, -1)
  input.read_remainder(step, edit cells)
  expect cells.all(amount => amount == 0)
}

test "each input has its own limit, and its own rain waiting" {
  storm = Storm { grids: [[12, 3], [1, 3], [0, 3], [0, 3]], limit: 5 }
  var (setup, pair) = storm.declare(), cells = [0, 0]
  inputs: List<(AmountInput, List<List<Int>>)> = [
    (pair.rain_on_soil, [[5, 3], [5, 3], [3, 3], [0, 3]]),
    (setup.accumulate(pair.soil, pair.rain, limit: 10), [[10, 3], [3, 3], [0, 3], [0, 3]]),
    (setup.accumulate(pair.soil, pair.rain), storm.grids),
  ]

  with Exchange = setup.start(run_ahead: 4) {
    pair.run_air()
    pair.soil.run(step => {
      for (input, expected) in inputs {
        input.read(step, edit cells)
        expect cells == expected[step.index]
      }

      for (input, _) in inputs {
        if step.is_last { expect_no_remainder(input, step, cells.size) }
      }
    })
  }
}

test "a negative amount is added to what's waiting, and has no limit" {
  expect Storm { grids: [[9], [-1], [-20], [5]], limit: 5 }.reads() == [[5], [3], [-20], [5], [0]]
}

test "the limit is for each of the reader's steps" {
  storm = Storm {
    grids: [[10], [10], [10], [0], [0], [0]],
    limit: 12,
    air_step: 20m,
    soil_step: 30m,
  }

  expect storm.reads() == [[12], [12], [6], [0], [0]]
}

test "a read is divided first, and the limit is for the reader's cells" {
  map = GridMap(1, 2, [Overlap(0, 0, 1), Overlap(0, 1, 3)])
  storm = Storm { grids: [[12], [0], [0]], limit: 4, map, soil_cells: 2 }
  expect storm.reads() == [[3, 4], [0, 4], [0, 1], [0, 0]]
}

test "a limit holds for a spare cell too" {
  map = GridMap(1, 3, [Overlap(0, 2, 2), Overlap(0, 0, 1), Overlap(0, 2, 3), Overlap(0, 1, 1)])
  storm = Storm { grids: [[10], [0]], air_step: 1h, soil_step: 1h, limit: 2, map, soil_cells: 3 }
  expect storm.reads() == [[1, 2, 2], [0, 0, 2], [0, 0, 3]]
}

test "a limit that's never passed changes nothing" {
  storm = Storm {
    grids: [[7], [7], [7], [7], [7], [7]],
    limit: each(none, some(6)),
    map: halves(),
    soil_cells: 2,
    air_step: 20m,
    soil_step: 30m,
    lag: 20m,
  }

  expect storm.reads() == [[1, 2], [6, 5], [5, 5], [5, 6], [4, 3]]
}

test "the remainder has all that's still waiting, along with what the lag held back" {
  storm = Storm { grids: [[30], [8]], limit: 5 }
  expect storm.reads() == [[5], [5], [28]]
  expect Storm { ..storm, lag: 1m }.reads() == [[0], [5], [33]]
  expect Storm { ..storm, map: halves(), soil_cells: 2 }.reads() == [[5, 5], [5, 5], [9, 9]]
}

test "rain that's left waiting fails the run, if the remainder isn't read" {
  storm = Storm { grids: [[0, 11], [0, 0]], limit: 5, soil_cells: 2 }
  expect storm.reads(with_remainder: false) fails :unread_remainder("soil", "rain")
  expect Storm { ..storm, map: GridMap(2, 2, [Overlap(0, 1, 1), Overlap(1, 0, 1)]) }.reads(
    with_remainder: false
  ) fails :unread_remainder("soil", "rain")
}

test "a limit's remainder has to be read in any weather" {
  (rain, reads, remainder) =
    each(([9, 0, 0], [5, 4, 0], 0), ([0, 0, 0], [0, 0, 0], 0), ([0, 0, 100], [0, 0, 5], 95))

  storm = Storm { grids: rain.map(amount => [amount]), limit: 5, air_step: 1h, soil_step: 1h }
  expect storm.reads(with_remainder: false) fails :unread_remainder("soil", "rain")
  expect storm.reads().flatten() == reads[..] + [remainder]

  unlimited = Storm { ..storm, limit: none }
  expect unlimited.reads(with_remainder: false).flatten() == rain
  expect unlimited.reads().flatten() == rain[..] + [0]
}

test "a remainder is needed even with nothing left waiting, with or without a lag" {
  storm = Storm { grids: [[10], [0]], limit: 5 }
  expect storm.reads(with_remainder: false) fails :unread_remainder("soil", "rain")
  expect storm.reads() == [[5], [5], [0]]
  expect Storm { ..storm, lag: 1us }.reads(with_remainder: false) fails :unread_remainder(
    "soil",
    "rain",
  )
}

test "only the model and the amount whose remainder is unread are at fault" {
  var setup = Setup.new(1m), cells = [0]
  air = setup.model("air", 1m)
  sea = setup.model("sea", 1m)
  soil = setup.model("soil", 1m)
  rain = setup.amount(air, "rain", 1)
  snow = setup.amount(air, "snow", 1)
  on_sea = [setup.accumulate(sea, rain, limit: 9), setup.accumulate(sea, snow, limit: 9)]
  on_soil = [setup.accumulate(soil, rain, limit: 5), setup.accumulate(soil, snow, limit: 5)]
  with Exchange = setup.start() {
    air.run(step => {
      rain.publish(step, [5])
      snow.publish(step, [6])
    })

    expect soil.run(step => {
      for input in on_soil { input.read(step, edit cells) }
      expect_no_remainder(on_soil[0], step, 1)
    }) fails :unread_remainder("soil", "snow")

    sea.run(step => {
      for input in on_sea { input.read(step, edit cells) }
      for input in on_sea { expect_no_remainder(input, step, 1) }
    })
  }
}

test "a model that fails after its last read can still ask for what's waiting, once" {
  (setup, pair) = Storm { grids: [[12]], limit: 5 }.declare()
  var steps = List<Step>(), cells = [0]
  with Exchange = setup.start() {
    pair.run_air()
    expect pair.soil.run(step => {
      steps.push(step)
      pair.rain_on_soil.read(step, edit cells)
    }) fails :unread_remainder("soil", "rain")

    pair.rain_on_soil.read_remainder(steps[0], edit cells)
    expect cells == [7]
    expect pair.rain_on_soil.read_remainder(steps[0], edit cells) fails :out_of_turn("rain")
  }
}

test "rain that's waiting isn't delivered when its publisher fails" {
  (setup, pair) = Storm { grids: [[100], [0], [0], [0]], limit: 5 }.declare()
  var reads = List<Int>(), cells = [0]
  with Exchange = setup.start() {
    expect pair.air.run(step => {
      if step.index < 2 { pair.rain.publish(step, pair.storm.grids[step.index]) }
    }) fails :skipped("rain")

    expect pair.soil.run(step => {
      pair.rain_on_soil.read(step, edit cells) catch error {
        expect pair.rain_on_soil.read_remainder(step, edit cells) fails :out_of_turn("rain")
        fail error
      }

      reads.push(cells[0])
    }) fails :publisher_stopped(_)
  }

  expect reads == [5, 5]
}

test "a read that fails for its size changes nothing that's waiting" {
  (setup, pair) = Storm { grids: [[12], [0], [0]], limit: 5 }.declare()
  var cells = [0], two_cells = [0, 0]
  with Exchange = setup.start() {
    pair.run_air()
    pair.soil.run(step => {
      expect pair.rain_on_soil.read(step, edit two_cells) fails :wrong_size("rain")
      pair.rain_on_soil.read(step, edit cells)
      expect cells == [[5, 5, 2][step.index]]
      if step.is_last { expect pair.remainder(step) == [0] }
    })
  }
}

test "a sum that doesn't fit fails the read, however often it's tried" {
  (setup, pair) = Storm { grids: [[most], [2]], limit: 1 }.declare()
  var cells = [0]
  with Exchange = setup.start() {
    pair.run_air()
    expect pair.soil.run(step => {
      if step.index == 0 {
        pair.rain_on_soil.read(step, edit cells)
        expect cells == [1]
      } else {
        expect pair.rain_on_soil.read(step, edit cells) fails :overflow("rain", 0)
        expect pair.rain_on_soil.read(step, edit cells) fails :overflow("rain", 0)
      }
    }) fails :skipped("rain")
  }
}

test "through a map, that overflow is in the reader's cell" {
  storm = Storm {
    grids: [[most], [2]],
    limit: 1,
    map: GridMap(1, 2, [Overlap(0, 1, 1)]),
    soil_cells: 2,
  }

  expect storm.reads() fails :mapped_overflow("rain", :reader, 1)
}

test "a remainder can overflow too" {
  storm = Storm { grids: [[most], [2]], limit: 1, lag: 1m }
  expect storm.reads() fails :overflow("rain", 0)
}

test "a read that would overflow without a limit fails with just that error" {
  storm = Storm {
    grids: [[most, 0], [0, 0], [2, most], [0, 1]],
    limit: 1,
    soil_cells: 2,
    soil_step: 2m,
  }

  expect storm.reads() fails :overflow("rain", 1)
}

test "a read that's interrupted or out of turn changes nothing that's waiting" {
  (setup, pair) = Storm { grids: [[12], [0], [0]], limit: 5 }.declare()
  var cells = [0]
  with Exchange = setup.start() {
    _ = tasks.all(
      () => pair.soil.run(step => {
        expect tasks.limit_waits(
          1s,
          () => pair.rain_on_soil.read(step, edit cells),
        ) fails :interrupted
        pair.rain_on_soil.read(step, edit cells)
        expect cells == [[5, 5, 2][step.index]]
        expect pair.rain_on_soil.read(step, edit cells) fails :out_of_turn("rain")
        if step.is_last { expect pair.remainder(step) == [0] }
      }),
      () => pair.run_air(delay: 1m),
    )
  }
}

test "when two threads race to make the same limited read, it counts once" {
  storm = Storm { grids: [[13], [1], [1]], map: halves(), soil_cells: 2, limit: 3 }
  expect storm.raced_reads() == [[3, 3], [3, 3], [1, 2], [0, 0]]
}

// It has six minutes of rain and evaporation on three cells, and a map to four half of the time.
fn random_storm(edit rng: random.Rng) -> Storm {
  overlaps = List.filled_by(3 + rng.below(6), at => Overlap(at % 3, rng.below(4), 1 + rng.below(9)))
  has_map = rng.below(2) == 0
  Storm {
    grids: List.filled_by(6, _ => List.filled_by(3, _ => rng.below(40) - 12)),
    map: if has_map { GridMap(3, 4, overlaps) } else { none },
    soil_cells: if has_map { 4 } else { 3 },
    soil_step: [30s, 1m, 90s, 6m][rng.below(4)],
    lag: [0s, 0s, 20s, 2m][rng.below(4)],
  }
}

test "each cell gets just what it would without a limit, as soon as that allows" (seed: u32) {
  var rng = random.new(seed)
  storm = random_storm(edit rng)
  limit = 1 + rng.below(20)
  unlimited = storm.reads()
  limited = Storm { ..storm, limit }.reads()
  for cell in 0..storm.soil_cells {
    var waiting = 0
    for turn, cells in limited {
      waiting += unlimited[turn][cell] - cells[cell]
      if turn == limited.size - 1 { continue }
      expect cells[cell] <= limit and waiting >= 0
      expect cells[cell] == limit or waiting == 0
    }

    expect waiting == 0
  }
}

// What the soil's run fails with, if anything.
fn failure_of(storm: Storm, with_remainder: Bool) -> RunError? {
  _ = storm.reads(with_remainder) catch RunError(error) { return error }
  none
}

test "whether a run fails for its remainder never depends on the rain that fell" (
  seed: u32,
  has_limit: Bool,
  with_remainder: Bool,
) {
  var rng = random.new(seed)
  storm = Storm {
    ..random_storm(edit rng),
    limit: if has_limit { 1 + rng.below(40) } else { none },
  }

  drought = Storm { ..storm, grids: storm.grids.map(grid => grid.map(_ => 0)) }
  expect failure_of(storm, with_remainder) == failure_of(drought, with_remainder)
}

test "a limit below 1 is refused, and declares nothing" {
  var setup = Setup.new(1h)
  air = setup.model("air", 1h)
  rain = setup.amount(air, "rain", 1)
  expect setup.accumulate(air, rain, limit: each(0, -5)) fails :limit_below_one("rain")
  expect setup.check() succeeds  // The air would have waited for its own rain.
  expect "{SetupError.limit_below_one("rain")}" == "rain can't be read with a limit below 1"
}
