import coupler { Exchange, Setup }
import ./storms { Storm }

// The air publishes one of `amounts` every 20 minutes.
fn showers(amounts: [Int], soil_step: Duration, lag: Duration = 0s) -> Storm {
  Storm { grids: amounts.map(amount => [amount]), air_step: 20m, soil_step, lag }
}

test "a slow reader gets the sum of the steps" {
  expect showers([1, 20, 300], soil_step: 1h).reads() == [[321], [0]]
}

test "a step that two reads share is divided between them in whole units" {
  expect showers([10, 7, 100], soil_step: 30m).reads() == [[13], [104], [0]]
  expect showers([1, -3, 0], soil_step: 10m).reads().flatten() == [0, 1, -1, -2, 0, 0, 0]
}

test "what a lag holds back comes in the remainder" {
  expect showers([10, 7, 100], soil_step: 30m, lag: 10m).reads() == [[10], [57], [50]]
  expect showers([10, 7, 100], soil_step: 30m, lag: each(1h, forever)).reads() == [[0], [0], [117]]
}

test "a total that doesn't fit is refused" {
  expect showers([Int.max_value(), 1, 0], soil_step: 1h).reads() fails :overflow("rain", 0)
}

test "an overflow names its cell" {
  grid = [1, 1, Int.max_value()]
  storm = Storm { grids: [grid, grid], air_step: 10m, soil_step: 20m, soil_cells: 3 }
  expect storm.reads() fails :overflow("rain", 2)
}

test "a read that overflows doesn't use up its turn, so its rain can't be skipped" {
  (setup, pair) = showers([Int.max_value(), 1, 0], soil_step: 1h).declare()
  var cells = [0]
  with Exchange = setup.start() {
    pair.run_air()
    expect pair.soil.run(step => {
      expect pair.rain_on_soil.read(step, edit cells) fails :overflow("rain", 0)
      expect pair.rain_on_soil.read(step, edit cells) fails :overflow("rain", 0)
    }) fails :skipped("rain")
  }
}

test "a grid with no cells is refused for deadlock, and exchanged, like any other" {
  lag = each(0s, 1h)
  var setup = Setup.new(2h), cells = List<Int>()
  air = setup.model("air", 1h)
  rain = setup.amount(air, "rain", 0)
  own_rain = setup.accumulate(air, rain, lag)
  hub = setup.start() catch deadlock {
    expect lag == 0s
    expect "{deadlock}"
      == "these models would wait for each other forever: air at 0s waits for air's rain up to 3600s"
    return
  }

  expect lag == 1h
  with Exchange = hub {
    air.run(step => {
      own_rain.read(step, edit cells)
      rain.publish(step, [])
      if step.is_last { own_rain.read_remainder(step, edit cells) }
    })
  }
}
