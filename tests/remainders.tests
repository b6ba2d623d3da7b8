// What a lag holds back has to be read.

import coupler { Exchange, RunError }
import tasks
import ./storms { Storm }

data BlewUp {}

// The air publishes `units` every 20 minutes for 2 hours, and the soil reads every 30.
fn steady_rain(units: Int, lag: Duration) -> Storm {
  Storm { grids: List.filled(6, [units]), air_step: 20m, soil_step: 30m, lag }
}

test "a reader with a lag gets all the rain, once it has read its remainder" {
  expect steady_rain(5, lag: 20m).reads() == [[2], [8], [7], [8], [5]]
}

test "a reader with no lag needn't ask for a remainder" {
  expect steady_rain(5, lag: 0s).reads(with_remainder: false) == [[7], [8], [7], [8]]
}

test "a remainder that's left unread fails the run, even if no rain fell" {
  storm = steady_rain(each(5, 0), lag: each(20m, 1us, forever))
  expect storm.reads(with_remainder: false) fails :unread_remainder("soil", "rain")
  expect "{RunError.unread_remainder("soil", "rain")}"
    == "soil ended its last step without reading the remainder of rain"
}

test "reading one remainder doesn't excuse another" {
  var (setup, pair) = steady_rain(5, lag: 20m).declare(), cells = [0]
  snow = setup.amount(pair.air, "snow", 1)
  snow_on_soil = setup.accumulate(pair.soil, snow, lag: 20m)
  with Exchange = setup.start() {
    expect tasks.all(
      () => pair.soil.run(step => {
        for input in [pair.rain_on_soil, snow_on_soil] { input.read(step, edit cells) }
        if step.is_last { pair.rain_on_soil.read_remainder(step, edit cells) }
      }),
      () => pair.air.run(step => {
        for amount in [pair.rain, snow] { amount.publish(step, [5]) }
      }),
    ) fails :unread_remainder("soil", "snow")
  }
}

test "a model that fails before its remainder reports its own failure" {
  (setup, pair) = Storm { grids: [[0]], air_step: 1h, soil_step: 30m, lag: 1h }.declare()
  var cells = [0]
  fatal_step = each(0, 1)
  with Exchange = setup.start() {
    expect pair.soil.run(step => {
      pair.rain_on_soil.read(step, edit cells)
      if step.index == fatal_step { fail BlewUp {} }
    }) fails BlewUp {}
  }
}

test "a remainder whose read failed is still unread" {
  most = Int.max_value()
  (setup, pair) = Storm { grids: [[most], [most]], air_step: 30m, soil_step: 1h, lag: 1h }.declare()
  var cells = [0]
  with Exchange = setup.start() {
    pair.run_air()
    expect pair.soil.run(step => {
      pair.rain_on_soil.read(step, edit cells)
      expect pair.rain_on_soil.read_remainder(step, edit cells) fails :overflow("rain", 0)
    }) fails :unread_remainder("soil", "rain")
  }
}

// The air can't publish its rain until it has the soil's moisture.
test "a remainder is refused, and not waited for, until its model has nothing else to do" {
  storm = Storm { grids: [[6], [7]], air_step: 30m, soil_step: 30m, lag: 30m }
  var (setup, pair) = storm.declare(), fallen = [0]
  moisture = setup.field(pair.soil, "moisture", [0.0])
  moisture_below = setup.average(pair.air, moisture)
  with Exchange = setup.start() {
    _ = tasks.all(
      () => pair.soil.run(step => {
        pair.rain_on_soil.read(step, edit fallen)
        expect pair.rain_on_soil.read_remainder(step, edit fallen) fails :out_of_turn("rain")
        moisture.publish(step, [1.0])
        if step.is_last {
          pair.rain_on_soil.read_remainder(step, edit fallen)
        } else {
          expect pair.rain_on_soil.read_remainder(step, edit fallen) fails :out_of_turn("rain")
        }
      }),
      () => pair.air.run(step => {
        var cells = [0.0]
        moisture_below.read(step, edit cells)
        pair.rain.publish(step, storm.grids[step.index])
      }),
    )
  }

  expect fallen == [7]
}
