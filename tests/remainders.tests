// What a lag holds back has to be read.

import coupler { Exchange, RunError, Setup }
import tasks

data BlewUp {}

// The air publishes `units` of each amount every 20 minutes for 2 hours. The soil accumulates them
// all every 30 minutes, and asks for the remainders in `remembered`. Returns what it gets.
fn soil_gets(names: [Str], units: Int, lag: Duration, remembered: [Str]) -> List<Int> {
  var setup = Setup.new(2h), received = List<Int>(), cells = [0]
  air = setup.model("air", 20m)
  soil = setup.model("soil", 30m)
  amounts = names.map(name => setup.amount(air, name, 1))
  inputs = amounts.map(amount => setup.accumulate(soil, amount, lag))
  with Exchange = setup.start() {
    _ = tasks.all(
      () => soil.run(step => {
        for input in inputs {
          input.read(step, edit cells)
          received.push(cells[0])
        }

        for at, input in inputs {
          if not (step.is_last and remembered.has(names[at])) { continue }
          input.read_remainder(step, edit cells)
          received.push(cells[0])
        }
      }),
      () => air.run(step => {
        for amount in amounts { amount.publish(step, [units]) }
      }),
    )
  }

  received
}

test "a reader with a lag gets all the rain, once it has read its remainder" {
  expect soil_gets(["rain"], 5, lag: 20m, remembered: ["rain"]) == [2, 8, 7, 8, 5]
}

test "a reader with no lag needn't ask for a remainder" {
  expect soil_gets(["rain"], 5, lag: 0s, remembered: []) == [7, 8, 7, 8]
}

test "a remainder that's left unread fails the run, even if no rain fell" {
  expect soil_gets(
    ["rain"],
    each(5, 0),
    lag: each(20m, 1us, forever),
    remembered: [],
  ) fails :unread_remainder("soil", "rain")
  expect "{RunError.unread_remainder("soil", "rain")}"
    == "soil ended its last step without reading the remainder of rain"
}

test "reading one remainder doesn't excuse another" {
  expect soil_gets(["rain", "snow"], 5, lag: 20m, remembered: ["rain"]) fails :unread_remainder(
    "soil",
    "snow",
  )
}

test "a model that fails before its remainder reports its own failure" {
  var setup = Setup.new(1h), cells = [0]
  soil = setup.model("soil", 30m)
  air = setup.model("air", 1h)
  rain_on_soil = setup.accumulate(soil, setup.amount(air, "rain", 1), lag: 1h)
  fatal_step = each(0, 1)
  with Exchange = setup.start() {
    expect soil.run(step => {
      rain_on_soil.read(step, edit cells)
      if step.index == fatal_step { fail BlewUp {} }
    }) fails BlewUp {}
  }
}

test "a remainder whose read failed is still unread" {
  var setup = Setup.new(1h), cells = [0]
  air = setup.model("air", 30m)
  soil = setup.model("soil", 1h)
  rain = setup.amount(air, "rain", 1)
  rain_on_soil = setup.accumulate(soil, rain, lag: 1h)
  with Exchange = setup.start() {
    air.run(step => rain.publish(step, [Int.max_value()]))
    expect soil.run(step => {
      rain_on_soil.read(step, edit cells)
      expect rain_on_soil.read_remainder(step, edit cells) fails :overflow("rain", 0)
    }) fails :unread_remainder("soil", "rain")
  }
}

// The air can't publish its rain until it has the soil's moisture.
test "a remainder is refused, and not waited for, until its model has nothing else to do" {
  var setup = Setup.new(1h), fallen = [0]
  air = setup.model("air", 30m)
  soil = setup.model("soil", 30m)
  rain = setup.amount(air, "rain", 1)
  moisture = setup.field(soil, "moisture", [0.0])
  rain_on_soil = setup.accumulate(soil, rain, lag: 30m)
  moisture_below = setup.average(air, moisture)
  with Exchange = setup.start() {
    _ = tasks.all(
      () => soil.run(step => {
        rain_on_soil.read(step, edit fallen)
        expect rain_on_soil.read_remainder(step, edit fallen) fails :out_of_turn("rain")
        moisture.publish(step, [1.0])
        if step.is_last {
          rain_on_soil.read_remainder(step, edit fallen)
        } else {
          expect rain_on_soil.read_remainder(step, edit fallen) fails :out_of_turn("rain")
        }
      }),
      () => air.run(step => {
        var cells = [0.0]
        moisture_below.read(step, edit cells)
        rain.publish(step, [step.index + 6])
      }),
    )
  }

  expect fallen == [7]
}
