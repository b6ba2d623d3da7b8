import coupler { Exchange, Setup }
import tasks

// The air publishes one of `showers` every 20 minutes for an hour. Returns what the soil reads in
// each of its steps, and then its remainder.
fn soil_gets(showers: [Int], soil_step: Duration, lag: Duration) -> List<Int> {
  var setup = Setup.new(1h)
  air = setup.model("air", 20m)
  soil = setup.model("soil", soil_step)
  rain = setup.amount(air, "rain", 1)
  rain_on_soil = setup.accumulate(soil, rain, lag)

  var received = List<Int>(), cells = [0]
  with Exchange = setup.start() {
    _ = tasks.all(
      () => soil.run(step => {
        rain_on_soil.read(step, edit cells)
        received.push(cells[0])
        if step.is_last {
          rain_on_soil.read_remainder(step, edit cells)
          received.push(cells[0])
        }
      }),
      () => air.run(step => rain.publish(step, [showers[step.index]])),
    )
  }

  received
}

test "a slow reader gets the sum of the steps" {
  expect soil_gets([1, 20, 300], 1h, 0s) == [321, 0]
}

test "a step that two reads share is divided between them in whole units" {
  expect soil_gets([10, 7, 100], 30m, 0s) == [13, 104, 0]
  expect soil_gets([1, -3, 0], 10m, 0s) == [0, 1, -1, -2, 0, 0, 0]
}

test "what a lag holds back comes in the remainder" {
  expect soil_gets([10, 7, 100], 30m, 10m) == [10, 57, 50]
  expect soil_gets([10, 7, 100], 30m, each(1h, forever)) == [0, 0, 117]
}

test "a total that doesn't fit is refused" {
  expect soil_gets([Int.max_value(), 1, 0], 1h, 0s) fails :overflow("rain", 0)
}

test "an overflow names its cell" {
  var setup = Setup.new(20m), cells = [0, 0, 0]
  air = setup.model("air", 10m)
  soil = setup.model("soil", 20m)
  rain = setup.amount(air, "rain", 3)
  rain_on_soil = setup.accumulate(soil, rain)
  with Exchange = setup.start() {
    air.run(step => rain.publish(step, [1, 1, Int.max_value()]))
    expect soil.run(step => rain_on_soil.read(step, edit cells)) fails :overflow("rain", 2)
  }
}

test "a read that overflows doesn't use up its turn, so its rain can't be skipped" {
  var setup = Setup.new(1h), cells = [0]
  air = setup.model("air", 20m)
  soil = setup.model("soil", 1h)
  rain = setup.amount(air, "rain", 1)
  rain_on_soil = setup.accumulate(soil, rain)
  with Exchange = setup.start() {
    air.run(step => rain.publish(step, [[Int.max_value(), 1, 0][step.index]]))
    expect soil.run(step => {
      expect rain_on_soil.read(step, edit cells) fails :overflow("rain", 0)
      expect rain_on_soil.read(step, edit cells) fails :overflow("rain", 0)
    }) fails :skipped("rain")
  }
}
