import coupler { Exchange, Setup }
import sim
import tasks

test "the air and the sea exchange fields both ways" {
  var setup = Setup.new(2h)
  air = setup.model("air", 20m)
  sea = setup.model("sea", 1h)
  wind = setup.field(air, "wind", [0.0])
  warmth = setup.field(sea, "warmth", [9.0])
  mean_wind = setup.average(sea, wind, lag: 1h)
  warmth_below = setup.interpolate(air, warmth)

  (air_saw, sea_saw) = with Exchange = setup.start() {
    tasks.all(
      () => {
        var seen = List<F64>(), cells = [0.0]
        air.run(step => {
          warmth_below.read(step, edit cells)
          seen.push(cells[0])
          wind.publish(step, [F64(step.index + 1)])
        })

        seen
      },
      () => {
        var seen = List<F64>(), cells = [0.0]
        sea.run(step => {
          mean_wind.read(step, edit cells)
          seen.push(cells[0])
          warmth.publish(step, [if step.end == 1h { 12.0 } else { 6.0 }])
        })

        seen
      },
    )
  }

  expect air_saw == [10.0, 11.0, 12.0, 10.0, 8.0, 6.0]
  expect sea_saw == [0.0, 2.0]
}

test "a reader goes on the moment that its last grid is published" {
  sim.set_max_delay(0ms)
  var setup = Setup.new(1h)
  air = setup.model("air", 10m)
  soil = setup.model("soil", 15m)
  wind = setup.field(air, "wind", [0.0])
  mean_wind = setup.average(soil, wind, lag: 15m)

  began = Clock.monotonic()
  var delays = List<Duration>(), cells = [0.0]
  with Exchange = setup.start() {
    _ = tasks.all(
      () => soil.run(step => {
        mean_wind.read(step, edit cells)
        delays.push(Clock.monotonic() - began)
      }),
      () => air.run(step => {
        _ = tasks.sleep(1s)
        wind.publish(step, [1.0])
      }),
    )
  }

  expect delays == [0s, 2s, 3s, 5s]
}

test "a grid that's computed in place keeps nothing from the one that it recycles" {
  var setup = Setup.new(5h), warmth_before = [9.0, 9.0, 9.0], rain_before = [9, 9, 9]
  air = setup.model("air", 1h)
  warmth = setup.field(air, "warmth", [0.0, 0.0, 0.0])
  rain = setup.amount(air, "rain", 3)
  last_warmth = setup.average(air, warmth, lag: 1h)
  last_rain = setup.accumulate(air, rain, lag: 1h)

  with Exchange = setup.start() {
    air.run(step => {
      last_warmth.read(step, edit warmth_before)
      last_rain.read(step, edit rain_before)
      expect warmth_before == [0.0, F64(step.index), F64(2 * step.index)]
      expect rain_before == [0, step.index, 2 * step.index]

      warmth.publish_by(step, cell => F64(cell * (step.index + 1)))
      rain.publish_by(step, cell => cell * (step.index + 1))
      if step.is_last { last_rain.read_remainder(step, edit rain_before) }
    })
  }
}

test "a step knows its number, its times and whether it's the last" {
  var setup = Setup.new(1h), steps = List<(Int, Duration, Duration, Bool)>()
  air = setup.model("air", 20m)
  with Exchange = setup.start() {
    air.run(step => steps.push((step.index, step.start, step.end, step.is_last)))
  }

  expect steps == [(0, 0m, 20m, false), (1, 20m, 40m, false), (2, 40m, 1h, true)]
}

test "a model can wait for several inputs at once, and each goes on when its own grid comes" {
  sim.set_max_delay(0ms)
  var setup = Setup.new(1h)
  air = setup.model("air", 1h)
  sea = setup.model("sea", 1h)
  fields = ["wind", "warmth"].map(name => setup.field(air, name, [0.0]))
  inputs = fields.map(field => setup.average(sea, field))
  first = each(0, 1)

  began = Clock.monotonic()
  with Exchange = setup.start() {
    _ = tasks.all(
      () => sea.run(step => {
        delays = tasks.map(inputs, input => {
          var cells = [0.0]
          input.read(step, edit cells)
          Clock.monotonic() - began
        })

        expect delays[first] == 1s and delays[1 - first] == 2s
      }),
      () => air.run(step => {
        for at in [first, 1 - first] {
          _ = tasks.sleep(1s)
          fields[at].publish(step, [1.0])
        }
      }),
    )
  }
}

// What the sea gets from one average of these steps of the air.
fn average_of(levels: [F64]) -> F64 {
  var setup = Setup.new(levels.size * 10m), cells = [0.0]
  air = setup.model("air", 10m)
  sea = setup.model("sea", levels.size * 10m)
  warmth = setup.field(air, "warmth", [0.0])
  mean_warmth = setup.average(sea, warmth)
  with Exchange = setup.start() {
    air.run(step => warmth.publish(step, [levels[step.index]]))
    sea.run(step => mean_warmth.read(step, edit cells))
  }

  cells[0]
}

test "the mean of huge numbers isn't infinite" {
  expect average_of([1e308, 1e308]) == 1e308
  expect average_of([1e308, 1e308, -1e308, -1e308]) == 0.0
}

// An overflow would be hidden by the clamp, and give the greatest of them.
test "the mean of huge numbers that differ is as near as any other" {
  expect (average_of([1.7e308, 1.6e308, 1.5e308]) - 1.6e308).abs() <= 1.6e308 / 1e15
}

test "a steady field arrives unchanged" {
  level = each(-1.8, 0.45, -999.9, 1e20, F64.max_value())
  expect average_of(List.filled(each(3, 12, 144), level)) == level
}
