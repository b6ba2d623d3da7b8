// What happens when a model stops early, or uses its handles wrongly.

import coupler { Exchange, Setup, Step, Stoppage }
import sim
import tasks
import ./storms { Pair, Storm }

data BlewUp {}

// The air publishes 1 every 10 minutes, and the soil reads every 20.
fn drizzle(length: Duration, lag: Duration = 0s) -> Storm {
  Storm { grids: List.filled(length / 10m, [1]), air_step: 10m, soil_step: 20m, lag }
}

fn air_stopped_at(stopped_at: Duration) -> Stoppage {
  Stoppage { grid: "rain", publisher: "air", cause: "air", stopped_at }
}

test "a reader gets what a failed publisher left, and then hears that it stopped" {
  (setup, pair) = drizzle(2h).declare()
  var received = List<List<Int>>()
  with Exchange = setup.start() {
    _ = simulate(
      only: [],
      () => tasks.all(
        () => {
          expect pair.run_soil(edit received) fails :publisher_stopped(air_stopped_at(50m))
        },
        () => pair.air.run(step => {
          if step.index == 5 { fail BlewUp {} }
          pair.rain.publish(step, [step.index])
        }) catch BlewUp(_) {},
      ),
    )
  }

  expect received == [[1], [5]]
}

test "a publisher that panics doesn't leave its reader waiting" {
  sim.allow_panics(1)
  (setup, pair) = drizzle(2h).declare()
  var received = List<List<Int>>()
  with Exchange = setup.start() {
    _ = tasks.all(
      () => {
        expect pair.run_soil(edit received) fails :publisher_stopped(air_stopped_at(0m))
      },
      () => tasks.isolated(() => pair.air.run(_ => panic("a bug"))) catch tasks.StopReport(_) {},
    )
  }
}

test "a publisher that's waiting for a reader goes on when that reader fails" {
  (setup, pair) = drizzle(2h).declare()
  var published = 0
  with Exchange = setup.start() {
    _ = tasks.all(
      () => pair.air.run(step => {
        pair.rain.publish(step, [1])
        published += 1
      }),
      () => pair.soil.run(_ => {
        _ = tasks.sleep(1s)
        fail BlewUp {}
      }) catch BlewUp(_) {},
    )
  }

  expect published == 12
}

test "a publisher that's canceled as it waits for room doesn't leave its reader waiting" {
  (setup, pair) = drizzle(2h).declare()
  var received = List<List<Int>>()
  with Exchange = setup.start(run_ahead: 0) {
    _ = tasks.all(
      () => {
        var cells = [0]
        expect pair.soil.run(step => {
          pair.rain_on_soil.read(step, edit cells)
          received.push(cells)
          _ = tasks.sleep(1m)
        }) fails :publisher_stopped(air_stopped_at(40m))
      },
      () => tasks.race(() => { expect pair.run_air() fails :interrupted }, () => tasks.sleep(30s)),
    )
  }

  expect received == [[2], [2]]
}

test "a publisher gets only run_ahead steps past what its reader needs" {
  run_ahead = each(0, 3, 1 << 56)
  (setup, pair) = drizzle(2h).declare()
  var published = 0
  with Exchange = setup.start(run_ahead) {
    tasks.limit_waits(1s, () => pair.air.run(step => {
      pair.rain.publish(step, [1])
      published += 1
    })) catch :interrupted {}
  }

  expect published == min(2 + run_ahead, 12)
}

test "a read that was interrupted can be made again, and loses nothing" {
  (setup, pair) = drizzle(20m).declare()
  var cells = [0]
  with Exchange = setup.start() {
    _ = tasks.all(
      () => pair.soil.run(step => {
        expect tasks.limit_waits(
          90s,
          () => pair.rain_on_soil.read(step, edit cells),
        ) fails :interrupted
        pair.rain_on_soil.read(step, edit cells)
      }),
      () => pair.air.run(step => {
        _ = tasks.sleep(1m)
        pair.rain.publish(step, [4])
      }),
    )
  }

  expect cells == [8]
}

test "a step can't leave out a read or a publish" {
  (setup, pair) = drizzle(2h).declare()
  with Exchange = setup.start() {
    model = each(pair.air, pair.soil)
    expect model.run(_ => {}) fails :skipped("rain")
    expect model.run(_ => {}) fails :already_run
  }
}

test "nothing is read or published twice, and a refused call changes nothing" {
  (setup, pair) = drizzle(20m, lag: 10m).declare()
  Pair { air, soil, rain, rain_on_soil, .. } = pair
  var cells = [0], two_cells = [0, 0]
  with Exchange = setup.start() {
    air.run(step => {
      expect rain.publish(step, two_cells) fails :wrong_size("rain")
      expect rain_on_soil.read(step, edit cells) fails :wrong_model("rain")
      expect rain_on_soil.read_remainder(step, edit cells) fails :wrong_model("rain")
      rain.publish(step, [step.index + 1])
      expect rain.publish(step, [100]) fails :out_of_turn("rain")
    })

    soil.run(step => {
      expect rain_on_soil.read(step, edit two_cells) fails :wrong_size("rain")
      expect rain.publish(step, [100]) fails :wrong_model("rain")
      expect rain_on_soil.read_remainder(step, edit cells) fails :out_of_turn("rain")
      rain_on_soil.read(step, edit cells)
      expect rain_on_soil.read(step, edit cells) fails :out_of_turn("rain")
      expect cells == [1]

      expect rain_on_soil.read_remainder(step, edit two_cells) fails :wrong_size("rain")
      rain_on_soil.read_remainder(step, edit cells)
      expect cells == [2]
      expect rain_on_soil.read_remainder(step, edit cells) fails :out_of_turn("rain")
    })
  }
}

test "a step is no use once its model has stopped" {
  (setup, pair) = drizzle(2h).declare()
  var steps = List<Step>(), cells = [0]
  with Exchange = setup.start() {
    for model in [pair.air, pair.soil] {
      model.run(step => steps.push(step)) catch :skipped(_) {}
    }

    expect pair.rain.publish(steps[0], [1]) fails :out_of_turn("rain")
    expect pair.rain_on_soil.read(steps[1], edit cells) fails :out_of_turn("rain")
    expect pair.rain_on_soil.read_remainder(steps[1], edit cells) fails :out_of_turn("rain")
  }
}

test "a model can't run on another setup's exchange" {
  (_, pair) = drizzle(2h).declare()
  with Exchange = Setup.new(2h).start() {
    expect pair.air.run(_ => {}) fails :wrong_exchange
  }
}

test "a step can't read or publish through another setup's exchange" {
  (setup, pair) = drizzle(2h).declare()
  var steps = List<Step>(), cells = [0]
  with Exchange = setup.start() {
    for model in [pair.air, pair.soil] {
      model.run(step => steps.push(step)) catch :skipped(_) {}
    }
  }

  with Exchange = Setup.new(2h).start() {
    expect pair.rain.publish(steps[0], [1]) fails :wrong_exchange
    expect pair.rain_on_soil.read(steps[1], edit cells) fails :wrong_exchange
    expect pair.rain_on_soil.read_remainder(steps[1], edit cells) fails :wrong_exchange
  }
}

test "a field's handles refuse the wrong size and the wrong model" {
  var setup = Setup.new(10m), cells = [0.0, 0.0], one_cell = [0.0]
  air = setup.model("air", 10m)
  sea = setup.model("sea", 10m)
  wind = setup.field(air, "wind", [0.0, 0.0])
  mean_wind = setup.average(sea, wind)
  with Exchange = setup.start() {
    air.run(step => {
      expect wind.publish(step, one_cell) fails :wrong_size("wind")
      wind.publish(step, [1.0, 2.0])
      expect mean_wind.read(step, edit cells) fails :wrong_model("wind")
    })

    sea.run(step => {
      expect mean_wind.read(step, edit one_cell) fails :wrong_size("wind")
      mean_wind.read(step, edit cells)
    })
  }

  expect cells == [1.0, 2.0]
}

test "a later step can't leave out a publish either, and is the model's last" {
  (setup, pair) = drizzle(40m).declare()
  var last_begun = 0
  lazy_step = each(1, 3)
  with Exchange = setup.start() {
    expect pair.air.run(step => {
      last_begun = step.index
      if step.index != lazy_step { pair.rain.publish(step, [1]) }
    }) fails :skipped("rain")
  }

  expect last_begun == lazy_step
}

test "a model can't be run again while it's running" {
  (setup, pair) = drizzle(20m).declare()
  with Exchange = setup.start() {
    pair.air.run(step => {
      expect pair.air.run(_ => {}) fails :already_run
      pair.rain.publish(step, [1])
    })
  }
}

test "a publisher gets two steps past what its reader needs, by default" {
  (setup, pair) = drizzle(2h).declare()
  var published = 0
  with Exchange = setup.start() {
    tasks.limit_waits(1s, () => pair.air.run(step => {
      pair.rain.publish(step, [1])
      published += 1
    })) catch :interrupted {}
  }

  expect published == 4
}
