// A read whose publisher has stopped says where the failure began.

import coupler { Exchange, Field, FieldInput, Model, RunError, Setup, Step, Stoppage }
import sim
import tasks

data BlewUp {}

// The ice averages the sea's temperature, and the sea averages the air's.
data Chain {
  air: Model,
  sea: Model,
  ice: Model,
  air_warmth: Field,
  sea_warmth: Field,
  air_over_sea: FieldInput,
  sea_under_ice: FieldInput,
}

fn declare(edit setup: Setup) -> Chain {
  air = setup.model("air", 20m)
  sea = setup.model("sea", 30m)
  ice = setup.model("ice", 1h)
  air_warmth = setup.field(air, "temperature", [0.0])
  sea_warmth = setup.field(sea, "temperature", [0.0])
  air_over_sea = setup.average(sea, air_warmth)
  sea_under_ice = setup.average(ice, sea_warmth)
  Chain { air, sea, ice, air_warmth, sea_warmth, air_over_sea, sea_under_ice }
}

fn Chain.step_sea(self, step: Step) -> F64 {
  var cells = [0.0]
  @air_over_sea.read(step, edit cells)
  @sea_warmth.publish(step, cells)
  cells[0]
}

// Returns why the ice's first read failed.
fn Chain.run_ice(self) -> Stoppage? {
  var cells = [0.0]
  @ice.run(step => {
    expect step.index == 0
    @sea_under_ice.read(step, edit cells)
  }) catch :publisher_stopped(stoppage) {
    return stoppage
  }

  none
}

fn stopped(publisher: Str, cause: Str, stopped_at: Duration) -> Stoppage {
  Stoppage { grid: "temperature", publisher, cause, stopped_at }
}

test "a failure is traced through the sea to the air" {
  var setup = Setup.new(2h), seen = List<F64>()
  chain = declare(edit setup)
  (_, ice_heard, _) = with Exchange = setup.start() {
    tasks.all(
      () => {
        expect chain.sea.run(step => seen.push(chain.step_sea(step))) fails :publisher_stopped(
          Stoppage { grid: "temperature", publisher: "air", cause: "air", stopped_at: 40m }
        )
      },
      () => chain.run_ice(),
      () => chain.air.run(step => {
        if step.index == 2 { fail BlewUp {} }
        chain.air_warmth.publish(step, [15.0])
      }) catch BlewUp(_) {},
    )
  }

  expect seen == [15.0]
  expect ice_heard == stopped("sea", cause: "air", 40m)
}

test "the error's text gives the grid, its publisher, the cause and its step" {
  expect "{RunError.publisher_stopped(stopped("sea", cause: "air", 40m))}"
    == "sea has stopped publishing temperature; the failure began with air, in its step at 2400s"
}

test "a sea that fails by itself is the cause, and the air goes on" {
  var setup = Setup.new(2h), published = 0
  chain = declare(edit setup)
  (_, ice_heard, _) = with Exchange = setup.start() {
    tasks.all(
      () => chain.air.run(step => {
        chain.air_warmth.publish(step, [15.0])
        published += 1
      }),
      () => chain.run_ice(),
      () => chain.sea.run(step => {
        if step.index == 1 { fail BlewUp {} }
        _ = chain.step_sea(step)
      }) catch BlewUp(_) {},
    )
  }

  expect published == 6
  expect ice_heard == stopped("sea", cause: "sea", 30m)
}

type Mishap = panicked | canceled | timed_out

// The sea gets through one step, and meets its mishap in the second.
fn Chain.lose_sea(self, mishap: Mishap) {
  match mishap {
    :panicked => tasks.isolated(() => @sea.run(step => {
      if step.index == 1 { panic("a bug") }
      _ = @step_sea(step)
    })) catch tasks.StopReport(_) {}
    :canceled => { _ = tasks.race(() => @wait_in_vain(), () => tasks.sleep(1m)) }
    :timed_out => tasks.limit_waits(1m, () => @wait_in_vain())
  }
}

fn Chain.wait_in_vain(self) {
  expect @sea.run(step => { _ = @step_sea(step) }) fails :interrupted
}

// The air has already failed when the ice hears of the sea, but no read of the sea's failed for it.
test "a model that panics, is canceled or passes its deadline is its own cause" {
  sim.allow_panics(1)
  mishap = each(Mishap.all)
  var setup = Setup.new(2h)
  chain = declare(edit setup)
  with Exchange = setup.start() {
    _ = tasks.all(
      () => chain.lose_sea(mishap),
      () => chain.air.run(step => {
        if step.index == 2 {
          _ = tasks.sleep(1h)
          fail BlewUp {}
        }

        chain.air_warmth.publish(step, [15.0])
      }) catch BlewUp(_) {},
    )

    expect chain.run_ice() == stopped("sea", cause: "sea", 30m)
  }
}

test "a model passes on a failed read's cause, however it then stops" {
  sim.allow_panics(1)
  does_panic = each(false, true)
  var setup = Setup.new(2h)
  chain = declare(edit setup)
  with Exchange = setup.start() {
    chain.air.run(step => {
      chain.air_warmth.publish(step, [15.0])
      if step.index == 1 { fail BlewUp {} }  // Its step isn't over, though it has published.
    }) catch BlewUp(_) {}

    tasks.isolated(() => chain.sea.run(step => {
      _ = chain.step_sea(step) catch :publisher_stopped(_) {
        if does_panic { panic("a bug") }
        fail BlewUp {}
      }
    })) catch _ {}

    expect chain.run_ice() == stopped("sea", cause: "air", 20m)
  }
}
