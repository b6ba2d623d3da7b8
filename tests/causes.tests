// A read whose publisher has stopped says where the failure began.

import coupler { Exchange, Field, FieldInput, Model, RunError, Setup }
import tasks

data BlewUp {}

// The ice averages the sea's temperature, and the sea averages the air's.
data Chain {
  air: Model,
  sea: Model,
  ice: Model,
  air_warmth: Field,
  sea_warmth: Field,
  air_over_sea: FieldInput,
  sea_under_ice: FieldInput,
}

fn declare(edit setup: Setup) -> Chain {
  air = setup.model("air", 20m)
  sea = setup.model("sea", 30m)
  ice = setup.model("ice", 1h)
  air_warmth = setup.field(air, "temperature", [0.0])
  sea_warmth = setup.field(sea, "temperature", [0.0])
  air_over_sea = setup.average(sea, air_warmth)
  sea_under_ice = setup.average(ice, sea_warmth)
  Chain { air, sea, ice, air_warmth, sea_warmth, air_over_sea, sea_under_ice }
}

// Returns what a run's failure says.
fn failure_of(run: fn() fails RunError) -> Text {
  run() catch error { return "{error}" }
  ""
}

fn Chain.run_ice(self) {
  var cells = [0.0]
  @ice.run(step => {
    expect step.index == 0
    @sea_under_ice.read(step, edit cells)
  })
}

test "a failure is traced through the sea to the air" {
  var setup = Setup.new(2h), seen = List<F64>(), cells = [0.0]
  chain = declare(edit setup)
  (sea_said, ice_said, _) = with Exchange = setup.start() {
    tasks.all(
      () => failure_of(() => chain.sea.run(step => {
        chain.air_over_sea.read(step, edit cells)
        seen.push(cells[0])
        chain.sea_warmth.publish(step, cells)
      })),
      () => failure_of(() => chain.run_ice()),
      () => chain.air.run(step => {
        if step.index == 2 { fail BlewUp {} }
        chain.air_warmth.publish(step, [15.0])
      }) catch BlewUp(_) {},
    )
  }

  expect seen == [15.0]
  expect sea_said
    == "air has stopped publishing temperature; the failure began with air, in its step at 2400s"
  expect ice_said
    == "sea has stopped publishing temperature; the failure began with air, in its step at 2400s"
}

test "a sea that fails by itself is the cause, and the air goes on" {
  var setup = Setup.new(2h), published = 0
  chain = declare(edit setup)
  (_, ice_said, _) = with Exchange = setup.start() {
    tasks.all(
      () => chain.air.run(step => {
        chain.air_warmth.publish(step, [15.0])
        published += 1
      }),
      () => failure_of(() => chain.run_ice()),
      () => chain.sea.run(step => {
        if step.index == 1 { fail BlewUp {} }
        var cells = [0.0]
        chain.air_over_sea.read(step, edit cells)
        chain.sea_warmth.publish(step, cells)
      }) catch BlewUp(_) {},
    )
  }

  expect published == 6
  expect ice_said
    == "sea has stopped publishing temperature; the failure began with sea, in its step at 1800s"
}
