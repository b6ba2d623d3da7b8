// Two hourly models, one of which fails. The argument says which. test/one_failure.sh runs this.

import coupler { Exchange, Setup }
import tasks
import ./threads { run_apart }

data BlewUp { model: Text }

type Weather { has_cleared: Bool = false }

fn Weather.clear(edit self) { @has_cleared = true }
fn Weather.is_clear(self) -> Bool { @has_cleared }

locked port Sky = Weather { clear, is_clear }

fn main() {
  [doomed] = Env.args() else panic("name the model that fails")
  var setup = Setup.new(6h)
  air = setup.model("air", 1h)
  soil = setup.model("soil", 1h)
  rain = setup.amount(air, "rain", 1)
  rain_on_soil = setup.accumulate(soil, rain)

  with Exchange = setup.start(), Sky = Weather {} {
    run_apart([air, soil], core => {
      if core == 0 {
        air.run(step => {
          if doomed == "air" and step.index == 3 { fail BlewUp { model: "air" } }
          rain.publish(step, [100])
          if doomed == "soil" { Console.print("air took step {step.index}") }
        }) catch error {
          Sky.clear()
          fail error
        }

        return
      }

      // The soil only begins well after the air has failed.
      while doomed == "air" and not Sky.is_clear() and tasks.sleep(1ms) is :woke {}
      _ = tasks.sleep(100ms)
      var cells = [0]
      soil.run(step => {
        if doomed == "soil" { fail BlewUp { model: "soil" } }
        rain_on_soil.read(step, edit cells)
        Console.print("soil read {cells[0]}")
      })
    })
  }
}
