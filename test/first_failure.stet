// On real threads, a model that has a lot to free is slow to report its failure, and its readers'
// failures get there first. Whichever one the program reports has to point to that model.

import cores
import coupler { Exchange, RunError, Setup, Stoppage }

data BlewUp {}

fn main() {
  for _ in 0..200 {
    forecast() catch error {
      match error {
        BlewUp(_) => continue
        RunError(:publisher_stopped(Stoppage { cause: "air", stopped_at: 40m, .. })) => continue
        else => fail error
      }
    }

    panic("the air always fails")
  }
}

fn forecast() {
  var setup = Setup.new(2h)
  air = setup.model("air", 20m)
  sea = setup.model("sea", 30m)
  ice = setup.model("ice", 1h)
  air_warmth = setup.field(air, "temperature", [0.0])
  sea_warmth = setup.field(sea, "temperature", [0.0])
  air_over_sea = setup.average(sea, air_warmth)
  sea_under_ice = setup.average(ice, sea_warmth)

  with Exchange = setup.start() {
    cores.each(3, core => {
      var cells = [0.0]
      match core {
        0 => {
          stations = List.filled_by(200_000, number => "the weather station with number {number}")
          air.run(step => {
            if step.index == 2 { fail BlewUp {} }
            air_warmth.publish(step, [F64(stations[step.index].size)])
          })
        }
        1 => sea.run(step => {
          air_over_sea.read(step, edit cells)
          sea_warmth.publish(step, cells)
        })
        else => ice.run(step => sea_under_ice.read(step, edit cells))
      }
    })
  }
}
