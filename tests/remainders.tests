// What a lag holds back has to be read.

import coupler { Exchange, Setup }
import tasks

// The air publishes `units` of each amount every 20 minutes for 2 hours. The soil accumulates them
// all every 30 minutes, and asks for the remainders in `remembered`. Returns what it gets.
fn soil_gets(names: [Str], units: Int, lag: Duration, remembered: [Str]) -> List<Int> {
  var setup = Setup.new(2h), received = List<Int>(), cells = [0]
  air = setup.model("air", 20m)
  soil = setup.model("soil", 30m)
  amounts = names.map(name => setup.amount(air, name, 1))
  inputs = amounts.map(amount => setup.accumulate(soil, amount, lag))
  with Exchange = setup.start() {
    _ = tasks.all(
      () => {
        soil.run(step => {
          for input in inputs {
            input.read(step, edit cells)
            received.push(cells[0])
          }
        })

        for at, input in inputs {
          if not remembered.has(names[at]) { continue }
          input.read_remainder(edit cells)
          received.push(cells[0])
        }
      },
      () => air.run(step => {
        for amount in amounts { amount.publish(step, [units]) }
      }),
    )
  }

  received
}

fn complaint(names: [Str], units: Int, remembered: [Str]) -> Text {
  _ = soil_gets(names, units, 20m, remembered) catch error { return "{error}" }
  ""
}

test "a reader with a lag gets all the rain, once it has read its remainder" {
  expect soil_gets(["rain"], 5, lag: 20m, remembered: ["rain"]) == [2, 8, 7, 8, 5]
}

test "a reader with no lag needn't ask for a remainder" {
  expect soil_gets(["rain"], 5, lag: 0s, remembered: []) == [7, 8, 7, 8]
}

test "a remainder that's left unread fails the run, even if no rain fell" {
  expect complaint(["rain"], each(5, 0), remembered: [])
    == "soil ended its last step without reading the remainder of rain"
}

test "reading one remainder doesn't excuse another" {
  expect complaint(["rain", "snow"], 5, remembered: ["rain"])
    == "soil ended its last step without reading the remainder of snow"
}
