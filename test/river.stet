// A river of 2,000 catchments, each of which is a model that runs as a task.

import coupler { AmountInput, Exchange, Setup }
import tasks

const catchments = 2000

data WrongFlow { flow: Int, expected: Int }
data TooSlow { took: Duration, limit: Duration }

// Catchment i takes steps of `steps[(7i + i / 3) % steps.size]`.
data River { length: Duration, steps: List<Duration>, lag: Duration }

fn main() {
  River { length: 24h, steps: [15m, 1h, 3h, 24h], lag: 1h }.expect_flow(50_257, limit: 10s)
  River { length: 24h * 30, steps: [1h], lag: 0s }.expect_flow(1_440_000, limit: 5s)
}

fn River.expect_flow(self, expected: Int, limit: Duration) {
  began = Clock.monotonic()
  flow = @flow_at_mouth()
  took = Clock.monotonic() - began
  Console.print("{@length / 24h} days: {took}")
  if flow != expected { fail WrongFlow { flow, expected } }
  if took > limit { fail TooSlow { took, limit } }
}

// In each step, a catchment publishes 1 more than all that it read. Returns the first one's total.
fn River.flow_at_mouth(self) -> Int {
  var setup = Setup.new(@length), inflows = List.filled(catchments, List<AmountInput>())
  models = List.filled_by(catchments, i => {
    setup.model("catchment {i}", @steps[(7 * i + i / 3) % @steps.size])
  })

  outflows = models.map(model => setup.amount(model, "outflow", 1))
  for i in 1..catchments {
    below = (i - 1) / 2
    inflows[below].push(setup.accumulate(models[below], outflows[i], @lag))
  }

  totals = with Exchange = setup.start() {
    tasks.map_index(catchments, i => {
      var cells = [0], total = 0
      models[i].run(step => {
        var flow = 1
        for inflow in inflows[i] {
          inflow.read(step, edit cells)
          flow += cells[0]
        }

        outflows[i].publish(step, [flow])
        total += flow
        for inflow in inflows[i] {
          if step.is_last { inflow.read_remainder(step, edit cells) }
        }
      })

      total
    })
  }

  totals[0]
}
