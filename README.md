# coupler

A Stet package that lets models with different time steps, each on its own thread, exchange
averaged, interpolated or accumulated grids. It refuses a setup that would deadlock, blocks a reader
only until the steps that it needs exist, and recycles each grid as soon as nobody can need it.

## Start here

    stet add PATH/TO/coupler weather/coupler

In your package.stet, put `may use tasks` under the package's new line. Then:

```stet
import cores
import weather/coupler

fn main() {
  var setup = coupler.Setup.new(2h)
  air = setup.model("air", step: 20m)
  soil = setup.model("soil", step: 30m)
  rain = setup.amount(air, "rain", cells: 2)
  rain_on_soil = setup.accumulate(soil, rain, lag: 20m)

  // `start` fails, and shows the circle of waits, if the models would deadlock.
  with coupler.Exchange = setup.start() {
    cores.each(2, core => {
      if core == 0 {
        air.run(step => rain.publish(step, [5, 0]))
      } else {
        var fallen = [0, 0]
        soil.run(step => {
          rain_on_soil.read(step, edit fallen)
          Console.print("{fallen[0]}")
        })

        rain_on_soil.read_remainder(edit fallen)  // This is what the lag held back.
        Console.print("{fallen[0]}")
      }
    })
  }
}
```

That prints 2, 8, 7, 8 and 5, which add up to the 30 that fell. demo/main.stet couples the air, the
sea and the soil by all three rules:

    stet build demo/main.stet -o tmp/demo && tmp/demo

It begins with a setup that's refused:

    With a lag of 30 minutes, the models would wait for each other forever:
      air at 0s waits for sea's temperature up to 3600s
      sea at 0s waits for air's temperature up to 1800s

## The rules

A model publishes a *field* of F64s (`setup.field`) or an *amount* of Ints (`setup.amount`) in each
of its steps. A reader's *window* is the step that it's about to compute, moved back by its lag.

| Declare | Of | The reader gets | Before the run |
|-|-|-|-|
| `setup.average` | a field | The mean over the window. A grid holds for its whole step. | the initial grid |
| `setup.interpolate` | a field | The value at the window's end. A grid is the value at its step's end. | the initial grid |
| `setup.accumulate` | an amount | What fell in the window. A grid falls evenly through its step. | nothing |

With no lag, a reader follows its publisher. With a lag of its own step, it only needs the past, so
the two can compute at the same time, and models that all read that way never deadlock.

- Call `run` once for every model, each on its own thread or task. A model that's never run keeps
  the others waiting, until a cancel or a deadline such as `tasks.within`.
- In each step, read every input and publish every grid once, in any order. Anything else fails
  with a `RunError`.
- `publish` copies your cells, and `publish_by` computes them straight into a recycled grid. Both
  wait if the publisher is too far ahead of a reader. `setup.start(run_ahead: n)` allows `n` steps
  more than the check found necessary, and the default is 2.
- If a model fails, its publishers go on, and its readers fail with `:publisher_stopped` once they've
  used what it left. `cores.each` only reports the first failure that reaches it, which may be a
  reader's, so log a model's own failure on its thread.

## What's proved

These hold for any steps and lags:

- The portions of a published amount, over all of a reader's reads and its remainder, add up to
  exactly that amount. No portion has the wrong sign, or is a whole unit from its exact share.
- A field's history has a published grid exactly as long as some read that's still to come draws on
  it. Publishing and finishing a read change none of the grids that stay.
- A read draws on just the grids whose time overlaps its window, or that are less than a step from
  the instant that it interpolates. It counts as ready exactly when those have been published.

## What's only tested

- **The deadlock check,** and that holding publishers back never adds a deadlock. Random networks of
  models are compared with a plain coupler that plays the whole run (tests/worlds.tests).
- **The cells that are delivered.** Those tests cover the weights, and the vector code that blends
  grids and adds up portions is compared with plain loops.
- **The code that connects threads to the histories:** locking, waking, and releasing the others when
  a model stops. It's tried in simulated orders, and on real threads in test/full_size.stet, which
  also passes 2.3 GB of grids through about 130 MB of memory.

Each call checks its grid's size and its turn as it runs, and a total that doesn't fit in an Int is
refused.

## Speed

    stet build bench/main.stet -o tmp/bench && tmp/bench

On two cores of a Xeon, exchanging a million cells takes 2 to 4 ms for each step of the quicker
model, and a hundred cells take 1 to 2 µs. Dividing an amount between two reads is about four times
slower once it's over 2³¹ / n, where the windows cut the publisher's step into nths. The deadlock
check takes time in proportion to the steps in one cycle, which ends when all the clocks next agree.
