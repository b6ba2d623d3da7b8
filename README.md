# coupler

This Stet package couples weather models, such as the air, the sea and the soil, that take different
time steps on their own threads. Each model publishes grids of numbers, and reads the others' grids
averaged, interpolated or accumulated to its own steps and cells. The coupler refuses a setup that
would deadlock, blocks a reader only until the steps that it needs exist, and recycles each grid as
soon as nobody can need it.

## Start here

Add the package to your project:

    stet add PATH/TO/coupler weather/coupler

In your package.stet, put `may use tasks` under the package's new line. Then declare your models and
what they exchange, start the exchange, and run each model on a thread:

```stet
import cores
import weather/coupler

fn main() {
  var setup = coupler.Setup.new(2h)
  air = setup.model("air", step: 20m)
  soil = setup.model("soil", step: 30m)
  rain = setup.amount(air, "rain", cells: 2)
  rain_on_soil = setup.accumulate(soil, rain, lag: 20m)

  // `start` fails, and shows the circle of waits, if the models would deadlock.
  with coupler.Exchange = setup.start() {
    cores.each(2, core => {
      if core == 0 {
        air.run(step => rain.publish(step, [5, 0]))
      } else {
        var fallen = [0, 0]
        soil.run(step => {
          rain_on_soil.read(step, edit fallen)
          Console.print("{fallen[0]}")
          if step.is_last {
            rain_on_soil.read_remainder(step, edit fallen)  // This is what the lag held back.
            Console.print("{fallen[0]}")
          }
        })
      }
    })
  }
}
```

That prints 2, 8, 7, 8 and 5, which add up to the 30 that fell.

**Started this way, one failure stops every model.** `cores.each` cancels the other threads, so a
reader that's behind loses even the windows that were finished, and only one failure is reported. If
that isn't what you want, see "Going on after a failure".

demo/main.stet couples the air, the sea and the soil by all three rules, each on its own grid:

    stet build demo/main.stet -o tmp/demo && tmp/demo

It begins with a setup that's refused:

    With a lag of 30 minutes, the models would wait for each other forever:
      air at 0s waits for sea's temperature up to 3600s
      sea at 0s waits for air's temperature up to 1800s

If `main` fails with a long circle, the message is cut at about 1,000 bytes. A program that catches
the `Deadlock` and prints it, as the demo does, gets the whole circle.

## The rules

A model publishes a *field* of F64s (`setup.field`) or an *amount* of Ints (`setup.amount`) in each
of its steps. A reader's *window* is the step that it's about to compute, moved back by its lag.

| Declare | Of | The reader gets | Before the run |
|-|-|-|-|
| `setup.average` | a field | The mean over the window. A grid holds for its whole step. | the initial grid |
| `setup.interpolate` | a field | The value at the window's end. A grid is the value at its step's end. | the initial grid |
| `setup.accumulate` | an amount | What fell in the window. A grid falls evenly through its step. | nothing |

With no lag, a reader follows its publisher. With a lag of its own step, it only needs the past, so
models that all read that way never deadlock. Two that read each other can compute at the same time
if both lags are as long as the longer of their steps.

- Your program starts the threads. Call `run` once for every model, each on its own thread or task.
  A model that's never run keeps the others waiting, until a cancel or a deadline such as
  `tasks.within`.
- In each step, read every input and publish every grid once, in any order. Anything else fails
  with a `RunError`.
- In the last step (`step.is_last`), after its reads and publishes, call `read_remainder` on each
  amount that has a lag or a limit, to get what those held back. Otherwise `run` fails with
  `:unread_remainder`, which names the reader and the amount, even if no rain fell.
- `publish` copies your cells, and `publish_by` computes them straight into a recycled grid. Both
  wait if the publisher is too far ahead of a reader. `setup.start(run_ahead: n)` allows `n` steps
  more than the check found necessary, and the default is 2.
- If a model fails, and the other threads aren't canceled, its publishers go on. Its readers get
  each window that it finished, and fail with `:publisher_stopped` at the first that it didn't. That
  error holds a `Stoppage`, with the `grid`, its `publisher`, the model with which the failure began
  (`cause`), and the start of the step in which that model stopped (`stopped_at`). It reads:

      sea has stopped publishing temperature; the failure began with air, in its step at 2400s

- A model that stops in a step in which a read failed that way passes on the cause of the first such
  read. Any other is its own cause, even if it panicked, was canceled or passed a deadline.
  `cores.each` only reports the first failure that reaches it, which may be a reader's. That says
  which model failed but not why, so log a model's own failure on its thread.

## Going on after a failure

To let the other models get as far as they can, keep each failure on its own thread. Copy this from
demo/threads.stet:

```stet
import cores
import tasks
import weather/coupler { Model }

pub data ModelsFailed { count: Int }
data NeverBegan {}

type Tally { failures: Int = 0 }

fn Tally.add(edit self) { @failures += 1 }
fn Tally.count(self) -> Int { @failures }

locked port Failures = Tally { add, count }

// Calls `run(at)` for each of the models, on a thread of its own. No failure or panic cancels
// another thread. Each is logged, and this fails once they have all ended.
pub fn run_apart<E: Copy + Shown>(models: [Model], run: concurrent fn(Int) fails E) {
  with Failures = Tally {} {
    cores.each(models.size, at => {
      tasks.isolated(() => run(at)) catch error {
        Log.line("{models[at].name} failed: {error}")
        Failures.add()

        // If it failed before its `run` began, this tells the others. Otherwise it does nothing.
        models[at].run(_ => fail NeverBegan {}) catch _ {}
      }
    })

    count = Failures.count()
    if count > 0 { fail ModelsFailed { count } }
  }
}
```

Then in the first example, write `run_apart([air, soil], core => …)` for `cores.each(2, core => …)`.
If the air fails, the soil still reads each window that the air finished. If the soil fails, the air
takes all of its steps. Each failure is logged as it happens, and the program ends in failure:

    "air" failed: BlewUp { model: "air" }
    "soil" failed: "air has stopped publishing rain; the failure began with air, in its step at 10800s"
    error: ModelsFailed { count: 2 }

## Reading on another grid

A reader gets the publisher's own cells, unless its input is declared with a `map`. Then its reads
and its remainder have the reader's number of cells. `GridMap(publisher_cells, reader_cells,
overlaps)` makes one from a list of `Overlap(publisher_cell, reader_cell, size)`. Sizes are whole
numbers, such as square meters. Overlaps may come in any order, and a pair of cells that's listed
twice counts twice. One map may serve many inputs, and is stored once. It changes no wait, no
refusal for deadlock and no history's length.

A publisher's cell *delivers* what the same read would get for it without a map or a limit.

- **A field:** each reader's cell gets the mean of what its overlaps' cells deliver, weighted by
  their sizes. One with no overlap is left as it was, and a publisher's cell with none is ignored.
- **An amount** is a cell's whole total, not a depth, so it's divided among that cell's overlaps.
  Of all that the cell has delivered to this input so far, its first overlap in the list is due its
  proportion by size, rounded down. The next is due its proportion of what's left, among the
  overlaps that are left, and so on. An overlap's share of a read is the change in what it's due, so
  even a drizzle is spread evenly. A reader's cell gets the sum of its overlaps' shares, or 0.

| What fails | With | If |
|-|-|-|
| `GridMap` | `:no_such_cell(position)` | an overlap names a cell that doesn't exist |
| | `:size_below_one(position)` | an overlap's size is 0 or less |
| | `:cell_too_large(position)` | an overlap takes either of its cells' sizes past the largest Int |
| A declaration | `:wrong_map(name)` | the map is for another number of publisher's cells |
| | `:unmapped_cell(name, cell)` | a publisher's cell of an amount has no overlap |
| A read | `:mapped_overflow(name, :publisher, cell)` | what that cell delivers doesn't fit in an Int |
| | `:mapped_overflow(name, :reader, cell)` | that cell's sum doesn't |

### A coast

All of an amount has to go somewhere, so a model that covers only part of a grid sends the rest to a
spare cell of its own. Here one cell of air lies over two of the sea's cells and two of the soil's.
Each has a spare cell 2, for what falls on the other:

```stet
import weather/coupler { GridMap, Overlap }

// From west to east, the air's cell is 2 parts sea, 1 soil, 3 sea and 1 soil.
to_sea = GridMap(1, 3, [Overlap(0, 0, 2), Overlap(0, 2, 1), Overlap(0, 1, 3), Overlap(0, 2, 1)])
to_soil = GridMap(1, 3, [Overlap(0, 2, 2), Overlap(0, 0, 1), Overlap(0, 2, 3), Overlap(0, 1, 1)])

rain = setup.amount(air, "rain", cells: 1)
rain_on_sea = setup.accumulate(sea, rain, map: to_sea)
rain_on_soil = setup.accumulate(soil, rain, map: to_soil)
```

If the air publishes 10, the sea reads [2, 5, 3] and the soil reads [1, 2, 7]. Their four real cells
hold just the 10.

**List the same sizes in the same order in both maps,** and don't merge the spare's overlaps into
one. Otherwise the two maps round differently, and a unit may land on both sides of the shore or on
neither. The coupler checks each map by itself, so it can't tell.

## Limiting the rain in a step

A cloudburst can put more in a cell than a model can take in one step. An input that accumulates may
have a `limit`, which is the most that a step's read gives any one of its cells:

```stet
rain_on_soil = setup.accumulate(soil, rain, limit: 5)
```

Each read adds what's waiting in a cell to what it would give that cell without a limit. The cell
gets that sum or the limit, whichever is less, and the rest waits for its next read. So if a cell
publishes 12, 1 and 0, the soil reads 5, 5 and 3. There's no lower limit, and a negative amount is
added like any other. Each input has its own limit, and its own rain waiting.

- **With a map,** a read is divided first, and the limit is for the reader's cells, including any
  spare one. Nothing moves from one cell to another.
- **Call `read_remainder` in the last step, even with no lag.** It gives all that's still waiting,
  along with what any lag held back, so **it may be more than the limit.** Otherwise `run` fails
  with `:unread_remainder`, even if no rain is waiting, or none fell.
- **If the publisher fails partway, rain that's still waiting is never delivered.** The reads of its
  finished windows are limited as usual, the next one fails, and the remainder can't be had.
- A limit below 1 is refused with `:limit_below_one(name)`.
- If a cell's sum doesn't fit in an Int, the read fails with `:overflow(name, cell)`, or through a
  map with `:mapped_overflow(name, :reader, cell)`. A read that fails changes no waiting rain.

## Limits

- A run has a known end, and every model's step has to divide its length.
- Your program works out a map's overlaps. The coupler knows nothing of the cells' shapes.
- A window's grids are all kept until it's read, so a daily total of 10-minute grids of a million
  cells takes 1.2 GB. A lag as long as the run keeps every grid.
- A read gets its whole window or fails, also when its publisher has failed. What was published in a
  window that was never finished isn't delivered, and nor is rain that's waiting behind a limit.
- All that a step publishes counts as depending on all that it reads. So a circle is refused even if
  one of its models could break it by publishing first.

## What's proved

Each proof holds for any models, steps and lags, but covers just one part of the coupler, such as
its arithmetic or the *hub*, which keeps track of the models and their grids. No proof is about
threads, and most don't rule out a panic. The numbers are those of the rules in NOTES.md.

1. **No rain is lost or counted twice.** Given the right grids, and before any limit, each cell gets
   just what fell in the read's window, unless that doesn't fit in an Int. The reads and the
   remainder add up to all that was published.
2. **A grid is kept, unchanged, just as long as a future read needs it.** A read is handed just the
   grids that it needs, in order.
3. **The deadlock check is right, and always ends without a panic.** If it accepts a setup, some
   model can always take its next step, until all have finished. If it refuses, each model in its
   circle needs a grid that the next can't make until its own wait is over.
4. **Nobody is told to wait without cause.** A reader only waits until its grids exist, and a
   publisher only while a grid that's needed would put it too far ahead of a reader.
5. **Averages and interpolations use the right weights.** No cell is below all of the numbers that
   it's made from, or above them all, with or without a map.
6. **Once the hub has been told that a model ended, that model holds nobody up.**
7. **The number of grids has a limit, however long the run is.** It's set by the readers' lags and
   *leads*, which say how far a publisher may get ahead. Apart from `run_ahead`, a lead is only
   longer than the publisher's step if a shorter one could leave the models stuck.
8. **A read that fails for a stopped publisher names the model and the step where that began,**
   however long the chain of readers is.
9. **Dividing a read among a map's overlaps loses and makes no rain, and never drifts.** An
   overlap's shares so far are fewer units from its exact proportion than its cell has overlaps, and
   none has the wrong sign.
10. **A cell that a field's map doesn't name has no effect.** Each of the reader's cells is made
    from its own overlaps alone, and one that has none is left as it was.
11. **A step's read that succeeds gives no cell more than the limit.** Given a read and what was
    waiting, a cell gets their sum or the limit, whichever is less, and all the rest waits there.
12. **The check for an unread remainder doesn't depend on the rain.** Once a model has read in every
    step, the check fails just when the remainder of a lag or a limit is unread. `run` only succeeds
    if the check passes. That's proved for the models in this package, and isn't repeated for yours.

It's also proved that a map is refused just when an overlap is at fault, that no input is accepted
with an unsuitable map or a limit below 1, and that a read that fails doesn't use up its turn or
change the rain that's waiting.

Some things are instead checked on every call: a grid's size, its model and its turn, that a total
fits in an Int, and that a step has made all of its reads and publishes, which rule 3 relies on. The
package also panics if it stores a grid without reserving room for it, which rule 7 relies on, or
gives a read the wrong number of grids. Only a bug of its own could do either.

## What's only tested

- **That the parts are joined up correctly,** all the way from a `publish` to a `read`. So it's only
  tested that a reader whose `run` succeeds has received all the rain, and that what a limit held
  back or a map rounded off arrives just once.
- **Threads:** the lock, waiting, waking, and telling the hub when a model finishes a step, fails,
  panics or is canceled. That waiting for a remainder never deadlocks is only tested too.
- **Most of the way from your declarations to the run,** including giving them all to the deadlock
  check and acting on its answer, and that `check` refuses just what `start` does.
- **That a map changes no wait,** no refusal for deadlock and no history's length.
- **That a mean is near the exact one,** and that finite numbers never give a NaN.
- **The details of errors:** which one a refused map or input gets, that an overflow names the
  lowest cell, and the names and times that a circle shows.
- **Which of two inputs gets the short lead,** where only one can.
- **All that's said of speed,** including that the check plays the shortest cycle.

`stet test` runs random networks of models, with maps, limits and failures, beside a plain coupler
(tests/worlds/). It compares every value, lead, circle and cause, and the moment at which each
call is let go. It also tries threads in simulated orders. `stet test --scripts` adds the programs
in test/, which use real threads, and check time and memory with a million cells or 2,000 models.

## Speed

    stet build bench/main.stet -o tmp/bench && tmp/bench

On two cores of a Xeon, exchanging a million cells takes 2 to 4 ms for each step of the quicker
model, and a hundred cells take 1 to 2 µs. Dividing an amount between two reads is about four times
slower once it's over 2³¹ / n, where the windows cut the publisher's step into nths.

A step only pays for its own model's inputs and readers. As tasks on one thread, a year of a river
of 100 hourly catchments takes 0.5 s, and one of 2,000 takes 8 s. Threads all share one lock, so
with far more models than processors, tasks can be much quicker. Declaring a model, a grid or an
input looks through the earlier ones, which comes to about a second for 20,000 models.

`start` and `check` play the steps of one cycle, which ends when all the clocks next agree. They
usually play it two or three times, at about 0.1 µs a step, so an ensemble of 241 models with a
cycle of 6 million steps starts in a second. They play it again whenever lengthening one lead may
have made another needlessly long, which takes models with mixed steps that are joined by several
routes. In the worst of those that were tried, a random web with a cycle of a day, 2,000 models took
up to a second and 8,000 took up to 25 s.

A map of a million cells a side, with four million overlaps, takes 200 MB, and under a second to
make. Reading through it takes about 20 ms for a field and 70 ms for an amount, or five times as
long if each cell's overlaps are scattered over the other grid. A read needs 8 MB more while it
runs, or 32 MB for an amount, and each mapped input of an amount keeps 8 MB of carries.

Where a field's map names less than a third of a grid's cells, the publisher's or the reader's, a
read never visits that grid's other cells. So 100 cells of a million take a few microseconds. A read
of an amount visits every cell.

On a million cells, a limit adds under 1 ms to a read, or about 4 ms while any rain is waiting. Its
input then keeps 8 MB, and a read needs 8 MB more while it runs.
