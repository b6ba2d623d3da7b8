# coupler

A Stet package that lets models with different time steps, each on its own thread, exchange
averaged, interpolated or accumulated grids. Each may read on a grid of its own. It refuses a setup
that would deadlock, blocks a reader only until the steps that it needs exist, and recycles each
grid as soon as nobody can need it.

## Start here

    stet add PATH/TO/coupler weather/coupler

In your package.stet, put `may use tasks` under the package's new line. Then:

```stet
import cores
import weather/coupler

fn main() {
  var setup = coupler.Setup.new(2h)
  air = setup.model("air", step: 20m)
  soil = setup.model("soil", step: 30m)
  rain = setup.amount(air, "rain", cells: 2)
  rain_on_soil = setup.accumulate(soil, rain, lag: 20m)

  // `start` fails, and shows the circle of waits, if the models would deadlock.
  with coupler.Exchange = setup.start() {
    cores.each(2, core => {
      if core == 0 {
        air.run(step => rain.publish(step, [5, 0]))
      } else {
        var fallen = [0, 0]
        soil.run(step => {
          rain_on_soil.read(step, edit fallen)
          Console.print("{fallen[0]}")
          if step.is_last {
            rain_on_soil.read_remainder(step, edit fallen)  // This is what the lag held back.
            Console.print("{fallen[0]}")
          }
        })
      }
    })
  }
}
```

That prints 2, 8, 7, 8 and 5, which add up to the 30 that fell.

**Started this way, one failure stops every model.** `cores.each` cancels the other threads, so a
reader that's behind loses even the windows that were finished, and only one failure is reported. If
that isn't what you want, see "Going on after a failure".

demo/main.stet couples the air, the sea and the soil by all three rules, each on its own grid:

    stet build demo/main.stet -o tmp/demo && tmp/demo

It begins with a setup that's refused:

    With a lag of 30 minutes, the models would wait for each other forever:
      air at 0s waits for sea's temperature up to 3600s
      sea at 0s waits for air's temperature up to 1800s

## The rules

A model publishes a *field* of F64s (`setup.field`) or an *amount* of Ints (`setup.amount`) in each
of its steps. A reader's *window* is the step that it's about to compute, moved back by its lag.

| Declare | Of | The reader gets | Before the run |
|-|-|-|-|
| `setup.average` | a field | The mean over the window. A grid holds for its whole step. | the initial grid |
| `setup.interpolate` | a field | The value at the window's end. A grid is the value at its step's end. | the initial grid |
| `setup.accumulate` | an amount | What fell in the window. A grid falls evenly through its step. | nothing |

With no lag, a reader follows its publisher. With a lag of its own step, it only needs the past, so
models that all read that way never deadlock. Two that read each other can compute at the same time
if both lags are as long as the longer of their steps.

- Your program starts the threads. Call `run` once for every model, each on its own thread or task.
  A model that's never run keeps the others waiting, until a cancel or a deadline such as
  `tasks.within`.
- In each step, read every input and publish every grid once, in any order. Anything else fails
  with a `RunError`.
- In the last step (`step.is_last`), after its reads and publishes, call `read_remainder` on each
  amount that has a lag or a limit, to get what those held back. Otherwise `run` fails with
  `:unread_remainder`, which names the reader and the amount, even if no rain fell.
- `publish` copies your cells, and `publish_by` computes them straight into a recycled grid. Both
  wait if the publisher is too far ahead of a reader. `setup.start(run_ahead: n)` allows `n` steps
  more than the check found necessary, and the default is 2.
- If a model fails, and the other threads aren't canceled, its publishers go on. Its readers get
  each window that it finished, and fail with `:publisher_stopped` at the first that it didn't. That
  error holds a `Stoppage`, with the `grid`, its `publisher`, the model with which the failure began
  (`cause`), and the start of the step in which that model stopped (`stopped_at`). It reads:

      sea has stopped publishing temperature; the failure began with air, in its step at 2400s

- A model that stops in a step in which a read failed that way passes on the cause of the first such
  read. Any other is its own cause, even if it panicked, was canceled or passed a deadline.
  `cores.each` only reports the first failure that reaches it, which may be a reader's. That says
  which model failed but not why, so log a model's own failure on its thread.

## Going on after a failure

To let the other models get as far as they can, keep each failure on its own thread. Copy this from
demo/threads.stet:

```stet
import cores
import tasks
import weather/coupler { Model }

pub data ModelsFailed { count: Int }
data NeverBegan {}

type Tally { failures: Int = 0 }

fn Tally.add(edit self) { @failures += 1 }
fn Tally.count(self) -> Int { @failures }

locked port Failures = Tally { add, count }

// Calls `run(at)` for each of the models, on a thread of its own. No failure or panic cancels
// another thread. Each is logged, and this fails once they have all ended.
pub fn run_apart<E: Copy + Shown>(models: [Model], run: concurrent fn(Int) fails E) {
  with Failures = Tally {} {
    cores.each(models.size, at => {
      tasks.isolated(() => run(at)) catch error {
        Log.line("{models[at].name} failed: {error}")
        Failures.add()

        // If it failed before its `run` began, this tells the others. Otherwise it does nothing.
        models[at].run(_ => fail NeverBegan {}) catch _ {}
      }
    })

    count = Failures.count()
    if count > 0 { fail ModelsFailed { count } }
  }
}
```

Then in the first example, write `run_apart([air, soil], core => …)` for `cores.each(2, core => …)`.
If the air fails, the soil still reads each window that the air finished. If the soil fails, the air
takes all of its steps. Each failure is logged as it happens, and the program ends in failure:

    "air" failed: BlewUp { model: "air" }
    "soil" failed: "air has stopped publishing rain; the failure began with air, in its step at 10800s"
    error: ModelsFailed { count: 2 }

## Reading on another grid

A reader gets the publisher's own cells, unless its input is declared with a `map`. Then its reads
and its remainder have the reader's number of cells. `GridMap(publisher_cells, reader_cells,
overlaps)` makes one from a list of `Overlap(publisher_cell, reader_cell, size)`. Sizes are whole
numbers, such as square meters. Overlaps may come in any order, and a pair of cells that's listed
twice counts twice. One map may serve many inputs, and is stored once. It changes no wait, no
refusal for deadlock and no history's length.

A publisher's cell *delivers* what the same read would get for it without a map or a limit.

- **A field:** each reader's cell gets the mean of what its overlaps' cells deliver, weighted by
  their sizes. One with no overlap is left as it was, and a publisher's cell with none is ignored.
- **An amount** is a cell's whole total, not a depth, so it's divided among that cell's overlaps.
  Of all that the cell has delivered to this input so far, its first overlap in the list is due its
  proportion by size, rounded down. The next is due its proportion of what's left, among the
  overlaps that are left, and so on. An overlap's share of a read is the change in what it's due, so
  even a drizzle is spread evenly. A reader's cell gets the sum of its overlaps' shares, or 0.

| What fails | With | If |
|-|-|-|
| `GridMap` | `:no_such_cell(position)` | an overlap names a cell that doesn't exist |
| | `:size_below_one(position)` | an overlap's size is 0 or less |
| | `:cell_too_large(position)` | an overlap takes either of its cells' sizes past the largest Int |
| A declaration | `:wrong_map(name)` | the map is for another number of publisher's cells |
| | `:unmapped_cell(name, cell)` | a publisher's cell of an amount has no overlap |
| A read | `:mapped_overflow(name, :publisher, cell)` | what that cell delivers doesn't fit in an Int |
| | `:mapped_overflow(name, :reader, cell)` | that cell's sum doesn't |

### A coast

All of an amount has to go somewhere, so a model that covers only part of a grid sends the rest to a
spare cell of its own. Here one cell of air lies over two of the sea's cells and two of the soil's.
Each has a spare cell 2, for what falls on the other:

```stet
import weather/coupler { GridMap, Overlap }

// From west to east, the air's cell is 2 parts sea, 1 soil, 3 sea and 1 soil.
to_sea = GridMap(1, 3, [Overlap(0, 0, 2), Overlap(0, 2, 1), Overlap(0, 1, 3), Overlap(0, 2, 1)])
to_soil = GridMap(1, 3, [Overlap(0, 2, 2), Overlap(0, 0, 1), Overlap(0, 2, 3), Overlap(0, 1, 1)])

rain = setup.amount(air, "rain", cells: 1)
rain_on_sea = setup.accumulate(sea, rain, map: to_sea)
rain_on_soil = setup.accumulate(soil, rain, map: to_soil)
```

If the air publishes 10, the sea reads [2, 5, 3] and the soil reads [1, 2, 7]. Their four real cells
hold just the 10.

**List the same sizes in the same order in both maps,** and don't merge the spare's overlaps into
one. Otherwise the two maps round differently, and a unit may land on both sides of the shore or on
neither. The coupler checks each map by itself, so it can't tell.

## Limiting the rain in a step

A cloudburst can put more in a cell than a model can take in one step. An input that accumulates may
have a `limit`, which is the most that a step's read gives any one of its cells:

```stet
rain_on_soil = setup.accumulate(soil, rain, limit: 5)
```

Each read adds what's waiting in a cell to what it would give that cell without a limit. The cell
gets that sum or the limit, whichever is less, and the rest waits for its next read. So if a cell
publishes 12, 1 and 0, the soil reads 5, 5 and 3. There's no lower limit, and a negative amount is
added like any other. Each input has its own limit, and its own rain waiting.

- **With a map,** a read is divided first, and the limit is for the reader's cells, including any
  spare one. Nothing moves from one cell to another.
- **Call `read_remainder` in the last step, even with no lag.** It gives all that's still waiting,
  along with what any lag held back, so **it may be more than the limit.** Otherwise `run` fails
  with `:unread_remainder`, even if no rain is waiting, or none fell.
- **If the publisher fails partway, rain that's still waiting is never delivered.** The reads of its
  finished windows are limited as usual, the next one fails, and the remainder can't be had.
- A limit below 1 is refused with `:limit_below_one(name)`.
- If a cell's sum doesn't fit in an Int, the read fails with `:overflow(name, cell)`, or through a
  map with `:mapped_overflow(name, :reader, cell)`. A read that fails changes no waiting rain.

## Limits

- A run has a known end, and every model's step has to divide its length.
- Your program works out a map's overlaps. The coupler knows nothing of the cells' shapes.
- A window's grids are all kept until it's read, so a daily total of 10-minute grids of a million
  cells takes 1.2 GB. A lag as long as the run keeps every grid.
- A read gets its whole window or fails, also when its publisher has failed. What was published in a
  window that was never finished isn't delivered, and nor is rain that's waiting behind a limit.
- All that a step publishes counts as depending on all that it reads. So a circle is refused even if
  one of its models could break it by publishing first.

## What's proved

These hold for any models, steps and lags, and have the numbers of the rules in NOTES.md. Each is
proved of one part of the coupler, such as its arithmetic or the *hub*, which keeps track of the
models and their grids. **That the parts are joined up correctly is only tested,** as the next
section says. Rules 1, 10 and 11 are about a read before any limit is applied.

1. **No rain is lost or counted twice** (core/totals.stet, core/portions.stet). Given the right
   grids, each cell gets just what fell in the read's window, and is only refused if that doesn't
   fit in an Int. A reader's reads and its remainder add up to all that was published. Where a
   window cuts a step, its part has the right sign, and is less than a unit from its exact share.
2. **A grid is kept, unchanged, just as long as some future read needs it** (core/history.stet). A
   read is handed just the grids that it needs, in order.
3. **The deadlock check is right, and always ends without a panic** (core/rehearsal.stet). If it
   accepts a setup, some model can always take its next step, until all have taken their last. If
   it refuses, each model in its circle needs a grid that the next can't make until its own wait is
   over. That waiting for a remainder never deadlocks is only tested.
4. **Nobody is told to wait without cause** (hub.stet). A reader only waits until its grids exist.
   A publisher only waits while a grid that's needed would put it too far ahead of a reader. The
   call that ends either wait asks for that model to be woken.
5. **Averages and interpolations use the right weights** (core/blend.stet). In an average, each grid
   counts for the part of the window in which it holds. An interpolation weights one grid or two by
   how near they are to its instant. No cell is below all of the numbers that it's made from, or
   above them all.
6. **Once the hub has been told that a model ended, that model holds nobody up** (hub.stet). A read
   of a grid that it never made fails, and no publisher waits for it. Every other model keeps its
   own grids and reads.
7. **The number of grids has a limit, however long the run is** (core/history.stet). A *lead* is how
   far a publisher may get ahead of a reader. A field or an amount has at most one grid more than it
   takes to cover some reader's lag and lead, counting those that wait to be reused. The check only
   makes a lead longer than the publisher's step if a shorter one could leave the models stuck, and
   never longer than all the models' steps added up. At most `run_ahead` steps are added to it.
8. **A read that fails for a stopped publisher names where that began** (hub.stet). However long the
   chain of readers, it names a model that stopped with none of its own reads failing that way, and
   the start of the step in which it stopped. A model passes on the cause of its first such read.
9. **A model's `run` only succeeds if a last check passes** (running.stet, hub.stet). Once the model
   has read in every step, that check fails just when it hasn't read the remainder of an input with
   a lag or a limit, whatever rain fell. The error names the model and such an amount. The proof
   about `run` covers the models in this package, and isn't repeated for yours.
10. **Dividing a read among overlaps loses and makes no rain** (core/dividing.stet). Each of the
    reader's cells gets just its overlaps' shares, and is only refused if their sum doesn't fit.
11. **Rain never drifts** (core/dividing.stet). However long the run, an overlap's shares so far are
    just what it's due of its cell's whole total. That's fewer units from its exact proportion than
    the cell has overlaps, and no share has the wrong sign.
12. **A mapped field's cell is made from its own overlaps alone** (core/gathering.stet). It isn't
    below all of their numbers, or above them all, and a cell with no overlap is left alone.
    Each number that it's made from comes from one of the publisher's cells, as it would without a
    map, so a cell that the map doesn't name has no effect (rule 17).
13. That a map changes no wait, refusal or history is only tested.
14. **A step's read that succeeds gives no cell more than its input's limit** (running.stet). A
    remainder isn't limited. An input has the limit that it was declared with, and a limit is
    refused just when it's below 1 (setup.stet).
15. **A cell only gets less than the limit if nothing is left waiting there** (core/limiting.stet).
    Given a read and what was waiting, each cell gets their sum or the limit, whichever is less, and
    all the rest waits in that cell. It's only refused if the sum doesn't fit. That the waiting rain
    then arrives just once, in a later read or the remainder, is only tested.

It's also proved that:

- A map is refused just when an overlap is at fault, and gives the position of the first. Otherwise
  it keeps every overlap, in order (core/overlaps.stet).
- No input is accepted if its map is for another number of cells, or leaves out a cell of an amount
  (setup.stet).
- A read that fails doesn't use up its turn. Only one that succeeds changes what's waiting behind a
  limit or was rounded off by a map, and only for its own input (running.stet, hub.stet).

## Where the proofs stop

Each proof is about one call, or about counts of steps, and none is about threads. Most don't rule
out a panic. These are only tested:

- **The whole way from a `publish` to a `read`** (nearly all of running.stet). That includes
  combining the right grids, reusing old ones, and starting each read from the rain that the last
  one left waiting or rounded off. So it's only tested that a reader whose `run` succeeds has
  received all the rain.
- **Threads:** the lock, waiting, waking, and telling the hub when a model finishes a step, fails,
  panics or is canceled.
- **Most of the way from your declarations to the run** (setup.stet). That includes recording each
  one as it was made, giving them all to the deadlock check, and acting on its answer.
- **That a mean is near the exact one** (rules 5 and 12), and that finite numbers never give a NaN.
  So a steady field is proved not to arrive as some other number, but only tested not to be a NaN.
- **Which error a refused map or input gets,** and that an error names the lowest cell.
- **The circle as it's shown:** its names, and that its times are just where the models would stop.
- **That the check plays the shortest cycle.** A longer one would only be slower.
- **Which of two inputs gets the short lead,** where only one can.
- **All that's said of speed,** and that `check` refuses just what `start` does.

The tests run random networks of models beside a plain coupler (tests/worlds.tests). They compare
every value, lead, circle and failed read's cause, and the moment at which each read and publish
is let go, with and without models that stop at random points. They also try threads in simulated
orders, and count the grids that a run allocates. On real threads, test/full_size.stet passes 2.3 GB
of grids through about 140 MB of memory, and test/first_failure.stet checks that a program's error
points to the model that failed, even when a reader's failure is reported first.
test/one_failure.sh runs `run_apart` on real threads, and tests/threads.tests has it run random
models that fail or panic.

Those networks also run with maps, and random maps are compared with a plain one that keeps whole
totals (tests/dividing.tests). test/full_size_map.stet reads through four million overlaps. The
networks run with limits too, and tests/limits.tests compares limited reads with unlimited ones,
with and without maps.

test/many_models.stet times networks of six shapes with 96 models and with 1,920, and
test/unnamed_cells.stet times random maps with and without cells that they don't name.

## What's checked as it runs

- Each call's grid size, model and turn, and that a step has made all of its reads and publishes.
  The proof of rule 3 is about steps that do.
- That a model has read its remainders, as its `run` ends.
- That a total fits in an Int.
- That a grid is only stored after room was reserved for it, which the limit in rule 7 relies on,
  and that a read is given as many grids as it has weights or portions. Only a bug in this package
  could fail these, or the indexes and sums that aren't proved safe, and that would be a panic.

## Speed

    stet build bench/main.stet -o tmp/bench && tmp/bench

On two cores of a Xeon, exchanging a million cells takes 2 to 4 ms for each step of the quicker
model, and a hundred cells take 1 to 2 µs. Dividing an amount between two reads is about four times
slower once it's over 2³¹ / n, where the windows cut the publisher's step into nths.

A step only pays for its own model's inputs and readers. As tasks on one thread, a year of a river
of 100 hourly catchments takes 0.5 s, and one of 2,000 takes 8 s. Threads all share one lock, so
with far more models than processors, tasks can be much quicker. Declaring a model, a grid or an
input looks through the earlier ones, which comes to about a second for 20,000 models.

`start` and `check` play the steps of one cycle, which ends when all the clocks next agree. They
usually play it two or three times, at about 0.1 µs a step, so an ensemble of 241 models with a
cycle of 6 million steps starts in a second. They play it again whenever lengthening one lead may
have made another needlessly long, which takes models with mixed steps that are joined by several
routes. In the worst of those that were tried, a random web with a cycle of a day, 2,000 models took
up to a second and 8,000 took up to 25 s.

A map of a million cells a side, with four million overlaps, takes 200 MB, and under a second to
make. Reading through it takes about 20 ms for a field and 70 ms for an amount, or five times as
long if each cell's overlaps are scattered over the other grid. A read needs 8 MB more while it
runs, or 32 MB for an amount, and each mapped input of an amount keeps 8 MB of carries.

Where a field's map names less than a third of a grid's cells, the publisher's or the reader's, a
read never visits that grid's other cells. So 100 cells of a million take a few microseconds. A read
of an amount visits every cell.

On a million cells, a limit adds under 1 ms to a read, or about 4 ms while any rain is waiting. Its
input then keeps 8 MB, and a read needs 8 MB more while it runs.
