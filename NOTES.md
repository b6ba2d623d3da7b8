# Notes

## Rules that always hold
README.md refers to these by their numbers.

1. No rain is lost, and no interval is counted twice. If every model ends without a failure, each
   reader of an amount has received exactly what was published.
2. A grid is kept while any reader could still need it, and no longer.
3. A setup that would deadlock is refused, with the circle of waits. Any other runs to its end.
4. A reader waits only until the steps that it needs exist.
5. An averaged or interpolated grid is made from the right steps with the right weights, however the
   threads are scheduled. No cell leaves the range of the numbers that it's made from, so a field
   that's steady and the same everywhere arrives unchanged in every cell that has an overlap.
6. Nobody waits forever for a model that has stopped.
7. Memory is limited by the steps, the lags, the maps, `run_ahead` and one grid for each input with
   a limit, however long the run is. Apart from `run_ahead`, a publisher's lead over a reader is
   only more than a step if the run needs that.
8. When a read fails because a publisher stopped, it names the model and the step at which that
   began, however long the chain of readers is.
9. A map divides an amount fairly. Before any limit is applied, each read adds up to exactly what it
   would without the map. However long the run, an overlap's shares so far are fewer units from its
   exact proportion than its publisher's cell has overlaps, and no share has the opposite sign to
   what its cell delivered.
10. A publisher's cell that a field's map doesn't name has no effect on a read.
11. No step's read gives a cell more than its input's limit, and it only gives less if it leaves
    nothing waiting there.
12. Whether a run fails for an unread remainder never depends on the rain that fell.

## Other rules
- Times are exact to a microsecond. A lag can't be negative, but may be longer than the run.
- Models' names are unique, and so are the names of each model's grids.
- A model may read its own grids, and may read one grid several times, by other rules or lags.
- A map belongs to no setup, so it may serve several. One that's for another number of publisher's
  cells is refused for that, before any cell that it leaves out.
- If there are several circles, one is shown, without the models that only wait for it.
- If either of two publishers has to get far ahead of its reader, but not both, the input that was
  declared first gets the short lead. The sizes of the grids aren't considered.
- When a window cuts a step, the amount that has fallen so far is rounded toward zero, and a later
  read gets the rest. Amounts may be negative, as evaporation is.
- A NaN or an infinity is passed on like any number, and only affects its own cell, or through a
  map, the cells that it overlaps.
- A mean of numbers below about 1e-300 may lose some of its last digits.
- The grids for a remainder are kept until it's read, or the exchange ends. A reader that stops
  before its last step's read gives up its remainder. One that fails after that read can still ask
  for it, with a `Step` that it kept.
- A remainder whose read failed still counts as unread. If several are unread, one is named. With no
  lag and no limit, a remainder may still be asked for, and is all zeros.
- A call that fails doesn't use up its turn, and changes nothing that a later one gets, so an
  interrupted one can be made again. After an overflow, the reader's own cells are partly
  overwritten.
- A read is added up, then divided by any map, and then given what's waiting behind any limit. If
  several cells overflow, the error names the lowest in the first of those stages that has one.
- A model that fails after it has published in a step has stopped in that step, not the next.
