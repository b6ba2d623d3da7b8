# Notes

## Open questions
None.

## Rules that always hold
1. Each reader of an accumulated field gets exactly what was published. No rain is lost, and no
   interval is counted twice.
2. A grid is kept while any reader could still need it, and no longer.
3. A setup that would deadlock is refused, with the circle of waits. Any other runs to its end.
4. A reader waits only until the steps that it needs exist.
5. An averaged or interpolated grid is made from the right steps with the right weights, however the
   threads are scheduled. No cell leaves the range of the numbers that it's made from.
6. Nobody waits forever for a model that has stopped.
7. Memory is limited by the steps, the lags, the maps, `run_ahead` and one grid for each input with
   a limit, however long the run is. Apart from `run_ahead`, a publisher's lead over a reader is
   only more than a step if the run needs that.
8. When a read fails because a publisher stopped, it names the model and the step at which that
   began, however long the chain of readers is.
9. If every model ends without a failure, every reader of an amount has received exactly what was
   published.
10. With a map, every read of an amount adds up to exactly what it would without one, before any
    limit is applied.
11. However long the run, rain never drifts: an overlap's shares so far are fewer units from its
    exact proportion than its publisher's cell has overlaps. No share has the opposite sign to what
    its cell delivered.
12. A field that's the same everywhere, and steady, arrives unchanged in every cell that has an
    overlap.
13. A map changes no wait, no refusal for deadlock, and no history's length.
14. No step's read gives a cell more than its input's limit.
15. A step's read only gives a cell less than the limit if it leaves nothing waiting there.
16. Whether a run fails for an unread remainder never depends on the rain that fell.
17. A publisher's cell that a field's map doesn't name has no effect on a read.

## Other rules
- Times are exact to a microsecond. A lag can't be negative, but may be longer than the run.
- If either of two publishers has to get far ahead of its reader, but not both, the input that was
  declared first gets the short lead. The sizes of the grids aren't considered.
- If there are several circles, one is shown, without the models that only wait for it.
- When a window cuts a step, the amount that has fallen so far is rounded toward zero, and a later
  read gets the rest. Amounts may be negative, as evaporation is.
- The grids for a remainder are kept until it's read, or the exchange ends. A reader that stops
  before its last step's read gives up its remainder. One that fails after that read can still ask
  for it, with a `Step` that it kept.
- A remainder whose read failed still counts as unread. If several are unread, one is named. With no
  lag, a remainder may be asked for, and is all zeros but for what's waiting behind a limit.
- A call that fails doesn't use up its turn, and changes nothing that a later one gets, so an
  interrupted one can be made again. After an overflow, the reader's own cells are partly
  overwritten.
- If several cells overflow in a read through a map, the error names the publisher's lowest, or if
  all of those fit, the reader's lowest.
- What's waiting behind a limit is added last. So a read that would overflow without a limit fails
  with just that error, and otherwise the error names the lowest cell whose sum doesn't fit.
- A model that fails after it has published in a step has stopped in that step, not the next.
- A NaN or an infinity is passed on like any number, and only affects its own cell, or through a
  map, the cells that it overlaps.
- A mean of numbers below about 1e-300 may lose some of its last digits.
- A model may read its own grids, and may read one grid several times, by other rules or lags.
- Models' names are unique, and so are the names of each model's grids.
- A map belongs to no setup, so it may serve several. One that's for another number of publisher's
  cells is refused for that, before any cell that it leaves out.
