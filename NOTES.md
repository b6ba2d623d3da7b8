# Notes

## Open questions
- **Should the coupler move a field between grids of different shapes?** SPEC.md only speaks of
  time, so it doesn't. A reader gets the publisher's cells, in the publisher's order.
- **What does a lag count back from?** Here, from the step that the reader is about to compute. With
  no lag, a reader waits for the publisher to reach the *end* of that step.
- **May a publisher be held up?** SPEC.md only has readers wait, but a publisher that outruns its
  readers would fill the memory. So it waits too, though never in a way that could deadlock.
- **Does a run have a known end?** Here it does, and every model's step has to divide its length, so
  that all the clocks stop together and no rain falls after a reader's last step.

## Rules that always hold
1. Each reader of an accumulated field gets exactly what was published. No rain is lost, and no
   interval is counted twice.
2. A grid is kept while any reader could still need it, and no longer.
3. A setup that would deadlock is refused, with the circle of waits. Any other runs to its end.
4. A reader waits only until the steps that it needs exist.
5. An averaged or interpolated grid is made from the right steps with the right weights, however the
   threads are scheduled.
6. Nobody waits forever for a model that has stopped.
7. Memory doesn't grow with the length of the run.

## Other rules
- Times are exact to a microsecond. A lag can't be negative, but may be longer than the run.
- The deadlock check assumes that everything a step publishes depends on everything that it reads.
  So a circle is refused even if its models would have published before reading.
- If either of two publishers has to get far ahead of its reader, but not both, the input that was
  declared first gets the short lead. The sizes of the grids aren't considered.
- If there are several circles, one is shown, without the models that only wait for it.
- When a window cuts a step, the amount that has fallen so far is rounded toward zero, and a later
  read gets the rest. Amounts may be negative, as evaporation is.
- The grids for a remainder are kept until it's read, or the exchange ends. A reader that stops
  before its last step's read gives up its remainder.
- A call that fails doesn't use up its turn, so an interrupted one can be made again. After an
  overflow, the reader's own cells are partly overwritten.
- A NaN or an infinity is passed on like any number, and only affects its own cell.
- A model may read its own grids, and may read one grid several times, by other rules or lags.
- Models' names are unique, and so are the names of each model's grids.
