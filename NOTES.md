# Notes

## Open questions
- **Should the coupler move a field between grids of different shapes?** SPEC.md only speaks of
  time, so it doesn't. A reader gets the publisher's cells, in the publisher's order.
- **What does a lag count back from?** Here, from the step that the reader is about to compute. With
  no lag, a reader waits for the publisher to reach the *end* of that step.
- **May a publisher be held up?** SPEC.md only has readers wait, but a publisher that outruns its
  readers would fill the memory. So it waits too, though never in a way that could deadlock.
- **Does a run have a known end?** Here it does, and every model's step has to divide its length, so
  that all the clocks stop together and no rain falls after a reader's last step.

## Rules that always hold
1. Each reader of an accumulated field gets exactly what was published. No rain is lost, and no
   interval is counted twice.
2. A grid is kept while any reader could still need it, and no longer.
3. A setup that would deadlock is refused, with the circle of waits. Any other runs to its end.
4. A reader waits only until the steps that it needs exist.
5. An averaged or interpolated grid is made from the right steps with the right weights, however the
   threads are scheduled.
6. Nobody waits forever for a model that has stopped.
7. Memory doesn't grow with the length of the run.
