# Reviews

## 2027-01-08, of c55fd22

I found one bug, which is a slow start. I found no wrong value, wrong verdict, hang or panic, and no
rain lost in a run whose models all succeed.

### Bug: `start` takes minutes for a large ensemble with one slow model

**Input.** A run of 360 days has 80 members, each with three models and one-cell fields:

- Its air steps by 10 minutes, its sea by an hour and its soil by 45 minutes.
- Its sea and its soil each average the air's field, with no lag.
- Its air interpolates the sea's field and the soil's, with a lag of an hour.

One more model, declared first, takes a single step of 360 days, and interpolates every air's field.

**Right answer.** `setup.start()` should accept it in seconds. All of the run's exchanges take 14 s,
with the models as tasks on one thread. With other lags (10 minutes for the air, and an hour for the
sea and the soil), `start` takes 3.5 s.

**What it did.** It took 145 to 153 s, in three runs. With 10, 20 and 40 members it took 0.9, 4 and
27 s. That's worse than README.md's "Speed" says, by which twice the members would take four times
as long. A few models, or a short cycle, start at once.

### For the owner to decide

I saw each of these. All but the first and the last are already named in README.md or NOTES.md.

1. **If a publisher stops, rain that's waiting behind a limit can't be had.** The air publishes 100
   and 0, and fails in its third step of four. With no limit, the soil gets all 100 before it fails.
   With a limit of 5, it gets 5 and 5, and `read_remainder` then fails with `:out_of_turn`. The run
   does fail, but `run`'s comment says that readers still get each window that was finished.
2. **A remainder can flood a cell.** With a limit of 5, the rain 0, 0, 100 is read as 0, 0, 5 and a
   remainder of 95. With a lag of a step, the remainder is all 100. A model that takes that in like
   any other read goes unstable, which the limit was meant to prevent.
3. **A forgotten remainder only shows in some weather.** With a limit of 5 and no lag, a program
   that never reads it passes on 9, 0, 0, and fails at the very end on 0, 0, 100. It also fails if
   the only rain waiting is in a coast's spare cell.
4. **A coast's two maps can lose rain with no warning.** Let a cell be half sea and half soil, and
   let each map list its own half first and its spare second. If 1 falls, both real cells get 0.
5. **A model that's never run isn't reported.** Its readers wait until a deadline, and so does a
   publisher that runs out of room. A publisher of three steps succeeds, though nobody got its rain.
6. **The rain of an unfinished window isn't delivered.** An hourly air publishes 100 and then fails.
   A soil that steps by two hours gets none of it, and fails with `:publisher_stopped`.
7. **Far more threads than processors can be very slow.** On four processors, five days of the
   ensemble above took 13 to 36 s on 241 threads, and 0.14 s as tasks. On 181 threads they took 1 s.
   I don't count it as a bug, since it varies widely from run to run, and may be the machine's.

### What I tried

All of it was from a separate project that imports the package, built with `stet build`.

- **20,000 random networks on real threads,** beside a model in Python that uses exact fractions.
  They had all three rules, maps, limits, models that read themselves or stop, and grids of 0 to
  2,100 cells. Steps and lags went from 1 µs to the largest Duration, and numbers to the ends of Int
  and F64, with NaNs and infinities. Every amount, overflow, verdict and circle matched, and every
  mean was within rounding.
- **Long runs:** 700,000 steps, with a lag or a window as long as the run, and a million cells with
  a limit. Reads were interrupted and made again, and a publisher panicked inside `publish_by`.
- **Four planted slips, in a copy.** All four passed `stet prove`, so README.md now says less:
  - A limited read that drops what's over the limit. Tests catch it.
  - One that leaves the old rain waiting after giving it all. That breaks rule 15. Tests catch it.
  - A mean whose weights are all scaled to 0. Tests catch it.
  - A `setup.check()` that accepts every setup of up to two inputs. **No test catches it.**

## 2027-01-08, a second look, of d68dc2d

I looked where the review above didn't. I found two more bugs, both of speed, and another way into
its slow start. I found no wrong value, hang, panic or leak.

### Bug 1: reading a few cells of a large field takes minutes

**Input.** A run of 7 days has two models, on two threads. The air steps by an hour, and publishes a
field of a million cells. A harbor steps by 10 seconds, and interpolates 100 of those cells with no
lag, through a `GridMap(1_000_000, 100, …)` of `Overlap(i, i, 1)` for each i below 100.

**Right answer.** It should take about a second. Each read needs 100 cells, and README.md says that
a publisher's cell with no overlap is ignored. If the air also publishes those cells as a field of
their own, and the harbor reads that through the same overlaps, its values add up to just the same
total, and the run takes 0.4 s.

**What it did.** It took 147 and 156 s, in two runs. With the same 100 overlaps, one day took 0.01,
0.2 and 24 s for a field of a hundred, ten thousand and a million cells.

### Bug 2: each step slows down as other models are added

**Input.** A river has 2,000 catchments, each a model that's run as a task, for 365 days. Each steps
by an hour, and publishes an amount of one cell. For each i above 0, catchment (i - 1) / 2
accumulates catchment i's amount, with no lag. So no model has more than two inputs or one reader.

**Right answer.** It should take about 12 s. A river of 100 takes 0.6 s, and this one makes 20 times
as many reads and publishes.

**What it did.** `start` returned at once, and the run took 105 and 122 s. A river of 1,000 took
30 s, and one of 4,000 took 454 s. The flow at the mouth was right each time. README.md's "Speed"
doesn't say that a step's cost depends on the number of models.

### The slow start doesn't need a long cycle

The review above says that a short cycle starts at once, but with enough models it doesn't. Take the
same river for one day, with a lag of an hour on every input, and let catchment i step by
`[15m, 1h, 3h, 24h][(i * 7 + i / 3) % 4]`. The run takes 0.6 s, so `start` should take seconds at
most. It took 107 and 121 s. With 500 catchments it took 2 s, and with 1,000 it took 15 s.

### For the owner to decide

The seven gaps above are still open. I saw these three as well.

1. **With threads started as README.md shows, one failure stops every model.** README.md says that
   a failed model's publishers go on, and that its readers only fail at the first window that it
   didn't finish. But `cores.each` cancels the others. An hourly air publishes 100 three times and
   fails. An hourly soil that's behind it got none of the 300, in 20 runs of 20, and fails with
   `:interrupted`. If the soil fails, the air is interrupted too. The program does report the right
   failure. If each thread catches its own failure and doesn't pass it on, README.md is right.
2. **A lag of its own step doesn't always let two models compute at the same time,** as README.md
   says that it does. The air steps by 10 minutes and the sea by an hour, and each averages the
   other's field that way. Alone, each needs 1.44 s for a day. Together they took 2.7 s, mostly in
   turns. With an hour's lag for both they took 1.5 s.
3. **A long circle is cut short when `main` fails with it.** The message ends in "..." at about
   1,000 bytes, which was a circle of 19 models with names like "reach 18". So the wait that closes
   the circle isn't shown.

### What I tried

All of it was from a separate project that imports the package. Apart from the above, all was right.

- **Models that are stopped from outside,** in a chain of three on real threads, with a map and a
  limit. About 100 runs stopped one by `tasks.isolated`'s limit on processor time or memory, some in
  the middle of a read or a publish. Nobody hung or got a wrong amount.
- **Models with tasks of their own,** which make all of a step's reads and publishes at once, with
  lags, limits and `run_ahead: 0`. No rain was lost in five million steps, in a steady 14 MB. On one
  processor the totals were the same, and it was seven times slower.
- **One coupling inside another:** both threads set up and ran a whole coupling in each of their
  steps, 1.5 million in all. Every total was right, and memory didn't grow.
- **README.md's first example,** copied into a new project. It prints what it says, and
  `stet release` passes there.
