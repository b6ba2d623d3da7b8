# Reviews

## 2027-01-08, of c55fd22

I found one bug, which is a slow start. I found no wrong value, wrong verdict, hang or panic, and no
rain lost in a run whose models all succeed.

### Bug: `start` takes minutes for a large ensemble with one slow model

**Input.** A run of 360 days has 80 members, each with three models and one-cell fields:

- Its air steps by 10 minutes, its sea by an hour and its soil by 45 minutes.
- Its sea and its soil each average the air's field, with no lag.
- Its air interpolates the sea's field and the soil's, with a lag of an hour.

One more model, declared first, takes a single step of 360 days, and interpolates every air's field.

**Right answer.** `setup.start()` should accept it in seconds. All of the run's exchanges take 14 s,
with the models as tasks on one thread. With other lags (10 minutes for the air, and an hour for the
sea and the soil), `start` takes 3.5 s.

**What it did.** It took 145 to 153 s, in three runs. With 10, 20 and 40 members it took 0.9, 4 and
27 s. That's worse than README.md's "Speed" says, by which twice the members would take four times
as long. A few models, or a short cycle, start at once.

### For the owner to decide

I saw each of these. All but the first and the last are already named in README.md or NOTES.md.

1. **If a publisher stops, rain that's waiting behind a limit can't be had.** The air publishes 100
   and 0, and fails in its third step of four. With no limit, the soil gets all 100 before it fails.
   With a limit of 5, it gets 5 and 5, and `read_remainder` then fails with `:out_of_turn`. The run
   does fail, but `run`'s comment says that readers still get each window that was finished.
2. **A remainder can flood a cell.** With a limit of 5, the rain 0, 0, 100 is read as 0, 0, 5 and a
   remainder of 95. With a lag of a step, the remainder is all 100. A model that takes that in like
   any other read goes unstable, which the limit was meant to prevent.
3. **A forgotten remainder only shows in some weather.** With a limit of 5 and no lag, a program
   that never reads it passes on 9, 0, 0, and fails at the very end on 0, 0, 100. It also fails if
   the only rain waiting is in a coast's spare cell.
4. **A coast's two maps can lose rain with no warning.** Let a cell be half sea and half soil, and
   let each map list its own half first and its spare second. If 1 falls, both real cells get 0.
5. **A model that's never run isn't reported.** Its readers wait until a deadline, and so does a
   publisher that runs out of room. A publisher of three steps succeeds, though nobody got its rain.
6. **The rain of an unfinished window isn't delivered.** An hourly air publishes 100 and then fails.
   A soil that steps by two hours gets none of it, and fails with `:publisher_stopped`.
7. **Far more threads than processors can be very slow.** On four processors, five days of the
   ensemble above took 13 to 36 s on 241 threads, and 0.14 s as tasks. On 181 threads they took 1 s.
   I don't count it as a bug, since it varies widely from run to run, and may be the machine's.

### What I tried

All of it was from a separate project that imports the package, built with `stet build`.

- **20,000 random networks on real threads,** beside a model in Python that uses exact fractions.
  They had all three rules, maps, limits, models that read themselves or stop, and grids of 0 to
  2,100 cells. Steps and lags went from 1 µs to the largest Duration, and numbers to the ends of Int
  and F64, with NaNs and infinities. Every amount, overflow, verdict and circle matched, and every
  mean was within rounding.
- **Long runs:** 700,000 steps, with a lag or a window as long as the run, and a million cells with
  a limit. Reads were interrupted and made again, and a publisher panicked inside `publish_by`.
- **Four planted slips, in a copy.** All four passed `stet prove`, so README.md now says less:
  - A limited read that drops what's over the limit. Tests catch it.
  - One that leaves the old rain waiting after giving it all. That breaks rule 15. Tests catch it.
  - A mean whose weights are all scaled to 0. Tests catch it.
  - A `setup.check()` that accepts every setup of up to two inputs. **No test catches it.**
