// A publisher first finds room for a grid, and then fills it outside the lock and publishes it.

part of hub

// Where a publisher should put its next grid.
internal type Room = not_needed | new | spare(Grid)

// Returns none if the publisher has to wait for a reader to catch up.
internal fn Hub.find_room(edit self, model: Notify, feed: Size, turn: Int) -> Room? fails RunError {
  // It only waits to publish a grid that's needed, and that would pass a reader's lead.
  spec before = (old @feeds)[feed].history
  claim if succeeds {
    (result is none)
      == (is_wanted(before.readers, turn + 1)
        and any reader in before.readers { not reader.allows(turn + 1) })
  }

  claim if succeeds {
    (result is some(:not_needed)) == not is_wanted(before.readers, turn + 1)
  }

  claim if succeeds and result is some(:new) { before.spares.is_empty() }
  claim succeeds == (@models.has(model) and before.newest == turn and not before.is_closed)

  @check_publish(model, feed, turn)
  edit history = @feeds[feed].history
  if not history.is_next_needed() { return :not_needed }
  if not history.has_room() { return none }
  if take history.reserve() is some(spare) { :spare(spare) } else { :new }
}

internal fn Hub.publish(edit self, model: Notify, feed: Size, turn: Int, take grid: Grid?)
    fails RunError uses tasks {
  // The grid is stored as the one for this step.
  spec before = (old @feeds)[feed].history
  claim succeeds == (@models.has(model) and before.newest == turn and not before.is_closed)
  claim if succeeds {
    after = @feeds[feed].history
    after.newest == turn + 1
      and (not after.kept.has(after.newest) or identical(after.grid(after.newest), old grid))
  }

  claim if fails { identical(self, old self) }

  // Each reader that this grid makes ready is woken.
  claim if succeeds {
    every at, reader in @feeds[feed].history.readers {
      if not reader.is_done() and @feeds[feed].history.is_ready(at) and not before.is_ready(at) {
        wake(@feeds[feed].readers[at]) called
      }
    }
  }

  @check_publish(model, feed, turn)
  @feeds[feed].history.publish(grid)

  // Only the last grid of a read is worth waking its reader for.
  history = @feeds[feed].history
  for at, reader in history.readers {
    if not reader.is_done() and reader.timing.span(reader.turn).last == history.newest {
      wake(@feeds[feed].readers[at])
    }
  }
}

fn Hub.check_publish(self, model: Notify, feed: Size, turn: Int) fails RunError {
  if not @models.has(model) { fail :wrong_exchange }
  history = @feeds[feed].history
  if history.is_closed or history.newest != turn { fail :out_of_turn(@feeds[feed].name) }
}
