// The state that the models' threads share. One lock covers it all, so its methods only keep the
// books and pass references. No cell is read or written here.
//
// This module is public only because `coupler.Exchange` is made from it. Programs needn't import
// it.

pub module

import tasks { Notify }
import ./core/history { History, is_wanted }

// A reader combines grids outside the lock, through references of its own.
internal type Grid = reals(Frozen<List<F64>>) | amounts(Frozen<List<Int>>)

// Where a publisher should put its next grid.
internal type Room = not_needed | new | spare(Grid)

// One published grid's history. Each model is known by the key that its thread waits on, and
// `readers` is in the same order as the history's.
internal data Feed { name: Text, publisher: Notify, readers: List<Notify>, history: History<Grid> }

// One reader of one feed, by their positions.
internal data Tap { feed: Size, reader: Size }

// Each case that has a Text holds the name of the grid, and `overflow` also has the cell.
pub type RunError =
  | interrupted
  | publisher_stopped(Text)
  | overflow(Text, Int)
  | wrong_size(Text)
  | wrong_model(Text)
  | out_of_turn(Text)
  | skipped(Text)
  | already_run
  | wrong_exchange

RunError is Shown {
  fn text(self) -> Text {
    match self {
      :interrupted => "the model was canceled, or passed its deadline"
      :publisher_stopped(name) => "the model that publishes {name} has stopped"
      :overflow(name, cell) => "the total of {name} in cell {cell} doesn't fit in an Int"
      :wrong_size(name) => "{name} was declared with another number of cells"
      :wrong_model(name) => "this handle for {name} belongs to another model"
      :out_of_turn(name) => "{name} was read or published twice, or before it was due"
      :skipped(name) => "a step ended without reading or publishing {name}"
      :already_run => "a model can only be run once"
      :wrong_exchange => "the Exchange was started from another setup"
    }
  }
}

type Phase = not_begun | running | ended

pub port type Hub { phases: Map<Notify, Phase>, feeds: List<Feed> }
  // A model that has ended holds nobody up, from then on.
  claim every model, phase in @phases {
    phase != :ended or every feed in @feeds { feed.is_free_of(model) }
  }

  // A reader only moves when it reads or ends, and a feed is only closed when a model ends.
  claim every method except [finish_read, end_run] {
    every at, feed in old @feeds { @feeds[at].history.readers == feed.history.readers }
  }

  claim every method except [end_run] {
    every at, feed in old @feeds { @feeds[at].history.is_closed == feed.history.is_closed }
  }

// Whether a feed expects no more grids from a model, and no more reads in its steps.
spec fn Feed.is_free_of(self, model: Notify) -> Bool {
  (@publisher != model or @history.is_closed) and every at, reader in @history.readers {
    @readers.get(at) != model or not reader.has_steps_left()
  }
}

// Whether nothing has been taken from any other model, and nor has this one's remainder.
spec fn Feed.has_only_lost(self, model: Notify, before: Feed) -> Bool {
  @history.is_closed == (before.history.is_closed or @publisher == model)
    and every at, reader in before.history.readers {
      (@readers.get(at) == model and reader.has_steps_left()) or @history.readers.get(at) == reader
    }
}

internal fn Hub.new(models: [Notify], take feeds: List<Feed>) -> Hub {
  Hub { phases: Map.of(models, model => (model, Phase.not_begun)), feeds }
}

internal fn Hub.begin_run(edit self, model: Notify) fails RunError {
  edit phase = @phases.get(model) else fail :wrong_exchange
  if phase != :not_begun { fail :already_run }
  phase = :running
}

// Releases everyone who's waiting for a model, whether or not it took all of its steps.
internal fn Hub.end_run(edit self, model: Notify) uses tasks {
  claim @phases.get(model) == :ended
  claim every key, _ in @phases { wake(key) called }
  claim every at, feed in old @feeds { @feeds[at].has_only_lost(model, feed) }

  @phases[model] = :ended
  for at in 0..@feeds.size {
    invariant every done in 0..at { @feeds[done].is_free_of(model) }
    invariant every done in 0..at { @feeds[done].has_only_lost(model, (old @feeds)[done]) }
    invariant every other, phase in old @phases {
      phase != :ended or every feed in @feeds { feed.is_free_of(other) }
    }

    @feeds[at].release(model)
  }

  for key, _ in @phases { wake(key) }
}

fn Feed.release(edit self, model: Notify) {
  claim @is_free_of(model)
  claim every other: Notify {
    if (old self).is_free_of(other) { @is_free_of(other) }
  }

  claim @has_only_lost(model, old self)

  if @publisher == model { @history.close() }
  for at, key in @readers {
    invariant every other, reader in @history.readers {
      before = (old @history).readers[other]
      if other < at and @readers[other] == model and before.has_steps_left() {
        not reader.has_steps_left()
      } else {
        reader == before
      }
    }

    // A reader that has read in every step may still come for its remainder.
    if key == model and @history.readers[at].has_steps_left() { @history.retire(at) }
  }
}

// A model that waited for a remainder in its last step could hold up the very grids that it wants.
internal fn Hub.check_ended(self, model: Notify, tap: Tap) fails RunError {
  phase = @phases.get(model) else fail :wrong_exchange
  if phase != :ended { fail :out_of_turn(@feeds[tap.feed].name) }
}

// Fails unless a model has read and published all of its grids for a step. The check for deadlock
// relies on that.
internal fn Hub.check_step(self, model: Notify, turn: Int) fails RunError {
  claim succeeds == every feed in @feeds {
    (feed.publisher != model or feed.history.newest > turn) and every at, key in feed.readers {
      key != model or (feed.history.readers.get(at) is some(reader) and reader.turn > turn)
    }
  }

  for feed in @feeds {
    if feed.publisher == model and feed.history.newest <= turn { fail :skipped(feed.name) }
    for at, reader in feed.readers {
      if reader == model and feed.history.readers[at].turn <= turn { fail :skipped(feed.name) }
    }
  }
}

// Returns none if the publisher has to wait for a reader to catch up.
internal fn Hub.find_room(edit self, model: Notify, feed: Size, turn: Int) -> Room? fails RunError {
  // It only waits to publish a grid that's needed, and that would pass a reader's lead.
  spec before = (old @feeds)[feed].history
  claim if succeeds {
    (result is none)
      == (is_wanted(before.readers, turn + 1)
        and any reader in before.readers { not reader.allows(turn + 1) })
  }

  claim if succeeds {
    (result is some(:not_needed)) == not is_wanted(before.readers, turn + 1)
  }

  claim if succeeds and result is some(:new) { before.spares.is_empty() }
  claim succeeds == (@phases.has(model) and before.newest == turn and not before.is_closed)

  @check_publish(model, feed, turn)
  edit history = @feeds[feed].history
  if not history.is_next_needed() { return :not_needed }
  if not history.has_room() { return none }
  if take history.reserve() is some(spare) { :spare(spare) } else { :new }
}

internal fn Hub.publish(edit self, model: Notify, feed: Size, turn: Int, take grid: Grid?)
    fails RunError uses tasks {
  // The grid is stored as the one for this step.
  spec before = (old @feeds)[feed].history
  claim succeeds == (@phases.has(model) and before.newest == turn and not before.is_closed)
  claim if succeeds {
    after = @feeds[feed].history
    after.newest == turn + 1
      and (not after.kept.has(after.newest) or identical(after.kept.get(after.newest), old grid))
  }

  claim if fails { identical(self, old self) }

  // Each reader that this grid makes ready is woken.
  claim if succeeds {
    every at, reader in @feeds[feed].history.readers {
      if not reader.is_done() and @feeds[feed].history.is_ready(at) and not before.is_ready(at) {
        wake(@feeds[feed].readers[at]) called
      }
    }
  }

  @check_publish(model, feed, turn)
  @feeds[feed].history.publish(grid)

  // Only the last grid of a read is worth waking its reader for.
  history = @feeds[feed].history
  for at, reader in history.readers {
    if not reader.is_done() and reader.timing.span(reader.turn).last == history.newest {
      wake(@feeds[feed].readers[at])
    }
  }
}

// Returns the grids for a read, or none if the reader has to wait for them.
internal fn Hub.lend(self, model: Notify, tap: Tap, turn: Int) -> List<Grid>? fails RunError {
  // It only waits for grids that the read draws on, and never for a publisher that has stopped.
  spec history = @feeds[tap.feed].history
  claim if not @phases.has(model) or history.readers[tap.reader].turn != turn {
    fails
  } else if history.is_ready(tap.reader) {
    succeeds and identical(result, some(history.lend(tap.reader)))
  } else if history.is_closed {
    fails :publisher_stopped(_)
  } else {
    succeeds and result is none
  }

  @check_read(model, tap, turn)
  feed = @feeds[tap.feed]
  if feed.history.is_ready(tap.reader) { return feed.history.lend(tap.reader) }
  if feed.history.is_closed { fail :publisher_stopped(feed.name) }
  none
}

internal fn Hub.finish_read(edit self, model: Notify, tap: Tap, turn: Int) fails RunError
    uses tasks {
  // Each read counts once, and uses up no other reader's turn.
  spec before = (old @feeds)[tap.feed].history
  claim succeeds == (@phases.has(model) and before.readers[tap.reader].turn == turn)
  claim if succeeds {
    every position, feed in @feeds {
      every at, reader in feed.history.readers {
        is_tapped = position == tap.feed and at == tap.reader
        reader.turn == (old @feeds)[position].history.readers[at].turn + Int(is_tapped)
      }
    }
  }

  claim if fails { identical(self, old self) }

  // If this makes room, the publisher is woken.
  claim if succeeds and not before.has_room() and @feeds[tap.feed].history.has_room() {
    wake(@feeds[tap.feed].publisher) called
  }

  @check_read(model, tap, turn)
  edit feed = @feeds[tap.feed]
  had_room = feed.history.has_room()
  feed.history.finish_read(tap.reader)
  if not had_room and feed.history.has_room() { wake(feed.publisher) }
}

fn Hub.check_publish(self, model: Notify, feed: Size, turn: Int) fails RunError {
  if not @phases.has(model) { fail :wrong_exchange }
  history = @feeds[feed].history
  if history.is_closed or history.newest != turn { fail :out_of_turn(@feeds[feed].name) }
}

fn Hub.check_read(self, model: Notify, tap: Tap, turn: Int) fails RunError {
  if not @phases.has(model) { fail :wrong_exchange }
  reader = @feeds[tap.feed].history.readers[tap.reader]
  if reader.turn != turn { fail :out_of_turn(@feeds[tap.feed].name) }
}

// Claims can't name `wake_all` itself.
fn wake(model: Notify) uses tasks { model.wake_all() }
