// The state that the models' threads share. One lock covers it all, so its methods only keep the
// books and pass references. No cell is read or written here.
//
// This module is public only because `coupler.Exchange` is made from it. Programs needn't import
// it.

pub module

import tasks { Notify }
import ./core/history { History }

// A reader combines grids outside the lock, through references of its own.
internal type Grid = reals(Frozen<List<F64>>) | amounts(Frozen<List<Int>>)

// Where a publisher should put its next grid.
internal type Room = not_needed | new | spare(Grid)

// One published grid's history. Each model is known by the key that its thread waits on, and
// `readers` is in the same order as the history's.
internal data Feed { name: Text, publisher: Notify, readers: List<Notify>, history: History<Grid> }

// One reader of one feed, by their positions.
internal data Tap { feed: Size, reader: Size }

// Each case that has a Text holds the name of the grid, and `overflow` also has the cell.
pub type RunError =
  | interrupted
  | publisher_stopped(Text)
  | overflow(Text, Int)
  | wrong_size(Text)
  | wrong_model(Text)
  | out_of_turn(Text)
  | skipped(Text)
  | already_run
  | wrong_exchange

RunError is Shown {
  fn text(self) -> Text {
    match self {
      :interrupted => "the model was canceled, or passed its deadline"
      :publisher_stopped(name) => "the model that publishes {name} has stopped"
      :overflow(name, cell) => "the total of {name} in cell {cell} doesn't fit in an Int"
      :wrong_size(name) => "{name} was declared with another number of cells"
      :wrong_model(name) => "this handle for {name} belongs to another model"
      :out_of_turn(name) => "{name} was read or published twice, or before it was due"
      :skipped(name) => "a step ended without reading or publishing {name}"
      :already_run => "a model can only be run once"
      :wrong_exchange => "the Exchange was started from another setup"
    }
  }
}

type Phase = not_begun | running | ended

pub port type Hub { phases: Map<Notify, Phase>, feeds: List<Feed> }

internal fn Hub.new(models: [Notify], take feeds: List<Feed>) -> Hub {
  Hub { phases: Map.of(models, model => (model, Phase.not_begun)), feeds }
}

internal fn Hub.begin_run(edit self, model: Notify) fails RunError {
  edit phase = @phases.get(model) else fail :wrong_exchange
  if phase != :not_begun { fail :already_run }
  phase = :running
}

// Releases everyone who's waiting for a model, whether or not it took all of its steps.
internal fn Hub.end_run(edit self, model: Notify) uses tasks {
  @phases[model] = :ended
  for edit feed in @feeds {
    if feed.publisher == model { feed.history.close() }
    for at, key in feed.readers {
      // A reader that has read in every step may still come for its remainder.
      if key == model and feed.history.readers[at].has_steps_left() { feed.history.retire(at) }
    }
  }

  for key, _ in @phases { key.wake_all() }
}

// A model that waited for a remainder in its last step could hold up the very grids that it wants.
internal fn Hub.check_ended(self, model: Notify, tap: Tap) fails RunError {
  phase = @phases.get(model) else fail :wrong_exchange
  if phase != :ended { fail :out_of_turn(@feeds[tap.feed].name) }
}

// Fails unless a model has read and published all of its grids for a step. The check for deadlock
// relies on that.
internal fn Hub.check_step(self, model: Notify, turn: Int) fails RunError {
  for feed in @feeds {
    if feed.publisher == model and feed.history.newest <= turn { fail :skipped(feed.name) }
    for at, reader in feed.readers {
      if reader == model and feed.history.readers[at].turn <= turn { fail :skipped(feed.name) }
    }
  }
}

// Returns none if the publisher has to wait for a reader to catch up.
internal fn Hub.find_room(edit self, model: Notify, feed: Size, turn: Int) -> Room? fails RunError {
  @check_publish(model, feed, turn)
  edit history = @feeds[feed].history
  if not history.is_next_needed() { return :not_needed }
  if not history.has_room() { return none }
  if take history.reserve() is some(spare) { :spare(spare) } else { :new }
}

internal fn Hub.publish(edit self, model: Notify, feed: Size, turn: Int, take grid: Grid?)
    fails RunError uses tasks {
  @check_publish(model, feed, turn)
  @feeds[feed].history.publish(grid)

  // Only the last grid of a read is worth waking its reader for.
  history = @feeds[feed].history
  for at, reader in history.readers {
    if not reader.is_done() and reader.timing.span(reader.turn).last == history.newest {
      @feeds[feed].readers[at].wake_all()
    }
  }
}

// Returns the grids for a read, or none if the reader has to wait for them.
internal fn Hub.lend(self, model: Notify, tap: Tap, turn: Int) -> List<Grid>? fails RunError {
  @check_read(model, tap, turn)
  feed = @feeds[tap.feed]
  if feed.history.is_ready(tap.reader) { return feed.history.lend(tap.reader) }
  if feed.history.is_closed { fail :publisher_stopped(feed.name) }
  none
}

internal fn Hub.finish_read(edit self, model: Notify, tap: Tap, turn: Int) fails RunError
    uses tasks {
  @check_read(model, tap, turn)
  edit feed = @feeds[tap.feed]
  had_room = feed.history.has_room()
  feed.history.finish_read(tap.reader)
  if not had_room and feed.history.has_room() { feed.publisher.wake_all() }
}

fn Hub.check_publish(self, model: Notify, feed: Size, turn: Int) fails RunError {
  if not @phases.has(model) { fail :wrong_exchange }
  history = @feeds[feed].history
  if history.is_closed or history.newest != turn { fail :out_of_turn(@feeds[feed].name) }
}

fn Hub.check_read(self, model: Notify, tap: Tap, turn: Int) fails RunError {
  if not @phases.has(model) { fail :wrong_exchange }
  reader = @feeds[tap.feed].history.readers[tap.reader]
  if reader.turn != turn { fail :out_of_turn(@feeds[tap.feed].name) }
}
