// The state that the models' threads share. One lock covers it all, so its methods only keep the
// books and pass references. No cell is read or written here.
//
// This module is public only because `coupler.Exchange` is made from it. Programs needn't import
// it.

pub module

part hub/feeds, hub/roles, hub/turns, hub/terms

import tasks { Notify }
import ./core/history { History, is_wanted }
import ./core/limiting { Waiting }
import ./coupler
import ./grids { Grid }

// These belong to `coupler`. They keep their names here for any program that took them from here.
pub type RunError = coupler.RunError
pub type Side = coupler.Side
pub type Stoppage = coupler.Stoppage

// What an amount's reads through a map have rounded off, for each of the publisher's cells.
internal type Carries = Frozen<List<Int>>

// What an amount's read leaves for the next one, if its input has a map or a limit.
internal data Leftovers { carries: Carries? = none, waiting: Waiting? = none }

// Where a publisher should put its next grid.
internal type Room = not_needed | new | spare(Grid)

internal type Phase = not_begun | running | ended

// How far a model has got. `turn` is the step that it's in, or that it stopped in. Once one of its
// reads has failed for a stopped publisher, `cause` is the model with which that failure began.
internal data Progress {
  name: Text,
  step: Duration,
  phase: Phase = :not_begun,
  turn: Int = 0,
  cause: Notify? = none,
}

pub port type Hub {
  models: Map<Notify, Progress>,
  feeds: List<Feed>,
  roles: Map<Notify, List<Role>>,
  leftovers: Map<Tap, Leftovers> = Map(),
}
  claim are_roles_in(@feeds, @roles, @feeds.size)
  claim every feed in @feeds { feed.readers.size == feed.history.readers.size }

  // A model that has ended holds nobody up, from then on.
  claim every model, progress in @models {
    progress.phase != :ended or every feed in @feeds { feed.is_free_of(model) }
  }

  // However long the chain of readers, a cause is a model that has ended, and had no cause but
  // itself.
  claim every _, progress in @models {
    if progress.cause is some(cause) {
      @models.get(cause) is some(origin) and origin.phase == :ended and origin.cause is none
    }
  }

  claim every feed in @feeds {
    if feed.history.is_closed { @models.get(feed.publisher)?.phase == :ended }
  }

  // Where a model stopped, and why, never changes afterward.
  claim every method {
    every model, before in old @models {
      @models.get(model) is some(after) and after.follows(before)
    }
  }

  // A model only moves by finishing a step, and only gets a cause from a read.
  claim every method except [finish_step] {
    every model, before in old @models { @models.get(model)?.turn == before.turn }
  }

  claim every method except [lend] {
    every model, before in old @models {
      @models.get(model) is some(after) and after.cause == before.cause
    }
  }

  // A reader only moves when it reads or ends, and a feed is only closed when a model ends.
  claim every method except [finish_read, end_run] {
    every at, feed in old @feeds { @feeds[at].history.readers == feed.history.readers }
  }

  claim every method except [end_run] {
    every at, feed in old @feeds { @feeds[at].history.is_closed == feed.history.is_closed }
  }

  // Only a read that succeeds changes any leftovers.
  claim every method except [finish_read] { identical(@leftovers, old @leftovers) }

internal fn Hub.new(take models: Map<Notify, Progress>, take feeds: List<Feed>) -> Hub {
  require models.all(
    (_, progress) => progress.phase == :not_begun and progress.turn == 0 and progress.cause is none
  )
  require feeds.all(feed => not feed.history.is_closed)
  require feeds.all(feed => feed.readers.size == feed.history.readers.size)

  roles = roles_of(models.keys(), feeds)
  Hub { models, feeds, roles }
}

// Returns none if the publisher has to wait for a reader to catch up.
internal fn Hub.find_room(edit self, model: Notify, feed: Size, turn: Int) -> Room? fails RunError {
  // It only waits to publish a grid that's needed, and that would pass a reader's lead.
  spec before = (old @feeds)[feed].history
  claim if succeeds {
    (result is none)
      == (is_wanted(before.readers, turn + 1)
        and any reader in before.readers { not reader.allows(turn + 1) })
  }

  claim if succeeds {
    (result is some(:not_needed)) == not is_wanted(before.readers, turn + 1)
  }

  claim if succeeds and result is some(:new) { before.spares.is_empty() }
  claim succeeds == (@models.has(model) and before.newest == turn and not before.is_closed)

  @check_publish(model, feed, turn)
  edit history = @feeds[feed].history
  if not history.is_next_needed() { return :not_needed }
  if not history.has_room() { return none }
  if take history.reserve() is some(spare) { :spare(spare) } else { :new }
}

internal fn Hub.publish(edit self, model: Notify, feed: Size, turn: Int, take grid: Grid?)
    fails RunError uses tasks {
  // The grid is stored as the one for this step.
  spec before = (old @feeds)[feed].history
  claim succeeds == (@models.has(model) and before.newest == turn and not before.is_closed)
  claim if succeeds {
    after = @feeds[feed].history
    after.newest == turn + 1
      and (not after.kept.has(after.newest) or identical(after.grid(after.newest), old grid))
  }

  claim if fails { identical(self, old self) }

  // Each reader that this grid makes ready is woken.
  claim if succeeds {
    every at, reader in @feeds[feed].history.readers {
      if not reader.is_done() and @feeds[feed].history.is_ready(at) and not before.is_ready(at) {
        wake(@feeds[feed].readers[at]) called
      }
    }
  }

  @check_publish(model, feed, turn)
  @feeds[feed].history.publish(grid)

  // Only the last grid of a read is worth waking its reader for.
  history = @feeds[feed].history
  for at, reader in history.readers {
    if not reader.is_done() and reader.timing.span(reader.turn).last == history.newest {
      wake(@feeds[feed].readers[at])
    }
  }
}

// Returns the grids for a read, or none if the reader has to wait for them.
internal fn Hub.lend(edit self, model: Notify, tap: Tap, turn: Int) -> List<Grid>? fails RunError {
  // It only waits for grids that the read draws on, and never for a publisher that has stopped.
  spec history = (old @feeds)[tap.feed].history
  claim if not @models.has(model) or history.readers[tap.reader].turn != turn {
    fails
  } else if history.is_ready(tap.reader) {
    succeeds and identical(result, some(history.lend(tap.reader)))
  } else if history.is_closed {
    fails :publisher_stopped(_)
  } else {
    succeeds and result is none
  }

  // That failure names the publisher's cause, or else the publisher, and where that stopped.
  spec source = (old @feeds)[tap.feed]
  claim if fails :publisher_stopped(stoppage) {
    cause = (old @models)[source.publisher].cause else source.publisher
    origin = (old @models)[cause]
    origin.phase == :ended
      and origin.cause is none
      and stoppage.grid == source.name
      and stoppage.publisher == (old @models)[source.publisher].name
      and stoppage.cause == origin.name
      and stoppage.stopped_at == origin.step * origin.turn
  }

  // A running model takes on the cause of its first read that fails that way, and of no other.
  claim every key, before in old @models {
    is_first = key == model and before.phase == :running and before.cause is none
    @models[key].cause
      == if is_first and fails :publisher_stopped(_) {
        some((old @models)[source.publisher].cause else source.publisher)
      } else {
        before.cause
      }
  }

  @check_read(model, tap, turn)
  feed = @feeds[tap.feed]
  if feed.history.is_ready(tap.reader) { return feed.history.lend(tap.reader) }
  if not feed.history.is_closed { return none }

  publisher = @models[feed.publisher]
  cause = publisher.cause else feed.publisher
  origin = @models[cause]
  stoppage = Stoppage {
    grid: feed.name,
    publisher: publisher.name,
    cause: origin.name,
    stopped_at: origin.step * origin.turn,
  }

  // This read can never succeed, so the reader will stop in this step, whatever it does next.
  edit reader = @models[model]
  if reader.phase == :running and reader.cause is none { reader.cause = cause }
  fail :publisher_stopped(stoppage)
}

// Returns what the read before this one left, if anything.
internal fn Hub.leftovers_for(self, model: Notify, tap: Tap, turn: Int) -> Leftovers?
    fails RunError {
  claim succeeds
    == (@models.has(model) and @feeds[tap.feed].history.readers[tap.reader].turn == turn)
  claim if succeeds { identical(result, @leftovers.get(tap)) }

  @check_read(model, tap, turn)
  @leftovers.get(tap)
}

// The leftovers only change along with the turn, so a read that fails can't affect a later one.
internal fn Hub.finish_read(edit self, model: Notify, tap: Tap, turn: Int, take left: Leftovers?)
    fails RunError uses tasks {
  // Each read counts once, and uses up no other reader's turn.
  spec before = (old @feeds)[tap.feed].history
  claim succeeds == (@models.has(model) and before.readers[tap.reader].turn == turn)
  claim if succeeds {
    every position, feed in @feeds {
      every at, reader in feed.history.readers {
        is_tapped = position == tap.feed and at == tap.reader
        reader.turn == (old @feeds)[position].history.readers[at].turn + Int(is_tapped)
      }
    }
  }

  claim if fails { identical(self, old self) }

  // Its leftovers are kept for its own input, and no other.
  claim if succeeds {
    every other: Tap {
      is_replaced = other == tap and old left is not none
      identical(
        @leftovers.get(other),
        if is_replaced { old left } else { (old @leftovers).get(other) },
      )
    }
  }

  // If this makes room, the publisher is woken.
  claim if succeeds and not before.has_room() and @feeds[tap.feed].history.has_room() {
    wake(@feeds[tap.feed].publisher) called
  }

  @check_read(model, tap, turn)
  if take left is some(leftovers) { @leftovers[tap] = leftovers }
  edit feed = @feeds[tap.feed]
  had_room = feed.history.has_room()
  feed.history.finish_read(tap.reader)
  if not had_room and feed.history.has_room() { wake(feed.publisher) }
}

fn Hub.check_publish(self, model: Notify, feed: Size, turn: Int) fails RunError {
  if not @models.has(model) { fail :wrong_exchange }
  history = @feeds[feed].history
  if history.is_closed or history.newest != turn { fail :out_of_turn(@feeds[feed].name) }
}

fn Hub.check_read(self, model: Notify, tap: Tap, turn: Int) fails RunError {
  if not @models.has(model) { fail :wrong_exchange }
  reader = @feeds[tap.feed].history.readers[tap.reader]
  if reader.turn != turn { fail :out_of_turn(@feeds[tap.feed].name) }
}

// Claims can't name `wake_all` itself.
fn wake(model: Notify) uses tasks { model.wake_all() }
