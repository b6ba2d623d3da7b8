// A reader borrows the grids for a read, combines them outside the lock, and then finishes it.

part of hub

// What an amount's reads through a map have rounded off, for each of the publisher's cells.
internal type Carries = Frozen<List<Int>>

// What an amount's read leaves for the next one, if its input has a map or a limit.
internal data Leftovers { carries: Carries? = none, waiting: Waiting? = none }

// Returns the grids for a read, or none if the reader has to wait for them.
internal fn Hub.lend(edit self, model: Notify, tap: Tap, turn: Int) -> List<Grid>? fails RunError {
  // It only waits for grids that the read draws on, and never for a publisher that has stopped.
  spec history = (old @feeds)[tap.feed].history
  claim if not @models.has(model) or history.readers[tap.reader].turn != turn {
    fails
  } else if history.is_ready(tap.reader) {
    succeeds and identical(result, some(history.lend(tap.reader)))
  } else if history.is_closed {
    fails :publisher_stopped(_)
  } else {
    succeeds and result is none
  }

  // That failure names the publisher's cause, or else the publisher, and where that stopped.
  spec source = (old @feeds)[tap.feed]
  claim if fails :publisher_stopped(stoppage) {
    cause = (old @models)[source.publisher].cause else source.publisher
    origin = (old @models)[cause]
    origin.phase == :ended
      and origin.cause is none
      and stoppage.grid == source.name
      and stoppage.publisher == (old @models)[source.publisher].name
      and stoppage.cause == origin.name
      and stoppage.stopped_at == origin.step * origin.turn
  }

  // A running model takes on the cause of its first read that fails that way, and of no other.
  claim every key, before in old @models {
    is_first = key == model and before.phase == :running and before.cause is none
    @models[key].cause
      == if is_first and fails :publisher_stopped(_) {
        some((old @models)[source.publisher].cause else source.publisher)
      } else {
        before.cause
      }
  }

  @check_read(model, tap, turn)
  feed = @feeds[tap.feed]
  if feed.history.is_ready(tap.reader) { return feed.history.lend(tap.reader) }
  if not feed.history.is_closed { return none }

  // This read can never succeed, so the reader will stop in this step, whatever it does next.
  cause = @cause_behind(feed)
  stoppage = @stoppage(feed, cause)
  @models[model].note_cause(cause)
  fail :publisher_stopped(stoppage)
}

// Returns what the read before this one left, if anything.
internal fn Hub.leftovers_for(self, model: Notify, tap: Tap, turn: Int) -> Leftovers?
    fails RunError {
  claim succeeds
    == (@models.has(model) and @feeds[tap.feed].history.readers[tap.reader].turn == turn)
  claim if succeeds { identical(result, @leftovers.get(tap)) }

  @check_read(model, tap, turn)
  @leftovers.get(tap)
}

// The leftovers only change along with the turn, so a read that fails can't affect a later one.
internal fn Hub.finish_read(edit self, model: Notify, tap: Tap, turn: Int, take left: Leftovers?)
    fails RunError uses tasks {
  // Each read counts once, and uses up no other reader's turn.
  spec before = (old @feeds)[tap.feed].history
  claim succeeds == (@models.has(model) and before.readers[tap.reader].turn == turn)
  claim if succeeds {
    every position, feed in @feeds {
      every at, reader in feed.history.readers {
        is_tapped = position == tap.feed and at == tap.reader
        reader.turn == (old @feeds)[position].history.readers[at].turn + Int(is_tapped)
      }
    }
  }

  claim if fails { identical(self, old self) }

  // Its leftovers are kept for its own input, and no other.
  claim if succeeds {
    every other: Tap {
      is_replaced = other == tap and old left is not none
      identical(
        @leftovers.get(other),
        if is_replaced { old left } else { (old @leftovers).get(other) },
      )
    }
  }

  // If this makes room, the publisher is woken.
  claim if succeeds and not before.has_room() and @feeds[tap.feed].history.has_room() {
    wake(@feeds[tap.feed].publisher) called
  }

  @check_read(model, tap, turn)
  if take left is some(leftovers) { @leftovers[tap] = leftovers }
  edit feed = @feeds[tap.feed]
  had_room = feed.history.has_room()
  feed.history.finish_read(tap.reader)
  if not had_room and feed.history.has_room() { wake(feed.publisher) }
}

fn Hub.check_read(self, model: Notify, tap: Tap, turn: Int) fails RunError {
  if not @models.has(model) { fail :wrong_exchange }
  reader = @feeds[tap.feed].history.readers[tap.reader]
  if reader.turn != turn { fail :out_of_turn(@feeds[tap.feed].name) }
}
