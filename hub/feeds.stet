// One published grid, with its history and the models at either end.

part of hub

// One published grid's history. Each model is known by the key that its thread waits on, and
// `readers` is in the same order as the history's.
internal data Feed { name: Text, publisher: Notify, readers: List<Notify>, history: History<Grid> }

// One reader of one feed, by their positions.
internal data Tap { feed: Size, reader: Size }

fn Feed.close(edit self) uses tasks {
  claim @history.is_closed and @history.readers == old @history.readers
  claim every key in @readers { wake(key) called }

  @history.close()
  for key in @readers { wake(key) }
}

fn Feed.release(edit self, reader: Size) uses tasks {
  claim @history.is_closed == old @history.is_closed and wake(@publisher) called
  claim @history.readers.size == (old @history).readers.size
  claim every at, before in (old @history).readers {
    after = @history.readers[at]
    if at == reader and before.has_steps_left() {
      not after.has_steps_left()
    } else {
      after == before
    }
  }

  // A reader that has read in every step may still come for its remainder.
  if @history.readers[reader].has_steps_left() { @history.retire(reader) }
  wake(@publisher)
}
