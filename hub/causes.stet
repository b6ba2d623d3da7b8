// Traces a read that fails for a stopped publisher back to the model with which that began.

part of hub

// A publisher passes on the cause of its own failed read, so there's no chain to follow here. If it
// had no such read, it's the cause itself.
fn Hub.cause_behind(self, feed: Feed) -> Notify {
  @models[feed.publisher].cause else feed.publisher
}

fn Hub.stoppage(self, feed: Feed, cause: Notify) -> Stoppage {
  origin = @models[cause]
  Stoppage {
    grid: feed.name,
    publisher: @models[feed.publisher].name,
    cause: origin.name,
    stopped_at: origin.step * origin.turn,
  }
}

// Only a running model's first failed read counts.
fn Progress.note_cause(edit self, cause: Notify) {
  if @phase == :running and @cause is none { @cause = cause }
}
