// A model's run: its beginning, each of its steps, its remainders and its end.

part of hub

internal fn Hub.begin_run(edit self, model: Notify) fails RunError {
  edit progress = @models.get(model) else fail :wrong_exchange
  if progress.phase != :not_begun { fail :already_run }
  progress.phase = :running
}

// Moves a model on to its next step, unless it has left something out of this one.
internal fn Hub.finish_step(edit self, model: Notify) fails RunError {
  require @models.get(model)?.phase == :running

  claim every key, before in old @models {
    @models.get(key)?.turn == before.turn + Int(succeeds and key == model)
  }

  @check_step(model, @models[model].turn)
  @models[model].turn += 1
}

// Fails unless a model has read and published all of its grids for a step. The check for deadlock
// relies on that.
fn Hub.check_step(self, model: Notify, turn: Int) fails RunError {
  claim succeeds == @has_made_calls(model, turn)

  for role in @roles[model] {
    (feed, calls) = match role {
      :publishes(feed) => (feed, @feeds[feed].history.newest)
      :reads(tap) => (tap.feed, @feeds[tap.feed].history.readers[tap.reader].turn)
    }

    if calls <= turn { fail :skipped(@feeds[feed].name) }
  }
}

// A model that waited for a remainder while it still had something to read or publish could hold up
// the very grids that it wants.
internal fn Hub.check_remainder_due(self, model: Notify, tap: Tap, last_turn: Int) fails RunError {
  claim succeeds
    == (@models.get(model) is some(progress)
      and (progress.phase == :ended or @has_made_calls(model, last_turn)))

  progress = @models.get(model) else fail :wrong_exchange
  if progress.phase == :ended { return }
  @check_step(model, last_turn) catch _ { fail :out_of_turn(@feeds[tap.feed].name) }
}

// Fails if a model that has taken all of its steps hasn't read the remainder of a lag or a limit.
internal fn Hub.check_remainders(self, model: Notify) fails RunError {
  require @models.has(model)

  // It passes just when none of the model's inputs has a read left that could bring anything. What
  // really fell makes no difference.
  claim if @has_read_in_every_step(model) {
    succeeds == not any feed in @feeds { feed.owes(model) }
  }

  claim if fails and @has_read_in_every_step(model) {
    fails :unread_remainder(reader, name)
      and reader == @models[model].name
      and any feed in @feeds { feed.name == name and feed.owes(model) }
  }

  for role in @roles[model] {
    :reads(tap) = role else continue
    feed = @feeds[tap.feed]
    if feed.history.readers[tap.reader].has_unread_remainder() {
      fail :unread_remainder(@models[model].name, feed.name)
    }
  }
}

// Releases everyone who's waiting for a model, whether or not it took all of its steps.
internal fn Hub.end_run(edit self, model: Notify) uses tasks {
  claim @models.get(model)?.phase == :ended
  claim every at, feed in old @feeds { @feeds[at].has_only_lost(model, feed) }

  // All who read from it or publish to it are woken, and so are any tasks of its own.
  claim wake(model) called
  claim every feed in @feeds {
    every key in feed.readers {
      (feed.publisher != model or wake(key) called)
        and (key != model or wake(feed.publisher) called)
    }
  }

  @models[model].phase = :ended
  roles = @roles[model]
  for done, role in roles {
    invariant @feeds.size == (old @feeds).size and every position, feed in @feeds {
      feed.is_after(roles[..done], position, (old @feeds)[position])
    }

    invariant every position, feed in @feeds {
      every at, key in feed.readers {
        (not roles[..done].has(:publishes(position)) or wake(key) called)
          and (not roles[..done].has(:reads(Tap { feed: position, reader: at }))
            or wake(feed.publisher) called)
      }
    }

    match role {
      :publishes(feed) => @feeds[feed].close()
      :reads(tap) => @feeds[tap.feed].release(tap.reader)
    }
  }

  wake(model)
}
