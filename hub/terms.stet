// The terms that the hub's claims use.

part of hub

// Whether each model has just the roles that the first `count` feeds give it.
spec fn are_roles_in(feeds: [Feed], roles: Map<Notify, List<Role>>, count: Int) -> Bool {
  every model, own in roles {
    every role in own { player_of(feeds, role) == model }
  }
    and every position, feed in feeds {
      position >= count
        or (has_role(roles, feed.publisher, :publishes(position))
          and every at, key in feed.readers {
            has_role(roles, key, :reads(Tap { feed: position, reader: at }))
          })
    }
}

spec fn has_role(roles: Map<Notify, List<Role>>, model: Notify, role: Role) -> Bool {
  roles.get(model) is some(own) and own.has(role)
}

spec fn player_of(feeds: [Feed], role: Role) -> Notify? {
  match role {
    :publishes(feed) => feeds.get(feed)?.publisher
    :reads(tap) => feeds.get(tap.feed)?.readers.get(tap.reader)
  }
}

// Whether a feed expects no more grids from a model, and no more reads in its steps.
spec fn Feed.is_free_of(self, model: Notify) -> Bool {
  (@publisher != model or @history.is_closed) and every at, reader in @history.readers {
    @readers.get(at) != model or not reader.has_steps_left()
  }
}

// Whether nothing has been taken from any other model, and nor has this one's remainder.
spec fn Feed.has_only_lost(self, model: Notify, before: Feed) -> Bool {
  @history.is_closed == (before.history.is_closed or @publisher == model)
    and every at, reader in before.history.readers {
      (@readers.get(at) == model and reader.has_steps_left()) or @history.readers.get(at) == reader
    }
}

// Whether just these roles have been given up, in the feed at `position`.
spec fn Feed.is_after(self, ended: [Role], position: Size, before: Feed) -> Bool {
  @publisher == before.publisher
    and @readers == before.readers
    and @history.readers.size == before.history.readers.size
    and @history.is_closed == (before.history.is_closed or ended.has(:publishes(position)))
    and every at, reader in before.history.readers {
      if ended.has(:reads(Tap { feed: position, reader: at })) and reader.has_steps_left() {
        not @history.readers[at].has_steps_left()
      } else {
        @history.readers[at] == reader
      }
    }
}

spec fn Feed.owes(self, model: Notify) -> Bool {
  any at, reader in @history.readers { @readers.get(at) == model and reader.is_owed() }
}

spec fn Hub.has_read_in_every_step(self, model: Notify) -> Bool {
  every feed in @feeds {
    every at, reader in feed.history.readers {
      feed.readers.get(at) != model or reader.is_past_its_steps()
    }
  }
}

spec fn Hub.has_made_calls(self, model: Notify, turn: Int) -> Bool {
  every feed in @feeds {
    (feed.publisher != model or feed.history.newest > turn) and every at, key in feed.readers {
      key != model or (feed.history.readers.get(at) is some(reader) and reader.turn > turn)
    }
  }
}
