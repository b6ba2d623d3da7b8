// The state that the models' threads share. One lock covers it all, so its methods only keep the
// books and pass references. No cell is read or written here.
//
// This module is public only because `coupler.Exchange` is made from it. Programs needn't import
// it.

pub module

part hub/feeds, hub/roles, hub/turns, hub/publishing, hub/reading, hub/causes, hub/terms

import tasks { Notify }
import ./core/history { History, is_wanted }
import ./core/limiting { Waiting }
import ./coupler
import ./grids { Grid }

// These belong to `coupler`. They keep their names here for any program that took them from here.
pub type RunError = coupler.RunError
pub type Side = coupler.Side
pub type Stoppage = coupler.Stoppage

internal type Phase = not_begun | running | ended

// How far a model has got. `turn` is the step that it's in, or that it stopped in. Once one of its
// reads has failed for a stopped publisher, `cause` is the model with which that failure began.
internal data Progress {
  name: Text,
  step: Duration,
  phase: Phase = :not_begun,
  turn: Int = 0,
  cause: Notify? = none,
}

pub port type Hub {
  models: Map<Notify, Progress>,
  feeds: List<Feed>,
  roles: Map<Notify, List<Role>>,
  leftovers: Map<Tap, Leftovers> = Map(),
}
  claim are_roles_in(@feeds, @roles, @feeds.size)
  claim every feed in @feeds { feed.readers.size == feed.history.readers.size }

  // A model that has ended holds nobody up, from then on.
  claim every model, progress in @models {
    progress.phase != :ended or every feed in @feeds { feed.is_free_of(model) }
  }

  // However long the chain of readers, a cause is a model that has ended, and had no cause but
  // itself.
  claim every _, progress in @models {
    if progress.cause is some(cause) {
      @models.get(cause) is some(origin) and origin.phase == :ended and origin.cause is none
    }
  }

  claim every feed in @feeds {
    if feed.history.is_closed { @models.get(feed.publisher)?.phase == :ended }
  }

  // Where a model stopped, and why, never changes afterward.
  claim every method {
    every model, before in old @models {
      @models.get(model) is some(after)
        and after.name == before.name
        and after.step == before.step
        and (before.phase != :ended or after == before)
    }
  }

  // A model only moves by finishing a step, and only gets a cause from a read.
  claim every method except [finish_step] {
    every model, before in old @models { @models.get(model)?.turn == before.turn }
  }

  claim every method except [lend] {
    every model, before in old @models {
      @models.get(model) is some(after) and after.cause == before.cause
    }
  }

  // A reader only moves when it reads or ends, and a feed is only closed when a model ends.
  claim every method except [finish_read, end_run] {
    every at, feed in old @feeds { @feeds[at].history.readers == feed.history.readers }
  }

  claim every method except [end_run] {
    every at, feed in old @feeds { @feeds[at].history.is_closed == feed.history.is_closed }
  }

  // Only a read that succeeds changes any leftovers.
  claim every method except [finish_read] { identical(@leftovers, old @leftovers) }

internal fn Hub.new(take models: Map<Notify, Progress>, take feeds: List<Feed>) -> Hub {
  require models.all(
    (_, progress) => progress.phase == :not_begun and progress.turn == 0 and progress.cause is none
  )
  require feeds.all(feed => not feed.history.is_closed)
  require feeds.all(feed => feed.readers.size == feed.history.readers.size)

  roles = roles_of(models.keys(), feeds)
  Hub { models, feeds, roles }
}

// Claims can't name `wake_all` itself.
fn wake(model: Notify) uses tasks { model.wake_all() }
