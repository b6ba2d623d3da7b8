// Cuts each lead to what the run can't do without.
//
// In a cycle that's played freely, a publisher gets ahead of a reader that's held up elsewhere just
// because it can. A run that let it do that would have to keep all of those grids.

part of rehearsal

// `opening` is a stage on which nobody has moved.
fn tighten(opening: Stage, edit leads: List<Int>) {
  spec links = opening.links
  spec goal = turns_to(opening.steps, opening.cycle)

  proved require every turns in opening.turns { turns == 0 }
  proved require leads.size == links.size, always_reach(links, leads, goal)
  proved require every lead in leads { lead >= 0 }

  claim leads.size == links.size and always_reach(links, leads, goal)
  claim every at, lead in leads { 0 <= lead <= (old leads)[at] }
  claim every at in 0..links.size { is_tight(links, leads, goal, at) }
  claim terminates
  claim never panics

  for at, link in opening.links {
    invariant every done in 0..at { is_tight(links, leads, goal, done) }

    spec before = leads
    if opening.links[..at].find_where(other => other.is_twin_of(link)) is some(twin) {
      proof twins_share_a_lead(opening, leads, goal, at, twin)
      leads[at] = min(leads[at], leads[twin])
    } else {
      leads[at] = shortest_lead(opening, leads, at)
    }

    prove every done in 0..at { is_tight(links, leads, goal, done) } by {
      tight_lead_stays_tight(links, before, leads, goal, done)
    }
  }
}

// Links between the same two models hold back the same clock, so only one has to be played.
fn Link.is_twin_of(self, other: Link) -> Bool {
  @publisher == other.publisher and @reader == other.reader
}

// Plays the cycle with one link's lead cut short, and only lengthens it when nobody can move.
fn shortest_lead(opening: Stage, leads: [Int], at: Size) -> Int {
  spec links = opening.links
  spec goal = turns_to(opening.steps, opening.cycle)

  proved require every turns in opening.turns { turns == 0 }
  proved require at < links.size, leads.size == links.size, always_reach(links, leads, goal)

  claim min(0, leads[at]) <= result <= leads[at]
  claim always_reach(links, leads.with_item_at(at, result), goal)
  claim is_tight(links, leads.with_item_at(at, result), goal, at)
  claim terminates
  claim never panics

  // A publisher is always left one step, and a reader's first step needs the end of its window.
  timing = opening.links[at].timing
  least = max(timing.publisher_step, timing.reader_step - timing.lag)
  var trial = copy leads
  trial[at] = min(least, leads[at])
  proof first_window_is_needed(opening, trial, at)
  if trial[at] == leads[at] { return trial[at] }

  var stage = copy opening
  while (stage.next_within(trial) else stage.next_within(leads)) is some(model) {
    decreases stage.steps_left()
    invariant trial.size == leads.size and 0 <= trial[at] <= leads[at]
    invariant every other, lead in leads { other == at or trial[other] == lead }
    invariant always_reach(links, trial, stage.turn_counts())
    invariant is_tight(links, trial, goal, at)

    spec before = trial
    stage.stretch_leads(model, edit trial)
    prove every other, lead in leads { before[other] <= trial[other] <= lead }
    prove is_tight(links, trial, goal, at) by {
      if trial[at] != before[at] { stretch_was_needed(stage, before, trial, at) }
    }

    proof longer_leads_do_no_harm(links, before, trial, stage.turn_counts())
    proof unblocked_model_can_move(stage, trial, model)
    proof one_more_step(links, trial, stage.turn_counts(), model)
    stage.advance(model)
  }

  proof only_stops_at_the_end(stage, leads)
  trial[at]
}

// Returns a model that can take another step of the cycle without passing any of its leads.
fn Stage.next_within(self, leads: [Int]) -> Size? {
  proved require leads.size == @links.size

  claim if result is some(model) { @is_free(model, leads) } else { @is_still(leads) }

  for model in 0..@actors.size {
    var first = Size(0)
    if @clock(model) >= @cycle or @missing_input(model, edit first) is not none { continue }
    if @has_room(model, leads) { return model }
  }

  none
}

fn Stage.has_room(self, model: Size, leads: [Int]) -> Bool {
  proved require model < @steps.size, leads.size == @links.size

  claim result == every at, link in @links {
    link.publisher != model or @stretched(link, leads[at]) == leads[at]
  }

  end = @clock(model) + @steps[model]
  @actors[model].outputs.all(link => end - @clock(@links[link].reader) <= leads[link])
}
