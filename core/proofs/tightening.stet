// Why a lead that was only lengthened when nobody could move can't be any shorter.

part of rehearsal

spec data Leads { leads: List<Int> }

// Whether any leads with which the models always reach `goal` take one of these ways.
spec fn are_only_ways(links: [Link], goal: [Int], ways: [WayOut]) -> Bool {
  opaque

  every other: Leads {
    not always_reach(links, other.leads, goal) or takes_one(other.leads, ways)
  }
}

spec fn takes_one(leads: [Int], ways: [WayOut]) -> Bool {
  any way in ways { way.link >= leads.size or way.lead <= leads[way.link] }
}

spec fn Trial.fits(self, links: [Link], longest: [Int]) -> Bool {
  @leads.size == links.size
    and @reasons.size == links.size
    and longest.size == links.size
    and every ways in @reasons {
      every way in ways { way.link < links.size }
    }
}

// Whether no lead is past its longest, and each reason is a true one.
spec fn Trial.is_sound(self, stage: Stage, longest: [Int]) -> Bool {
  @fits(stage.links, longest)
    and every at, lead in @leads { 0 <= lead <= longest[at] }
    and every ways in @reasons {
      ways.size == 0 or are_only_ways(stage.links, turns_to(stage.steps, stage.cycle), ways)
    }
}

spec fn Trial.has_reason(self, links: [Link], longest: [Int], at: Int) -> Bool {
  if not (0 <= at < links.size and @fits(links, longest)) { return false }
  @leads[at] <= links[at].least_lead()
    or (@reasons[at].size > 0 and every way in @reasons[at] {
      if way.link == at {
        way.lead >= @leads[at]
      } else {
        way.lead > if way.link < at { @leads[way.link] } else { longest[way.link] }
      }
    })
}

// Whether the leads before `first` can't grow any more, and that one has a reason.
spec fn Trial.is_settled_to(self, links: [Link], longest: [Int], first: Int) -> Bool {
  @has_reason(links, longest, first) and every at in 0..first { @leads[at] == longest[at] }
}

spec fn Stage.is_replay_of(self, opening: Stage) -> Bool {
  @steps == opening.steps and @links == opening.links and @cycle == opening.cycle
}

// Whether a hold is a real wait, between two models that haven't finished the cycle.
spec fn Stage.is_held(self, hold: Hold, leads: [Int]) -> Bool {
  link = @links.get(hold.link) else return false
  leads.size == @links.size
    and @clock(link.reader) < @cycle
    and @clock(link.publisher) < @cycle
    and if hold.is_for_room {
      hold.model == link.publisher
        and hold.waits_for == link.reader
        and @lead_needed(hold.link) > leads[hold.link]
    } else {
      hold.model == link.reader and hold.waits_for == link.publisher and @shortfall_of(link) > 0
    }
}

spec fn Stage.are_ways_of(self, circle: [Hold], ways: [WayOut]) -> Bool {
  every way in ways {
    way.link < @links.size
      and way.lead == @lead_needed(way.link)
      and any hold in circle { hold.is_for_room and hold.link == way.link }
  }
    and every hold in circle {
      not hold.is_for_room or any way in ways { way.link == hold.link }
    }
}

// Whether each model in the chain waits for the next, and the last one for `model`.
spec fn Chain.leads_to(self, model: Int, stage: Stage, leads: [Int]) -> Bool {
  @positions.size == stage.steps.size and every at, hold in @holds {
    stage.is_held(hold, leads)
      and @positions.get(hold.model) == at
      and hold.waits_for == if at + 1 < @holds.size { @holds[at + 1].model } else { model }
  }
}

proof fn chain_is_short(chain: Chain, model: Size, stage: Stage, leads: [Int]) {
  require chain.leads_to(model, stage, leads)

  claim chain.holds.size <= stage.steps.size

  pigeonhole_in_range(chain.holds, hold => hold.model, 0, stage.steps.size)
}

// Even if every other model finished the cycle, those in a circle would still wait for each other.
proof fn circle_has_no_other_way(stage: Stage, leads: [Int], circle: [Hold], ways: [WayOut]) {
  require circle.size > 0, stage.are_ways_of(circle, ways)
  require every at, hold in circle {
    stage.is_held(hold, leads)
      and hold.waits_for
        == if at + 1 < circle.size { circle[at + 1].model } else { circle[0].model }
  }

  spec goal = turns_to(stage.steps, stage.cycle)
  claim are_only_ways(stage.links, goal, ways)

  now = TurnCounts {
    turns: range_list(0, goal.size).map(model => {
      if circle.any(hold => hold.model == model) { Int(stage.turns[model]) } else { goal[model] }
    }),
  }

  prove every hold in circle {
    now.of(hold.model) == stage.turns[hold.model]
      and now.of(hold.waits_for) == stage.turns[hold.waits_for]
      and now.of(hold.model) < goal[hold.model]
  }

  prove every other: Leads {
    takes_one(other.leads, ways) or not always_reach(stage.links, other.leads, goal)
  } by {
    if not takes_one(other.leads, ways) {
      prove every hold in circle { not can_move(stage.links, other.leads, now, hold.model) } by {
        if not hold.is_for_room { wait_stays_in_cycle(stage, hold.link) }
      }

      prove not has_way_forward(stage.links, other.leads, now, goal)
    }
  }
}

proof fn justified_lead_is_tight(stage: Stage, trial: Trial, leads: [Int], at: Size) {
  require trial.is_sound(stage, leads), trial.is_settled_to(stage.links, leads, at)

  spec goal = turns_to(stage.steps, stage.cycle)
  spec cut = leads.with_item_at(at, trial.leads[at])
  claim is_tight(stage.links, cut, goal, at)

  if trial.leads[at] <= stage.links[at].least_lead() {
    first_window_is_needed(stage, cut, at)
  } else {
    // Any shorter, and the leads would take no way out of the circle that's its reason.
    prove not takes_one(cut.with_item_at(at, cut[at] - 1), trial.reasons[at])
  }
}

// If a lead stopped short of the reader's first window, the two models would wait for each other.
proof fn first_window_is_needed(stage: Stage, leads: [Int], at: Size) {
  require at < stage.links.size, leads.size == stage.links.size

  spec link = stage.links[at]
  spec goal = turns_to(stage.steps, stage.cycle)

  require leads[at] <= max(link.timing.publisher_step, link.timing.reader_step - link.timing.lag)

  claim is_tight(stage.links, leads, goal, at)

  if leads[at] <= link.timing.publisher_step { return }
  shorter = leads.with_item_at(at, leads[at] - 1)
  made = shorter[at] / link.timing.publisher_step
  now = TurnCounts { turns: goal.with_item_at(link.reader, 0).with_item_at(link.publisher, made) }
  readiness_is_by_the_clock(link.timing, 0, made)
  prove not has_way_forward(stage.links, shorter, now, goal)
}

proof fn tight_for_the_run(
  steps: [Period],
  links: [Link],
  leads: [Int],
  length: Period,
  cycle: Period,
  turns: [Int],
  at: Int,
) {
  require is_network(steps, links, length), cycle <= length, is_at(steps, turns, cycle)
  require is_tight(links, leads, turns, at), every lead in leads { lead >= 0 }

  spec goal = steps.map(step => length / step)
  claim is_tight(links, leads, goal, at)

  shorter = leads.with_item_at(at, leads[at] - 1)
  if leads[at] == 0 or not always_reach(links, shorter, goal) { return }
  prove every now: TurnCounts { has_way_forward(links, shorter, now, turns) } by {
    later_cycles_are_no_help(steps, links, shorter, length, cycle, turns, goal, now)
  }
}

// Models that are stuck in the first cycle would still be, if all the others had finished the run.
proof fn later_cycles_are_no_help(
  steps: [Period],
  links: [Link],
  leads: [Int],
  length: Period,
  cycle: Period,
  turns: [Int],
  goal: [Int],
  now: TurnCounts,
) {
  require is_network(steps, links, length), cycle <= length, is_at(steps, turns, cycle)
  require goal.size == turns.size, every model, count in turns { count <= goal[model] }
  require always_reach(links, leads, goal), every lead in leads { lead >= 0 }

  claim has_way_forward(links, leads, now, turns)

  later = TurnCounts {
    turns: range_list(0, turns.size).map(model => {
      if now.of(model) < turns[model] { now.of(model) } else { goal[model] }
    }),
  }

  prove every model, count in turns {
    later.of(model) == if now.of(model) < count { now.of(model) } else { goal[model] }
  }

  prove every model, count in turns {
    if now.of(model) < count and can_move(links, leads, later, model) {
      can_move(links, leads, now, model)
    }
  } by {
    prove every other, enough in turns {
      now.of(other) < enough or now.of(other) * steps[other] >= cycle
    }
  }
}
