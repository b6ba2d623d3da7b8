// Why a lead that was only lengthened when nobody could move can't be any shorter.

part of rehearsal

// Whether a model has another step in the cycle, and the grids and the room for it.
spec fn Stage.is_free(self, model: Int, leads: [Int]) -> Bool {
  0 <= model < @steps.size
    and leads.size == @links.size
    and @turns[model] * @steps[model] < @cycle
    and not @is_waiting(model)
    and every at, link in @links {
      link.publisher != model or @stretched(link, leads[at]) == leads[at]
    }
}

spec fn Stage.is_still(self, leads: [Int]) -> Bool {
  every model in 0..@steps.size { not @is_free(model, leads) }
}

proof fn only_stops_at_the_end(stage: Stage, leads: [Int]) {
  require stage.is_still(leads)

  spec goal = turns_to(stage.steps, stage.cycle)
  claim if always_reach(stage.links, leads, goal) { stage.turn_counts() == goal }

  if not always_reach(stage.links, leads, goal) { return }
  now = Progress { turns: stage.turn_counts() }
  prove every model, turns in goal {
    if now.of(model) < turns { not can_move(stage.links, leads, now, model) }
  } by {
    model_that_can_move_is_free(stage, leads, model)
  }
}

proof fn model_that_can_move_is_free(stage: Stage, leads: [Int], model: Size) {
  require model < stage.steps.size, stage.turns[model] < stage.cycle / stage.steps[model]

  spec now = Progress { turns: stage.turn_counts() }
  claim if can_move(stage.links, leads, now, model) { stage.is_free(model, leads) }

  if not can_move(stage.links, leads, now, model) { return }
  prove every at, link in stage.links {
    if link.reader == model { stage.shortfall_of(link) <= 0 }
  } by {
    if stage.shortfall_of(link) > 0 { wait_stays_in_cycle(stage, at) }
  }
}

proof fn stretch_was_needed(stage: Stage, before: [Int], after: [Int], at: Size) {
  require at < stage.links.size, before.size == stage.links.size, after.size == before.size
  require stage.is_still(before), stage.clock(stage.links[at].publisher) < stage.cycle
  require before[at] < after[at], after[at] == stage.stretched(stage.links[at], before[at])
  require every other, lead in before { other == at or after[other] == lead }

  claim is_tight(stage.links, after, turns_to(stage.steps, stage.cycle), at)

  shorter = after.with_item_at(at, after[at] - 1)
  only_stops_at_the_end(stage, shorter)
}

// If a lead stopped short of the reader's first window, the two models would wait for each other.
proof fn first_window_is_needed(stage: Stage, leads: [Int], at: Size) {
  require at < stage.links.size, leads.size == stage.links.size

  spec link = stage.links[at]
  spec goal = turns_to(stage.steps, stage.cycle)

  require leads[at] <= max(link.timing.publisher_step, link.timing.reader_step - link.timing.lag)

  claim is_tight(stage.links, leads, goal, at)

  if leads[at] <= link.timing.publisher_step { return }
  shorter = leads.with_item_at(at, leads[at] - 1)
  made = shorter[at] / link.timing.publisher_step
  now = Progress { turns: goal.with_item_at(link.reader, 0).with_item_at(link.publisher, made) }
  readiness_is_by_the_clock(link.timing, 0, made)
  prove not has_way_forward(stage.links, shorter, now, goal)
}

proof fn tight_lead_stays_tight(links: [Link], leads: [Int], cut: [Int], goal: [Int], at: Int) {
  require is_tight(links, leads, goal, at)
  require cut.size == leads.size, every other, lead in leads { cut[other] <= lead }

  claim is_tight(links, cut, goal, at)
}

proof fn twins_share_a_lead(stage: Stage, leads: [Int], goal: [Int], at: Size, twin: Size) {
  spec links = stage.links

  require twin < at < links.size, leads.size == links.size, links[twin].is_twin_of(links[at])
  require always_reach(links, leads, goal), is_tight(links, leads, goal, twin)

  spec lead = min(leads[at], leads[twin])
  spec cut = leads.with_item_at(at, lead)
  claim always_reach(links, cut, goal) and is_tight(links, cut, goal, at)

  shorter_twin_decides(stage, leads, cut, goal, at, twin)
  shorter = cut.with_item_at(at, lead - 1)
  if always_reach(links, shorter, goal) {
    shorter_twin_decides(stage, shorter, leads.with_item_at(twin, leads[twin] - 1), goal, twin, at)
  }
}

// A lead can be cut as short as its twin's without holding anyone up.
proof fn shorter_twin_decides(
  stage: Stage,
  leads: [Int],
  cut: [Int],
  goal: [Int],
  at: Size,
  twin: Size,
) {
  spec links = stage.links

  require at < links.size, twin < links.size, links[twin].is_twin_of(links[at])
  require leads.size == links.size, cut.size == links.size, always_reach(links, leads, goal)
  require every other, lead in cut {
    lead >= leads[other] or (other == at and lead >= leads[twin])
  }

  claim always_reach(links, cut, goal)

  prove every now: Progress { has_way_forward(links, cut, now, goal) } by {
    prove has_way_forward(links, leads, now, goal)
  }
}

proof fn tight_for_the_run(
  steps: [Period],
  links: [Link],
  leads: [Int],
  length: Period,
  cycle: Period,
  turns: [Int],
  at: Int,
) {
  require is_network(steps, links, length), cycle <= length, is_at(steps, turns, cycle)
  require is_tight(links, leads, turns, at), every lead in leads { lead >= 0 }

  spec goal = steps.map(step => length / step)
  claim is_tight(links, leads, goal, at)

  shorter = leads.with_item_at(at, leads[at] - 1)
  if leads[at] == 0 or not always_reach(links, shorter, goal) { return }
  prove every now: Progress { has_way_forward(links, shorter, now, turns) } by {
    later_cycles_are_no_help(steps, links, shorter, length, cycle, turns, goal, now)
  }
}

// Models that are stuck in the first cycle would still be, if all the others had finished the run.
proof fn later_cycles_are_no_help(
  steps: [Period],
  links: [Link],
  leads: [Int],
  length: Period,
  cycle: Period,
  turns: [Int],
  goal: [Int],
  now: Progress,
) {
  require is_network(steps, links, length), cycle <= length, is_at(steps, turns, cycle)
  require goal.size == turns.size, every model, count in turns { count <= goal[model] }
  require always_reach(links, leads, goal), every lead in leads { lead >= 0 }

  claim has_way_forward(links, leads, now, turns)

  later = Progress {
    turns: range_list(0, turns.size).map(model => {
      if now.of(model) < turns[model] { now.of(model) } else { goal[model] }
    }),
  }

  prove every model, count in turns {
    later.of(model) == if now.of(model) < count { now.of(model) } else { goal[model] }
  }

  prove every model, count in turns {
    if now.of(model) < count and can_move(links, leads, later, model) {
      can_move(links, leads, now, model)
    }
  } by {
    prove every other, enough in turns {
      now.of(other) < enough or now.of(other) * steps[other] >= cycle
    }
  }
}
