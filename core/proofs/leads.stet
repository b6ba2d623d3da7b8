// Why no lead is longer than one step of each model.
//
// The model that moves is the furthest behind of those that can, so all that are behind it are
// waiting. If their next steps don't cover the time between it and its reader, those on the far
// side of the gap can only be waiting for each other, and the setup is refused.

part of rehearsal

spec fn Stage.is_jammed(self) -> Bool {
  any time: Int { @is_jammed_before(time) }
}

// Whether some models are short of a time, and each is waiting to take a step that doesn't pass it.
spec fn Stage.is_jammed_before(self, time: Int) -> Bool {
  time <= @cycle
    and any model, step in @steps { @turns[model] * step < time }
    and @are_waiting_before(time)
    and every model in 0..@steps.size { not @crosses(model, time) }
}

spec fn Stage.crosses(self, model: Int, time: Int) -> Bool {
  0 <= model < @steps.size
    and @turns[model] * @steps[model] < time < (@turns[model] + 1) * @steps[model]
}

// Adds up the steps of those of the first `count` models that are short of a time.
spec fn Stage.steps_before(self, time: Int, count: Int) -> Int {
  claim result >= 0

  if not 1 <= count <= @steps.size { return 0 }
  step = @steps[count - 1]
  @steps_before(time, count - 1) + if @turns[count - 1] * step < time { step } else { 0 }
}

proof fn steps_before_grow(stage: Stage, model: Size, time: Int, count: Int) {
  require model < stage.steps.size, stage.clock(model) < time, 0 <= count <= stage.steps.size

  claim stage.steps_before(stage.clock(model), count)
      + (if model < count { stage.steps[model] } else { 0 })
    <= stage.steps_before(time, count)
  claim stage.steps_before(time, count) <= stage.steps[..count].sum()

  if count > 0 { steps_before_grow(stage, model, time, count - 1) }
}

proof fn gap_means_a_jam(stage: Stage, reader: Size, time: Time) {
  require reader < stage.steps.size, time <= stage.cycle, stage.are_waiting_before(time)
  require stage.clock(reader) + stage.steps_before(time, stage.steps.size) < time
  decreases time

  claim stage.is_jammed()

  if range_list(0, stage.steps.size).find_where(model => stage.crosses(model, time))
      is some(model) {
    steps_before_grow(stage, model, time, stage.steps.size)
    gap_means_a_jam(stage, reader, stage.clock(model))
  } else {
    prove stage.is_jammed_before(time)
  }
}

proof fn long_lead_means_a_jam(stage: Stage, model: Size) {
  require model < stage.steps.size, stage.clock(model) < stage.cycle
  require stage.are_waiting_before(stage.clock(model))

  claim every link in stage.links {
    link.publisher != model or stage.stretched(link, 0) <= stage.steps.sum() or stage.is_jammed()
  }

  steps_before_grow(stage, model, stage.cycle, stage.steps.size)
  prove every link in stage.links {
    if link.publisher == model and stage.stretched(link, 0) > stage.steps.sum() {
      stage.is_jammed()
    }
  } by {
    gap_means_a_jam(stage, link.reader, stage.clock(model))
  }
}

proof fn jam_stays(before: Stage, after: Stage, model: Size) {
  require after.steps == before.steps, after.links == before.links, after.cycle == before.cycle
  require model < before.steps.size, not before.is_waiting(model)
  require after.turns.size == before.turns.size, after.turns[model] > before.turns[model]
  require every other, turns in before.turns { other == model or after.turns[other] == turns }

  claim if before.is_jammed() { after.is_jammed() }

  prove every time: Int {
    if before.is_jammed_before(time) { after.is_jammed_before(time) }
  } by {
    prove every at, link in before.links {
      if before.clock(link.reader) < time and before.shortfall_of(link) > 0 {
        after.shortfall_of(link) > 0
      }
    }

    prove after.are_waiting_before(time)
  }
}
