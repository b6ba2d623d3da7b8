// Says which model moves next in a cycle that's played freely, without looking at them all.
//
// Any order would find the same deadlocks. Moving the model that's furthest behind keeps the leads
// short, so that few need tightening.

part of rehearsal

// A model that may be able to take its step that starts at `clock`.
data Cue { clock: Int, model: Size }

fn comes_first(a: Cue, b: Cue) -> Bool {
  a.clock < b.clock or (a.clock == b.clock and a.model < b.model)
}

// A model that's found to be waiting is left out until another of its inputs arrives.
type Queue { cues: Heap<Cue>, bookmarks: List<Size> }
  claim is_heap(@cues.items(), comes_first)
  claim every cue in @cues.items() { cue.model < @bookmarks.size }

// Whether a model has a cue for its next step, unless it has none left or is waiting.
spec fn Queue.knows_of(self, stage: Stage, model: Size) -> Bool {
  model < stage.steps.size
    and (stage.clock(model) >= stage.cycle
      or stage.is_waiting(model)
      or any cue in @cues.items() { cue.model == model and cue.clock == stage.clock(model) })
}

spec fn Queue.is_for(self, stage: Stage) -> Bool {
  @bookmarks.size == stage.steps.size
    and every model in 0..stage.steps.size { @knows_of(stage, model) }
}

fn Queue.new(stage: Stage) -> Queue {
  claim result.is_for(stage)

  cues = List.filled_by(stage.steps.size, model => Cue { clock: stage.clock(model), model })
  Queue { cues: Heap.of(cues, comes_first), bookmarks: List.filled(stage.steps.size, 0) }
}

// Returns the first of the models that are furthest behind, among those that can move.
fn Queue.next_to_move(edit self, stage: Stage) -> Size? {
  proved require @is_for(stage)

  claim if result is some(model) {
    model < stage.steps.size and stage.clock(model) < stage.cycle and not stage.is_waiting(model)
  }

  claim stage.are_waiting_before(
    if result is some(model) { stage.clock(model) } else { stage.cycle }
  )
  claim @bookmarks.size == stage.steps.size
  claim every model in 0..stage.steps.size { result == model or @knows_of(stage, model) }

  loop {
    decreases @cues.size
    invariant @is_for(stage)

    Cue { clock, model } = try @cues.pop(comes_first)
    if clock != stage.clock(model) or clock >= stage.cycle { continue }
    if stage.missing_input(model, edit @bookmarks[model]) is none { return model }
  }
}

// Cues a model that has just moved, and each reader whose window that step finished.
fn Queue.note_step(edit self, stage: Stage, model: Size) {
  proved require model < stage.steps.size, @bookmarks.size == stage.steps.size
  proved require every other in 0..stage.steps.size {
    other == model or @knows_of(stage, other) or any at in stage.actors[model].outputs {
      stage.links[at].reader == other and stage.has_just_arrived(at)
    }
  }

  claim @is_for(stage)

  @cues.push(Cue { clock: stage.clock(model), model }, comes_first)
  for done, link in stage.actors[model].outputs {
    invariant @bookmarks.size == stage.steps.size
    invariant every other in 0..stage.steps.size {
      @knows_of(stage, other) or any at in stage.actors[model].outputs[done..] {
        stage.links[at].reader == other and stage.has_just_arrived(at)
      }
    }

    if not stage.has_just_arrived(link) { continue }
    reader = stage.links[link].reader
    @cues.push(Cue { clock: stage.clock(reader), model: reader }, comes_first)
  }
}

// Whether a link's reader has what its next step needs, and didn't before its publisher's last
// step.
fn Stage.has_just_arrived(self, at: Size) -> Bool {
  proved require at < @links.size

  -@links[at].timing.publisher_step < @shortfall(at) <= 0
}
