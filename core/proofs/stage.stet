// The terms that a Stage's claims use.

part of rehearsal

// Whether each model lists just its own links, of the first `count`.
spec fn are_wired(actors: [Actor], links: [Link], count: Int) -> Bool {
  0 <= count <= links.size and every model, actor in actors {
    every at in actor.inputs { at < count and links[at].reader == model }
      and every at in actor.outputs { at < count and links[at].publisher == model }
      and every at in 0..count {
        (links[at].reader != model or actor.inputs.has(at))
          and (links[at].publisher != model or actor.outputs.has(at))
      }
  }
}

// No step is shorter than a microsecond, so this is at least the number that are left.
spec fn Stage.steps_left(self) -> Int { @turns.size * @cycle - @turns.sum() }

spec fn Stage.shortfall_of(self, link: Link) -> Int {
  ((@turns.get(link.reader) else 0) + 1) * link.timing.reader_step
    - link.timing.lag
    - (@turns.get(link.publisher) else 0) * link.timing.publisher_step
}

spec fn Stage.is_waiting(self, model: Int) -> Bool {
  any link in @links { link.reader == model and @shortfall_of(link) > 0 }
}

// Whether every model whose clock is short of a time is waiting.
spec fn Stage.are_waiting_before(self, time: Int) -> Bool {
  every model, step in @steps { @turns[model] * step >= time or @is_waiting(model) }
}

spec fn Stage.stretched(self, link: Link, lead: Int) -> Int {
  max(
    lead,
    ((@turns.get(link.publisher) else 0) + 1) * link.timing.publisher_step
      - (@turns.get(link.reader) else 0) * link.timing.reader_step,
  )
}

spec fn Stage.turn_counts(self) -> [Int] { @turns.map(turns => Int(turns)) }
