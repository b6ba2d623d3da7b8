// Why one cycle settles whether the whole run deadlocks.

part of rehearsal

// No lag is negative, so a step only waits for a publisher that hasn't finished the cycle either.
proof fn wait_stays_in_cycle(stage: Stage, at: Size) {
  require at < stage.links.size

  spec link = stage.links[at]

  require stage.clock(link.reader) < stage.cycle, stage.turns[link.publisher] < stage.awaited[at]

  spec stall = Stall { link: at, turn: stage.turns[link.reader], grid: stage.awaited[at] }
  claim waits_for(stage.links, stall, link.publisher, stage.turns[link.publisher])
  claim stage.clock(link.publisher) < stage.cycle

  next_multiple_fits(stage.turns[link.reader], link.timing.reader_step, stage.cycle)
  next_multiple_fits(stage.turns[link.reader], link.timing.reader_step, stage.length)
  prove link.timing.draws_on(stage.turns[link.reader], stage.awaited[at])
}
