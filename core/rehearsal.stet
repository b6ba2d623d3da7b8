// Plays one full cycle of exchanges with no data, to find out whether it deadlocks.
//
// A cycle ends when all the clocks next agree. No lag is negative, so no step waits for one in a
// later cycle, and every cycle has the same waits inside it as the first. So if the first can be
// played, they all can.

import ./timing { Count, Period, Timing }

// A model that reads another's field. Models are known by their positions in the list of steps.
pub data Link { publisher: Size, reader: Size, timing: Timing }

// A reader that can't make its read number `turn` until the publisher has made `grid`.
pub data Stall { link: Size, turn: Count, grid: Int }

// Each stall's publisher is the next one's reader, and the last one's is the first one's.
pub data Circle { stalls: List<Stall> }

// Returns each link's lead, which is the furthest that its publisher's clock got ahead of its
// reader's. The rehearsal shows that a run can finish without any publisher passing its leads.
pub fn rehearse(steps: [Period], links: [Link]) -> List<Int> fails Circle {
  cycle = cycle_length(steps)
  var stage = Stage.new(steps, links), leads = List.filled(links.size, 0)
  while stage.next_to_move(cycle) is some(model) {
    end = stage.clock(model) + steps[model]
    for link in stage.actors[model].outputs {
      leads[link] = max(leads[link], end - stage.clock(links[link].reader))
    }

    stage.advance(model)
  }

  for model in 0..steps.size {
    if stage.clock(model) < cycle { fail stage.circle_from(model) }
  }

  leads
}

// This fits in an Int as long as the steps all divide the length of the run.
fn cycle_length(steps: [Period]) -> Int {
  var cycle = 1
  for step in steps { cycle = cycle / cycle.gcd(step) * step }
  cycle
}

// A model in the rehearsal. Its inputs and outputs are positions in the list of links.
type Actor { step: Period, inputs: List<Size> = [], outputs: List<Size> = [], turn: Count = 0 }

// `awaited` has the newest grid that each link's next read needs.
type Stage { links: [Link], actors: List<Actor>, awaited: List<Int> }

fn Stage.new(steps: [Period], links: [Link]) -> Stage {
  var actors = steps.map(step => Actor { step })
  for at, link in links {
    actors[link.reader].inputs.push(at)
    actors[link.publisher].outputs.push(at)
  }

  Stage { links, actors, awaited: links.map(link => link.timing.span(0).last) }
}

fn Stage.clock(self, model: Size) -> Int { @actors[model].turn * @actors[model].step }

fn Stage.missing_input(self, model: Size) -> Size? {
  for link in @actors[model].inputs {
    if @actors[@links[link].publisher].turn < @awaited[link] { return link }
  }

  none
}

// Any order would find the same deadlocks. Moving the model that's furthest behind keeps the leads
// short, and so the histories too.
fn Stage.next_to_move(self, cycle: Int) -> Size? {
  var chosen: Size? = none, earliest = cycle
  for model in 0..@actors.size {
    if @clock(model) < earliest and @missing_input(model) is none {
      chosen = model
      earliest = @clock(model)
    }
  }

  chosen
}

fn Stage.advance(edit self, model: Size) {
  @actors[model].turn += 1
  turn = @actors[model].turn
  for link in @actors[model].inputs {
    timing = @links[link].timing
    if turn < timing.read_count() { @awaited[link] = timing.span(turn).last }
  }
}

// Follows the waits from a stuck model until they reach one for the second time. The models that
// only lead into the circle are left out.
fn Stage.circle_from(self, stuck: Size) -> Circle {
  var stalls = List<Stall>(), model = stuck
  loop {
    if stalls.find_where(stall => @links[stall.link].reader == model) is some(start) {
      return Circle { stalls: stalls.split_off(start) }
    }

    link = @missing_input(model) else panic("a stuck model only waits for stuck models")
    stalls.push(Stall { link, turn: @actors[model].turn, grid: @awaited[link] })
    model = @links[link].publisher
  }
}
