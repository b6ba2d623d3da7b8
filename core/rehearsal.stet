// Plays one full cycle of exchanges with no data, to find out whether it deadlocks.
//
// A cycle ends when all the clocks next agree. No lag is negative, so no step waits for one in a
// later cycle, and every cycle has the same waits inside it as the first. So if the first can be
// played, they all can.

part queue, tightening, proofs/stage, proofs/rehearsal, proofs/leads, proofs/tightening

import ./timing { Count, Period, Time, Timing }

// A model that reads another's field. Models are known by their positions in the list of steps.
pub data Link { publisher: Size, reader: Size, timing: Timing }

// A reader that can't make its read number `turn` until the publisher has made `grid`.
pub data Stall { link: Size, turn: Count, grid: Int }

// Each stall's publisher is the next one's reader, and the last one's is the first one's.
pub data Circle { stalls: List<Stall> }

// Whether the steps all fill the run, and each link's timing has its own models' steps.
pub spec fn is_network(steps: [Period], links: [Link], length: Period) -> Bool {
  every step in steps { length % step == 0 } and every link in links {
    steps.get(link.publisher) == link.timing.publisher_step
      and steps.get(link.reader) == link.timing.reader_step
      and link.timing.length == length
  }
}

// Whether these stalls close a circle, in which no model comes twice.
pub spec fn is_circle(links: [Link], stalls: [Stall]) -> Bool {
  stalls.size > 0
    and stalls.all_distinct(stall => reader_of(links, stall))
    and every at, stall in stalls {
      next = if at + 1 < stalls.size { stalls[at + 1] } else { stalls[0] }
      waits_for(links, stall, reader_of(links, next), next.turn)
    }
}

// Whether a stall is in one of the run's steps, and draws on a grid that `model` doesn't make in
// its first `turns` steps.
pub spec fn waits_for(links: [Link], stall: Stall, model: Int, turns: Int) -> Bool {
  link = links.get(stall.link) else return false
  link.publisher == model
    and stall.turn * link.timing.reader_step < link.timing.length
    and link.timing.draws_on(stall.turn, stall.grid)
    and stall.grid > turns
}

pub spec fn reader_of(links: [Link], stall: Stall) -> Int { links.get(stall.link)?.reader else 0 }

// No model of a circle can be the first to get past its stall, so none ever does. `turns` has the
// number of steps that each model has taken.
pub proof fn nobody_leaves_a_circle(links: [Link], stalls: [Stall], turns: fn(Int) -> Int) {
  require is_circle(links, stalls)
  require every stall in stalls { turns(reader_of(links, stall)) <= stall.turn }

  claim every stall in stalls {
    link = links[stall.link]
    not link.timing.is_ready(stall.turn, turns(link.publisher))
  }
}

// How many steps each model has taken.
pub spec data TurnCounts { turns: List<Int> }

pub spec fn TurnCounts.of(self, model: Int) -> Int { max(0, @turns.get(model) else 0) }

// Whether a model can take its next step without waiting, either to read or to publish. These are
// the conditions that a History is proved to use.
pub spec fn can_move(links: [Link], leads: [Int], now: TurnCounts, model: Int) -> Bool {
  leads.size == links.size and every at, link in links {
    (link.reader != model or link.timing.is_ready(now.of(model), now.of(link.publisher)))
      and (link.publisher != model
        or link.timing.is_within_lead(now.of(link.reader), now.of(model) + 1, leads[at]))
  }
}

// Whether the models always get as far as `goal`. Wherever they are, if any of them is short of it,
// then one that's short of it can move.
pub spec fn always_reach(links: [Link], leads: [Int], goal: [Int]) -> Bool {
  opaque

  every now: TurnCounts { has_way_forward(links, leads, now, goal) }
}

pub spec fn has_way_forward(links: [Link], leads: [Int], now: TurnCounts, goal: [Int]) -> Bool {
  every model, turns in goal { now.of(model) >= turns }
    or any model, turns in goal { now.of(model) < turns and can_move(links, leads, now, model) }
}

pub spec fn are_short(steps: [Period], leads: [Int]) -> Bool {
  every lead in leads { 0 <= lead <= steps.sum() }
}

// Whether a lead is at most one of its publisher's steps, or the models could get stuck if it alone
// were any shorter.
pub spec fn is_tight(links: [Link], leads: [Int], goal: [Int], at: Int) -> Bool {
  0 <= at < min(links.size, leads.size)
    and (leads[at] <= links[at].timing.publisher_step
      or not always_reach(links, leads.with_item_at(at, leads[at] - 1), goal))
}

// Returns each link's lead, which is how far its publisher's clock may get ahead of its reader's.
// The rehearsal shows that a run can finish without any publisher passing its leads.
pub fn rehearse(steps: [Period], links: [Link], length: Period) -> List<Int> fails Circle {
  proved require is_network(steps, links, length)

  claim if succeeds {
    result.size == links.size and always_reach(links, result, steps.map(step => length / step))
  }

  // No publisher may pile up grids without need.
  claim if succeeds {
    every at in 0..links.size {
      is_tight(links, result, steps.map(step => length / step), at)
    }
  }

  // However long the run or its cycle is, no lead is longer than one step of each model.
  claim if succeeds { are_short(steps, result) }

  claim if fails Circle { stalls } { is_circle(links, stalls) }
  claim terminates
  claim never panics

  var leads = play_freely(steps, links, length)
  tighten(Stage.new(steps, links, length), edit leads)

  spec cycle = cycle_length(steps, length)
  proof cycles_repeat(steps, links, leads, length, cycle, turns_to(steps, cycle))
  prove every at in 0..links.size {
    is_tight(links, leads, steps.map(step => length / step), at)
  } by {
    tight_for_the_run(steps, links, leads, length, cycle, turns_to(steps, cycle), at)
  }

  leads
}

// Plays a cycle in which no publisher is held up. Returns the furthest that each link's publisher
// got ahead of its reader.
fn play_freely(steps: [Period], links: [Link], length: Period) -> List<Int> fails Circle {
  proved require is_network(steps, links, length)

  claim if succeeds {
    result.size == links.size
      and always_reach(links, result, turns_to(steps, cycle_length(steps, length)))
      and are_short(steps, result)
  }

  claim if fails Circle { stalls } { is_circle(links, stalls) }
  claim terminates
  claim never panics

  var stage = Stage.new(steps, links, length), leads = List.filled(links.size, 0)
  var queue = Queue.new(stage)
  while queue.next_to_move(stage) is some(model) {
    decreases stage.steps_left()

    // Real threads, in any order, would get at least as far as the rehearsal has.
    invariant always_reach(links, leads, stage.turn_counts())
    invariant are_short(steps, leads) or stage.is_jammed()

    spec before = leads
    stage.stretch_leads(model, edit leads)
    proof long_lead_means_a_jam(stage, model)
    prove are_short(steps, leads) or stage.is_jammed()
    proof longer_leads_do_no_harm(links, before, leads, stage.turn_counts())
    proof unblocked_model_can_move(stage, leads, model)
    proof one_more_step(links, leads, stage.turn_counts(), model)
    spec earlier = stage
    stage.advance(model)
    proof jam_stays(earlier, stage, model)
    queue.note_step(stage, model)
  }

  for model in 0..steps.size {
    if stage.clock(model) < stage.cycle { fail stage.circle_from(model) }
  }

  prove every model, step in steps { stage.turn_counts()[model] * step == stage.cycle }
  prove stage.turn_counts() == turns_to(steps, stage.cycle)
  leads
}

// How many steps take each model's clock to a time.
spec fn turns_to(steps: [Period], time: Int) -> [Int] { steps.map(step => time / step) }

// The run has as many cycles as evenly divide every model's number of steps.
fn cycle_length(steps: [Period], length: Period) -> Period {
  proved require every step in steps { length % step == 0 }

  claim length % result == 0 and every step in steps { result % step == 0 }

  var cycles: Period = length
  for at, step in steps {
    invariant length % cycles == 0 and every done in 0..at { length / steps[done] % cycles == 0 }

    cycles = cycles.gcd(length / step)
  }

  prove every step in steps { length / cycles % step == 0 } by {
    divisors_swap(length, step, cycles)
  }

  length / cycles
}

// A model's inputs and outputs, as positions in the list of links.
type Actor { inputs: List<Size> = [], outputs: List<Size> = [] }

// `turns` has the number of steps that each model has taken.
type Stage {
  steps: [Period],
  links: [Link],
  length: Period,
  cycle: Period,
  actors: List<Actor>,
  turns: List<Count>,
}
  claim is_network(@steps, @links, @length) and @length % @cycle == 0
  claim @actors.size == @steps.size and @turns.size == @steps.size
  claim are_wired(@actors, @links, @links.size)
  claim every model, step in @steps { @cycle % step == 0 and @turns[model] * step <= @cycle }

fn Stage.new(steps: [Period], links: [Link], length: Period) -> Stage {
  proved require is_network(steps, links, length)

  claim result.steps == steps and result.links == links and result.length == length
  claim result.cycle == cycle_length(steps, length) and every turns in result.turns { turns == 0 }

  var actors = List.filled(steps.size, Actor {})
  for at, link in links {
    // Each model lists just its own links, of those that have been seen.
    invariant actors.size == steps.size and are_wired(actors, links, at)

    actors[link.reader].inputs.push(at)
    actors[link.publisher].outputs.push(at)
  }

  Stage {
    steps,
    links,
    length,
    cycle: cycle_length(steps, length),
    actors,
    turns: List.filled(steps.size, 0),
  }
}

fn Stage.clock(self, model: Size) -> Int { @turns[model] * @steps[model] }

// How far a link's publisher is short of the end of its reader's next window.
fn Stage.shortfall(self, at: Size) -> Int {
  proved require at < @links.size

  claim result == @shortfall_of(@links[at])

  link = @links[at]
  @clock(link.reader) + link.timing.reader_step - link.timing.lag - @clock(link.publisher)
}

fn Stage.missing_input(self, model: Size, edit bookmark: Size) -> Size? {
  proved require model < @actors.size

  claim (result is not none) == @is_waiting(model)
  claim if result is some(at) {
    at < @links.size and @links[at].reader == model and @shortfall_of(@links[at]) > 0
  }

  find_from(@actors[model].inputs, edit bookmark, link => @shortfall(link) > 0)
}

// Goes once around a model's links, from the one that held it up last time. If it always began at
// the first, a model that waits for each of a thousand others would look a thousand times at each.
inline fn find_from(links: [Size], edit bookmark: Size, holds_up: fn(Size) -> Bool) -> Size? {
  start = min(bookmark, links.size)
  for at in start..links.size {
    if holds_up(links[at]) {
      bookmark = at
      return links[at]
    }
  }

  bookmark = try links[..start].find_where(holds_up)
  links[bookmark]
}

// How far a link's publisher would be ahead of its reader after its next step.
fn Stage.lead_needed(self, at: Size) -> Int {
  proved require at < @links.size

  link = @links[at]
  @clock(link.publisher) + link.timing.publisher_step - @clock(link.reader)
}

// Lengthens a model's leads to cover its next step.
fn Stage.stretch_leads(self, model: Size, edit leads: [Int]) {
  proved require model < @steps.size, leads.size == @links.size

  claim every at, link in @links {
    leads[at]
      == if link.publisher == model { @stretched(link, (old leads)[at]) } else { (old leads)[at] }
  }

  for done, link in @actors[model].outputs {
    invariant every at, other in @links {
      leads[at]
        == if @actors[model].outputs[..done].has(at) {
          @stretched(other, (old leads)[at])
        } else {
          (old leads)[at]
        }
    }

    leads[link] = max(leads[link], @lead_needed(link))
  }
}

fn Stage.advance(edit self, model: Size) {
  proved require model < @steps.size, @clock(model) < @cycle

  claim @turns == (old @turns).with_item_at(model, (old @turns)[model] + 1)
  claim 0 <= @steps_left() < (old self).steps_left()

  @turns[model] += 1
  proof sum_bounds(@turns, count => count, 0, @cycle)
}

// Follows the waits from a stuck model until they reach one for the second time. The models that
// only lead into the circle are left out.
fn Stage.circle_from(self, stuck: Size) -> Circle {
  proved require stuck < @steps.size, @clock(stuck) < @cycle, @are_waiting_before(@cycle)

  claim is_circle(@links, result.stalls)

  var stalls = List<Stall>(), model = stuck
  loop {
    decreases @steps.size - stalls.size
    invariant model < @steps.size and @clock(model) < @cycle and stalls.size <= @steps.size
    invariant every at, stall in stalls {
      next = if at + 1 < stalls.size { reader_of(@links, stalls[at + 1]) } else { model }
      stall.turn == @turns[reader_of(@links, stall)]
        and waits_for(@links, stall, next, @turns[next])
    }

    if stalls.find_where(stall => @links[stall.link].reader == model) is some(start) {
      return Circle { stalls: stalls.split_off(start) }
    }

    // No model is asked twice here, so a bookmark would save nothing. Starting from the first input
    // also means that the circle shown doesn't depend on where the play last looked.
    var from_first = Size(0)
    link =
      @missing_input(model, edit from_first) else panic("a stuck model only waits for stuck models")
    proof wait_stays_in_cycle(self, link)
    turn = @turns[model]
    stalls.push(Stall { link, turn, grid: @links[link].timing.span(turn).last })
    proof pigeonhole_in_range(stalls, stall => reader_of(@links, stall), 0, @steps.size)
    model = @links[link].publisher
  }
}
