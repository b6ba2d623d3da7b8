// Why one cycle settles whether the whole run deadlocks.

part of rehearsal

// No lag is negative, so a step only waits for a publisher that hasn't finished the cycle either.
proof fn wait_stays_in_cycle(stage: Stage, at: Size) {
  require at < stage.links.size

  spec link = stage.links[at]

  require stage.clock(link.reader) < stage.cycle, stage.shortfall_of(link) > 0

  spec turn = stage.turns[link.reader]
  spec stall = Stall { link: at, turn, grid: link.timing.span(turn).last }
  claim waits_for(stage.links, stall, link.publisher, stage.turns[link.publisher])
  claim stage.clock(link.publisher)
    < stage.clock(link.reader) + link.timing.reader_step
    <= stage.cycle
}

pub proof fn longer_leads_do_no_harm(links: [Link], leads: [Int], longer: [Int], goal: [Int]) {
  require always_reach(links, leads, goal)
  require longer.size == leads.size, every at, lead in leads { lead <= longer[at] }

  claim always_reach(links, longer, goal)
}

// A step's read is ready once the publisher's clock has reached the end of its window.
proof fn readiness_is_by_the_clock(timing: Timing, turn: Int, newest: Int) {
  require 0 <= turn, (turn + 1) * timing.reader_step <= timing.length, 0 <= newest

  claim timing.is_ready(turn, newest)
    == ((turn + 1) * timing.reader_step - timing.lag <= newest * timing.publisher_step)

  last = timing.window_end(turn).ceil_div(timing.publisher_step)
  prove last < 1 or timing.draws_on(turn, last)
}

proof fn unblocked_model_can_move(stage: Stage, leads: [Int], model: Size) {
  require model < stage.steps.size, stage.clock(model) < stage.cycle, not stage.is_waiting(model)
  require leads.size == stage.links.size
  require every at, link in stage.links {
    link.publisher != model or leads[at] >= stage.stretched(link, leads[at])
  }

  spec now = TurnCounts { turns: stage.turn_counts() }
  claim can_move(stage.links, leads, now, model)
  claim (stage.turns[model] + 1) * stage.steps[model] <= stage.length
}

// Once every model has reached the old goal, the one that could move there still can, since the
// others' steps only add grids and room.
proof fn one_more_step(links: [Link], leads: [Int], goal: [Int], model: Int) {
  require always_reach(links, leads, goal),
    0 <= model < goal.size,
    every turns in goal { turns >= 0 }
  require can_move(links, leads, TurnCounts { turns: goal }, model)

  spec further = goal.with_item_at(model, goal[model] + 1)
  claim always_reach(links, leads, further)
}

// Whether `turns` has the number of steps that takes each model's clock to a time.
spec fn is_at(steps: [Period], turns: [Int], time: Int) -> Bool {
  turns.size == steps.size
    and every model, step in steps { turns[model] >= 0 and turns[model] * step == time }
}

proof fn cycles_repeat(
  steps: [Period],
  links: [Link],
  leads: [Int],
  length: Period,
  cycle: Period,
  turns: [Int],
) {
  require is_network(steps, links, length), length % cycle == 0
  require is_at(steps, turns, cycle), always_reach(links, leads, turns)

  claim always_reach(links, leads, steps.map(step => length / step))

  cycles = length / cycle
  some_cycles_repeat(steps, links, leads, length, cycle, turns, cycles)
}

spec fn times(turns: [Int], cycles: Int) -> [Int] { turns.map(count => count * cycles) }

proof fn some_cycles_repeat(
  steps: [Period],
  links: [Link],
  leads: [Int],
  length: Period,
  cycle: Period,
  turns: [Int],
  cycles: Int,
) {
  require is_network(steps, links, length), 0 <= cycles, cycles * cycle <= length
  require is_at(steps, turns, cycle), always_reach(links, leads, turns)
  decreases cycles

  claim always_reach(links, leads, times(turns, cycles))

  if cycles == 0 { return }

  some_cycles_repeat(steps, links, leads, length, cycle, turns, cycles - 1)
  (done, goal) = (times(turns, cycles - 1), times(turns, cycles))

  one_more_cycle(steps, links, leads, length, (cycles - 1) * cycle, done, cycle, turns, goal)
}

// Once every model has reached `start`, the waits are those that it had from the start of the run.
proof fn one_more_cycle(
  steps: [Period],
  links: [Link],
  leads: [Int],
  length: Period,
  start: Int,
  done: [Int],
  cycle: Int,
  turns: [Int],
  goal: [Int],
) {
  require is_network(steps, links, length), start + cycle <= length
  require is_at(steps, done, start), always_reach(links, leads, done)
  require is_at(steps, turns, cycle), always_reach(links, leads, turns)
  require goal.size == steps.size,
    every model, count in turns { goal[model] == done[model] + count }

  claim always_reach(links, leads, goal)

  prove every now: TurnCounts { has_way_forward(links, leads, now, goal) } by {
    if every model, count in done { now.of(model) >= count } {
      then = TurnCounts {
        turns: range_list(0, done.size).map(model => now.of(model) - done[model]),
      }

      prove every model, count in done { now.of(model) == then.of(model) + count }
      prove has_way_forward(links, leads, then, turns)
      prove every model, count in turns {
        if then.of(model) < count and can_move(links, leads, then, model) {
          can_move(links, leads, now, model)
        }
      } by {
        waits_repeat(steps, links, leads, length, start, done, then, now, model)
      }
    }
  }
}

proof fn waits_repeat(
  steps: [Period],
  links: [Link],
  leads: [Int],
  length: Period,
  start: Int,
  done: [Int],
  then: TurnCounts,
  now: TurnCounts,
  model: Int,
) {
  require is_network(steps, links, length), is_at(steps, done, start), 0 <= model < steps.size
  require every other, count in done { now.of(other) == then.of(other) + count }
  require (now.of(model) + 1) * steps[model] <= length, can_move(links, leads, then, model)

  claim can_move(links, leads, now, model)

  prove every link in links {
    if link.reader == model { link.timing.is_ready(now.of(model), now.of(link.publisher)) }
  } by {
    readiness_is_by_the_clock(link.timing, then.of(model), then.of(link.publisher))
  }
}

proof fn divisors_swap(n: Int, a: Int, b: Int) {
  require 0 <= n, 1 <= a, 1 <= b, n % a == 0, n / a % b == 0

  claim n / b % a == 0

  rest = n / a / b
  division_is_unique(n, b, rest * a, 0)
}
