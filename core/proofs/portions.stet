// Why the reads add up. Each gets what had fallen by the end of its window, less what had by its
// start, and each window starts where the last one ended.

part of portions

// How much of the first `count` published amounts has fallen by a time.
spec fn total_by(time: Int, step: Period, published: [Int], count: Int) -> Int {
  if not 1 <= count <= published.size { return 0 }
  total_by(time, step, published, count - 1) + fallen_by(time, step, count, published[count - 1])
}

// The time that the first `turns` reads reach.
spec fn reached(timing: Timing, turns: Int) -> Int {
  if turns == timing.read_count() { timing.length } else { timing.window_start(turns) }
}

proof fn other_grids_have_no_share(timing: Timing, turn: Count, grid: Int, amount: Int) {
  require timing.rule == :accumulate, turn < timing.read_count(), 1 <= grid

  claim timing.draws_on(turn, grid) or share(timing, turn, grid, amount) == 0
}

proof fn shares_add_up(timing: Timing, grid: Count, amount: Int, turns: Count) {
  require timing.rule == :accumulate, 1 <= grid, turns <= timing.read_count()

  claim range_list(0, turns).sum(turn => {
    if timing.draws_on(turn, grid) { share(timing, turn, grid, amount) } else { 0 }
  }) == fallen_by(reached(timing, turns), timing.publisher_step, grid, amount)

  if turns > 0 {
    shares_add_up(timing, grid, amount, turns - 1)
    other_grids_have_no_share(timing, turns - 1, grid, amount)
  }
}

proof fn span_has_all_that_fell(timing: Timing, turn: Count, published: [Int], count: Int) {
  require timing.rule == :accumulate, turn < timing.read_count(), 0 <= count <= published.size

  spec span = timing.span(turn)
  spec step = timing.publisher_step
  claim total_by(timing.window_end(turn), step, published, count)
      - total_by(timing.window_start(turn), step, published, count)
    == if 1 <= span.first <= min(count, span.last) {
      read_total(timing, turn, span.first, published[span.first - 1..min(count, span.last)])
    } else {
      0
    }

  if count > 0 {
    span_has_all_that_fell(timing, turn, published, count - 1)
    other_grids_have_no_share(timing, turn, count, published[count - 1])
    if span.has(count) {
      one_more_grid(timing, turn, span.first, published[span.first - 1..count])
    }
  }
}

proof fn one_more_grid(timing: Timing, turn: Int, first: Int, amounts: [Int]) {
  require amounts.size > 0

  spec last = amounts.size - 1
  claim read_total(timing, turn, first, amounts)
    == read_total(timing, turn, first, amounts[..last])
      + share(timing, turn, first + last, amounts[last])
}

proof fn reads_add_up(timing: Timing, published: [Int], turns: Count) {
  require timing.rule == :accumulate, published.size * timing.publisher_step == timing.length
  require turns <= timing.read_count()

  claim range_list(0, turns).sum(turn => delivered(timing, turn, published))
    == total_by(reached(timing, turns), timing.publisher_step, published, published.size)

  if turns == 0 {
    all_or_nothing_has_fallen(timing, published, published.size)
  } else {
    reads_add_up(timing, published, turns - 1)
    span_has_all_that_fell(timing, turns - 1, published, published.size)
    prove timing.span(turns - 1).last <= published.size
  }
}

proof fn all_or_nothing_has_fallen(timing: Timing, published: [Int], count: Int) {
  require published.size * timing.publisher_step == timing.length, 0 <= count <= published.size

  claim total_by(timing.window_start(0), timing.publisher_step, published, count) == 0
  claim total_by(timing.length, timing.publisher_step, published, count) == published[..count].sum()

  if count > 0 { all_or_nothing_has_fallen(timing, published, count - 1) }
}
