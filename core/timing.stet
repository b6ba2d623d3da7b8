// Works out which of a publisher's grids each of a reader's steps needs.
//
// Times are microseconds of model time since the run began. Grid n is the one that a publisher
// makes in its nth step, so it covers the time from n - 1 steps to n steps. Grid 0 is a field's
// initial value, and covers all time before the run.

// These are the ranges of a Duration.
pub type Time = Int where 0 <= it <= 1 << 60
pub type Period = Int where 1 <= it <= 1 << 60

// A number of steps, reads or grids. None is shorter than a microsecond.
pub type Count = Int where 0 <= it <= (1 << 60) + 1

pub type Rule = average | interpolate | accumulate

// The time between two instants.
pub data Window { from: Int, to: Int }

// The grids from `first` to `last`, with both included. It's empty if `last` is less than `first`.
pub data Span { first: Int, last: Int }

pub fn Span.has(self, grid: Int) -> Bool { @first <= grid <= @last }

// How one reader's clock relates to one publisher's.
pub data Timing { rule: Rule, publisher_step: Period, reader_step: Period, lag: Time, length: Time }

// There's one read in each of the reader's steps, numbered from 0. An accumulation has one more
// after the last step, for the remainder that its lag held back.
pub fn Timing.read_count(self) -> Count {
  claim every turn: Count {
    start = turn * @reader_step
    (turn < result)
      == (start + @reader_step <= @length or (@rule == :accumulate and start <= @length))
  }

  @length / @reader_step + Int(@rule == :accumulate)
}

// Returns the publisher's time that a read is about, which is the reader's step less the lag.
pub fn Timing.window(self, turn: Count) -> Window {
  require turn < @read_count()

  from = turn * @reader_step - @lag
  is_remainder = turn == @length / @reader_step
  Window { from, to: if is_remainder { @length } else { from + @reader_step } }
}

// Returns the grids that a read is made from.
pub fn Timing.span(self, turn: Count) -> Span {
  require turn < @read_count()

  claim every grid: Int { result.has(grid) == @draws_on(turn, grid) }

  window = @window(turn)
  first = match @rule {
    :interpolate => max(0, window.to.floor_div(@publisher_step))
    :average => max(0, window.from.floor_div(@publisher_step) + 1)
    :accumulate => max(1, window.from.floor_div(@publisher_step) + 1)
  }

  if window.from == window.to { return Span { first: 1, last: 0 } }
  Span { first, last: max(0, window.to.ceil_div(@publisher_step)) }
}

// Whether any read from `next_turn` on is made from a grid.
pub fn Timing.still_needs(self, next_turn: Count, grid: Count) -> Bool {
  claim result == any turn in next_turn..@read_count() { @draws_on(turn, grid) }

  // Spans only move forward, so if the first read that reaches this grid doesn't use it, none does.
  reaching = if grid == 0 { 0 } else { ((grid - 1) * @publisher_step + @lag) / @reader_step }
  turn = max(next_turn, min(reaching, @length / @reader_step))
  turn < @read_count() and @span(turn).has(grid)
}

// Whether a grid has any bearing on a read. An interpolation is for the instant at which its window
// ends, and uses the grids that are less than a step from it. The other rules use the grids whose
// time overlaps the window, and nothing accumulates before the run.
pub spec fn Timing.draws_on(self, turn: Int, grid: Int) -> Bool {
  (from, to) = (@window_start(turn), @window_end(turn))
  grid_end = grid * @publisher_step
  is_reached = grid == 0 or (grid > 0 and grid_end - @publisher_step < to)
  is_reached and match @rule {
    :interpolate => to < grid_end + @publisher_step
    :average => from < grid_end
    :accumulate => grid > 0 and from < grid_end and from < to
  }
}

pub spec fn Timing.window_start(self, turn: Int) -> Int { turn * @reader_step - @lag }

pub spec fn Timing.window_end(self, turn: Int) -> Int {
  if turn == @length / @reader_step { @length } else { @window_start(turn) + @reader_step }
}

// Whether all the grids that a read draws on exist, once the publisher has made `newest`.
pub spec fn Timing.is_ready(self, turn: Int, newest: Int) -> Bool {
  every grid: Int {
    if @draws_on(turn, grid) { grid <= newest }
  }
}

// Whether the publisher's clock can reach the end of a grid, and be at most `lead` ahead of the
// reader's.
pub spec fn Timing.is_within_lead(self, turn: Int, grid: Int, lead: Int) -> Bool {
  grid * @publisher_step <= turn * @reader_step + lead
}
