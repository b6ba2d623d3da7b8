// Divides a whole amount, such as a step's rain, among the reads whose windows overlap that step.

part proofs/portions

import ./timing { Count, Period, Time, Timing }

// The part of a publisher's step that falls in one read, as times since that step began.
pub data Piece { from: Time, to: Time, step: Period } where from <= to <= step

pub fn piece_of(timing: Timing, turn: Count, grid: Count) -> Piece {
  require turn < timing.read_count()

  claim every amount: Int {
    result.exact_portion(amount) == share(timing, turn, grid, amount)
  }

  window = timing.window(turn)
  step = timing.publisher_step
  start = (grid - 1) * step
  Piece { from: (window.from - start).clamp(0, step), to: (window.to - start).clamp(0, step), step }
}

// Returns the piece of each grid in a read's span.
pub fn pieces(timing: Timing, turn: Count) -> List<Piece> {
  require turn < timing.read_count()

  claim result.size == timing.span(turn).last + 1 - timing.span(turn).first
  claim every at, piece in result {
    piece == piece_of(timing, turn, timing.span(turn).first + at)
  }

  claim never panics

  span = timing.span(turn)
  List.filled_by(span.last + 1 - span.first, at => piece_of(timing, turn, span.first + at))
}

// Returns how much of a step's amount belongs to this piece. It rounds the running total and not
// the piece's own share, so whatever one read rounds off goes to a later one.
pub fn Piece.portion(self, amount: Int) -> Int {
  // Nobody gets rain of the wrong sign, or is a whole unit away from their exact share.
  claim min(0, amount) <= result <= max(0, amount)
  claim -@step < result * @step - amount * (@to - @from) < @step
  claim result == @exact_portion(amount)
  claim never panics

  fallen(amount, @to, @step) - fallen(amount, @from, @step)
}

pub spec fn Piece.exact_portion(self, amount: Int) -> Int {
  amount * @to / @step - amount * @from / @step
}

// Returns how much of an amount has fallen after part of its step, rounded toward zero.
fn fallen(amount: Int, elapsed: Time, step: Period) -> Int {
  require elapsed <= step

  Int(i128(amount) * i128(elapsed) / i128(step))
}

// How much of a grid's amount has fallen by a time, if it falls evenly through the grid's step.
pub spec fn fallen_by(time: Int, step: Period, grid: Int, amount: Int) -> Int {
  amount * max(0, min(step, time - (grid - 1) * step)) / step
}

// What a read gets of one grid's amount, which is what fell during its window.
pub spec fn share(timing: Timing, turn: Int, grid: Int, amount: Int) -> Int {
  fallen_by(timing.window_end(turn), timing.publisher_step, grid, amount)
    - fallen_by(timing.window_start(turn), timing.publisher_step, grid, amount)
}

// What a read gets in one cell, given that cell's amounts in the grids from `first` on.
pub spec fn read_total(timing: Timing, turn: Int, first: Int, amounts: [Int]) -> Int {
  range_list(0, amounts.size).sum(at => share(timing, turn, first + at, amounts[at]))
}

// What a read gets in one cell, given all that's published there. It only sees its span.
pub spec fn delivered(timing: Timing, turn: Int, published: [Int]) -> Int {
  if not 0 <= turn < timing.read_count() { return 0 }
  span = timing.span(turn)
  if not 1 <= span.first <= span.last <= published.size { return 0 }
  read_total(timing, turn, span.first, published[span.first - 1..span.last])
}

// A reader's reads and its remainder add up to all that was published, whatever the two steps and
// the lag are.
pub proof fn nothing_is_lost(timing: Timing, published: [Int]) {
  require timing.rule == :accumulate, published.size * timing.publisher_step == timing.length

  claim range_list(0, timing.read_count()).sum(turn => delivered(timing, turn, published))
    == published.sum()

  reads_add_up(timing, published, timing.read_count())
  all_or_nothing_has_fallen(timing, published, published.size)
}

// The same goes for each published amount by itself, so no error in one makes up for another's.
pub proof fn each_amount_arrives_once(timing: Timing, grid: Count, amount: Int) {
  require timing.rule == :accumulate, 1 <= grid, grid * timing.publisher_step <= timing.length

  claim range_list(0, timing.read_count()).sum(turn => {
    if timing.draws_on(turn, grid) { share(timing, turn, grid, amount) } else { 0 }
  }) == amount

  shares_add_up(timing, grid, amount, timing.read_count())
}
