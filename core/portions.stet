// Divides a whole amount, such as a step's rain, among the reads whose windows overlap that step.

import ./timing { Count, Period, Time, Timing }

// The part of a publisher's step that falls in one read, as times since that step began.
pub data Piece { from: Time, to: Time, step: Period } where from <= to <= step

pub fn piece_of(timing: Timing, turn: Count, grid: Count) -> Piece {
  require turn < timing.read_count()

  window = timing.window(turn)
  step = timing.publisher_step
  start = (grid - 1) * step
  Piece { from: (window.from - start).clamp(0, step), to: (window.to - start).clamp(0, step), step }
}

// Returns the piece of each grid in a read's span.
pub fn pieces(timing: Timing, turn: Count) -> List<Piece> {
  span = timing.span(turn)
  List.filled_by(span.last + 1 - span.first, at => piece_of(timing, turn, span.first + at))
}

// Returns how much of a step's amount belongs to this piece. It rounds the running total and not
// the piece's own share, so whatever one read rounds off goes to a later one.
pub fn Piece.portion(self, amount: Int) -> Int {
  // Nobody gets rain of the wrong sign, or is a whole unit away from their exact share.
  claim min(0, amount) <= result <= max(0, amount)
  claim -@step < result * @step - amount * (@to - @from) < @step
  claim result == @exact_portion(amount)

  fallen(amount, @to, @step) - fallen(amount, @from, @step)
}

pub spec fn Piece.exact_portion(self, amount: Int) -> Int {
  amount * @to / @step - amount * @from / @step
}

// Returns how much of an amount has fallen after part of its step, rounded toward zero.
fn fallen(amount: Int, elapsed: Time, step: Period) -> Int {
  require elapsed <= step

  Int(i128(amount) * i128(elapsed) / i128(step))
}

// Adds up what every read gets of one published amount. This is here for its claim, which is that
// nothing is lost or counted twice, whatever the two steps and the lag are.
pub fn total_delivered(timing: Timing, grid: Count, amount: Int) -> Int {
  require timing.rule == :accumulate, 1 <= grid, grid * timing.publisher_step <= timing.length

  claim result == amount
  claim never panics

  spec step = timing.publisher_step
  var total = 0
  for turn in 0..timing.read_count() {
    invariant total
      == if turn == timing.read_count() {
        amount
      } else {
        amount * max(0, min(step, turn * timing.reader_step - timing.lag - (grid - 1) * step))
          / step
      }

    if timing.span(turn).has(grid) { total += piece_of(timing, turn, grid).portion(amount) }
  }

  total
}
