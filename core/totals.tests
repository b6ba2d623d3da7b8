import random

type Step = Int where 1 <= it <= 12

const whole = Piece { from: 0, to: 1, step: 1 }

fn total_of(grids: [List<Int>], pieces: [Piece]) -> List<Int> {
  var out = List.filled(grids[0].size, -1)
  add_up(grids.map(grid => Frozen.of(grid)), pieces, edit out)
  out
}

fn random_piece(edit rng: random.Rng, step: Period) -> Piece {
  (a, b) = (rng.below(step + 1), rng.below(step + 1))
  Piece { from: min(a, b), to: max(a, b), step }
}

test "with no grids, every total is zero" {
  var out = [5, 5]
  add_up([], [], edit out)
  expect out == [0, 0]
}

test "blocks give the same totals as a plain loop" {
  size = each(0, 1, block_size, 2 * block_size + 7)
  limit = each(10, 1 << 27, 1 << 31, 1 << 60)
  var rng = random.new(1)
  grids = List.filled_by(3, _ => List.filled_by(size, _ => rng.below(2 * limit) - limit))
  pieces = [Piece { from: 2, to: 7, step: 7 }, whole, Piece { from: 0, to: 3, step: 7 }]
  expect total_of(grids, pieces)
    == List.filled_by(size, cell => { [0, 1, 2].sum(at => pieces[at].portion(grids[at][cell])) })
}

test "multiplying matches dividing, on both sides of the switch between them" (seed: u32) {
  var rng = random.new(seed)
  for bits in [2, 4, 10, 20, 31, 32, 60] {
    piece = random_piece(edit rng, 1 + rng.below(1 << bits))
    edge = Int(largest_scalable(piece))
    for amount in [edge - 1, edge, edge + 1, -edge, rng.below(edge + 1), rng.below(4 * edge + 1)] {
      expect total_of([[amount]], [piece]) == [piece.portion(amount)]
    }
  }
}

test "a total is refused only if it really doesn't fit" {
  (most, least) = (Int.max_value(), Int.min_value())
  three = [whole, whole, whole]
  expect total_of([[most, least], [1, -1], [-1, 1]], three) == [most, least]
  expect total_of([[0, most], [0, 1], [0, 0]], three) fails Overflow { cell: 1 }
  expect total_of([[least], [0], [-1]], three) fails Overflow { cell: 0 }
}

test "any amount can be delivered" (publisher_step: Step, reader_step: Step, lag: u8, amount: Int) {
  length = publisher_step * reader_step
  timing = Timing { rule: :accumulate, publisher_step, reader_step, lag, length }

  // Grid n has the amount in its nth cell, so that each cell follows one grid.
  published = List.filled_by(reader_step, grid => {
    Frozen.of(List.filled_by(reader_step, cell => if cell == grid { amount } else { 0 }))
  })

  var received = List.filled(reader_step, 0), out = List.filled(reader_step, 0)
  for turn in 0..timing.read_count() {
    span = timing.span(turn)
    accumulate(timing, turn, published[span.first - 1..span.last], edit out)
    for cell, portion in out { received[cell] += portion }
  }

  expect received == List.filled(reader_step, amount)
}
