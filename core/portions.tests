fn in_thirds(amount: Int) -> List<Int> {
  List.filled_by(3, at => Piece { from: at, to: at + 1, step: 3 }.portion(amount))
}

test in_thirds {
  9   => [3, 3, 3]
  10  => [3, 3, 4]
  -10 => [-3, -3, -4]
  1   => [0, 0, 1]
}

test "only the grids at the ends of a window are cut" {
  timing = Timing { rule: :accumulate, publisher_step: 3, reader_step: 7, lag: 2, length: 21 }
  expect pieces(timing, 1).map(piece => (piece.from, piece.to)) == [(2, 3), (0, 3), (0, 3)]
}

test "a read from before the run has no pieces" {
  timing = Timing { rule: :accumulate, publisher_step: 3, reader_step: 7, lag: 20, length: 21 }
  expect pieces(timing, 0) == []
}
