// A reader that takes steps of 4 from a publisher that takes steps of 3.
fn uneven(rule: Rule, lag: Time) -> Timing {
  Timing { rule, publisher_step: 3, reader_step: 4, lag, length: 12 }
}

fn spans(timing: Timing) -> List<(Int, Int)> {
  List.filled_by(timing.read_count(), turn => (timing.span(turn).first, timing.span(turn).last))
}

test "an average uses every grid that overlaps the reader's step" {
  expect spans(uneven(:average, 0)) == [(1, 2), (2, 3), (3, 4)]
  expect spans(uneven(:average, 5)) == [(0, 0), (0, 1), (2, 3)]
}

test "an interpolation uses the grids on either side, or just the one that it lands on" {
  expect spans(uneven(:interpolate, 0)) == [(1, 2), (2, 3), (4, 4)]
  expect spans(uneven(:interpolate, 5)) == [(0, 0), (1, 1), (2, 3)]
}

test "an accumulation starts empty, and ends with what its lag held back" {
  expect spans(uneven(:accumulate, 0)) == [(1, 2), (2, 3), (3, 4), (1, 0)]
  expect spans(uneven(:accumulate, 5)) == [(1, 0), (1, 1), (2, 3), (3, 4)]
}

test "a slow reader that interpolates never needs the grids between its steps" {
  timing = Timing { rule: :interpolate, publisher_step: 1, reader_step: 6, lag: 0, length: 12 }
  grid = each(0..13)
  expect timing.still_needs(0, grid) == (grid is 6 | 12)
  expect timing.still_needs(1, grid) == (grid == 12)
  expect not timing.still_needs(2, grid)
}

test "the longest run and lag don't overflow" {
  longest = 1 << 60
  timing = Timing {
    rule: each(Rule.all),
    publisher_step: each(1, longest),
    reader_step: each(1, longest),
    lag: each(0, longest),
    length: longest,
  }

  last_grid = longest / timing.publisher_step
  is_used = timing.lag == 0 or timing.rule == :accumulate
  expect timing.still_needs(0, last_grid) == is_used
}
