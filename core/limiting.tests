const most = Int.max_value()
const least = Int.min_value()

// Returns what the cells get, and what's left waiting.
fn limited(
  limit: Limit?,
  take waiting: List<Int>,
  take cells: List<Int>,
) -> (List<Int>, List<Int>?) {
  left = apply(limit, Frozen.of(waiting), edit cells)
  (cells, left.map(amounts => copy amounts.value))
}

test "each cell gets its sum or the limit, whichever is less, and the rest waits" {
  expect limited(5, [0, 7, 1, 4], [12, 1, 3, -20]) == ([5, 5, 4, -16], some([7, 3, 0, 0]))
}

test "nothing is kept once every cell has had its rain" {
  expect limited(5, [5, 2], [0, 1]) == ([5, 3], none)
  expect limited(5, [], []) == ([], none)
}

test "with no limit, the cells get all that was waiting" {
  expect limited(none, [100, 0], [12, -1]) == ([112, -1], none)
}

test "the largest and the least amounts pass through any limit" {
  expect limited(1, [0, 0], [most, least]) == ([1, least], some([most - 1, 0]))
  expect limited(most, [1, most], [most - 1, least]) == ([most, -1], none)
}

test "the lowest cell whose sum doesn't fit is named" {
  expect limited(1, [1, 2, 3], [most - 1, most - 1, most - 1]) fails Overflow { cell: 1 }
}
