// Why the weights are in the right proportions, and a mean stays in its range.

part of blend

proof fn time_held_is_overlap(grid: Count, step: Period, from: Int, to: Int) {
  decreases max(0, to - from)

  spec start = if grid == 0 { from } else { max(from, (grid - 1) * step) }
  claim time_held(grid, step, from, to) == max(0, min(to, grid * step) - start)

  if to <= from { return }
  time_held_is_overlap(grid, step, from, to - 1)
}

proof fn keeps_proportions(lengths: [Int], shares: [Int], divisor: Int) {
  require divisor > 0, shares.size == lengths.size
  require every at, length in lengths {
    length > 0 and length % divisor == 0 and shares[at] == length / divisor
  }

  claim shares.sum() * divisor == lengths.sum()
  claim every at, share in shares { share > 0 and share * divisor == lengths[at] }
  claim every at, share in shares { share * lengths.sum() == lengths[at] * shares.sum() }
}

proof fn ends_are_cells(grids: [Frozen<List<F64>>], cell: Int, count: Int) {
  require 1 <= count <= grids.size

  spec low = least(grids, cell, count)
  spec high = greatest(grids, cell, count)
  claim any at in 0..count {
    not cell_of(grids, at, cell) > low and cell_of(grids, at, cell).is_nan() == low.is_nan()
  }

  claim any at in 0..count {
    not cell_of(grids, at, cell) < high and cell_of(grids, at, cell).is_nan() == high.is_nan()
  }

  claim not low > high

  if count > 1 { ends_are_cells(grids, cell, count - 1) }
}

// A cell's mean depends on its own numbers, and not on where they are or what's around them.
proof fn same_numbers_same_mean(
  picked: [Frozen<List<F64>>],
  place: Int,
  grids: [Frozen<List<F64>>],
  cell: Int,
  weights: [Int],
  count: Int,
) {
  require 1 <= count <= grids.size, picked.size == grids.size
  require 0 < weights.sum() <= Int.max_value()
  require every at in 0..count {
    identical(cell_of(picked, at, place), cell_of(grids, at, cell))
  }

  spec factors = weights.map(weight => F64(weight) * scale_for(weights))
  claim identical(least(picked, place, count), least(grids, cell, count))
  claim identical(greatest(picked, place, count), greatest(grids, cell, count))
  claim identical(
    weighted_sum(picked, factors, place, count),
    weighted_sum(grids, factors, cell, count),
  )

  if count > 1 {
    same_numbers_same_mean(picked, place, grids, cell, weights, count - 1)
  }
}
