// Averages and interpolates grids of real numbers. Both are weighted means.

part proofs/blend

import ./timing { Count, Period, Timing }

// This many cells are summed at a time, so that their totals and ranges stay in the fastest cache.
const block_size = 512

// Returns the weight of each grid in a read's span. They're whole numbers in lowest terms, since
// fractions that don't quite add up to 1 would take a field such as ice cover out of its range.
pub fn weights(timing: Timing, turn: Count) -> List<Int> {
  require timing.rule != :accumulate, turn < timing.read_count()

  spec first = timing.span(turn).first
  spec step = timing.publisher_step
  claim result.size == timing.span(turn).last + 1 - first and result.size > 0
  claim every weight in result { weight > 0 }

  // In an average, each grid counts for just the part of the window in which it holds.
  claim if timing.rule == :average {
    every at, weight in result {
      weight * timing.reader_step
        == time_held(first + at, step, timing.window_start(turn), timing.window_end(turn))
          * result.sum()
    }
  }

  // An interpolation uses one grid or two, and the weighted mean of their times is its instant.
  claim if timing.rule == :interpolate {
    result.size <= 2
      and (first * result.sum() + result[1..].sum()) * step
        == max(0, timing.window_end(turn)) * result.sum()
  }

  span = timing.span(turn)
  var found = List<Int>()
  for grid in span.first..span.last + 1 {
    invariant found.size == grid - span.first
    invariant every at, weight in found {
      weight == weight_of(timing, turn, span.first + at) and weight > 0
    }

    invariant if timing.rule == :average and found.size > 0 {
      found.sum() == min(timing.window_end(turn), (grid - 1) * step) - timing.window_start(turn)
    }

    found.push(weight_of(timing, turn, grid))
  }

  // The weights cover the window, or for an interpolation, one of the publisher's steps.
  spec lengths = found
  prove lengths.sum() == if timing.rule == :average { timing.reader_step } else { step }
  prove if timing.rule == :interpolate {
    lengths.size <= 2 and first * step + lengths[1..].sum() == max(0, timing.window_end(turn))
  }

  reduce(edit found)
  found
}

// Divides the weights by their greatest common divisor.
fn reduce(edit weights: [Int]) {
  proved require weights.size > 0, every weight in weights { weight > 0 }

  claim every at, weight in weights {
    weight > 0 and weight * (old weights).sum() == (old weights)[at] * weights.sum()
  }

  var divisor = 0
  for weight in weights { divisor = divisor.gcd(weight) }
  for edit weight in weights { weight /= divisor }
  proof keeps_proportions(old weights, weights, divisor)
}

// How many of the microseconds in `from..to` a grid holds for. Grid 0 holds before the run.
pub spec fn time_held(grid: Int, step: Period, from: Int, to: Int) -> Int {
  range_list(from, to).count(time => grid == if time < 0 { 0 } else { time / step + 1 })
}

fn weight_of(timing: Timing, turn: Count, grid: Count) -> Int {
  require turn < timing.read_count()

  claim if timing.draws_on(turn, grid) { result > 0 }
  claim if timing.draws_on(turn, grid) and timing.rule == :average {
    result
      == time_held(grid, timing.publisher_step, timing.window_start(turn), timing.window_end(turn))
  }

  proof time_held_is_overlap(
    grid,
    timing.publisher_step,
    timing.window_start(turn),
    timing.window_end(turn),
  )
  window = timing.window(turn)
  step = timing.publisher_step
  end = grid * step
  if timing.rule == :interpolate { return step - (max(0, window.to) - end).abs() }
  start = if grid == 0 { window.from } else { max(window.from, end - step) }
  min(window.to, end) - start
}

// Sets each cell of `out` to the weighted mean of that cell in `grids`. The terms are added oldest
// first, so the answer is the same to the last bit on every run.
pub fn mean(grids: [Frozen<List<F64>>], weights: [Int], edit out: [F64]) {
  require grids.size > 0, weights.size == grids.size

  // Rounding never takes a field out of its range, so a steady one arrives unchanged.
  claim every cell, value in out { not is_out_of_range(grids, cell, value) }

  claim every cell, value in out { identical(value, blended(grids, weights, cell)) }

  if grids is [only] {
    out.copy_from(only.value)
    return
  }

  var lows = List.filled(min(out.size, block_size), 0.0), highs = copy lows
  for start in 0..out.size by block_size {
    invariant every cell in 0..min(start, out.size) {
      identical(out[cell], clamped_mean(grids, weights, cell))
    }

    end = min(start + block_size, out.size)
    size = end - start
    mean_of_block(
      grids,
      weights,
      start,
      edit out[start..end],
      edit lows[..size],
      edit highs[..size],
    )
    prove every cell in start..end { identical(out[cell], clamped_mean(grids, weights, cell)) }
  }

  prove every cell, value in out { not is_out_of_range(grids, cell, value) } by {
    ends_are_cells(grids, cell, grids.size)
  }
}

// Like `mean`, but only for these cells, in their order. It doesn't look at any other.
pub fn mean_of_cells(grids: [Frozen<List<F64>>], weights: [Int], cells: [Size]) -> List<F64> {
  require grids.size > 0, weights.size == grids.size, 0 < weights.sum() <= Int.max_value()

  claim result.size == cells.size
  claim every at, value in result { identical(value, blended(grids, weights, cells[at])) }

  var means = List.filled(cells.size, 0.0)
  for start in 0..cells.size by block_size {
    end = min(start + block_size, cells.size)
    picked = grids.map(grid => Frozen.of(cells[start..end].map(cell => grid[cell])))
    mean(picked, weights, edit means[start..end])
    prove every at in start..end { identical(means[at], blended(grids, weights, cells[at])) } by {
      same_numbers_same_mean(picked, at - start, grids, cells[at], weights, grids.size)
    }
  }

  means
}

// `lows` and `highs` are room for the least and the greatest number in each cell.
fn mean_of_block(
  grids: [Frozen<List<F64>>],
  weights: [Int],
  start: Size,
  edit block: [F64],
  edit lows: [F64],
  edit highs: [F64],
) {
  require grids.size > 1, weights.size == grids.size

  claim every cell, value in block { identical(value, clamped_mean(grids, weights, start + cell)) }

  end = start + block.size
  scale = scale_for(weights)
  spec factors = weights.map(weight => F64(weight) * scale)
  set_to_pair(
    edit block,
    edit lows,
    edit highs,
    grids[0][start..end],
    F64(weights[0]) * scale,
    grids[1][start..end],
    F64(weights[1]) * scale,
  )

  for at in 2..grids.size {
    invariant every cell, sum in block {
      identical(sum, weighted_sum(grids, factors, start + cell, at))
        and identical(lows[cell], least(grids, start + cell, at))
        and identical(highs[cell], greatest(grids, start + cell, at))
    }

    add_scaled(edit block, edit lows, edit highs, grids[at][start..end], F64(weights[at]) * scale)
  }

  divide_within(edit block, F64(weights.sum()) * scale, lows, highs)
}

fn scale_for(weights: [Int]) -> F64 {
  claim if weights.sum() > 0 { F64(weights.sum()) * result < 0.51 }

  scale_for_total(weights.sum())
}

// Scales weights that add up to `total` to less than a half, so that no weighted sum can overflow.
// It's a power of two, so their proportions stay exact.
pub fn scale_for_total(total: Int) -> F64 {
  // The extra hundredth allows for rounding.
  claim if total > 0 { F64(total) * result < 0.51 }

  // The power of two that's above the total may not fit in an Int, so this uses half of it.
  0.25 / F64(1 << (total / 2).bit_width())
}

// Whether a value is below what every grid has in a cell, or above it.
pub spec fn is_out_of_range(grids: [Frozen<List<F64>>], cell: Int, value: F64) -> Bool {
  every at in 0..grids.size { value < cell_of(grids, at, cell) }
    or every at in 0..grids.size { value > cell_of(grids, at, cell) }
}

pub spec fn blended(grids: [Frozen<List<F64>>], weights: [Int], cell: Int) -> F64 {
  if grids.size == 1 { cell_of(grids, 0, cell) } else { clamped_mean(grids, weights, cell) }
}

pub spec fn clamped_mean(grids: [Frozen<List<F64>>], weights: [Int], cell: Int) -> F64 {
  scale = scale_for(weights)
  factors = weights.map(weight => F64(weight) * scale)
  plain = weighted_sum(grids, factors, cell, grids.size) / (F64(weights.sum()) * scale)
  plain.clamp(least(grids, cell, grids.size), greatest(grids, cell, grids.size))
}

// The least number in one cell of the first `count` grids.
pub spec fn least(grids: [Frozen<List<F64>>], cell: Int, count: Int) -> F64 {
  last = cell_of(grids, count - 1, cell)
  if count <= 1 { last } else { lesser(least(grids, cell, count - 1), last) }
}

pub spec fn greatest(grids: [Frozen<List<F64>>], cell: Int, count: Int) -> F64 {
  last = cell_of(grids, count - 1, cell)
  if count <= 1 { last } else { greater(greatest(grids, cell, count - 1), last) }
}

// Adds up one cell of the first `count` grids, each times its factor.
pub spec fn weighted_sum(grids: [Frozen<List<F64>>], factors: [F64], cell: Int, count: Int) -> F64 {
  if not 1 <= count <= factors.size { return 0.0 }
  term = cell_of(grids, count - 1, cell) * factors[count - 1]
  if count == 1 { term } else { weighted_sum(grids, factors, cell, count - 1) + term }
}

pub spec fn cell_of(grids: [Frozen<List<F64>>], at: Int, cell: Int) -> F64 {
  if 0 <= at < grids.size and 0 <= cell < grids[at].size { grids[at][cell] } else { 0.0 }
}

simd fn set_to_pair(
  edit sums: [F64],
  edit lows: [F64],
  edit highs: [F64],
  a: [F64],
  a_weight: F64,
  b: [F64],
  b_weight: F64,
) {
  require lows.size == sums.size, highs.size == sums.size, a.size == sums.size, b.size == sums.size

  claim every at, sum in sums { identical(sum, a[at] * a_weight + b[at] * b_weight) }
  claim every at, low in lows { identical(low, lesser(a[at], b[at])) }
  claim every at, high in highs { identical(high, greater(a[at], b[at])) }

  for at in 0..sums.size {
    sums[at] = a[at] * a_weight + b[at] * b_weight
    lows[at] = lesser(a[at], b[at])
    highs[at] = greater(a[at], b[at])
  }
}

simd fn add_scaled(
  edit sums: [F64],
  edit lows: [F64],
  edit highs: [F64],
  cells: [F64],
  weight: F64,
) {
  require lows.size == sums.size, highs.size == sums.size, cells.size == sums.size

  claim every at, sum in sums { identical(sum, (old sums)[at] + cells[at] * weight) }
  claim every at, low in lows { identical(low, lesser((old lows)[at], cells[at])) }
  claim every at, high in highs { identical(high, greater((old highs)[at], cells[at])) }

  for at in 0..sums.size {
    sums[at] += cells[at] * weight
    lows[at] = lesser(lows[at], cells[at])
    highs[at] = greater(highs[at], cells[at])
  }
}

simd fn divide_within(edit sums: [F64], total: F64, lows: [F64], highs: [F64]) {
  require lows.size == sums.size, highs.size == sums.size

  claim every at, sum in sums {
    identical(sum, ((old sums)[at] / total).clamp(lows[at], highs[at]))
  }

  for at in 0..sums.size { sums[at] = (sums[at] / total).clamp(lows[at], highs[at]) }
}

// This and `greater` are one vector instruction each. `min` and `max` take several, to pass on a
// NaN, and here the sum already does that.
pub inline fn lesser(a: F64, b: F64) -> F64 {
  claim not (a < result or b < result)

  if b < a { b } else { a }
}

pub inline fn greater(a: F64, b: F64) -> F64 {
  claim not (a > result or b > result)

  if b > a { b } else { a }
}
