// Averages and interpolates grids of real numbers. Both are weighted means.

import ./timing { Count, Timing }

// This many cells are summed at a time, so that their totals stay in the fastest cache.
const block_size = 2048

// Returns the weight of each grid in a read's span. They're whole numbers in lowest terms, since
// fractions that don't quite add up to 1 would take a field such as ice cover out of its range.
pub fn weights(timing: Timing, turn: Count) -> List<Int> {
  span = timing.span(turn)
  var found = List<Int>(), divisor = 0
  for grid in span.first..=span.last {
    weight = weight_of(timing, turn, grid)
    found.push(weight)
    divisor = divisor.gcd(weight)
  }

  for edit weight in found { weight /= divisor }
  found
}

fn weight_of(timing: Timing, turn: Count, grid: Count) -> Int {
  require turn < timing.read_count()

  claim if timing.draws_on(turn, grid) { result > 0 }

  window = timing.window(turn)
  step = timing.publisher_step
  end = grid * step
  if timing.rule == :interpolate { return step - (max(0, window.to) - end).abs() }
  start = if grid == 0 { window.from } else { max(window.from, end - step) }
  min(window.to, end) - start
}

// Sets each cell of `out` to the weighted mean of that cell in `grids`. The terms are added oldest
// first, so the answer is the same to the last bit on every run.
pub fn mean(grids: [Frozen<List<F64>>], weights: [Int], edit out: [F64]) {
  require grids.size > 0, weights.size == grids.size

  if grids is [only] {
    out.copy_from(only.value)
    return
  }

  total = F64(weights.sum())
  for start in 0..out.size by block_size {
    end = min(start + block_size, out.size)
    edit block = out[start..end]
    set_to_pair(
      edit block,
      grids[0][start..end],
      F64(weights[0]),
      grids[1][start..end],
      F64(weights[1]),
    )
    for at in 2..grids.size {
      add_scaled(edit block, grids[at][start..end], F64(weights[at]))
    }

    divide(edit block, total)
  }
}

simd fn set_to_pair(edit sums: [F64], a: [F64], a_weight: F64, b: [F64], b_weight: F64) {
  require a.size == sums.size, b.size == sums.size

  for at in 0..sums.size { sums[at] = a[at] * a_weight + b[at] * b_weight }
}

simd fn add_scaled(edit sums: [F64], cells: [F64], weight: F64) {
  require cells.size == sums.size

  for at in 0..sums.size { sums[at] += cells[at] * weight }
}

simd fn divide(edit sums: [F64], total: F64) {
  for edit sum in sums { sum /= total }
}
