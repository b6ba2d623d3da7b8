// Why the weights are in the right proportions.

part of blend

proof fn time_held_is_overlap(grid: Count, step: Period, from: Int, to: Int) {
  decreases max(0, to - from)

  spec start = if grid == 0 { from } else { max(from, (grid - 1) * step) }
  claim time_held(grid, step, from, to) == max(0, min(to, grid * step) - start)

  if to <= from { return }
  time_held_is_overlap(grid, step, from, to - 1)
  if to > 0 {
    quotient_bound(to - 1, step, grid)
    quotient_bound(to - 1, step, grid - 1)
  }
}

proof fn keeps_proportions(lengths: [Int], shares: [Int], divisor: Int) {
  require divisor > 0, shares.size == lengths.size
  require every at, length in lengths {
    length > 0 and length % divisor == 0 and shares[at] == length / divisor
  }

  claim shares.sum() * divisor == lengths.sum()
  claim every at, share in shares { share > 0 and share * divisor == lengths[at] }
  claim every at, share in shares { share * lengths.sum() == lengths[at] * shares.sum() }
}

proof fn mean_time_is_kept(lengths: [Int], shares: [Int], first: Int, step: Int, instant: Int) {
  require 1 <= lengths.size <= 2, shares.size == lengths.size, lengths.sum() == step
  require first * step + lengths[1..].sum() == instant
  require every at, share in shares { share * step == lengths[at] * shares.sum() }

  claim (first * shares.sum() + shares[1..].sum()) * step == instant * shares.sum()

  prove shares[1..].sum() * step == lengths[1..].sum() * shares.sum()

  multiply_both_sides(first * step + lengths[1..].sum(), instant, shares.sum())
}
