// Why the weights are in the right proportions.

part of blend

proof fn time_held_is_overlap(grid: Count, step: Period, from: Int, to: Int) {
  decreases max(0, to - from)

  spec start = if grid == 0 { from } else { max(from, (grid - 1) * step) }
  claim time_held(grid, step, from, to) == max(0, min(to, grid * step) - start)

  if to <= from { return }
  time_held_is_overlap(grid, step, from, to - 1)
}

proof fn keeps_proportions(lengths: [Int], shares: [Int], divisor: Int) {
  require divisor > 0, shares.size == lengths.size
  require every at, length in lengths {
    length > 0 and length % divisor == 0 and shares[at] == length / divisor
  }

  claim shares.sum() * divisor == lengths.sum()
  claim every at, share in shares { share > 0 and share * divisor == lengths[at] }
  claim every at, share in shares { share * lengths.sum() == lengths[at] * shares.sum() }
}
