// Adds up grids of whole amounts, exactly.

part proofs/totals

import ./portions { Piece, read_total }
import ./timing { Count, Period, Timing }

// This many cells are summed at a time, so that their totals stay in the fastest cache.
const block_size = 2048

// Vector code can't divide, so it multiplies by fractions that have this many binary places.
const fraction_bits = 31

// This cell's total doesn't fit in an Int.
pub data Overflow { cell: Int }

// Sets `out` to what a read gets, given the grids of its span.
pub fn accumulate(timing: Timing, turn: Count, grids: [Frozen<List<Int>>], edit out: [Int])
    fails Overflow {
  require turn < timing.read_count()

  // `portions.nothing_is_lost` shows that these totals add up to all that was published.
  spec first = timing.span(turn).first
  claim if succeeds {
    every cell, total in out {
      total == read_total(timing, turn, first, column(grids, cell))
    }
  }

  claim if fails Overflow { cell } {
    not Int.min_value() <= read_total(timing, turn, first, column(grids, cell)) <= Int.max_value()
  }

  pieces = portions.pieces(timing, turn)
  prove if pieces.size == grids.size {
    every cell in 0..out.size {
      exact_total(grids, pieces, cell, grids.size)
        == read_total(timing, turn, first, column(grids, cell))
    }
  }

  add_up(grids, pieces, edit out)
}

// One cell's amount in each grid.
pub spec fn column(grids: [Frozen<List<Int>>], cell: Int) -> [Int] {
  grids.map(grid => grid.get(cell) else 0)
}

// The exact sum of the portions that the first `count` pieces take of one cell of their grids.
spec fn exact_total(grids: [Frozen<List<Int>>], pieces: [Piece], cell: Int, count: Int) -> Int {
  range_list(0, count).sum(at => term(grids, pieces, cell, at))
}

spec fn term(grids: [Frozen<List<Int>>], pieces: [Piece], cell: Int, at: Int) -> Int {
  if 0 <= at < min(grids.size, pieces.size) and 0 <= cell < grids[at].size {
    pieces[at].exact_portion(grids[at][cell])
  } else {
    0
  }
}

// Sets each cell of `out` to the sum of the portions that `pieces` take of that cell in `grids`.
fn add_up(grids: [Frozen<List<Int>>], pieces: [Piece], edit out: [Int]) fails Overflow {
  require pieces.size == grids.size

  claim if succeeds {
    every cell, total in out { total == exact_total(grids, pieces, cell, grids.size) }
  }

  // A total is only refused if it really doesn't fit.
  claim if fails Overflow { cell } {
    0 <= cell < out.size
      and not Int.min_value() <= exact_total(grids, pieces, cell, grids.size) <= Int.max_value()
  }

  for start in 0..out.size by block_size {
    invariant every cell in 0..min(start, out.size) {
      out[cell] == exact_total(grids, pieces, cell, grids.size)
    }

    end = min(start + block_size, out.size)
    if add_block(grids, pieces, start, edit out[start..end]) { continue }
    for cell in start..end {
      invariant every done in 0..cell { out[done] == exact_total(grids, pieces, done, grids.size) }

      var total = i128(0)
      for at, grid in grids {
        invariant total == exact_total(grids, pieces, cell, at)

        total += pieces[at].portion(grid[cell])
      }

      out[cell] = Int.of(total) else fail Overflow { cell }
    }
  }
}

// The sums wrap, so that they can be vectorized. Returns false if the amounts were large enough
// that one may have.
fn add_block(grids: [Frozen<List<Int>>], pieces: [Piece], start: Size, edit sums: [Int]) -> Bool {
  claim if result {
    every cell, sum in sums { sum == exact_total(grids, pieces, start + cell, pieces.size) }
  }

  sums.fill(0)
  var bound = i128(0)
  for at, piece in pieces {
    invariant if bound <= Int.max_value() {
      every cell, sum in sums {
        -bound <= sum <= bound and sum == exact_total(grids, pieces, start + cell, at)
      }
    }

    cells = grids[at][start..start + sums.size]
    is_whole = piece.to - piece.from == piece.step
    bound += if is_whole { add_whole(edit sums, cells) } else { add_part(edit sums, cells, piece) }
  }

  bound <= Int.max_value()
}

// Returns a number that's no less than any cell's magnitude.
simd fn add_whole(edit sums: [Int], cells: [Int]) -> u64 {
  require cells.size == sums.size

  claim every at, cell in cells {
    sums[at] == (old sums)[at] +% cell and -result <= cell <= result
  }

  var bound = u64(0)
  for at in 0..sums.size {
    sums[at] = sums[at] +% cells[at]
    bound |= magnitude(cells[at])
  }

  bound
}

// Returns a number that's no less than any cell's magnitude.
simd fn add_part(edit sums: [Int], cells: [Int], piece: Piece) -> u64 {
  require cells.size == sums.size

  claim every at, cell in cells {
    sums[at] == (old sums)[at] +% piece.portion(cell) and -result <= cell <= result
  }

  var bound = u64(0)
  for at, cell in cells {
    invariant every done in 0..at { -bound <= cells[done] <= bound }

    bound |= magnitude(cell)
  }

  if bound > largest_scalable(piece) {
    for at in 0..sums.size { sums[at] = sums[at] +% piece.portion(cells[at]) }
    return bound
  }

  from = fraction(piece.from, piece.step)
  to = fraction(piece.to, piece.step)
  for at in 0..sums.size {
    sums[at] = sums[at] +% scaled_portion(cells[at], piece, from, to)
  }

  bound
}

// `from` and `to` are the ends of the piece, as fractions of its step.
inline fn scaled_portion(amount: Int, piece: Piece, from: u32, to: u32) -> Int {
  proved require is_fraction(from, piece.from, piece.step), is_fraction(to, piece.to, piece.step)
  proved require is_scalable(max(amount, -amount), piece)

  claim result == piece.exact_portion(amount)

  size = u32.wrap(magnitude(amount))
  portion = scaled(size, to) - scaled(size, from)
  prove portion == piece.exact_portion(size)
  proof sign_carries_over(piece, size)
  if amount < 0 { -portion } else { portion }
}

// A fraction is rounded up by less than its last place. For amounts up to this one, the product's
// error is then less than one part of the step in lowest terms, so it can't reach the next unit.
fn largest_scalable(piece: Piece) -> u64 {
  claim every size in 0..=Int(result) { is_scalable(size, piece) }

  unit = piece.step.gcd(piece.from.gcd(piece.to))
  largest = (1 << fraction_bits) / (piece.step / unit)
  prove every size in 0..=largest { is_scalable(size, piece) } by {
    small_sizes_scale_exactly(size, piece.from, piece.step, unit)
    small_sizes_scale_exactly(size, piece.to, piece.step, unit)
  }

  u64(largest)
}

fn fraction(elapsed: Int, step: Period) -> u32 {
  claim is_fraction(result, elapsed, step)

  u32(elapsed.mul_div(1 << fraction_bits, step, :ceiling) else panic("a piece is within its step"))
}

inline fn scaled(size: u32, factor: u32) -> Int { Int((u64(size) * u64(factor)) >> fraction_bits) }

inline fn magnitude(amount: Int) -> u64 {
  claim result == max(amount, -amount)

  u64.wrap(if amount < 0 { 0 -% amount } else { amount })
}
