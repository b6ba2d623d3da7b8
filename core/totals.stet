// Adds up grids of whole amounts, exactly.

import ./portions { Piece }

// This many cells are summed at a time, so that their totals stay in the fastest cache.
const block_size = 2048

// Vector code can't divide, so it multiplies by fractions that have this many binary places.
const fraction_bits = 31

// This cell's total doesn't fit in an Int.
pub data Overflow { cell: Int }

// Sets each cell of `out` to the sum of the portions that `pieces` take of that cell in `grids`.
pub fn add_up(grids: [Frozen<List<Int>>], pieces: [Piece], edit out: [Int]) fails Overflow {
  require pieces.size == grids.size

  for start in 0..out.size by block_size {
    end = min(start + block_size, out.size)
    if add_block(grids, pieces, start, edit out[start..end]) { continue }
    for cell in start..end {
      var total = i128(0)
      for at, grid in grids { total += pieces[at].portion(grid[cell]) }
      out[cell] = Int.of(total) else fail Overflow { cell }
    }
  }
}

// The sums wrap, so that they can be vectorized. Returns false if the amounts were large enough
// that one may have.
fn add_block(grids: [Frozen<List<Int>>], pieces: [Piece], start: Size, edit sums: [Int]) -> Bool {
  sums.fill(0)
  var bound = i128(0)
  for at, piece in pieces {
    cells = grids[at][start..start + sums.size]
    is_whole = piece.to - piece.from == piece.step
    bound += if is_whole { add_whole(edit sums, cells) } else { add_part(edit sums, cells, piece) }
  }

  bound <= Int.max_value()
}

// Returns a number that's no less than any cell's magnitude.
simd fn add_whole(edit sums: [Int], cells: [Int]) -> u64 {
  require cells.size == sums.size

  var bound = u64(0)
  for at in 0..sums.size {
    sums[at] = sums[at] +% cells[at]
    bound |= magnitude(cells[at])
  }

  bound
}

// Returns a number that's no less than any cell's magnitude.
simd fn add_part(edit sums: [Int], cells: [Int], piece: Piece) -> u64 {
  require cells.size == sums.size

  var bound = u64(0)
  for cell in cells { bound |= magnitude(cell) }

  if bound > largest_scalable(piece) {
    for at in 0..sums.size { sums[at] = sums[at] +% piece.portion(cells[at]) }
    return bound
  }

  from = fraction(piece.from, piece.step)
  to = fraction(piece.to, piece.step)
  for at in 0..sums.size {
    size = u32.wrap(magnitude(cells[at]))  // It's no more than `bound`, so it fits.
    portion = scaled(size, to) - scaled(size, from)
    sums[at] = sums[at] +% if cells[at] < 0 { -portion } else { portion }
  }

  bound
}

// A fraction is rounded up by less than its last place. For amounts up to this one, the product's
// error is then less than one part of the step in lowest terms, so it can't reach the next unit.
fn largest_scalable(piece: Piece) -> u64 {
  parts = piece.step / piece.step.gcd(piece.from.gcd(piece.to))
  u64((1 << fraction_bits) / parts)
}

fn fraction(elapsed: Int, step: Int) -> u32 {
  u32(elapsed.mul_div(1 << fraction_bits, step, :ceiling) else panic("a piece is within its step"))
}

inline fn scaled(size: u32, factor: u32) -> Int { Int((u64(size) * u64(factor)) >> fraction_bits) }

inline fn magnitude(amount: Int) -> u64 {
  u64.wrap(if amount < 0 { 0 -% amount } else { amount })
}
