// Moves a field onto a reader's grid. Each of its cells gets a weighted mean.

part proofs/gathering

import ./blend { greater, lesser }
import ./overlaps { Cell, Layout, Part }

// Returns what each of the layout's sources delivers to a read, or if it lists none, each of the
// publisher's cells.
pub fn deliver(layout: Layout, grids: [Frozen<List<F64>>], weights: [Int]) -> List<F64> {
  require grids.size > 0, weights.size == grids.size, 0 < weights.sum() <= Int.max_value()

  // Each number is made from one of the publisher's cells alone, just as it is without a map.
  claim result.size == (layout.sources?.size else layout.publisher.size)
  claim every at, value in result {
    cell = if layout.sources is some(cells) { cells[at] } else { at }
    identical(value, blend.blended(grids, weights, cell))
  }

  if layout.sources is some(cells) { return blend.mean_of_cells(grids, weights, cells) }
  var delivered = List.filled(layout.publisher.size, 0.0)
  blend.mean(grids, weights, edit delivered)
  delivered
}

// Sets each cell of `out` that has an overlap, given what `deliver` returned.
pub fn gather(layout: Layout, delivered: [F64], edit out: [F64]) {
  require delivered.size == (layout.sources?.size else layout.publisher.size),
    out.size == layout.reader.size

  claim every at, cell in layout.reader {
    if cell.parts.is_empty() {
      identical(out[at], (old out)[at])
    } else {
      is_mean(cell, delivered, out[at])
    }
  }

  for visit in 0..(layout.targets?.size else out.size) {
    invariant every at, cell in layout.reader {
      is_done = if layout.targets is some(targets) { targets[..visit].has(at) } else { at < visit }
      if cell.parts.is_empty() {
        identical(out[at], (old out)[at])
      } else {
        not is_done or is_mean(cell, delivered, out[at])
      }
    }

    at = if layout.targets is some(targets) { targets[visit] } else { visit }
    cell = layout.reader[at]
    if not cell.parts.is_empty() { out[at] = mean(cell, delivered) }
  }
}

// The terms are added in the order that they were listed, so every run gets the same bits.
fn mean(cell: Cell, delivered: [F64]) -> F64 {
  require cell.parts.size > 0

  claim is_mean(cell, delivered, result)

  scale = blend.scale_for_total(cell.size)
  first = delivered[cell.parts[0].other]
  var sum = first * (F64(cell.parts[0].size) * scale), low = first, high = first
  for at in 1..cell.parts.size {
    invariant identical(sum, weighted_sum(cell.parts, delivered, scale, at))
    invariant identical(low, least(cell.parts, delivered, at))
    invariant identical(high, greatest(cell.parts, delivered, at))

    value = delivered[cell.parts[at].other]
    sum += value * (F64(cell.parts[at].size) * scale)
    (low, high) = (lesser(low, value), greater(high, value))
  }

  (sum / (F64(cell.size) * scale)).clamp(low, high)
}

// Whether a value is the plain weighted mean of a cell's overlaps, held within their numbers.
pub spec fn is_mean(cell: Cell, delivered: [F64], value: F64) -> Bool {
  (parts, scale) = (cell.parts, blend.scale_for_total(cell.size))
  plain = weighted_sum(parts, delivered, scale, parts.size) / (F64(cell.size) * scale)
  identical(
    value,
    plain.clamp(least(parts, delivered, parts.size), greatest(parts, delivered, parts.size)),
  )
}

// Rounding never takes a cell below all of its numbers, or above them. So a field that's the same
// everywhere can't arrive as some other number.
pub proof fn mean_is_in_range(cell: Cell, delivered: [F64], value: F64) {
  require cell.parts.size > 0, is_mean(cell, delivered, value)

  claim any at in 0..cell.parts.size { not value < value_of(cell.parts, delivered, at) }
  claim any at in 0..cell.parts.size { not value > value_of(cell.parts, delivered, at) }

  ends_are_values(cell.parts, delivered, cell.parts.size)
}

// Adds up what the first `count` overlaps deliver, each times its scaled size.
pub spec fn weighted_sum(parts: [Part], delivered: [F64], scale: F64, count: Int) -> F64 {
  if not 1 <= count <= parts.size { return 0.0 }
  term = value_of(parts, delivered, count - 1) * (F64(parts[count - 1].size) * scale)
  if count == 1 { term } else { weighted_sum(parts, delivered, scale, count - 1) + term }
}

pub spec fn least(parts: [Part], delivered: [F64], count: Int) -> F64 {
  last = value_of(parts, delivered, count - 1)
  if count <= 1 { last } else { lesser(least(parts, delivered, count - 1), last) }
}

pub spec fn greatest(parts: [Part], delivered: [F64], count: Int) -> F64 {
  last = value_of(parts, delivered, count - 1)
  if count <= 1 { last } else { greater(greatest(parts, delivered, count - 1), last) }
}

pub spec fn value_of(parts: [Part], delivered: [F64], at: Int) -> F64 {
  if 0 <= at < parts.size and parts[at].other < delivered.size {
    delivered[parts[at].other]
  } else {
    0.0
  }
}
