// Moves a field onto a reader's grid. Each of its cells gets a weighted mean.

part proofs/gathering

import ./blend { greater, lesser }
import ./overlaps { Layout, ReaderCell, Term }

// Returns what each of the layout's sources delivers to a read.
pub fn deliver(layout: Layout, grids: [Frozen<List<F64>>], weights: [Int]) -> List<F64> {
  require grids.size > 0, weights.size == grids.size, 0 < weights.sum() <= Int.max_value()

  // Each number is made from one of the publisher's cells alone, just as it is without a map.
  claim result.size == layout.sources.cells().size
  claim every at, cell in layout.sources.cells() {
    identical(result[at], blend.blended(grids, weights, cell))
  }

  match layout.sources {
    :few(cells) => blend.mean_of_cells(grids, weights, cells)
    :all(count) => {
      var delivered = List.filled(count, 0.0)
      blend.mean(grids, weights, edit delivered)
      delivered
    }
  }
}

// Sets each cell of `out` that has an overlap, given what `deliver` returned.
pub fn gather(layout: Layout, delivered: [F64], edit out: [F64]) {
  require delivered.size == layout.sources.size(), out.size == layout.reader.size

  claim every at, cell in layout.reader {
    if cell.terms.is_empty() {
      identical(out[at], (old out)[at])
    } else {
      is_mean(cell, delivered, out[at])
    }
  }

  targets = layout.targets
  for position in 0..targets.size() {
    invariant every at, cell in layout.reader {
      is_done = layout.targets.cells()[..position].has(at)
      if cell.terms.is_empty() {
        identical(out[at], (old out)[at])
      } else {
        not is_done or is_mean(cell, delivered, out[at])
      }
    }

    target = targets.cell_at(position)
    cell = layout.reader[target]
    if not cell.terms.is_empty() { out[target] = mean(cell, delivered) }
  }
}

// The terms are added in the order that they were listed, so every run gets the same bits.
fn mean(cell: ReaderCell, delivered: [F64]) -> F64 {
  require cell.terms.size > 0

  claim is_mean(cell, delivered, result)

  scale = blend.scale_for_total(cell.size)
  first = delivered[cell.terms[0].source]
  var sum = first * (F64(cell.terms[0].size) * scale), low = first, high = first
  for at in 1..cell.terms.size {
    invariant identical(sum, weighted_sum(cell.terms, delivered, scale, at))
    invariant identical(low, least(cell.terms, delivered, at))
    invariant identical(high, greatest(cell.terms, delivered, at))

    value = delivered[cell.terms[at].source]
    sum += value * (F64(cell.terms[at].size) * scale)
    (low, high) = (lesser(low, value), greater(high, value))
  }

  (sum / (F64(cell.size) * scale)).clamp(low, high)
}

// Whether a value is the plain weighted mean of a cell's overlaps, held within their numbers.
pub spec fn is_mean(cell: ReaderCell, delivered: [F64], value: F64) -> Bool {
  (terms, scale) = (cell.terms, blend.scale_for_total(cell.size))
  plain = weighted_sum(terms, delivered, scale, terms.size) / (F64(cell.size) * scale)
  identical(
    value,
    plain.clamp(least(terms, delivered, terms.size), greatest(terms, delivered, terms.size)),
  )
}

// Rounding never takes a cell below all of its numbers, or above them. So a field that's the same
// everywhere can't arrive as some other number.
pub proof fn mean_is_in_range(cell: ReaderCell, delivered: [F64], value: F64) {
  require cell.terms.size > 0, is_mean(cell, delivered, value)

  claim any at in 0..cell.terms.size { not value < value_of(cell.terms, delivered, at) }
  claim any at in 0..cell.terms.size { not value > value_of(cell.terms, delivered, at) }

  ends_are_values(cell.terms, delivered, cell.terms.size)
}

// Adds up what the first `count` overlaps deliver, each times its scaled size.
pub spec fn weighted_sum(terms: [Term], delivered: [F64], scale: F64, count: Int) -> F64 {
  if not 1 <= count <= terms.size { return 0.0 }
  term = value_of(terms, delivered, count - 1) * (F64(terms[count - 1].size) * scale)
  if count == 1 { term } else { weighted_sum(terms, delivered, scale, count - 1) + term }
}

pub spec fn least(terms: [Term], delivered: [F64], count: Int) -> F64 {
  last = value_of(terms, delivered, count - 1)
  if count <= 1 { last } else { lesser(least(terms, delivered, count - 1), last) }
}

pub spec fn greatest(terms: [Term], delivered: [F64], count: Int) -> F64 {
  last = value_of(terms, delivered, count - 1)
  if count <= 1 { last } else { greater(greatest(terms, delivered, count - 1), last) }
}

pub spec fn value_of(terms: [Term], delivered: [F64], at: Int) -> F64 {
  if 0 <= at < terms.size and terms[at].source < delivered.size {
    delivered[terms[at].source]
  } else {
    0.0
  }
}
