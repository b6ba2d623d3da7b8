// Moves a field onto a reader's grid. Each of its cells gets a weighted mean.

import ./blend { greater, lesser }
import ./overlaps { Cell, Layout }

// Sets each cell of `out` that has an overlap, given what the publisher's cells deliver.
pub fn gather(layout: Layout, delivered: [F64], edit out: [F64]) {
  require delivered.size == layout.publisher.size, out.size == layout.reader.size

  for at, cell in layout.reader {
    if not cell.parts.is_empty() { out[at] = mean(cell, delivered) }
  }
}

// The terms are added in the order that they were listed, so every run gets the same bits.
fn mean(cell: Cell, delivered: [F64]) -> F64 {
  require cell.parts.size > 0

  scale = blend.scale_for_total(cell.size)
  first = delivered[cell.parts[0].other]
  var sum = first * (F64(cell.parts[0].size) * scale), low = first, high = first
  for at in 1..cell.parts.size {
    value = delivered[cell.parts[at].other]
    sum += value * (F64(cell.parts[at].size) * scale)
    (low, high) = (lesser(low, value), greater(high, value))
  }

  (sum / (F64(cell.size) * scale)).clamp(low, high)
}
