// Divides what each of a publisher's cells delivers among its overlaps, in whole units.
//
// What an overlap is due depends on all that its cell has delivered, which may be any size. But
// each time that total grows by the cell's size, every overlap is due just its own size more. So
// it's enough to keep the total modulo the cell's size, which is called its *carry*.

import ./overlaps { Cell, Layout }
import ./totals { Overflow }

// Sets `out` to the sums of the shares that one read brings, and returns the carries after it.
pub fn divide(layout: Layout, carries: [Int], delivered: [Int], edit out: [Int]) -> List<Int>
    fails Overflow {
  require carries.size == layout.publisher.size, delivered.size == layout.publisher.size
  require out.size == layout.reader.size

  // A sum may pass the largest Int on its way to one that fits.
  var sums = List.filled(out.size, i128(0)), next = copy carries
  for at, cell in layout.publisher {
    if delivered[at] == 0 { continue }
    total = i128(carries[at]) + delivered[at]
    add_shares(cell, carries[at], total, edit sums)
    next[at] = Int(total.floor_mod(cell.size))
  }

  for cell, sum in sums { out[cell] = Int.of(sum) else fail Overflow { cell } }
  next
}

// Adds the change in what each overlap is due, as its cell's total goes from `before` to `after`.
fn add_shares(cell: Cell, before: i128, after: i128, edit sums: [i128]) {
  var left_before = before, left_after = after, size_left = cell.size
  for part in cell.parts {
    due_before = proportion(left_before, part.size, size_left)
    due_after = proportion(left_after, part.size, size_left)
    sums[part.other] += due_after - due_before
    left_before -= due_before
    left_after -= due_after
    size_left -= part.size
  }
}

inline fn proportion(amount: i128, size: Int, whole: Int) -> i128 {
  if size == whole { return amount }  // This saves a division for each cell's last overlap.

  // A carry and a read's amount add up to less than 2^64, so the product fits.
  (amount * size).floor_div(whole)
}
