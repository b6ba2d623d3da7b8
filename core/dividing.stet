// Divides what each of a publisher's cells delivers among its overlaps, in whole units.
//
// What an overlap is due depends on all that its cell has delivered, which may be any size. But
// each time that total grows by the cell's size, every overlap is due just its own size more. So
// it's enough to keep the total modulo the cell's size, which is called its *carry*.

part proofs/dividing

import ./overlaps { PublisherCell, Layout, Part }
import ./totals { Overflow }

// Sets `out` to the sums of the shares that one read brings, and returns the carries after it.
pub fn divide(layout: Layout, carries: [Int], delivered: [Int], edit out: [Int]) -> List<Int>
    fails Overflow {
  require carries.size == layout.publisher.size, delivered.size == layout.publisher.size
  require out.size == layout.reader.size

  // No rain is lost or made.
  claim if succeeds { out.sum() == delivered.sum() }

  claim if succeeds {
    every cell, sum in out {
      sum == received(layout.publisher, carries, delivered, cell, delivered.size)
    }
  }

  claim if succeeds {
    result.size == carries.size and every at, carry in result {
      carry == next_carry(layout.publisher[at].parts, carries[at], delivered[at])
    }
  }

  // A sum is only refused if it really doesn't fit.
  claim if fails Overflow { cell } {
    0 <= cell < out.size
      and not Int.min_value()
        <= received(layout.publisher, carries, delivered, cell, delivered.size)
        <= Int.max_value()
  }

  // A sum may pass the largest Int on its way to one that fits.
  var sums = List.filled(out.size, i128(0)), next = copy carries
  for at, cell in layout.publisher {
    invariant sums.size == out.size and sums.sum() == delivered[..at].sum()
    invariant every other, sum in sums {
      sum == received(layout.publisher, carries, delivered, other, at)
    }

    // The cells that are done have their new carries, and the rest still have their old ones.
    invariant next.size == carries.size and every other, carry in next {
      carry
        == if other < at {
          next_carry(layout.publisher[other].parts, carries[other], delivered[other])
        } else {
          carries[other]
        }
    }

    if delivered[at] == 0 { continue }
    total = i128(carries[at]) + delivered[at]
    next[at] = Int(total.floor_mod(cell.size))
    add_shares(cell, carries[at], total, edit sums)
  }

  for cell, sum in sums { out[cell] = Int.of(sum) else fail Overflow { cell } }
  next
}

// Adds the change in what each overlap is due, as its cell's total goes from `before` to `after`.
fn add_shares(cell: PublisherCell, before: i128, after: i128, edit sums: [i128]) {
  claim if cell.parts.size > 0 { sums.sum() == (old sums).sum() + after - before }
  claim every other, sum in sums {
    sum == (old sums)[other] + given(cell.parts, before, after - before, other, cell.parts.size)
  }

  var left_before = before, left_after = after, size_left = cell.size
  for at, part in cell.parts {
    invariant size_left == size_from(cell.parts, at)
    invariant left_before == left(cell.parts, before, at)
      and left_after == left(cell.parts, after, at)
    invariant sums.sum() == (old sums).sum() + (after - left_after) - (before - left_before)
    invariant every other, sum in sums {
      sum == (old sums)[other] + given(cell.parts, before, after - before, other, at)
    }

    due_before = proportion(left_before, part.size, size_left)
    due_after = proportion(left_after, part.size, size_left)
    sums[part.reader_cell] += due_after - due_before
    left_before -= due_before
    left_after -= due_after
    size_left -= part.size
  }

  proof nothing_is_left(cell.parts, before)
  proof nothing_is_left(cell.parts, after)
}

inline fn proportion(amount: i128, size: Int, whole: Int) -> i128 {
  claim if whole > 0 { result == rounded_down(amount, size, whole) }

  if size == whole { return amount }  // This saves a division for each cell's last overlap.

  // A carry and a read's amount add up to less than 2^64, so the product fits.
  (amount * size).floor_div(whole)
}

// What an overlap is due of its cell's total. That's its proportion of what's left, among the
// overlaps that are left, rounded down.
pub spec fn due(parts: [Part], total: Int, at: Int) -> Int {
  if not 0 <= at < parts.size { return 0 }
  rounded_down(left(parts, total, at), parts[at].size, size_from(parts, at))
}

// What's left of a total once the first `count` overlaps have had their due.
pub spec fn left(parts: [Part], total: Int, count: Int) -> Int {
  if not 1 <= count <= parts.size { return total }
  before = left(parts, total, count - 1)
  before - rounded_down(before, parts[count - 1].size, size_from(parts, count - 1))
}

pub spec fn rounded_down(amount: Int, size: Int, whole: Int) -> Int {
  if whole > 0 { (amount * size).floor_div(whole) } else { 0 }
}

// The sum of the sizes of the overlaps from `at` on.
pub spec fn size_from(parts: [Part], at: Int) -> Int {
  claim result >= 0
  claim if 0 <= at < parts.size { result == parts[at].size + size_from(parts, at + 1) }

  if 0 <= at < parts.size { parts[at..].sum(part => part.size) } else { 0 }
}

// An overlap's share of a read is the change in what it's due.
pub spec fn share(parts: [Part], total: Int, amount: Int, at: Int) -> Int {
  due(parts, total + amount, at) - due(parts, total, at)
}

// The shares that a reader's cell gets through the first `count` overlaps of one publisher's cell.
pub spec fn given(parts: [Part], total: Int, amount: Int, cell: Int, count: Int) -> Int {
  claim if amount == 0 { result == 0 }

  if not 1 <= count <= parts.size { return 0 }
  last = if parts[count - 1].reader_cell == cell {
    share(parts, total, amount, count - 1)
  } else {
    0
  }

  given(parts, total, amount, cell, count - 1) + last
}

// The shares that a reader's cell gets from the first `count` of the publisher's cells.
pub spec fn received(
  cells: [PublisherCell],
  totals: [Int],
  amounts: [Int],
  cell: Int,
  count: Int,
) -> Int {
  if not 1 <= count <= min(cells.size, min(totals.size, amounts.size)) { return 0 }
  parts = cells[count - 1].parts
  received(cells, totals, amounts, cell, count - 1)
    + given(parts, totals[count - 1], amounts[count - 1], cell, parts.size)
}

pub spec fn next_carry(parts: [Part], carry: Int, amount: Int) -> Int {
  if amount == 0 or parts.size == 0 {
    carry
  } else {
    (carry + amount).floor_mod(size_from(parts, 0))
  }
}

// A cell's carry once it has delivered the first `reads` of its amounts.
pub spec fn carry_after(parts: [Part], amounts: [Int], reads: Int) -> Int {
  if not 1 <= reads <= amounts.size { return 0 }
  next_carry(parts, carry_after(parts, amounts, reads - 1), amounts[reads - 1])
}

// The sum of an overlap's shares of those reads, each worked out from the carry before it.
pub spec fn shares_so_far(parts: [Part], amounts: [Int], reads: Int, at: Int) -> Int {
  if not 1 <= reads <= amounts.size { return 0 }
  shares_so_far(parts, amounts, reads - 1, at)
    + share(parts, carry_after(parts, amounts, reads - 1), amounts[reads - 1], at)
}

// However long the run is, an overlap's shares so far are just what it's due of the whole total.
pub proof fn carries_are_enough(parts: [Part], amounts: [Int], reads: Int, at: Int) {
  require 0 <= at < parts.size, 0 <= reads <= amounts.size

  claim carry_after(parts, amounts, reads) == amounts[..reads].sum().floor_mod(size_from(parts, 0))
  claim shares_so_far(parts, amounts, reads, at) == due(parts, amounts[..reads].sum(), at)

  if reads == 0 {
    nothing_of_nothing(parts, at)
  } else {
    carries_are_enough(parts, amounts, reads - 1, at)
    carry_gives_same_share(parts, amounts[..reads - 1].sum(), amounts[reads - 1], at)
  }
}

// Those shares are fewer units from the overlap's exact proportion than its cell has overlaps.
pub proof fn rain_never_drifts(parts: [Part], amounts: [Int], at: Int) {
  require 0 <= at < parts.size

  spec whole = parts.sum(part => part.size)
  spec drift =
    shares_so_far(parts, amounts, amounts.size, at) * whole - amounts.sum() * parts[at].size
  claim -parts.size * whole < drift < parts.size * whole

  carries_are_enough(parts, amounts, amounts.size, at)
  due_is_near(parts, amounts.sum(), at)
}

// No share has the opposite sign to what its cell delivered, or is more than all of it.
pub proof fn share_has_its_sign(parts: [Part], total: Int, amount: Int, at: Int) {
  require 0 <= at < parts.size

  claim min(0, amount) <= share(parts, total, amount, at) <= max(0, amount)

  (low, high) = (min(total, total + amount), max(total, total + amount))
  left_keeps_order(parts, low, high, at)
  rounding_keeps_order(
    left(parts, low, at),
    left(parts, high, at),
    parts[at].size,
    size_from(parts, at),
  )
}
