// Holds back what's over an input's limit, cell by cell, until a later read has room for it.

import ./totals { Overflow }

// The most that a step's read gives any one cell.
pub type Limit = Int where it >= 1

// What's waiting in each of a reader's cells. Where nothing at all is waiting, there's none.
pub type Waiting = Frozen<List<Int>>

// Adds what's waiting to a read's cells, and returns what's then over the limit, which they lose.
// With no limit, they get it all.
pub fn apply(limit: Limit?, waiting: Waiting?, edit cells: [Int]) -> Waiting? fails Overflow {
  if waiting is some(earlier) { add_waiting(earlier, edit cells) }
  hold_back(try limit, edit cells)
}

fn add_waiting(waiting: [Int], edit cells: [Int]) fails Overflow {
  require waiting.size == cells.size

  for cell, amount in waiting {
    cells[cell] = cells[cell].checked_add(amount) else fail Overflow { cell }
  }
}

fn hold_back(limit: Limit, edit cells: [Int]) -> Waiting? {
  if cells.all(amount => amount <= limit) { return none }

  waiting = cells.map(amount => amount - min(amount, limit))
  for edit amount in cells { amount = min(amount, limit) }
  Frozen.of(waiting)
}
