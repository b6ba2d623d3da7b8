// Holds back what's over an input's limit, cell by cell, until a later read has room for it.

import ./totals { Overflow }

// The most that a step's read gives any one cell.
pub type Limit = Int where it >= 1

// What's waiting in each of a reader's cells. Where nothing at all is waiting, there's none.
pub type Waiting = Frozen<List<Int>>

// Adds what's waiting to a read's cells, and returns what's then over the limit, which they lose.
// With no limit, they get it all.
pub fn apply(limit: Limit?, waiting: Waiting?, edit cells: [Int]) -> Waiting? fails Overflow {
  require if waiting is some(earlier) { earlier.size == cells.size }

  // Each cell gets its sum or the limit, whichever is less.
  claim if succeeds {
    every cell, amount in cells {
      sum = (old cells)[cell] + waiting_in(waiting, cell)
      amount == if limit is some(most) { min(sum, most) } else { sum }
    }
  }

  // No rain is lost or made, or moves to another cell, and no cell gets any in advance.
  claim if succeeds {
    every cell, amount in cells {
      amount + waiting_in(result, cell) == (old cells)[cell] + waiting_in(waiting, cell)
        and waiting_in(result, cell) >= 0
    }
  }

  // No cell is flooded, and none is kept waiting while it has room.
  claim if succeeds and limit is some(most) {
    every cell, amount in cells {
      amount <= most and (amount == most or waiting_in(result, cell) == 0)
    }
  }

  // A grid is only kept while some rain is waiting.
  claim if succeeds and result is some(left) {
    limit is not none and left.size == cells.size and any amount in left { amount > 0 }
  }

  // A sum is only refused if it really doesn't fit.
  claim if fails Overflow { cell } {
    0 <= cell < cells.size
      and not Int.min_value() <= (old cells)[cell] + waiting_in(waiting, cell) <= Int.max_value()
  }

  if waiting is some(earlier) { add_waiting(earlier, edit cells) }
  hold_back(try limit, edit cells)
}

pub spec fn waiting_in(waiting: Waiting?, cell: Int) -> Int { waiting?.get(cell) else 0 }

fn add_waiting(waiting: [Int], edit cells: [Int]) fails Overflow {
  for cell, amount in waiting {
    cells[cell] = cells[cell].checked_add(amount) else fail Overflow { cell }
  }
}

fn hold_back(limit: Limit, edit cells: [Int]) -> Waiting? {
  if cells.all(amount => amount <= limit) { return none }

  waiting = cells.map(amount => amount - min(amount, limit))
  for edit amount in cells { amount = min(amount, limit) }
  Frozen.of(waiting)
}
