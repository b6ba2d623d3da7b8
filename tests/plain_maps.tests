// A slow and obvious map for amounts, which shares no code with the real one. It keeps each cell's
// whole total, however large, and goes through the list as it was given.

import big { Integer }
import coupler { Overlap }

// `totals` has all that each of the publisher's cells has delivered so far.
pub data PlainMap { overlaps: List<Overlap>, reader_cells: Size, totals: List<Integer> }

pub fn PlainMap.new(publisher_cells: Size, reader_cells: Size, overlaps: [Overlap]) -> PlainMap {
  PlainMap { overlaps, reader_cells, totals: List.filled(publisher_cells, Integer.from_int(0)) }
}

// Returns what each of the reader's cells gets, or none for one whose sum doesn't fit. Such a read
// doesn't count.
pub fn PlainMap.read(edit self, delivered: [Int]) -> List<Int?> {
  totals = List.filled_by(@totals.size, cell => @totals[cell].add_int(delivered[cell]))
  (before, after) = (@dues(@totals), @dues(totals))
  var sums = List.filled(@reader_cells, Integer.from_int(0))
  for at, overlap in @overlaps {
    sums[overlap.reader_cell] = sums[overlap.reader_cell].add(after[at].sub(before[at]))
  }

  cells = sums.map(sum => sum.to_int())
  if cells.all(cell => cell is not none) { @totals = totals }
  cells
}

// Each overlap is due its proportion of what's left, among its cell's overlaps that are left.
fn PlainMap.dues(self, totals: [Integer]) -> List<Integer> {
  var left = copy totals, dues = List<Integer>()
  for at, overlap in @overlaps {
    cell = overlap.publisher_cell
    size_left =
      @overlaps[at..].filter(other => other.publisher_cell == cell).sum(other => other.size)
    due = left[cell].mul_int(overlap.size).div_rounded(Integer.from_int(size_left), :floor)
      else panic("every size is positive")
    left[cell] = left[cell].sub(due)
    dues.push(due)
  }

  dues
}
