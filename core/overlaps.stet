// Checks a map's overlaps, and sorts them by the cells of both grids.

// The part of a publisher's cell that lies in a reader's cell. Its size may be in any unit.
pub data Overlap { publisher_cell: Int, reader_cell: Int, size: Int }

pub fn Overlap.new(publisher_cell: Int, reader_cell: Int, size: Int) -> Overlap {
  Overlap { publisher_cell, reader_cell, size }
}

// Each case holds the position of the first overlap that's at fault.
pub type MapError = no_such_cell(Int) | size_below_one(Int) | cell_too_large(Int)

MapError is Shown {
  fn text(self) -> Text {
    match self {
      :no_such_cell(at) => "the overlap at position {at} names a cell that doesn't exist"
      :size_below_one(at) => "the overlap at position {at} has a size below 1"
      :cell_too_large(at) => "the overlap at position {at} takes a cell's size past the largest Int"
    }
  }
}

// One of a map's two grids.
pub type Side = publisher | reader

pub type Extent = Int where it >= 1

// An overlap as one of its cells sees it. `other` is the cell that's in the other grid.
pub data Part { other: Size, size: Extent }

// One cell's overlaps, in the order that they were listed, and the sum of their sizes.
pub type Cell { pub readonly parts: List<Part>, pub readonly size: Int }

// Amounts are divided by the publisher's cells, and fields are gathered by the reader's.
pub type Layout { pub readonly publisher: List<Cell>, pub readonly reader: List<Cell> }

pub fn Layout.new(publisher_cells: Size, reader_cells: Size, overlaps: [Overlap]) -> Layout
    fails MapError {
  check(publisher_cells, reader_cells, overlaps)
  Layout {
    publisher: cells_of(:publisher, publisher_cells, overlaps),
    reader: cells_of(:reader, reader_cells, overlaps),
  }
}

fn check(publisher_cells: Size, reader_cells: Size, overlaps: [Overlap]) fails MapError {
  var publisher_sizes = List.filled(publisher_cells, 0), reader_sizes = List.filled(reader_cells, 0)
  for at, overlap in overlaps {
    Overlap { publisher_cell: from, reader_cell: to, size } = overlap
    if not (0 <= from < publisher_cells and 0 <= to < reader_cells) { fail :no_such_cell(at) }
    if size < 1 { fail :size_below_one(at) }
    publisher_sizes[from] = publisher_sizes[from].checked_add(size) else fail :cell_too_large(at)
    reader_sizes[to] = reader_sizes[to].checked_add(size) else fail :cell_too_large(at)
  }
}

fn cells_of(side: Side, count: Size, overlaps: [Overlap]) -> List<Cell> {
  // Making just enough room, a cell at a time, keeps the parts close together and in the order that
  // a read visits them.
  var part_counts = List.filled(count, 0)
  for overlap in overlaps { part_counts[overlap.cell_on(side)] += 1 }
  var cells = part_counts.map(Cell.with_room)

  for overlap in overlaps { cells[overlap.cell_on(side)].add(overlap.seen_from(side)) }

  cells
}

fn Overlap.cell_on(self, side: Side) -> Int {
  if side == :publisher { @publisher_cell } else { @reader_cell }
}

fn Overlap.seen_from(self, side: Side) -> Part {
  Part { other: if side == :publisher { @reader_cell } else { @publisher_cell }, size: @size }
}

fn Cell.with_room(part_count: Int) -> Cell {
  var parts = List<Part>()
  parts.reserve_exact(part_count)
  Cell { parts, size: 0 }
}

fn Cell.add(edit self, part: Part) {
  @parts.push(part)
  @size += part.size
}
