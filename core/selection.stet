// Says which of a grid's cells a field's read visits, so that it needn't pay for the many that a
// map may leave out.

// A row of cells, in which each has a *position*. It's either the whole grid, with this many cells,
// or just the few that have an overlap.
pub type Selection = all(Size) | few(List<Size>)

pub spec fn Selection.cells(self) -> [Int] {
  match self {
    :all(count) => range_list(0, count)
    :few(cells) => cells.map(cell => Int(cell))
  }
}

// Whether this is all of a grid, or just the cells that have an overlap. `counts` has the number of
// overlaps in each of that grid's cells.
pub spec fn Selection.is_for(self, counts: [Int]) -> Bool {
  match self {
    :all(count) => count == counts.size
    :few(cells) => every cell in cells { cell < counts.size and counts[cell] > 0 }
      and every cell, count in counts { count <= 0 or cells.has(cell) }
  }
}

// Once a third of a grid's cells have an overlap, it's as quick to go straight through them all.
pub fn Selection.of(counts: [Int]) -> Selection {
  claim result.is_for(counts)
  claim every cell, count in counts { count <= 0 or result.cells().has(cell) }

  var cells = List<Size>()
  for cell, count in counts {
    if count <= 0 { continue }
    cells.push(cell)
    if cells.size * 3 >= counts.size { return :all(counts.size) }
  }

  :few(cells)
}

pub fn Selection.size(self) -> Size {
  claim result == @cells().size

  match self {
    :all(count) => count
    :few(cells) => cells.size
  }
}

pub inline fn Selection.cell_at(self, position: Size) -> Size {
  claim if position < @cells().size { result == @cells()[position] }

  match self {
    :all(_) => position
    :few(cells) => cells[position]
  }
}

// The way back from each of a selection's cells to its position. A whole grid needs no table.
pub type Positions { table: List<Size>? }

pub fn Selection.positions(self) -> Positions {
  claim every cell in @cells() { @cells().get(result.of(cell)) == cell }

  :few(cells) = self else return Positions { table: none }
  var table = List.filled((cells.max() else 0) + 1, Size(0))
  for position, cell in cells { table[cell] = position }
  Positions { table }
}

pub fn Positions.of(self, cell: Size) -> Size {
  if @table is some(table) { table[cell] } else { cell }
}
