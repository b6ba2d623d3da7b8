// Checks a map's overlaps, and sorts them by the cells of both grids.

// The part of a publisher's cell that lies in a reader's cell. Its size may be in any unit.
pub data Overlap { publisher_cell: Int, reader_cell: Int, size: Int }

pub fn Overlap.new(publisher_cell: Int, reader_cell: Int, size: Int) -> Overlap {
  Overlap { publisher_cell, reader_cell, size }
}

// Each case holds the position of the first overlap that's at fault.
pub type MapError = no_such_cell(Int) | size_below_one(Int) | cell_too_large(Int)

MapError is Shown {
  fn text(self) -> Text {
    match self {
      :no_such_cell(at) => "the overlap at position {at} names a cell that doesn't exist"
      :size_below_one(at) => "the overlap at position {at} has a size below 1"
      :cell_too_large(at) => "the overlap at position {at} takes a cell's size past the largest Int"
    }
  }
}

// One of a map's two grids.
pub type Side = publisher | reader

pub type Extent = Int where it >= 1

// An overlap as one of its cells sees it. `other` is the cell that's in the other grid.
pub data Part { other: Size, size: Extent }

// One cell's overlaps, in the order that they were listed, and the sum of their sizes.
pub type Cell { pub readonly parts: List<Part>, pub readonly size: Int }
  claim @size == @parts.sum(part => part.size)

// Amounts are divided by the publisher's cells, and fields are gathered by the reader's.
//
// Where few of a grid's cells have an overlap, they're listed, so that a field's read needn't visit
// the others. `sources` lists the publisher's, and `targets` the reader's. If there are `sources`,
// the reader's parts know each of the publisher's cells by its position in that list.
pub type Layout {
  pub readonly publisher: List<Cell>,
  pub readonly reader: List<Cell>,
  pub readonly sources: List<Size>?,
  pub readonly targets: List<Size>?,
}
  claim if @sources is some(sources) { are_named(@publisher, sources) }
  claim if @targets is some(targets) { are_named(@reader, targets) }

// Whether these are the positions of just the cells that have an overlap.
pub spec fn are_named(cells: [Cell], positions: [Size]) -> Bool {
  every at in positions { at < cells.size and cells[at].parts.size > 0 }
    and every at, cell in cells { cell.parts.size == 0 or positions.has(at) }
}

pub fn Layout.new(publisher_cells: Size, reader_cells: Size, overlaps: [Overlap]) -> Layout
    fails MapError {
  // It's refused just if an overlap is at fault, and then for the first one.
  claim succeeds == are_sound(publisher_cells, reader_cells, overlaps, overlaps.size)
  claim if fails :no_such_cell(at) | :size_below_one(at) | :cell_too_large(at) {
    are_sound(publisher_cells, reader_cells, overlaps, at)
      and is_fault(publisher_cells, reader_cells, overlaps, at)
  }

  // Each cell has just the overlaps that name it, in their order.
  claim if succeeds {
    result.publisher.size == publisher_cells
      and every at, cell in result.publisher { cell.listing() == listing(overlaps, :publisher, at) }
  }

  claim if succeeds {
    result.reader.size == reader_cells and every at, cell in result.reader {
      cell.listing_among(result.sources) == listing(overlaps, :reader, at)
    }
  }

  check(publisher_cells, reader_cells, overlaps)
  publisher = cells_of(:publisher, publisher_cells, overlaps)
  var reader = cells_of(:reader, reader_cells, overlaps)
  sources = named_if_few(publisher)
  if sources is some(cells) { renumber(edit reader, cells, publisher_cells) }
  targets = named_if_few(reader)
  Layout { publisher, reader, sources, targets }
}

// Whether none of the first `count` overlaps is at fault.
pub spec fn are_sound(
  publisher_cells: Int,
  reader_cells: Int,
  overlaps: [Overlap],
  count: Int,
) -> Bool {
  every at in 0..count { not is_fault(publisher_cells, reader_cells, overlaps, at) }
}

pub spec fn is_fault(
  publisher_cells: Int,
  reader_cells: Int,
  overlaps: [Overlap],
  at: Int,
) -> Bool {
  overlap = overlaps.get(at) else return false
  not 0 <= overlap.publisher_cell < publisher_cells
    or not 0 <= overlap.reader_cell < reader_cells
    or overlap.size < 1
    or publisher_size(overlaps[..at + 1], overlap.publisher_cell) > Int.max_value()
    or reader_size(overlaps[..at + 1], overlap.reader_cell) > Int.max_value()
}

pub spec fn publisher_size(overlaps: [Overlap], cell: Int) -> Int {
  overlaps.sum(overlap => if overlap.publisher_cell == cell { overlap.size } else { 0 })
}

pub spec fn reader_size(overlaps: [Overlap], cell: Int) -> Int {
  overlaps.sum(overlap => if overlap.reader_cell == cell { overlap.size } else { 0 })
}

// The other cell and the size of each overlap that names a cell.
pub spec fn listing(overlaps: [Overlap], side: Side, cell: Int) -> [(Int, Int)] {
  match side {
    :publisher => overlaps
      .filter(overlap => overlap.publisher_cell == cell)
      .map(overlap => (overlap.reader_cell, overlap.size))
    :reader => overlaps
      .filter(overlap => overlap.reader_cell == cell)
      .map(overlap => (overlap.publisher_cell, overlap.size))
  }
}

pub spec fn Cell.listing(self) -> [(Int, Int)] {
  @parts.map(part => (Int(part.other), Int(part.size)))
}

// The same for a reader's cell, whose parts may have positions in `sources`.
pub spec fn Cell.listing_among(self, sources: [Size]?) -> [(Int, Int)] {
  cells = sources else return @listing()
  @parts.map(
    part => (if part.other < cells.size { Int(cells[part.other]) } else { -1 }, Int(part.size))
  )
}

fn check(publisher_cells: Size, reader_cells: Size, overlaps: [Overlap]) fails MapError {
  var publisher_sizes = List.filled(publisher_cells, 0), reader_sizes = List.filled(reader_cells, 0)
  for at, overlap in overlaps {
    invariant every cell, sum in publisher_sizes { sum == publisher_size(overlaps[..at], cell) }
    invariant every cell, sum in reader_sizes { sum == reader_size(overlaps[..at], cell) }

    Overlap { publisher_cell: from, reader_cell: to, size } = overlap
    if not (0 <= from < publisher_cells and 0 <= to < reader_cells) { fail :no_such_cell(at) }
    if size < 1 { fail :size_below_one(at) }
    publisher_sizes[from] = publisher_sizes[from].checked_add(size) else fail :cell_too_large(at)
    reader_sizes[to] = reader_sizes[to].checked_add(size) else fail :cell_too_large(at)
  }
}

fn cells_of(side: Side, count: Size, overlaps: [Overlap]) -> List<Cell> {
  claim result.size == count
  claim every at, cell in result { cell.listing() == listing(overlaps, side, at) }

  // Making just enough room, a cell at a time, keeps the parts close together and in the order that
  // a read visits them.
  var part_counts = List.filled(count, 0)
  for overlap in overlaps { part_counts[overlap.cell_on(side)] += 1 }
  var cells = part_counts.map(Cell.with_room)

  for done, overlap in overlaps {
    invariant cells.size == count
    invariant every at, cell in cells { cell.listing() == listing(overlaps[..done], side, at) }

    cells[overlap.cell_on(side)].add(overlap.seen_from(side))
  }

  cells
}

// Once a third of a grid's cells have an overlap, it's as quick to go straight through them all.
fn named_if_few(cells: [Cell]) -> List<Size>? {
  claim if result is some(positions) { are_named(cells, positions) }

  var positions = List<Size>()
  for at, cell in cells {
    if not cell.parts.is_empty() { positions.push(at) }
    if positions.size * 3 >= cells.size { return none }
  }

  positions
}

// Has each of the reader's parts know its publisher's cell by its position in `sources`.
fn renumber(edit reader: [Cell], sources: [Size], publisher_cells: Size) {
  proved require every cell in reader {
    every part in cell.parts { sources.has(part.other) }
  }

  claim every at, cell in reader { cell.listing_among(sources) == (old reader)[at].listing() }

  var positions = List.filled(publisher_cells, Size(0))
  for at, source in sources {
    invariant every earlier in sources[..at] {
      earlier < positions.size and sources.get(positions[earlier]) == earlier
    }

    positions[source] = at
  }

  for edit cell in reader { cell.renumber(positions) }
}

fn Cell.renumber(edit self, positions: [Size]) {
  claim @parts.size == (old @parts).size and every at, part in old @parts {
    positions.get(part.other) == @parts[at].other and @parts[at].size == part.size
  }

  for edit part in @parts { part.other = positions[part.other] }
}

fn Overlap.cell_on(self, side: Side) -> Int {
  if side == :publisher { @publisher_cell } else { @reader_cell }
}

fn Overlap.seen_from(self, side: Side) -> Part {
  Part { other: if side == :publisher { @reader_cell } else { @publisher_cell }, size: @size }
}

fn Cell.with_room(part_count: Int) -> Cell {
  var parts = List<Part>()
  parts.reserve_exact(part_count)
  Cell { parts, size: 0 }
}

fn Cell.add(edit self, part: Part) {
  @parts.push(part)
  @size += part.size
}
