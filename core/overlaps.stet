// Checks a map's overlaps, and sorts them by the cells of both grids.

import ./selection { Selection }

// The part of a publisher's cell that lies in a reader's cell. Its size may be in any unit.
pub data Overlap { publisher_cell: Int, reader_cell: Int, size: Int }

pub fn Overlap.new(publisher_cell: Int, reader_cell: Int, size: Int) -> Overlap {
  Overlap { publisher_cell, reader_cell, size }
}

// Each case holds the position of the first overlap that's at fault.
pub type MapError = no_such_cell(Int) | size_below_one(Int) | cell_too_large(Int)

MapError is Shown {
  fn text(self) -> Text {
    match self {
      :no_such_cell(at) => "the overlap at position {at} names a cell that doesn't exist"
      :size_below_one(at) => "the overlap at position {at} has a size below 1"
      :cell_too_large(at) => "the overlap at position {at} takes a cell's size past the largest Int"
    }
  }
}

// One of a map's two grids.
pub type Side = publisher | reader

pub type Extent = Int where it >= 1

// An overlap as its publisher's cell sees it.
pub data Part { reader_cell: Size, size: Extent }

// An overlap as its reader's cell sees it. `source` is a position among the layout's `sources`.
pub data Term { source: Size, size: Extent }

// Each kind of cell has its overlaps in the order that they were listed, and the sum of their
// sizes.
pub type PublisherCell { pub readonly parts: List<Part>, pub readonly size: Int }
  claim @size == @parts.sum(part => part.size)

pub type ReaderCell { pub readonly terms: List<Term>, pub readonly size: Int }
  claim @size == @terms.sum(term => term.size)

// Amounts are divided by the publisher's cells, and fields are gathered by the reader's. A field's
// read only visits the publisher's cells in `sources`, and the reader's in `targets`.
pub type Layout {
  pub readonly publisher: List<PublisherCell>,
  pub readonly reader: List<ReaderCell>,
  pub readonly sources: Selection,
  pub readonly targets: Selection,
}
  claim @sources.is_for(@publisher.map(cell => cell.parts.size))
  claim @targets.is_for(@reader.map(cell => cell.terms.size))

pub fn Layout.new(publisher_cells: Size, reader_cells: Size, overlaps: [Overlap]) -> Layout
    fails MapError {
  // It's refused just if an overlap is at fault, and then for the first one.
  claim succeeds == are_sound(publisher_cells, reader_cells, overlaps, overlaps.size)
  claim if fails :no_such_cell(at) | :size_below_one(at) | :cell_too_large(at) {
    are_sound(publisher_cells, reader_cells, overlaps, at)
      and is_fault(publisher_cells, reader_cells, overlaps, at)
  }

  // Each cell has just the overlaps that name it, in their order.
  claim if succeeds {
    result.publisher.size == publisher_cells
      and every at, cell in result.publisher { cell.listing() == listing(overlaps, :publisher, at) }
  }

  claim if succeeds {
    result.reader.size == reader_cells and every at, cell in result.reader {
      cell.listing(result.sources) == listing(overlaps, :reader, at)
    }
  }

  check(publisher_cells, reader_cells, overlaps)
  part_counts = count_overlaps(:publisher, publisher_cells, overlaps)
  term_counts = count_overlaps(:reader, reader_cells, overlaps)
  (sources, targets) = (Selection.of(part_counts), Selection.of(term_counts))
  publisher = publisher_cells_of(overlaps, part_counts)
  reader = reader_cells_of(overlaps, term_counts, sources)
  Layout { publisher, reader, sources, targets }
}

// Whether none of the first `count` overlaps is at fault.
pub spec fn are_sound(
  publisher_cells: Int,
  reader_cells: Int,
  overlaps: [Overlap],
  count: Int,
) -> Bool {
  every at in 0..count { not is_fault(publisher_cells, reader_cells, overlaps, at) }
}

pub spec fn is_fault(
  publisher_cells: Int,
  reader_cells: Int,
  overlaps: [Overlap],
  at: Int,
) -> Bool {
  overlap = overlaps.get(at) else return false
  not 0 <= overlap.publisher_cell < publisher_cells
    or not 0 <= overlap.reader_cell < reader_cells
    or overlap.size < 1
    or publisher_size(overlaps[..at + 1], overlap.publisher_cell) > Int.max_value()
    or reader_size(overlaps[..at + 1], overlap.reader_cell) > Int.max_value()
}

pub spec fn publisher_size(overlaps: [Overlap], cell: Int) -> Int {
  overlaps.sum(overlap => if overlap.publisher_cell == cell { overlap.size } else { 0 })
}

pub spec fn reader_size(overlaps: [Overlap], cell: Int) -> Int {
  overlaps.sum(overlap => if overlap.reader_cell == cell { overlap.size } else { 0 })
}

// The other cell and the size of each overlap that names a cell.
pub spec fn listing(overlaps: [Overlap], side: Side, cell: Int) -> [(Int, Int)] {
  match side {
    :publisher => overlaps
      .filter(overlap => overlap.publisher_cell == cell)
      .map(overlap => (overlap.reader_cell, overlap.size))
    :reader => overlaps
      .filter(overlap => overlap.reader_cell == cell)
      .map(overlap => (overlap.publisher_cell, overlap.size))
  }
}

pub spec fn PublisherCell.listing(self) -> [(Int, Int)] {
  @parts.map(part => (Int(part.reader_cell), Int(part.size)))
}

pub spec fn ReaderCell.listing(self, sources: Selection) -> [(Int, Int)] {
  @terms.map(term => (sources.cells().get(term.source) else -1, Int(term.size)))
}

fn check(publisher_cells: Size, reader_cells: Size, overlaps: [Overlap]) fails MapError {
  claim succeeds == are_sound(publisher_cells, reader_cells, overlaps, overlaps.size)
  claim if fails :no_such_cell(at) | :size_below_one(at) | :cell_too_large(at) {
    are_sound(publisher_cells, reader_cells, overlaps, at)
      and is_fault(publisher_cells, reader_cells, overlaps, at)
  }

  var publisher_sizes = List.filled(publisher_cells, 0), reader_sizes = List.filled(reader_cells, 0)
  for at, overlap in overlaps {
    invariant every cell, sum in publisher_sizes { sum == publisher_size(overlaps[..at], cell) }
    invariant every cell, sum in reader_sizes { sum == reader_size(overlaps[..at], cell) }

    Overlap { publisher_cell: from, reader_cell: to, size } = overlap
    if not (0 <= from < publisher_cells and 0 <= to < reader_cells) { fail :no_such_cell(at) }
    if size < 1 { fail :size_below_one(at) }
    publisher_sizes[from] = publisher_sizes[from].checked_add(size) else fail :cell_too_large(at)
    reader_sizes[to] = reader_sizes[to].checked_add(size) else fail :cell_too_large(at)
  }
}

// Returns how many overlaps each of one grid's cells has.
fn count_overlaps(side: Side, cells: Size, overlaps: [Overlap]) -> List<Int> {
  claim result.size == cells
  claim every cell, count in result { count == listing(overlaps, side, cell).size }
  claim every overlap in overlaps {
    result.get(overlap.cell_on(side)) is some(count) and count > 0
  }

  var counts = List.filled(cells, 0)
  for overlap in overlaps { counts[overlap.cell_on(side)] += 1 }
  counts
}

fn publisher_cells_of(overlaps: [Overlap], counts: [Int]) -> List<PublisherCell> {
  claim result.size == counts.size
  claim every at, cell in result { cell.listing() == listing(overlaps, :publisher, at) }

  var cells = counts.map(count => PublisherCell { parts: room_for<Part>(count), size: 0 })
  for done, overlap in overlaps {
    invariant cells.size == counts.size
    invariant every at, cell in cells {
      cell.listing() == listing(overlaps[..done], :publisher, at)
    }

    cells[overlap.publisher_cell].add(Part { reader_cell: overlap.reader_cell, size: overlap.size })
  }

  cells
}

fn reader_cells_of(overlaps: [Overlap], counts: [Int], sources: Selection) -> List<ReaderCell> {
  proved require every overlap in overlaps { sources.cells().has(overlap.publisher_cell) }

  claim result.size == counts.size
  claim every at, cell in result { cell.listing(sources) == listing(overlaps, :reader, at) }

  positions = sources.positions()
  var cells = counts.map(count => ReaderCell { terms: room_for<Term>(count), size: 0 })
  for done, overlap in overlaps {
    invariant cells.size == counts.size
    invariant every at, cell in cells {
      cell.listing(sources) == listing(overlaps[..done], :reader, at)
    }

    source = positions.of(overlap.publisher_cell)
    cells[overlap.reader_cell].add(Term { source, size: overlap.size })
  }

  cells
}

// Making just enough room, a cell at a time, keeps the overlaps close together and in the order
// that a read visits them.
fn room_for<T: Owned>(count: Int) -> List<T> {
  var items = List<T>()
  items.reserve_exact(count)
  items
}

fn Overlap.cell_on(self, side: Side) -> Int {
  if side == :publisher { @publisher_cell } else { @reader_cell }
}

fn PublisherCell.add(edit self, part: Part) {
  @parts.push(part)
  @size += part.size
}

fn ReaderCell.add(edit self, term: Term) {
  @terms.push(term)
  @size += term.size
}
