test "each cell has its overlaps in the order that they were listed, even one that's there twice" {
  layout = Layout(2, 3, [Overlap(1, 2, 5), Overlap(0, 2, 1), Overlap(1, 0, 7), Overlap(1, 2, 5)])
  expect layout.publisher.map(parts_of) == [[(2, 1)], [(2, 5), (0, 7), (2, 5)]]
  expect layout.reader.map(terms_of) == [[(1, 7)], [], [(1, 5), (0, 1), (1, 5)]]
  expect layout.sources == :all(2) and layout.targets == :all(3)
  expect layout.publisher.map(cell => cell.size) == [1, 17]
  expect layout.reader.map(cell => cell.size) == [7, 0, 11]
}

test "where few cells have an overlap, they're listed, and the reader's terms count only those" {
  layout = Layout(9, 7, [Overlap(7, 2, 5), Overlap(4, 2, 1), Overlap(7, 0, 7)])
  expect layout.sources == :few([4, 7]) and layout.targets == :few([0, 2])
  expect layout.reader[..3].map(terms_of) == [[(1, 7)], [], [(1, 5), (0, 1)]]
}

fn parts_of(cell: PublisherCell) -> List<(Int, Int)> {
  cell.parts.map(part => (Int(part.reader_cell), Int(part.size)))
}

fn terms_of(cell: ReaderCell) -> List<(Int, Int)> {
  cell.terms.map(term => (Int(term.source), Int(term.size)))
}
