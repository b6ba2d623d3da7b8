test "each cell has its overlaps in the order that they were listed, even one that's there twice" {
  layout = Layout(2, 3, [Overlap(1, 2, 5), Overlap(0, 2, 1), Overlap(1, 0, 7), Overlap(1, 2, 5)])
  expect layout.publisher.map(pairs) == [[(2, 1)], [(2, 5), (0, 7), (2, 5)]]
  expect layout.reader.map(pairs) == [[(1, 7)], [], [(1, 5), (0, 1), (1, 5)]]
  expect layout.publisher.map(cell => cell.size) == [1, 17]
  expect layout.reader.map(cell => cell.size) == [7, 0, 11]
}

test "where few cells have an overlap, they're listed, and the reader's parts count only those" {
  layout = Layout(9, 7, [Overlap(7, 2, 5), Overlap(4, 2, 1), Overlap(7, 0, 7)])
  expect layout.sources == [4, 7] and layout.targets == [0, 2]
  expect layout.reader[..3].map(pairs) == [[(1, 7)], [], [(1, 5), (0, 1)]]
}

fn pairs(cell: Cell) -> List<(Int, Int)> {
  cell.parts.map(part => (Int(part.other), Int(part.size)))
}
