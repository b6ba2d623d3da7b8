// The two kinds of grid, which the hub keeps without knowing which is which.

// A reader combines grids outside the lock, through references of its own.
internal type Grid = reals(Frozen<List<F64>>) | amounts(Frozen<List<Int>>)

// What a grid's cells hold, which is an F64 for a field and an Int for an amount.
internal trait CellValue: Plain {
  zero() -> Self
  grid_of(take cells: Frozen<List<Self>>) -> Grid
  cells_of(take grid: Grid) -> Frozen<List<Self>>
}

pub F64 is CellValue {
  fn zero() -> F64 { 0.0 }
  fn grid_of(take cells: Frozen<List<F64>>) -> Grid { :reals(cells) }

  fn cells_of(take grid: Grid) -> Frozen<List<F64>> {
    :reals(cells) = take grid else panic("a Field only publishes real numbers")
    cells
  }
}

pub Int is CellValue {
  fn zero() -> Int { 0 }
  fn grid_of(take cells: Frozen<List<Int>>) -> Grid { :amounts(cells) }

  fn cells_of(take grid: Grid) -> Frozen<List<Int>> {
    :amounts(cells) = take grid else panic("an Amount only publishes whole numbers")
    cells
  }
}
