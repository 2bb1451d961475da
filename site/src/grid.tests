expect cell_count == 472
expect (row_of(20), column_of(20)) == (0, 40)
expect (row_of(21), column_of(21)) == (1, 1)
expect mirrored(21) == 40
expect cell_at(0, 1) is none

test "a cell is found again by its row and column" (cell: Cell) {
  expect cell_at(row_of(cell), column_of(cell)) == cell
}

test "neighbors keep in line, and stop at the edges" {
  expect neighbor(neighbor(5, :down), :down) == 46
  expect neighbor(neighbor(5, :down), :up) == 5
  expect neighbor(20, :down) == 40
  expect neighbor(20, each(Direction.right, Direction.up)) == 20
  expect neighbor(21, :left) == 21
}
