expect center_of(0) == Point(60, 190)
expect center_of(21) == Point(75, 216)
expect center_of(471) == Point(660, 762)
expect cell_under(Point(360, 100)) is none

test "a point a little off a cell's middle is still in that cell" (cell: Cell) {
  expect cell_under(center_of(cell) + Point(9, -9)) == cell
}
