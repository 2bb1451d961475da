// The places on the trunk where a hole can go. They form a honeycomb, in which long rows alternate
// with short ones, and are numbered in reading order. So no two holes can overlap.

pub const rows = 23
pub const long_row = 21
const row_pair = long_row * 2 - 1
pub const cell_count = rows / 2 * row_pair + long_row

// Columns are half a cell apart. Long rows use the even ones, and short rows the odd ones.
pub const last_column = (long_row - 1) * 2

pub type Cell = Int where 0 <= it < cell_count

pub fn row_of(cell: Cell) -> Int { cell / row_pair * 2 + cell % row_pair / long_row }

pub fn column_of(cell: Cell) -> Int { cell * 2 % row_pair }

pub fn cell_at(row: Int, column: Int) -> Cell? {
  if not (0 <= row < rows and 0 <= column <= last_column) or row % 2 != column % 2 { return none }
  (row * row_pair + column) / 2
}

pub fn mirrored(cell: Cell) -> Cell {
  claim row_of(result) == row_of(cell) and column_of(result) == last_column - column_of(cell)

  cell + last_column / 2 - column_of(cell)
}

// The square of the distance between two cells, in columns.
pub fn distance_squared(a: Cell, b: Cell) -> Int {
  (across, down) = (column_of(a) - column_of(b), row_of(a) - row_of(b))
  across * across + 3 * down * down
}

pub type Direction = up | down | left | right

// Going up or down zigzags, so as to stay in line. At an edge, this gives the cell itself.
pub fn neighbor(cell: Cell, direction: Direction) -> Cell {
  (row, column) = (row_of(cell), column_of(cell))
  zigzag = if column % 2 == 0 and column < last_column { column + 1 } else { column - 1 }
  found = match direction {
    :up => cell_at(row - 1, zigzag)
    :down => cell_at(row + 1, zigzag)
    :left => cell_at(row, column - 2)
    :right => cell_at(row, column + 2)
  }

  found else cell
}
