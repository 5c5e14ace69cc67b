// The honeycomb that every reef is cut from. Cells are numbered row by row, and each odd row sits
// half a cell to the right.

pub const max_columns = 11
pub const max_rows = 9
pub const cell_count = max_columns * max_rows

pub type Cell = Int where 0 <= it < cell_count

pub fn cell_at(column: Int, row: Int) -> Cell {
  require 0 <= column < max_columns and 0 <= row < max_rows

  row * max_columns + column
}

pub fn column_of(cell: Cell) -> Int { cell % max_columns }
pub fn row_of(cell: Cell) -> Int { cell / max_columns }

// How far a cell is from the left edge, in half cells.
pub fn half_column_of(cell: Cell) -> Int { 2 * column_of(cell) + row_of(cell) % 2 }

// Whether two cells share an edge, and so are one step apart.
pub fn touches(a: Cell, b: Cell) -> Bool {
  // A cell has two neighbors in its own row, and two in each of the rows above and below.
  spec left = if row_of(a) % 2 == 0 { column_of(a) - 1 } else { column_of(a) }
  claim result == match row_of(b) - row_of(a) {
    0 => column_of(b) == column_of(a) - 1 or column_of(b) == column_of(a) + 1
    -1 | 1 => column_of(b) == left or column_of(b) == left + 1
    else => false
  }

  across = (half_column_of(a) - half_column_of(b)).abs()
  down = (row_of(a) - row_of(b)).abs()
  (down == 0 and across == 2) or (down == 1 and across == 1)
}

// The cells of a board of this size, in reading order.
pub fn cells(columns: Int, rows: Int) -> List<Cell> {
  List.filled_by(columns * rows, index => cell_at(index % columns, index / columns))
}

// A name such as "B3", which is the third cell of the second row.
pub fn name_of(cell: Cell) -> Text { "{Char(u8(65 + row_of(cell)))}{column_of(cell) + 1}" }
