// The shape of the sensor.

pub const columns = 56
pub const rows = 40
pub const cell_count = columns * rows

// A place on the sensor, or the same place in the picture. Cells are numbered in the order in which
// they're read: from right to left along the bottom row, then along the row above, and so on.
pub type Cell = Int where 0 <= it < cell_count

pub type Heading = up | down | left | right

// Columns count from the left and rows from the top, as they do on the screen.
pub fn column_of(cell: Cell) -> Int { columns - 1 - cell % columns }

pub fn row_of(cell: Cell) -> Int { rows - 1 - cell / columns }

pub fn cell_at(column: Int, row: Int) -> Cell? {
  claim (result is not none) == (0 <= column < columns and 0 <= row < rows)
  claim if result is some(cell) { column_of(cell) == column and row_of(cell) == row }

  if not (0 <= column < columns and 0 <= row < rows) { return none }
  cell_count - 1 - (row * columns + column)
}

// The next cell in that direction, or none at the sensor's edge.
pub fn neighbor(cell: Cell, heading: Heading) -> Cell? {
  (column, row) = (column_of(cell), row_of(cell))
  match heading {
    :up => cell_at(column, row - 1)
    :down => cell_at(column, row + 1)
    :left => cell_at(column - 1, row)
    :right => cell_at(column + 1, row)
  }
}

expect cell_at(columns - 1, rows - 1) == 0
expect cell_at(0, 0) == cell_count - 1
expect neighbor(0, :up) == columns and neighbor(0, :left) == 1
expect neighbor(0, :down) is none and neighbor(0, :right) is none
