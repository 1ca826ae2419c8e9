// Where a cosmic ray goes, and how much charge it frees.
import ./grid { Cell, cell_at, column_of, columns, row_of, rows }

pub const units_per_cell = 120
const track_length = 4

// The cells that a strike crosses. They run down and to the right, and stop at the sensor's edge.
pub fn track(start: Cell) -> List<Cell> {
  claim result.size == min(4, min(columns - column_of(start), rows - row_of(start)))
  claim every k, cell in result {
    column_of(cell) == column_of(start) + k and row_of(cell) == row_of(start) + k
  }

  var cells = List<Cell>()
  for k in 0..track_length {
    cells.push(cell_at(column_of(start) + k, row_of(start) + k) else break)
  }

  cells
}
