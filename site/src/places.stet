// Converts between the sensor's cells and places in the scene.
import shading { Vec2, floor, vec2 }
import ./rules/grid { Cell }

pub const sensor_size = vec2(grid.columns, grid.rows)

pub fn center_of(cell: Cell) -> Vec2 {
  vec2(F32(grid.column_of(cell)), F32(grid.row_of(cell))) + 0.5
}

pub fn cell_under(at: Vec2) -> Cell? {
  grid.cell_at(try floor(at.x).to_int(), try floor(at.y).to_int())
}

// The cells that a square around `center` touches.
pub fn cells_near(center: Vec2, reach: F32) -> List<Cell> {
  var cells = List<Cell>()
  (low, high) = ((center - reach).map(floor), (center + reach).map(floor) + 1)
  for row in low.y.to_int_clamped(0, grid.rows)..high.y.to_int_clamped(0, grid.rows) {
    for column in low.x.to_int_clamped(0, grid.columns)..high.x.to_int_clamped(0, grid.columns) {
      if grid.cell_at(column, row) is some(cell) { cells.push(cell) }
    }
  }

  cells
}

test "a cell is under its own center" (cell: Cell) { expect cell_under(center_of(cell)) == cell }

expect cell_under(vec2(-0.5, 3)) is none
expect cells_near(vec2(-0.2, 0.5), 1).map(center_of) == [vec2(0.5, 0.5), vec2(0.5, 1.5)]
