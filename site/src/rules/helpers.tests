// Helpers for the tests that work on a sensor.
import ./charge { Packet, Unit }
import ./grid { Cell }

// In every test, columns and rows count from 1 at the top left, as the page's words do.
pub fn at(column: Int, row: Int) -> Cell {
  grid.cell_at(column - 1, row - 1) else panic("That's off the sensor.")
}

pub fn starlight(home: Cell) -> Unit { Unit { home, source: :star, color: 0xffffffff } }

// How much charge each of these rows has in one column.
pub fn column_sizes(packets: [Packet], column: Int, rows: [Int]) -> List<Int> {
  rows.map(row => packets[at(column, row)].size)
}
