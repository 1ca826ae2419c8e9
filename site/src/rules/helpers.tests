import ./charge { Packet, Unit }
import ./grid { Cell }

pub fn at(column: Int, row: Int) -> Cell {
  grid.cell_at(column, row) else panic("That's off the sensor.")
}

pub fn starlight(home: Cell) -> Unit { Unit { home, source: :star, color: 0xffffffff } }

// How much charge each of these rows has in one column.
pub fn column_sizes(packets: [Packet], column: Int, rows: [Int]) -> List<Int> {
  rows.map(row => packets[at(column, row)].size)
}
