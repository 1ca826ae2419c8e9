// Helpers for the tests that work on a sensor.
import ../march { Pace }
import ./charge { Packet, Unit }
import ./defects { Haste }
import ./grid { Cell }
import ./sensor { Sensor }

// In every test, columns and rows count from 1 at the top left, as the page's words do.
pub fn at(column: Int, row: Int) -> Cell {
  grid.cell_at(column - 1, row - 1) else panic("That's off the sensor.")
}

// How much charge each of these rows has in one column.
pub fn column_sizes(packets: [Packet], column: Int, rows: [Int]) -> List<Int> {
  rows.map(row => packets[at(column, row)].size)
}

// ## Light

pub fn starlight(home: Cell) -> Unit { Unit { home, source: :star, color: 0xffffffff } }

// Starlight falls on a cell, whether or not the shutter is open. It spills upward.
pub fn shine(edit sensor: Sensor, home: Cell, units: Int) {
  for _ in 0..units { _ = sensor.expose(starlight(home), :up) }
}

// Opens the shutter for that starlight, and closes it again.
pub fn snap(edit sensor: Sensor, home: Cell, units: Int) {
  sensor.set_shutter(true)
  shine(edit sensor, home, units)
  sensor.set_shutter(false)
}

// ## Readouts
// Each of these begins a readout, unless one is under way.

// Stops once this many rows have dropped into the register.
pub fn march_rows(edit sensor: Sensor, rows: Int) {
  sensor.start_readout()
  while sensor.readout.cells_taken() < rows * grid.columns { sensor.tick(Pace.march.haste) }
}

pub fn read_all(edit sensor: Sensor, haste: Haste = Pace.march.haste) {
  sensor.start_readout()
  while sensor.is_reading { sensor.tick(haste) }
}

// ## The ledger

pub data Ledger { collected: Int = 0, on_sensor: Int = 0, read_out: Int = 0, drained: Int = 0 }

pub fn Ledger.of(sensor: Sensor) -> Ledger {
  Ledger {
    collected: sensor.collected,
    on_sensor: sensor.on_sensor(),
    read_out: sensor.read_out,
    drained: sensor.drained,
  }
}
