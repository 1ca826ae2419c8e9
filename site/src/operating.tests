// Helpers for the tests that work the world by its orders, as the page does.
import ./camera { Subject }
import ./hand { Tool }
import ./places { center_of }
import ./rules/grid { Cell }
import ./rules/helpers { Ledger }
import ./world { Order, World }

pub fn obey_all(edit world: World, orders: [Order]) {
  for order in orders { world.obey(order) }
}

// Presses once on a cell with a tool, and takes the hand away.
pub fn press(edit world: World, tool: Tool, cell: Cell) {
  obey_all(edit world, [:pick(tool), :move_hand(center_of(cell), true), :lift_hand])
}

pub fn run(edit world: World, steps: Int) {
  for _ in 0..steps { world.step() }
}

// Runs until any timed frame or readout is over.
pub fn finish(edit world: World) {
  while world.camera.is_locked() or world.sensor.is_reading { world.step() }
}

pub fn read_out(edit world: World) {
  world.obey(:read_out)
  finish(edit world)
}

pub fn shoot(edit world: World, subject: Subject) {
  world.obey(:shoot(subject))
  finish(edit world)
}

// Leaves out the picture that the world opens with.
pub fn since_opening(ledger: Ledger) -> Ledger {
  opening = World().sensor
  Ledger {
    collected: ledger.collected - opening.collected,
    on_sensor: ledger.on_sensor,
    read_out: ledger.read_out - opening.read_out,
    drained: ledger.drained - opening.drained,
  }
}
