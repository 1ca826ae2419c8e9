// These tests work the camera through the world, as the page does. Columns and rows count from 1.
import shading { vec2 }
import ./world { Order, World }

fn obey_all(edit world: World, orders: [Order]) {
  for order in orders { world.obey(order) }
}

fn run(edit world: World, steps: Int) {
  for _ in 0..steps { world.step() }
}

fn finish(edit world: World) {
  while world.camera.is_locked() or world.sensor.is_reading { world.step() }
}

test "a shot drains the old charge, lets light in for just its length, and reads itself out" {
  (length, steps) =
    each((Length.one, 60), (Length.two, 120), (Length.four, 240), (Length.eight, 480))
  var world = World()
  world.obey(:shutter(true))
  run(edit world, 30)

  // The same exposure is made by hand, for comparison.
  var by_hand = copy world
  by_hand.obey(:flush)
  run(edit by_hand, steps)

  drained = world.sensor.drained + world.sensor.on_sensor()
  obey_all(edit world, [:length(length), :pace(:rush), :shoot])
  expect world.sensor.on_sensor() == 0 and world.sensor.drained == drained
  run(edit world, steps - 1)
  expect world.sensor.is_shutter_open and not world.sensor.is_reading
  world.step()
  expect not world.sensor.is_shutter_open and world.sensor.is_reading

  finish(edit world)
  expect world.sensor.readout.picture == by_hand.sensor.buckets.packets
  expect world.sensor.is_faithful and world.sensor.collected == by_hand.sensor.collected
}

test "the shutter, Read out, the length and another shot do nothing until the readout ends" {
  var world = World()
  obey_all(edit world, [:length(:one), :pace(:rush), :shoot])
  run(edit world, each(0, 59, 60, 195))
  (sensor, camera) = (world.sensor, world.camera)
  for order in [Order.shutter(true), :shutter(false), :read_out, :length(:eight), :shoot] {
    world.obey(order)
    expect world.camera == camera and world.sensor.is_shutter_open == sensor.is_shutter_open
    expect world.sensor.is_reading == sensor.is_reading and world.sensor.buckets == sensor.buckets
  }

  finish(edit world)
  obey_all(edit world, [:shutter(true), :length(:eight)])
  expect world.sensor.is_shutter_open and world.camera.length == :eight
}

test "no shot is taken during a readout by hand, though the shutter and the length still work" {
  var world = World()
  obey_all(edit world, [:read_out, :shoot])
  expect world.sensor.is_reading and not world.camera.is_locked()
  obey_all(edit world, [:shutter(true), :length(:two)])
  expect world.sensor.is_shutter_open and world.camera.length == :two
}

test "tools and paces work during a shot, and Pause holds up only its readout" {
  var world = World()
  obey_all(edit world, [:length(:one), :shoot, :pace(:pause), :move_hand(vec2(33.5, 30.5), true)])
  run(edit world, 100)
  expect world.sensor.is_reading and world.sensor.readout.cells_taken() == 0
  expect world.camera.is_locked() and not world.sensor.is_shutter_open

  world.obey(:pace(:rush))
  finish(edit world)
  expect world.sensor.readout.picture.any(packet => packet.any(unit => unit.source == :lamp))
}

test "a flush cancels a shot and closes the shutter, but leaves open one that was opened by hand" {
  var world = World()
  picture = world.sensor.readout.picture
  world.obey(:shoot)
  run(edit world, 60)
  world.obey(:flush)
  expect not world.sensor.is_shutter_open and not world.camera.is_locked()
  run(edit world, 300)
  expect not world.sensor.is_reading and world.sensor.readout.picture == picture

  obey_all(edit world, [:shutter(true), :flush])
  expect world.sensor.is_shutter_open
}
