import shading { vec2 }
import ./night/land
import ./night/sky
import ./operating { read_out, run }
import ./places { cell_under }
import ./rules/charge { Source }
import ./rules/helpers { at }
import ./rules/trace

fn chief_source(world: World, place: Vec2) -> Source {
  pixel = cell_under(place) else panic("That's off the picture.")
  trace.shares(world.sensor.readout.picture[pixel], pixel)[0].source
}

test "each thing in the opening picture is traced to what it is" {
  world = World()
  expect world.sensor.is_exact and world.sensor.on_sensor() == 0
  expect chief_source(world, vec2(9.5, 21.5)) == :sky
  expect chief_source(world, sky.pole) == :star
  expect chief_source(world, vec2(45.5, 11.5)) == :moon
  expect chief_source(world, vec2(29.5, 9.5)) == :meteor
  expect chief_source(world, vec2(51.5, 7.5)) == :aircraft
  expect chief_source(world, land.cabin_window) == :cabin
}

test "a flood from the lamp is read out exactly, and traced to where the lamp was held" {
  var world = World()
  world.obey(:shutter(true))
  world.obey(:move_hand(vec2(33.5, 30.5), true))
  run(edit world, 30)

  // The lamp stays on, but the shutter keeps it out.
  world.obey(:shutter(false))
  stored = world.sensor.buckets.packets
  world.obey(:pace(:rush))
  read_out(edit world)
  expect world.sensor.readout.picture == stored and world.sensor.is_exact

  pixel = at(34, 34)
  expect trace.shares(stored[pixel], pixel)[0]
    is trace.Share { mishap: :spilled, source: :lamp, .. }
  expect trace.root(stored[pixel], pixel) == at(34, 31)
}
