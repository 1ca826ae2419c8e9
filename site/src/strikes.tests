// These tests send cosmic rays through the world, as the page does.
import shading { vec2 }
import ./hand { Tool }
import ./operating { finish, obey_all, press, read_out, run, shoot, since_opening }
import ./places { center_of }
import ./rules/charge { count_units }
import ./rules/grid { Cell }
import ./rules/helpers { Ledger, at }
import ./rules/trace
import ./world { World }

fn strike(edit world: World, start: Cell) { press(edit world, :cosmic_ray, start) }

fn gained(world: World) -> Ledger { since_opening(Ledger.of(world.sensor)) }

// A pixel's title, and then its lines.
fn told(world: World, pixel: Cell) -> List<Text> {
  story = world.story_of(pixel)
  [story.title] + story.lines.map(line => "{line.units} {line.text}") + story.defect_lines
}

test "a strike is read out as four pixels, which say that a cosmic ray made them" {
  var world = World()
  strike(edit world, at(10, 10))
  expect gained(world) == Ledger { collected: 480, on_sensor: 480 }
    and world.sensor.defects.is_flawless()
  read_out(edit world)
  for k in 10..=13 {
    expect told(world, at(k, k))
      == ["Column {k}, row {k} has 120 units", "120 began right here, chiefly from a cosmic ray."]
  }

  expect count_units(world.shown().picture) == 480 and world.sensor.is_exact
}

test "holding and dragging make no more strikes, and only a flush takes the charge away" {
  var world = World()
  world.obey(:pick(:cosmic_ray))
  world.obey(:move_hand(center_of(at(10, 10)), true))
  run(edit world, 120)
  for is_pressed in [true, false] { world.obey(:move_hand(center_of(at(30, 20)), is_pressed)) }
  for k in 10..=13 { press(edit world, :polish, at(k, k)) }
  world.obey(:mend_all)
  expect gained(world) == Ledger { collected: 480, on_sensor: 480 }
  world.obey(:flush)
  expect gained(world) == Ledger { collected: 480, drained: 480 }
}

test "a press that began off the sensor, or with another tool, makes no strike" {
  var world = World()
  (tool, start) = each((Tool.cosmic_ray, vec2(-0.5, -0.5)), (Tool.loupe, vec2(5, 5)))
  world.obey(:pick(tool))
  world.obey(:move_hand(start, true))
  world.obey(:pick(:cosmic_ray))
  world.obey(:move_hand(vec2(9, 9), true))
  expect gained(world) == Ledger {}
}

test "a track stops at the sensor's edge" {
  var world = World()
  strike(edit world, at(55, 39))
  expect gained(world) == Ledger { collected: 240, on_sensor: 240 }
  strike(edit world, at(56, 10))
  expect gained(world) == Ledger { collected: 360, on_sensor: 360 }
    and world.sensor.readout.register.is_empty()
  expect every row in 1..=40 { world.sensor.buckets.packets[at(1, row)].is_empty() }
}

test "three strikes in one place spill, unless overflow drains take the rest" {
  var world = World(), draining = World()
  draining.obey(:overflow_drains(true))
  for _ in 0..3 {
    strike(edit world, at(10, 10))
    strike(edit draining, at(10, 10))
  }

  expect gained(world) == Ledger { collected: 1440, on_sensor: 1440 }
    and gained(draining) == Ledger { collected: 1440, on_sensor: 1020, drained: 420 }
  read_out(edit world)
  expect told(world, at(10, 10))[0] == "Column 10, row 10 has a full 255 units"
  [_, line] = told(world, at(10, 9)) else panic("There should be one line.")
  expect line.ends_with(
    " spilled in from a full bucket. The main source is a cosmic ray, 1 row down."
  )
}

test "a ray's charge is trapped and drained like any other, and is traced to its cell" {
  var world = World()
  press(edit world, :scratch, at(10, 20))
  press(edit world, :crack, at(11, 20))
  strike(edit world, at(10, 10))
  read_out(edit world)
  expect told(world, at(10, 10))[0] == "Column 10, row 10 has 60 units"
  expect told(world, at(10, 9))[1]
    == "30 left a trap too late. The main source is a cosmic ray, 1 row down."
  expect trace.root(world.shown().picture[at(10, 9)], at(10, 9)) == at(10, 10)
  expect told(world, at(11, 11)) == [
    "Column 11, row 11 has 0 units",
    "A crack in column 11, row 20 drained 120 units on the march.",
  ]
}

test "a strike on defects leaves them as they were" {
  var world = World()
  for k, tool in [Tool.scratch, Tool.hot_pixel, Tool.crack] {
    press(edit world, tool, at(10 + k, 10 + k))
  }

  defects = world.sensor.defects
  strike(edit world, at(10, 10))
  expect world.sensor.defects == defects
    and gained(world) == Ledger { collected: 480, on_sensor: 480 }
}

test "a matching dark doesn't cure a shot's track, and the next shot doesn't have it" {
  var world = World()
  world.obey(:shoot(:shot))
  run(edit world, 100)
  var unstruck = copy world
  strike(edit world, at(21, 29))
  finish(edit world)
  finish(edit unstruck)
  shoot(edit world, :dark)
  world.obey(:view(:corrected))
  expect world.camera.caption(world.sensor) == :corrected(:matching)
  for k in 0..4 {
    (column, row) = (21 + k, 29 + k)
    units = unstruck.shown().picture[at(column, row)].size + 120
    expect told(world, at(column, row)) == [
      "Column {column}, row {row} has {units} units left",
      "{units} began right here, chiefly from a cosmic ray.",
    ]
    expect world.story_of(at(column, row)).dark_line is none
  }

  shoot(edit world, :shot)
  expect world.shown().picture.all(packet => packet.all(unit => unit.source != :cosmic_ray))
}

// The exposure ends at step 60, and by step 130 about half of the rows have been read.
test "no ray gets into a dark, though one can strike behind its march" {
  (moment, row, freed) = each((0, 1, 0), (59, 1, 0), (60, 1, 0), (130, 30, 0), (130, 1, 480))
  var world = World()
  if each(true, false) { press(edit world, :hot_pixel, at(31, 31)) }
  obey_all(edit world, [:length(:one), :pace(:rush), :shoot(:dark)])
  run(edit world, moment)
  collected = world.sensor.collected
  strike(edit world, at(10, row))
  expect world.sensor.collected == collected + freed
  finish(edit world)
  expect world.camera.view == :dark
  expect world.shown().picture.all(packet => packet.all(unit => unit.source == :heat))
}

test "a ray during a readout joins the march if the shutter is open, and otherwise leaves it exact" (
  is_open: Bool,
) {
  var world = World()
  obey_all(edit world, [:shutter(is_open), :pace(:rush), :read_out])
  run(edit world, 10)
  strike(edit world, at(21, 29))
  finish(edit world)
  expect world.sensor.is_exact == not is_open
  if is_open {
    expect world.shown().picture[at(21, 26)].count(unit => unit.source == :cosmic_ray) == 120
    expect told(world, at(21, 26))[1]
      .ends_with(" joined on the march. The main source is a cosmic ray, 3 rows down.")
  } else {
    expect gained(world) == Ledger {}
  }
}

test "a ray behind a paused march leaves an exact copy, and stays behind for the next" {
  var world = World()
  world.obey(:read_out)
  while world.sensor.readout.cells_taken() < 20 * grid.columns { world.step() }
  world.obey(:pace(:pause))
  for row in [1, 30] {
    strike(edit world, at(10, row))
    expect gained(world).collected == 480
  }

  world.obey(:pace(:march))
  finish(edit world)
  expect world.camera.caption(world.sensor) == :exact and count_units(world.shown().picture) == 0
  expect gained(world) == Ledger { collected: 480, on_sensor: 480 }

  read_out(edit world)
  expect world.camera.caption(world.sensor) == :exact
  expect told(world, at(10, 21))[1..]
    == ["120 stayed behind from an earlier readout. The main source is a cosmic ray, 20 rows up."]
}
