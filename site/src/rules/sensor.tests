import ./helpers { at, column_sizes, starlight }

fn shine(edit sensor: Sensor, home: Cell, count: Int) {
  for _ in 0..count { _ = sensor.expose(starlight(home), :up) }
}

// A sensor that has had 200 units from one star, and whose shutter has closed again.
fn with_one_star(home: Cell) -> Sensor {
  var sensor = Sensor()
  sensor.set_shutter(true)
  shine(edit sensor, home, 200)
  sensor.set_shutter(false)
  sensor
}

fn read_all(edit sensor: Sensor, haste: Haste = 90) {
  sensor.start_readout()
  while sensor.is_reading { sensor.tick(haste) }
}

fn ledger(sensor: Sensor) -> List<Int> {
  [sensor.collected, sensor.read_out, sensor.drained, sensor.on_sensor()]
}

test "a closed shutter lets no light in" {
  var sensor = Sensor()
  shine(edit sensor, at(9, 5), 10)
  expect ledger(sensor) == [0, 0, 0, 0]
}

test "readout copies what was stored, and leaves the sensor empty" {
  var sensor = with_one_star(at(9, 5))
  stored = sensor.buckets.packets
  read_all(edit sensor)
  expect sensor.readout.picture == stored and sensor.is_faithful
  expect ledger(sensor) == [200, 200, 0, 0]
}

test "the counter takes one packet at each tick" {
  var sensor = with_one_star(at(53, 39))
  sensor.start_readout()
  for _ in 0..3 { sensor.tick(90) }
  expect sensor.readout.picture.size == 2 and ledger(sensor) == [200, 0, 0, 200]
  sensor.tick(90)
  expect sensor.readout.picture.size == 3 and ledger(sensor) == [200, 200, 0, 0]
}

test "a star that shines through the readout is smeared up its column" {
  var sensor = with_one_star(at(9, 5))
  sensor.set_shutter(true)
  sensor.start_readout()
  while sensor.is_reading {
    sensor.tick(90)
    if sensor.readout.register.size == grid.columns { shine(edit sensor, at(9, 5), 2) }
  }

  expect column_sizes(sensor.readout.picture, 9, [0, 4, 5, 6]) == [2, 2, 200, 0]
  expect sensor.readout.picture[at(9, 0)].all(unit => unit.mishap == :smeared)
  expect ledger(sensor) == [280, 210, 0, 70] and not sensor.is_faithful
}

test "overflow drains take what a neighbor would have" {
  var sensor = Sensor()
  sensor.set_overflow_drains(true)
  sensor.set_shutter(true)
  shine(edit sensor, at(9, 5), 300)
  expect ledger(sensor) == [300, 0, 45, 255]
}

test "light and heat both spill the way that they're sent, unless overflow drains take them" {
  (heading, next) = each(
    (Heading.up, at(9, 4)),
    (Heading.down, at(9, 6)),
    (Heading.left, at(8, 5)),
    (Heading.right, at(10, 5)),
  )

  var sensor = Sensor()
  sensor.set_shutter(true)
  sensor.set_flaw(at(9, 5), :hot_pixel)
  shine(edit sensor, at(9, 5), 255)
  expect sensor.expose(starlight(at(9, 5)), heading) == next
  sensor.warm(at(9, 5), 7, heading)
  expect sensor.buckets.packets[next] == [
    Unit { ..starlight(at(9, 5)), mishap: :spilled },
    Unit { home: at(9, 5), source: :heat, color: 7, mishap: :spilled },
  ]

  sensor.set_overflow_drains(true)
  expect sensor.expose(starlight(at(9, 5)), heading) is none
  sensor.warm(at(9, 5), 7, heading)
  expect ledger(sensor) == [259, 0, 2, 257]
}

test "a flush drains the register too, and abandons the picture" {
  var sensor = with_one_star(at(9, 39))
  sensor.start_readout()
  sensor.tick(90)
  sensor.flush()
  expect ledger(sensor) == [200, 0, 200, 0] and not sensor.is_reading
}

test "a flush leaves the flaws, the shutter and the overflow drains as they were" {
  var sensor = with_one_star(at(9, 39))
  sensor.set_flaw(at(9, 39), :trap)
  sensor.set_shutter(true)
  sensor.set_overflow_drains(true)
  sensor.start_readout()
  sensor.tick(25)
  sensor.flush()
  expect sensor.is_shutter_open and sensor.has_overflow_drains
  expect sensor.defects.flaws[at(9, 39)] == :trap and ledger(sensor) == [200, 0, 200, 0]
}

test "a finished picture is still an exact copy, whatever is done to the sensor afterward" {
  var sensor = with_one_star(at(9, 5))
  read_all(edit sensor)
  picture = sensor.readout.picture
  sensor.set_shutter(true)
  sensor.set_flaw(at(9, 20), :crack)
  shine(edit sensor, at(9, 5), 10)
  sensor.tick(90)
  sensor.flush()
  expect sensor.is_faithful and sensor.readout.picture == picture
}

test "a trap gives a star a tail, which is longer in haste" {
  var (patient, hasty) = (with_one_star(at(9, 5)), with_one_star(at(9, 5)))
  patient.set_flaw(at(9, 20), :trap)
  hasty.set_flaw(at(9, 20), :trap)
  read_all(edit patient, haste: 10)
  read_all(edit hasty, haste: 50)
  expect column_sizes(patient.readout.picture, 9, [1, 2, 3, 4, 5, 6]) == [0, 0, 2, 18, 180, 0]
  expect column_sizes(hasty.readout.picture, 9, [1, 2, 3, 4, 5, 6]) == [6, 13, 25, 50, 100, 0]
  expect hasty.readout.picture[at(9, 3)].all(
    unit => unit.home == at(9, 5) and unit.mishap == :trapped
  )
}

test "a flaw leaves alone the charge that doesn't pass through it" (flaw: Flaw) {
  var sensor = with_one_star(at(9, 5))
  stored = sensor.buckets.packets
  for cell in [at(9, 4), at(8, 20), at(10, 20)] { sensor.set_flaw(cell, flaw) }
  read_all(edit sensor)
  expect sensor.readout.picture == stored and not sensor.is_faithful
}

test "charge in a trap is still on the sensor, until the trap is mended" {
  var sensor = with_one_star(at(9, 39))
  sensor.set_flaw(at(9, 39), :trap)
  sensor.start_readout()
  sensor.tick(25)
  expect sensor.defects.caught[at(9, 39)].size == 50 and ledger(sensor) == [200, 0, 0, 200]
  sensor.set_flaw(at(9, 39), none)
  expect ledger(sensor) == [200, 0, 50, 150]
}

test "a crack drains what passes through it" {
  var sensor = with_one_star(at(9, 5))
  sensor.set_flaw(at(9, 20), :crack)
  read_all(edit sensor)
  expect ledger(sensor) == [200, 0, 200, 0]
}

test "only a hot pixel makes charge in the dark" {
  var sensor = Sensor()
  sensor.set_flaw(at(9, 5), :hot_pixel)
  sensor.set_flaw(at(9, 6), :trap)
  for row in 4..=6 { sensor.warm(at(9, row), 0, :up) }
  expect column_sizes(sensor.buckets.packets, 9, [4, 5, 6]) == [0, 1, 0]
}

// Generated sessions keep to a few cells in the bottom right corner, so that their steps meet.
data Spot { across: Int, up: Int } where 0 <= across < 2 and 0 <= up < 4

fn Spot.cell(self) -> Cell { at(55 - @across, 39 - @up) }

type Step =
  | shutter(Bool)
  | drains(Bool)
  | light(Spot, u8, Heading)
  | warm(Spot)
  | mark(Spot, Flaw?)
  | start
  | ticks(u8, Haste)
  | flush

// `freed` counts the units that ought to have been freed in each cell.
fn play(edit sensor: Sensor, edit freed: List<Int>, step: Step) {
  match step {
    :shutter(is_open) => sensor.set_shutter(is_open)
    :drains(is_on) => sensor.set_overflow_drains(is_on)
    :light(spot, count, heading) => {
      for _ in 0..Int(count) * 3 { _ = sensor.expose(starlight(spot.cell()), heading) }
      if sensor.is_shutter_open { freed[spot.cell()] += Int(count) * 3 }
    }
    :warm(spot) => {
      sensor.warm(spot.cell(), 0, :up)
      if sensor.defects.flaws[spot.cell()] == :hot_pixel { freed[spot.cell()] += 1 }
    }
    :mark(spot, flaw) => sensor.set_flaw(spot.cell(), flaw)
    :start => sensor.start_readout()
    :ticks(count, haste) => for _ in 0..count { sensor.tick(haste) }
    :flush => sensor.flush()
  }
}

test "no streak comes from nowhere, whatever is done to the sensor" (steps: List<Step>) {
  var sensor = Sensor(), freed = List.filled(cell_count, 0)
  sensor.set_shutter(true)
  for step in steps { play(edit sensor, edit freed, step) }
  expect freed.sum() == sensor.collected

  read_all(edit sensor)
  for pixel, packet in sensor.readout.picture {
    for unit in packet {
      // A unit that's out of place can say why, and names a home that really freed it.
      expect unit.home == pixel or unit.mishap != :undisturbed
      freed[unit.home] -= 1
      expect freed[unit.home] >= 0
    }
  }
}

test "a mended, closed sensor reads true at any haste" (steps: List<Step>, haste: Haste) {
  var sensor = Sensor(), freed = List.filled(cell_count, 0)
  sensor.set_shutter(true)
  for step in steps { play(edit sensor, edit freed, step) }
  while sensor.is_reading { sensor.tick(haste) }
  sensor.set_shutter(false)
  for cell in 0..4 * grid.columns { sensor.set_flaw(cell, none) }

  stored = sensor.buckets.packets
  read_all(edit sensor, haste: haste)
  expect sensor.readout.picture == stored and sensor.on_sensor() == 0
}
