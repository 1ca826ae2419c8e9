import ./helpers { at, column_sizes, starlight }

fn shine(edit sensor: Sensor, home: Cell, count: Int) {
  for _ in 0..count { _ = sensor.expose(starlight(home), :up) }
}

// A sensor that has had 200 units from one star, and whose shutter has closed again.
fn with_one_star(home: Cell) -> Sensor {
  var sensor = Sensor()
  sensor.set_shutter(true)
  shine(edit sensor, home, 200)
  sensor.set_shutter(false)
  sensor
}

fn read_all(edit sensor: Sensor) {
  sensor.start_readout()
  while sensor.is_reading { sensor.tick() }
}

fn ledger(sensor: Sensor) -> List<Int> {
  [sensor.collected, sensor.read_out, sensor.drained, sensor.on_sensor()]
}

test "a closed shutter lets no light in" {
  var sensor = Sensor()
  shine(edit sensor, at(9, 5), 10)
  expect ledger(sensor) == [0, 0, 0, 0]
}

test "readout copies what was stored, and leaves the sensor empty" {
  var sensor = with_one_star(at(9, 5))
  stored = sensor.buckets.packets
  read_all(edit sensor)
  expect sensor.readout.picture == stored and sensor.is_faithful
  expect ledger(sensor) == [200, 200, 0, 0]
}

test "the counter takes one packet at each tick" {
  var sensor = with_one_star(at(53, 39))
  sensor.start_readout()
  for _ in 0..3 { sensor.tick() }
  expect sensor.readout.picture.size == 2 and ledger(sensor) == [200, 0, 0, 200]
  sensor.tick()
  expect sensor.readout.picture.size == 3 and ledger(sensor) == [200, 200, 0, 0]
}

test "a star that shines through the readout is smeared up its column" {
  var sensor = with_one_star(at(9, 5))
  sensor.set_shutter(true)
  sensor.start_readout()
  while sensor.is_reading {
    sensor.tick()
    if sensor.readout.register.size == grid.columns { shine(edit sensor, at(9, 5), 2) }
  }

  expect column_sizes(sensor.readout.picture, 9, [0, 4, 5, 6]) == [2, 2, 200, 0]
  expect sensor.readout.picture[at(9, 0)].all(unit => unit.mishap == :smeared)
  expect ledger(sensor) == [280, 210, 0, 70] and not sensor.is_faithful
}

test "overflow drains take what a neighbor would have" {
  var sensor = Sensor()
  sensor.set_overflow_drains(true)
  sensor.set_shutter(true)
  shine(edit sensor, at(9, 5), 300)
  expect ledger(sensor) == [300, 0, 45, 255]
}

test "a flush drains the register too, and abandons the picture" {
  var sensor = with_one_star(at(9, 39))
  sensor.start_readout()
  sensor.tick()
  sensor.flush()
  expect ledger(sensor) == [200, 0, 200, 0] and not sensor.is_reading
}
