import ./rules/helpers { at }

fn exposed_to(shining: [Light], steps: Int) -> Sensor {
  var lens = Lens(), sensor = Sensor(), falling = List<Drop>()
  sensor.set_shutter(true)
  for _ in 0..steps {
    lens.expose(edit sensor, edit falling, shining, 0, 1.0 / 60.0)
  }

  sensor
}

fn starlight_in(sensor: Sensor, cell: Cell) -> Int {
  sensor.buckets.packets[cell].count(unit => unit.source == :star)
}

fn star_at(x: F32, y: F32, rate: F32) -> Light {
  Light { source: :star, at: vec2(x, y), color: shading.white, rate }
}

test "a star fills the bucket under it at its own rate" {
  sensor = exposed_to([star_at(30.5, 4.5, 90)], 120)
  expect 179 <= starlight_in(sensor, at(30, 4)) <= 181
  expect 0 < starlight_in(sensor, at(31, 4)) < 20 and starlight_in(sensor, at(33, 4)) == 0
}

test "a star that has set behind the mountains gives no light" {
  expect starlight_in(exposed_to([star_at(30.5, 31.5, 90)], 60), at(30, 31)) == 0
}

test "a very bright star blooms both ways along its column, and much less along its row" {
  sensor = exposed_to([star_at(30.5, 10.5, 3000)], 60)
  expect starlight_in(sensor, at(30, 6)) > 200 and starlight_in(sensor, at(30, 14)) > 200
  expect starlight_in(sensor, at(27, 10)) == 0 and starlight_in(sensor, at(33, 10)) == 0
}

test "light that's too dim to free a unit at each step still adds up" (cell: Cell) {
  expect 28 <= List.filled_by(600, step => whole_units(0.05, cell, step)).sum() <= 32
}

test "a hot pixel fills at its own rate, with the shutter closed" {
  var sensor = Sensor()
  sensor.set_flaw(at(9, 5), :hot_pixel)
  for step in 0..60 { warm(edit sensor, 1.0 / 60.0, step) }
  expect sensor.buckets.packets[at(9, 5)].size == sensor.collected
    and 129 <= sensor.collected <= 131
}

test "drops fall only while the shutter is open" (is_open: Bool) {
  var lens = Lens(), sensor = Sensor(), falling = List<Drop>()
  sensor.set_shutter(is_open)
  lens.expose(edit sensor, edit falling, [], 0, 0.1)
  expect falling.is_empty() == not is_open
}
