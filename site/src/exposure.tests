import ./rules/helpers { at }

fn exposed_to(shining: [Light], steps: Int) -> Sensor {
  var lens = Lens(), sensor = Sensor(), falling = List<Drop>()
  sensor.set_shutter(true)
  for _ in 0..steps {
    lens.expose(edit sensor, edit falling, shining, 0, 1.0 / 60.0)
  }

  sensor
}

fn starlight_in(sensor: Sensor, cell: Cell) -> Int {
  sensor.buckets.packets[cell].count(unit => unit.source == :star)
}

fn star_at(x: F32, y: F32, rate: F32) -> Light {
  Light { source: :star, at: vec2(x, y), color: shading.white, rate }
}

test "a star fills the bucket under it at its own rate" {
  sensor = exposed_to([star_at(30.5, 4.5, 90)], 120)
  expect 179 <= starlight_in(sensor, at(31, 5)) <= 181
  expect 0 < starlight_in(sensor, at(32, 5)) < 20 and starlight_in(sensor, at(34, 5)) == 0
}

test "a star that has set behind the mountains gives no light" {
  expect starlight_in(exposed_to([star_at(30.5, 31.5, 90)], 60), at(31, 32)) == 0
}

test "a very bright star blooms both ways along its column, and much less along its row" {
  sensor = exposed_to([star_at(30.5, 10.5, 3000)], 60)
  expect starlight_in(sensor, at(31, 7)) > 200 and starlight_in(sensor, at(31, 15)) > 200
  expect starlight_in(sensor, at(28, 11)) == 0 and starlight_in(sensor, at(34, 11)) == 0
}

test "light that's too dim to free a unit at each step still adds up" (cell: Cell) {
  expect 28 <= List.filled_by(600, step => whole_units(0.05, cell, step)).sum() <= 32
}

test "a hot pixel fills at its own rate, with the shutter closed" {
  var sensor = Sensor()
  sensor.set_flaw(at(10, 6), :hot_pixel)
  for step in 0..60 { warm(edit sensor, 1.0 / 60.0, step) }
  expect sensor.buckets.packets[at(10, 6)].size == sensor.collected
    and 129 <= sensor.collected <= 131
}

test "drops fall only while the shutter is open" (is_open: Bool) {
  var lens = Lens(), sensor = Sensor(), falling = List<Drop>()
  sensor.set_shutter(is_open)
  lens.expose(edit sensor, edit falling, [], 0, 0.1)
  expect falling.is_empty() == not is_open
}

test "a light's units name the cell that they fell on, and have its source and color" {
  source = each(Source.star, Source.moon, Source.meteor, Source.aircraft, Source.cabin, Source.lamp)
  light = Light { source, at: vec2(30.5, 4.5), color: rgb(1, 0, 0), rate: 120 }
  sensor = exposed_to([light], 30)
  under_it = sensor.buckets.packets[at(31, 5)].count(unit => unit.source == source)
  each_step = light.rate * light.share_at(light.at) * (1.0 / 60.0)
  due = List.filled_by(30, step => whole_units(each_step, at(31, 5), step + 1)).sum()
  expect under_it == due and due > 0
  for cell, packet in sensor.buckets.packets {
    for unit in packet {
      expect unit.home == cell and unit.mishap == :undisturbed
      if unit.source == :sky { continue }
      expect unit.source == source and unpack(unit.color) == rgb(1, 0, 0)
      expect (center_of(cell) - light.at).length() < 3
    }
  }
}

test "the sky's glow catches up with the time, in every cell" {
  var lens = Lens(), sensor = Sensor(), falling = List<Drop>()
  for _ in 0..grid.rows { lens.expose(edit sensor, edit falling, [], 30, 1.0 / 60.0) }
  expect lens.glow == List.filled_by(cell_count, cell => glow_on(cell, 30))
  expect lens.glow != Lens().glow
}

test "spills run up and down about equally, and seldom to either side" {
  headings = List.filled_by(10_000, spill_heading)
  for heading in Heading.all {
    count = headings.count(other => other == heading)
    expect if heading is :up | :down { 4600 < count < 5000 } else { 140 < count < 260 }
  }
}

test "a hot pixel warms in each corner" {
  cell = at(each(1, 56), each(1, 40))
  var sensor = Sensor()
  sensor.set_flaw(cell, :hot_pixel)
  warm(edit sensor, 1, 0)
  expect sensor.buckets.packets[cell].count(unit => unit.source == :heat) == 130
}

test "a hot pixel that's left to overflow blooms along its column, as a star does" {
  var sensor = Sensor()
  sensor.set_flaw(at(10, 6), :hot_pixel)
  warm(edit sensor, 4, 0)
  (above, below) = (sensor.buckets.packets[at(10, 5)], sensor.buckets.packets[at(10, 7)])
  expect above.size > 100 and below.size > 100
}

test "a full bucket's drops are shown going where its charge goes" (has_drains: Bool) {
  var sensor = Sensor(), falling = List<Drop>()
  sensor.set_shutter(true)
  sensor.set_overflow_drains(has_drains)
  pour(
    edit sensor,
    edit falling,
    Beam { cell: at(10, 1), source: :lamp, color: 0, rate: 900 },
    1,
    0,
  )
  ends = falling.filter(drop => drop.kind == :drain).map(drop => drop.to)
  expect not ends.is_empty() and falling.any(drop => drop.kind == :spill) == not has_drains
  expect ends.all(end => (end == vec2(9.5, -1.5)) == not has_drains)
}
