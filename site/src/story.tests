import ./rules/helpers { at, starlight }

// A star in column 9 and row 5 has spilled 45 units upward, and the cell beside it has a crack.
fn photographed() -> Sensor {
  var sensor = Sensor()
  sensor.set_shutter(true)
  for _ in 0..300 { _ = sensor.expose(starlight(at(9, 5)), :up) }
  sensor.set_shutter(false)
  sensor.set_flaw(at(10, 5), :crack)
  sensor.start_readout()
  while sensor.is_reading { sensor.tick(0) }
  sensor
}

test "a spill is told from its source" {
  sensor = photographed()
  text = "spilled in from a full bucket. The main source is a star, 1 row down."
  expect of_pixel(sensor, at(9, 4)) == Story {
    title: "Column 10, row 5 has 45 units",
    lines: [Line { mishap: :spilled, units: 45, text }],
  }

  expect of_pixel(sensor, at(9, 5)).title == "Column 10, row 6 has a full 255 units"
  expect of_pixel(sensor, at(9, 5)).lines[0].text == "began right here, chiefly from a star."
}

test "a crack is blamed only for the pixels whose charge has to pass it" {
  sensor = photographed()
  expect [at(10, 4), at(10, 5), at(10, 6), at(9, 4)].map(
    pixel => not of_pixel(sensor, pixel).crack_lines.is_empty()
  ) == [true, true, false, false]
}

expect of_pixel(Sensor(), at(0, 0)).title == "Column 1, row 1 hasn't been read"
expect way_to(at(3, 2), at(5, 9)) == "7 rows up and 2 to the left"
expect way_to(at(6, 9), at(5, 9)) == "1 to the right"
