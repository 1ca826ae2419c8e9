import ./march { Pace }
import ./rules/helpers { at, starlight }

// A star in column 9 and row 5 has spilled 45 units upward, and the cell beside it has a crack.
fn photographed() -> Sensor {
  var sensor = Sensor()
  sensor.set_shutter(true)
  for _ in 0..300 { _ = sensor.expose(starlight(at(9, 5)), :up) }
  sensor.set_shutter(false)
  sensor.set_flaw(at(10, 5), :crack)
  sensor.start_readout()
  while sensor.is_reading { sensor.tick(0) }
  sensor
}

test "a spill is told from its source" {
  sensor = photographed()
  text = "spilled in from a full bucket. The main source is a star, 1 row down."
  expect of_pixel(sensor, at(9, 4)) == Story {
    title: "Column 10, row 5 has 45 units",
    lines: [Line { mishap: :spilled, units: 45, text }],
  }

  expect of_pixel(sensor, at(9, 5)).title == "Column 10, row 6 has a full 255 units"
  expect of_pixel(sensor, at(9, 5)).lines[0].text == "began right here, chiefly from a star."
}

test "a crack is blamed only for the pixels whose charge has to pass it" {
  sensor = photographed()
  expect [at(10, 4), at(10, 5), at(10, 6), at(9, 4)].map(
    pixel => not of_pixel(sensor, pixel).crack_lines.is_empty()
  ) == [true, true, false, false]
}

expect of_pixel(Sensor(), at(0, 0)).title == "Column 1, row 1 hasn't been read"
expect way_to(at(3, 2), at(5, 9)) == "7 rows up and 2 to the left"
expect way_to(at(6, 9), at(5, 9)) == "1 to the right"

// ## Cracks
// These tests keep to column 12, and count columns and rows from 1, as the page's words do.

fn in_row(row: Int) -> Cell { at(11, row - 1) }

fn shine(edit sensor: Sensor, cell: Cell, units: Int) {
  sensor.set_shutter(true)
  for _ in 0..units { _ = sensor.expose(starlight(cell), :up) }
  sensor.set_shutter(false)
}

// The bucket in row 8 holds 200 units, and the others are empty.
fn with_cracks(rows: [Int]) -> Sensor {
  var sensor = Sensor()
  shine(edit sensor, in_row(8), 200)
  for row in rows { sensor.set_flaw(in_row(row), :crack) }
  sensor
}

fn read_until(edit sensor: Sensor, shifts: Int) {
  sensor.start_readout()
  while sensor.readout.cells_taken() < shifts * grid.columns { sensor.tick(Pace.march.haste) }
}

fn read_all(edit sensor: Sensor) {
  sensor.start_readout()
  while sensor.is_reading { sensor.tick(Pace.march.haste) }
}

fn story_in(sensor: Sensor, row: Int) -> Story { of_pixel(sensor, in_row(row)) }

test "a pixel names the crack that drained it, mended or not, until the next readout" {
  var sensor = with_cracks([31])
  read_all(edit sensor)
  told = story_in(sensor, 8)
  expect told == Story {
    title: "Column 12, row 8 has 0 units",
    crack_lines: ["A crack in column 12, row 31 drained 200 units on the march."],
  }

  expect story_in(sensor, 9) == Story { title: "Column 12, row 9 has 0 units" }
  sensor.set_flaw(in_row(31), none)
  expect story_in(sensor, 8) == told
  read_all(edit sensor)
  expect story_in(sensor, 8) == Story { title: "Column 12, row 8 has 0 units" }
}

test "a crack that finds the packet empty isn't named" {
  var sensor = with_cracks([20, 31])
  read_all(edit sensor)
  expect story_in(sensor, 8).crack_lines
    == ["A crack in column 12, row 20 drained 200 units on the march."]
}

test "a crack made during the march is named only by the packets that were still above it" {
  var sensor = with_cracks([])
  shine(edit sensor, in_row(29), 100)
  read_until(edit sensor, 10)
  sensor.set_flaw(in_row(31), :crack)
  expect story_in(sensor, 8) == Story { title: "Column 12, row 8 hasn't been read" }

  read_all(edit sensor)
  expect story_in(sensor, 29).title == "Column 12, row 29 has 100 units"
  expect story_in(sensor, 29).crack_lines.is_empty()
  expect story_in(sensor, 8).crack_lines
    == ["A crack in column 12, row 31 drained 200 units on the march."]
}

test "each pixel of a trap's tail says what the crack took from its own packet" {
  var sensor = with_cracks([31])
  sensor.set_flaw(in_row(20), :trap)
  read_all(edit sensor)
  amounts = [
    "1 unit", "2 units", "3 units", "6 units", "13 units", "25 units", "50 units", "100 units",
  ]
  for row in 1..=8 {
    expect story_in(sensor, row) == Story {
      title: "Column 12, row {row} has 0 units",
      crack_lines: ["A crack in column 12, row 31 drained {amounts[row - 1]} on the march."],
    }
  }
}

test "a packet that's drained twice names both cracks, in the order that it met them" {
  var sensor = with_cracks([20, 31])
  read_until(edit sensor, 15)
  shine(edit sensor, in_row(23), 1)
  read_all(edit sensor)
  expect story_in(sensor, 8).crack_lines == [
    "A crack in column 12, row 20 drained 200 units on the march.",
    "A crack in column 12, row 31 drained 1 unit on the march.",
  ]
}
