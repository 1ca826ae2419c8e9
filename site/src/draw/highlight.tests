// These tests check what's marked for a touched pixel, with no GPU. app.tests sees that it's drawn.
import shading { Camera2d }
import ../rules/helpers { at, starlight }
import ../rules/sensor { Sensor }

// The picture is 100 buckets to the right of the sensor, and half its size.
const bench = Stage {
  camera: Camera2d { top_left: vec2(0, 0), size: vec2(140, 50) },
  pixel: 0.1,
  picture_corner: vec2(100, 0),
  picture_scale: 0.5,
}

// Each light is a row of column 9, and how many units fall there. They all spill upward.
fn photograph(lights: [(Int, Int)], cracks: [Int] = []) -> Readout {
  var sensor = Sensor()
  sensor.set_shutter(true)
  for (row, units) in lights {
    for _ in 0..units { _ = sensor.expose(starlight(at(9, row)), :up) }
  }

  sensor.set_shutter(false)
  for row in cracks { sensor.set_flaw(at(9, row), :crack) }
  sensor.start_readout()
  while sensor.is_reading { sensor.tick(0) }
  sensor.readout
}

fn rings(shown: Highlight, color: Rgb) -> List<Vec2> {
  shown.markers.filter(marker => marker.halo > 0 and marker.color == color).map(marker => marker.at)
}

fn outlines(shown: Highlight) -> List<Vec2> {
  shown.markers.filter(marker => marker.halo == 0).map(marker => marker.at)
}

test "a streak's pixel outlines every home of its charge, and rings the chief one from elsewhere" {
  // Row 5 has 100 units of its own, and 10, 50, 20, 40 and 30 from the five full rows below it.
  full = List.filled_by(5, k => (6 + k, 255))
  readout = photograph(full + [(5, 100), (6, 10), (7, 50), (8, 20), (9, 40), (10, 30)])
  shown = highlight_of(bench, readout, at(9, 5))
  homes = [
    vec2(9.5, 5.5), vec2(9.5, 7.5), vec2(9.5, 9.5), vec2(9.5, 10.5), vec2(9.5, 8.5), vec2(9.5, 6.5),
  ]
  touched = vec2(104.75, 2.75)
  expect outlines(shown) == homes[..] + [touched]
  expect rings(shown, gold) == [vec2(9.5, 7.5), vec2(104.75, 3.75)] and rings(shown, ice).is_empty()

  // Only the four largest get a thread, and the largest is the brightest.
  expect shown.threads.map(thread => (thread.from, thread.to))
    == homes[..4].map(home => (home, touched))
  expect shown.threads[..2].map(thread => thread.color) == [gold, gold * 0.5]

  // The picture fades wherever the ringed cell's charge didn't go.
  expect (shown.streak[at(9, 5)], shown.streak[at(9, 7)], shown.streak.sum()) == (50, 255, 305)
}

test "a pixel that made a streak rings itself, and shows the whole streak" {
  shown = highlight_of(bench, photograph([(5, 600)]), at(9, 5))
  expect rings(shown, gold) == [vec2(9.5, 5.5), vec2(104.75, 2.75)]
  expect [2, 3, 4, 5, 6].map(row => shown.streak[at(9, row)]) == [0, 90, 255, 255, 0]
}

test "an emptied pixel rings just the crack that drained it, and fades nothing" {
  shown = highlight_of(bench, photograph([(5, 100)], cracks: [20, 30]), at(9, 5))
  expect rings(shown, ice) == [vec2(9.5, 20.5), vec2(104.75, 10.25)] and shown.markers.size == 3
  expect shown.streak.is_empty() and shown.threads.is_empty()
}

test "a pixel that hasn't been read is only outlined" {
  shown = highlight_of(bench, Readout(), at(9, 5))
  expect shown
    == Highlight { markers: [Marker { at: vec2(104.75, 2.75), size: 0.65, color: white }] }
}
