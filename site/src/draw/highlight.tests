// These tests check what's marked for a touched pixel, with no GPU. page_tests/rings.tests sees
// that it's drawn.
import shading { Camera2d }
import ../rules/charge { Unit }
import ../rules/helpers { at, read_all, snap }
import ../rules/sensor { Sensor }

// The picture is 100 buckets to the right of the sensor, and half its size.
const bench = Stage {
  camera: Camera2d { top_left: vec2(0, 0), size: vec2(140, 50) },
  pixel: 0.1,
  picture_corner: vec2(100, 0),
  picture_scale: 0.5,
}

// Each light is a row of column 10, and how many units fall there. They all spill upward.
fn photograph(lights: [(Int, Int)], cracks: [Int] = [], traps: [Int] = []) -> Readout {
  var sensor = Sensor()
  for (row, units) in lights { snap(edit sensor, at(10, row), units) }
  for row in cracks { sensor.set_flaw(at(10, row), :crack) }
  for row in traps { sensor.set_flaw(at(10, row), :trap) }
  read_all(edit sensor)
  sensor.readout
}

fn rings_of(shown: Highlight, color: Rgb) -> List<Marker> {
  shown.markers.filter(marker => marker.is_ring and marker.color == color)
}

fn rings(shown: Highlight, color: Rgb) -> List<Vec2> { rings_of(shown, color).map(ring => ring.at) }

fn outlines(shown: Highlight) -> List<Vec2> {
  shown.markers.filter(marker => not marker.is_ring).map(marker => marker.at)
}

// The rows whose middles are inside each ring of one color. Every ring has to go round the same
// rows on the sensor and in the picture.
fn ringed_rows(shown: Highlight, color: Rgb) -> List<List<Int>> {
  rings_of(shown, color).chunks(2).map(twins => {
    expect rows_inside(twins[1], bench.in_picture(vec2(9.5, 0.5)), 0.5)
      == rows_inside(twins[0], vec2(9.5, 0.5), 1)
    rows_inside(twins[0], vec2(9.5, 0.5), 1)
  })
}

fn rows_inside(ring: Marker, first: Vec2, spacing: F32) -> List<Int> {
  List.filled_by(40, k => k + 1).filter(row => {
    shapes.box(first + vec2(0, F32(row - 1) * spacing) - ring.at, ring.half_size, ring.rounding) < 0
  })
}

test "a streak's pixel outlines every home of its charge, and rings the chief one from elsewhere" {
  // Row 6 has 100 units of its own, and 10, 50, 20, 40 and 30 from the five full rows below it.
  full = List.filled_by(5, k => (7 + k, 255))
  readout = photograph(full + [(6, 100), (7, 10), (8, 50), (9, 20), (10, 40), (11, 30)])
  shown = highlight_of(bench, readout, at(10, 6))
  homes = [
    vec2(9.5, 5.5), vec2(9.5, 7.5), vec2(9.5, 9.5), vec2(9.5, 10.5), vec2(9.5, 8.5), vec2(9.5, 6.5),
  ]
  touched = vec2(104.75, 2.75)
  expect outlines(shown) == homes[..] + [vec2(9.5, 7.5), vec2(104.75, 3.75), touched]
  expect rings(shown, gold) == [vec2(9.5, 7.5), vec2(104.75, 3.75)] and rings(shown, ice).is_empty()

  // Only the four largest get a thread, and the largest is the brightest.
  expect shown.threads.map(thread => (thread.from, thread.to))
    == homes[..4].map(home => (home, touched))
  expect shown.threads[..2].map(thread => thread.color) == [gold, gold * 0.5]

  // The picture fades wherever the ringed cell's charge didn't go.
  expect (shown.streak[at(10, 6)], shown.streak[at(10, 8)], shown.streak.sum()) == (50, 255, 305)
}

test "a pixel that made a streak rings itself, and shows the whole streak" {
  shown = highlight_of(bench, photograph([(6, 600)]), at(10, 6))
  expect rings(shown, gold) == [vec2(9.5, 5.5), vec2(104.75, 2.75)]
  expect [3, 4, 5, 6, 7].map(row => shown.streak[at(10, row)]) == [0, 90, 255, 255, 0]
}

test "an emptied pixel rings just the crack that drained it, and fades nothing" {
  shown = highlight_of(bench, photograph([(6, 100)], cracks: [21, 31]), at(10, 6))
  expect rings(shown, ice) == [vec2(9.5, 20.5), vec2(104.75, 10.25)] and shown.markers.size == 3
  expect shown.streak.is_empty() and shown.threads.is_empty()
}

// Where the rings go for these rows of column 10: on the sensor, and in the picture.
fn round_rows(rows: [F32]) -> List<Vec2> {
  rows.flat_map(row => [vec2(9.5, row - 0.5), vec2(104.75, row / 2 - 0.25)])
}

test "a trap is ringed in pink by the pixels that it dimmed or brightened, and by no other" {
  readout = photograph([(8, 200)], traps: [31])
  for row in [8, 7, 1] {
    shown = highlight_of(bench, readout, at(10, row))
    expect rings(shown, pink) == round_rows([31]) and rings(shown, ice).is_empty()
    expect rings(shown, gold) == round_rows([8])
  }

  expect rings(highlight_of(bench, readout, at(10, 9)), pink).is_empty()
}

test "every defect that a line counts is ringed in its own color" {
  readout = photograph([(8, 200)], cracks: [31], traps: [20, 21, 22, 23])
  (star, tail) = (highlight_of(bench, readout, at(10, 8)), highlight_of(bench, readout, at(10, 7)))
  expect rings(star, pink) == round_rows([21.5]) and rings(star, ice) == round_rows([31])
  expect rings(tail, pink) == round_rows([20, 22.5]) and rings(tail, ice) == round_rows([31])
}

test "an unbroken run of traps has one outline, and a gap makes two that keep apart" {
  readout = photograph([(8, 200)], traps: [20, 21, 22, 23])
  (star, tail) = (highlight_of(bench, readout, at(10, 8)), highlight_of(bench, readout, at(10, 7)))

  // With nothing near, an outline stands as far off as a ring does, which takes in another row.
  expect ringed_rows(star, pink) == [[19, 20, 21, 22, 23, 24]]
  expect star.markers.count(marker => marker.color == pink) == 2
  expect ringed_rows(tail, pink) == [[20], [22, 23]]
}

type Row = Int where 1 <= it <= 40

test "whatever defects a packet meets, each is inside one ring of its color, and no rings cross" (
  met: List<(Row, Bool)>,
) {
  kinds = Map.of(met, ((row, is_trap)) => (Int(row), is_trap))
  rows = kinds.keys().sorted()
  runs = runs_of(rows.map(row => Toll {
    cell: at(10, row),
    effect: if kinds.get(row) == false {
      :drained
    } else if row % 2 == 1 {
      :added
    } else {
      :held_back
    },
    units: 1,
  }))

  drawn = runs.map(run => run.ring(runs))
  for row, is_trap in kinds {
    round_it = drawn.filter(ring => rows_inside(ring, vec2(9.5, 0.5), 1).has(row))
    expect round_it.map(ring => ring.color) == [if is_trap { pink } else { ice }]
  }

  expect drawn.size == rows.count(row => kinds.get(row - 1) != kinds.get(row))
  for k in 1..drawn.size {
    (upper, lower) = (drawn[k - 1], drawn[k])
    expect lower.at.y - lower.half_size.y - (upper.at.y + upper.half_size.y) > half_line * 1.99
  }
}

test "the gold ring is wider than a trap's only where they share a cell" {
  (trap, is_shared) = each((8, true), (9, false))
  shown = highlight_of(bench, photograph([(8, 200)], traps: [trap]), at(10, 7))
  radii = [gold, pink].map(color => rings_of(shown, color).map(ring => ring.half_size.x))
  widest = if is_shared { 2 } else { ring_radius }
  expect radii == [[widest, widest / 2], [ring_radius, ring_radius / 2]]
}

// A dark that has three units from one row of column 10 in every pixel.
fn dark_from(row: Int) -> List<Packet> {
  List.filled(grid.cell_count, List.filled(3, Unit { home: at(10, row), source: :heat, color: 0 }))
}

test "a corrected pixel keeps its rings, and rings the dark's hot pixel in red if it lost anything" {
  readout = photograph([(8, 200)], traps: [31])
  shown = highlight_of(bench, readout, at(10, 7), dark: dark_from(21))
  expect rings(shown, red) == round_rows([21])
  expect Highlight { ..shown, markers: shown.markers.filter(marker => marker.color != red) }
    == highlight_of(bench, readout, at(10, 7))

  expect rings(highlight_of(bench, readout, at(10, 9), dark: dark_from(21)), red).is_empty()
  expect rings(highlight_of(bench, Readout(), at(10, 7), dark: dark_from(21)), red).is_empty()
}

test "no ring hides another that's round the same cell" {
  (trap, hot) = (each(8, 21), each(8, 21))
  shown =
    highlight_of(bench, photograph([(8, 200)], traps: [trap]), at(10, 7), dark: dark_from(hot))
  drawn = [gold, red, pink].map(color => rings_of(shown, color)[0])
  for k, ring in drawn {
    for other in drawn[..k] {
      expect ring.at != other.at or other.half_size.x - ring.half_size.x > half_line * 3
    }
  }
}

test "a pixel that hasn't been read is only outlined" {
  shown = highlight_of(bench, Readout(), at(10, 6))
  expect shown == Highlight { markers: [box_round(vec2(104.75, 2.75), 0.65, white)] }
}
