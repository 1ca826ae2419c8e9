import ./march { Pace }
import ./rules/charge { Unit }
import ./rules/defects { Flaw, Haste }
import ./rules/helpers { at, march_rows, read_all, shine, snap }

// A star in column 10 and row 6 has spilled 45 units upward, and the cell beside it has a crack.
// That cell and the ones above and below it each held one unit.
fn photographed() -> Sensor {
  var sensor = Sensor()
  sensor.set_shutter(true)
  shine(edit sensor, at(10, 6), 300)
  for row in 5..=7 { shine(edit sensor, at(11, row), 1) }
  sensor.set_shutter(false)
  sensor.set_flaw(at(11, 6), :crack)
  read_all(edit sensor, haste: 0)
  sensor
}

test "a spill is told from its source" {
  sensor = photographed()
  text = "spilled in from a full bucket. The main source is a star, 1 row down."
  expect of_pixel(sensor.readout, at(10, 5)) == Story {
    title: "Column 10, row 5 has 45 units",
    lines: [Line { mishap: :spilled, units: 45, text }],
  }

  expect of_pixel(sensor.readout, at(10, 6)).title == "Column 10, row 6 has a full 255 units"
  expect of_pixel(sensor.readout, at(10, 6)).lines[0].text
    == "began right here, chiefly from a star."
}

test "a pixel with charge from every mishap tells of each, largest first" {
  var sensor = Sensor()
  sensor.set_shutter(true)
  for _ in 0..258 {
    _ = sensor.expose(Unit { home: at(11, 6), source: :lamp, color: 0 }, :left)
  }

  for _ in 0..2 {
    _ = sensor.expose(Unit { home: at(10, 6), source: :sky, color: 0 }, :up)
  }

  for _ in 0..40 {
    _ = sensor.expose(Unit { home: at(10, 7), source: :moon, color: 0 }, :up)
  }

  sensor.set_flaw(at(10, 7), :trap)
  sensor.start_readout()
  sensor.tick(25)
  while not sensor.readout.register.is_empty() { sensor.tick(0) }
  sensor.tick(0)
  _ = sensor.expose(Unit { home: at(10, 8), source: :meteor, color: 0 }, :up)
  while sensor.is_reading { sensor.tick(0) }

  story = of_pixel(sensor.readout, at(10, 6))
  expect story.title == "Column 10, row 6 has 16 units"
  expect story.lines.map(line => "{line.units} {line.text}") == [
    "10 left a trap too late. The main source is the moon, 1 row down.",
    "3 spilled in from a full bucket. The main source is the lamp, 1 to the right.",
    "2 began right here, chiefly from the night's glow.",
    "1 joined on the march. The main source is a meteor, 2 rows down.",
  ]
}

test "a light that's spread over many cells is the main source, if it gave the most" {
  // Four full buckets each spill 5 units of moonlight upward, and the one below them 6 of a star's.
  var sensor = Sensor()
  sensor.set_shutter(true)
  for row in 7..=11 { shine(edit sensor, at(10, row), 255) }

  for row in 7..=10 {
    for _ in 0..5 {
      _ = sensor.expose(Unit { home: at(10, row), source: :moon, color: 0 }, :up)
    }
  }

  snap(edit sensor, at(10, 11), 6)
  read_all(edit sensor)
  expect of_pixel(sensor.readout, at(10, 6)).lines.map(line => "{line.units} {line.text}") == [
    "26 spilled in from a full bucket. The main source is the moon. The strongest spot is a star, 5 rows down.",
  ]
}

// Charge that strays into a pixel from one of the four rows below it.
data Stray { rows_down: Int, source: Source, units: Int }
  where 1 <= rows_down <= 4 and 1 <= units <= 9

test "whatever strays into a pixel, no light gave more than the one that's called its main source" (
  strays: List<Stray>,
) {
  (pixel, mishap) = (at(10, 6), each(Mishap.spilled, Mishap.trapped, Mishap.smeared, Mishap.stayed))
  packet = strays.flat_map(stray => {
    List.filled(stray.units, Unit {
      home: at(10, 6 + stray.rows_down),
      source: stray.source,
      color: 0,
      mishap,
    })
  })

  for share in trace.shares(packet, pixel) {
    [named] = Source.all.filter(
      source => tell(share, pixel).contains("main source is {name_of(source)}")
    ) else panic("A line has to name one main source.")
    given = Source.all.map(source => packet.count(unit => unit.source == source))
    expect given[Int(named)] == given.max()
  }
}

test "only a bucket that's filled to the brim is called full" {
  (units, amount) = each((1, "1 unit"), (254, "254 units"), (255, "a full 255 units"))
  var sensor = Sensor()
  snap(edit sensor, at(56, 40), units)
  read_all(edit sensor)
  expect of_pixel(sensor.readout, at(56, 40)).title == "Column 56, row 40 has {amount}"
}

test "each source has its own name" {
  expect Source.all.map(source => "{source.name}: {name_of(source)}") == [
    "sky: the night's glow", "star: a star", "moon: the moon", "meteor: a meteor",
    "aircraft: an aircraft", "cabin: the cabin's window", "lamp: the lamp", "heat: a hot pixel",
    "cosmic_ray: a cosmic ray",
  ]
}

test "a crack is blamed only for the pixels whose charge passed through it" {
  sensor = photographed()
  expect [at(11, 5), at(11, 6), at(11, 7), at(10, 5)].map(
    pixel => not of_pixel(sensor.readout, pixel).defect_lines.is_empty()
  ) == [true, true, false, false]
}

expect of_pixel(Readout(), at(1, 1)).title == "Column 1, row 1 hasn't been read"
expect way_to(at(4, 3), at(6, 10)) == "7 rows up and 2 to the left"
expect way_to(at(7, 10), at(6, 10)) == "1 to the right"

// ## Cracks
// These tests keep to column 12.

fn in_row(row: Int) -> Cell { at(12, row) }

// The bucket in row 8 holds 200 units, and the others are empty.
fn with_cracks(rows: [Int]) -> Sensor {
  var sensor = Sensor()
  snap(edit sensor, in_row(8), 200)
  for row in rows { sensor.set_flaw(in_row(row), :crack) }
  sensor
}

fn story_in(sensor: Sensor, row: Int) -> Story { of_pixel(sensor.readout, in_row(row)) }

test "a pixel names the crack that drained it, mended or not, until the next readout" {
  var sensor = with_cracks([31])
  read_all(edit sensor)
  told = story_in(sensor, 8)
  expect told == Story {
    title: "Column 12, row 8 has 0 units",
    defect_lines: ["A crack in column 12, row 31 drained 200 units on the march."],
  }

  expect story_in(sensor, 9) == Story { title: "Column 12, row 9 has 0 units" }
  sensor.set_flaw(in_row(31), none)
  expect story_in(sensor, 8) == told
  read_all(edit sensor)
  expect story_in(sensor, 8) == Story { title: "Column 12, row 8 has 0 units" }
}

test "a crack that finds the packet empty isn't named" {
  var sensor = with_cracks([20, 31])
  read_all(edit sensor)
  expect story_in(sensor, 8).defect_lines
    == ["A crack in column 12, row 20 drained 200 units on the march."]
}

test "a crack made during the march is named only by the packets that were still above it" {
  var sensor = with_cracks([])
  snap(edit sensor, in_row(29), 100)
  march_rows(edit sensor, 10)
  sensor.set_flaw(in_row(31), :crack)
  expect story_in(sensor, 8) == Story { title: "Column 12, row 8 hasn't been read" }

  read_all(edit sensor)
  expect story_in(sensor, 29).title == "Column 12, row 29 has 100 units"
  expect story_in(sensor, 29).defect_lines.is_empty()
  expect story_in(sensor, 8).defect_lines
    == ["A crack in column 12, row 31 drained 200 units on the march."]
}

test "a drained packet names and rings no crack while it waits in the register" {
  var sensor = with_cracks([31])
  march_rows(edit sensor, 33)
  while sensor.readout.picture.size <= in_row(8) {
    expect story_in(sensor, 8) == Story { title: "Column 12, row 8 hasn't been read" }
    expect sensor.readout.blame(in_row(8)).is_empty()
    sensor.tick(Pace.march.haste)
  }

  expect story_in(sensor, 8).defect_lines.size == 1
}

test "each pixel of a trap's tail says what the trap and then the crack did to its own packet" {
  var sensor = with_cracks([31])
  sensor.set_flaw(in_row(20), :trap)
  read_all(edit sensor)
  amounts = [
    "1 unit", "2 units", "3 units", "6 units", "13 units", "25 units", "50 units", "100 units",
  ]
  for row in 1..=8 {
    verb = if row == 8 { "held back" } else { "added" }
    expect story_in(sensor, row) == Story {
      title: "Column 12, row {row} has 0 units",
      defect_lines: [
        "A trap in column 12, row 20 {verb} {amounts[row - 1]} on the march.",
        "A crack in column 12, row 31 drained {amounts[row - 1]} on the march.",
      ],
    }
  }
}

test "a packet that's drained twice names both cracks, in the order that it met them" {
  var sensor = with_cracks([20, 31])
  march_rows(edit sensor, 15)
  snap(edit sensor, in_row(23), 1)
  read_all(edit sensor)
  expect story_in(sensor, 8).defect_lines == [
    "A crack in column 12, row 20 drained 200 units on the march.",
    "A crack in column 12, row 31 drained 1 unit on the march.",
  ]
}

// One unit falls on the packet for row 8 as it reaches each of these cracks.
fn drained_by(rows: [Int]) -> Sensor {
  var sensor = with_cracks(rows)
  for row in rows {
    march_rows(edit sensor, row - 8)
    snap(edit sensor, in_row(row), 1)
  }

  read_all(edit sensor)
  sensor
}

test "three cracks get a line each, and four share one" {
  expect story_in(drained_by([20, 22, 31]), 8).defect_lines == [
    "A crack in column 12, row 20 drained 201 units on the march.",
    "A crack in column 12, row 22 drained 1 unit on the march.",
    "A crack in column 12, row 31 drained 1 unit on the march.",
  ]

  expect story_in(drained_by([20, 22, 31, 40]), 8).defect_lines
    == ["4 cracks in column 12, rows 20 to 40, drained 204 units on the march."]
}

// ## Traps

fn read_through(traps: [Int], cracks: [Int] = []) -> Sensor {
  var sensor = with_cracks(cracks)
  for row in traps { sensor.set_flaw(in_row(row), :trap) }
  read_all(edit sensor)
  sensor
}

// All that a pixel says below its title.
fn all_lines(sensor: Sensor, row: Int) -> List<Text> {
  charge_lines(sensor, row) + story_in(sensor, row).defect_lines
}

test "a pixel names the trap that dimmed or brightened it, whatever is scratched or mended later" {
  var sensor = read_through([31])
  for _ in 0..2 {
    expect all_lines(sensor, 8) == [
      "100 began right here, chiefly from a star.",
      "A trap in column 12, row 31 held back 100 units on the march.",
    ]

    expect all_lines(sensor, 7) == [
      "50 left a trap too late. The main source is a star, 1 row down.",
      "A trap in column 12, row 31 added 50 units on the march.",
    ]

    expect story_in(sensor, 1).defect_lines
      == ["A trap in column 12, row 31 added 1 unit on the march."]
    expect all_lines(sensor, 9).is_empty()
    sensor.set_flaw(in_row(31), none)
    sensor.set_flaw(in_row(20), :trap)
  }
}

test "four traps share a line, and one that left a packet the same size isn't named" {
  sensor = read_through([20, 21, 22, 23])
  expect story_in(sensor, 8).title == "Column 12, row 8 has 13 units"
  expect story_in(sensor, 8).defect_lines
    == ["4 traps in column 12, rows 20 to 23, held back 187 units on the march."]
  expect story_in(sensor, 7).title == "Column 12, row 7 has 25 units"
  expect story_in(sensor, 7).defect_lines == [
    "A trap in column 12, row 20 added 50 units on the march.",
    "A trap in column 12, row 22 held back 12 units on the march.",
    "A trap in column 12, row 23 held back 13 units on the march.",
  ]
}

test "more than three defects are told as cracks, traps that held back, and traps that added" {
  sensor = read_through([20, 21, 22, 23], cracks: [31])
  expect story_in(sensor, 7) == Story {
    title: "Column 12, row 7 has 0 units",
    defect_lines: [
      "A crack in column 12, row 31 drained 25 units on the march.",
      "2 traps in column 12, rows 22 to 23, held back 25 units on the march.",
      "A trap in column 12, row 20 added 50 units on the march.",
    ],
  }
}

test "a trap isn't said to have added the light that landed in its cell" {
  var sensor = Sensor()
  sensor.set_flaw(in_row(31), :trap)
  march_rows(edit sensor, 23)
  snap(edit sensor, in_row(31), 40)
  read_all(edit sensor)
  expect all_lines(sensor, 8) == [
    "20 joined on the march. The main source is a star, 23 rows down.",
    "A trap in column 12, row 31 held back 20 units on the march.",
  ]
}

// ## Charge from an earlier readout

fn charge_lines(sensor: Sensor, row: Int) -> List<Text> {
  story_in(sensor, row).lines.map(line => "{line.units} {line.text}")
}

// Light fell on row 5 halfway through a readout, and has been marched as far as row 25.
fn with_leftovers() -> Sensor {
  var sensor = Sensor()
  march_rows(edit sensor, 20)
  snap(edit sensor, in_row(5), 30)
  read_all(edit sensor)
  sensor
}

test "an exact copy says that light from the last march stayed behind, unless it was flushed" {
  var (sensor, flushed) = (with_leftovers(), with_leftovers())
  read_all(edit sensor)
  expect sensor.is_exact and story_in(sensor, 25).defect_lines.is_empty()
  expect charge_lines(sensor, 25)
    == ["30 stayed behind from an earlier readout. The main source is a star, 20 rows up."]
  expect trace.root(sensor.readout.picture[in_row(25)], in_row(25)) == in_row(5)

  flushed.flush()
  read_all(edit flushed)
  expect story_in(flushed, 25) == Story { title: "Column 12, row 25 has 0 units" }
}

test "an exact copy says that the last march's tail stayed behind, and blames no trap" {
  var sensor = Sensor()
  snap(edit sensor, in_row(1), 200)
  sensor.set_flaw(in_row(31), :trap)
  read_all(edit sensor)
  sensor.set_flaw(in_row(31), none)
  read_all(edit sensor)
  expect sensor.is_exact and sensor.readout.blame(in_row(40)).is_empty()
  expect charge_lines(sensor, 40)
    == ["50 stayed behind from an earlier readout. The main source is a star, 39 rows up."]
}

test "charge that stayed behind, and that a trap then catches, left a trap too late" {
  var sensor = with_leftovers()
  sensor.set_flaw(in_row(31), :trap)
  read_all(edit sensor)
  expect all_lines(sensor, 25) == [
    "15 stayed behind from an earlier readout. The main source is a star, 20 rows up.",
    "A trap in column 12, row 31 held back 15 units on the march.",
  ]

  expect all_lines(sensor, 24) == [
    "8 left a trap too late. The main source is a star, 19 rows up.",
    "A trap in column 12, row 31 added 8 units on the march.",
  ]
}

test "charge that's still in a trap when a readout ends hasn't stayed behind" {
  var sensor = Sensor()
  snap(edit sensor, in_row(1), 200)
  sensor.set_flaw(in_row(40), :trap)
  for _ in 0..2 { read_all(edit sensor) }
  expect charge_lines(sensor, 40)
    == ["50 left a trap too late. The main source is a star, 39 rows up."]
}

test "a spill can stay behind, and charge that stays in its own pixel began right there" {
  var sensor = Sensor()
  march_rows(edit sensor, 40)
  snap(edit sensor, in_row(5), 300)
  expect sensor.buckets.packets[in_row(5)].all(unit => unit.mishap == :smeared)
  for _ in 0..2 { read_all(edit sensor) }
  expect charge_lines(sensor, 5) == ["255 began right here, chiefly from a star."]
  expect charge_lines(sensor, 4)
    == ["45 stayed behind from an earlier readout. The main source is a star, 1 row down."]
}

test "charge that stayed behind has a line of its own, in order of size among the others" {
  var sensor = with_leftovers()
  snap(edit sensor, in_row(25), 7)
  march_rows(edit sensor, 3)
  snap(edit sensor, in_row(28), 40)
  read_all(edit sensor)
  expect charge_lines(sensor, 25) == [
    "40 joined on the march. The main source is a star, 3 rows down.",
    "30 stayed behind from an earlier readout. The main source is a star, 20 rows up.",
    "7 began right here, chiefly from a star.",
  ]
}

// ## Corrected pixels

// Column 31, row 11 has some of the night's glow, and then marches through a hot pixel in row 31.
fn streaked(glow: Int, heat: Int) -> Readout {
  var sensor = Sensor()
  sensor.set_shutter(true)
  for _ in 0..glow {
    _ = sensor.expose(Unit { home: at(31, 11), source: :sky, color: 0 }, :up)
  }

  sensor.set_shutter(false)
  sensor.set_flaw(at(31, 31), :hot_pixel)
  march_rows(edit sensor, 20)
  for _ in 0..heat { sensor.warm(at(31, 31), 0, :up) }
  read_all(edit sensor)
  sensor.readout
}

test "a corrected pixel keeps its lines, and says what's left and what the dark takes away" {
  (raw, pixel) = (streaked(22, 21), at(31, 11))
  story = of_view(raw, streaked(0, 23).picture, pixel)
  expect story.title == "Column 31, row 11 has 20 units left"
  expect story.lines.map(line => "{line.units} {line.text}") == [
    "22 began right here, chiefly from the night's glow.",
    "21 joined on the march. The main source is a hot pixel, 20 rows down.",
  ]

  expect story.dark_line == "The dark frame takes away 23 of 43 units."
  expect of_view(raw, [], pixel) == of_pixel(raw, pixel)
  expect of_view(Readout(), raw.picture, pixel)
    == Story { title: "Column 31, row 11 hasn't been read" }
}

test "the dark takes no more than there is, and only a full pixel's light is said to be lost" {
  lost = "The pixel was full, so its true light is lost."
  (raw, dark, left, taken) = each<(Int, Int, Text, Text?)>(
    (10, 23, "0 units", "10 of 10 units."),
    (1, 1, "0 units", "1 of 1 unit."),
    (254, 253, "1 unit", "253 of 254 units."),
    (255, 1, "254 units", "1 of 255 units. {lost}"),
    (255, 0, "255 units", none),
    (0, 23, "0 units", none),
  )

  story = of_view(streaked(raw, 0), streaked(0, dark).picture, at(31, 11))
  expect story.title == "Column 31, row 11 has {left} left"
  expect story.dark_line == taken.map(amount => "The dark frame takes away {amount}")
}

// ## Random sessions
// Generated sessions keep to the last two columns and a few rows, so that their steps meet.
const busy_rows = [1, 2, 20, 38, 39, 40]

data Spot { column: Int, level: Int } where 55 <= column <= 56 and 0 <= level < 6

fn Spot.cell(self) -> Cell { at(@column, busy_rows[@level]) }

type Step =
  | light(Spot, u8)
  | glow
  | crack(Spot)
  | scratch(Spot)
  | mark(Spot, Flaw?)
  | start
  | ticks(u8, Haste)
  | shifts(u8, Haste)
  | flush

data Note { row: Int, noun: Text, verb: Text, units: Int }

// A model in which a label rides along with each packet, and gets a note at each defect. Labels are
// in rows, with the top one first. `arrived` has those that have left the grid.
type Labels { riding: List<List<List<Note>>>, arrived: List<List<List<Note>>> = [] }

fn blank_row() -> List<List<Note>> { List.filled(grid.columns, List<Note>()) }

fn read_label(notes: [Note], column: Int) -> List<Text> {
  if notes.size <= 3 { return notes.map(note => sentence([note], column)) }
  ["drained", "held back", "added"]
    .map(verb => notes.filter(note => note.verb == verb))
    .filter(group => not group.is_empty())
    .map(group => sentence(group, column))
}

fn sentence(notes: [Note], column: Int) -> Text {
  (rows, units) = (notes.map(note => note.row).sorted(), notes.sum(note => note.units))
  amount = if units == 1 { "1 unit" } else { "{units.with_commas()} units" }
  (noun, deed) = (notes[0].noun, "{notes[0].verb} {amount} on the march.")
  if rows is [row] { return "A {noun} in column {column}, row {row} {deed}" }
  "{rows.size} {noun}s in column {column}, rows {rows[0]} to {rows[rows.size - 1]}, {deed}"
}

fn Labels.new() -> Labels { Labels { riding: List.filled(grid.rows, blank_row()) } }

fn Labels.shift(edit self, sensor: Sensor, haste: Haste) {
  for row in 1..=grid.rows {
    for column in 55..=56 {
      cell = at(column, row)
      (came_with, caught) = (sensor.buckets.packets[cell].size, sensor.defects.caught[cell].size)
      (noun, left_with) = match sensor.defects.flaws[cell] {
        some(:crack) => ("crack", 0)
        some(:trap) => ("trap", min(came_with + caught - (came_with + caught) * haste / 100, 255))
        else => continue
      }

      if left_with == came_with { continue }
      verb = if noun == "crack" {
        "drained"
      } else if left_with < came_with {
        "held back"
      } else {
        "added"
      }

      @riding[row - 1][column - 1].push(Note {
        row,
        noun,
        verb,
        units: (left_with - came_with).abs(),
      })
    }
  }

  @arrived.insert(0, @riding.remove(grid.rows - 1))
  @riding.insert(0, blank_row())
}

// `told` is what each pixel of this picture said when it was first seen to have been counted.
type Session { sensor: Sensor, labels: Labels, told: Map<Cell, Story> = Map() }

fn Session.tick(edit self, haste: Haste) {
  if @sensor.is_reading and @sensor.readout.register.is_empty() { @labels.shift(@sensor, haste) }
  @sensor.tick(haste)
}

fn Session.play(edit self, step: Step) {
  is_new_picture = if @sensor.is_reading { step is :flush } else { step is :start }
  if is_new_picture { (@labels, @told) = (Labels(), Map()) }
  match step {
    :light(spot, units) => snap(edit @sensor, spot.cell(), Int(units) * 2)
    :glow => for row in 1..=grid.rows {
      for column in 55..=56 { snap(edit @sensor, at(column, row), 1 + (row - 1) % 3) }
    }
    :crack(spot) => @sensor.set_flaw(spot.cell(), :crack)
    :scratch(spot) => for row in busy_rows[spot.level]..=min(busy_rows[spot.level] + 4, grid.rows) {
      @sensor.set_flaw(at(spot.column, row), :trap)
    }
    :mark(spot, flaw) => @sensor.set_flaw(spot.cell(), flaw)
    :start => @sensor.start_readout()
    :ticks(count, haste) => for _ in 0..count { @tick(haste) }
    :shifts(count, haste) => for _ in 0..Int(count) % 41 * (grid.columns + 1) { @tick(haste) }
    :flush => @sensor.flush()
  }

  for row in 1..=grid.rows {
    for column in 55..=56 { @check_pixel(column, row) }
  }
}

fn Session.check_pixel(edit self, column: Int, row: Int) {
  pixel = at(column, row)
  story = of_pixel(@sensor.readout, pixel)
  if pixel >= @sensor.readout.picture.size {
    expect story.defect_lines.is_empty()
    return
  }

  expect story == @told.get_or_insert(pixel, story)
  notes = @labels.arrived[row - 1 - (grid.rows - @labels.arrived.size)][column - 1]
  expect story.defect_lines == read_label(notes, column)
}

// What a pixel's lines say that defects added, less what they say that defects took.
fn gain_told(story: Story) -> Int {
  story.defect_lines.sum(line => {
    amount = line.cut_text(" unit").0.cut_last(' ').1 else panic("no amount")
    units = amount.replace(",", "").to_int() else panic("no number")
    if line.contains(" added ") { units } else { -units }
  })
}

test "with no new charge, a pixel's words account for all that its defects took or gave" (
  before: List<Step>,
  marks: List<(Cell, Flaw?, Haste)>,
) {
  var session = Session { sensor: Sensor(), labels: Labels() }
  for step in before + [:shifts(40, 50), :glow] { session.play(step) }

  // Defects come and go in the last column as the rows march, at a haste that keeps changing.
  var sensor = take session.sensor
  held = sensor.buckets.packets.map(packet => packet.size)
  sensor.start_readout()
  for (cell, flaw, haste) in marks {
    if flaw != :hot_pixel { sensor.set_flaw(at(56, grid.row_of(cell) + 1), flaw) }
    for _ in 0..=grid.columns { sensor.tick(haste) }
  }

  while sensor.is_reading { sensor.tick(Pace.march.haste) }
  for row in 1..=grid.rows {
    pixel = at(56, row)
    story = of_pixel(sensor.readout, pixel)
    expect story.lines.sum(line => line.units) == held[pixel] + gain_told(story)
    expect story.defect_lines.size <= 3
  }
}

// Each session begins with charge in every row, and some defects, so that most pixels meet some.
test "a pixel names just the defects that changed it, and keeps to its story" (
  traps: List<Spot>,
  cracks: (Spot, Spot, Spot),
  before: List<Step>,
  during: List<Step>,
  after: List<Step>,
) {
  var session = Session { sensor: Sensor(), labels: Labels() }
  opening: List<Step> = [:glow, :crack(cracks.0), :crack(cracks.1), :crack(cracks.2)]
  for step in traps.map(spot => Step.scratch(spot))
      + opening
      + before
      + [:start]
      + during
      + [:shifts(40, 50)]
      + after {
    session.play(step)
  }
}
