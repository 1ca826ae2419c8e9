import random { Rng }
import ./charge { Source }
import ./helpers { Ledger, at, column_sizes, march_rows, read_all, shine, snap, starlight }
import ./model { Model, cell_of, height, width }

// A sensor that has had 200 units from one star, and whose shutter has closed again.
fn with_one_star(home: Cell) -> Sensor {
  var sensor = Sensor()
  snap(edit sensor, home, 200)
  sensor
}

test "a closed shutter lets no light in" {
  var sensor = Sensor()
  shine(edit sensor, at(10, 6), 10)
  expect Ledger.of(sensor) == Ledger {}
}

test "readout copies what was stored, and leaves the sensor empty" {
  var sensor = with_one_star(at(10, 6))
  stored = sensor.buckets.packets
  read_all(edit sensor, haste: 90)
  expect sensor.readout.picture == stored and sensor.is_exact
  expect Ledger.of(sensor) == Ledger { collected: 200, read_out: 200 }
}

test "the counter takes one packet at each tick" {
  var sensor = with_one_star(at(54, 40))
  sensor.start_readout()
  for _ in 0..3 { sensor.tick(90) }
  expect sensor.readout.picture.size == 2
    and Ledger.of(sensor) == Ledger { collected: 200, on_sensor: 200 }
  sensor.tick(90)
  expect sensor.readout.picture.size == 3
    and Ledger.of(sensor) == Ledger { collected: 200, read_out: 200 }
}

test "a star that shines through the readout is smeared up its column" {
  var sensor = with_one_star(at(10, 6))
  sensor.set_shutter(true)
  sensor.start_readout()
  while sensor.is_reading {
    sensor.tick(90)
    if sensor.readout.register.size == grid.columns { shine(edit sensor, at(10, 6), 2) }
  }

  expect column_sizes(sensor.readout.picture, 10, [1, 5, 6, 7]) == [2, 2, 200, 0]
  expect sensor.readout.picture[at(10, 1)].all(unit => unit.mishap == :smeared)
  expect Ledger.of(sensor) == Ledger { collected: 280, on_sensor: 70, read_out: 210 }
    and not sensor.is_exact
}

test "overflow drains take what a neighbor would have" {
  var sensor = Sensor()
  sensor.set_overflow_drains(true)
  sensor.set_shutter(true)
  shine(edit sensor, at(10, 6), 300)
  expect Ledger.of(sensor) == Ledger { collected: 300, on_sensor: 255, drained: 45 }
}

test "light and heat both spill the way that they're sent, unless overflow drains take them" {
  (heading, next) = each(
    (Heading.up, at(10, 5)),
    (Heading.down, at(10, 7)),
    (Heading.left, at(9, 6)),
    (Heading.right, at(11, 6)),
  )

  var sensor = Sensor()
  sensor.set_shutter(true)
  sensor.set_flaw(at(10, 6), :hot_pixel)
  shine(edit sensor, at(10, 6), 255)
  expect sensor.expose(starlight(at(10, 6)), heading) == next
  sensor.warm(at(10, 6), 7, heading)
  expect sensor.buckets.packets[next] == [
    Unit { ..starlight(at(10, 6)), mishap: :spilled },
    Unit { home: at(10, 6), source: :heat, color: 7, mishap: :spilled },
  ]

  sensor.set_overflow_drains(true)
  expect sensor.expose(starlight(at(10, 6)), heading) is none
  sensor.warm(at(10, 6), 7, heading)
  expect Ledger.of(sensor) == Ledger { collected: 259, on_sensor: 257, drained: 2 }
}

test "a flush drains the register too, and abandons the picture" {
  var sensor = with_one_star(at(10, 40))
  sensor.start_readout()
  sensor.tick(90)
  sensor.flush()
  expect Ledger.of(sensor) == Ledger { collected: 200, drained: 200 } and not sensor.is_reading
}

test "a flush leaves the flaws, the shutter and the overflow drains as they were" {
  var sensor = with_one_star(at(10, 40))
  sensor.set_flaw(at(10, 40), :trap)
  sensor.set_shutter(true)
  sensor.set_overflow_drains(true)
  sensor.start_readout()
  sensor.tick(25)
  sensor.flush()
  expect sensor.is_shutter_open and sensor.has_overflow_drains
  expect sensor.defects.flaws[at(10, 40)] == :trap
    and Ledger.of(sensor) == Ledger { collected: 200, drained: 200 }
}

test "a finished picture is still an exact copy, whatever is done to the sensor afterward" {
  var sensor = with_one_star(at(10, 6))
  read_all(edit sensor, haste: 90)
  picture = sensor.readout.picture
  sensor.set_shutter(true)
  sensor.set_flaw(at(10, 21), :crack)
  shine(edit sensor, at(10, 6), 10)
  sensor.tick(90)
  sensor.flush()
  expect sensor.is_exact and sensor.readout.picture == picture
}

test "a trap gives a star a tail, which is longer in haste" {
  var (patient, hasty) = (with_one_star(at(10, 6)), with_one_star(at(10, 6)))
  patient.set_flaw(at(10, 21), :trap)
  hasty.set_flaw(at(10, 21), :trap)
  read_all(edit patient, haste: 10)
  read_all(edit hasty, haste: 50)
  expect column_sizes(patient.readout.picture, 10, [2, 3, 4, 5, 6, 7]) == [0, 0, 2, 18, 180, 0]
  expect column_sizes(hasty.readout.picture, 10, [2, 3, 4, 5, 6, 7]) == [6, 13, 25, 50, 100, 0]
  expect hasty.readout.picture[at(10, 4)].all(
    unit => unit.home == at(10, 6) and unit.mishap == :trapped
  )
}

test "a flaw leaves alone the charge that doesn't pass through it" (flaw: Flaw) {
  var sensor = with_one_star(at(10, 6))
  stored = sensor.buckets.packets
  for cell in [at(10, 5), at(9, 21), at(11, 21)] { sensor.set_flaw(cell, flaw) }
  read_all(edit sensor, haste: 90)
  expect sensor.readout.picture == stored and not sensor.is_exact
}

test "charge in a trap is still on the sensor, until the trap is mended" {
  var sensor = with_one_star(at(10, 40))
  sensor.set_flaw(at(10, 40), :trap)
  sensor.start_readout()
  sensor.tick(25)
  expect sensor.defects.caught[at(10, 40)].size == 50
    and Ledger.of(sensor) == Ledger { collected: 200, on_sensor: 200 }
  sensor.set_flaw(at(10, 40), none)
  expect Ledger.of(sensor) == Ledger { collected: 200, on_sensor: 150, drained: 50 }
}

test "a crack drains what passes through it" {
  var sensor = with_one_star(at(10, 6))
  sensor.set_flaw(at(10, 21), :crack)
  read_all(edit sensor, haste: 90)
  expect Ledger.of(sensor) == Ledger { collected: 200, drained: 200 }
}

test "only a hot pixel makes charge with the shutter closed" {
  var sensor = Sensor()
  sensor.set_flaw(at(10, 6), :hot_pixel)
  sensor.set_flaw(at(10, 7), :trap)
  for row in 5..=7 { sensor.warm(at(10, row), 0, :up) }
  expect column_sizes(sensor.buckets.packets, 10, [5, 6, 7]) == [0, 1, 0]
}

// ## Cosmic rays

fn strike(edit sensor: Sensor, start: Cell, heading: Heading = :up, is_taking_dark: Bool = false) {
  sensor.strike(start, 7, is_taking_dark, _ => heading)
}

test "a ray frees 120 units in each cell of its track, through a closed shutter" {
  (column, row, length) = each((10, 10, 4), (53, 37, 4), (55, 39, 2), (56, 10, 1), (10, 40, 1))
  var sensor = Sensor()
  strike(edit sensor, at(column, row))
  expect Ledger.of(sensor) == Ledger { collected: 120 * length, on_sensor: 120 * length }
    and sensor.defects.is_flawless()
  for k in 0..length {
    home = at(column + k, row + k)
    expect sensor.buckets.packets[home]
      == List.filled(120, Unit { home, source: :cosmic_ray, color: 7 })
  }
}

test "a ray can't strike the unread rows with the shutter closed and no hot pixel" {
  var sensor = with_one_star(at(10, 6))
  sensor.set_flaw(at(10, 31), each<Flaw?>(none, :trap, :crack))

  // In each of these, the track's last cell is in the top unread row, or its first is.
  (shifts, row) = each((0, 1), (3, 1), (20, 18), (39, 40))
  march_rows(edit sensor, shifts)
  (buckets, before) = (sensor.buckets, Ledger.of(sensor))
  strike(edit sensor, at(10, row))
  expect sensor.buckets == buckets and Ledger.of(sensor) == before
}

test "rays behind the march stay behind, and the picture is still exact however they spill" {
  var sensor = with_one_star(at(10, 6))
  stored = sensor.buckets.packets
  march_rows(edit sensor, 20)
  for _ in 0..3 { strike(edit sensor, at(10, 17), heading: :down) }
  expect column_sizes(sensor.buckets.packets, 12, [18, 19, 20]) == [0, 255, 105]
  expect column_sizes(sensor.buckets.packets, 13, [19, 20, 21]) == [105, 255, 0]

  read_all(edit sensor, haste: 90)
  expect sensor.is_exact and sensor.readout.picture == stored
  expect Ledger.of(sensor) == Ledger { collected: 1640, on_sensor: 1440, read_out: 200 }
}

type Leak = open_shutter | hot_pixel | earlier_light | earlier_heat

test "a ray joins the march of any readout that light or heat could reach" {
  var sensor = Sensor()
  march_rows(edit sensor, 5)
  leak = each(Leak.all)
  sensor.set_shutter(leak is :open_shutter | :earlier_light)
  if leak is :hot_pixel | :earlier_heat { sensor.set_flaw(at(1, 1), :hot_pixel) }
  if leak is :earlier_light | :earlier_heat {
    shine(edit sensor, at(1, 1), 1)
    sensor.warm(at(1, 1), 0, :up)
    sensor.set_shutter(false)
    sensor.set_flaw(at(1, 1), none)
  }

  strike(edit sensor, at(10, 21))
  read_all(edit sensor, haste: 90)
  expect not sensor.is_exact
  expect sensor.readout.picture[at(10, 16)]
    == List.filled(120, Unit { home: at(10, 21), source: :cosmic_ray, color: 7, mishap: :smeared })
}

// ## Generated sessions

// These keep to a few cells in the bottom right corner, so that their steps meet.
data Spot { across: Int, up: Int } where 0 <= across < 2 and 0 <= up < 4

fn Spot.cell(self) -> Cell { at(56 - @across, 40 - @up) }

type Step =
  | shutter(Bool)
  | drains(Bool)
  | light(Spot, u8, Heading)
  | warm(Spot)
  | mark(Spot, Flaw?)
  | start
  | ticks(u8, Haste)
  | flush

// `freed` counts the units that ought to have been freed in each cell.
fn play(edit sensor: Sensor, edit freed: List<Int>, step: Step) {
  match step {
    :shutter(is_open) => sensor.set_shutter(is_open)
    :drains(is_on) => sensor.set_overflow_drains(is_on)
    :light(spot, count, heading) => {
      for _ in 0..Int(count) * 3 { _ = sensor.expose(starlight(spot.cell()), heading) }
      if sensor.is_shutter_open { freed[spot.cell()] += Int(count) * 3 }
    }
    :warm(spot) => {
      sensor.warm(spot.cell(), 0, :up)
      if sensor.defects.flaws[spot.cell()] == :hot_pixel { freed[spot.cell()] += 1 }
    }
    :mark(spot, flaw) => sensor.set_flaw(spot.cell(), flaw)
    :start => sensor.start_readout()
    :ticks(count, haste) => for _ in 0..count { sensor.tick(haste) }
    :flush => sensor.flush()
  }
}

test "no streak comes from nowhere, whatever is done to the sensor" (steps: List<Step>) {
  var sensor = Sensor(), freed = List.filled(cell_count, 0)
  sensor.set_shutter(true)
  for step in steps { play(edit sensor, edit freed, step) }
  expect freed.sum() == sensor.collected

  read_all(edit sensor, haste: 90)
  for pixel, packet in sensor.readout.picture {
    for unit in packet {
      // A unit that's out of place can say why, and names a home that really freed it.
      expect unit.home == pixel or unit.mishap != :undisturbed
      freed[unit.home] -= 1
      expect freed[unit.home] >= 0
    }
  }
}

test "a mended, closed sensor reads true at any haste" (steps: List<Step>, haste: Haste) {
  var sensor = Sensor(), freed = List.filled(cell_count, 0)
  sensor.set_shutter(true)
  for step in steps { play(edit sensor, edit freed, step) }
  while sensor.is_reading { sensor.tick(haste) }
  sensor.set_shutter(false)
  for cell in 0..4 * grid.columns { sensor.set_flaw(cell, none) }

  stored = sensor.buckets.packets
  read_all(edit sensor, haste: haste)
  expect sensor.readout.picture == stored and sensor.on_sensor() == 0
}

// ## The whole sensor, against a plain model
// Each of these sessions draws its steps from a seed, so that all of them are busy. Half of their
// places are in a few rows and columns, at the edges and in the middle, where their steps meet.

type Twins { sensor: Sensor, model: Model = Model {}, rng: Rng }

fn Twins.pick<T: Copy>(edit self, choices: [T]) -> T { choices[@rng.below(choices.size)] }

// A place is a pair of indexes into the model's lists.
fn Twins.place(edit self) -> (Int, Int) {
  if @rng.chance(0.5) { return (@rng.below(width), @rng.below(height)) }
  (@pick([0, 1, 27, 54, 55]), @pick([0, 1, 19, 20, 38, 39]))
}

// The color tells one pouring from another, so a unit can't pass for one that was freed earlier.
fn Twins.pour(edit self, count: Int) {
  (x, y) = @place()
  unit = Unit { home: cell_of(x, y), source: @pick(Source.all), color: u32.wrap(@rng.next()) }
  for _ in 0..count {
    heading = @pick(Heading.all)
    _ = @sensor.expose(unit, heading)
    if @model.is_open { @model.free(x, y, unit, heading) }
    @sensor.warm(unit.home, unit.color, heading)
    if @model.sites[y][x].flaw == :hot_pixel {
      @model.free(x, y, Unit { ..unit, source: :heat }, heading)
    }
  }
}

// The rays of a burst all strike one place, so that they spill.
fn Twins.strike(edit self) {
  (x, y) = @place()
  ray = Unit { home: cell_of(x, y), source: :cosmic_ray, color: u32.wrap(@rng.next()) }
  (is_taking_dark, headings) = (@rng.chance(0.3), List.filled_by(7, _ => @pick(Heading.all)))
  for _ in 0..@pick([1, 3, 12]) {
    @sensor.strike(ray.home, ray.color, is_taking_dark, collected => headings[collected % 7])
    @model.strike(x, y, ray, is_taking_dark, headings)
  }
}

fn Twins.mark(edit self, x: Int, y: Int, flaw: Flaw?) {
  @sensor.set_flaw(cell_of(x, y), flaw)
  @model.mark(x, y, flaw)
}

fn Twins.mark_along(edit self, flaw: Flaw?) {
  (x, y) = @place()
  for along in x..min(x + @pick([1, 3, 30]), width) { @mark(along, y, flaw) }
}

fn Twins.set_shutter(edit self, is_open: Bool) {
  @sensor.set_shutter(is_open)
  @model.set_shutter(is_open)
}

fn Twins.read(edit self, ticks: Int) {
  @sensor.start_readout()
  @model.start()
  haste = @rng.below(100)
  for _ in 0..ticks {
    @sensor.tick(haste)
    @model.tick(haste)
  }
}

fn Twins.take_a_step(edit self) {
  match @rng.below(20) {
    0..=4 => for _ in 0..6 { @pour(@pick([1, 40, 255, 256, 1500])) }
    5..=8 => for _ in 0..4 { @mark_along(@pick<Flaw?>([:trap, :hot_pixel, :crack, none])) }
    9..=13 => {
      @read(@pick([0, 1, 2, 57, 100, 300, 600, 1200, 2279, 2280]))
      for _ in 0..3 { @pour(@pick([1, 40, 300])) }
    }
    14..=16 => @set_shutter(@rng.chance(0.6))
    17 => {
      @model.has_drains = not @model.has_drains
      @sensor.set_overflow_drains(@model.has_drains)
    }
    18 => for y in 0..height {
      for x in 0..width { @mark(x, y, none) }
    }
    else => {
      @sensor.flush()
      @model.flush()
    }
  }
}

fn Twins.expect_alike(self) {
  (sensor, model) = (@sensor, @model)
  for y, sites in model.sites {
    for x, site in sites {
      cell = cell_of(x, y)
      expect sensor.buckets.packets[cell] == site.bucket
      expect sensor.defects.caught[cell] == site.trap and sensor.defects.flaws[cell] == site.flaw
    }
  }

  expect sensor.readout.register == model.register.reversed()
  expect sensor.readout.picture == model.picture
  expect (sensor.collected, sensor.read_out, sensor.drained)
    == (model.collected, model.read_out, model.drained)
  expect [sensor.is_reading, sensor.is_exact, sensor.is_shutter_open, sensor.has_overflow_drains]
    == [model.is_reading, model.is_exact, model.is_open, model.has_drains]
}

// A session takes four pictures, and anything may happen before and during each. Returns the
// mishaps that showed in them.
fn play_twins(seed: Int) -> Set<Mishap> {
  var twins = Twins { sensor: Sensor(), rng: random.new(seed) }, seen = Set<Mishap>()
  for _ in 0..4 {
    twins.set_shutter(true)
    for _ in 0..20 { twins.pour(twins.pick([1, 40, 255, 600])) }
    if twins.rng.chance(0.7) {
      for _ in 0..6 { twins.mark_along(:trap) }
    }

    twins.set_shutter(twins.rng.chance(0.7))
    for _ in 0..8 {
      twins.take_a_step()
      twins.strike()
      twins.expect_alike()
    }

    twins.read(2280)
    twins.expect_alike()
    for packet in twins.model.picture {
      for unit in packet { _ = seen.add(unit.mishap) }
    }
  }

  seen
}

test "the whole sensor agrees with a plain model, unit for unit" (seed: Int) {
  set_time_limit(2m)
  _ = play_twins(seed)
}

test "those sessions are busy enough that most of them show every mishap" {
  set_time_limit(2m)
  expect List.filled_by(20, seed => play_twins(seed).size).count(kinds => kinds == 5) >= 10
}
