// The whole sensor, and the rules that it keeps. Other modules can only change it through these
// methods, so the rules hold whatever the sky, the tour or the user does.
import ./buckets { Buckets }
import ./charge {
  Mishap, Packet, Unit, alike, blame_no_march, count_units, is_all_heat, is_explained, is_only_heat,
  total, total_alike,
}
import ./cosmic { track, units_per_cell }
import ./defects { Defects, Flaw, Haste, Holding, leaked, net_gain }
import ./grid { Cell, Heading, cell_count, columns, rows }
import ./readout { Readout }

// `readout` is the one that's under way, or else the last one, and `stored` is what the buckets
// held when it began. It `is_exact` if it has had a closed shutter and no defects all along. It
// `reads_only_old_charge` until charge is freed that could join it. A ray that strikes behind a
// closed, cold readout can't, but any other new charge is taken to.
//
// With `has_overflow_drains`, a full bucket spills into the drain in place of its neighbors.
// `freed` has every unit that has been freed, as it began.
pub type Sensor {
  pub readonly buckets: Buckets,
  pub readonly defects: Defects,
  pub readonly readout: Readout,
  pub readonly is_reading: Bool = false,
  pub readonly is_shutter_open: Bool = false,
  pub readonly has_overflow_drains: Bool = false,
  pub readonly collected: Int = 0,
  pub readonly read_out: Int = 0,
  pub readonly drained: Int = 0,
  pub readonly is_exact: Bool = false,
  pub readonly reads_only_old_charge: Bool = false,
  pub readonly stored: ProofOnly<List<Packet>> = proof_only([]),
  freed: ProofOnly<List<Unit>> = proof_only([]),
}
  // Every unit of charge that was collected has been read out or drained, or is still on the
  // sensor.
  claim @collected == @read_out + @drained + @held()
  // No streak comes from nowhere. The sensor and the picture together never have more units of one
  // home, source and color than were freed there.
  claim every model: Unit {
    total_alike(@buckets.packets, model)
        + total_alike(@defects.caught, model)
        + total_alike(@readout.register, model)
        + total_alike(@readout.picture, model)
      <= alike(@freed, model)
  }
  claim @freed.size == @collected
  // An exact readout ends with just the picture that was stored.
  claim if @is_exact and not @is_reading { @readout.picture == @stored }
  // Until then, the rest of that picture is waiting in line, in order.
  claim if @is_exact and @is_reading {
    @is_closed_and_flawless() and @reads_only_old_charge and is_in_line(@stored, @readout, @buckets)
  }
  // With no new charge, a packet has what its bucket held, give or take just its pixel's tolls.
  claim if @reads_only_old_charge {
    @stored.size == cell_count and (@is_reading or @readout.is_finished()) and every pixel: Cell {
      @units_for(pixel) == @stored[pixel].size + net_gain(@readout.tolls[pixel])
    }
  }
  // A unit that's on its way to some pixel other than its home can say why.
  claim every cell: Cell {
    is_explained(@buckets.packets[cell], cell + @cells_marched())
  }
  // No readout starts with charge in its buckets that blames the march, so an exact one has none.
  claim if not @is_reading { blame_no_march(@buckets.packets) }
  claim blame_no_march(@stored)
  // An exact picture blames no defect.
  claim if @is_exact {
    every tolls in @readout.tolls { tolls.is_empty() }
  }
  claim if @is_reading { not @readout.is_finished() } else { @readout.register.is_empty() }

spec fn is_in_line(stored: [Packet], readout: Readout, buckets: Buckets) -> Bool {
  (counted, taken) = (readout.picture.size, readout.cells_taken())
  stored.size == cell_count
    and readout.picture == stored[..counted]
    and readout.register == stored[counted..taken]
    and buckets.packets[..cell_count - taken] == stored[taken..]
}

pub fn Sensor.new() -> Sensor {
  claim result.collected == 0 and result.read_out == 0 and result.drained == 0
  claim result.is_closed_and_flawless() and not result.is_reading and result.readout.is_blank()

  Sensor { buckets: Buckets(), defects: Defects(), readout: Readout() }
}

// ## What state it's in

pub spec fn Sensor.held(self) -> Int {
  total(@buckets.packets) + total(@defects.caught) + total(@readout.register)
}

// This counts the charge where it lies, and doesn't work it out from the other totals.
pub fn Sensor.on_sensor(self) -> Int {
  claim result == @held()

  count_units(@buckets.packets) + count_units(@defects.caught) + count_units(@readout.register)
}

// How far the charge on the grid has moved since the readout that's under way began.
fn Sensor.cells_marched(self) -> Int {
  if @is_reading { @readout.cells_taken() } else { 0 }
}

// Whether the packet in this cell will become a pixel. Those in the rows that have come in at the
// top during a readout won't.
fn Sensor.is_unread(self, cell: Cell) -> Bool { cell + @cells_marched() < cell_count }

fn Sensor.is_closed_and_flawless(self) -> Bool { not @is_shutter_open and @defects.is_flawless() }

// Whether a readout is under way that has no new charge, and no open shutter or hot pixel to give
// it any. Nothing but traps and cracks may change its picture.
pub fn Sensor.is_reading_closed_and_cold(self) -> Bool {
  @is_reading
    and @reads_only_old_charge
    and not @is_shutter_open
    and not @defects.flaws.has(:hot_pixel)
}

// What a dark frame needs: the shutter is closed, and there's only heat in any unfinished picture,
// and in all that could still join it.
pub spec fn Sensor.reads_only_heat(self) -> Bool {
  not @is_shutter_open
    and (every cell: Cell {
      if @is_unread(cell) {
        is_all_heat(@buckets.packets[cell]) and is_all_heat(@defects.caught[cell])
      }
    })
    and is_only_heat(@readout.register)
    and (not @is_reading or is_only_heat(@readout.picture))
}

// ## The controls

pub fn Sensor.set_shutter(edit self, is_open: Bool) {
  claim identical(self, Sensor { ..old self, is_shutter_open: is_open, is_exact: @is_exact })
  claim @is_exact == (old @is_exact and not (is_open and @is_reading))

  if is_open and @is_reading { @is_exact = false }
  @is_shutter_open = is_open
}

pub fn Sensor.set_overflow_drains(edit self, is_on: Bool) {
  claim identical(self, Sensor { ..old self, has_overflow_drains: is_on })

  @has_overflow_drains = is_on
}

// Gives a cell a flaw, or mends it. Any charge that was stuck in a trap there is drained.
pub fn Sensor.set_flaw(edit self, cell: Cell, flaw: Flaw?) {
  claim @defects.flaws == (old @defects.flaws).with_item_at(cell, flaw)
  claim @is_exact == (old @is_exact and not (flaw is not none and @is_reading))
  claim @defects.caught
    == if flaw == :trap {
      old @defects.caught
    } else {
      (old @defects.caught).with_item_at(cell, [])
    }

  claim identical(self, Sensor {
    ..old self,
    defects: @defects,
    drained: @drained,
    is_exact: @is_exact,
  })

  if flaw is not none and @is_reading { @is_exact = false }
  @drained += @defects.set(cell, flaw)
}

// Drains all of the charge. A readout that's under way is abandoned.
pub fn Sensor.flush(edit self) {
  claim @held() == 0 and @drained == old @drained + old @held()
  claim @is_shutter_open or @reads_only_heat()
  claim not @is_reading and @read_out == old @read_out
  claim @collected == old @collected and @freed == old @freed and @is_set_up_as(old self)

  // A finished picture stays, and is as exact as it was. An abandoned one leaves nothing behind.
  claim @is_exact == (old @is_exact and not old @is_reading) and @stored == old @stored
  claim @reads_only_old_charge == (old @reads_only_old_charge and not old @is_reading)
  claim if old @is_reading { @readout.is_blank() } else { @readout == old @readout }

  @drained += @on_sensor()
  @buckets = Buckets()
  @defects.empty_traps()
  if @is_reading {
    (@readout, @is_reading, @is_exact, @reads_only_old_charge) = (Readout(), false, false, false)
  }
}

// ## Collecting light and heat

// Light falls on a cell, and frees a unit of charge unless the shutter is in the way. Returns the
// cell where the unit comes to rest, if there is one.
pub fn Sensor.expose(edit self, take unit: Unit, heading: Heading) -> Cell? {
  proved require unit.mishap == :undisturbed
  claim if old @is_shutter_open {
    @has_collected(old self, unit, heading, result)
  } else {
    identical(self, old self) and result is none
  }

  if not @is_shutter_open { return none }
  @collect(unit, heading)
}

// Heat frees a unit of charge in a hot pixel, even with the shutter closed. It does nothing in any
// other cell.
pub fn Sensor.warm(edit self, cell: Cell, color: u32, heading: Heading) {
  claim if old @defects.flaws[cell] == :hot_pixel {
    any place: Cell? {
      @has_collected(old self, Unit { home: cell, source: :heat, color }, heading, place)
    }
  } else {
    identical(self, old self)
  }

  if @defects.flaws[cell] != :hot_pixel { return }
  _ = @collect(Unit { home: cell, source: :heat, color }, heading)
}

// Every unit is freed here, whether by light, heat or a ray.
fn Sensor.collect(edit self, take unit: Unit, heading: Heading) -> Cell? {
  proved require unit.mishap == :undisturbed
  proved require not @is_reading_closed_and_cold()
    or not (@is_unread(unit.home) or @would_join_picture(unit.home, heading))
  claim @has_collected(old self, unit, heading, result)

  @reads_only_old_charge =
    @reads_only_old_charge and (not @is_reading or @is_reading_closed_and_cold())
  @freed = proof_only(@freed + [unit])

  // Once the rows have moved, the packet under this cell is on its way to some other pixel.
  if @is_reading and @readout.cells_taken() > 0 { unit.mishap = :smeared }
  resting_place = @buckets.land(unit, if @has_overflow_drains { none } else { heading })
  @collected += 1
  if resting_place is none { @drained += 1 }
  resting_place
}

// Whether all that has happened since `before` is that this unit was freed, and came to rest at
// `place` by the rule for spills. Overflow drains leave it nowhere to head.
spec fn Sensor.has_collected(
  self,
  before: Sensor,
  unit: Unit,
  heading: Heading,
  place: Cell?,
) -> Bool {
  route = if before.has_overflow_drains { none } else { some(heading) }
  mishap: Mishap = if before.cells_marched() > 0 { :smeared } else { :undisturbed }
  before.buckets.is_resting_place(unit.home, route, place)
    and @buckets.packets == before.buckets.packets_with(Unit { ..unit, mishap }, place)
    and @collected == before.collected + 1
    and @freed == before.freed + [unit]
    and @drained == before.drained + (if place is none { 1 } else { 0 })
    and identical(self, Sensor {
      ..before,
      buckets: @buckets,
      collected: @collected,
      freed: proof_only(@freed),
      reads_only_old_charge: before.reads_only_old_charge
        and (not before.is_reading or before.is_reading_closed_and_cold()),
      drained: @drained,
    })
}

// ## Cosmic rays

// A cosmic ray frees charge along its track, whatever the shutter is doing. `spill` gives each unit
// its heading, from the number collected before it. A dark frame and a closed, cold readout are
// shielded, so a ray that would cross their packets does nothing.
pub fn Sensor.strike(
  edit self,
  start: Cell,
  color: u32,
  is_taking_dark: Bool,
  spill: fn(Int) -> Heading,
) {
  claim @has_been_struck(old self, start, color, is_taking_dark)

  is_shielded = is_taking_dark or @is_reading_closed_and_cold()
  cells = track(start)
  if is_shielded and cells.any(cell => @is_unread(cell)) { return }
  for done, home in cells {
    invariant every model: Unit {
      is_from_ray = model.source == :cosmic_ray and model.color == color
      alike(@freed, model)
        == alike(old @freed, model)
          + (if is_from_ray { 120 * cells[..done].count(cell => cell == model.home) } else { 0 })
    }

    spec earlier = @freed
    for count in 0..units_per_cell {
      invariant @collected == old @collected + 120 * done + count
        and @has_only_gained(old self, cells, is_shielded)
      invariant is_shielded or not @is_reading_closed_and_cold()
      invariant every model: Unit {
        is_this = model.source == :cosmic_ray and model.color == color and model.home == home
        alike(@freed, model) == alike(earlier, model) + (if is_this { count } else { 0 })
      }

      heading = spill(@collected)
      is_turned = is_shielded and @would_join_picture(home, heading)
      _ = @collect(Unit { home, source: :cosmic_ray, color }, if is_turned { :up } else { heading })
    }
  }
}

// Whether a unit that's freed here would come to rest in a packet that's still to be read.
fn Sensor.would_join_picture(self, home: Cell, heading: Heading) -> Bool {
  @buckets.find_room(home, heading) is some(cell) and @is_unread(cell)
}

// The rule for a ray: whether all that has happened since `before` is one strike.
pub spec fn Sensor.has_been_struck(
  self,
  before: Sensor,
  start: Cell,
  color: u32,
  is_taking_dark: Bool,
) -> Bool {
  is_shielded = is_taking_dark or before.is_reading_closed_and_cold()
  cells = track(start)
  if is_shielded and any cell in cells { before.is_unread(cell) } { return identical(self, before) }

  // Every unit is counted, and is noted as a ray's from the cell where it was freed.
  @collected == before.collected + 120 * cells.size
    and (every model: Unit {
      is_from_ray = model.source == :cosmic_ray and model.color == color
      alike(@freed, model)
        == alike(before.freed, model)
          + (if is_from_ray { 120 * cells.count(cell => cell == model.home) } else { 0 })
    })
    and @has_only_gained(before, cells, is_shielded)
}

// Whether the buckets have only been topped up by rays in these cells, and none that's shielded
// has. The defects, the picture and the controls are as they were.
spec fn Sensor.has_only_gained(self, before: Sensor, homes: [Cell], is_shielded: Bool) -> Bool {
  (every cell: Cell {
    (was, now) = (before.buckets.packets[cell], @buckets.packets[cell])
    if is_shielded and before.is_unread(cell) {
      now == was
    } else {
      now.size >= was.size and every k, unit in now {
        if k < was.size {
          unit == was[k]
        } else {
          unit.source == :cosmic_ray and homes.has(unit.home)
        }
      }
    }
  })
    and (not before.is_reading_closed_and_cold() or @is_reading_closed_and_cold())
    and identical(self, Sensor {
      ..before,
      buckets: @buckets,
      collected: @collected,
      drained: @drained,
      freed: proof_only(@freed),
      reads_only_old_charge: @reads_only_old_charge,
    })
}

// ## Reading

// Begins a new picture, unless one is under way. It leaves the shutter as it is.
pub fn Sensor.start_readout(edit self) {
  claim @is_reading
  claim identical(self, Sensor {
    ..old self,
    readout: @readout,
    is_reading: true,
    is_exact: @is_exact,
    reads_only_old_charge: @reads_only_old_charge,
    stored: proof_only(@stored),
  })

  claim if old @is_reading {
    identical(self, old self)
  } else {
    @stored == @buckets.packets
      and @is_exact == (not @is_shutter_open and every flaw in @defects.flaws { flaw is none })
      and @reads_only_old_charge
      and @readout.is_blank()
  }

  if @is_reading { return }
  @is_exact = @is_closed_and_flawless()
  @reads_only_old_charge = true
  @stored = proof_only(@buckets.packets)
  (@readout, @is_reading) = (Readout(), true)
}

// One tick of the readout's clock counts a packet, or shifts the rows if the register is empty.
pub fn Sensor.tick(edit self, haste: Haste) {
  claim if not old @is_reading { identical(self, old self) }
  claim @is_set_up_as(old self) and @is_exact == old @is_exact and @stored == old @stored
  claim @read_out - old @read_out == total(@readout.picture) - total(old @readout.picture)
  claim @collected == old @collected
    and @freed == old @freed
    and @reads_only_old_charge == old @reads_only_old_charge
  claim if @defects.is_flawless() { @drained == old @drained }

  // A shift moves each packet down by one row, with just the units that its cell's flaw leaves it.
  claim if old @is_reading and (old @readout.register).is_empty() {
    @readout.picture == old @readout.picture
      and @readout.register.size == columns
      and (every cell in cell_count - columns..cell_count { @buckets.packets[cell].is_empty() })
      and every cell: Cell {
        Holding { packet: @packet_below(cell), caught: @defects.caught[cell] }
          == (old @defects).holding(old @buckets, cell).after_toll(@defects.flaws[cell], haste)
      }
  }

  // A count makes the register's first packet into the next pixel, and moves nothing else. After
  // the last one, whatever is in the buckets has stayed behind.
  claim if not (old @readout.register).is_empty() {
    @readout.picture == old @readout.picture + [(old @readout.register)[0]]
      and @readout.register == (old @readout.register)[1..]
      and @buckets.packets
        == (if @is_reading { old @buckets.packets } else { (old @buckets).packets_left_behind() })
      and @defects == old @defects
  }

  // No packet changes in size unexplained. Its pixel gets a toll for that, and for nothing else.
  claim every pixel: Cell {
    gain = @units_for(pixel) - (old self).units_for(pixel)
    (before, after) = ((old @readout.tolls)[pixel], @readout.tolls[pixel])
    if gain == 0 {
      after == before
    } else {
      (old self).cell_carrying(pixel) is some(cell)
        and after.last() is some(toll)
        and after == before + [toll]
        and toll.tells_of(cell, @defects.flaws[cell], gain)
    }
  }

  // A pixel that has been counted keeps its charge, and blames the same defects.
  claim every pixel, packet in old @readout.picture {
    @readout.picture[pixel] == packet and @readout.blame(pixel) == (old @readout).blame(pixel)
  }

  claim @keeps_only_heat_since(old self)

  // A readout can't stall.
  claim @is_reading == (@ticks_left() > 0) and @ticks_left() == max(old @ticks_left() - 1, 0)

  if not @is_reading { return }
  if @readout.register.is_empty() {
    tolls = @defects.take_toll(edit @buckets, haste)
    @drained += tolls.sum(leaked)
    @readout.record(tolls)
    @readout.take_row(@buckets.shift_down())
  } else {
    @read_out += @readout.count_next()
    @is_reading = not @readout.is_finished()
    if not @is_reading { @buckets.leave_behind() }
  }
}

spec fn Sensor.ticks_left(self) -> Int {
  shifts_left = rows - @readout.cells_taken() / columns
  if @is_reading { shifts_left + cell_count - @readout.picture.size } else { 0 }
}

// The cell that holds the packet for this pixel, until that packet has left the grid.
spec fn Sensor.cell_carrying(self, pixel: Cell) -> Cell? { Cell.of(pixel - @readout.cells_taken()) }

// How much charge that packet has, wherever it has got to.
spec fn Sensor.units_for(self, pixel: Cell) -> Int {
  counted = @readout.picture.size
  if @cell_carrying(pixel) is some(cell) { return @buckets.packets[cell].size }
  if pixel < counted {
    @readout.picture[pixel].size
  } else {
    @readout.register[pixel - counted].size
  }
}

// The packet that's one row below a cell. Below the bottom row is the register.
spec fn Sensor.packet_below(self, cell: Cell) -> [Unit] {
  require @readout.register.size == columns

  if cell < columns { @readout.register[cell] } else { @buckets.packets[cell - columns] }
}

// ## What may have changed
// The claims here and in other modules use these to compare a sensor with an earlier one.

// Whether the flaws, the shutter and the overflow drains are all as they were.
spec fn Sensor.is_set_up_as(self, before: Sensor) -> Bool {
  @defects.flaws == before.defects.flaws
    and @is_shutter_open == before.is_shutter_open
    and @has_overflow_drains == before.has_overflow_drains
}

// Whether nothing but time has passed since `before`. Time doesn't work the controls, spoil an
// exact copy, change a pixel that has been counted, or let light past the shutter.
pub spec fn Sensor.carries_on_from(self, before: Sensor) -> Bool {
  @is_set_up_as(before)
    and @is_exact == before.is_exact
    and (before.is_reading or not @is_reading)
    and @readout.builds_on(before.readout)
    and (if before.is_reading {
      @is_reading or @readout.is_finished()
    } else {
      @readout == before.readout
    })
    and @keeps_only_heat_since(before)
}

// Whether, besides that, the buckets have only filled unless the rows are marching, and a closed,
// sound sensor has neither gained nor lost any charge.
pub spec fn Sensor.has_waited_since(self, before: Sensor) -> Bool {
  @carries_on_from(before)
    and (before.is_reading or every cell: Cell {
      @buckets.packets[cell].size >= before.buckets.packets[cell].size
    })
    and (not before.is_closed_and_flawless()
      or (@collected == before.collected and @drained == before.drained))
}

// Whether a sensor that read only heat `before` still does, or has finished a picture of just that.
spec fn Sensor.keeps_only_heat_since(self, before: Sensor) -> Bool {
  if not before.reads_only_heat() { return true }
  if before.is_reading and not @is_reading {
    is_only_heat(@readout.picture)
  } else {
    @reads_only_heat()
  }
}

// Whether all that has happened since `before` is that cells were damaged or mended.
pub spec fn Sensor.is_reworked_from(self, before: Sensor) -> Bool {
  identical(self, Sensor { ..before, defects: @defects, drained: @drained, is_exact: @is_exact })
    and (@is_reading or @is_exact == before.is_exact)
    and every cell: Cell {
      @defects.caught[cell] == before.defects.caught[cell] or @defects.caught[cell].is_empty()
    }
}
