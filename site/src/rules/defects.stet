// What can be wrong with a cell, and what that does to the charge that passes through it.
import ./buckets { Buckets }
import ./charge { Packet, Unit, alike, capacity, empty_packets, total, total_alike }
import ./grid { Cell, cell_count }

// A trap holds charge back, and gives it up to the packets behind. A hot pixel frees charge without
// any light. A crack drains every packet that reaches it.
pub type Flaw = trap | hot_pixel | crack

// The percentage of its charge that a trapped cell has no time to pass on when the rows shift. A
// sound cell passes on everything, at any speed.
pub type Haste = Int where 0 <= it < 100

// The ways in which a flaw can change the size of a packet.
pub table Effect | flaw: Flaw {
  drained        | :crack
  held_back      | :trap
  added          | :trap
}

pub spec fn Effect.gain(self, units: Int) -> Int {
  if self == :added { units } else { -units }
}

// What the flaw in one cell did to one packet.
pub data Toll { cell: Cell, effect: Effect, units: Size }

// Whether a toll tells just what happened: that this flaw changed a packet's size by `gain`.
pub spec fn Toll.tells_of(self, cell: Cell, flaw: Flaw?, gain: Int) -> Bool {
  @cell == cell and @effect.flaw == flaw and @units > 0 and @effect.gain(@units) == gain
}

pub spec fn net_gain(tolls: [Toll]) -> Int { tolls.sum(toll => toll.effect.gain(toll.units)) }

// How many units a toll took off the sensor.
pub fn leaked(toll: Toll?) -> Int {
  if toll is some(paid) and paid.effect == :drained { paid.units } else { 0 }
}

// `caught` is the charge that's stuck in each cell.
pub type Defects { pub readonly flaws: List<Flaw?>, pub readonly caught: List<Packet> }
  where flaws.size == cell_count and caught.size == cell_count
  claim every cell: Cell { @flaws[cell] == :trap or @caught[cell].is_empty() }
  claim every cell: Cell {
    every unit in @caught[cell] { unit.mishap == :trapped }
  }

pub fn Defects.new() -> Defects {
  claim result.is_flawless() and total(result.caught) == 0

  Defects { flaws: List.filled(cell_count, none), caught: empty_packets(cell_count) }
}

pub fn Defects.is_flawless(self) -> Bool {
  claim result == every cell: Cell { @flaws[cell] is none }

  @flaws.all(flaw => flaw is none)
}

// Damages or mends a cell. Returns how many units were lost along with its trap.
pub fn Defects.set(edit self, cell: Cell, flaw: Flaw?) -> Int {
  claim @flaws == (old @flaws).with_item_at(cell, flaw)
  claim @caught == if flaw == :trap { old @caught } else { (old @caught).with_item_at(cell, []) }
  claim result >= 0 and total(@caught) + result == total(old @caught)

  @flaws[cell] = flaw
  if flaw == :trap { 0 } else { @caught[cell].take().size }
}

pub fn Defects.empty_traps(edit self) {
  claim @flaws == old @flaws and total(@caught) == 0

  @caught = empty_packets(cell_count)
}

// The charge in one cell: the packet in its bucket, and what's stuck in its trap.
pub spec data Holding { packet: [Unit], caught: [Unit] }

pub spec fn Defects.holding(self, buckets: Buckets, cell: Cell) -> Holding {
  Holding { packet: buckets.packets[cell], caught: @caught[cell] }
}

// What a cell's flaw leaves of that charge as the rows shift, unit for unit.
pub spec fn Holding.after_toll(self, flaw: Flaw?, haste: Haste) -> Holding {
  match flaw {
    some(:trap) => @settled(haste)
    some(:crack) => Holding { packet: [], caught: @caught }
    else => self
  }
}

// A trap keeps its percentage of the cell's charge, and whatever else won't fit in the bucket. The
// newest units cross over, and all that changes in one is that it says so if it's caught.
spec fn Holding.settled(self, haste: Haste) -> Holding {
  units = @packet.size + @caught.size
  kept = max(units * haste / 100, units - capacity)
  if kept > @caught.size {
    swallowed = @packet[units - kept..].map(unit => Unit { ..unit, mishap: :trapped })
    Holding { packet: @packet[..units - kept], caught: @caught + swallowed }
  } else {
    Holding { packet: @packet + @caught[kept..], caught: @caught[..kept] }
  }
}

// The faster the readout, the more a trap holds back. With no haste, it keeps only what won't fit.
pub proof fn haste_holds_back(holding: Holding, slow: Haste, fast: Haste) {
  require slow <= fast and holding.packet.size <= capacity
  claim holding.settled(slow).caught.size <= holding.settled(fast).caught.size
  claim holding.settled(0).caught.is_empty() or holding.settled(0).packet.size == capacity
}

// Lets every trap and crack act on the charge that's about to leave it. Returns the toll in each
// cell whose packet changed in size.
pub fn Defects.take_toll(edit self, edit buckets: Buckets, haste: Haste) -> List<Toll?> {
  claim result.size == cell_count and @flaws == old @flaws
  claim total(buckets.packets) + total(@caught) + result.sum(leaked)
    == total(old buckets.packets) + total(old @caught)
  claim if @is_flawless() { buckets == old buckets and result.sum(leaked) == 0 }

  claim every cell: Cell {
    @holding(buckets, cell) == (old self).holding(old buckets, cell).after_toll(@flaws[cell], haste)
  }

  // No unit is made, or changed so that it seems to have begun some other way.
  claim every model: Unit {
    total_alike(buckets.packets, model) + total_alike(@caught, model)
      <= total_alike(old buckets.packets, model) + total_alike(old @caught, model)
  }

  // Each change in a packet's size has its toll, and there's no other.
  claim every cell: Cell {
    gain = buckets.packets[cell].size - (old buckets.packets)[cell].size
    if result[cell] is some(toll) { toll.tells_of(cell, @flaws[cell], gain) } else { gain == 0 }
  }

  var tolls: List<Toll?> = List.filled(cell_count, none)
  for cell in 0..cell_count {
    invariant every other: Cell {
      before = (old self).holding(old buckets, other)
      Holding { packet: buckets.packets[other], caught: @caught[other] }
        == if other < cell { before.after_toll(@flaws[other], haste) } else { before }
    }

    came_with = buckets.packets[cell].size
    match @flaws[cell] {
      some(:trap) => {
        settle(edit @caught[cell], edit buckets, cell, haste)
        gain = buckets.packets[cell].size - came_with
        effect: Effect = if gain > 0 { :added } else { :held_back }
        if gain != 0 { tolls[cell] = Toll { cell, effect, units: gain.abs() } }
      }
      some(:crack) if came_with > 0 => {
        _ = buckets.scoop(cell, came_with)
        tolls[cell] = Toll { cell, effect: :drained, units: came_with }
      }
      else => {}
    }
  }

  tolls
}

// Shares the charge in a cell between its trap and its bucket. So a trap swallows part of a bright
// packet, and lets it trickle into the dimmer ones that follow.
fn settle(edit trap: Packet, edit buckets: Buckets, cell: Cell, haste: Haste) {
  claim total(buckets.packets) + trap.size == total(old buckets.packets) + old trap.size
  claim every model: Unit {
    total_alike(buckets.packets, model) + alike(trap, model)
      == total_alike(old buckets.packets, model) + alike(old trap, model)
  }

  claim Holding { packet: buckets.packets[cell], caught: trap }
    == Holding { packet: (old buckets.packets)[cell], caught: old trap }.settled(haste)
  claim every other: Cell {
    other == cell or buckets.packets[other] == (old buckets.packets)[other]
  }

  in_bucket = buckets.packets[cell].size
  share = (trap.size + in_bucket) * haste / 100
  if share > trap.size {
    swallowed = buckets.scoop(cell, share - trap.size)
    for done, unit in swallowed {
      invariant every model: Unit {
        alike(trap, model) == alike(old trap, model) + alike(swallowed[..done], model)
      }

      trap.push(Unit { ..unit, mishap: :trapped })
    }
  } else {
    released = min(trap.size - share, capacity - in_bucket)
    buckets.top_up(cell, trap.split_off(trap.size - released))
  }
}
