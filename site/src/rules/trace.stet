// Follows a pixel's charge back to where it began.
import ./charge { Mishap, Packet, Source, Unit, is_explained }
import ./grid { Cell }

// How many of a packet's units began in each cell.
pub fn origins(packet: [Unit]) -> Map<Cell, Int> {
  claim every home: Cell {
    (result.get(home) else 0) == packet.count(unit => unit.home == home)
  }

  claim every _, units in result { units > 0 }

  var counts = Map<Cell, Int>()
  for unit in packet { counts.get_or_insert(unit.home, 0) += 1 }
  counts
}

// The units that came to a pixel in one way. `source` is what freed the most of them. `home` is
// where the most of them began, and `home_source` is what freed the most of those.
pub data Share { mishap: Mishap, units: Int, source: Source, home: Cell, home_source: Source }

// Divides a pixel's charge by how it got there, with the largest share first.
pub fn shares(packet: [Unit], pixel: Cell) -> List<Share> {
  claim every share in result { share.is_true_of(packet, pixel) }

  // A stray share never points at the pixel itself, and no unit from elsewhere passes for its own.
  claim every share in result { share.mishap == :undisturbed or share.home != pixel }
  claim if is_explained(packet, pixel) {
    every share in result {
      if share.mishap == :undisturbed {
        share.home == pixel and share.units == packet.count(unit => unit.home == pixel)
      }
    }
  }

  // Every unit is in just one share.
  claim every unit in packet {
    any share in result { came_by(unit, share.mishap, pixel) }
  }

  claim result.sum(share => share.units) == packet.size
  claim every later in 0..result.size {
    every earlier in 0..later {
      result[earlier].mishap != result[later].mishap
        and result[earlier].units >= result[later].units
    }
  }

  var found = List<Share>()
  for done, mishap in Mishap.all {
    invariant every share in found { share.is_true_of(packet, pixel) }
    invariant found.sum(share => share.units)
      == packet.count(unit => Int(arrival(unit, pixel)) < done)

    invariant every unit in packet {
      Int(arrival(unit, pixel)) >= done or any share in found { came_by(unit, share.mishap, pixel) }
    }

    invariant every later, share in found {
      Int(share.mishap) < done
        and every earlier in 0..later { found[earlier].mishap != share.mishap }
    }

    units = packet.filter(unit => arrival(unit, pixel) == mishap)
    prove units == packet.filter(unit => came_by(unit, mishap, pixel))
    home = commonest_home(units) else continue
    home_source = commonest_source_in(units, home)
    source = commonest_source(units, home_source)
    found.push(Share { mishap, units: units.size, source, home, home_source })
  }

  found.sorted_by(share => -share.units)
}

// Whether a share counts just the units that came in its way, blames no light if another gave more,
// and rightly names the home that gave the most, and the source that freed the most there.
pub spec fn Share.is_true_of(self, packet: [Unit], pixel: Cell) -> Bool {
  units = packet.filter(unit => came_by(unit, @mishap, pixel))
  @units == units.size
    and is_commonest_source(units, @source)
    and is_commonest_home(units, @home)
    and every other: Source {
      from_source(units, @home, other) <= from_source(units, @home, @home_source)
    }
}

spec fn came_by(unit: Unit, mishap: Mishap, pixel: Cell) -> Bool {
  if mishap == :undisturbed {
    unit.home == pixel or unit.mishap == :undisturbed
  } else {
    unit.home != pixel and unit.mishap == mishap
  }
}

pub spec fn is_commonest_home(units: [Unit], home: Cell) -> Bool {
  most = units.count(unit => unit.home == home)
  most > 0 and every other: Cell { units.count(unit => unit.home == other) <= most }
}

spec fn is_commonest_source(units: [Unit], source: Source) -> Bool {
  most = units.count(unit => unit.source == source)
  every other: Source { units.count(unit => unit.source == other) <= most }
}

spec fn from_source(units: [Unit], home: Cell, source: Source) -> Int {
  units.count(unit => unit.home == home and unit.source == source)
}

// A unit that ends up in its own pixel is in the right place, whatever happened on the way.
fn arrival(unit: Unit, pixel: Cell) -> Mishap {
  if unit.home == pixel { :undisturbed } else { unit.mishap }
}

pub fn commonest_home(units: [Unit]) -> Cell? {
  claim if result is some(home) { is_commonest_home(units, home) } else { units.is_empty() }

  counts = origins(units)
  counts.keys().max_by(home => counts.get(home) else 0)
}

fn commonest_source(units: [Unit], wins_ties: Source) -> Source {
  claim is_commonest_source(units, result)

  var best = wins_ties
  for source in Source.all {
    if units.count(unit => unit.source == source) > units.count(unit => unit.source == best) {
      best = source
    }
  }

  best
}

fn commonest_source_in(units: [Unit], home: Cell) -> Source {
  claim every other: Source {
    from_source(units, home, other) <= from_source(units, home, result)
  }

  Source.all.max_by(source => units.count(unit => unit.home == home and unit.source == source))
    else panic("no sources")
}

// The cell that a streak through this pixel comes from. Where the pixel has no charge from
// elsewhere, that's its own cell, which may have made a streak in other pixels.
pub fn root(packet: [Unit], pixel: Cell) -> Cell {
  spec strays = packet.filter(unit => unit.home != pixel)
  claim if strays.is_empty() { result == pixel } else { is_commonest_home(strays, result) }

  // The gold ring is never round a cell that gave this pixel nothing.
  claim packet.is_empty() or any unit in packet { unit.home == result }

  commonest_home(packet.filter(unit => unit.home != pixel)) else pixel
}

// How many units from one cell ended up in each pixel.
pub fn streak(picture: [Packet], home: Cell) -> List<Int> {
  claim result.size == picture.size
  claim every pixel, packet in picture { result[pixel] == packet.count(unit => unit.home == home) }

  picture.map(packet => packet.count(unit => unit.home == home))
}
