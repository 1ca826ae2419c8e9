// Follows a pixel's charge back to where it began.
import ./charge { Mishap, Packet, Source, Unit }
import ./grid { Cell }

// How many of a packet's units began in each cell.
pub fn origins(packet: [Unit]) -> Map<Cell, Int> {
  claim every home: Cell {
    (result.get(home) else 0) == packet.count(unit => unit.home == home)
  }

  claim every _, units in result { units > 0 }

  var counts = Map<Cell, Int>()
  for unit in packet { counts.get_or_insert(unit.home, 0) += 1 }
  counts
}

// The units that came to a pixel in one way. `home` is where the most of them began, and `source`
// is what freed the most of those.
pub data Share { mishap: Mishap, units: Int, home: Cell, source: Source }

// Divides a pixel's charge by how it got there, with the largest share first.
pub fn shares(packet: [Unit], pixel: Cell) -> List<Share> {
  var found = List<Share>()
  for mishap in Mishap.all {
    units = packet.filter(unit => arrival(unit, pixel) == mishap)
    home = commonest_home(units) else continue
    source =
      Source.all.max_by(source => units.count(unit => unit.home == home and unit.source == source))
    found.push(Share { mishap, units: units.size, home, source: source else panic("no sources") })
  }

  found.sorted_by(share => -share.units)
}

// A unit that ends up in its own pixel is in the right place, whatever happened on the way.
fn arrival(unit: Unit, pixel: Cell) -> Mishap {
  if unit.home == pixel { :undisturbed } else { unit.mishap }
}

fn commonest_home(units: [Unit]) -> Cell? {
  counts = origins(units)
  counts.keys().max_by(home => counts.get(home) else 0)
}

// The cell that a streak through this pixel comes from. Where the pixel has no charge from
// elsewhere, that's its own cell, which may have made a streak in other pixels.
pub fn root(packet: [Unit], pixel: Cell) -> Cell {
  commonest_home(packet.filter(unit => unit.home != pixel)) else pixel
}

// How many units from one cell ended up in each pixel.
pub fn streak(picture: [Packet], home: Cell) -> List<Int> {
  claim result.size == picture.size
  claim every pixel, packet in picture { result[pixel] == packet.count(unit => unit.home == home) }

  picture.map(packet => packet.count(unit => unit.home == home))
}
