// Charge, which comes in whole units. Each unit remembers how it began, so that any streak in the
// picture can be followed back to its cause.
import ./grid { Cell, columns }

// The most units that a bucket holds.
pub const capacity = 255

// What freed a unit of charge.
pub type Source = sky | star | moon | meteor | aircraft | cabin | lamp | heat | cosmic_ray

// The latest thing to have knocked a unit out of its place in the picture, if anything has. A unit
// has `stayed` if it was in a bucket when a readout ended.
pub type Mishap = undisturbed | spilled | trapped | smeared | stayed

// `home` is the cell where the unit was freed. `color` is that of the light, as packed bytes, which
// no real electron could tell you.
pub data Unit { home: Cell, source: Source, color: u32, mishap: Mishap = :undisturbed }

// The charge that travels together, from one bucket to one pixel. The newest unit is last.
pub type Packet = List<Unit>

// Whether each unit of a packet that's bound for this pixel either began there, or can say why it
// didn't. The march alone never takes a unit out of its column, so a smear can't be the reason for
// that.
pub spec fn is_explained(packet: [Unit], pixel: Int) -> Bool {
  every unit in packet {
    match unit.mishap {
      :undisturbed => unit.home == pixel
      :smeared => unit.home % columns == pixel % columns
      :spilled | :trapped | :stayed => true
    }
  }
}

// Whether no unit in these packets says that it joined on the march, or left a trap.
pub spec fn blame_no_march(packets: [Packet]) -> Bool {
  every packet in packets {
    every unit in packet { unit.mishap is not :smeared | :trapped }
  }
}

pub spec fn is_all_heat(packet: [Unit]) -> Bool {
  every unit in packet { unit.source == :heat }
}

pub spec fn is_only_heat(packets: [Packet]) -> Bool {
  every packet in packets { is_all_heat(packet) }
}

// The units in these packets. Claims use this one, since its sum can't overflow.
pub spec fn total(packets: [Packet]) -> Int { packets.sum(packet => packet.size) }

// How many units in a packet began as this one did: in the same cell, from the same light.
pub spec fn alike(packet: [Unit], model: Unit) -> Int {
  packet.count(
    unit => unit.home == model.home and unit.source == model.source and unit.color == model.color
  )
}

pub spec fn total_alike(packets: [Packet], model: Unit) -> Int {
  packets.sum(packet => alike(packet, model))
}

pub fn count_units(packets: [Packet]) -> Int {
  claim result == total(packets)

  packets.sum(packet => packet.size)
}

pub fn empty_packets(count: Size) -> List<Packet> {
  claim result.size == count and total(result) == 0
  claim every packet in result { packet.is_empty() }

  List.filled(count, List<Unit>())
}
