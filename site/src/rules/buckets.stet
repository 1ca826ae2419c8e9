// The grid of buckets: how they fill, spill and pass their charge down.
import ./charge { Packet, Unit, capacity, empty_packets, total }
import ./grid { Cell, Heading, cell_count, columns, neighbor }

pub type Buckets { pub readonly packets: List<Packet> } where packets.size == cell_count
  claim every packet in @packets { packet.size <= capacity }

pub fn Buckets.new() -> Buckets {
  claim total(result.packets) == 0

  Buckets { packets: empty_packets(cell_count) }
}

fn Buckets.is_full(self, cell: Cell) -> Bool { @packets[cell].size == capacity }

// Drops a unit into its home bucket, and returns the cell where it comes to rest. A full bucket
// passes it on toward `heading`. The result is none if it goes down the drain, which it does past
// the sensor's edge, or at the first full bucket if there's no heading.
pub fn Buckets.land(edit self, take unit: Unit, heading: Heading?) -> Cell? {
  // A bucket spills only when it's full.
  claim (result == unit.home) == ((old @packets)[unit.home].size < capacity)

  // Spilled charge runs straight, and never passes a bucket that has room, even to reach the drain.
  claim if heading is some(toward) and result is some(found) {
    is_on_the_way(unit.home, toward, found)
  }

  claim if heading is some(toward) {
    every cell: Cell {
      if is_on_the_way(unit.home, toward, cell) and (old @packets)[cell].size < capacity {
        result is some(found) and is_on_the_way(found, toward, cell)
      }
    }
  }

  // The unit goes into that one bucket, and no other charge moves.
  claim if result is some(cell) {
    mishap = if cell == unit.home { unit.mishap } else { :spilled }
    @packets == (old @packets).with_item_at(cell, (old @packets)[cell] + [Unit { ..unit, mishap }])
  } else {
    @packets == old @packets
  }

  claim total(@packets) == total(old @packets) + (if result is none { 0 } else { 1 })

  cell = try @find_room(unit.home, heading)
  if cell != unit.home { unit.mishap = :spilled }
  @packets[cell].push(unit)
  cell
}

// Whether a unit that sets out from one cell toward `heading` has to cross another.
spec fn is_on_the_way(from: Cell, heading: Heading, cell: Cell) -> Bool {
  match heading {
    :up => cell % columns == from % columns and cell >= from
    :down => cell % columns == from % columns and cell <= from
    :left => cell / columns == from / columns and cell >= from
    :right => cell / columns == from / columns and cell <= from
  }
}

fn Buckets.find_room(self, from: Cell, heading: Heading?) -> Cell? {
  var at = from
  while @is_full(at) { at = try neighbor(at, try heading) }
  at
}

// Takes the newest `count` units out of a bucket.
pub fn Buckets.scoop(edit self, cell: Cell, count: Size) -> Packet {
  proved require count <= @packets[cell].size
  claim result.size == count and total(@packets) + count == total(old @packets)

  @packets[cell].split_off(@packets[cell].size - count)
}

pub fn Buckets.top_up(edit self, cell: Cell, take units: Packet) {
  proved require @packets[cell].size + units.size <= capacity
  claim total(@packets) == total(old @packets) + units.size

  @packets[cell].append(units)
}

// Moves every row down by one, and returns the row that drops off the bottom.
pub fn Buckets.shift_down(edit self) -> List<Packet> {
  claim result == (old @packets)[..columns]
  claim @packets[..cell_count - columns] == (old @packets)[columns..]
  claim total(@packets) + total(result) == total(old @packets)

  var rest = @packets.split_off(columns)
  rest.append(empty_packets(columns))
  replace(edit @packets, rest)
}
