// The grid of buckets: how they fill, spill and pass their charge down.
import ./charge { Packet, Unit, capacity, empty_packets, total, total_alike }
import ./grid { Cell, Heading, cell_count, columns, neighbor }

pub type Buckets { pub readonly packets: List<Packet> } where packets.size == cell_count
  claim every packet in @packets { packet.size <= capacity }

pub fn Buckets.new() -> Buckets {
  claim total(result.packets) == 0

  Buckets { packets: empty_packets(cell_count) }
}

fn Buckets.is_full(self, cell: Cell) -> Bool { @packets[cell].size == capacity }

// Drops a unit into its home bucket, and returns the cell where it comes to rest. A full bucket
// passes it on toward `heading`. The result is none if it goes down the drain, which it does past
// the sensor's edge, or at the first full bucket if there's no heading.
pub fn Buckets.land(edit self, take unit: Unit, heading: Heading?) -> Cell? {
  claim (old self).is_resting_place(unit.home, heading, result)
  claim @packets == (old self).packets_with(unit, result)
  claim total(@packets) == total(old @packets) + (if result is none { 0 } else { 1 })

  cell = try @find_room(unit.home, heading)
  if cell != unit.home { unit.mishap = :spilled }
  @packets[cell].push(unit)
  cell
}

// The rule for spills: whether a unit that's freed in `home` belongs at `place`, where none is the
// drain.
pub spec fn Buckets.is_resting_place(self, home: Cell, heading: Heading?, place: Cell?) -> Bool {
  // A bucket spills only when it's full.
  if @packets[home].size < capacity { return place == home }

  // With nowhere to head, a spill is drained at once.
  toward = heading else return place is none

  // Otherwise it runs straight, and never passes a bucket that has room, even to reach the drain.
  if place is some(found) {
    if not is_on_the_way(home, toward, found) or @packets[found].size >= capacity { return false }
  }

  every cell: Cell {
    if is_on_the_way(home, toward, cell) and @packets[cell].size < capacity {
      place is some(found) and is_on_the_way(found, toward, cell)
    }
  }
}

// The packets once a unit has come to rest at `place`. It goes into that one bucket, no other
// charge moves, and it says that it was spilled if it has left its home.
pub spec fn Buckets.packets_with(self, unit: Unit, place: Cell?) -> [Packet] {
  cell = place else return @packets
  mishap = if cell == unit.home { unit.mishap } else { :spilled }
  @packets.with_item_at(cell, @packets[cell] + [Unit { ..unit, mishap }])
}

// Whether a unit that sets out from one cell toward `heading` has to cross another.
spec fn is_on_the_way(from: Cell, heading: Heading, cell: Cell) -> Bool {
  match heading {
    :up => cell % columns == from % columns and cell >= from
    :down => cell % columns == from % columns and cell <= from
    :left => cell / columns == from / columns and cell >= from
    :right => cell / columns == from / columns and cell <= from
  }
}

pub fn Buckets.find_room(self, from: Cell, heading: Heading?) -> Cell? {
  claim @is_resting_place(from, heading, result)

  var at = from
  while @is_full(at) { at = try neighbor(at, try heading) }
  at
}

// Takes the newest `count` units out of a bucket.
pub fn Buckets.scoop(edit self, cell: Cell, count: Size) -> Packet {
  proved require count <= @packets[cell].size
  spec left = (old @packets)[cell].size - count
  claim result == (old @packets)[cell][left..]
  claim @packets == (old @packets).with_item_at(cell, (old @packets)[cell][..left])
  claim result.size == count and total(@packets) + count == total(old @packets)

  @packets[cell].split_off(@packets[cell].size - count)
}

pub fn Buckets.top_up(edit self, cell: Cell, take units: Packet) {
  proved require @packets[cell].size + units.size <= capacity
  claim @packets == (old @packets).with_item_at(cell, (old @packets)[cell] + units)
  claim total(@packets) == total(old @packets) + units.size

  @packets[cell].append(units)
}

// The packets once every unit says that it stayed behind. Nothing else about them changes.
pub spec fn Buckets.packets_left_behind(self) -> [Packet] {
  @packets.map(packet => packet.map(unit => Unit { ..unit, mishap: :stayed }))
}

pub fn Buckets.leave_behind(edit self) {
  claim @packets == (old self).packets_left_behind()
  claim total(@packets) == total(old @packets)
  claim every model: Unit {
    total_alike(@packets, model) == total_alike(old @packets, model)
  }

  @packets = @packets.map(packet => packet.map(unit => Unit { ..unit, mishap: :stayed }))
}

// Moves every row down by one, and returns the row that drops off the bottom.
pub fn Buckets.shift_down(edit self) -> List<Packet> {
  claim result == (old @packets)[..columns]
  claim @packets[..cell_count - columns] == (old @packets)[columns..]
  claim every cell in cell_count - columns..cell_count { @packets[cell].is_empty() }
  claim total(@packets) + total(result) == total(old @packets)
  claim every model: Unit {
    total_alike(@packets, model) + total_alike(result, model) == total_alike(old @packets, model)
  }

  var rest = @packets.split_off(columns)
  rest.append(empty_packets(columns))
  replace(edit @packets, rest)
}
