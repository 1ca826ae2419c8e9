import ./helpers { at }

fn units(count: Int, home: Cell, source: Source, mishap: Mishap) -> List<Unit> {
  List.filled(count, Unit { home, source, color: 0, mishap })
}

test "a pixel's charge is divided by how it arrived, and traced to its main source" {
  pixel = at(9, 5)
  packet = units(20, pixel, :sky, :undisturbed)
    + units(2, pixel, :sky, :trapped)
    + units(7, at(9, 9), :sky, :spilled)
    + units(4, at(9, 8), :sky, :spilled)
    + units(30, at(9, 8), :moon, :spilled)
    + units(1, at(9, 30), :heat, :smeared)

  expect shares(packet, pixel) == [
    Share { mishap: :spilled, units: 41, home: at(9, 8), source: :moon },
    Share { mishap: :undisturbed, units: 22, home: pixel, source: :sky },
    Share { mishap: :smeared, units: 1, home: at(9, 30), source: :heat },
  ]
  expect root(packet, pixel) == at(9, 8)
}

test "an empty pixel has no shares, and is its own root" {
  expect shares([], 7).is_empty() and root([], 7) == 7
}

test "every unit is in just one share" (packet: List<Unit>, pixel: Cell) {
  expect shares(packet, pixel).sum(share => share.units) == packet.size
}
