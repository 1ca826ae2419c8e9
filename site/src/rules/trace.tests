import ./helpers { at }

fn units(count: Int, home: Cell, source: Source, mishap: Mishap) -> List<Unit> {
  List.filled(count, Unit { home, source, color: 0, mishap })
}

test "a pixel's charge is divided by how it arrived, and traced to its main source" {
  pixel = at(10, 6)
  packet = units(20, pixel, :sky, :undisturbed)
    + units(2, pixel, :sky, :trapped)
    + units(7, at(10, 10), :sky, :spilled)
    + units(4, at(10, 9), :sky, :spilled)
    + units(30, at(10, 9), :moon, :spilled)
    + units(1, at(10, 31), :heat, :smeared)

  expect shares(packet, pixel) == [
    Share { mishap: :spilled, units: 41, source: :moon, home: at(10, 9), home_source: :moon },
    Share { mishap: :undisturbed, units: 22, source: :sky, home: pixel, home_source: :sky },
    Share { mishap: :smeared, units: 1, source: :heat, home: at(10, 31), home_source: :heat },
  ]
  expect root(packet, pixel) == at(10, 9)
}

test "one stray unit makes a root, however many began in the pixel itself" {
  packet = units(254, 7, :sky, :undisturbed) + units(1, 63, :heat, :smeared)
  expect root(packet, 7) == 63 and root(packet[..254], 7) == 7
}

test "a tie goes to the home whose charge came first, for the words and the ring alike" {
  packet = units(3, 119, :moon, :spilled) + units(3, 63, :star, :spilled)
  expect shares(packet, 7)
    == [Share { mishap: :spilled, units: 6, source: :moon, home: 119, home_source: :moon }]
  expect root(packet, 7) == 119
}

test "a light that ties for the most is the main source if it's also the strongest spot" {
  (wide, small) = each((Source.sky, Source.star), (Source.star, Source.sky))
  packet =
    units(1, 63, wide, :smeared) + units(1, 119, wide, :smeared) + units(2, 175, small, :smeared)
  expect shares(packet, 7)
    == [Share { mishap: :smeared, units: 4, source: small, home: 175, home_source: small }]
}

test "an empty pixel has no shares, and is its own root" {
  expect shares([], 7).is_empty() and root([], 7) == 7
}

test "every unit is in just one share" (packet: List<Unit>, pixel: Cell) {
  expect shares(packet, pixel).sum(share => share.units) == packet.size
}
