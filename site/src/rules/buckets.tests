import ./helpers { at, column_sizes, starlight }

fn pour(edit buckets: Buckets, home: Cell, count: Int, heading: Heading?) {
  for _ in 0..count { _ = buckets.land(starlight(home), heading) }
}

test "a bucket keeps all that it's given, right up to the brim" {
  var buckets = Buckets()
  pour(edit buckets, at(10, 6), 255, :up)
  expect column_sizes(buckets.packets, 10, [5, 6, 7]) == [0, 255, 0]
  expect buckets.packets[at(10, 6)].all(unit => unit.mishap == :undisturbed)
}

test "overflow fills one neighbor before it reaches the next, and remembers its home" {
  var buckets = Buckets()
  pour(edit buckets, at(10, 6), 600, :up)
  expect column_sizes(buckets.packets, 10, [3, 4, 5, 6, 7]) == [0, 90, 255, 255, 0]
  expect buckets.packets[at(10, 4)].all(unit => unit.home == at(10, 6) and unit.mishap == :spilled)
}

test "overflow at an edge is drained, and doesn't wrap around" {
  for (home, heading) in [
    (at(10, 1), Heading.up),
    (at(10, 40), Heading.down),
    (at(1, 6), Heading.left),
    (at(56, 6), Heading.right),
  ] {
    var buckets = Buckets()
    pour(edit buckets, home, 255, heading)
    expect buckets.land(starlight(home), heading) is none
    expect charge.count_units(buckets.packets) == 255
  }
}

test "with nowhere to head, overflow is drained at once" {
  var buckets = Buckets()
  pour(edit buckets, at(10, 6), 600, none)
  expect charge.count_units(buckets.packets) == 255
}

test "a shift moves charge down a row, and hands over the bottom row from its right end" {
  var buckets = Buckets()
  pour(edit buckets, at(10, 1), 7, :up)
  pour(edit buckets, at(55, 40), 3, :up)
  bottom = buckets.shift_down()
  expect bottom[..3].map(packet => packet.size) == [0, 3, 0]
  expect column_sizes(buckets.packets, 10, [1, 2, 3]) == [0, 7, 0]
}
