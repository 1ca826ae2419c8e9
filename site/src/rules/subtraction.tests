import ./helpers { starlight }

fn heat(home: Cell, units: Int) -> Packet {
  List.filled(units, Unit { home, source: :heat, color: 0 })
}

fn light(units: Int) -> Packet { List.filled(units, starlight(0)) }

test "heat is taken first, wherever it lies in the packet, and then light, down to nothing" {
  raw = heat(5, 10) + light(22) + heat(5, 11)
  (dark, left) = each(
    (0, light(22) + heat(5, 21)),
    (20, light(22) + heat(5, 1)),
    (23, light(20)),
    (43, light(0)),
    (255, light(0)),
  )
  expect less_dark(raw, heat(5, dark)) == left
}

test "the hot pixel that gave the dark the most is blamed, but only if something was taken" {
  dark = heat(5, 3) + heat(6, 4) + heat(7, 2)
  expect culprit(heat(5, 9), dark) == 6 and culprit(light(1), dark) == 6
  expect culprit([], dark) is none and culprit(heat(5, 9), []) is none
}
