test "the first difference is the one that's named" {
  dark = Setup { length: :four, pace: :march, flaws: [none], has_drains: false }
  var shot = copy dark, found = List<Match>()
  for difference in 0..5 {
    found.push(compare(shot, dark))
    match difference {
      0 => shot.has_drains = true
      1 => shot.flaws = [some(:trap)]
      2 => shot.pace = :rush
      else => shot.length = :one
    }
  }

  expect found == [:matching, :other_drains, :other_defects, :other_pace, :other_length]
  expect compare(none, dark) == :untimed
}

test "a setting that changed in both frames still differs" {
  steady = Setup { length: :four, pace: :march, flaws: [none], has_drains: false }
  changed = [
    Setup { ..steady, pace: none },
    Setup { ..steady, flaws: none },
    Setup { ..steady, has_drains: none },
  ]
  expect changed.map(setup => compare(setup, setup)) == [:other_pace, :other_defects, :other_drains]
}
