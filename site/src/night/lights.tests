import ../places { cell_under }

fn sources_at(time: F32) -> List<Source> { shining([], time).map(light => light.source) }

test "the moon and the brightest star never leave the sensor's sky" (seconds: u16) {
  for at in [sky.moon_at(F32(seconds)), brightest_star_at(F32(seconds))] {
    expect cell_under(at) is not none and land.sky_cover(at) == 1
  }
}

test "a meteor comes and goes" {
  expect [7.5, 8.5, 9.5].map(time => sources_at(F32(time)).has(:meteor)) == [false, true, false]
}
