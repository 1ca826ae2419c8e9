import ./rules/helpers { shine }

test "each pace counts cells at its own rate" {
  for (pace, cells) in [(Pace.pause, 0), (Pace.crawl, 2), (Pace.stroll, 49), (Pace.rush, 491)] {
    var sensor = Sensor(), march = March { pace }
    sensor.start_readout()
    march.step(edit sensor, 0.5)
    expect sensor.readout.picture.size == cells
  }
}

test "a faster pace leaves more of a packet in a trap" {
  (pace, caught) = each((Pace.crawl, 6), (Pace.stroll, 30), (Pace.march, 100), (Pace.rush, 160))
  var sensor = Sensor(), march = March { pace }
  sensor.set_shutter(true)
  shine(edit sensor, 0, 200)
  sensor.set_flaw(0, :trap)
  sensor.start_readout()
  march.step(edit sensor, 1.5 / pace.ticks_per_second)
  expect sensor.defects.caught[0].size == caught
}

test "at a crawl, the drawing glides down after a shift, and across after a count" {
  var sensor = Sensor(), march = March { pace: :crawl }
  sensor.start_readout()
  expect march.glide(sensor) == Glide {}
  sensor.tick(0)
  expect march.glide(sensor) == Glide { down: 1 }
  sensor.tick(0)
  expect march.glide(sensor) == Glide { across: 1 }
  march.progress = 0.9
  expect march.glide(sensor) == Glide {}
}
