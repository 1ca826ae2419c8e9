import shading { vec2 }
import ./rules/helpers { at }

fn flaw_count(sensor: Sensor) -> Int { sensor.defects.flaws.count(flaw => flaw is not none) }

test "a quick drag scratches every column that it crosses" {
  var hand = Hand { tool: :scratch }, sensor = Sensor()
  hand.move_to(edit sensor, vec2(10.5, 20.5), true)
  hand.move_to(edit sensor, vec2(30.5, 20.5), true)
  expect flaw_count(sensor) == 21
  expect every column in 11..=31 { sensor.defects.flaws[at(column, 21)] == :trap }
}

test "a tool leaves no mark between presses, or off the sensor" {
  var hand = Hand { tool: :crack }, sensor = Sensor()
  hand.move_to(edit sensor, vec2(3.5, 3.5), false)
  hand.move_to(edit sensor, vec2(0.5, 20.5), true)
  hand.move_to(edit sensor, vec2(-30, 20.5), true)
  expect flaw_count(sensor) == 1 and sensor.defects.flaws[at(1, 21)] == :crack
}

test "polish mends the cells around it, and no others" {
  var hand = Hand { tool: :polish }, sensor = Sensor()
  for column in [10, 12, 21] { sensor.set_flaw(at(column, 6), :hot_pixel) }
  hand.move_to(edit sensor, vec2(10.5, 5.5), true)
  expect flaw_count(sensor) == 1 and sensor.defects.flaws[at(21, 6)] == :hot_pixel
}

test "the lamp shines only while it's pressed, and no brighter for being waved" {
  var hand = Hand(), sensor = Sensor()
  hand.move_to(edit sensor, vec2(10, 10), false)
  expect hand.lamplight(0).is_empty()

  hand.move_to(edit sensor, vec2(10, 10), true)
  hand.move_to(edit sensor, vec2(19, 10), true)
  hand.step()
  expect hand.lamplight(0).map(light => light.rate) == [1000, 1000, 1000, 1000]

  hand.leave()
  expect hand.lamplight(0).is_empty()
}

test "each tool leaves its own mark, and only the lamp shines" {
  (tool, flaw) = each<(Tool, Flaw?)>(
    (:lamp, none),
    (:scratch, :trap),
    (:hot_pixel, :hot_pixel),
    (:crack, :crack),
    (:polish, none),
    (:loupe, none),
    (:cosmic_ray, none),
  )

  var hand = Hand { tool }, sensor = Sensor()
  hand.move_to(edit sensor, vec2(10.5, 20.5), true)
  expect sensor.defects.flaws[at(11, 21)] == flaw
  expect hand.lamplight(0).any(light => light.source == :lamp) == (tool == :lamp)
}
