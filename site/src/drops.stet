// Drops of light, which show a sample of the units as they rain in, spill and drain. They're only
// for the eye, since the units themselves have arrived already.
import shading { Vec2, random, vec2 }
import ./places { center_of, sensor_size }
import ./rules/charge { Packet }
import ./rules/grid { Cell, Heading }

pub const lifetime: F32 = 0.55

// One unit in this many is shown.
pub const sampling = 29

pub type Kind = rain | spill | drain

pub data Drop { kind: Kind, from: Vec2, to: Vec2, color: u32, age: F32 = 0 }

// `resting_place` is none if the unit was drained, and `heading` is none if it couldn't spill.
pub fn following(home: Cell, resting_place: Cell?, heading: Heading?, color: u32) -> Drop {
  at = center_of(home)
  match resting_place {
    some(cell) if cell == home => Drop { kind: :rain, from: at - vec2(0.3, 1.8), to: at, color }
    some(cell) => Drop { kind: :spill, from: at, to: center_of(cell), color }
    none => Drop { kind: :drain, from: at, to: drain_for(at, heading), color }
  }
}

fn drain_for(at: Vec2, heading: Heading?) -> Vec2 {
  match heading {
    some(:up) => vec2(at.x, -1.5)
    some(:down) => vec2(at.x, sensor_size.y + 0.8)
    some(:left) => vec2(-1.5, at.y)
    some(:right) => vec2(sensor_size.x + 1.5, at.y)
    none => at + vec2(1.1, 0.9)
  }
}

// A shower that runs from the buckets to the drain, for a flush.
pub fn emptying(packets: [Packet]) -> List<Drop> {
  var shower = List<Drop>()
  for cell, packet in packets {
    if random(cell) * 150 >= F32(packet.size) { continue }
    from = center_of(cell)
    shower.push(Drop { kind: :drain, from, to: drain_for(from, :down), color: 0 })
  }

  shower
}

pub fn age(edit drops: List<Drop>, seconds: F32) {
  for edit drop in drops { drop.age += seconds }
  drops.retain(drop => drop.age < lifetime)
}

test "a drop goes where its unit went" {
  (home, above) = (grid.columns, 2 * grid.columns)
  expect following(home, home, :up, 0) is Drop { kind: :rain, .. }
  expect following(home, above, :up, 0).to == vec2(55.5, 37.5)
  expect following(home, none, :up, 0).to == vec2(55.5, -1.5)
}

test "drops don't outlive their time" {
  var drops: List<Drop> = [following(0, 0, none, 0)]
  age(edit drops, 0.5)
  expect drops.size == 1
  age(edit drops, 0.1)
  expect drops.is_empty()
}
