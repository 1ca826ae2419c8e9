// The outline of the land. Here and everywhere else, lengths are in buckets, and are measured from
// the sensor's top left corner with y running down.
import shading { Vec2, abs, floor, noise, random, smoothstep, vec2 }

// The far edge of the lake.
pub const shore_y: F32 = 33.0

pub const cabin_window = vec2(12.5, 31.5)

pub fn ridge_y(x: F32) -> F32 {
  peaks =
    abs(noise(vec2(x * 0.075 + 3.0, 1.5)) - 0.5) * 13 + abs(noise(vec2(x * 0.3, 7.5)) - 0.5) * 3
  22.5 + peaks + noise(vec2(x * 1.1, 4.5)) * 0.5
}

// How much of this place is open sky, from 0 to 1.
pub fn sky_cover(at: Vec2) -> F32 { smoothstep(0.06, -0.06, at.y - ridge_y(at.x)) }

// How much of this place is hidden by the pines and the cabin along the shore, from 0 to 1.
pub fn shore_cover(at: Vec2) -> F32 {
  height = shore_y - at.y
  if height > 7 { return 0 }

  from_cabin = abs(at.x - cabin_window.x)
  cabin =
    min(1.9 - from_cabin + smoothstep(2.0, 2.1, height) * 0.6, 3.9 - height - from_cabin * 0.75)
  pines = max(inside_pine(at.x, height, 1.9), inside_pine(at.x + 40.7, height, 1.3))
  smoothstep(-0.06, 0.06, max(max(cabin, pines), 0.5 - height))
}

// Roughly how far a place is inside the nearest of a row of pines. It's negative outside.
fn inside_pine(x: F32, height: F32, spacing: F32) -> F32 {
  tree = floor(x / spacing)
  grove = smoothstep(0.3, 0.7, noise(vec2(tree * spacing * 0.09, 2.5)))
  top = (0.8 + random(tree.to_int_clamped(-9999, 9999)) * 1.9) * spacing * (0.3 + grove)
  boughs = 0.8 + 0.3 * shading.fract(-height * 1.9)
  min((top - height) * 0.22 * boughs, spacing * 0.5) - abs(x - (tree + 0.5) * spacing)
}
