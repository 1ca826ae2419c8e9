// Draws the empty sensor: its frame, the shutter's blades and the walls of the buckets.
import gpu
import graphics { RenderPass }
import math { tau }
import shading {
  Quad, Rgb, Rgba, Vec2, abs, direction, exp, fract, rgb, smoothstep, transparent, vec2,
}
import ../places { sensor_size }
import ./shapes { paint }
import ./stage { Stage }

pub const brass = rgb(0.55, 0.33, 0.1)
pub const graphite = rgb(0.006, 0.008, 0.014)
pub const steel = rgb(0.2, 0.3, 0.5)
const blade_count = 7

pub fn draw(edit pass: RenderPass, stage: Stage, aperture: F32) {
  pass.draw_quads(
    gpu.Buffer.of([Quad.rectangle(sensor_size / 2, sensor_size + 3, 0)]),
    :premultiplied,
    quad => quad,
    (pixel, _) => color_at(pixel.position_2d(), stage, aperture),
  )
}

fn color_at(at: Vec2, stage: Stage, aperture: F32) -> Rgba {
  from_center = at - sensor_size / 2
  edge = shapes.box(from_center, sensor_size / 2 + 0.2, 0.3)

  // The glass dims the scene, so that the charge stands out from it.
  var color = paint(transparent, graphite * 0.3, 0.35)
  color = shutter_over(color, from_center, stage, aperture)
  color = paint(color, steel, walls(at.map(fract) - 0.5, stage) * stage.cover(edge + 0.2) * 0.11)
  color = paint(color, graphite * 2, stage.cover(-edge))
  color = paint(color, brass * (0.3 + aperture * 1.4), stage.cover(abs(edge - 0.52) - 0.05))
  color * stage.cover(edge - 0.6)
}

// How much of a pixel the sides and base of a bucket cover. It's open at the top.
pub fn walls(offset: Vec2, stage: Stage) -> F32 {
  stage.cover(abs(shapes.bucket(offset)) - 0.025) * smoothstep(-0.42, -0.3, offset.y)
}

// Each blade of the iris is a half plane that lies over the next one round.
fn shutter_over(under: Rgba, from_center: Vec2, stage: Stage, aperture: F32) -> Rgba {
  var color = under
  for blade in 0..blade_count {
    angle = F32(blade) * tau / blade_count + aperture * 0.7
    depth = from_center.dot(direction(angle)) - aperture * 36 + 0.1
    under_next = from_center.dot(direction(angle + tau / blade_count)) - aperture * 36 + 0.1
    sheen = 0.8
      + direction(angle).y * -0.25
      + exp(-abs(depth) * 3) * 2.2
      - exp(-abs(under_next) * 0.5) * 0.5
    color = paint(
      color,
      graphite * sheen,
      smoothstep(-stage.pixel, 0, depth) * smoothstep(stage.pixel, 0, under_next),
    )
  }

  color
}
