// Draws the drops of light.
import gpu
import graphics { RenderPass }
import math { tau }
import shading { Quad, Rgb, Vec2, rgb, sin, smoothstep, white }
import ../drops { Drop, lifetime }
import ../exposure { unpack }
import ./shapes
import ./stage { Stage }

data Dash { tail: Vec2, head: Vec2, radius: F32, color: Rgb }

fn dash_of(drop: Drop) -> Dash {
  progress = drop.age / lifetime
  (radius, color): (F32, Rgb) = match drop.kind {
    :rain => (0.025, unpack(drop.color).mix(white, 0.2) * 0.45)
    :spill => (0.1, unpack(drop.color).mix(white, 0.3))
    :drain => (0.08, rgb(0.1, 0.6, 0.9))
  }

  Dash {
    tail: place_of(drop, max(progress - (if drop.kind == :rain { 0.25 } else { 0.03 }), 0)),
    head: place_of(drop, progress),
    radius,
    color: color * sin(progress * tau / 2),
  }
}

// A spill swings out to one side, where it can be seen against the full buckets that it passes.
fn place_of(drop: Drop, progress: F32) -> Vec2 {
  swing: F32 = if drop.kind == :rain { 0 } else { sin(progress * tau / 2) * 0.9 }
  drop.from.mix(drop.to, progress)
    + (drop.to - drop.from).normalize_or_zero().perpendicular() * swing
}

pub fn draw(edit pass: RenderPass, stage: Stage, falling: [Drop]) {
  pass.draw_quads(
    gpu.Buffer.of(falling.map(dash_of)),
    :add,
    dash => Quad.stroke(dash.tail, dash.head, 0.25),
    (pixel, dash) => {
      distance = shapes.segment(pixel.position_2d(), dash.tail, dash.head)
      dash.color.with_alpha(stage.cover(distance - dash.radius))
    },
  )
}
