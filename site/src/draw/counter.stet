// Draws the register's track, and the counter at its end.
import gpu
import graphics { RenderPass }
import math { tau }
import shading { Quad, Rgba, Vec2, abs, fract, rgb, transparent, vec2 }
import ../rules/grid { columns, rows }
import ../rules/readout { Readout }
import ./chip { brass, graphite, steel }
import ./liquid { Pool }
import ./shapes { paint }
import ./stage { Stage }

// The height of the middle of the register's buckets.
pub const register_y: F32 = 42.2
pub const dial_at = vec2(59.7, register_y - 0.6)
pub const dial_radius: F32 = 2.5
const cup_size: F32 = 2.6

// The counter's cup holds the latest packet. At speed it shows the average of the last `count`, so
// that it doesn't flicker.
pub fn cup(readout: Readout, count: Size) -> Pool {
  recent = readout.picture[max(readout.picture.size - count, 0)..]
  var cup = Pool { at: dial_at, color: shading.black, fill: 0, size: cup_size }
  for packet in recent {
    pool = liquid.pool_of(packet, dial_at)
    cup.color += pool.color / F32(recent.size)
    cup.fill += pool.fill / F32(recent.size)
  }

  cup
}

pub fn draw(edit pass: RenderPass, stage: Stage, reading: F32) {
  pass.draw_quads(
    gpu.Buffer.of([Quad.rectangle(vec2(31, dial_at.y), vec2(65, 6), 0)]),
    :premultiplied,
    quad => quad,
    (pixel, _) => {
      at = pixel.position_2d()
      dial_over(track(at, stage), at - dial_at, stage, reading)
    },
  )
}

fn track(at: Vec2, stage: Stage) -> Rgba {
  edge = shapes.box(at - vec2(28.6, register_y), vec2(29.4, 0.85), 0.6)
  in_bucket = vec2(fract(at.x) - 0.5, at.y - register_y)
  var color = paint(transparent, graphite, stage.cover(edge))
  if 0 < at.x < columns {
    color = paint(color, steel, chip.walls(in_bucket, stage) * 0.3)
  }

  paint(color, brass * 0.5, stage.cover(abs(edge) - 0.03))
}

// A scale runs round the dial, and is lit as far as the reading, which goes from 0 to 1.
fn dial_over(under: Rgba, offset: Vec2, stage: Stage, reading: F32) -> Rgba {
  edge = offset.length() - dial_radius
  along_scale = offset.x.atan2(-offset.y) / (tau * 0.8) + 0.5
  is_on_mark = 0 < along_scale < 1 and abs(fract(along_scale * 28) - 0.5) < 0.3
  mark_color = if along_scale < reading { rgb(1, 0.62, 0.2) } else { steel * 0.2 }

  var color = paint(under, graphite, stage.cover(edge))
  color = paint(color, brass, stage.cover(abs(edge) - 0.06))
  if is_on_mark {
    color = paint(color, mark_color, stage.cover(abs(edge + 0.45) - 0.16))
  }

  paint(color, steel, chip.walls(offset / cup_size, stage) * 0.6)
}
