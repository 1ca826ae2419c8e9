// Draws packets of charge as glowing liquid.
import gpu
import graphics { RenderPass }
import shading { Quad, Rgb, Vec2, black, exp, mix, sin, smoothstep, sqrt, white }
import ../exposure { unpack }
import ../rules/charge { Packet, Unit, capacity }
import ./shapes
import ./stage { Stage }

// `fill` is 1 for a full bucket. `size` is 1 for one of the grid's.
pub data Pool { at: Vec2, color: Rgb, fill: F32, size: F32 = 1 }

pub fn pool_of(packet: Packet, at: Vec2) -> Pool {
  Pool { at, color: tint(packet), fill: F32(packet.size) / capacity }
}

const tint_samples = 12

// The color of the light that made a packet, judged from units at evenly spaced depths.
pub fn tint(packet: [Unit]) -> Rgb {
  var sum = black
  count = min(packet.size, tint_samples)
  for k in 0..count {
    sum += unpack(packet[(2 * k + 1) * packet.size / (2 * count)].color)
  }

  sum / F32(max(count, 1))
}

pub fn draw(edit pass: RenderPass, stage: Stage, pools: [Pool], time: F32) {
  pass.draw_quads(
    gpu.Buffer.of(pools),
    :alpha,
    pool => Quad.square(pool.at, pool.size * 0.5),
    (pixel, pool) => {
      offset = (pixel.position_2d() - pool.at) / pool.size

      // A bucket is narrow at its base, so the first few units raise the level the most.
      ripple = sin(offset.x * 7 + time * 4 + pool.at.x * 1.7 + pool.at.y * 2.3) * 0.02
      depth = offset.y - mix(0.42, -0.46, pool.fill.pow(0.55)) + ripple
      color = pool.color.mix(white, smoothstep(0.97, 1, pool.fill) * 0.3)
      light = 0.05 + pool.fill * 0.7 + exp(-max(depth, 0) * 10) * (sqrt(pool.fill) * 0.75)
      (color * light).with_alpha(stage.cover(max(shapes.bucket(offset) + 0.02, -depth) * pool.size))
    },
  )

  // Well-filled buckets light up their surroundings.
  pass.draw_quads(
    gpu.Buffer.of(pools.filter(pool => pool.fill > 0.4)),
    :add,
    pool => Quad.square(pool.at, 2.2),
    (pixel, pool) => {
      nearness = max(1 - (pixel.position_2d() - pool.at).length() / 2.2, 0)
      pool.color.with_alpha(nearness.powi(3) * (pool.fill - 0.4) * 0.16)
    },
  )
}
