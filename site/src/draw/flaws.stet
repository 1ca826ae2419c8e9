// Draws the sensor's defects, over its buckets.
import gpu
import graphics { RenderPass }
import shading { Quad, Rgb, Rgba, Vec2, abs, exp, fract, rgb, sin, sqrt, transparent, vec2 }
import ../places { center_of }
import ../rules/defects { Defects, Flaw }
import ./liquid { Pool }
import ./shapes { paint }
import ./stage { Stage }

pub const pink = rgb(1, 0.2, 0.6)

// `caught` is the charge that's stuck there.
data Mark { flaw: Flaw, caught: Pool }

pub fn draw(edit pass: RenderPass, stage: Stage, defects: Defects, time: F32) {
  var marks = List<Mark>()
  for cell, found in defects.flaws {
    flaw = found else continue
    marks.push(Mark { flaw, caught: liquid.pool_of(defects.caught[cell], center_of(cell)) })
  }

  pass.draw_quads(
    gpu.Buffer.of(marks),
    :premultiplied,
    mark => Quad.square(mark.caught.at, 1),
    (pixel, mark) => {
      offset = pixel.position_2d() - mark.caught.at
      match mark.flaw {
        :trap => trap(offset, mark.caught, stage)
        :hot_pixel => ember(offset, sin(time * 6 + mark.caught.at.x), stage)
        :crack => crack(offset, stage)
      }
    },
  )
}

// A pink gouge, which glows with the charge that it has caught.
fn trap(offset: Vec2, caught: Pool, stage: Stage) -> Rgba {
  gouge = shapes.segment(offset, vec2(-0.4, 0.2), vec2(0.4, -0.2))
  bead = offset.length() - sqrt(min(caught.fill / 2, 1)) * 0.6
  var color = transparent
  if caught.fill > 0 { color = paint(color, caught.color * 0.6, stage.cover(bead)) }

  paint(color, pink, stage.cover(gouge - 0.12))
}

fn ember(offset: Vec2, pulse: F32, stage: Stage) -> Rgba {
  halo = max(1 - offset.length(), 0).powi(2) * (0.9 + pulse * 0.3)
  core = paint(transparent, rgb(1, 0.1, 0.02), stage.cover(offset.length() - 0.26))
  core + (rgb(1, 0.12, 0.02) * halo).with_alpha(0)
}

// A black hole in the grid, with a jagged split down it.
fn crack(offset: Vec2, stage: Stage) -> Rgba {
  inside = stage.cover(shapes.box(offset, vec2(0.5, 0.5), 0.1))
  split = abs(offset.x - (abs(fract(offset.y * 1.5 + 0.25) - 0.5) - 0.25) * 1.1)
  paint(shading.black.opaque(), rgb(0.3, 0.9, 1), stage.cover(split - 0.2)) * inside
}
