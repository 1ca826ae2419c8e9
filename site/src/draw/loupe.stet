// Draws a magnifying glass, by drawing the sensor again through a closer camera.
import gpu
import graphics { Frame, RenderPass, Texture }
import shading { Camera2d, Quad, Vec2, abs, black, smoothstep, transparent, vec2 }
import ../places { sensor_size }
import ./chip { brass }
import ./shapes { paint }
import ./stage { Stage }

const radius: F32 = 9
const zoom: F32 = 3

pub data CloseUp { at: Vec2, texture: Texture }

pub fn magnify(
  edit frame: Frame,
  stage: Stage,
  at: Vec2,
  draw_through: fn(edit RenderPass, Stage),
) -> CloseUp {
  size = vec2(2, 2) * (radius / zoom)
  zoomed = Stage {
    ..stage,
    camera: Camera2d { top_left: at - size / 2, size },
    pixel: stage.pixel / zoom,
  }

  pixels = (2 * radius / stage.pixel).to_int_clamped(1, 2048)
  texture = frame.render_to_texture(
    pixels,
    pixels,
    transparent,
    (edit pass) => draw_through(edit pass, zoomed),
  )
  CloseUp { at, texture }
}

// Near an edge, the glass stays over the sensor and a small ring marks what it's looking at.
pub fn draw(edit pass: RenderPass, stage: Stage, close_up: CloseUp) {
  CloseUp { at, texture } = close_up
  center = at.max(vec2(1, 1) * (radius - 1)).min(sensor_size - radius)
  pass.draw_quads(
    gpu.Buffer.of([Quad.square(center, radius * 2)]),
    :premultiplied,
    quad => quad,
    (pixel, _) => {
      offset = pixel.position_2d() - center
      edge = offset.length() - radius
      ring = abs((pixel.position_2d() - at).length() - radius / zoom)
      var color = paint(transparent, black, smoothstep(1.2, 0, edge) * 0.8)
      color = paint(color, brass, stage.cover(ring - 0.08))
      color = paint(color, texture.sample(offset / (2 * radius) + 0.5).rgb(), stage.cover(edge))
      paint(color, brass * (1 - offset.y / radius * 0.6), stage.cover(abs(edge) - 0.16))
    },
  )
}
