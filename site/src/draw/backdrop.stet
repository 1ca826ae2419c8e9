// Draws the night as the eye sees it, behind everything else.
import gpu
import graphics { RenderPass }
import shading { Quad, Rgb, Vec2, abs, exp, gray, random, sin, sqrt }
import ../night/lights { Light }
import ../night/sky
import ./stage { Stage }

pub fn draw(edit pass: RenderPass, stage: Stage, shining: [Light], time: F32) {
  pass.fill(pixel => {
    // A little grain keeps the dark gradients from showing bands.
    grain = random(pixel.column() +% pixel.row() *% 8192) - 0.5
    sky.glow(pixel.position_2d(), time) * (1 + grain * 0.07)
  })

  draw_lights(edit pass, stage, shining, time)
}

pub fn draw_lights(edit pass: RenderPass, stage: Stage, shining: [Light], time: F32) {
  pass.draw_quads(
    gpu.Buffer.of(shining),
    :add,
    light => Quad.square(light.at, reach(light)),
    (pixel, light) => {
      at = pixel.position_2d()
      (light.color * brightness(light, at - light.at, stage, time)).with_alpha(
        light.visibility_at(at)
      )
    },
  )
}

fn reach(light: Light) -> F32 {
  if light.source == :moon { light.radius * 1.1 } else { 0.3 + min(sqrt(light.rate) * 0.11, 6) }
}

fn brightness(light: Light, offset: Vec2, stage: Stage, time: F32) -> F32 {
  if light.source == :moon {
    return lights.moon_face(offset / light.radius, stage.pixel * 0.4)
  }

  twinkle = 1 + sin(time * 3 + light.rate * 91) * (if light.source == :star { 0.25 } else { 0 })
  core = max(0.05 + sqrt(light.rate) * 0.011, stage.pixel * 0.7)
  fade = max(1 - offset.length() / reach(light), 0)
  (
    exp(-offset.length_squared() / (core * core)) * min(light.rate / 16, 3)
      + fade.powi(4) * min(light.rate / 500, 0.8)
  ) * twinkle
}
