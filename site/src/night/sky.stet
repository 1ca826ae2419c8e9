// The night's soft light: the sky, the Milky Way, the aurora, and the land and lake that they
// light. The backdrop and the sensor both look at it through `glow`, so they see the same scene.
import math { tau }
import shading { Rgb, Vec2, abs, direction, exp, noise, rgb, sin, smoothstep, vec2 }
import ./land { cabin_window, shore_y }

// The stars turn around this place.
pub const pole = vec2(19.5, 9.5)
const seconds_per_turn: F32 = 720

// The direction that the sky's own x axis has turned to.
pub fn turn_at(time: F32) -> Vec2 { direction(time * -tau / seconds_per_turn) }

// This made-up moon wanders about, and never sets.
pub fn moon_at(time: F32) -> Vec2 {
  vec2(43.5 + sin(time * 0.011) * 6, 11.5 - sin(time * 0.017) * 3)
}

pub fn glow(at: Vec2, time: F32) -> Rgb {
  depth = at.y - shore_y
  if depth < 0 { return above_water(at, time) }

  ripple = noise(vec2(at.x * 0.3, at.y * 2.6 - time * 0.5)) - 0.5
  mirrored = vec2(at.x + ripple * min(depth * 0.45, 2.5), shore_y - depth * 2.4)
  glade = exp(-((mirrored.x - moon_at(time).x) / 1.3).powi(2)) * smoothstep(1, 5, depth)
  lamplit = exp(-((mirrored.x - cabin_window.x) / 0.6).powi(2) - depth * 0.35)
  sparkle = (rgb(0.2, 0.2, 0.19) * glade + rgb(0.5, 0.22, 0.05) * lamplit) * (0.6 + ripple)
  (above_water(mirrored, time) * 0.6 + sparkle) * smoothstep(17, 4, depth)
    + rgb(0.001, 0.002, 0.005)
}

fn above_water(at: Vec2, time: F32) -> Rgb {
  far = mountain(at).mix(open_sky(at, time), land.sky_cover(at))
  far.mix(rgb(0.001, 0.002, 0.004), land.shore_cover(at))
}

fn mountain(at: Vec2) -> Rgb {
  gullies = noise(vec2(at.x * 0.55 + at.y * 0.4, at.y * 0.4))
  snow = smoothstep(26.8, 25.6, at.y + gullies * 4 - 2)
  mist = smoothstep(27, shore_y, at.y)
  rgb(0.004, 0.006, 0.016) + rgb(0.008, 0.013, 0.026) * (snow * (0.4 + gullies) + mist * 0.8)
}

fn open_sky(at: Vec2, time: F32) -> Rgb {
  low = smoothstep(-12, 32, at.y)
  air = rgb(0.003, 0.005, 0.02).mix(rgb(0.012, 0.02, 0.062), low)
    + rgb(0.06, 0.025, 0.04) * low.powi(9)
  moon_halo = rgb(0.05, 0.06, 0.08) * exp((at - moon_at(time)).length() * -0.28)
  air + moon_halo + milky_way(at, time) + aurora(at, time)
}

fn milky_way(at: Vec2, time: F32) -> Rgb {
  turn = turn_at(time)
  on_sky = (at - pole).rotate(vec2(turn.x, -turn.y))
  across = on_sky.dot(direction(0.95)) + 5
  clouds = noise(on_sky * 0.16) * 0.55 + noise(on_sky * 0.5) * 0.3 + noise(on_sky * 1.7) * 0.15
  band = exp(-(across / 6).powi(2))
  dust = smoothstep(3.2, 0, abs(across + (clouds - 0.5) * 5)) * noise(on_sky * 0.23 + 9)
  rgb(0.04, 0.028, 0.085).mix(rgb(0.12, 0.075, 0.09), band) * (band * clouds * (1 - dust * 0.9))
}

// A curtain with a sharp green hem, whose rays fade upward to violet.
fn aurora(at: Vec2, time: F32) -> Rgb {
  hem = 19 + sin(at.x * 0.11 + time * 0.05) * 3 + sin(at.x * 0.27 - time * 0.08) * 1.3
  rays = noise(vec2(at.x * 0.8 + at.y * 0.12 + time * 0.06, time * 0.1))
  height = hem - at.y
  curtain = smoothstep(-1.2, 0.8, height) * exp(max(height, 0) / -(2 + rays * 3.5))
  strength = smoothstep(0.15, 0.85, noise(vec2(at.x * 0.05 - time * 0.025, 3.5 + time * 0.01)))
  rgb(0.01, 0.17, 0.075).mix(rgb(0.13, 0.02, 0.2), smoothstep(1, 9, height))
    * (curtain * (0.15 + strength) * (0.6 + rays * 0.6))
}
