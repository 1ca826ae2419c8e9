// The night's small, bright lights. They have no state, since the time alone says where each is.
import math { tau }
import shading { Rgb, Vec2, direction, exp, fract, random, rgb, sin, smoothstep, sqrt, vec2 }
import ../rules/charge { Source }
import ./land
import ./sky

// `rate` is how many units a second it frees in a bucket that's right under it.
pub data Light { source: Source, at: Vec2, color: Rgb, rate: F32, radius: F32 = 0.55 }

const blue_white = rgb(0.5, 0.7, 1)
const amber = rgb(1, 0.6, 0.28)
const faint_star_count = 2400
const sky_radius: F32 = 125
const brightest_star = vec2(-8, -3)

// Each star's place is measured from the pole, before the sky has turned.
pub fn catalog() -> List<Light> {
  faint = List.filled_by(faint_star_count, k => {
    at = direction(random(4 * k) * tau) * (sqrt(random(4 * k + 1)) * sky_radius)
    star(at, random(4 * k + 2), 5 + random(4 * k + 3).powi(7) * 45)
  })

  // The brightest stay near the pole, so that there's always something to spill and smear.
  faint + [
    star(vec2(0, 0), 0.6, 70),
    star(brightest_star, 0.0, 260),
    star(vec2(9, 4), 1.0, 190),
    star(vec2(4, -6), 0.2, 110),
    star(vec2(-6, 7), 0.85, 90),
  ]
}

fn star(at: Vec2, warmth: F32, rate: F32) -> Light {
  color = blue_white.mix(rgb(1, 1, 1), smoothstep(0.1, 0.6, warmth))
  Light { source: :star, at, color: color.mix(amber, smoothstep(0.6, 1, warmth)), rate }
}

pub fn brightest_star_at(time: F32) -> Vec2 { sky.pole + brightest_star.rotate(sky.turn_at(time)) }

// Everything that shines at this time.
pub fn shining(stars: [Light], time: F32) -> List<Light> {
  turn = sky.turn_at(time)
  var lights = stars.map(star => Light { ..star, at: sky.pole + star.at.rotate(turn) })
  lights.retain(star => star.at.y < land.shore_y and (star.at - sky.moon_at(time)).length() > 3)
  lights.push(Light {
    source: :moon,
    at: sky.moon_at(time),
    color: rgb(1, 0.94, 0.8),
    rate: 62,
    radius: 2.6,
  })

  lights.push(Light { source: :cabin, at: land.cabin_window, color: rgb(1, 0.5, 0.14), rate: 55 })
  lights.push(aircraft(time))
  lights.append(meteor(time))
  lights
}

// It crosses the sky once a minute, flashing red and green by turns.
fn aircraft(time: F32) -> Light {
  x = fract(time / 60 + 0.6) * 180 - 40
  is_lit = fract(time * 1.1) < 0.14
  color = if fract(time * 0.55) < 0.5 { rgb(1, 0.12, 0.1) } else { rgb(0.15, 1, 0.4) }
  Light {
    source: :aircraft,
    at: vec2(x, 2.5 + x * 0.09),
    color,
    rate: if is_lit { 700 } else { 4 },
  }
}

const seconds_between_meteors: F32 = 11
const meteor_seconds: F32 = 1.1
const meteor_beads = 24

// A meteor is a string of lights that fade behind its head.
fn meteor(time: F32) -> List<Light> {
  seed = 3 * (time / seconds_between_meteors).to_int_clamped(0, 1_000_000_000) + 70_000
  progress = (fract(time / seconds_between_meteors) * seconds_between_meteors - 8) / meteor_seconds
  if not (0 < progress < 1) { return [] }

  start = vec2(8 + random(seed) * 62, random(seed + 1) * 9 - 6)
  heading = direction(0.5 + random(seed + 2) * 0.3) * vec2(if start.x < 30 { 1 } else { -1 }, 1)
  List.filled_by(meteor_beads, k => {
    age = F32(k) / meteor_beads
    Light {
      source: :meteor,
      at: start + heading * (progress * 30 - age * 6),
      color: rgb(0.55, 1, 0.8).mix(amber, age),
      rate: sin(progress * tau / 2) * (1 - age).powi(2) * 260,
    }
  })
}

// The share of its rate that a light gives to a place, from 0 to 1.
pub fn Light.share_at(self, at: Vec2) -> F32 {
  offset = (at - @at) / @radius
  shape = if @source == :moon { moon_face(offset, 0.2) } else { exp(-offset.length_squared()) }
  shape * @visibility_at(at)
}

// The mountains hide whatever is in the sky behind them.
pub fn Light.visibility_at(self, at: Vec2) -> F32 {
  if @source is :cabin | :lamp { 1 } else { land.sky_cover(at) }
}

// How bright the moon is at an offset from its center, which is measured in radii.
pub fn moon_face(offset: Vec2, softness: F32) -> F32 {
  disk = smoothstep(1 + softness, 1 - softness, offset.length())
  sunlit = smoothstep(0.75 - softness, 1.15 + softness, (offset - vec2(-0.75, -0.3)).length())
  seas = 1 - smoothstep(0.4, 0.75, shading.noise(offset * 3 + 5)) * 0.3
  disk * (0.05 + sunlit * 0.95) * seas
}
