// What a hand can do to the sensor: wave a lamp over it, damage it, mend it and aim rays at it.
import shading { Vec2, fract, rgb, smoothstep }
import ./night/lights { Light }
import ./places { cell_under, cells_near }
import ./rules/defects { Flaw }
import ./rules/grid { Cell }
import ./rules/sensor { Sensor }

pub table Tool | label: Str   | tip: Str {
  lamp         | "Lamp"       | "Wave it to paint with light, or hold it still to flood"
  scratch      | "Scratch"    | "Makes traps, which hold charge back and let it go late"
  hot_pixel    | "Hot pixel"  | "Makes charge out of heat, even in the dark"
  crack        | "Crack"      | "Drains all the charge that's marched through it"
  polish       | "Polish"     | "Rubs defects out"
  loupe        | "Loupe"      | "Magnifies the buckets"
  cosmic_ray   | "Cosmic ray" | "Each press frees a short streak of charge, without any light"
}

// `at` is none while the hand is away from the sensor. The lamp trails it a little, which rounds
// off the pointer's jumps, and moved from `lamp_was_at` in the latest step.
pub type Hand {
  pub tool: Tool = :lamp,
  pub readonly at: Vec2? = none,
  pub readonly is_pressed: Bool = false,
  lamp_at: Vec2 = Vec2.zero(),
  lamp_was_at: Vec2 = Vec2.zero(),
}

pub fn Hand.new() -> Hand { Hand {} }

pub fn Hand.move_to(edit self, edit sensor: Sensor, to: Vec2, is_pressed: Bool) {
  // A hand that's only passing, or holds the lamp, the loupe or the ray, marks nothing.
  claim if not is_pressed or @tool is :lamp | :loupe | :cosmic_ray { identical(sensor, old sensor) }
  claim sensor.is_reworked_from(old sensor)
  claim identical(@at, some(to)) and @is_pressed == is_pressed

  // A hand that lands somewhere new hasn't dragged its tool on the way there.
  from = if @is_pressed { @at else to } else { to }
  if not @is_pressed { (@lamp_at, @lamp_was_at) = (to, to) }
  (@at, @is_pressed) = (to, is_pressed)
  if is_pressed {
    for at in points_along(from, to) { @tool.apply(edit sensor, at) }
  }
}

// The cell where this move would send a cosmic ray. Only the start of a press does.
pub fn Hand.ray_target(self, to: Vec2, is_pressed: Bool) -> Cell? {
  claim result is none or (@tool == :cosmic_ray and is_pressed and not @is_pressed)

  if @tool == :cosmic_ray and is_pressed and not @is_pressed { cell_under(to) } else { none }
}

pub fn Hand.leave(edit self) { (@at, @is_pressed) = (none, false) }

// The points are close enough together that no row or column between the ends is skipped.
fn points_along(from: Vec2, to: Vec2) -> List<Vec2> {
  count = (to - from).max_abs_component().to_int_clamped(0, 500) + 1
  List.filled_by(count, k => from.mix(to, F32(k + 1) / F32(count)))
}

fn Tool.apply(self, edit sensor: Sensor, at: Vec2) {
  match self {
    :lamp | :loupe | :cosmic_ray => {}
    :scratch => damage(edit sensor, at, :trap)
    :hot_pixel => damage(edit sensor, at, :hot_pixel)
    :crack => damage(edit sensor, at, :crack)
    :polish => for cell in cells_near(at, polish_reach) { sensor.set_flaw(cell, none) }
  }
}

pub const polish_reach: F32 = 1.5

fn damage(edit sensor: Sensor, at: Vec2, flaw: Flaw) {
  if cell_under(at) is some(cell) { sensor.set_flaw(cell, flaw) }
}

pub fn Hand.step(edit self) {
  @lamp_was_at = @lamp_at
  @lamp_at = @lamp_at.mix(@at else @lamp_at, 0.4)
}

pub fn Hand.loupe_at(self) -> Vec2? {
  if @tool == :loupe { @at } else { none }
}

const lamp_rate: F32 = 4000

// The lamp's light is shared out along its latest move, so that a quick wave leaves an even line.
pub fn Hand.lamplight(self, time: F32) -> List<Light> {
  if @tool != :lamp or not @is_pressed { return [] }

  // Its color drifts from amber through rose to teal, which tells one stroke from another.
  phase = fract(time / 7) * 3
  color = rgb(1, 0.55, 0.1)
    .mix(rgb(1, 0.15, 0.4), smoothstep(0.3, 1, phase))
    .mix(rgb(0.1, 0.8, 1), smoothstep(1.3, 2, phase))
    .mix(rgb(1, 0.55, 0.1), smoothstep(2.3, 3, phase))
  points = points_along(@lamp_was_at, @lamp_at)
  points.map(at => Light {
    source: :lamp,
    at,
    color,
    rate: lamp_rate / F32(points.size),
    radius: 0.8,
  })
}
