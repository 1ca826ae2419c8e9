// Turns light, heat and cosmic rays into whole units of charge.
import shading { Rgb, Rgba, black, fract, random, rgb, vec2 }
import ./drops { Drop }
import ./night/lights { Light }
import ./night/sky
import ./places { cells_near, center_of }
import ./rules/charge { Source, Unit }
import ./rules/grid { Cell, Heading, cell_count }
import ./rules/sensor { Sensor }

// How many units a second a bucket would collect from a pure white sky.
const glow_rate: F32 = 95

// A steady flow of light into one bucket. `rate` is in units a second.
pub data Beam { cell: Cell, source: Source, color: u32, rate: F32 }

// The sky's soft glow is slow to work out and slow to change, so each cell's is remembered, and one
// row is brought up to date at each step.
pub type Lens { glow: List<Beam>, steps: Int = 0 }

pub fn Lens.new() -> Lens {
  Lens { glow: List.filled_by(cell_count, cell => glow_on(cell, 0)) }
}

fn glow_on(cell: Cell, time: F32) -> Beam {
  var light = black
  for offset in [vec2(-0.3, -0.2), vec2(0.3, -0.1), vec2(0, 0.3)] {
    light += sky.glow(center_of(cell) + offset, time) / 3
  }

  strength = max(max(light.r, light.g), max(light.b, 0.0001))
  Beam { cell, source: :sky, color: pack(light / strength), rate: strength * glow_rate }
}

pub fn pack(color: Rgb) -> u32 { color.opaque().to_bytes() }

pub fn unpack(color: u32) -> Rgb { Rgba.from_bytes(color).rgb() }

// Lets one step's light fall on the sensor, whose shutter decides whether any gets in.
pub fn Lens.expose(
  edit self,
  edit sensor: Sensor,
  edit falling: List<Drop>,
  shining: [Light],
  time: F32,
  seconds: F32,
) {
  claim sensor.has_waited_since(old sensor)

  @steps += 1
  for column in 0..grid.columns {
    cell = @steps % grid.rows * grid.columns + column
    @glow[cell] = glow_on(cell, time)
  }

  for beam in @glow { pour(edit sensor, edit falling, beam, seconds, @steps) }
  for light in shining {
    color = pack(light.color)
    for cell in cells_near(light.at, light.radius + 1.2) {
      rate = light.rate * light.share_at(center_of(cell))
      beam = Beam { cell, source: light.source, color, rate }
      pour(edit sensor, edit falling, beam, seconds, @steps)
    }
  }
}

fn pour(edit sensor: Sensor, edit falling: List<Drop>, beam: Beam, seconds: F32, step: Int) {
  for _ in 0..whole_units(beam.rate * seconds, beam.cell, step) {
    unit = Unit { home: beam.cell, source: beam.source, color: beam.color }
    heading = spill_heading(sensor.collected)
    resting_place = sensor.expose(unit, heading)
    if sensor.is_shutter_open and sensor.collected % drops.sampling == 0 {
      route = if sensor.has_overflow_drains { none } else { some(heading) }
      falling.push(drops.following(beam.cell, resting_place, route, beam.color))
    }
  }
}

const heat_rate: F32 = 130

// Lets one step's heat free charge in the hot pixels.
pub fn warm(edit sensor: Sensor, seconds: F32, step: Int) {
  claim sensor.has_waited_since(old sensor)

  for cell in 0..cell_count {
    if sensor.defects.flaws[cell] != :hot_pixel { continue }
    for _ in 0..whole_units(heat_rate * seconds, cell, step) {
      sensor.warm(cell, pack(rgb(1, 0.14, 0.06)), spill_heading(sensor.collected))
    }
  }
}

pub const pale_violet = pack(rgb(0.7, 0.45, 1))

pub fn strike(edit sensor: Sensor, start: Cell, is_taking_dark: Bool) {
  claim sensor.has_been_struck(old sensor, start, pale_violet, is_taking_dark)

  sensor.strike(start, pale_violet, is_taking_dark, spill_heading)
}

// Rounds an amount of light up or down, so that it's right on average. Stepping the threshold by
// the golden ratio spreads a dim light's units evenly through time.
pub fn whole_units(amount: F32, cell: Cell, step: Int) -> Int {
  (amount + fract(F32(step % 987) * 0.618034 + random(cell))).to_int_clamped(0, 100_000)
}

// The walls between columns are higher than those between rows, so most spills run up or down.
pub fn spill_heading(seed: Int) -> Heading {
  luck = random(seed)
  if luck < 0.48 { :up } else if luck < 0.96 { :down } else if luck < 0.98 { :left } else { :right }
}
