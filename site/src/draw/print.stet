// Draws the picture, as far as it has been counted.
import gpu
import graphics { RenderPass }
import shading { Quad, Rgb, Vec2, abs, exp, fract, rgb, transparent, vec2, white }
import ../places { center_of, sensor_size }
import ../rules/charge { Packet, Unit, capacity }
import ../rules/readout { Readout }
import ../rules/subtraction { less_dark, less_dark_in_place }
import ./chip { brass, graphite, steel }
import ./liquid
import ./shapes { paint }
import ./stage { Stage }

data Tile { at: Vec2, color: Rgb }

// A pixel's brightness depends only on how many units were counted. The brightest burn out to
// white.
pub fn developed(packet: [Unit]) -> Rgb {
  fill = F32(packet.size) / capacity
  liquid.tint(packet).mix(white, fill.powi(4) * 0.25) * fill.pow(1.25)
}

// Copying every unit of a bright picture would take longer than a frame, so that's avoided.
fn developed_less(raw: [Unit], dark: [Unit]) -> Rgb {
  if dark.is_empty() { return developed(raw) }
  if less_dark_in_place(raw, dark) is some(left) {
    developed(left)
  } else {
    developed(less_dark(raw, dark))
  }
}

// `dark` is the picture to subtract, and is empty if there's none.
pub fn draw(edit pass: RenderPass, stage: Stage, readout: Readout, dark: [Packet]) {
  draw_mount(edit pass, stage)

  tiles = List.filled_by(readout.picture.size, cell => {
    color = developed_less(readout.picture[cell], dark.get(cell) else [])
    Tile { at: stage.in_picture(center_of(cell)), color }
  })

  pass.draw_quads(
    gpu.Buffer.of(tiles),
    :replace,
    tile => Quad.square(tile.at, stage.picture_scale * 0.501),
    (_, tile) => tile.color.opaque(),
  )
}

// The frame, with a dot for each pixel that's still to come.
fn draw_mount(edit pass: RenderPass, stage: Stage) {
  (center, size) = (stage.in_picture(sensor_size / 2), sensor_size * stage.picture_scale)
  pass.draw_quads(
    gpu.Buffer.of([Quad.rectangle(center, size + 3, 0)]),
    :premultiplied,
    quad => quad,
    (pixel, _) => {
      offset = pixel.position_2d() - center
      edge = shapes.box(offset, size / 2 + 0.7, 0.7)
      from_dot = ((offset / stage.picture_scale).map(fract) - 0.5).length()
      var color = paint(transparent, graphite * 0.6, stage.cover(edge))
      color = paint(color, steel, stage.cover(max(from_dot - 0.06, edge + 0.7)) * 0.15)
      paint(color, rgb(0.45, 0.45, 0.5), stage.cover(abs(edge) - 0.04))
    },
  )
}

test "a pixel is black when it's empty, and brighter for each unit that it has" {
  unit = Unit { home: 0, source: :star, color: 0xffffffff }
  levels = List.filled_by(capacity + 1, units => developed(List.filled(units, unit)).g)
  expect levels[0] == 0 and levels[capacity] == 1
  expect every units in 0..capacity { levels[units] < levels[units + 1] }
}

test "a corrected pixel has the color of its light, whether the heat came before that or after" {
  glow = List.filled(22, Unit { home: 0, source: :sky, color: 0xff804020 })
  heat = Unit { home: 1, source: :heat, color: 0xff0000ff }
  raw = each(glow + List.filled(21, heat), List.filled(21, heat) + glow)
  expect developed_less(raw, List.filled(23, heat)) == developed(glow[..20])
}
