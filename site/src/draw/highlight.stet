// Shows where the charge in a touched pixel began, on the sensor and in the picture.
import gpu
import graphics { RenderPass }
import shading { Quad, Rgb, Vec2, abs, black, rgb, sin, transparent, vec2, white }
import ../places { center_of }
import ../rules/charge { Packet }
import ../rules/grid { Cell }
import ../rules/readout { Readout }
import ../rules/trace
import ./flaws { pink }
import ./shapes { paint }
import ./stage { Stage }
import ./threads { Thread }

const gold = rgb(1, 0.72, 0.1)
const ice = rgb(0.3, 0.9, 1)
const most_threads = 4
const ring_radius: F32 = 1.6
const outer_radius: F32 = 2

// An outline round one cell, which is `size` wide. `halo` is the strength of a ring round that,
// whose `radius` is in cells.
data Marker { at: Vec2, size: F32, color: Rgb, halo: F32 = 0, radius: F32 = ring_radius }

// All that's shown for a touched pixel. `streak` has how many units each pixel got from this one's
// root, and is empty if the picture isn't to fade.
data Highlight { streak: List<Int> = [], threads: List<Thread> = [], markers: List<Marker> = [] }

pub fn draw(edit pass: RenderPass, stage: Stage, readout: Readout, pixel: Cell, time: F32) {
  highlight = highlight_of(stage, readout, pixel)
  dim_all_but(edit pass, stage, highlight.streak)
  threads.draw(edit pass, stage, highlight.threads, time)
  draw_markers(edit pass, stage, highlight.markers, time)
}

fn highlight_of(stage: Stage, readout: Readout, pixel: Cell) -> Highlight {
  touched = stage.in_picture(center_of(pixel))
  var shown = Highlight {}
  if readout.picture.get(pixel) is some(packet) and not packet.is_empty() {
    (root, origins) = (trace.root(packet, pixel), weighted_origins(packet))
    shown.streak = trace.streak(readout.picture, root)
    shown.threads = threads_from(origins, touched)
    for (home, weight) in origins {
      shown.markers.push(Marker {
        at: center_of(home),
        size: 1,
        color: gold * (0.1 + weight * 0.9),
      })
    }

    // A defect's ring in the same cell would hide the gold one, so that goes round the outside.
    is_shared = readout.blame(pixel).any(toll => toll.cell == root)
    radius = if is_shared { outer_radius } else { ring_radius }
    shown.markers.append(rings_round(root, stage, gold, radius: radius))
  }

  for toll in readout.blame(pixel) {
    color = if toll.effect.flaw == :trap { pink } else { ice }
    shown.markers.append(rings_round(toll.cell, stage, color))
  }

  shown.markers.push(Marker { at: touched, size: stage.picture_scale * 1.3, color: white })
  shown
}

// One ring goes on the sensor, and one in the picture.
fn rings_round(cell: Cell, stage: Stage, color: Rgb, radius: F32 = ring_radius) -> List<Marker> {
  ring = Marker { at: center_of(cell), size: 1, color, halo: 1, radius }
  [ring, Marker { ..ring, at: stage.in_picture(ring.at), size: stage.picture_scale }]
}

// Each cell that gave the packet any charge, largest first, with a weight of 1 for the largest.
fn weighted_origins(packet: Packet) -> List<(Cell, F32)> {
  counts = trace.origins(packet)
  most = F32(counts.values().max() else 1)
  counts.map((home, units) => (home, F32(units) / most)).sorted_by(origin => -origin.1)
}

fn threads_from(origins: [(Cell, F32)], to: Vec2) -> List<Thread> {
  origins[..min(origins.size, most_threads)].map(((home, weight)) => {
    Thread { from: center_of(home), to, sag: -4, color: gold * weight }
  })
}

// The rest of the picture fades, which leaves the whole streak standing out.
fn dim_all_but(edit pass: RenderPass, stage: Stage, streak: [Int]) {
  veils = List.filled_by(streak.size, pixel => {
    shade = if streak[pixel] == 0 { black.with_alpha(0.6) } else { gold.with_alpha(0.08) }
    (stage.in_picture(center_of(pixel)), shade)
  })

  pass.draw_quads(
    gpu.Buffer.of(veils),
    :alpha,
    veil => Quad.square(veil.0, stage.picture_scale / 2),
    (_, veil) => veil.1,
  )
}

fn draw_markers(edit pass: RenderPass, stage: Stage, markers: [Marker], time: F32) {
  pass.draw_quads(
    gpu.Buffer.of(markers),
    :premultiplied,
    marker => Quad.square(marker.at, marker.radius + 0.6),
    (pixel, marker) => {
      offset = pixel.position_2d() - marker.at
      outline = abs(shapes.box(offset, vec2(0.5, 0.5) * marker.size, 0.15))
      ring = abs(offset.length() - marker.radius * marker.size)

      // A dark edge keeps the outline visible against a burnt-out pixel.
      var color = paint(transparent, black, stage.cover(outline - 0.16) * 0.8)
      color = paint(color, marker.color, stage.cover(outline - 0.07))
      paint(
        color,
        marker.color,
        stage.cover(ring - 0.12) * marker.halo * (0.8 + sin(time * 5) * 0.2),
      )
    },
  )
}
