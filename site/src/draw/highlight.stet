// Shows where the charge in a touched pixel began, on the sensor and in the picture.
import gpu
import graphics { RenderPass }
import shading { Quad, Rgb, Vec2, abs, black, rgb, sin, transparent, vec2, white }
import ../places { center_of }
import ../rules/charge { Packet }
import ../rules/defects { Flaw, Toll }
import ../rules/grid { Cell, neighbor, row_of }
import ../rules/readout { Readout }
import ../rules/subtraction
import ../rules/trace
import ./flaws { pink }
import ./shapes { paint }
import ./stage { Stage }
import ./threads { Thread }

const gold = rgb(1, 0.72, 0.1)
const ice = rgb(0.3, 0.9, 1)
const red = rgb(1, 0.03, 0.01)
const most_threads = 4
const ring_radius: F32 = 1.6
const ring_spacing: F32 = 0.4
const half_line: F32 = 0.12

// A rounded outline. It's either a bold ring that pulses, or a thin box round one cell.
data Marker { at: Vec2, half_size: Vec2, rounding: F32, color: Rgb, is_ring: Bool }

// Defects of one kind, with no gap between them. `top` and `bottom` are in the same column.
data Run { flaw: Flaw, top: Cell, bottom: Cell }

// All that's shown for a touched pixel. `streak` has how many units each pixel got from this one's
// root, and is empty if the picture isn't to fade.
data Highlight { streak: List<Int> = [], threads: List<Thread> = [], markers: List<Marker> = [] }

pub fn draw(
  edit pass: RenderPass,
  stage: Stage,
  readout: Readout,
  dark: [Packet],
  pixel: Cell,
  time: F32,
) {
  highlight = highlight_of(stage, readout, pixel, dark: dark)
  dim_all_but(edit pass, stage, highlight.streak)
  threads.draw(edit pass, stage, highlight.threads, time)
  draw_markers(edit pass, stage, highlight.markers, time)
}

// `dark` is the picture that has been subtracted, if any has.
fn highlight_of(stage: Stage, readout: Readout, pixel: Cell, dark: [Packet] = []) -> Highlight {
  touched = stage.in_picture(center_of(pixel))
  var shown = Highlight {}
  if readout.picture.get(pixel) is some(packet) and not packet.is_empty() {
    (root, origins) = (trace.root(packet, pixel), weighted_origins(packet))
    shown.streak = trace.streak(readout.picture, root)
    shown.threads = threads_from(origins, touched)
    for (home, weight) in origins {
      shown.markers.push(box_round(center_of(home), 1, gold * (0.1 + weight * 0.9)))
    }

    var ringed = readout.blame(pixel).map(toll => toll.cell)
    if dark.get(pixel) is some(heat) and subtraction.culprit(packet, heat) is some(hot) {
      shown.markers.append(in_both(stage, ring_round(hot, ringed, red)))
      ringed.push(hot)
    }

    shown.markers.append(in_both(stage, box_round(center_of(root), 1, gold)))
    shown.markers.append(in_both(stage, ring_round(root, ringed, gold)))
  }

  runs = runs_of(readout.blame(pixel))
  for run in runs { shown.markers.append(in_both(stage, run.ring(runs))) }
  shown.markers.push(box_round(touched, stage.picture_scale * 1.3, white))
  shown
}

fn box_round(at: Vec2, size: F32, color: Rgb) -> Marker {
  Marker { at, half_size: vec2(size, size) / 2, rounding: 0.15, color, is_ring: false }
}

// It goes outside the rings that its cell has already, so that none of them is hidden.
fn ring_round(cell: Cell, ringed: [Cell], color: Rgb) -> Marker {
  radius = ring_radius + ring_spacing * F32(ringed.count(other => other == cell))
  Marker {
    at: center_of(cell),
    half_size: vec2(radius, radius),
    rounding: radius,
    color,
    is_ring: true,
  }
}

// A marker on the sensor, and its twin in the picture.
fn in_both(stage: Stage, marker: Marker) -> List<Marker> {
  scale = stage.picture_scale
  [
    marker,
    Marker {
      ..marker,
      at: stage.in_picture(marker.at),
      half_size: marker.half_size * scale,
      rounding: marker.rounding * scale,
    },
  ]
}

// A packet meets its defects on the way down one column, so their tolls are in order from the top.
fn runs_of(tolls: [Toll]) -> List<Run> {
  var runs = List<Run>()
  for toll in tolls {
    flaw = toll.effect.flaw
    if edit runs.last() is some(run)
        and run.flaw == flaw
        and neighbor(run.bottom, :down) == toll.cell {
      run.bottom = toll.cell
    } else {
      runs.push(Run { flaw, top: toll.cell, bottom: toll.cell })
    }
  }

  runs
}

// The ring's ends are flattened as far as it takes to keep clear of the other runs' rings.
fn Run.ring(self, runs: [Run]) -> Marker {
  var reach = ring_radius
  for other in runs {
    rows_apart = max(row_of(other.top) - row_of(@bottom), row_of(@top) - row_of(other.bottom))
    if rows_apart > 0 {
      reach = min(reach, max(F32(rows_apart) / 2 - 0.35, 0.5 - half_line))
    }
  }

  (top, bottom) = (center_of(@top), center_of(@bottom))
  Marker {
    at: top.mix(bottom, 0.5),
    half_size: vec2(ring_radius, (bottom.y - top.y) / 2 + reach),
    rounding: reach,
    color: if @flaw == :trap { pink } else { ice },
    is_ring: true,
  }
}

// Each cell that gave the packet any charge, largest first, with a weight of 1 for the largest.
fn weighted_origins(packet: Packet) -> List<(Cell, F32)> {
  counts = trace.origins(packet)
  most = F32(counts.values().max() else 1)
  counts.map((home, units) => (home, F32(units) / most)).sorted_by(origin => -origin.1)
}

fn threads_from(origins: [(Cell, F32)], to: Vec2) -> List<Thread> {
  origins[..min(origins.size, most_threads)].map(((home, weight)) => {
    Thread { from: center_of(home), to, sag: -4, color: gold * weight }
  })
}

// The rest of the picture fades, which leaves the whole streak standing out.
fn dim_all_but(edit pass: RenderPass, stage: Stage, streak: [Int]) {
  veils = List.filled_by(streak.size, pixel => {
    shade = if streak[pixel] == 0 { black.with_alpha(0.6) } else { gold.with_alpha(0.08) }
    (stage.in_picture(center_of(pixel)), shade)
  })

  pass.draw_quads(
    gpu.Buffer.of(veils),
    :alpha,
    veil => Quad.square(veil.0, stage.picture_scale / 2),
    (_, veil) => veil.1,
  )
}

fn draw_markers(edit pass: RenderPass, stage: Stage, markers: [Marker], time: F32) {
  pass.draw_quads(
    gpu.Buffer.of(markers),
    :premultiplied,
    marker => Quad.rectangle(marker.at, marker.half_size * 2 + 1.2, 0),
    (pixel, marker) => {
      distance = abs(shapes.box(pixel.position_2d() - marker.at, marker.half_size, marker.rounding))
      if marker.is_ring {
        pulse = 0.8 + sin(time * 5) * 0.2
        return paint(transparent, marker.color, stage.cover(distance - half_line) * pulse)
      }

      // A dark edge keeps the box visible against a burnt-out pixel.
      edge = paint(transparent, black, stage.cover(distance - 0.16) * 0.8)
      paint(edge, marker.color, stage.cover(distance - 0.07))
    },
  )
}
