// Draws glowing threads, which show where charge is going or where it came from.
import gpu
import graphics { RenderPass }
import shading { Quad, Rgb, Vec2, exp, fract, smoothstep, vec2 }
import ./shapes
import ./stage { Stage }

// Beads of light run along it toward `to`. Its middle hangs `sag` buckets below a straight line.
pub data Thread { from: Vec2, to: Vec2, sag: F32, color: Rgb }

const pieces_per_thread = 24
const half_width: F32 = 0.4

// `along` is where the piece starts, from 0 to 1 of the whole thread.
data Piece { from: Vec2, to: Vec2, along: F32, color: Rgb }

fn Thread.point(self, along: F32) -> Vec2 {
  @from.mix(@to, along) + vec2(0, @sag * 4 * along * (1 - along))
}

fn Thread.pieces(self) -> List<Piece> {
  List.filled_by(pieces_per_thread, k => {
    along = F32(k) / pieces_per_thread
    Piece { from: @point(along), to: @point(F32(k + 1) / pieces_per_thread), along, color: @color }
  })
}

pub fn draw(edit pass: RenderPass, stage: Stage, threads: [Thread], time: F32) {
  pass.draw_quads(
    gpu.Buffer.of(threads.flat_map(thread => thread.pieces())),
    :add,
    piece => {
      across = (piece.to - piece.from) / 2
      down = across.normalize_or_zero().perpendicular() * half_width
      Quad { center: piece.from + across, across, down }
    },
    (pixel, piece) => {
      distance = shapes.segment(pixel.position_2d(), piece.from, piece.to)
      bead = fract((piece.along + pixel.uv.x / pieces_per_thread) * 3 - time * 1.2).powi(6)
      core = stage.cover(distance - 0.02 - bead * 0.06)
      piece.color.with_alpha(
        (core + smoothstep(half_width, 0, distance).powi(2) * 0.1) * (0.4 + bead * 0.6)
      )
    },
  )
}
