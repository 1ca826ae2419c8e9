// Distances to the edges of simple shapes, which are negative inside, and a way to layer colors.
import shading { Rgb, Rgba, Vec2, abs, saturate, vec2 }

// `offset` is from the box's center.
pub fn box(offset: Vec2, half_size: Vec2, rounding: F32) -> F32 {
  outside = offset.abs() - half_size + rounding
  outside.max(Vec2.zero()).length() + min(max(outside.x, outside.y), 0) - rounding
}

pub fn segment(at: Vec2, from: Vec2, to: Vec2) -> F32 {
  along = saturate((at - from).dot(to - from) / max((to - from).length_squared(), 0.0001))
  (at - from.mix(to, along)).length()
}

// A bucket fits in one cell, and narrows toward its base. `offset` is from the cell's center.
pub fn bucket(offset: Vec2) -> F32 {
  box(vec2(abs(offset.x) + offset.y * 0.16, offset.y), vec2(0.38, 0.42), 0.1)
}

// Paints a color over a premultiplied one.
pub fn paint(under: Rgba, color: Rgb, cover: F32) -> Rgba { under.mix(color.opaque(), cover) }
