// Where things are on the canvas. The style sheet lays out the page, and the drawing follows it.
import page
import shading { Camera2d, Vec2, smoothstep, vec2 }
import ../rules/grid

// `pixel` is the width of one of the canvas's pixels, in buckets.
pub data Stage { camera: Camera2d, pixel: F32 }

// It's none while the page has no room for the sensor.
pub fn Stage.measure(canvas_width: Int) -> Stage? {
  (canvas, sensor) = (try page.rect("canvas"), try page.rect("#sensor"))
  if sensor.width < 1 or canvas_width < 1 { return none }

  bucket = F32(sensor.width) / grid.columns
  top_left = vec2(F32(canvas.x - sensor.x), F32(canvas.y - sensor.y)) / bucket
  size = vec2(F32(canvas.width), F32(canvas.height)) / bucket
  Stage { camera: Camera2d { top_left, size }, pixel: size.x / F32(canvas_width) }
}

// How much of a pixel a shape covers, given the distance to its edge, which is negative inside.
pub fn Stage.cover(self, distance: F32) -> F32 { smoothstep(@pixel * 0.7, @pixel * -0.7, distance) }
