// Where things are on the canvas. The style sheet lays out the page, and the drawing follows it.
import page
import shading { Camera2d, Vec2, smoothstep, vec2 }
import ../rules/grid

// `pixel` is the width of one of the canvas's pixels, in buckets. The picture is a copy of the
// sensor's rectangle, moved to `picture_corner` and scaled.
pub data Stage { camera: Camera2d, pixel: F32, picture_corner: Vec2, picture_scale: F32 }

// It's none while the page has no room for the sensor.
pub fn Stage.measure(canvas_width: Int) -> Stage? {
  (canvas, sensor) = (try page.rect("canvas"), try page.rect("#sensor"))
  picture = try page.rect("#picture")
  if sensor.width < 1 or canvas_width < 1 { return none }

  bucket = F32(sensor.width) / grid.columns
  size = vec2(F32(canvas.width), F32(canvas.height)) / bucket
  Stage {
    camera: Camera2d { top_left: (corner_of(canvas) - corner_of(sensor)) / bucket, size },
    pixel: size.x / F32(canvas_width),
    picture_corner: (corner_of(picture) - corner_of(sensor)) / bucket,
    picture_scale: F32(picture.width / sensor.width),
  }
}

fn corner_of(box: page.Rect) -> Vec2 { vec2(F32(box.x), F32(box.y)) }

// The place in the picture that matches this one on the sensor.
pub fn Stage.in_picture(self, at: Vec2) -> Vec2 { @picture_corner + at * @picture_scale }

// How much of a pixel a shape covers, given the distance to its edge, which is negative inside.
pub fn Stage.cover(self, distance: F32) -> F32 { smoothstep(@pixel * 0.7, @pixel * -0.7, distance) }
