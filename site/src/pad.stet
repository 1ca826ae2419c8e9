// A surface that the pointer or the arrow keys can move over, and press on.
import shading { Vec2, vec2 }
import ./places { sensor_size }

// `at` is in cells from the top left corner.
pub data Touch { at: Vec2, is_pressed: Bool }

// `on.touch` is sent none when the pointer or the focus leaves, or Escape is pressed.
pub view Pad(on.touch: Touch?, ...div) {
  var at = sensor_size / 2 + 0.5
  var is_pressed = false

  fn press(is_down: Bool) {
    @is_pressed = is_down
    on.touch(Touch { at: @at, is_pressed: is_down })
  }

  fn follow(event: PointerEvent, is_down: Bool) {
    across = vec2(F32(event.x / max(event.width, 1.0)), F32(event.y / max(event.height, 1.0)))
    @at = across * sensor_size
    press(is_down)
  }

  fn nudge(x: F32, y: F32) {
    @at = (@at + vec2(x, y)).max(vec2(0.5, 0.5)).min(sensor_size - 0.5)
    press(@is_pressed)
  }

  fn leave() {
    @is_pressed = false
    on.touch(none)
  }

  // A finger leaves whenever it's lifted, so what it last touched stays chosen.
  <div
    role="application"
    tabindex="0"
    on.pointerdown={follow(event, event.button == 0)}
    on.pointermove={follow(event, @is_pressed)}
    on.pointerup={follow(event, false)}
    on.pointerleave={if not event.touch { leave() }}
    on.pointercancel={leave()}
    on.blur={leave()}
    on.keydown.left.prevent={nudge(-1, 0)}
    on.keydown.right.prevent={nudge(1, 0)}
    on.keydown.up.prevent={nudge(0, -1)}
    on.keydown.down.prevent={nudge(0, 1)}
    on.keydown.space.prevent={press(true)}
    on.keyup.space={press(false)}
    on.keydown.escape={leave()}
    ...
  ></div>
}
