// A surface that the pointer or the arrow keys can move over, and press on.
import browser
import shading { Vec2, floor, vec2 }
import ./grip { Act, Device, Grip, Touch }
import ./places { sensor_size }

// `on.touch` is sent none when the mouse or the focus leaves, or Escape is pressed while the pad
// has the focus. A finger that lifts sends `on.lift` instead. `on.escape` is sent for Escape
// anywhere on the page. What those do to the chosen pixel is decided in show.stet.
pub view Pad(on.touch: Touch?, on.lift, on.escape, ...div) {
  var grip = Grip()
  live aim = nearest_center(@grip.at)

  fn hear(device: Device, act: Act) {
    for touch in @grip.hear(device, act) { on.touch(touch) }
  }

  fn point(event: PointerEvent, act: Act) { hear(:pointer(event.id), act) }

  fn nudge(x: F32, y: F32) { hear(:keys, :move(nearest_center(@aim + vec2(x, y)))) }

  fn leave() {
    @grip.cancel_press()
    on.touch(none)
  }

  // A tooltip that's showing takes Escape before the pad's own handler, but not before this.
  fn listen_for_escape() {
    window.on_keydown(event => if event.key == "Escape" { on.escape() }, capture: true)
  }

  // The browser says that a finger has left whenever it's lifted, so that isn't passed on.
  <div
    role="application"
    tabindex="0"
    on.pointerdown={point(
      event,
      if event.button == 0 { :press(place_of(event)) } else { :release(place_of(event)) },
    )}
    on.pointermove={point(event, :move(place_of(event)))}
    on.pointerup={
      point(event, :release(place_of(event)))
      if event.touch and not @grip.is_held() { on.lift() }
    }
    on.pointerleave={if not event.touch { point(event, :leave) }}
    on.pointercancel={point(event, :leave)}
    on.blur={leave()}
    on.keydown.left.prevent={nudge(-1, 0)}
    on.keydown.right.prevent={nudge(1, 0)}
    on.keydown.up.prevent={nudge(0, -1)}
    on.keydown.down.prevent={nudge(0, 1)}
    on.keydown.space.prevent={if not event.repeat { hear(:keys, :press(@aim)) }}
    on.keyup.space={hear(:keys, :release(@aim))}
    on.keydown.escape={leave()}
    on.mount={listen_for_escape()}
    ...
  >
    <span
      class="aim"
      style.left="{@aim.x / sensor_size.x * 100}%"
      style.top="{@aim.y / sensor_size.y * 100}%"
    ></span>
  </div>
}

// The keys keep to the middles of the cells, though a drag may have ended off the pad.
fn nearest_center(at: Vec2) -> Vec2 { at.map(floor).max(Vec2.zero()).min(sensor_size - 1) + 0.5 }

fn place_of(event: PointerEvent) -> Vec2 {
  vec2(F32(event.x / max(event.width, 1.0)), F32(event.y / max(event.height, 1.0))) * sensor_size
}
