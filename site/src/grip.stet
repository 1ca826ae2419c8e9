// Turns what the fingers, the mouse and the keys do on a pad into the touches of a single hand.
import shading { Vec2 }
import ./places { sensor_size }

// `at` is in cells from the top left corner.
pub data Touch { at: Vec2, is_pressed: Bool }

pub type Device = keys | pointer(id: Int)

pub type Act = press(at: Vec2) | move(to: Vec2) | release(at: Vec2) | leave

pub type Grip { pub readonly at: Vec2 = sensor_size / 2 + 0.5, is_pressed: Bool = false }

pub fn Grip.new() -> Grip { Grip {} }

// Returns what the hand does, in order. A touch is none when it leaves the pad.
pub fn Grip.hear(edit self, _device: Device, act: Act) -> List<Touch?> {
  match act {
    :press(at) => (@at, @is_pressed) = (at, true)
    :move(to) => @at = to
    :release(at) => (@at, @is_pressed) = (at, false)
    :leave => {
      @let_go()
      return [none]
    }
  }

  [Touch { at: @at, is_pressed: @is_pressed }]
}

pub fn Grip.let_go(edit self) { @is_pressed = false }
