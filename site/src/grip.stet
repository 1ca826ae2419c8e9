// Turns what the fingers, the mouse and the keys do on a pad into the touches of a single hand.
import shading { Vec2 }
import ./places { sensor_size }

// `at` is in cells from the top left corner.
pub data Touch { at: Vec2, is_pressed: Bool }

pub type Device = keys | pointer(id: Int)

pub type Act = press(at: Vec2) | move(to: Vec2) | release(at: Vec2) | leave

// `holder` is the device that's pressing, if there is one.
pub type Grip { pub readonly at: Vec2 = sensor_size / 2 + 0.5, holder: Device? = none }

pub fn Grip.new() -> Grip { Grip {} }

// Returns what the hand does, in order. A touch is none when it leaves the pad. The others are
// ignored while one device is pressing, except that a new press always takes over. So a release
// that the browser never reports can't jam the pad.
pub fn Grip.hear(edit self, device: Device, act: Act) -> List<Touch?> {
  match act {
    // The hand comes to the place before it presses, so it isn't dragged there.
    :press(at) => {
      (@at, @holder) = (at, device)
      return [Touch { at, is_pressed: false }, Touch { at, is_pressed: true }]
    }
    _ if @holder is some(holder) and holder != device => return []
    :move(to) => @at = to
    :release(at) => (@at, @holder) = (at, none)
    :leave => {
      @cancel_press()
      return [none]
    }
  }

  [Touch { at: @at, is_pressed: @is_held() }]
}

pub fn Grip.is_held(self) -> Bool { @holder is not none }

pub fn Grip.cancel_press(edit self) { @holder = none }
